import ./deduction { next_deduction }
import ./samples { map_of }

expect LevelNumber.of(levels.size) is not none and LevelNumber.of(levels.size + 1) is none

test "a code names the works that it came from" (number: LevelNumber, scale: Scale, seed: Seed) {
  date = time.Date.parse("2027-01-08") else panic("that's a date")
  for works in [Works.numbered(number), :fresh(scale, seed), :daily(date)] {
    expect from_code(works.code()) == some(works)
  }
}

test "a day's code names that day" (date: time.Date) {
  expect from_code(Works.daily(date).code()) == some(:daily(date))
}

// Seeds that differ could still give one yard, so this looks at the yards themselves.
test "each day has its own yard, even the same day of another month or year" {
  first = time.Date.parse("2027-01-01") else panic("that's a date")
  dates = List.filled_by(31, days => first.plus_days(days))
    + List.filled_by(24, months => first.plus_months(months + 1))
  maps = dates.map(date => map_of(Works.daily(date else panic("that's a date")).puzzle().yard))
  expect Set.of(maps).size == 31 + 24
}

test "a code that names no works isn't read" {
  expect from_code(each("", "0", "13", "huge-5", "small-", "small--1", "2027-02-30")) is none
}

// That there's always a hint is proved too. This tries it on real yards.
fn expect_hints_throughout(puzzle: Puzzle) {
  count = puzzle.answer.size

  // Each bit of `chosen` says whether a chimney is known. With them all, there's nothing to hint.
  for chosen in 0..(1 << count) - 1 {
    known =
      List.filled_by(count, i => if (chosen >> i) & 1 == 1 { some(puzzle.answer[i]) } else { none })
    expect next_deduction(puzzle.yard, known) is not none
  }
}

test "a numbered yard always has a next hint, whichever of its chimneys are already right" {
  expect_hints_throughout(level_puzzle(each(1..=12)))
}

test "a yard that's made up always has a next hint too" {
  expect_hints_throughout(Works.fresh(each(Scale.small, :medium, :large), each(0..6)).puzzle())
}

test "a yard is made up at each scale, with a different height for each chimney" {
  scale = each(Scale.small, :medium, :large)
  yard = Works.fresh(scale, 2027).puzzle().yard
  expect yard.side == recipe(scale).side and Set.of(yard.heights).size == yard.heights.size
}

test "a yard has the chimneys that it's listed with" {
  made_up: List<Text> = ["2027-01-08", "small-3", "medium-0", "large-7"]
  for code in made_up + List.filled_by(12, at => "{at + 1}") {
    works = from_code(code) else panic("no such yard")
    expect works.heights() == works.puzzle().yard.heights
  }
}

expect levels.all(level => Set.of(level.heights).size == level.heights.size)
