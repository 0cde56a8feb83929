// The brickworks that can be played, and the codes that name them in links and saves.
import time
import ./fall { Height }
import ./levels { levels }
import ./puzzle { Puzzle, solve }
import ./surveyor { Recipe, survey }
import ./yard { read_map }

pub type LevelNumber = Int where 1 <= it <= 12
pub type Seed = Int where 0 <= it < 1_000_000

pub table Scale | label: Str {
  small         | "Small"
  medium        | "Medium"
  large         | "Large"
}

pub type Works = numbered(LevelNumber) | daily(time.Date) | fresh(Scale, Seed)

pub table recipe(scale: Scale) -> Recipe {
  :small  => Recipe { side: 6, heights: [3, 4, 5], sheds: 5, measures: 8 }
  :medium => Recipe { side: 8, heights: [3, 4, 5, 6, 7], sheds: 7, measures: 15 }
  :large  => Recipe { side: 10, heights: [3, 4, 5, 6, 7, 8], sheds: 13, measures: 24 }
}

pub fn Works.code(self) -> Text {
  match self {
    :numbered(number) => "{number}"
    :daily(date) => "{date}"
    :fresh(scale, seed) => "{scale.name}-{seed}"
  }
}

pub fn from_code(code: Str) -> Works? {
  if code.to_int() is some(number) { return :numbered(try LevelNumber.of(number)) }
  if time.Date.parse(code) is some(date) { return :daily(date) }
  (scale, some(seed)) = code.cut('-') else return none
  :fresh(try Scale.from_name(scale), try Seed.of(try seed.to_int()))
}

// So no two yards share a code, which is also the key of a yard's save.
pub proof fn a_code_reads_back(works: Works) { claim from_code(works.code()) == some(works) }

pub fn Works.title(self) -> Text {
  match self {
    :numbered(number) => "{number}. {levels[number - 1].name}"
    :daily(date) => "Daily yard, {date}"
    :fresh(scale, seed) => "{scale.label} yard no. {seed}"
  }
}

// The chimneys' heights, which are known without making up the yard.
pub fn Works.heights(self) -> List<Height> {
  match self {
    :numbered(number) => levels[number - 1].heights
    :daily(_) => recipe(:medium).heights
    :fresh(scale, _) => recipe(scale).heights
  }
}

// A yard that isn't numbered has to be made up, which can take a second.
pub fn Works.puzzle(self) -> Puzzle {
  match self {
    :numbered(number) => level_puzzle(number)
    :daily(date) => survey(recipe(:medium), seed_for(date))
    :fresh(scale, seed) => survey(recipe(scale), seed)
  }
}

fn seed_for(date: time.Date) -> Int { date.year * 10_000 + date.month * 100 + date.day }

pub proof fn each_day_has_its_own_seed(one: time.Date, other: time.Date) {
  claim (seed_for(one) == seed_for(other)) == (one == other)
}

fn level_puzzle(number: LevelNumber) -> Puzzle {
  level = levels[number - 1]
  yard = read_map(level.map, level.heights) else panic("level {number} has a broken map")
  solve(yard) else panic("level {number} can't be solved")
}
