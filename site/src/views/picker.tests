import random
import test_tabs { BrowserTab, css, open_blank_tab, wait }
import ../page { Desk, chimney, open_in, open_yard, pencil_in }
import ../rules/works { from_code }
import ../stored { save_key }

with test_tabs

// Opens Yards, reads what's under Unfinished, and closes it.
fn unfinished(desk: Desk) -> List<Text> {
  desk.tab.click("Yards")
  entries = desk.tab.texts(css(".unfinished .tile"))
  expect desk.tab.is_visible("Unfinished") == not entries.is_empty()
  desk.tab.click("Close")
  entries
}

test "a fresh yard that has been begun can be found again in Yards" {
  large = open_yard("large-7")
  expect unfinished(large).is_empty()
  large.drag("E6", "J6")
  large.tab.visit("/?yard=2")
  large.tab.reload()
  expect unfinished(large) == ["Large yard no. 7 1 of 6 chimneys laid"]
  large.tab.click("Yards")
  large.tab.click("Large yard no. 7, 1 of 6 chimneys laid")
  wait(1s)
  expect large.tab.is_visible("Lift the 5, which lies east from E6") and large.base("E6") == 5
}

test "the yard whose plan changed last comes first" {
  set_time_limit(120s)
  tab = open_blank_tab()
  daily = "Daily yard, 2027-01-08 1 of 5 chimneys laid"
  open_in(tab, "large-7").drag("E6", "J6")
  open_in(tab, "2027-01-08").drag("B2", "B5")
  large = open_in(tab, "large-7")
  expect unfinished(large) == [daily, "Large yard no. 7 1 of 6 chimneys laid"]

  // Laying a chimney where it already lies changes nothing.
  large.drag("E6", "J6")
  expect unfinished(large) == [daily, "Large yard no. 7 1 of 6 chimneys laid"]
  large.drag("C9", "C1")
  expect unfinished(large) == ["Large yard no. 7 2 of 6 chimneys laid", daily]
  tab.click("Start over")
  expect unfinished(large) == [daily]
  tab.click("Undo")
  expect unfinished(large) == ["Large yard no. 7 2 of 6 chimneys laid", daily]
}

test "marks reach a second tab, outlast a reload, and make a yard unfinished until Start over" {
  set_time_limit(120s)
  large = pencil_in("large-7")
  large.click("B2")
  large.drag("E6", "J6")
  second = pencil_in("large-7")
  expect second.note("B2") == "no base" and second.counts() == large.counts()
  second.tab.click(chimney(5))
  expect second.finding().ends_with("and 1 struck out.")
  open_in(large.tab, "2").tab.reload()
  entry = "Large yard no. 7 0 of 6 chimneys laid, 2 pencil marks"
  expect unfinished(large) == [entry]
  large.tab.click("Yards")
  large.tab.click("Large yard no. 7, 0 of 6 chimneys laid, 2 pencil marks")
  wait(1s)
  expect large.counts() == "" and large.note("B2") == "no base"
  large.tab.click("Start over")
  expect large.note("B2") == "none" and unfinished(large).is_empty()
  large.tab.click("Undo")
  expect large.note("B2") == "no base" and unfinished(large) == [entry]
}

test "a yard that has been solved isn't listed again" {
  small = open_yard("small-3")
  small.tab.set_reduced_motion(true)
  small.drag("D5", "A5")
  small.drag("B4", "F4")
  expect unfinished(small) == ["Small yard no. 3 2 of 3 chimneys laid"]
  small.drag("A6", "A1")
  expect unfinished(small).is_empty()
  small.tab.click("Start over")
  small.drag("D5", "A5")
  expect small.rack() == ["3D5←", "4", "5"] and unfinished(small).is_empty()
}

// The list of yards on 2027-02-28, for someone who has solved these.
fn picker_after(solved: [Text]) -> BrowserTab {
  tab = open_blank_tab()
  tab.set_time_zone("Pacific/Honolulu")
  records = solved.map(code => "\"{code}\": \{\"was_solved\": true}").join(", ")
  tab.store(:local, save_key, "\{\"records\": \{{records}}}")
  tab.visit("/")
  tab.click("Yards")
  tab
}

test "a screen reader is told that today's yard is solved" {
  expect picker_after(["2027-02-28"]).name_of(css(".tile:has(.solved)")) == "Today’s yard, solved"
}

test "every yard's label says that it's solved just when its tile does" {
  codes: List<Text> = ["2027-02-28"] + List.filled_by(12, at => "{at + 1}")
  count = each(0, 7, 13)
  tab = picker_after(codes[..count])
  expect tab.count(css(".tile:has(.solved)[aria-label$=', solved']")) == count
  expect tab.count(css(".tile:has(.solved), .tile[aria-label$=', solved']")) == count
}

// Saves the 5, east from E6, under each of these codes.
fn store_begun(tab: BrowserTab, codes: [Text]) {
  record = `{"falls": [{"base": {"column": 4, "row": 5}, "heading": "east", "height": 5}]}`
  records = codes.map(code => "\"{code}\": {record}").join(", ")
  tab.store(:local, save_key, "\{\"records\": \{{records}}}")
}

test "a record that no yard would open isn't listed" {
  tab = open_blank_tab()
  store_begun(tab, ["large-7", "large-07", "huge-1"])
  expect unfinished(open_in(tab, "1")) == ["Large yard no. 7 1 of 6 chimneys laid"]
}

// A tab that was asleep hears of a move and its undoing as one save.
test "another tab's save that changes only the order is taken up" {
  desk = open_yard("1")
  store_begun(desk.tab, ["large-7", "large-8"])
  entries = [8, 7].map(seed => "Large yard no. {seed} 1 of 6 chimneys laid")
  expect unfinished(desk) == entries
  store_begun(desk.tab, ["large-8", "large-7"])
  expect unfinished(desk) == entries.reversed()
}

test "with 300 unfinished yards, the last of them and the tiles below can be chosen on a phone" {
  set_time_limit(120s)
  tab = open_blank_tab()
  tab.resize(360, 640)
  store_begun(tab, List.filled_by(300, at => "large-{at + 7}"))
  desk = open_in(tab, "1")
  expect unfinished(desk)
    == List.filled_by(300, at => "Large yard no. {306 - at} 1 of 6 chimneys laid")
  for (tile, laid) in [("Large yard no. 7, 1 of 6 chimneys laid", 1), ("Large", 0)] {
    tab.click("Yards")
    expect not tab.overflows_horizontally(css("dialog"))
    tab.focus(tile)
    box = tab.bounding_box(tile)
    expect box.y >= 0.0 and box.y + box.height <= 640.0
    tab.click(tile)
    wait(100ms)
    expect desk.title().starts_with("Large yard no. ")
    expect tab.is_visible("{laid} of 6 chimneys laid")
  }
}

// The tests' clock starts on this day.
const today = "2027-03-01"

// What a player remembers of a yard.
data Memory { laid: Int = 0, rack: List<Text> = [], was_solved: Bool = false }

// Opens a yard, and there lays some more of its answer, starts over, or only looks. Returns whether
// that changed the plan.
fn play_in(tab: BrowserTab, code: Str, edit memory: Memory, edit rng: random.Rng) -> Bool {
  desk = open_in(tab, code)
  answer = (from_code(code) else panic("no such yard")).puzzle().answer
  before = memory.laid
  memory.laid = if rng.below(5) == 0 { 0 } else { min(before + rng.below(3), answer.size) }
  if memory.laid < before { tab.click("Start over") }
  for fall in answer[min(before, memory.laid)..memory.laid] { desk.drag_along(fall) }
  memory.rack = desk.rack()
  if memory.laid == answer.size { memory.was_solved = true }
  memory.laid != before
}

test "after any play, Yards leads to every yard that was begun and never solved, with its plan" {
  set_time_limit(120s)
  standing: List<Text> = ["1", "12", today]
  others: List<Text> = ["small-3", "medium-0", "large-7", "2027-02-28", "2027-03-02"]
  var rng = random.new(each(0..4)), memories = Map<Text, Memory>(), latest_first = List<Text>()
  tab = open_blank_tab()
  tab.set_reduced_motion(true)
  for _ in 0..16 {
    code = (standing + others)[rng.below(8)]
    if play_in(tab, code, edit memories.get_or_insert(code, Memory {}), edit rng) {
      latest_first = [code] + latest_first.filter(other => other != code)
    }
  }

  desk = open_in(tab, "2")
  var entries = List<Text>()
  for code in latest_first {
    memory = memories[code]
    if memory.laid == 0 or memory.was_solved { continue }
    title = (from_code(code) else panic("no such yard")).title()
    count = "{memory.laid} of {memory.rack.size} chimneys laid"
    if others.has(code) { entries.push("{title} {count}") }
    tab.click("Yards")
    tab.click("{if code == today { "Today’s yard" } else { title }}, {count}")
    wait(100ms)
    expect desk.title() == title and desk.rack() == memory.rack
  }

  expect unfinished(desk) == entries
}
