import random
import test_tabs { BrowserTab, css, open_blank_tab, wait }
import ../page { Desk, open_in }
import ../rules/grid
import ../rules/works { from_code }

with test_tabs

fn unfinished(desk: Desk) -> List<Text> { desk.tab.texts(css(".unfinished .tile")) }

test "a fresh yard that has been begun can be found again in Yards" {
  large = open_in(open_blank_tab(), "large-7")
  large.tab.click("Yards")
  expect not large.tab.is_visible("Unfinished")
  large.tab.click("Close")
  large.drag("E6", "J6")
  large.tab.visit("/?yard=2")
  large.tab.reload()
  large.tab.click("Yards")
  expect large.tab.is_visible("Unfinished")
  expect unfinished(large) == ["Large yard no. 7 1 of 6 chimneys laid"]
  large.tab.click("Large yard no. 7, 1 of 6 chimneys laid")
  wait(1s)
  expect large.tab.is_visible("Lift the 5, which lies east from E6") and large.base("E6") == 5
}

// The tests' clock starts on this day.
const today = "2027-03-01"

// What a player remembers of a yard.
data Memory { laid: Int = 0, rack: List<Text> = [], was_solved: Bool = false }

// Opens a yard, and there lays some more of its answer, starts over, or only looks. Returns whether
// that changed the plan.
fn play_in(tab: BrowserTab, code: Str, edit memory: Memory, edit rng: random.Rng) -> Bool {
  desk = open_in(tab, code)
  answer = (from_code(code) else panic("no such yard")).puzzle().answer
  before = memory.laid
  memory.laid = if rng.below(5) == 0 { 0 } else { min(before + rng.below(3), answer.size) }
  if memory.laid < before { tab.click("Start over") }
  for fall in answer[min(before, memory.laid)..memory.laid] {
    tip = grid.all_cells(10).first_where(cell => fall.loads_on(cell) == 1)
      else panic("it has no tip")
    desk.drag(fall.base.name(), tip.name())
  }

  memory.rack = desk.rack()
  if memory.laid == answer.size { memory.was_solved = true }
  memory.laid != before
}

test "after any play, Yards leads to every yard that was begun and never solved, with its plan" {
  set_time_limit(120s)
  standing: List<Text> = ["1", "12", today]
  others: List<Text> = ["small-3", "medium-0", "large-7", "2027-02-28", "2027-03-02"]
  var rng = random.new(each(0..4)), memories = Map<Text, Memory>(), latest_first = List<Text>()
  tab = open_blank_tab()
  tab.set_reduced_motion(true)
  for _ in 0..16 {
    code = (standing + others)[rng.below(8)]
    if play_in(tab, code, edit memories.get_or_insert(code, Memory {}), edit rng) {
      latest_first = [code] + latest_first.filter(other => other != code)
    }
  }

  desk = open_in(tab, "2")
  var entries = List<Text>()
  for code in latest_first {
    memory = memories[code]
    if memory.laid == 0 or memory.was_solved { continue }
    title = (from_code(code) else panic("no such yard")).title()
    count = "{memory.laid} of {memory.rack.size} chimneys laid"
    if others.has(code) { entries.push("{title} {count}") }
    tab.click("Yards")
    tab.click("{if code == today { "Today’s yard" } else { title }}, {count}")
    wait(100ms)
    expect desk.title() == title and desk.rack() == memory.rack
  }

  tab.click("Yards")
  expect unfinished(desk) == entries
}
