import json
import random
import test_tabs { BrowserTab, css, open_blank_tab, open_tab, wait }
import ../page { Desk, choose_in, first_yard, open_in, open_yard, pencil_in, solved_first_yard }
import ../rules/draft { Draft }
import ../rules/game { Game }
import ../rules/notebook { Notebook, Record }
import ../rules/samples { cell }
import ../rules/works { LevelNumber, Works }

with test_tabs

test "each yard's plan outlasts a reload, and a fixed chimney is still fixed" {
  desk = first_yard()
  desk.take_hint()
  desk.drag("E3", "B3")
  desk.tab.visit("/?yard=2")
  expect desk.rack() == ["3", "4", "5"]
  desk.tab.visit("/?yard=1")
  expect desk.tab.is_visible("The 4, fixed west from E4")
  desk.tab.click("Lift the 3, which lies west from E3")
  desk.tab.click("Undo")
  desk.tab.reload()
  expect desk.rack() == ["3E3←", "4E4←"]
}

test "the page opens at the yard that was open last" {
  open_tab("/?yard=7").close()
  desk = Desk(open_tab("/"), "7")
  expect desk.title() == "7. Tilers’ Field" and desk.tab.address() == "/?yard=7"
}

test "a solved yard stays ticked off after it's started over" {
  desk = solved_first_yard()
  desk.tab.click("Start over")
  desk.tab.reload()
  expect desk.rack() == ["3", "4"]
  desk.tab.click("Yards")
  expect desk.tab.count(css(".solved")) == 1 and desk.tab.is_visible("1. Potter’s Corner, solved")
}

test "two tabs on one yard build on each other's moves, and leave a third's yard alone" {
  (first, second) = (first_yard(), first_yard())
  third = open_yard("2")
  third.drag("A6", "A1")
  first.drag("E4", "A4")
  wait(100ms)
  second.drag("E3", "B3")
  wait(100ms)
  expect first.rack() == ["3E3←", "4E4←"] and first.tab.is_disabled("Undo")
  expect third.rack() == ["3", "4", "5A6↑"] and third.tab.is_enabled("Undo")
  third.tab.reload()
  expect third.rack() == ["3", "4", "5A6↑"]
}

test "the game can be played when the save is unreadable, or nothing can be saved" {
  desk = Desk(open_blank_tab(), "1")
  desk.tab.store(:local, "chimneys.notebook", "[oops")
  desk.tab.set_storage_full(true)
  desk.tab.visit("/")
  desk.drag("E4", "A4")
  expect desk.rack() == ["3", "4E4←"]
}

// As the first version wrote it. The 4 is fixed in yard 1, the daily yard is solved but for its 7,
// and yard 2 was solved and then started over.
const first_notebook = """
  \{"records": \{
    "1": \{
      "falls": [
        \{"base": \{"column": 4, "row": 2}, "heading": "west", "height": 3},
        \{"base": \{"column": 4, "row": 3}, "heading": "west", "height": 4}],
      "fixed": [\{"base": \{"column": 4, "row": 3}, "heading": "west", "height": 4}],
      "was_solved": false},
    "2": \{"falls": [], "fixed": [], "was_solved": true},
    "2027-01-08": \{
      "falls": [
        \{"base": \{"column": 1, "row": 1}, "heading": "south", "height": 3},
        \{"base": \{"column": 6, "row": 1}, "heading": "west", "height": 4},
        \{"base": \{"column": 0, "row": 7}, "heading": "north", "height": 5},
        \{"base": \{"column": 2, "row": 7}, "heading": "north", "height": 6}],
      "fixed": [],
      "was_solved": false}}}
  """

test "a save from the first version still opens in its own yards, and can be finished" {
  desk = Desk(open_blank_tab(), "2027-01-08")
  desk.tab.store(:local, "chimneys.notebook", first_notebook)
  desk.tab.store(:local, "chimneys.bookmark", `"2027-01-08"`)
  desk.tab.visit("/")
  wait(1s)
  expect desk.rack() == ["3B2↓", "4G2←", "5A8↑", "6C8↑", "7"]
  desk.drag("H5", "A5")
  expect desk.tab.is_visible("Solved. Stand well back!")
  desk.tab.visit("/?yard=1")
  expect desk.tab.is_visible("Lift the 3, which lies west from E3")
  expect desk.tab.is_visible("The 4, fixed west from E4")
  desk.tab.click("Yards")
  expect desk.tab.count(css(".solved")) == 1 and desk.tab.is_visible("2. Claypit Lane, solved")
}

test "a save from the first version has its counts, and its yards follow those changed since" {
  tab = open_blank_tab()
  tab.store(:local, "chimneys.notebook", first_notebook)
  open_in(tab, "2027-03-01").take_hint()
  tab.click("Yards")
  expect tab.count(css(".unfinished .tile")) == 1
  expect tab.texts(css(".tile"))[..4] == [
    "Daily yard, 2027-01-08 4 of 5 chimneys laid",
    "1. Potter’s Corner 2 of 2 chimneys laid",
    "2. Claypit Lane Solved",
    "3. Marl End 3 chimneys",
  ]
  expect tab.texts("Today’s yard, 1 of 5 chimneys laid") == ["Today’s yard 1 of 5 chimneys laid"]
  open_in(tab, "large-7").drag("E6", "J6")
  open_in(tab, "2027-01-08").tab.click("Yards")
  expect tab.texts(css(".unfinished small")) == ["1 of 6 chimneys laid", "4 of 5 chimneys laid"]
}

// A second tab shows only what has been saved.
fn expect_saved(watcher: Desk, rack: [Text]) {
  wait(100ms)
  expect watcher.rack() == rack
}

test "every kind of move is saved as soon as it's made" {
  set_time_limit(120s)
  (watcher, desk) = (first_yard(), first_yard())
  desk.drag("E3", "B3")
  expect_saved(watcher, ["3E3←", "4"])
  desk.click("E3")
  expect_saved(watcher, ["3", "4"])
  desk.tab.click("Undo")
  expect_saved(watcher, ["3E3←", "4"])
  desk.tab.click("Redo")
  expect_saved(watcher, ["3", "4"])
  desk.take_hint()
  expect_saved(watcher, ["3", "4E4←"])
  expect watcher.tab.is_visible("The 4, fixed west from E4")
  desk.tab.click("Start over")
  expect_saved(watcher, ["3", "4"])
}

test "another tab's move closes a hint in its yard, and leaves one in another yard open" {
  (mover, reader) = (first_yard(), first_yard())
  elsewhere = open_yard("2")
  elsewhere.take_hint()
  elsewhere.tab.click("Hint")
  reader.read_hint()
  expect reader.tab.is_visible("Fix it there")
  mover.drag("E4", "A4")
  expect_saved(reader, ["3", "4E4←"])
  expect not reader.tab.is_visible("Fix it there") and elsewhere.tab.is_visible("Rule them out")
}

// Another tab solves a yard, so lately that this one hasn't yet heard of it.
fn solve_unheard(desk: Desk, solved: Works) {
  var saved = json.decode<Notebook>(saved_text(desk.tab))
  var game = Game(solved.puzzle())
  for fall in copy game.puzzle.answer { game.place(fall) }
  saved.save(solved, Draft(game))
  desk.tab.store(:local, "chimneys.notebook", json.encode(saved), is_heard: false)
}

test "a move stays on the map though another tab has just saved another yard" {
  desk = first_yard()
  desk.drag("E3", "B3")
  solve_unheard(desk, :numbered(2))
  desk.drag("E4", "A4")
  expect desk.rack() == ["3E3←", "4E4←"] and desk.tab.is_enabled("Undo")
}

type Move = lay | lift | undo | redo | take_hint | start_over

// Makes a move in a plan that has just the 3, and gives the rack that should follow.
fn make(desk: Desk, move: Move) -> List<Text> {
  match move {
    :lay => desk.drag("B1", "B5")
    :lift => desk.click("E3")
    :undo => desk.tab.click("Undo")
    :redo => desk.tab.click("Redo")
    :take_hint => desk.take_hint()
    :start_over => desk.tab.click("Start over")
  }

  match move {
    :lay | :redo => ["3E3←", "4B1↓"]
    :take_hint => ["3E3←", "4E4←"]
    :lift | :undo | :start_over => ["3", "4"]
  }
}

test "when two tabs save at once, the later move is shown and saved, and both ticks are kept" {
  set_time_limit(120s)
  (move, other) = (each(Move.all), Works.numbered(each(1, 2)))
  desk = first_yard()
  desk.drag("E3", "B3")
  desk.drag("B1", "B5")
  desk.tab.click("Undo")
  solve_unheard(desk, other)
  rack = make(desk, move)
  wait(100ms)
  expect desk.rack() == rack
  expect desk.tab.is_enabled(if move == :undo { "Redo" } else { "Undo" })
  desk.tab.reload()
  expect desk.rack() == rack
  desk.tab.click("Yards")
  expect desk.tab.is_visible("{other.title()}, solved")
}

// The list of yards on 2027-02-28, for someone who has solved these.
fn picker_after(solved: [Text]) -> BrowserTab {
  tab = open_blank_tab()
  tab.set_time_zone("Pacific/Honolulu")
  records = solved.map(code => "\"{code}\": \{\"was_solved\": true}").join(", ")
  tab.store(:local, "chimneys.notebook", "\{\"records\": \{{records}}}")
  tab.visit("/")
  tab.click("Yards")
  tab
}

test "a screen reader is told that today's yard is solved" {
  expect picker_after(["2027-02-28"]).name_of(css(".tile:has(.solved)")) == "Today’s yard, solved"
}

test "every yard's label says that it's solved just when its tile does" {
  codes: List<Text> = ["2027-02-28"] + List.filled_by(12, at => "{at + 1}")
  count = each(0, 7, 13)
  tab = picker_after(codes[..count])
  expect tab.count(css(".tile:has(.solved)[aria-label$=', solved']")) == count
  expect tab.count(css(".tile:has(.solved), .tile[aria-label$=', solved']")) == count
}

const yard_notice = "This yard’s saved plan couldn’t be read."

fn notices(desk: Desk) -> List<Text> { desk.tab.texts(css("aside h2 + p[role=status]")) }

fn saved_text(tab: BrowserTab) -> Text {
  tab.stored(:local, "chimneys.notebook") else panic("nothing has been saved")
}

test "a damaged record costs only its own yard, which says so until the next move there" {
  set_time_limit(120s)
  tab = solved_first_yard().tab
  twelfth = open_in(tab, "12")
  twelfth.drag("A8", "J8")
  sound = saved_text(tab)
  damaged = each(sound.replace(`"height":9`, `"height":10`), sound.cut_text(`"12":`).0 + `"12":7}}`)
  tab.store(:local, "chimneys.notebook", damaged, is_heard: false)
  tab.reload()
  first = open_in(tab, "1")
  expect tab.is_visible("Next yard") and notices(first).is_empty()
  expect notices(open_in(tab, "12")) == [yard_notice] and tab.is_visible("0 of 7 chimneys laid")
  twelfth.drag("G9", "G1")
  expect notices(twelfth).is_empty()
  tab.reload()
  expect twelfth.base("G9") == 8 and notices(twelfth).is_empty()
  tab.click("Yards")
  tab.click("1. Potter’s Corner, solved")
  expect tab.is_visible("Next yard")
  expect tab.stored(:local, "chimneys.notebook.unread") == some(damaged)
}

test "a yard's notice outlasts moves elsewhere, reloads and a refused move, and so does the text" {
  damaged = `{"records": {"1": {"was_solved": true, "falls": 7}, "2": null}}`
  tab = open_blank_tab()
  tab.store(:local, "chimneys.notebook", damaged)
  open_in(tab, "12").drag("G9", "G1")
  open_in(tab, "2").drag("A6", "A1")
  first = open_in(tab, "1")
  first.drag("B2", "E2")
  expect notices(first) == [yard_notice] and tiles(tab).has("1. Potter’s Corner 2 chimneys")
  first.drag("E4", "A4")
  tab.click("Undo")
  expect notices(first).is_empty()
  expect tab.stored(:local, "chimneys.notebook.unread") == some(damaged)
}

test "a move keeps the sound records of a save whose damage this tab hasn't yet heard of" {
  desk = first_yard()
  damaged = first_notebook.replace(`"height": 6`, `"height": six`)
  desk.tab.store(:local, "chimneys.notebook", damaged, is_heard: false)
  desk.drag("E4", "A4")
  expect desk.rack() == ["3", "4E4←"] and tiles(desk.tab).has("2. Claypit Lane Solved")
  expect desk.tab.stored(:local, "chimneys.notebook.unread") == some(damaged)
  expect notices(open_in(desk.tab, "2027-01-08")) == [yard_notice]
}

test "of two records for one yard, a tick beats a chimney and a chimney beats a mark" {
  var records = [
    `"1": {"was_solved": true}`,
    `"1": {"falls": [{"base": {"column": 4, "row": 3}, "heading": "west", "height": 4}]}`,
    `"2": ` + json.encode(Record { marks: [:note(cell("A1"), :no_base)] }),
    `"2": {"falls": [{"base": {"column": 0, "row": 5}, "heading": "north", "height": 5}]}`,
  ]
  if each(false, true) { records.swap(0, 1) }
  if each(false, true) { records.swap(2, 3) }
  tab = open_blank_tab()
  tab.store(:local, "chimneys.notebook", `{"records": {` + records.join(", ") + "}}")
  first = open_in(tab, "1")
  expect first.rack() == ["3", "4"] and notices(first).is_empty()
  expect tiles(tab).has("1. Potter’s Corner Solved")
  second = open_in(tab, "2")
  expect second.rack() == ["3", "4", "5A6↑"] and tab.count(css(".legend")) == 0
  expect tiles(tab).has("2. Claypit Lane 1 of 3 chimneys laid")
}

test "if none of the save can be read, the page says so until the first move" {
  tab = open_blank_tab()
  tab.store(:local, "chimneys.notebook", "[oops")
  expect notices(open_in(tab, "2")) == ["Your saved plans couldn’t be read."]
  first = open_in(tab, "1")
  expect notices(first) == ["Your saved plans couldn’t be read."] and first.rack() == ["3", "4"]
  first.drag("E4", "A4")
  expect notices(first).is_empty()
  tab.reload()
  expect notices(first).is_empty() and first.rack() == ["3", "4E4←"]
  expect tab.stored(:local, "chimneys.notebook.unread") == some("[oops")
}

test "a notice goes at the first move even if that can't be saved, and the damaged text stays" {
  damaged = each("[oops", `{"records": {"1": 7}}`)
  tab = open_blank_tab()
  tab.store(:local, "chimneys.notebook", damaged)
  tab.set_storage_full(true)
  first = open_in(tab, "1")
  expect notices(first).size == 1
  first.drag("E4", "A4")
  expect notices(first).is_empty() and first.rack() == ["3", "4E4←"] and saved_text(tab) == damaged
}

test "a tab that's open when the whole save is damaged puts its plans back at the next move" {
  tab = open_blank_tab()
  tab.store(:local, "chimneys.notebook", first_notebook)
  twelfth = open_in(tab, "12")
  tab.store(:local, "chimneys.notebook", "[oops", is_heard: each(true, false))
  expect notices(twelfth).is_empty()
  twelfth.drag("G9", "G1")
  expect open_in(tab, "1").rack() == ["3E3←", "4E4←"]
}

// What Yards says of each yard, in no telling order.
fn tiles(tab: BrowserTab) -> List<Text> {
  tab.click("Yards")
  texts = tab.texts(css(".tile"))
  tab.click("Close")
  texts.sorted()
}

test "whatever is written over part of a record, the other yards keep their plans and ticks" {
  set_time_limit(120s)
  scraps: List<Text> = ["", "10", "null", `"`, `{`, `}}`, `[`, `\`, `{"2": {}}`]
  seed = each(0..scraps.size)
  var rng = random.new(seed)
  record = `{"falls": [{"base": {"column": 0, "row": 7}, "heading": "east", "height": 9}]}`
  from = rng.below(record.size)
  to = from + 1 + rng.below(record.size - from)
  damaged = "{record[..from]}{scraps[seed]}{record[to..]}"
  next = [`"1":`, `"2":`, `"2027-01-08":`][seed % 3]

  tab = open_blank_tab()
  tab.store(:local, "chimneys.notebook", first_notebook)
  first = open_in(tab, "1")
  sound_tiles = tiles(tab)
  tab.store(:local, "chimneys.notebook", first_notebook.replace(next, "\"12\": {damaged}, {next}"))
  tab.reload()
  expect tiles(tab) == sound_tiles and first.rack() == ["3E3←", "4E4←"]
  open_in(tab, "12").drag("G9", "G1")
  tab.click("Undo")
  expect open_in(tab, "1").rack() == ["3E3←", "4E4←"] and notices(first).is_empty()
  expect tiles(tab) == sound_tiles
}

const failure_notice = "Your changes couldn't be saved on this device."

test "once there's room, the next move saves what couldn't be, and keeps another tab's yard" {
  set_time_limit(120s)
  eleventh = open_yard("11")
  tab = eleventh.tab
  eleventh.drag("G1", "G7")
  tab.set_storage_full(true)
  eleventh.drag("I3", "B3")
  expect tab.is_visible(failure_notice)
  tab.click("Dismiss")
  tab.set_storage_full(false)
  third = pencil_in("3")
  third.click("A1")
  third.tab.close()
  eleventh.drag("C9", "C1")
  first = choose_in(tab, 1)
  first.drag("B2", "B5")
  first.drag("E4", "A4")
  expect not tab.is_visible(failure_notice)
  tab.reload()
  expect tab.is_visible("Next yard") and tiles(tab).has("1. Potter’s Corner Solved")
  expect open_in(tab, "11").rack() == ["3", "4", "5", "6G1↓", "7I3←", "8C9↑"]
  expect open_in(tab, "3").note("A1") == "no base"
}

test "the notice comes back if saving fails again" {
  (desk, other) = (first_yard(), open_yard("2"))
  for _ in 0..2 {
    desk.tab.set_storage_full(true)
    desk.drag("E4", "A4")
    expect desk.tab.is_visible(failure_notice)
    desk.tab.click("Dismiss")
    desk.tab.set_storage_full(false)
    other.drag("A6", "A1")
    other.click("A6")
    desk.drag("E3", "B3")
    desk.tab.click("Start over")
    expect not desk.tab.is_visible(failure_notice)
  }
}

// What someone has of a yard: its latest plan and marks, the step that made those, and its tick.
data Kept { draft: Draft, step: Int = -1, is_ticked: Bool = false }

fn later_of(one: Kept, other: Kept) -> Kept {
  later = if one.step > other.step { one } else { other }
  Kept { ..later, is_ticked: one.is_ticked or other.is_ticked }
}

// Makes some move in yard 1 or 2, and gives what should come of it. Most are toward the answer.
fn move_on(desk: Desk, take draft: Draft, is_note: Bool) -> Draft {
  if draft.game.is_solved() {
    desk.tab.click("Start over")
    return Draft(Game(draft.game.puzzle))
  }

  if is_note {
    desk.press("p")
    desk.click("B2")
    desk.press("p")
    expect draft.turn_note(cell("B2"))
    return draft
  }

  fall = draft.game.puzzle.answer.first_where(it => not draft.game.falls().has(it))
    else panic("it's solved")
  desk.drag_along(fall)
  draft.place(fall)
  draft
}

// The model keeps each tab's own moves apart from the save, and knows which step made each plan.
test "with room, a move saves its tab's every plan, mark and tick, and a yard's later plan wins" {
  set_time_limit(120s)
  var rng = random.new(each(0..6))
  yards: List<LevelNumber> = [1, 2]
  var saved = yards.map(number => Kept { draft: Draft(Game(Works.numbered(number).puzzle())) })
  var made = [copy saved, copy saved], is_full = false
  tabs = [first_yard().tab, first_yard().tab]
  for tab in tabs { tab.set_reduced_motion(true) }
  for step in 0..16 {
    if rng.below(3) == 0 { is_full = not is_full }
    (mover, yard) = (rng.below(2), rng.below(2))
    tab = tabs[mover]
    tab.set_storage_full(is_full)
    wait(1s)
    before = later_of(saved[yard], made[mover][yard])
    draft = move_on(choose_in(tab, yards[yard]), before.draft, rng.below(4) == 0)
    made[mover][yard] = Kept { draft, step, is_ticked: before.is_ticked or draft.game.is_solved() }
    if tab.is_visible("Dismiss") { tab.click("Dismiss") }
    if is_full { continue }

    written = json.decode<Notebook>(saved_text(tab))
    for at, number in yards {
      saved[at] = later_of(saved[at], made[mover][at])
      expect written.load(:numbered(number), saved[at].draft.game.puzzle) == saved[at].draft
      expect written.was_solved(:numbered(number)) == saved[at].is_ticked
    }
  }
}

// Yard 1 is solved, and yard 11 is open with the 6 laid.
fn two_yards_begun() -> Desk {
  eleventh = open_in(solved_first_yard().tab, "11")
  eleventh.drag("G1", "G7")
  eleventh
}

// Changes a name in one yard's record, from outside the tab, and gives the damaged text.
fn misspell(tab: BrowserTab, after: Str, name: Str, slip: Str) -> Text {
  sound = saved_text(tab)
  at = sound.find_bytes(after) else panic("the save has no {after}")
  (before, some(rest)) = sound[at..].cut_text("\"{name}\"") else panic("it has no {name}")
  damaged = "{sound[..at]}{before}\"{slip}\"{rest}"
  tab.store(:local, "chimneys.notebook", damaged)
  damaged
}

test "a wrong letter in a name outside the records costs no yard, and the text is kept" {
  set_time_limit(120s)
  eleventh = two_yards_begun()
  damaged = misspell(eleventh.tab, `{`, "records", "recorts")
  expect eleventh.base("G1") == 6
  other = open_yard("1")
  expect other.tab.is_visible("Next yard") and tiles(other.tab).has("1. Potter’s Corner Solved")
  other.tab.close()
  eleventh.drag("I3", "B3")
  eleventh.tab.reload()
  expect eleventh.rack() == ["3", "4", "5", "6G1↓", "7I3←", "8"] and notices(eleventh).is_empty()
  expect tiles(eleventh.tab).has("1. Potter’s Corner Solved")
  expect eleventh.tab.stored(:local, "chimneys.notebook.unread") == some(damaged)
}

test "a wrong letter in a name inside a record costs that yard, which says so, and the text is kept" {
  set_time_limit(120s)
  (code, name, slip) = each(("11", "falls", "fals"), ("1", "was_solved", "was_solvd"))
  tab = two_yards_begun().tab
  damaged = misspell(tab, "\"{code}\":", name, slip)
  tab.reload()
  first = open_in(tab, "1")
  expect notices(first) == if code == "1" { [yard_notice] } else { [] }
  expect tab.is_visible(if code == "1" { "0 of 2 chimneys laid" } else { "Next yard" })
  expect tiles(tab).has("1. Potter’s Corner Solved") == (code == "11")
  eleventh = open_in(tab, "11")
  expect notices(eleventh) == if code == "11" { [yard_notice] } else { [] }
  expect tab.is_visible(if code == "11" { "0 of 6 chimneys laid" } else { "1 of 6 chimneys laid" })
  eleventh.drag("I3", "B3")
  expect tab.stored(:local, "chimneys.notebook.unread") == some(damaged)
}

// A browser has room for about five million letters, so a copy of this damage doesn't fit beside
// the filler, though the move itself would.
test "a move waits for room to copy the damaged text, and the page says so" {
  set_time_limit(120s)
  damaged = "[oops".repeat(400_000)
  tab = open_blank_tab()
  tab.store(:local, "chimneys.notebook", damaged)
  tab.store(:local, "filler", damaged)
  if each(false, true) { tab.store(:local, "chimneys.notebook.unread", "[older") }
  first = open_in(tab, "1")
  first.drag("E4", "A4")
  expect tab.is_visible(failure_notice) and saved_text(tab) == damaged
  tab.store(:local, "filler", none)
  first.drag("E3", "B3")
  tab.reload()
  expect first.rack() == ["3E3←", "4E4←"]
  expect tab.stored(:local, "chimneys.notebook.unread") == some(damaged)
}

test "damage that comes while storage is full is kept once there's room, over an earlier copy" {
  set_time_limit(120s)
  eleventh = two_yards_begun()
  tab = eleventh.tab
  tab.store(:local, "chimneys.notebook.unread", "[oops")
  tab.set_storage_full(true)
  eleventh.drag("I3", "B3")
  tab.set_storage_full(false)
  damaged = misspell(tab, `"11":`, "falls", "fals")
  eleventh.drag("C9", "C1")
  tab.reload()
  expect eleventh.rack() == ["3", "4", "5", "6G1↓", "7I3←", "8C9↑"]
  expect tab.stored(:local, "chimneys.notebook.unread") == some(damaged)
  expect tab.stored_keys(:local).count(key => key.starts_with("chimneys.notebook.")) == 1
}
