// The save's text has been damaged.
import json
import random
import test_tabs { BrowserTab, css }
import ../page { Desk, first_yard, open_in, open_yard, solved_first_yard, tiles }
import ../rules/notebook { Record }
import ../rules/samples { cell }
import ../stored {
  damaged_copy, damaged_copy_key, failure_notice, first_notebook, save_key, saved_text,
  tab_with_save,
}

with test_tabs

const yard_notice = "This yard’s saved plan couldn’t be read."

test "a damaged record costs only its own yard, which says so until the next move there" {
  set_time_limit(120s)
  tab = solved_first_yard().tab
  twelfth = open_in(tab, "12")
  twelfth.drag("A8", "J8")
  sound = saved_text(tab)
  damaged = each(sound.replace(`"height":9`, `"height":10`), sound.cut_text(`"12":`).0 + `"12":7}}`)
  tab.store(:local, save_key, damaged, is_heard: false)
  tab.reload()
  first = open_in(tab, "1")
  expect tab.is_visible("Next yard") and first.notices().is_empty()
  expect open_in(tab, "12").notices() == [yard_notice] and tab.is_visible("0 of 7 chimneys laid")
  twelfth.drag("G9", "G1")
  expect twelfth.notices().is_empty()
  tab.reload()
  expect twelfth.base("G9") == 8 and twelfth.notices().is_empty()
  tab.click("Yards")
  tab.click("1. Potter’s Corner, solved")
  expect tab.is_visible("Next yard")
  expect damaged_copy(tab) == some(damaged)
}

test "a yard's notice outlasts moves elsewhere, reloads and a refused move, and so does the text" {
  damaged = `{"records": {"1": {"was_solved": true, "falls": 7}, "2": null}}`
  tab = tab_with_save(damaged)
  open_in(tab, "12").drag("G9", "G1")
  open_in(tab, "2").drag("A6", "A1")
  first = open_in(tab, "1")
  first.drag("B2", "E2")
  expect first.notices() == [yard_notice] and tiles(tab).has("1. Potter’s Corner 2 chimneys")
  first.drag("E4", "A4")
  tab.click("Undo")
  expect first.notices().is_empty()
  expect damaged_copy(tab) == some(damaged)
}

test "a move keeps the sound records of a save whose damage this tab hasn't yet heard of" {
  desk = first_yard()
  damaged = first_notebook.replace(`"height": 6`, `"height": six`)
  desk.tab.store(:local, save_key, damaged, is_heard: false)
  desk.drag("E4", "A4")
  expect desk.rack() == ["3", "4E4←"] and tiles(desk.tab).has("2. Claypit Lane Solved")
  expect damaged_copy(desk.tab) == some(damaged)
  expect open_in(desk.tab, "2027-01-08").notices() == [yard_notice]
}

test "of two records for one yard, a tick beats a chimney and a chimney beats a mark" {
  var records = [
    `"1": {"was_solved": true}`,
    `"1": {"falls": [{"base": {"column": 4, "row": 3}, "heading": "west", "height": 4}]}`,
    `"2": ` + json.encode(Record { marks: [:note(cell("A1"), :no_base)] }),
    `"2": {"falls": [{"base": {"column": 0, "row": 5}, "heading": "north", "height": 5}]}`,
  ]
  if each(false, true) { records.swap(0, 1) }
  if each(false, true) { records.swap(2, 3) }
  tab = tab_with_save(`{"records": {` + records.join(", ") + "}}")
  first = open_in(tab, "1")
  expect first.rack() == ["3", "4"] and first.notices().is_empty()
  expect tiles(tab).has("1. Potter’s Corner Solved")
  second = open_in(tab, "2")
  expect second.rack() == ["3", "4", "5A6↑"] and tab.count(css(".legend")) == 0
  expect tiles(tab).has("2. Claypit Lane 1 of 3 chimneys laid")
}

test "if none of the save can be read, the page says so until the first move" {
  tab = tab_with_save("[oops")
  expect open_in(tab, "2").notices() == ["Your saved plans couldn’t be read."]
  first = open_in(tab, "1")
  expect first.notices() == ["Your saved plans couldn’t be read."] and first.rack() == ["3", "4"]
  first.drag("E4", "A4")
  expect first.notices().is_empty()
  tab.reload()
  expect first.notices().is_empty() and first.rack() == ["3", "4E4←"]
  expect damaged_copy(tab) == some("[oops")
}

test "a tab that's open when the whole save is damaged puts its plans back at the next move" {
  tab = tab_with_save(first_notebook)
  twelfth = open_in(tab, "12")
  tab.store(:local, save_key, "[oops", is_heard: each(true, false))
  expect twelfth.notices().is_empty()
  twelfth.drag("G9", "G1")
  expect open_in(tab, "1").rack() == ["3E3←", "4E4←"]
}

test "whatever is written over part of a record, the other yards keep their plans and ticks" {
  set_time_limit(120s)
  scraps: List<Text> = ["", "10", "null", `"`, `{`, `}}`, `[`, `\`, `{"2": {}}`]
  seed = each(0..scraps.size)
  var rng = random.new(seed)
  record = `{"falls": [{"base": {"column": 0, "row": 7}, "heading": "east", "height": 9}]}`
  from = rng.below(record.size)
  to = from + 1 + rng.below(record.size - from)
  damaged = "{record[..from]}{scraps[seed]}{record[to..]}"
  next = [`"1":`, `"2":`, `"2027-01-08":`][seed % 3]

  tab = tab_with_save(first_notebook)
  first = open_in(tab, "1")
  sound_tiles = tiles(tab)
  tab.store(:local, save_key, first_notebook.replace(next, "\"12\": {damaged}, {next}"))
  tab.reload()
  expect tiles(tab) == sound_tiles and first.rack() == ["3E3←", "4E4←"]
  open_in(tab, "12").drag("G9", "G1")
  tab.click("Undo")
  expect open_in(tab, "1").rack() == ["3E3←", "4E4←"] and first.notices().is_empty()
  expect tiles(tab) == sound_tiles
}

// Yard 1 is solved, and yard 11 is open with the 6 laid.
fn two_yards_begun() -> Desk {
  eleventh = open_in(solved_first_yard().tab, "11")
  eleventh.drag("G1", "G7")
  eleventh
}

// Changes a name in one yard's record, from outside the tab, and gives the damaged text.
fn misspell(tab: BrowserTab, after: Str, name: Str, slip: Str) -> Text {
  sound = saved_text(tab)
  at = sound.find_bytes(after) else panic("the save has no {after}")
  (before, some(rest)) = sound[at..].cut_text("\"{name}\"") else panic("it has no {name}")
  damaged = "{sound[..at]}{before}\"{slip}\"{rest}"
  tab.store(:local, save_key, damaged)
  damaged
}

test "a wrong letter in a name outside the records costs no yard, and the text is kept" {
  set_time_limit(120s)
  eleventh = two_yards_begun()
  damaged = misspell(eleventh.tab, `{`, "records", "recorts")
  expect eleventh.base("G1") == 6
  other = open_yard("1")
  expect other.tab.is_visible("Next yard") and tiles(other.tab).has("1. Potter’s Corner Solved")
  other.tab.close()
  eleventh.drag("I3", "B3")
  eleventh.tab.reload()
  expect eleventh.rack() == ["3", "4", "5", "6G1↓", "7I3←", "8"] and eleventh.notices().is_empty()
  expect tiles(eleventh.tab).has("1. Potter’s Corner Solved")
  expect damaged_copy(eleventh.tab) == some(damaged)
}

test "a wrong letter in a name inside a record costs that yard, which says so, and the text is kept" {
  set_time_limit(120s)
  (code, name, slip) = each(("11", "falls", "fals"), ("1", "was_solved", "was_solvd"))
  tab = two_yards_begun().tab
  damaged = misspell(tab, "\"{code}\":", name, slip)
  tab.reload()
  first = open_in(tab, "1")
  expect first.notices() == if code == "1" { [yard_notice] } else { [] }
  expect tab.is_visible(if code == "1" { "0 of 2 chimneys laid" } else { "Next yard" })
  expect tiles(tab).has("1. Potter’s Corner Solved") == (code == "11")
  eleventh = open_in(tab, "11")
  expect eleventh.notices() == if code == "11" { [yard_notice] } else { [] }
  expect tab.is_visible(if code == "11" { "0 of 6 chimneys laid" } else { "1 of 6 chimneys laid" })
  eleventh.drag("I3", "B3")
  expect damaged_copy(tab) == some(damaged)
}

// ---- With no room either

test "the game can be played when the save is unreadable, or nothing can be saved" {
  desk = Desk(tab_with_save("[oops"), "1")
  desk.tab.set_storage_full(true)
  desk.tab.visit("/")
  desk.drag("E4", "A4")
  expect desk.rack() == ["3", "4E4←"]
}

test "a notice goes at the first move even if that can't be saved, and the damaged text stays" {
  damaged = each("[oops", `{"records": {"1": 7}}`)
  tab = tab_with_save(damaged)
  tab.set_storage_full(true)
  first = open_in(tab, "1")
  expect first.notices().size == 1
  first.drag("E4", "A4")
  expect first.notices().is_empty() and first.rack() == ["3", "4E4←"] and saved_text(tab) == damaged
}

// A browser has room for about five million letters, so a copy of this damage doesn't fit beside
// the filler, though the move itself would.
test "a move waits for room to copy the damaged text, and the page says so" {
  set_time_limit(120s)
  damaged = "[oops".repeat(400_000)
  tab = tab_with_save(damaged)
  tab.store(:local, "filler", damaged)
  if each(false, true) { tab.store(:local, damaged_copy_key, "[older") }
  first = open_in(tab, "1")
  first.drag("E4", "A4")
  expect tab.is_visible(failure_notice) and saved_text(tab) == damaged
  tab.store(:local, "filler", none)
  first.drag("E3", "B3")
  tab.reload()
  expect first.rack() == ["3E3←", "4E4←"]
  expect damaged_copy(tab) == some(damaged)
}

test "damage that comes while storage is full is kept once there's room, over an earlier copy" {
  set_time_limit(120s)
  eleventh = two_yards_begun()
  tab = eleventh.tab
  tab.store(:local, damaged_copy_key, "[oops")
  tab.set_storage_full(true)
  eleventh.drag("I3", "B3")
  tab.set_storage_full(false)
  damaged = misspell(tab, `"11":`, "falls", "fals")
  eleventh.drag("C9", "C1")
  tab.reload()
  expect eleventh.rack() == ["3", "4", "5", "6G1↓", "7I3←", "8C9↑"]
  expect damaged_copy(tab) == some(damaged)
  expect tab.stored_keys(:local).count(key => key.starts_with("{save_key}.")) == 1
}
