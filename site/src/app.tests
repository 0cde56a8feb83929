import test_tabs { css, wait }
import ./page { first_yard }
import ./rules/grid

with test_tabs

test "the first yard is drawn with its markers and its sheds" {
  desk = first_yard()
  expect desk.tab.texts(css("h2")) == ["1. Potter’s Corner"]
  cells = grid.all_cells(5).map(cell => cell.name())
  expect cells.filter(name => desk.marker(name) == "short") == ["B3", "A4", "B4", "C4"]
  expect cells.filter(name => desk.marker(name) == "exact") == ["A1", "E5"]

  // Only the roofs are darker than the clay.
  roofs = cells.filter(name => desk.marker(name) == "none" and desk.color(name).red < 150)
  expect roofs == ["D2", "A3", "C5"]
}

test "the first yard is solved as the README shows" {
  desk = first_yard()
  desk.tab.set_frame_rate(5)
  desk.drag("E4", "A4")
  expect desk.message() == "The 4 lies west from E4."
  desk.drag("B2", "B5")
  expect desk.tab.is_visible("Solved. Stand well back!")
  wait(10s)
  expect desk.tab.is_visible("Not a shed was touched.")
}

test "the rules show a fall's loads, and the controls are a click away" {
  desk = first_yard()
  expect desk.tab.texts(css(".rules text"))
    == ["4", "base", "3 loads", "2 loads", "2 loads", "1 load"]
  expect desk.tab.count(css(".rules .brick")) == 8
  desk.tab.click("How to play")
  expect desk.tab.has_text(css("dialog"), "Lay a chimney")
  desk.press("escape")
  expect desk.tab.count(css("dialog")) == 0
}

test "How to play covers the pencil, its key and its notes" {
  desk = first_yard()
  desk.tab.click("How to play")
  for topic in [
    "Think with the pencil.",
    "Study a chimney",
    "Ask about a chimney by studying it and then pressing Hint.",
    "Strike a placement out",
    "Note a square",
  ] {
    expect desk.tab.has_text(css("dialog"), topic)
  }

  expect desk.tab.texts(css("dialog .legend b")) == ["no base", "no rubble", "empty"]
  expect desk.tab.has_text(css("dialog .shortcuts"), "Pencil")
}

test "random clicks, keys and reloads never break the page" {
  set_time_limit(120s)
  desk = first_yard()
  desk.tab.set_frame_rate(2)
  desk.drag("E4", "A4")
  desk.tab.run_random_steps(80)
}
