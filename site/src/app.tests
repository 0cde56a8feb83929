import test_tabs { css }
import ./page { first_yard }
import ./grid

with test_tabs

test "the first yard is drawn with its markers and its sheds" {
  desk = first_yard()
  expect desk.tab.texts(css("h2")) == ["1. Potter’s Corner"]
  cells = grid.all_cells(5).map(cell => cell.name())
  expect cells.filter(name => desk.marker(name) == "short") == ["B3", "A4", "B4", "C4"]
  expect cells.filter(name => desk.marker(name) == "exact") == ["A1", "E5"]

  // Only the roofs are darker than the clay.
  roofs = cells.filter(name => desk.marker(name) == "none" and desk.color(name).red < 150)
  expect roofs == ["D2", "A3", "C5"]
}
