import test_tabs
import ../page { Desk, first_yard }
import ./colors { Color }

with test_tabs

// Counts the runs of a color round a marker's rim, starting from the gap at its top.
fn notches(desk: Desk, name: Str, color: Color) -> Int {
  rim = List.filled_by(72, step => {
    angle = tau * F64(step) / 72.0
    desk.color(name, east: 0.245 * angle.sin(), south: -0.245 * angle.cos()) == color
  })

  List.filled_by(71, step => rim[step + 1] and not rim[step]).count(begins => begins)
}

fn numeral(desk: Desk, name: Str) -> List<Color> {
  List.filled_by(
    25,
    at => desk.color(name, east: 0.04 * F64(at % 5 - 2), south: 0.05 * F64(at / 5 - 2)),
  )
}

test "a marker has a notch for each load measured, and they fill while its numeral stays the same" {
  set_time_limit(120s)
  desk = first_yard()
  expect ["A4", "C4", "B3", "B4"].map(name => notches(desk, name, colors.clay)) == [1, 2, 3, 4]
  four = numeral(desk, "B4")
  expect four != numeral(desk, "B3")
  desk.drag("B5", "B2")
  expect notches(desk, "B4", colors.brick) == 3 and notches(desk, "B4", colors.clay) == 1
  expect notches(desk, "B3", colors.brick) == 2 and numeral(desk, "B4") == four
}
