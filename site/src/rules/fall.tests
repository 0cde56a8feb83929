import ./samples { cell, fall_of }

fn loads_along(fall: Fall, names: Str) -> List<Int> {
  names.words().list().map(name => Int(fall.loads_on(cell(name))))
}

test "a fall leaves three loads beside its base, two along its shaft and one at its tip" {
  expect loads_along(fall_of(5, "B2", :east), "A2 B2 C2 D2 E2 F2 G2 H2") == [0, 0, 3, 2, 2, 2, 1, 0]
  expect loads_along(fall_of(3, "B5", :north), "B6 B5 B4 B3 B2 B1") == [0, 0, 3, 2, 1, 0]
  expect loads_along(fall_of(3, "D1", :west), "C1 B1 A1 C2") == [3, 2, 1, 0]
  expect loads_along(fall_of(4, "A1", :south), "A2 A3 A4 A5 B2") == [3, 2, 2, 1, 0]
}

test "a fall on the map covers as many squares as its height" (fall: Fall) {
  covered = grid.all_cells(10).count(square => fall.loads_on(square) > 0)
  expect (covered == fall.height) == fall.is_within(10)
}

test "falls may cross, but not over a base" {
  east = fall_of(4, "A3", :east)
  expect east.is_clear_of(fall_of(3, "C1", :south))
  expect not east.is_clear_of(fall_of(3, "E3", :south))
  expect not east.is_clear_of(fall_of(3, "A6", :north))
  expect not east.is_clear_of(fall_of(3, "A3", :south))
}
