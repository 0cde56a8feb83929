import ./samples { tip_of }

test "aiming at a fall's tip gives that fall" (fall: Fall) {
  tip = tip_of(fall) else return
  expect aim_at(fall.base, tip)?.fall() == some(fall)
}

test "a crooked drag follows the way that it mostly went" {
  base = Cell { column: 4, row: 4 }
  expect aim_at(base, Cell { column: 5, row: 0 }) == some(Aim { base, heading: :north, length: 4 })
  expect aim_at(base, Cell { column: 1, row: 6 }) == some(Aim { base, heading: :west, length: 3 })
  expect aim_at(base, base) is none
}
