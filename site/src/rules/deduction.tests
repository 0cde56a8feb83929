import ./samples { crossing, crossing_answer, yard_of }

test "a deduction gives a reason for each of a chimney's other placements" {
  found = next_deduction(crossing(), [none, none]) else panic("nothing was deduced")
  expect found.fall == crossing_answer()[found.chimney]
  expect found.failures.size == 5 * 5 * 4 - 1
  expect not found.failures.any(failure => failure.fall == found.fall)
}

test "nothing is deduced about a chimney that's known, or that could be in two places" {
  answer = crossing_answer()
  expect next_deduction(crossing(), [answer[0], answer[1]]) is none
  expect next_deduction(yard_of(". . . .\n# # # #\n# # # #\n# # # #", [3]), [none]) is none
}
