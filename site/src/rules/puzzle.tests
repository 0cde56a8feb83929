import ./samples { crossing, crossing_answer, yard_of }

test "a yard is solved by deduction" { expect solve(crossing())?.answer == some(crossing_answer()) }

test "a yard with two answers, or with none, isn't a puzzle" {
  sheds = "\n# # # #\n# # # #\n# # # #"
  expect solve(yard_of(". 3 . ." + sheds, [3])) is not none
  expect solve(yard_of(". . . ." + sheds, [3])) is none
  expect solve(yard_of(". 4 . ." + sheds, [3])) is none
  expect solve(yard_of(". 3 . ." + sheds, [])) is none
}
