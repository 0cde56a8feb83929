import ./deduction { next_deduction }
import ./samples { crossing, crossing_answer }

fn first_lesson() -> Lesson {
  Lesson(next_deduction(crossing(), [none, none]) else panic("nothing was deduced"))
}

test "each page rules out some placements, until only the true one is left" {
  var lesson = first_lesson(), left = 5 * 5 * 4
  while not lesson.is_concluded() {
    expect not lesson.failing().is_empty()
    left -= lesson.failing().size
    expect lesson.surviving().size == left
    lesson.go_on()
  }

  expect lesson.failing().is_empty()
  expect left == 1 and lesson.surviving() == [crossing_answer()[lesson.deduction.chimney]]
}

test "the pages stop at both ends" {
  var lesson = first_lesson()
  lesson.go_back()
  expect lesson.topic() == some(:no_room)
  for _ in 0..9 { lesson.go_on() }
  expect lesson.is_concluded() and lesson.topic() is none
}
