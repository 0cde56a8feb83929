fn small() -> Recipe {
  Recipe { side: 6, heights: [3, 4, 5], sheds: 4, measures: 8 }
}

test "a seed always gives the same yard, and another seed gives another" {
  expect survey(small(), 7).yard == survey(small(), 7).yard
  expect survey(small(), 7).yard != survey(small(), 8).yard
}

test "a yard follows its recipe, and most of its ground is unmeasured" {
  yard = survey(small(), each(0..12)).yard
  expect yard.side == 6 and yard.heights == [3, 4, 5] and yard.sheds.size == 4
  expect 8 <= yard.measures.size < 18
  expect not yard.measures.any(measure => yard.sheds.has(measure.cell))
}

test "trying every combination finds the same answer, and no other" {
  puzzle = survey(small(), each(0..4))
  yard = puzzle.yard
  roomy = yard.heights.map(height => all_falls(6, height).filter(fall => yard.has_room_for(fall)))
  var answers = List<List<Fall>>()
  for short in roomy[0] {
    for middling in roomy[1] {
      for tall in roomy[2] {
        if yard.is_explained_by([short, middling, tall]) { answers.push([short, middling, tall]) }
      }
    }
  }

  expect answers == [puzzle.answer]
}
