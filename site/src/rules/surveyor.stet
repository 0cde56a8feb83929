// Makes up new yards. Nothing here has to be trusted, since only `solve` can make a Puzzle.
import random { Rng }
import ./fall { Fall, Height, all_falls }
import ./grid { Cell, Side }
import ./puzzle { Puzzle, solve }
import ./yard { Measure, Yard }

// `measures` is how few measurements to aim for. A yard keeps more if it needs them.
pub data Recipe { side: Side, heights: List<Height>, sheds: Size, measures: Size }

// The same recipe and seed always give the same puzzle. Links and saves rely on that from one
// version to the next, so links.tests refuses any change here that gives a seed another yard.
pub fn survey(recipe: Recipe, seed: Int) -> Puzzle {
  var rng = random.new(seed)
  loop {
    falls = topple(recipe, edit rng) else continue
    puzzle = solve(measure_everything(recipe, falls, edit rng)) else continue
    return thin_out(puzzle, recipe.measures, edit rng)
  }
}

// Drops the chimneys from the tallest down, each where it crosses most among a few random choices.
fn topple(recipe: Recipe, edit rng: Rng) -> List<Fall>? {
  var falls = List<Fall>()
  for height in reverse recipe.heights {
    free = all_falls(recipe.side, height)
      .filter(fall => fall.is_within(recipe.side) and falls.all(other => fall.is_clear_of(other)))
    falls.push(try rng.sample(free, 3).max_by(fall => falls.count(other => crosses(fall, other))))
  }

  falls
}

fn crosses(fall: Fall, other: Fall) -> Bool {
  grid.all_cells(grid.longest_side).count(cell => fall.touches(cell) and other.touches(cell)) == 1
}

// Builds sheds on untouched ground, and measures every other square but the bases.
fn measure_everything(recipe: Recipe, falls: [Fall], edit rng: Rng) -> Yard {
  cells = grid.all_cells(recipe.side).filter(cell => falls.all(fall => fall.base != cell))
  sheds = rng.sample(cells.filter(cell => total_on(falls, cell) == 0), recipe.sheds)
  measures = cells
    .filter(cell => not sheds.has(cell))
    .map(cell => Measure { cell, total: total_on(falls, cell) })
  Yard { side: recipe.side, sheds, measures, heights: recipe.heights }
}

fn total_on(falls: [Fall], cell: Cell) -> Size { falls.sum(fall => fall.loads_on(cell)) }

// Takes measurements away for as long as the yard can still be solved. Solving is the slow part, so
// the first pass takes several at a time.
fn thin_out(take puzzle: Puzzle, goal: Int, edit rng: Rng) -> Puzzle {
  var best = puzzle
  for batch_size in [8, 1] {
    candidates = dullest_first(best.yard.measures, edit rng)
    for batch in candidates.chunks(batch_size) {
      if best.yard.measures.size - batch.size < goal { break }
      var fewer = copy best.yard
      fewer.measures.retain(measure => not batch.has(measure))
      if solve(fewer) is some(thinner) { best = thinner }
    }
  }

  best
}

// A random order, in which bare ground tends to come early and crossings late.
fn dullest_first(measures: [Measure], edit rng: Rng) -> List<Measure> {
  var ranked = List<(Int, Measure)>()
  for measure in measures {
    ranked.push((rng.below(100) + interest(measure.total), measure))
  }

  ranked.sorted_by(entry => entry.0).map(entry => entry.1)
}

table interest(total: Size) -> Int {
  0     => 0
  1..=3 => 45
  else  => 90
}
