// What's saved about each yard.
import json { Json }
import ./fall { Fall }
import ./game { Game }
import ./puzzle { Puzzle }
import ./works { Works }

// A yard stays ticked off even if it's started over.
data Record { falls: List<Fall> = [], fixed: List<Fall> = [], was_solved: Bool = false }
pub Record is Json

// The records are kept by their yards' codes.
pub data Notebook { records: Map<Text, Record> = Map() }
pub Notebook is Json

fn Notebook.record_for(self, works: Works) -> Record { @records.get(works.code()) else Record {} }

pub fn Notebook.was_solved(self, works: Works) -> Bool { @record_for(works).was_solved }

pub fn Notebook.load(self, works: Works, take puzzle: Puzzle) -> Game {
  record = @record_for(works)
  Game.resume(puzzle, record.falls, record.fixed)
}

pub fn Notebook.save(edit self, works: Works, game: Game) {
  claim @load(works, game.puzzle) == game
  claim @was_solved(works) == ((old self).was_solved(works) or game.is_solved())

  // No other yard's plan or tick is touched.
  claim every code: Text {
    code == works.code() or @records.get(code) == (old @records).get(code)
  }

  edit record = @records.get_or_insert(works.code(), Record {})
  record.falls = game.falls()
  record.fixed = game.fixed_falls()
  if game.is_solved() { record.was_solved = true }
}
