// What the browser remembers: the plan for each yard, which yard was open last, and whether
// the sound is off.
import json { Json }
import storage
import ../rules/fall { Fall }
import ../rules/game { Game }
import ../rules/puzzle { Puzzle }
import ../rules/works { Works }
import ./visit

// A yard stays ticked off even if it's started over.
data Record { falls: List<Fall> = [], fixed: List<Fall> = [], was_solved: Bool = false }
Record is Json

// The records are kept by their yards' codes.
data Notebook { records: Map<Text, Record> = Map() }
Notebook is Json

live notebook = storage.slot("chimneys.notebook", Notebook {}, on.outside_change: visit.catch_up())
live bookmark = storage.slot("chimneys.bookmark", "")
live muting = storage.slot("chimneys.muted", false)

pub live is_muted = @muting.value

pub fn toggle_sound() { @muting.set(not @is_muted) }

fn record_for(works: Works) -> Record { @notebook.value.records.get(works.code()) else Record {} }

pub fn was_solved(works: Works) -> Bool { record_for(works).was_solved }

pub fn load(works: Works, take puzzle: Puzzle) -> Game {
  record = record_for(works)
  Game.resume(puzzle, record.falls, record.fixed)
}

pub fn save(works: Works, game: Game) {
  @notebook.change(it => {
    edit record = it.records.get_or_insert(works.code(), Record {})
    record.falls = game.falls()
    record.fixed = game.fixed_falls()
    if game.is_solved() { record.was_solved = true }
  })
}

pub fn last_opened() -> Works { works.from_code(@bookmark.value) else :numbered(1) }

pub fn note_opened(opened: Works) { @bookmark.set(opened.code()) }
