// What's saved about each yard.
import json { Json }
import time
import ./draft { Draft }
import ./fall { Fall }
import ./game { Game }
import ./marks { Mark }
import ./puzzle { Puzzle }
import ./works { Works, a_code_reads_back, from_code }

pub data Record {
  falls: List<Fall> = [],
  fixed: List<Fall> = [],
  marks: List<Mark> = [],
  // A yard stays ticked off even if it's started over.
  was_solved: Bool = false,
  // This stands in for a record that couldn't be read, until the next move in its yard.
  is_lost: Bool = false,
  // This is only set where saving has failed, since a plan may then be saved after a later one.
  made_at: Moment? = none,
}

pub Record is Json

// The records are kept by their yards' codes. One whose plan or marks change goes to the end.
pub data Notebook { records: Map<Text, Record> = Map() }
pub Notebook is Json

// A tick is left out because it's kept from both tabs, whichever of their records wins.
pub fn Record.equals_but_for_tick(self, other: Record) -> Bool {
  Record { ..self, was_solved: other.was_solved } == other
}

pub fn Notebook.record_for(self, works: Works) -> Record {
  @records.get(works.code()) else Record {}
}

pub fn Notebook.was_solved(self, works: Works) -> Bool { @record_for(works).was_solved }

pub fn Notebook.is_lost(self, works: Works) -> Bool { @record_for(works).is_lost }

// This goes by the record alone, since making up hundreds of yards would take minutes.
pub fn Notebook.chimneys_laid(self, works: Works) -> Int {
  falls = @record_for(works).falls
  works.heights().count(height => falls.any(fall => fall.height == height))
}

pub fn Notebook.marks_made(self, works: Works) -> Int { @record_for(works).marks.size }

pub fn Notebook.is_unfinished(self, works: Works) -> Bool {
  (@chimneys_laid(works) > 0 or @marks_made(works) > 0) and not @was_solved(works)
}

// The unfinished yards that have no tile of their own, starting with the one that changed last.
pub fn Notebook.unfinished(self, today: time.Date?) -> List<Works> {
  claim every works: Works {
    result.has(works)
      == (@is_unfinished(works) and match works {
        :numbered(_) => false
        :daily(date) => some(date) != today
        :fresh(_, _) => true
      })
  }

  prove every works: Works { from_code(works.code()) == some(works) } by {
    a_code_reads_back(works)
  }

  @records.keys().reversed().filter_map(code => {
    works = try from_code(code)
    has_tile = works is :numbered(_) or (works is :daily(date) and some(date) == today)

    // "large-07" names a yard in a link, but isn't where that yard's record is kept.
    if works.code() == code and @is_unfinished(works) and not has_tile { some(works) } else { none }
  })
}

pub fn Notebook.load(self, works: Works, take puzzle: Puzzle) -> Draft {
  record = @record_for(works)
  Draft.resume(Game.resume(puzzle, record.falls, record.fixed), record.marks)
}

// Whatever the save holds, a yard that would open with a chimney laid or a mark is ticked or is
// unfinished.
pub proof fn no_plan_is_overlooked(notebook: Notebook, works: Works, puzzle: Puzzle) {
  require puzzle.yard.heights == works.heights()

  spec draft = notebook.load(works, puzzle)
  spec is_kept_in_sight = notebook.was_solved(works) or notebook.is_unfinished(works)
  claim every placed in draft.game.plan { placed is none or is_kept_in_sight }
  claim draft.marks.is_empty() or is_kept_in_sight
}

pub fn Notebook.save(edit self, works: Works, draft: Draft) {
  claim @load(works, draft.game.puzzle) == draft and not @is_lost(works)
  claim @was_solved(works) == ((old self).was_solved(works) or draft.game.is_solved())

  // No other yard's plan, marks or tick is touched.
  claim every code: Text {
    code == works.code() or @records.get(code) == (old @records).get(code)
  }

  // The yard goes to the end just if its plan or its marks have changed, and the others keep their
  // order.
  spec codes = (old @records).keys()
  spec before = (old self).record_for(works)
  claim if before.falls != draft.game.falls() or before.marks != draft.marks {
    @records.keys() == codes.filter(code => code != works.code()) + [works.code()]
  } else if codes.has(works.code()) {
    @records.keys() == codes
  }

  game = draft.game
  was_solved = @was_solved(works) or game.is_solved()
  record = Record {
    falls: game.falls(),
    fixed: game.fixed_falls(),
    marks: draft.marks,
    was_solved,
    is_lost: false,
    made_at: none,
  }

  if record.falls == @record_for(works).falls and record.marks == @record_for(works).marks {
    @records[works.code()] = record
  } else {
    @put_last(works.code(), record)
  }
}

pub fn Notebook.set_made_at(edit self, works: Works, now: Moment) {
  if edit @records.get(works.code()) is some(record) { record.made_at = now }
}

fn Notebook.put_last(edit self, code: Text, take record: Record) {
  claim @records.keys() == (old @records).keys().filter(other => other != code) + [code]

  proof codes_keep_their_order(@records.entry_list(), code)
  @records.retain((other, _) => other != code)
  @records[code] = record
}

proof fn codes_keep_their_order(entries: [MapEntry<Text, Record>], gone: Text) {
  claim entries.filter(it => it.key != gone).map(it => it.key)
    == entries.map(it => it.key).filter(code => code != gone)

  if entries.size > 0 { codes_keep_their_order(entries[..entries.size - 1], gone) }
}
