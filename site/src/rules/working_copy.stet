// A tab's own copy of the notebook: the save, and the moves that the tab couldn't save.
import ./draft { Draft }
import ./notebook { Notebook, Record }
import ./works { Works }

pub type WorkingCopy {
  pub readonly notebook: Notebook,
  pub readonly is_save_unreadable: Bool,
  // The yards that this tab has moved in since it last saved, each with the record that the save
  // was last seen to have.
  unsaved: Map<Text, Record>,
}
  claim every code, _ in @unsaved { @notebook.records.has(code) }

// `found` is the save, or none if none of it can be read.
pub fn WorkingCopy.new(take found: Notebook?) -> WorkingCopy {
  WorkingCopy {
    is_save_unreadable: found is none,
    notebook: found else Notebook {},
    unsaved: Map(),
  }
}

pub fn WorkingCopy.change(edit self, works: Works, draft: Draft, now: Moment) {
  claim @notebook.load(works, draft.game.puzzle) == draft and @unsaved.has(works.code())
  claim every code, seen in old @unsaved { @unsaved.get(code) == some(seen) }

  is_waiting = @unsaved.has(works.code())
  if not is_waiting { @unsaved[works.code()] = @notebook.record_for(works) }
  @notebook.save(works, draft)

  // Even a move back to the plan that's in the save has to show that it's the later one.
  if is_waiting { @note_waiting(works, now) }
}

pub fn WorkingCopy.note_waiting(edit self, works: Works, now: Moment) {
  if edit @notebook.records.get(works.code()) is some(record) { record.made_at = now }
}

pub fn WorkingCopy.note_saved(edit self) { (@is_save_unreadable, @unsaved) = (false, Map()) }

// Takes in what other tabs have saved. If none of the save can be read, this tab keeps what it has.
pub fn WorkingCopy.take_up(edit self, take found: Notebook?) {
  @is_save_unreadable = found is none
  saved = found else return
  @notebook = if @unsaved.is_empty() { saved } else { @merged_with(saved) }
  for code, theirs in saved.records {
    if @unsaved.has(code) and not theirs.is_lost { @unsaved[code] = theirs }
  }
}

// The records that other tabs have changed go last, after this tab's own.
fn WorkingCopy.merged_with(self, saved: Notebook) -> Notebook {
  // A yard with no unsaved move is just as it was saved.
  claim every code: Text {
    @unsaved.has(code) or result.records.get(code) == saved.records.get(code)
  }

  // An unsaved plan is kept unless another tab has changed its yard.
  claim every code, seen in @unsaved {
    if saved.records.get(code) is none or saved.records.get(code) == some(seen) {
      result.records.get(code) is some(record) and record.has_plan_of(@notebook.records[code])
    }
  }

  // No tick is lost, whichever plan wins.
  claim every code, _ in @unsaved {
    result.records.get(code) is some(record)
      and record.was_solved
        == (@notebook.records[code].was_solved or saved.records.get(code)?.was_solved == some(true))
  }

  var records = @notebook.records.filter((code, mine) => @keeps(code, mine, saved))
  spec kept = records
  for code, theirs in saved.records {
    invariant every yard, _ in @unsaved {
      if saved.records.has(yard) and not _rest.has(yard) {
        records.has(yard)
          and records[yard].was_solved
            == (@notebook.records[yard].was_solved or saved.records[yard].was_solved)
      } else {
        records.get(yard) == kept.get(yard)
      }
    }

    edit record = records.get_or_insert(code, theirs)
    if @unsaved.has(code) {
      record.was_solved = theirs.was_solved or @notebook.records[code].was_solved
    }
  }

  Notebook { records }
}

fn WorkingCopy.keeps(self, code: Text, mine: Record, saved: Notebook) -> Bool {
  theirs = saved.records.get(code) else return @unsaved.has(code)
  if @unsaved.get(code) is some(seen) { not is_later(theirs, mine, seen) } else { theirs == mine }
}

// A plan that has reached the save since this tab's move is the later one, unless it had to wait
// too. Damage isn't a new plan.
fn is_later(theirs: Record, mine: Record, seen: Record) -> Bool {
  if theirs.is_lost or theirs.has_plan_of(seen) { return false }
  not (theirs.made_at is some(their_time)
    and mine.made_at is some(my_time)
    and their_time < my_time)
}
