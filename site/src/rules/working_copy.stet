// A tab's own copy of the notebook: the save, and the moves that the tab couldn't save.
import ./draft { Draft }
import ./notebook { Notebook, Record }
import ./works { Works }

pub type WorkingCopy {
  pub readonly notebook: Notebook,
  pub readonly is_save_unreadable: Bool,
  // The yards that this tab has moved in since it last saved, each with the record that the save
  // was last seen to have.
  unsaved: Map<Text, Record>,
}
  claim every code, _ in @unsaved { @notebook.records.has(code) }

// `found` is the save, or none if none of it can be read.
pub fn WorkingCopy.new(take found: Notebook?) -> WorkingCopy {
  WorkingCopy {
    is_save_unreadable: found is none,
    notebook: found else Notebook {},
    unsaved: Map(),
  }
}

// A move on its way to the save. Write its notebook, and then `finish` gives the tab's copy back.
pub type PendingMove { moved: WorkingCopy, works: Works, now: Moment }

pub fn WorkingCopy.with_move(take self, works: Works, draft: Draft, now: Moment) -> PendingMove {
  claim result.moved.notebook.load(works, draft.game.puzzle) == draft
    and result.moved.unsaved.has(works.code())
  claim every code, seen in old @unsaved { result.moved.unsaved.get(code) == some(seen) }

  was_unsaved = @unsaved.has(works.code())
  if not was_unsaved { @unsaved[works.code()] = @notebook.record_for(works) }
  @notebook.save(works, draft)

  // A move in a yard that was unsaved carries its time even if it's saved at once. It may be back
  // to the plan that's in the save, and then nothing else shows another tab that it's new.
  if was_unsaved { @notebook.set_made_at(works, now) }
  PendingMove { moved: self, works, now }
}

pub fn PendingMove.notebook(self) -> read Notebook { @moved.notebook }

// A move that wasn't saved stays in the copy, with its time, until a later one is.
pub fn PendingMove.finish(take self, was_saved: Bool) -> WorkingCopy {
  if was_saved { return WorkingCopy(@moved.notebook) }
  @moved.notebook.set_made_at(@works, @now)
  @moved
}

// Takes in what other tabs have saved. If none of the save can be read, this tab keeps what it has.
pub fn WorkingCopy.take_up(edit self, take found: Notebook?) {
  @is_save_unreadable = found is none
  saved = found else return
  @notebook = if @unsaved.is_empty() { saved } else { @merged_with(saved) }
  for code, theirs in saved.records {
    if @unsaved.has(code) and not theirs.is_lost { @unsaved[code] = theirs }
  }
}

// The records that other tabs have changed go last, after this tab's own.
fn WorkingCopy.merged_with(self, saved: Notebook) -> Notebook {
  // A yard with no unsaved move is just as it was saved.
  claim every code: Text {
    @unsaved.has(code) or result.records.get(code) == saved.records.get(code)
  }

  // An unsaved plan is kept unless another tab has changed its yard.
  claim every code, seen in @unsaved {
    if saved.records.get(code) is none or saved.records.get(code) == some(seen) {
      result.records.get(code) is some(record)
        and record.equals_but_for_tick(@notebook.records[code])
    }
  }

  // No tick is lost, whichever plan wins.
  claim every code, _ in @unsaved {
    result.records.get(code) is some(record)
      and record.was_solved
        == (@notebook.records[code].was_solved or saved.records.get(code)?.was_solved == some(true))
  }

  var records = @notebook.records.filter((code, mine) => @keeps(code, mine, saved))
  spec kept = records
  for code, theirs in saved.records {
    invariant every yard, _ in @unsaved {
      if saved.records.has(yard) and not _rest.has(yard) {
        records.has(yard)
          and records[yard].was_solved
            == (@notebook.records[yard].was_solved or saved.records[yard].was_solved)
      } else {
        records.get(yard) == kept.get(yard)
      }
    }

    edit record = records.get_or_insert(code, theirs)
    if @unsaved.has(code) {
      record.was_solved = theirs.was_solved or @notebook.records[code].was_solved
    }
  }

  Notebook { records }
}

fn WorkingCopy.keeps(self, code: Text, mine: Record, saved: Notebook) -> Bool {
  theirs = saved.records.get(code) else return @unsaved.has(code)
  if @unsaved.get(code) is some(seen) { not is_later(theirs, mine, seen) } else { theirs == mine }
}

// A plan that has reached the save since this tab's move is the later one, unless it was unsaved
// for a time too. Damage isn't a new plan.
fn is_later(theirs: Record, mine: Record, seen: Record) -> Bool {
  if theirs.is_lost or theirs.equals_but_for_tick(seen) { return false }
  not (theirs.made_at is some(their_time)
    and mine.made_at is some(my_time)
    and their_time < my_time)
}
