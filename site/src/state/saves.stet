// What the browser remembers: the plan and the marks for each yard, which yard was open last, and
// whether the sound is off.
import storage
import ../rules/draft { Draft }
import ../rules/notebook { Notebook }
import ../rules/puzzle { Puzzle }
import ../rules/salvage { from_text, read_sound }
import ../rules/working_copy { WorkingCopy }
import ../rules/works { Works }

const notebook_key = "chimneys.notebook"
const damaged_copy_key = "{notebook_key}.unread"

// This slot only writes, and says when it can't. After that, its value ignores other tabs.
live writer = storage.slot(notebook_key, Notebook {}, from_text: read_sound<Notebook>)
live other_tabs = storage.watch(notebook_key, on.outside_change: read_again())
live bookmark = storage.slot("chimneys.bookmark", "")
live muting = storage.slot("chimneys.muted", false)

var known_text = stored_text()
var working = WorkingCopy(read_save(@known_text))

pub live latest = @working.notebook
pub live is_muted = @muting.value

// A move ends this, even if the browser has no room to save it.
pub live is_unreadable = @working.is_save_unreadable and @latest.records.is_empty()

pub fn toggle_sound() { @muting.set(not @is_muted) }

pub fn was_solved(works: Works) -> Bool { @latest.was_solved(works) }

pub fn load(works: Works, take puzzle: Puzzle) -> Draft { @latest.load(works, puzzle) }

pub fn save(works: Works, draft: Draft) {
  read_again()
  move = @working.with_move(works, draft, Clock.now())
  @working = move.finish(write(move.notebook()))
}

// Returns false if the notebook couldn't be saved, and the slot then shows its notice.
fn write(notebook: Notebook) -> Bool {
  // It's the slot that holds a move back when there's no room for this copy, since it saves nothing
  // over damaged text that has none. The copy is made here only so that it replaces an older one,
  // which the slot's own wouldn't.
  if @known_text is some(text) and read_sound<Notebook>(text) is none {
    _ = Storage.set(:local, damaged_copy_key, text)
  }

  @writer.set(notebook)
  if @writer.has_failed { return false }
  @known_text = stored_text()
  true
}

fn stored_text() -> Text? { Storage.get(:local, notebook_key) }

// Returns none if there's a save and none of it can be read.
fn read_save(text: Text?) -> Notebook? { from_text(text else return Notebook {}) }

// A large save is slow to read, so it's only read when it has changed.
fn read_again() {
  if stored_text() == @known_text { return }
  @known_text = stored_text()
  @working.take_up(read_save(@known_text))
}

pub fn last_opened() -> Works { works.from_code(@bookmark.value) else :numbered(1) }

pub fn note_opened(opened: Works) { @bookmark.set(opened.code()) }
