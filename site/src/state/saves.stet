// What the browser remembers: the plan for each yard, which yard was open last, and whether
// the sound is off.
import storage
import ../rules/game { Game }
import ../rules/notebook { Notebook }
import ../rules/puzzle { Puzzle }
import ../rules/works { Works }

live notebook = storage.slot("chimneys.notebook", Notebook {})
live bookmark = storage.slot("chimneys.bookmark", "")
live muting = storage.slot("chimneys.muted", false)

pub live latest = @notebook.value
pub live is_muted = @muting.value

pub fn toggle_sound() { @muting.set(not @is_muted) }

pub fn was_solved(works: Works) -> Bool { @latest.was_solved(works) }

pub fn load(works: Works, take puzzle: Puzzle) -> Game { @latest.load(works, puzzle) }

pub fn save(works: Works, game: Game) { @notebook.change(it => it.save(works, game)) }

pub fn last_opened() -> Works { works.from_code(@bookmark.value) else :numbered(1) }

pub fn note_opened(opened: Works) { @bookmark.set(opened.code()) }
