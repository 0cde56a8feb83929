// What the browser remembers: the plan and the marks for each yard, which yard was open last, and
// whether the sound is off.
import json
import storage
import ../rules/draft { Draft }
import ../rules/notebook { Notebook, from_text }
import ../rules/puzzle { Puzzle }
import ../rules/works { Works }

const notebook_key = "chimneys.notebook"

live notebook = storage.slot(notebook_key, Notebook {}, from_text: from_text)
live bookmark = storage.slot("chimneys.bookmark", "")
live muting = storage.slot("chimneys.muted", false)

pub live latest = @notebook.value
pub live is_muted = @muting.value

// A move ends this, even if the browser has no room to save it.
pub live is_unreadable = @notebook.is_unreadable and @latest.records.is_empty()

pub fn toggle_sound() { @muting.set(not @is_muted) }

pub fn was_solved(works: Works) -> Bool { @latest.was_solved(works) }

pub fn load(works: Works, take puzzle: Puzzle) -> Draft { @latest.load(works, puzzle) }

pub fn save(works: Works, draft: Draft) {
  keep_damage_aside()
  @notebook.change(it => it.save(works, draft))
}

// The slot does this by itself only if none of the text can be read.
fn keep_damage_aside() {
  text = Storage.get(:local, notebook_key) else return
  if json.try_decode<Notebook>(text) is none {
    _ = Storage.set(:local, "{notebook_key}.unread", text)
  }
}

pub fn last_opened() -> Works { works.from_code(@bookmark.value) else :numbered(1) }

pub fn note_opened(opened: Works) { @bookmark.set(opened.code()) }
