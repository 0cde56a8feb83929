// Opens the yard that the address names.
import router
import ../rules/draft { Draft }
import ../rules/works { LevelNumber, Scale, Works, from_code }
import ./hand
import ./pencil
import ./play
import ./saves
import ./tutor

pub var is_surveying = false

// Whether the yard that's open stands in for a link that named none.
pub var is_stand_in = false
var has_opened = false

live code = router.query("yard")

task follow_address {
  restart on @code

  named = from_code(@code else "")
  works = named else saves.last_opened()
  @is_surveying = false
  if named == some(play.works) and @has_opened { return }
  @is_stand_in = @code is not none and named is none

  // Making up a yard holds the page still, so it first gets a frame in which to say so.
  @is_surveying = works is not :numbered(_)
  if @is_surveying { await sleep(50ms) }
  pencil.put_away()
  open(works, saves.load(works, works.puzzle()))
  @is_surveying = false
  saves.note_opened(works)

  // The address always ends up naming the yard, so that it can be shared or gone back to.
  if named is none { router.replace("?yard={works.code()}") }
}

fn open(works: Works, take draft: Draft) {
  hand.forget_move_and_cursor()
  tutor.close()
  play.open(works, draft)
  play.tell(pencil.invitation)
  @has_opened = true
}

// Takes up another tab's moves in this yard, which would otherwise be lost at this tab's next one.
// This tab's own moves restart it too, but by then the notebook has them, so nothing is reopened.
task catch_up {
  restart on saves.latest

  if not @has_opened { return }
  saved = saves.load(play.works, play.game.puzzle)
  if saved != play.draft { open(play.works, saved) }
}

pub fn go_to(works: Works) { router.push("?yard={works.code()}") }

pub fn go_to_fresh(scale: Scale) { go_to(:fresh(scale, Random.below(1_000_000))) }

// After the last numbered yard, there's always a fresh one.
pub fn go_on() {
  match play.works {
    :numbered(number) => if LevelNumber.of(number + 1) is some(next) {
      go_to(:numbered(next))
    } else {
      go_to_fresh(:large)
    }
    :daily(_) => go_to_fresh(:medium)
    :fresh(scale, _) => go_to_fresh(scale)
  }
}
