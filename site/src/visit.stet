// Opens the yard that the address names.
import router
import ./game { Game }
import ./hand
import ./play
import ./tutor
import ./works { LevelNumber, Scale, Works, from_code }

pub var is_surveying = false

live code = router.query("yard")

task follow_address {
  restart on @code

  works = from_code(@code else "") else Works.numbered(1)
  hand.reset()
  tutor.close()

  // Making up a yard holds the page still, so it first gets a frame in which to say so.
  @is_surveying = works is not :numbered(_)
  if @is_surveying { await sleep(50ms) }
  play.open(works, Game(works.puzzle()))
  @is_surveying = false
  if @code is some(given) and from_code(given) is none {
    play.tell("That link doesn’t name a yard, so here’s another.")
  }
}

pub fn go_to(works: Works) { router.push("?yard={works.code()}") }

pub fn go_to_fresh(scale: Scale) { go_to(:fresh(scale, Random.below(1_000_000))) }

// After the last numbered yard, there's always a fresh one.
pub fn go_on() {
  match play.works {
    :numbered(number) => if LevelNumber.of(number + 1) is some(next) {
      go_to(:numbered(next))
    } else {
      go_to_fresh(:large)
    }
    :daily(_) => go_to_fresh(:medium)
    :fresh(scale, _) => go_to_fresh(scale)
  }
}
