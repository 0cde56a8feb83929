// Runs the finale's clock while the yard is solved.
import ../rules/timeline
import ./play
import ./saves
import ./sound { Speaker }

pub var seconds = 0.0
pub var turn = 0.0

var replays = 0
var spinning_pointer: Int? = none

pub live is_on = play.game.is_solved()
pub live chimneys = play.yard.heights.size
pub live landed = timeline.landed(@chimneys, @seconds)
pub live is_over = @seconds >= timeline.ends_at(@chimneys)

task rewind {
  restart on @is_on, play.works

  (@seconds, @turn, @replays) = (0.0, 0.0, 0)
  @spinning_pointer = none
}

task run_clock {
  run while @is_on
  restart on @replays, play.works

  // Someone who has asked for less motion sees the end, and can still choose to watch.
  @seconds = 0.0
  if @replays == 0 and Window.matches_media("(prefers-reduced-motion: reduce)") { skip() }
  var last_frame = await Window.next_frame()
  while not @is_over {
    now = await Window.next_frame()

    // A hidden tab gets no frames, so a long gap counts as a short one.
    advance(min(now - last_frame, 250.0) / 1000.0)
    last_frame = now
  }
}

fn advance(elapsed: F64) {
  next_to_land = @landed
  @seconds += elapsed
  if @landed > next_to_land and not saves.is_muted {
    Speaker.crash(play.yard.heights[next_to_land])
  }
}

pub fn replay() { @replays += 1 }

pub fn skip() { @seconds = timeline.ends_at(@chimneys) }

pub fn turn_by(radians: F64) { @turn += radians }

pub fn grab(pointer: Int) { @spinning_pointer = pointer }

pub fn let_go() { @spinning_pointer = none }

pub fn spin(pointer: Int, radians: F64) {
  if @spinning_pointer == some(pointer) { turn_by(radians) }
}
