// When each thing happens in the finale, in seconds from its start. The view swings round, the
// chimneys rise, and then they fall in the order that they're listed.

const first_fall = 3.6
const between_falls = 1.3
const time_to_fall = 1.5

pub const time_to_settle = 2.4

pub fn topples_at(chimney: Int) -> F64 { first_fall + F64(chimney) * between_falls }

pub fn lands_at(chimney: Int) -> F64 { topples_at(chimney) + time_to_fall }

pub fn ends_at(chimneys: Int) -> F64 { lands_at(chimneys - 1) + time_to_settle }

// How many of the chimneys have hit the ground.
pub fn landed(chimneys: Size, seconds: F64) -> Int {
  List.filled_by(chimneys, lands_at).count(moment => moment <= seconds)
}

// Goes from 0 to 1 over a stretch of time.
pub fn progress(seconds: F64, from: F64, to: F64) -> F64 {
  ((seconds - from) / (to - from)).clamp(0.0, 1.0)
}

// The same, with a gentle start and finish.
pub fn eased(seconds: F64, from: F64, to: F64) -> F64 {
  part = progress(seconds, from, to)
  part * part * (3.0 - 2.0 * part)
}

pub fn swing(seconds: F64) -> F64 { eased(seconds, 0.4, 2.2) }

pub fn rise(chimney: Int, seconds: F64) -> F64 {
  eased(seconds, 1.3 + 0.12 * F64(chimney), 2.5 + 0.12 * F64(chimney))
}

// How far a chimney has leaned, from 0 when it's upright to 1 when it's flat. It's slow to start.
pub fn lean(chimney: Int, seconds: F64) -> F64 {
  progress(seconds, topples_at(chimney), lands_at(chimney)).pow(2.8)
}

test "every chimney is whole before the first one leans, and flat when it lands" {
  chimney = each(0..7)
  expect rise(chimney, topples_at(0)) == 1.0 and lean(chimney, topples_at(chimney)) == 0.0
  expect lean(chimney, lands_at(chimney)).is_near(1.0, 1e-9) and lands_at(chimney) < ends_at(7)
}
