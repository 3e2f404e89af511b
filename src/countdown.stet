// The time until the next beat. It can be stopped, so that an interruption neither adds to a beat
// nor takes from it. Each `now` is a reading of one clock.
import ./pace

pub type Countdown {
  // What was left when it last started or stopped. This is below 0 if the beat was overdue.
  pub readonly left: Duration,
  // This is none while it's stopped.
  pub readonly started_at: Duration? = none,
}

// Stopped, with all of a game's first beat to go.
pub fn Countdown.new() -> Countdown { Countdown { left: pace.beat_length(0) } }

pub fn Countdown.left_at(self, now: Duration) -> Duration { @left - (now - (@started_at else now)) }

pub fn Countdown.stop(edit self, now: Duration) { (@left, @started_at) = (@left_at(now), none) }

// Starts it if it's stopped, and cuts what's left to `limit`.
pub fn Countdown.run(edit self, now: Duration, limit: Duration) {
  if @started_at is none or @left_at(now) > limit {
    (@left, @started_at) = (min(@left_at(now), limit), now)
  }
}

// A beat that came late is made up for in the next, to keep the tempo steady. But beats that were
// missed altogether are skipped.
pub fn Countdown.start_next(edit self, now: Duration, length: Duration) {
  on_tempo = @left_at(now) + length
  (@left, @started_at) = (if on_tempo > 0s { on_tempo } else { length }, now)
}
