// Makes time stand still while the terminal takes no output. term_ui keeps its timers going when a
// frame is stuck, and reads no key meanwhile, so the beats would go on with nobody able to play.
import screen_io { ScreenIo }

// A terminal that's keeping up takes a frame well within this long. That much counts as usual, so
// that drawing doesn't slow the beat.
const time_to_draw = 5ms

pub shared port Stalls = Stopwatch { begin_frame, end_frame, total }

// Adds up the time for which frames have been stuck.
pub type Stopwatch { earlier: Duration = 0s, frame_began: MonotonicTime? = none }

pub fn Stopwatch.new() -> Stopwatch { Stopwatch {} }

fn Stopwatch.begin_frame(edit self, now: MonotonicTime) { @frame_began = now }

fn Stopwatch.end_frame(edit self, now: MonotonicTime) {
  (@earlier, @frame_began) = (@total(now), none)
}

fn Stopwatch.total(self, now: MonotonicTime) -> Duration {
  @earlier + max(now - (@frame_began else now) - time_to_draw, 0s)
}

// Times each frame by the real clock.
pub data TimedScreen {}

pub TimedScreen is ScreenIo {
  forward size, palette, is_full_screen, hold, release, write, read, wait_for_resize, suspend

  fn draw(self, text: Str) -> ScreenIo.draw {
    Stalls.begin_frame(Clock.monotonic())
    outcome = ScreenIo.draw(text)
    Stalls.end_frame(Clock.monotonic())
    outcome
  }
}

// A clock that leaves out the stalls.
pub data PlayClock { started: MonotonicTime }

pub PlayClock is Clock {
  forward now

  fn monotonic(self) -> MonotonicTime { now_without_stalls() }

  fn monotonic_micros(self) -> Int { (now_without_stalls() - @started).micros() }
}

fn now_without_stalls() -> MonotonicTime {
  now = Clock.monotonic()
  now - Stalls.total(now)
}
