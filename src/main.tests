// These tests run the real main on a fake terminal. Time is simulated, so waiting takes no time.
import sim
import sockets { FakeSignals }
import system { FakeEnv, FakeLog, FakeStdin, FakeStdout }
import tasks
import unix { FakeTerminal }
import extra/tui { Pane }
import ./reader { Screen }

with Env = FakeEnv.new(),
  Log = FakeLog.new(),
  Signals = FakeSignals.new(),
  Stdin = FakeStdin { input: [], stays_open: true },
  Stdout, Console = FakeStdout.new(),
  Terminal = FakeTerminal.new()

test "Q and then Y quits, and the terminal is put back" {
  // If a key were lost, the program would rightly keep running.
  run_as_written()
  Stdin.after(1s, "\r")
  Stdin.after(2s, "q")
  Stdin.after(3s, "Y")
  expect main() == 0 and Terminal.mode is :normal
  expect Stdout.out.contains("PREVIEW") and Stdout.out.contains("Quit this game?")
}

test "Ctrl-C ends the program without asking, and isn't a success" {
  run_as_written()
  Stdin.after(1s, "{each("", "\r", "\rp", "\rq")}\x03")
  expect main() == 130
}

test "Esc and a quick second key are two keys" {
  run_as_written()
  Stdin.after(1s, "\r")
  Stdin.after(2s, "\x1bx")
  Stdin.after(3s, "q")
  expect main() == 0 and Stdout.out.contains("Paused")
}

test "Alt-Q doesn't end a game" {
  run_as_written()
  Stdin.after(1s, "\r")
  Stdin.after(2s, "\x1bq")
  Stdin.after(3s, "\x03")
  expect main() == 130
}

test "a Q one second after Alt-Q ends the program"
    with Env = FakeEnv { arguments: ["--seed", "3"] } {
  run_as_written()
  Stdin.after(0s, "\r")
  Stdin.after(1s, "\x1bq")
  Stdin.after(2s, "q")
  start = Clock.monotonic()
  expect main() == 0 and Clock.monotonic() - start >= 2s and Stdout.out.contains("Paused")
}

test "the terminal is put back after SIGTERM" {
  run_as_written()  // If the signal were lost, the program would rightly keep running.
  Signals.after(1s, :term)
  _ = main()
  expect Terminal.mode is :normal and Signals.exit_signal == :term
}

test "it says so if there's no terminal" {
  Terminal.attached = false
  expect main() == 1 and Log.lines.any(line => line.contains("can't use the terminal"))
}

test "--seed chooses the game" with Env = FakeEnv { arguments: ["--seed", "3"] } {
  run_as_written()
  Stdin.after(1s, "\r")
  Stdin.after(2s, "qy")
  expect main() == 0 and Stdout.out.contains("= 0, 36 to go")
}

test "a bad --seed is refused before the terminal is taken over" {
  (seed, problem) = each(
    ("x", "has to be an integer"),
    ("-1", "is out of range"),
    ("18446744073709551616", "is out of range"),
  )

  Env.arguments = ["--seed", seed]
  expect main() == 2 and Log.lines == ["avalanche: --seed {problem} (see --help)"]
  expect Stdout.out.is_empty() and Terminal.mode is :normal
}

test "--help names --seed, and doesn't take over the terminal" {
  Env.arguments = ["--help"]
  tasks.each_index(1, _ => { _ = main() })  // It quits from inside main, which would end the test.
  expect tasks.Exit.quit.calls.map(call => call.args.code) == [0]
  expect Stdout.out.contains("--seed") and not Stdout.out.contains("\x1b")
  expect Terminal.mode is :normal
}

// Starts a game and quits, and returns all that was drawn.
fn drawn_by_short_run() -> List<u8> {
  start = Stdout.out.size
  Stdin.after(1s, "\r")
  Stdin.after(2s, "qy")
  expect main() == 0
  copy Stdout.out[start..]
}

test "with no --seed, each run is a different game" {
  run_as_written()
  expect drawn_by_short_run() != drawn_by_short_run()
}

test "with a --seed, each run is the same" with Env = FakeEnv { arguments: ["--seed", "3"] } {
  run_as_written()
  expect drawn_by_short_run() == drawn_by_short_run()
}

// A terminal that takes no output between these times.
type Stall { from: MonotonicTime, until: MonotonicTime }

Stall is Stdout {
  forward write, flush

  fn write_unbuffered(self, data: [u8], more_ms: Int) -> Stdout.write_unbuffered {
    now = Clock.monotonic()
    if not @from <= now < @until { return Stdout.write_unbuffered(data, more_ms) }
    match tasks.sleep(@until - now) {
      :woke => Stdout.write_unbuffered(data, more_ms)
      :timed_out => :timed_out
      :canceled | :malformed => :canceled
    }
  }
}

const beat = 1m / 70

// Starts a game of seed 3 at once, and returns what the terminal shows at each of the times.
fn watch(times: [Duration], stall: (Duration, Duration) = (0s, 0s)) -> List<Screen> {
  start = Clock.monotonic()
  Env.arguments = ["--seed", "3"]
  Stdin.after(0s, "\r")
  Stdin.after(times[times.size - 1] + 1s, "\x03")
  (exit_code, sizes) = tasks.all(
    () => with Stdout = Stall { from: start + stall.0, until: start + stall.1 } { main() },
    () => times.map(time => {
      _ = tasks.sleep(start + time - Clock.monotonic())
      Stdout.out.size
    }),
  )

  expect exit_code == 130
  sizes.map(size => {
    var pane = Pane.new(80, 24, 0)
    _ = pane.push(Stdout.out[..size])
    Screen.new(pane.frame(0))
  })
}

test "a P that's pressed while the terminal takes no output pauses the game as it was" {
  run_as_written()
  (stop, resume) = (beat + 10ms, beat + each(12s, 60s))
  Stdin.after(stop + 1.5s, "p")
  Stdin.after(resume + 1s, "p")
  [paused, resumed] = watch([resume + 100ms, resume + 1.1s], (stop, resume)) else panic("two times")
  expect paused.text_at(0, 22, 80).trim() == "Paused. Press P to go on."
  expect resumed.text_at(1, 0, 5) == "♥ ♥ ♥" and resumed.text_at(24, 6, 7) == "▜▖ 2 ▗▛"
  expect 16 <= resumed.beats_to_flag() <= 18
}

test "a Space that's pressed while the terminal takes no output drops the number that was shown" {
  run_as_written()
  (stop, resume) = (beat + 10ms, beat + each(12s, 60s))
  Stdin.after(stop + 1.5s, " ")
  screens = watch([0, 1, 2, 3].map(beats => resume + 100ms + beat * beats), (stop, resume))
  expect screens[0].below("TOP ROW") == "2×6" and 16 <= screens[0].beats_to_flag() <= 18
  expect screens.map(screen => screens[0].beats_to_flag() - screen.beats_to_flag()) == [0, 1, 2, 3]
}

test "keys that are pressed while the terminal takes no output act in order" {
  run_as_written()
  for (time, keys) in [(2s, "a"), (3s, " "), (4s, "d"), (5s, "d")] { Stdin.after(time, keys) }
  screen = watch([10.1s], (1s, 10s))[0]
  expect screen.below("TOP ROW") == "2×4" and screen.find("▜▖").0 == 32
}

test "a Ctrl-C that's pressed while the terminal takes no output ends the program afterward" {
  run_as_written()
  Env.arguments = ["--seed", "3"]
  Stdin.after(0s, "\r")
  Stdin.after(beat + 1.5s, "\x03")
  start = Clock.monotonic()
  stall = Stall { from: start + beat + 10ms, until: start + beat + 12s }
  exit_code = with Stdout = stall { main() }
  expect exit_code == 130 and Clock.monotonic() >= stall.until and Terminal.mode is :normal
}

type Percent = Int where 0 <= it <= 100
type Millis = Int where 0 <= it <= 2000

test "any stall costs two beats at most, and the tempo then goes on as it was" (
  stop_within: Percent,
  lasts: Millis,
  slide_within: Percent?,
) {
  run_as_written()
  sim.set_max_delay(0ms)  // It counts the beats between exact times.

  // A hurry's beats are short enough for a brief stall to hide several.
  (keys, length) = each((" ", beat), (" \r", 60ms))
  Stdin.after(beat + 10ms, "x")
  Stdin.after(beat * 2 + 10ms, keys)
  stop = beat * 2 + 20ms + length * 3 * stop_within / 100
  resume = stop + Duration.from_ms(lasts) * each(1, 60)
  if slide_within is some(share) { Stdin.after(stop + (resume - stop) * share / 100, "a") }

  // The fake clock rounds each wait up to a millisecond.
  (after, margin) = (resume + 2ms, 3ms)
  times = [stop, after, after + length * 3 - margin, after + length * 3 + margin]
  left = watch(times, (stop, resume)).map(screen => screen.beats_to_flag())
  expect 0 <= left[0] - left[1] <= 2
  expect left[1] - left[2] <= 3 and left[1] - left[3] >= 3
}

test "with NO_COLOR, and only then, the preview's number that's in the chute is in reverse video" {
  run_as_written()
  has_color = each(false, true)
  Env.vars["TERM"] = "xterm-256color"
  if not has_color { Env.vars["NO_COLOR"] = "1" }
  screen = watch([1s])[0]
  expected: List<Int> = if has_color { [] } else { [2] }
  expect screen.reversed_numbers(screen.find("PREVIEW").1 + 1) == expected
}
