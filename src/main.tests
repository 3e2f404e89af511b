// These tests run the real main on a fake terminal. Time is simulated, so waiting takes no time.
import sockets { FakeSignals }
import system { FakeEnv, FakeLog, FakeStdin, FakeStdout }
import unix { FakeTerminal }

with Env = FakeEnv.new(),
  Log = FakeLog.new(),
  Signals = FakeSignals.new(),
  Stdin = FakeStdin { input: [], stays_open: true },
  Stdout, Console = FakeStdout.new(),
  Terminal = FakeTerminal.new()

test "Q and then Y quits, and the terminal is put back" {
  // If a key were lost, the program would rightly keep running.
  run_as_written()
  Stdin.after(1s, "\r")
  Stdin.after(2s, "q")
  Stdin.after(3s, "Y")
  expect main() == 0 and Terminal.mode is :normal
  expect Stdout.out.contains("PREVIEW") and Stdout.out.contains("Quit this game?")
}

test "Ctrl-C ends the program without asking, and isn't a success" {
  run_as_written()
  Stdin.after(1s, "{each("", "\r", "\rp", "\rq")}\x03")
  expect main() == 130
}

test "Esc and a quick second key are two keys" {
  run_as_written()
  Stdin.after(1s, "\r")
  Stdin.after(2s, "\x1bx")
  Stdin.after(3s, "q")
  expect main() == 0 and Stdout.out.contains("Paused")
}

test "Alt-Q doesn't end a game" {
  run_as_written()
  Stdin.after(1s, "\r")
  Stdin.after(2s, "\x1bq")
  Stdin.after(3s, "\x03")
  expect main() == 130
}

test "the terminal is put back after SIGTERM" {
  run_as_written()  // If the signal were lost, the program would rightly keep running.
  Signals.after(1s, :term)
  _ = main()
  expect Terminal.mode is :normal and Signals.exit_signal == :term
}

test "it says so if there's no terminal" {
  Terminal.attached = false
  expect main() == 1 and Log.lines.any(line => line.contains("can't use the terminal"))
}

test "--seed chooses the game" with Env = FakeEnv { arguments: ["--seed", "3"] } {
  run_as_written()
  Stdin.after(1s, "\r")
  Stdin.after(2s, "qy")
  expect main() == 0 and Stdout.out.contains("= 0, 36 to go")
}

// Starts a game and quits, and returns all that was drawn.
fn drawn_by_short_run() -> List<u8> {
  start = Stdout.out.size
  Stdin.after(1s, "\r")
  Stdin.after(2s, "qy")
  expect main() == 0
  copy Stdout.out[start..]
}

test "with no --seed, each run is a different game" {
  run_as_written()
  expect drawn_by_short_run() != drawn_by_short_run()
}

test "with a --seed, each run is the same" with Env = FakeEnv { arguments: ["--seed", "3"] } {
  run_as_written()
  expect drawn_by_short_run() == drawn_by_short_run()
}
