// The Adding Avalanche: takes over the terminal, and runs games until the player quits.
import cli
import io
import screen_io { ScreenIo }
import terminal
import extra/term_ui as ui
import ./app { App }
import ./stall { PlayClock, Stalls, Stopwatch, TimedScreen }
import ./view { ViewState, show }

// Catch falling numbers along the top of a brick triangle, so that its sums fill the carts below.
data Options is cli.Cli {
  seed: u64?,  // the same seed and the same play give the same numbers and carts
}

// How long the program has to finish after a signal such as SIGTERM.
const time_to_stop = 5s

// The view's timers go by a clock that stands still while the terminal takes no output.
fn run_view(edit view: ViewState) -> ui.Ending {
  options = ui.Options { uses_mouse: false, uses_alt: false }
  palette = ScreenIo.palette()
  with Clock = PlayClock { started: Clock.monotonic() } {
    ui.run(edit view, options, (edit draft, edit provider) => with ui.View = edit provider {
      show(edit draft, palette)
    })
  }
}

// Takes over the terminal, runs the view until it ends, and then puts the terminal back.
fn run_on_screen(edit view: ViewState) -> ui.Ending {
  (ending, received) = terminal.full_screen(time_to_stop, screen => with ScreenIo = screen.io() {
    with Stalls = Stopwatch.new(), ScreenIo = TimedScreen {} { run_view(edit view) }
  })

  // If a signal stopped the program, it exits by that signal once main has returned.
  if received is some(signal) { Signals.exit_with_signal(signal) }
  ending
}

fn main() -> u8 {
  options = cli.read<Options>("avalanche") catch e { return cli.report(e) }
  seed = options.seed else Random.bytes(8).load_le64(0)
  var view = ViewState.new(App.new(seed))
  ending = run_on_screen(edit view) catch e {
    return io.report(1, "avalanche: can't use the terminal: {e}")
  }

  match ending {
    :quit => 0
    :interrupted => 130  // as a shell reports Ctrl-C
  }
}
