// Plays the built program, PROGRAM, on a terminal of its own. It fills one cart from nothing but
// what the screen shows, misses the next, and quits.
import exec
import net
import settings
import tasks
import extra/tui

const weights = [1, 4, 6, 4, 1]

// Plays the program's output on `screen`, which is a terminal emulator, until its text is ready.
fn wait_until(terminal: net.Conn, edit screen: tui.Pane, is_ready: fn(Str) -> Bool) -> Text {
  while not is_ready(screen.frame(0).text()) {
    output = tasks.limit_waits(10s, () => terminal.next()) catch _ { none }
    _ = screen.push(output else panic("it stopped at {screen.frame(0).text()}"))
  }

  screen.frame(0).text()
}

// The numbers in one row of the panel, which begins at column 52.
fn panel_numbers(shown: Str, row: Int) -> List<Int> {
  var panel = ""
  for column, char in shown.lines()[row].char_list() {
    if column >= 52 { panel.push_char(char) }
  }

  panel.words().filter_map(word => word.to_int())
}

fn preview(shown: Str) -> List<Int> { panel_numbers(shown, 8) }

// The first cart can always be filled with one drop.
fn fill_first_cart(terminal: net.Conn, edit screen: tui.Pane) {
  first =
    wait_until(terminal, edit screen, shown => shown.contains("•") and shown.contains("to go"))
  request = panel_numbers(first, 12).last() else panic("no request is shown")
  numbers = preview(first)
  for place, number in numbers {
    _ = wait_until(terminal, edit screen, shown => {
      shown.contains("•") and preview(shown).first_items(numbers.size - place) == numbers[place..]
    })

    if weights.find_where(weight => weight * number == request) is some(column) {
      return terminal.add("aa{"d".repeat(column)} ".bytes)
    }

    terminal.add("x".bytes)
  }

  panic("{request} can't be made from {numbers}")
}

fn main() {
  program = settings.program("PROGRAM") else panic("PROGRAM isn't set")
  options = exec.Start {
    input: :terminal,
    output: :terminal,
    rows: 24,
    columns: 80,
    input_permit: exec.any_input(),
  }

  :started(child) = exec.start(program, options) else panic("it didn't start")
  terminal = Exec.stream(child, :input) else panic("it has no terminal")
  var screen = tui.Pane.new(80, 24, 0)
  _ = wait_until(terminal, edit screen, shown => shown.contains("Press Enter to start"))
  terminal.add("\r".bytes)
  fill_first_cart(terminal, edit screen)

  // The second Enter finds the row empty, so that cart rolls by at the usual pace.
  for (awaited, keys) in [
    ("✓ Enter", "\r"),
    ("Exactly", "\r"),
    ("one way was", "q"),
    ("Quit this game?", "y"),
  ] {
    _ = wait_until(terminal, edit screen, shown => shown.contains(awaited))
    terminal.add(keys.bytes)
  }

  // Read to the end, since it can't end while the terminal's buffer is full.
  while tasks.limit_waits(10s, () => terminal.next()) is not none {}
  if not exec.wait_for_end(child) is :exited(0) { panic("it didn't end cleanly") }
}
