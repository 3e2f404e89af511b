import colors { ColorSupport }
import extra/tui { Pane, format_runs }
import ./game { Game }
import ./playable { Playable }
import ./player { Player, Stroke, meeting, started }
import ./rain { rain_with }
import ./reader { Screen }

// What a terminal with this palette makes of a frame.
fn shown(frame: Frame, palette: ColorSupport) -> Screen {
  var pane = Pane.new(columns, rows, 0)
  _ = pane.push(frame.runs().map(runs => format_runs(runs, palette)).join("\r\n").bytes)
  Screen.new(pane.frame(0))
}

// Of the 16 colors, in the dark and the bright shade.
fn is_red_or_green(color: Color) -> Bool { color is :red | :green | :numbered(1 | 2 | 9 | 10) }

test "in 16 colors, each of the first six carts differs from the last, and isn't red or green" {
  var player = started(3), seen = List<Color>()
  for _ in 0..6 {
    // A cart has its middle in this cell.
    x = 27 + 2 * player.game().cart.distance
    screen = shown(player.frame, :ansi16)
    expect screen.label_at(x, 19) == "{player.game().cart.request()}"
    color = screen.background(x, 19)
    expect seen.last() != color and not is_red_or_green(color)
    seen.push(color)
    player.fill_carts(1)
  }

  player.wait_beats(3)
  expect player.game().tally.filled == 6
}

fn shade(color: Color, palette: ColorSupport) -> Color {
  var frame = Frame.new((1, 1))
  frame.put(0, 0, "x", on(color))
  shown(frame, palette).background(0, 0)
}

fn cart_color(serial: Size) -> Color { color_of(Cart { ..Game.new(1).cart, serial }) }

test "in any palette, no cart looks like the next, a verdict or an empty brick" (serial: u32) {
  palette = each(ColorSupport.ansi16, :ansi256, :true_color)
  color = shade(cart_color(serial), palette)
  expect not is_red_or_green(color)
  for other in [cart_color(serial + 1), good, bad, stone] { expect color != shade(other, palette) }
}

// The train's requests and the preview's numbers that the player sees in reverse video.
fn Player.reversed(self) -> (List<Int>, List<Int>) {
  screen = shown(@frame, @palette)
  (
    screen.reversed_numbers(screen.find("TRAIN").1),
    screen.reversed_numbers(screen.find("PREVIEW").1 + 1),
  )
}

test "without color, the train's next request and the number in the chute are in reverse video" {
  var player = meeting([12, 18], rain_with([3, 6, 6, 9, 3]), palette: :no_color)
  player.wait_beats(1)
  expect player.reversed() == ([12], [3])
  player.press("a ")
  expect player.reversed() == ([12], [])
  player.wait_beats(19)
  expect player.reversed() == ([18], [6])
}

test "in any palette, just the next request and the number in the chute stand out" (
  strokes: [Stroke?; 8],
) {
  palette = each(ColorSupport.no_color, :ansi16, :ansi256, :true_color)
  var player = meeting([36, 45, 27], palette: palette)
  for stroke in strokes {
    player.press(stroke?.keys else "")
    if player.app().phase is :paused { player.press("p") }

    (screen, game) = (shown(player.frame, palette), player.game())
    (x, y) = screen.find("PREVIEW")
    for place in 0..3 {
      expect screen.stands_out(x + 7 + 5 * place, y - 1) == (place == game.cart.place)
    }

    for place in 0..5 {
      expect screen.stands_out(x + 1 + 4 * place, y + 1)
        == (place == 0 and game.rain.beats_left > 0)
    }

    if palette is not :no_color { expect player.reversed() == ([], []) }
    player.wait_beats(4)
  }
}
