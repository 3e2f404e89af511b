// Draws the words that guide the player: the instructions, the keys and the end of a game.
import extra/tui { Frame }
import ./app { App }
import ./paint { centered, faint, ink, on, plain, strong }
import ./panel

const middle = paint.columns / 2
const keys_y = paint.rows - 1

const instructions = """
  Numbers rain into your chute. Drop each into a top brick, or discard it.
  C or Backspace clears the top brick under the chute. Its number is then gone.
  Every brick adds the two above it, one beat late, so the middle counts most.

  Make the top row worth what the cart wants before the cart passes the flag.
  The row is then swept, and its sums tumble down just in time to meet the cart.
  Only an exact row can be hurried with Enter. It then takes no drop or clear.
  Each exact cart speeds up the beat. A miss costs one of your three lives.

  Carts in a train share one row, which is swept only after the last of them.
  An exact row holds a number for the cart behind: drop it once "Held" has gone.
  A whole train pays 10 more for each cart, and a train costs one life at most.
  """

// A worked example, with a 5 at the edge and a 3 in the middle.
const example = [
  "×1    ×4    ×6    ×4    ×1",
  "[ 5]  [  ]  [ 3]  [  ]  [  ]",
  "[ 5]  [ 3]  [ 3]  [  ]",
  "[ 8]  [ 6]  [ 3]",
  "[14]  [ 9]",
  "[23]",
]

table Control | keys: Str | purpose: Str {
  slide       | "← →"     | "slide"
  drop_in     | "↓ Space" | "drop in"
  discard     | "↑ X"     | "discard"
  clear       | "C"       | "clear"
  hurry       | "Enter"   | "hurry"
  pause       | "P"       | "pause"
  quit        | "Q"       | "quit"
}

// This takes the whole screen, so a pause gives no extra time to study the numbers.
pub fn draw_instructions(edit frame: Frame, prompt: Str) {
  centered(edit frame, middle, 0, "   T H E   A D D I N G   A V A L A N C H E   ", on(paint.accent))
  for row, line in instructions.lines() { frame.put(1, 2 + row, line, plain) }
  for row, line in example {
    centered(edit frame, middle, 15 + row, line, if row == 0 { faint } else { ink(paint.accent) })
  }

  frame.put(middle + 5, 20, "5×1 + 3×6 = 23", plain)
  centered(edit frame, middle, 22, prompt, strong)
}

pub fn draw_keys(edit frame: Frame) {
  var x = 1
  for control in Control.all {
    frame.put(x, keys_y, control.keys, strong)
    x += control.keys.char_count() + 1
    frame.put(x, keys_y, control.purpose, faint)
    x += control.purpose.char_count() + 2
  }
}

pub fn draw_game_over(edit frame: Frame, app: App) {
  tally = app.game.tally
  frame.put(panel.left, 4, "  G A M E   O V E R  ", on(paint.bad))
  frame.put(panel.left, 6, "{tally.filled.with_noun("cart", "carts")} filled. Score:", plain)
  panel.draw_large(edit frame, 7, tally.score, ink(paint.accent))
  frame.put(panel.left, 11, "Press N for a new game,", strong)
  frame.put(panel.left, 12, "or Q to quit.", strong)
}
