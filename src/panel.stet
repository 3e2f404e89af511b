// Draws what's written around the scene: the score, the cart's order, and how the last cart did.
import colors { ColorSupport }
import extra/tui { Frame, Style }
import ./app { App, lives }
import ./cart { Cart, max_beats_to_flag }
import ./delivery { Delivery }
import ./game { Game }
import ./pace
import ./paint { color_of, color_of_serial, faint, highlight, ink, plain, strong }
import ./shortest { shortest_way }
import ./triangle { Row, weight, width }
import ./way { Way, drops_in, has_clear }

pub const left = 52
const news_y = 22

// The digits 0 to 9, each three cells wide.
const large_digits = [
  ["┏━┓", "╺┓ ", "╺━┓", "╺━┓", "╻ ╻", "┏━╸", "┏━╸", "╺━┓", "┏━┓", "┏━┓"],
  ["┃ ┃", " ┃ ", "┏━┛", " ━┫", "┗━┫", "┗━┓", "┣━┓", "  ┃", "┣━┫", "┗━┫"],
  ["┗━┛", "╺┻╸", "┗━╸", "╺━┛", "  ╹", "╺━┛", "┗━┛", "  ╹", "┗━┛", "╺━┛"],
]

pub fn draw_large(edit frame: Frame, y: Int, number: Int, style: Style) {
  require number >= 0

  for place, digit in "{number}".bytes {
    for row, glyphs in large_digits {
      frame.put(left + 4 * place, y + row, glyphs[digit - '0'], style)
    }
  }
}

pub fn draw_score(edit frame: Frame, app: App) {
  tally = app.game.tally
  frame.put(
    1,
    0,
    "♥ ".repeat(lives - tally.lives_lost) + "♡ ".repeat(tally.lives_lost),
    ink(paint.bad),
  )
  frame.put(10, 0, "Score {tally.score}", strong)
  frame.put(24, 0, "Carts {tally.filled}", plain)
  frame.put(37, 0, "Best {max(app.best, tally.score)}", plain)
  frame.put(left, 0, "{pace.tempo(tally.filled)} beats a minute", plain)
}

pub fn draw_order(edit frame: Frame, game: Game, palette: ColorSupport) {
  color = color_of(game.cart)
  frame.put(left, 2, "THIS CART WANTS", faint)
  draw_large(edit frame, 3, game.cart.request(), ink(color))
  if game.rain.is_fresh { draw_hint(edit frame, 5, shortest_way(game.cart.order)) }
  if game.cart.order.requests.size > 1 { draw_train(edit frame, 6, game.cart, palette) }

  frame.put(left, 7, "PREVIEW", faint)
  for place, number in game.rain.preview {
    is_in_chute = place == 0 and game.rain.in_chute() is not none
    style = if is_in_chute { highlight(color, palette) } else { strong }
    frame.put(left + 4 * place, 8, " {number} ", style)
  }

  if game.is_holding() { frame.put(left, 9, "Held: don't drop it yet", ink(color)) }

  frame.put(left, 10, "TOP ROW", faint)
  draw_progress(edit frame, 11, game)

  beats = game.cart.beats_to_flag()
  frame.put(left, 14, "BEATS TO THE FLAG", faint)
  frame.put(left, 15, "─".repeat(max_beats_to_flag), faint)
  frame.put(left, 15, "━".repeat(beats), ink(if beats <= 3 { paint.bad } else { color }))
  frame.put(left + max_beats_to_flag + 1, 15, "{beats}", strong)
}

// This goes beside the large digits, and grows upward, since a train's requests are below it.
fn draw_hint(edit frame: Frame, last_y: Int, way: Way) {
  var lines: List<Text> = ["can be done", "in {drops_in(way).with_noun("drop", "drops")}"]
  if has_clear(way) { lines.push("with clearing") }
  for row, line in lines {
    frame.put(left + 13, last_y + 1 - lines.size + row, line, faint)
  }
}

// Lists all the requests of the train, and highlights that of the next cart to pass the flag.
fn draw_train(edit frame: Frame, y: Int, next: Cart, palette: ColorSupport) {
  frame.put(left, y, "TRAIN", faint)
  var x = left + 6
  for place, request in next.order.requests {
    color = color_of_serial(next.serial - next.place + place)
    label = " {request} "
    if place > 0 { frame.put(x - 1, y, "→", faint) }
    frame.put(x, y, label, if place == next.place { highlight(color, palette) } else { ink(color) })
    x += label.size + 1
  }
}

fn draw_progress(edit frame: Frame, y: Int, game: Game) {
  total = game.bricks.top_total()
  frame.put(left, y, if total == 0 { "empty" } else { as_sum(game.bricks.rows[0]) }, plain)

  short = game.cart.request() - total
  if game.cart.beats_saved is some(bonus) {
    frame.put(left, y + 1, "= {total} ✓ +{bonus}", ink(paint.good))
  } else if game.is_exact() {
    frame.put(left, y + 1, "= {total} ✓ Enter for +{game.cart.beats_to_flag()}", ink(paint.good))
  } else if short > 0 {
    frame.put(left, y + 1, "= {total}, {short} to go", strong)
  } else {
    frame.put(left, y + 1, "= {total}, {-short} too many", ink(paint.bad))
  }
}

// Writes a top row out, as in 5×1 + 3×6.
fn as_sum(top: Row) -> Text {
  var terms = List<Text>()
  for column in 0..width {
    if top[column] > 0 { terms.push("{top[column]}×{weight(column)}") }
  }

  terms.join(" + ")
}

pub fn draw_news(edit frame: Frame, made: Delivery) {
  if made.is_exact() {
    bonus = made.train_bonus()
    train = if bonus > 0 { " A whole train, for a bonus of {bonus}!" } else { "" }
    news = "Exactly {made.cart.request()}!{train} The beat quickens."
    frame.put(1, news_y, news, ink(paint.good))
  } else {
    frame.put(1, news_y, news_of_miss(made), ink(paint.bad))
  }
}

// This shows how the cart could have been filled in the hint's count of drops.
fn news_of_miss(made: Delivery) -> Text {
  wanted = made.cart.order
  row = wanted.row_for(shortest_way(wanted), made.cart.place)
  way = "one way was {as_sum(row)}."
  outcome = "Wanted {made.cart.request()}, got {made.received}."
  cost = if made.costs_life() { "" } else { " No life lost." }
  numbers = wanted.numbers.map(number => "{number}").join(" ")
  news = "{outcome}{cost} From {numbers}, {way}"

  // Only a miss that cost no life can be too long. The train's first miss has given the numbers.
  if news.char_count() < paint.columns { news } else { "{outcome} No life lost, and {way}" }
}
