// Draws what's written around the scene: the score, the panel, and how the last cart did.
import colors { ColorSupport }
import extra/tui { Frame, Style }
import ./app { App, lives }
import ./cart { Cart, max_beats_to_flag }
import ./delivery { Delivery }
import ./game { Game }
import ./pace
import ./paint { color_of, color_of_serial, faint, highlight, ink, plain, strong }
import ./shortest { shortest_way }
import ./triangle { Row, weight, width }
import ./way { Way, drops_in, has_clear }

pub const left = 52

// The first row of each part. Rows 1, 13, 16 and 17 are free, and the carts roll through 18 to 21.
const score_y = 0
const request_y = 2  // A label, and three rows of large digits with the hint beside them.
const train_y = 6
const preview_y = 7  // A label and the numbers.
const held_y = 9
const top_row_y = 10  // A label, the sum, and how it compares with the request.
const beats_y = 14    // A label and a bar.
const news_y = 22

// The digits 0 to 9, each three cells wide.
const large_digits = [
  ["┏━┓", "╺┓ ", "╺━┓", "╺━┓", "╻ ╻", "┏━╸", "┏━╸", "╺━┓", "┏━┓", "┏━┓"],
  ["┃ ┃", " ┃ ", "┏━┛", " ━┫", "┗━┫", "┗━┓", "┣━┓", "  ┃", "┣━┫", "┗━┫"],
  ["┗━┛", "╺┻╸", "┗━╸", "╺━┛", "  ╹", "╺━┛", "┗━┛", "  ╹", "┗━┛", "╺━┛"],
]

pub fn draw_large(edit frame: Frame, y: Int, number: Int, style: Style) {
  require number >= 0

  for place, digit in "{number}".bytes {
    for row, glyphs in large_digits {
      frame.put(left + 4 * place, y + row, glyphs[digit - '0'], style)
    }
  }
}

pub fn draw_score(edit frame: Frame, app: App) {
  tally = app.game.tally
  hearts = "♥ ".repeat(lives - tally.lives_lost) + "♡ ".repeat(tally.lives_lost)
  frame.put(1, score_y, hearts, ink(paint.bad))
  frame.put(10, score_y, "Score {tally.score}", strong)
  frame.put(24, score_y, "Carts {tally.filled}", plain)
  frame.put(37, score_y, "Best {max(app.best, tally.score)}", plain)
  frame.put(left, score_y, "{pace.tempo(tally.filled)} beats a minute", plain)
}

// Draws all that's to the right of the scene during play.
pub fn draw(edit frame: Frame, game: Game, palette: ColorSupport) {
  draw_request(edit frame, game.cart)
  if game.rain.is_fresh { draw_hint(edit frame, shortest_way(game.cart.order)) }
  if game.cart.order.requests.size > 1 { draw_train(edit frame, game.cart, palette) }
  draw_preview(edit frame, game, palette)
  draw_top_row(edit frame, game)
  draw_beats(edit frame, game)
}

fn draw_request(edit frame: Frame, cart: Cart) {
  frame.put(left, request_y, "THIS CART WANTS", faint)
  draw_large(edit frame, request_y + 1, cart.request(), ink(color_of(cart)))
}

// This goes beside the large digits, and grows upward, since a train's requests are below it.
fn draw_hint(edit frame: Frame, way: Way) {
  var lines: List<Text> = ["can be done", "in {drops_in(way).with_noun("drop", "drops")}"]
  if has_clear(way) { lines.push("with clearing") }
  for row, line in lines {
    frame.put(left + 13, train_y - lines.size + row, line, faint)
  }
}

// Lists all the requests of the train, and highlights that of the next cart to pass the flag.
fn draw_train(edit frame: Frame, next: Cart, palette: ColorSupport) {
  frame.put(left, train_y, "TRAIN", faint)
  var x = left + 6
  for place, request in next.order.requests {
    color = color_of_serial(next.serial - next.place + place)
    label = " {request} "
    style = if place == next.place { highlight(color, palette) } else { ink(color) }
    if place > 0 { frame.put(x - 1, train_y, "→", faint) }
    frame.put(x, train_y, label, style)
    x += label.size + 1
  }
}

fn draw_preview(edit frame: Frame, game: Game, palette: ColorSupport) {
  color = color_of(game.cart)
  frame.put(left, preview_y, "PREVIEW", faint)
  for place, number in game.rain.preview {
    is_in_chute = place == 0 and game.rain.in_chute() is not none
    style = if is_in_chute { highlight(color, palette) } else { strong }
    frame.put(left + 4 * place, preview_y + 1, " {number} ", style)
  }

  if game.is_holding() {
    frame.put(left, held_y, "Held: don't drop it yet", ink(color))
  }
}

fn draw_top_row(edit frame: Frame, game: Game) {
  total = game.bricks.top_total()
  frame.put(left, top_row_y, "TOP ROW", faint)
  frame.put(
    left,
    top_row_y + 1,
    if total == 0 { "empty" } else { as_sum(game.bricks.rows[0]) },
    plain,
  )

  (y, short) = (top_row_y + 2, game.cart.request() - total)
  if game.cart.beats_saved is some(bonus) {
    frame.put(left, y, "= {total} ✓ +{bonus}", ink(paint.good))
  } else if game.is_exact() {
    frame.put(left, y, "= {total} ✓ Enter for +{game.cart.beats_to_flag()}", ink(paint.good))
  } else if short > 0 {
    frame.put(left, y, "= {total}, {short} to go", strong)
  } else {
    frame.put(left, y, "= {total}, {-short} too many", ink(paint.bad))
  }
}

fn draw_beats(edit frame: Frame, game: Game) {
  beats = game.cart.beats_to_flag()
  color = if beats <= 3 { paint.bad } else { color_of(game.cart) }
  frame.put(left, beats_y, "BEATS TO THE FLAG", faint)
  frame.put(left, beats_y + 1, "─".repeat(max_beats_to_flag), faint)
  frame.put(left, beats_y + 1, "━".repeat(beats), ink(color))
  frame.put(left + max_beats_to_flag + 1, beats_y + 1, "{beats}", strong)
}

// Writes a top row out, as in 5×1 + 3×6.
fn as_sum(top: Row) -> Text {
  var terms = List<Text>()
  for column in 0..width {
    if top[column] > 0 { terms.push("{top[column]}×{weight(column)}") }
  }

  terms.join(" + ")
}

pub fn draw_news(edit frame: Frame, made: Delivery) {
  if made.is_exact() {
    bonus = made.train_bonus()
    train = if bonus > 0 { " A whole train, for a bonus of {bonus}!" } else { "" }
    news = "Exactly {made.cart.request()}!{train} The beat quickens."
    frame.put(1, news_y, news, ink(paint.good))
  } else {
    frame.put(1, news_y, news_of_miss(made), ink(paint.bad))
  }
}

// This shows how the cart could have been filled in the hint's count of drops.
fn news_of_miss(made: Delivery) -> Text {
  wanted = made.cart.order
  row = wanted.row_for(shortest_way(wanted), made.cart.place)
  way = "one way was {as_sum(row)}."
  cost = if made.costs_life() { "" } else { ". No life lost" }
  outcome = "Wanted {made.cart.request()}, got {made.received}{cost}"
  numbers = wanted.numbers.map(number => "{number}").join(" ")
  news = "{outcome}. From {numbers}, {way}"

  // Only a miss that cost no life can be too long. The train's first miss has given the numbers.
  if news.char_count() < paint.columns { news } else { "{outcome}, and {way}" }
}
