// Draws the rain, the chute, the triangle and the track.
import extra/tui { Color, Frame, Style }
import ./cart { Cart, flag_distance }
import ./delivery { Delivery }
import ./game { Game }
import ./paint { centered, color_of, faint, ink, on, strong }
import ./triangle { Digit, depth, weight, width }

const tip_x = 27
const brick_pitch = 8
const lane_pitch = 4
const cells_per_beat = 2

const down_left = "\u{2571}"
const down_right = "\u{2572}"

const chute_y = 6
const top_y = chute_y + 2
const tip_y = top_y + 2 * depth
const cart_y = tip_y + 3
const rail_y = cart_y + 2

pub fn draw(edit frame: Frame, game: Game) {
  draw_rain(edit frame, game)
  draw_chute(edit frame, game)
  for row in 0..width {
    for column in 0..width - row { draw_brick(edit frame, game, row, column) }
  }

  draw_track(edit frame, game)
}

// The middle of a brick.
fn brick_x(row: Int, column: Int) -> Int {
  tip_x + brick_pitch * column - brick_pitch / 2 * (depth - row)
}

// The numbers start out scattered, and close in on the chute as they fall.
fn draw_rain(edit frame: Frame, game: Game) {
  chute_x = brick_x(0, game.chute)
  for place, number in game.rain.preview {
    height = if game.rain.in_chute() is none { place + 1 } else { place }
    if height == 0 { continue }

    scattered_x = tip_x + lane_pitch * lane_of(number)
    x = chute_x + (scattered_x - chute_x) * (height - 1) / 5
    frame.put(x, chute_y - height, "{number}", if height == 1 { strong } else { paint.plain })
    if height < chute_y - 1 { frame.put(x, chute_y - height - 1, "╎", faint) }
  }
}

// Each digit starts in a lane of its own, from 4 left of the middle to 4 right. Stepping by 4
// reaches all nine lanes, and in an order that looks random. A lane depends on nothing but the
// digit, so a number keeps it from frame to frame.
fn lane_of(number: Digit) -> Int { number * 4 % 9 - 4 }

expect [1, 2, 3, 4, 5, 6, 7, 8, 9].map(number => lane_of(number)) == [0, 4, -1, 3, -2, 2, -3, 1, -4]

fn draw_chute(edit frame: Frame, game: Game) {
  x = brick_x(0, game.chute)
  style = ink(color_of(game.cart))
  for column in 0..width {
    centered(edit frame, brick_x(0, column), chute_y + 1, "×{weight(column)}", faint)
  }

  centered(edit frame, x, chute_y, "▜▖   ▗▛", style)
  centered(edit frame, x, chute_y + 1, "▐×{weight(game.chute)} ▌", style)
  if game.rain.in_chute() is some(number) {
    centered(edit frame, x, chute_y, " {number} ", paint.reversed)

    // One dot for each beat before the number spills, on the side that has room.
    beats = game.rain.beats_left
    dots_x = if x > tip_x { x - 4 - beats } else { x + 5 }
    frame.put(dots_x, chute_y, "•".repeat(beats), if beats == 1 { ink(paint.bad) } else { faint })
  }
}

fn draw_brick(edit frame: Frame, game: Game, row: Int, column: Int) {
  x = brick_x(row, column)
  y = top_y + 2 * row
  number = game.bricks.rows[row][column]
  color = if number == 0 { paint.stone } else { color_of(cart_for_row(game, row)) }
  draw_block(edit frame, x, y, "▐     ▌", if number == 0 { "" } else { "{number}" }, color)

  if column > 0 { frame.put(x - 2, y + 1, down_left, Style { color }) }
  if column < width - row - 1 { frame.put(x + 2, y + 1, down_right, Style { color }) }
}

// The rows from a load downward left the top row before that load's cart passed the flag.
fn cart_for_row(game: Game, row: Int) -> Cart {
  if game.loading is some(ahead) and row >= depth - ahead.cart.distance { return ahead.cart }
  if game.deliveries.latest() is some(made) and row == depth - made.cart.distance {
    return made.cart
  }

  game.cart
}

// Draws the outline's two ends, with a labeled bar of color between them.
fn draw_block(edit frame: Frame, x: Int, y: Int, outline: Str, label: Str, color: Color) {
  centered(edit frame, x, y, outline, Style { color })
  centered(edit frame, x, y, " ".repeat(outline.char_count() - 2), on(color))
  centered(edit frame, x, y, label, on(color))
}

fn track_x(distance: Int) -> Int { tip_x + cells_per_beat * distance }

fn draw_track(edit frame: Frame, game: Game) {
  frame.put(0, rail_y, "▀▀▀▔".repeat(paint.columns / 4), Style { color: paint.stone })
  frame.put(tip_x, tip_y + 1, "▽", faint)

  flag_x = track_x(flag_distance)
  for y in tip_y + 1..rail_y { frame.put(flag_x, y, "│", faint) }
  frame.put(flag_x + 1, tip_y + 1, "▶", ink(paint.bad))

  for made in game.deliveries.made { draw_delivery(edit frame, made) }
  if game.loading is some(ahead) { draw_cart(edit frame, ahead.cart, color_of(ahead.cart)) }
  draw_coming_carts(edit frame, game.cart)
}

fn draw_coming_carts(edit frame: Frame, first: Cart) {
  draw_cart(edit frame, first, color_of(first))
  if first.behind() is some(next) { draw_coming_carts(edit frame, next) }
}

fn draw_cart(edit frame: Frame, cart: Cart, color: Color) {
  x = track_x(cart.distance)
  draw_block(edit frame, x, cart_y, "▜       ▛", "{cart.request()}", color)
  wheels = if cart.distance % 2 == 0 { "⊕───⊕" } else { "⊗───⊗" }
  centered(edit frame, x, cart_y + 1, wheels, paint.plain)
  if not cart.is_last() { frame.put(x + 5, cart_y, "═══", paint.plain) }
  if cart.is_hurried() and cart.distance >= flag_distance {
    // The streaks go above a coupling, so as not to hide it.
    frame.put(x + 6, if cart.is_last() { cart_y } else { cart_y - 1 }, "≡≡≡", faint)
  }
}

fn draw_delivery(edit frame: Frame, made: Delivery) {
  x = track_x(made.cart.distance)
  color = if made.is_exact() { paint.good } else { paint.bad }
  draw_cart(edit frame, made.cart, color)
  if made.received > 0 {
    draw_block(edit frame, x, cart_y - 1, "▟     ▙", "{made.received}", color_of(made.cart))
  }

  verdict = if made.is_exact() { "✓ +{made.cart.points()}" } else { "✗ missed" }
  if made.cart.distance < 0 {
    centered(edit frame, x - 2, cart_y - 2, verdict, ink(color))
  } else if made.received > 0 {
    centered(edit frame, x, cart_y - 2, "▒█▒", ink(color_of(made.cart)))
  }
}
