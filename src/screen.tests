// Plays through the view, and after each step compares what a player would read with the state.
import ./app { App }
import ./delivery { Delivery }
import ./game { Cart, Game, start_distance }
import ./order { Move }
import ./paint
import ./player { Player, Stroke, after_filling, keys_for, started }
import ./reader { Screen }
import ./triangle { Digit }

const weights = [1, 4, 6, 4, 1]

// The rows of the top bricks, the tip and the carts, and the columns to the left of the panel.
const top_y = 8
const tip_y = 16
const cart_y = 19
const scene_columns = 52

fn expect_true_screen(player: Player) {
  state = player.state
  if state.phase is :ready | :paused { return }

  screen = Screen.new(player.frame)
  expect_bricks(screen, state.game)
  expect_chute(screen, state.game)
  expect_rain(screen, state.game)
  expect_carts(screen, state.game)
  expect_score(screen, state)
  expect_news(screen, state.game.deliveries.latest())
  if state.phase is :over {
    expect_game_over(screen, state.game)
  } else {
    expect_order(screen, state.game)
    expect_hint(screen, state.game)
    expect_top_row(screen, state.game)
  }
}

fn expect_bricks(screen: Screen, state: Game) {
  for row, numbers in state.bricks.rows {
    y = top_y + 2 * row
    expect screen.brick_middles(y).map(x => screen.label_at(x, y))
      == numbers[..5 - row].map(number => if number == 0 { "" } else { "{number}" })
  }

  expect screen.brick_middles(top_y).map(x => screen.text_at(x - 1, top_y - 1, 2))
    == weights.map(weight => "×{weight}")
}

fn expect_chute(screen: Screen, state: Game) {
  x = screen.brick_middles(top_y)[state.chute]
  held = if state.rain.beats_left > 0 { "{state.rain.preview[0]}" } else { " " }
  expect screen.text_at(x - 3, top_y - 2, 7) == "▜▖ {held} ▗▛"
  expect screen.text_at(x - 2, top_y - 1, 5) == "▐×{weights[state.chute]} ▌"

  row = screen.text_at(0, top_y - 2, scene_columns)
  expect row.count("▜") == 1 and row.count("•") == state.rain.beats_left
}

// Read upward from the chute, the rain is the rest of the preview.
fn expect_rain(screen: Screen, state: Game) {
  var falling = List<Int>()
  for y in reverse 1..top_y - 2 {
    row = screen.text_at(0, y, scene_columns)
    falling.append(row.replace("╎", " ").words().filter_map(word => word.to_int()))
  }

  first = if state.rain.beats_left > 0 { 1 } else { 0 }
  expect falling == state.rain.preview[first..].map(number => Int(number))
}

fn expect_carts(screen: Screen, state: Game) {
  expect screen.find("│▶").0 == cart_x(screen, state.cart) - 2 * beats_to_flag(state)
  expect_cart(screen, state.cart, row: 0)
  if state.loading is some(ahead) {
    expect_cart(screen, ahead.cart, row: 4 - ahead.cart.distance)
    expect screen.background(cart_x(screen, ahead.cart), cart_y)
      != screen.background(cart_x(screen, state.cart), cart_y)
  }

  if state.deliveries.latest() is some(made) { expect_delivery(screen, made) }
}

// A cart rolls two cells on each beat, and is judged under the tip.
fn cart_x(screen: Screen, cart: Cart) -> Int { screen.brick_middles(tip_y)[0] + 2 * cart.distance }

// The cart shows its request, and has the color of the row of bricks that's bound for it.
fn expect_cart(screen: Screen, cart: Cart, row: Int) {
  x = cart_x(screen, cart)
  expect screen.label_at(x, cart_y) == "{cart.request()}"

  y = top_y + 2 * row
  for brick_x in screen.brick_middles(y) {
    is_empty = screen.label_at(brick_x, y).is_empty()
    expect (screen.background(brick_x, y) != screen.background(x, cart_y)) == is_empty
  }
}

fn expect_delivery(screen: Screen, made: Delivery) {
  x = cart_x(screen, made.cart)
  if x < 6 { return }  // It's rolling off the screen.

  expect screen.label_at(x, cart_y) == "{made.cart.request()}"
  expect screen.label_at(x, cart_y - 1) == if made.received == 0 { "" } else { "{made.received}" }

  is_filled = made.received == made.cart.request()
  expect screen.background(x, cart_y) == if is_filled { paint.good } else { paint.bad }
  if made.cart.distance < 0 {
    expect screen.text_at(x - 6, cart_y - 2, 8).trim()
      == if is_filled { "✓ +{10 + (made.cart.beats_saved else 0)}" } else { "✗ missed" }
  }
}

fn expect_score(screen: Screen, state: App) {
  played = state.game
  hearts = ["♥ ♥ ♥", "♥ ♥ ♡", "♥ ♡ ♡", "♡ ♡ ♡"][played.lives_lost]
  scores = "Score {played.score} Carts {played.filled} Best {max(state.best, played.score)}"
  expect screen.text_at(0, 0, 80).words().list().join(" ")
    == "{hearts} {scores} {70 + 4 * played.filled} beats a minute"
}

fn expect_news(screen: Screen, delivery: Delivery?) {
  news = screen.text_at(1, 22, 79)
  expect news.is_blank() == (delivery is none)
  made = delivery else return
  wanted = made.cart.order
  if made.received == made.cart.request() {
    expect news.starts_with("Exactly {made.cart.request()}!")
  } else {
    numbers = wanted.numbers.map(number => "{number}").join(" ")
    expect news.starts_with("Wanted {made.cart.request()}, got {made.received}. From {numbers}, ")
  }
}

fn expect_game_over(screen: Screen, state: Game) {
  label = "{state.filled.with_noun("cart", "carts")} filled. Score:"
  expect screen.large_number_below(label) == state.score
}

fn expect_order(screen: Screen, state: Game) {
  expect screen.large_number_below("THIS CART WANTS") == state.cart.request()
  expect screen.below("PREVIEW") == state.rain.preview.map(number => "{number}").join("   ")

  // The number in the chute is highlighted, and no other.
  (x, y) = screen.find("PREVIEW")
  for place in 0..5 {
    is_highlighted = screen.background(x + 4 * place + 1, y + 1) is not :usual
    expect is_highlighted == (place == 0 and state.rain.beats_left > 0)
  }

  beats = beats_to_flag(state)
  expect screen.below("BEATS TO THE FLAG") == "{"━".repeat(beats)}{"─".repeat(19 - beats)} {beats}"
}

// Whenever the hint shows, it's true of the preview and the top row as they are now.
fn expect_hint(screen: Screen, state: Game) {
  hint = screen.hint() else return
  var drops = 0
  while drops <= 5 and not can_make(state.cart.request(), drops, state.rain.preview, weights) {
    drops += 1
  }

  expect state.bricks.rows[0] == [0; 5] and hint == "in {drops.with_noun("drop", "drops")}"
}

// Tries every way to put that many of the numbers in bricks that have these weights.
fn can_make(total: Int, drops: Int, numbers: [Digit], bricks: [Int]) -> Bool {
  if drops == 0 { return total == 0 }
  number = numbers.first() else return false
  for at, weight in bricks {
    others = bricks[..at] + bricks[at + 1..]
    if can_make(total - number * weight, drops - 1, numbers[1..], others) { return true }
  }

  can_make(total, drops, numbers[1..], bricks)
}

// Counts the beats that leave the top row to this cart, by letting them pass.
fn beats_to_flag(take state: Game) -> Int {
  serial = state.cart.serial
  for beats in 0..start_distance {
    state.beat()
    if state.cart.serial != serial { return beats }
  }

  panic("the cart never passes the flag")
}

fn expect_top_row(screen: Screen, state: Game) {
  var terms = List<Text>(), total = 0
  for column, number in state.bricks.rows[0] {
    if number > 0 { terms.push("{number}×{weights[column]}") }
    total += number * weights[column]
  }

  expect screen.below("TOP ROW") == if total == 0 { "empty" } else { terms.join(" + ") }

  request = state.cart.request()
  expect screen.below("TOP ROW", 2) == match (total - request).sign() {
    -1 => "= {total}, {request - total} to go"
    1 => "= {total}, {total - request} too many"
    0 if state.cart.beats_saved is some(bonus) => "= {total} ✓ +{bonus}"
    else => "= {total} ✓ Enter for +{beats_to_flag(state)}"
  }
}

type Beats = Int where 1 <= it <= 20
type Step = press(Stroke) | wait(Beats) | play(Move)

fn Player.take_step(edit self, step: Step) {
  match step {
    :press(stroke) => @press(stroke.keys)
    :wait(beats) => @wait_beats(beats)
    :play(move) => {
      @take_step(:wait(1))
      @press(keys_for(move))
    }
  }

  expect_true_screen(self)
}

fn Player.watch_filling(edit self, is_hurried: Bool) {
  plan = @state.game.cart.order.plan
  for move in plan { @take_step(:play(move)) }
  if is_hurried { @take_step(:press(:hurry)) }
  for _ in plan.size..20 { @take_step(:wait(1)) }
}

fn Player.watch_losing(edit self) {
  for _ in 0..start_distance + 2 * 20 { @take_step(:wait(1)) }
  expect @state.phase is :over
}

test "the screen is true whatever the player does" (seed: u64, steps: List<Step>) {
  var player = started(seed)
  if each(false, true) { player.follow_plan() }  // Random steps seldom make a row exact.
  for step in steps { player.take_step(step) }
}

test "the screen is true all through a long game, and a worse one after it" {
  var player = started(1)
  for cart in 0..30 { player.watch_filling(is_hurried: cart % 2 == 0) }
  player.watch_losing()
  player.take_step(:press(:new_game))
  player.watch_filling(is_hurried: false)
  player.watch_losing()
  expect player.state.game.score == 10 and player.state.best == 15 * 24 + 15 * 10
}

test "the screen is true with a full top row, in a game that has gone on very long" {
  var player = after_filling(1000)
  for beat in 0..start_distance + 2 * 20 { player.take_step(:play(:drop(beat % 5))) }
  expect player.state.phase is :over and player.state.game.score == 10_000
}
