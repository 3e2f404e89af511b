// Plays through the view, and after each step compares what a player would read with the state.
import ./app { App }
import ./game { Delivery, Game, start_distance }
import ./order { Move }
import ./player { Player, after_filling, keys_for, started }
import ./reader { Screen }

const weights = [1, 4, 6, 4, 1]

fn expect_true_screen(player: Player) {
  state = player.state
  if state.phase is :ready | :paused { return }

  screen = Screen.new(player.screen)
  expect_score(screen, state)
  expect_news(screen, state.game.delivery)
  if state.phase is :over {
    expect_game_over(screen, state.game)
  } else {
    expect_order(screen, state.game)
    expect_top_row(screen, state.game)
  }
}

fn expect_score(screen: Screen, state: App) {
  played = state.game
  hearts = ["♥ ♥ ♥", "♥ ♥ ♡", "♥ ♡ ♡", "♡ ♡ ♡"][played.missed]
  scores = "Score {played.score} Carts {played.filled} Best {max(state.best, played.score)}"
  expect screen.text_at(0, 0, 80).words().list().join(" ")
    == "{hearts} {scores} {70 + 4 * played.filled} beats a minute"
}

fn expect_news(screen: Screen, delivery: Delivery?) {
  news = screen.text_at(1, 22, 79)
  expect news.is_blank() == (delivery is none)
  made = delivery else return
  wanted = made.cart.order
  if made.received == wanted.request {
    expect news.starts_with("Exactly {wanted.request}!")
  } else {
    numbers = wanted.numbers.map(number => "{number}").join(" ")
    expect news.starts_with("Wanted {wanted.request}, got {made.received}. From {numbers}, ")
  }
}

fn expect_game_over(screen: Screen, state: Game) {
  label = "{state.filled.with_noun("cart", "carts")} filled. Score:"
  expect screen.large_number_below(label) == state.score
}

fn expect_order(screen: Screen, state: Game) {
  wanted = state.cart.order
  drops = wanted.plan.count(move => move is :drop(_))
  expect screen.large_number_below("THIS CART WANTS") == wanted.request
  expect screen.below("can be done") == "in {drops.with_noun("drop", "drops")}"
  expect screen.below("PREVIEW") == state.rain.preview.map(number => "{number}").join("   ")

  beats = beats_to_flag(state)
  expect screen.below("BEATS TO THE FLAG") == "{"━".repeat(beats)}{"─".repeat(19 - beats)} {beats}"
}

// Counts the beats that leave the top row to this cart, by letting them pass.
fn beats_to_flag(take state: Game) -> Int {
  serial = state.cart.serial
  for beats in 0..start_distance {
    state.beat()
    if state.cart.serial != serial { return beats }
  }

  panic("the cart never passes the flag")
}

fn expect_top_row(screen: Screen, state: Game) {
  var terms = List<Text>(), total = 0
  for column, number in state.bricks.rows[0] {
    if number > 0 { terms.push("{number}×{weights[column]}") }
    total += number * weights[column]
  }

  expect screen.below("TOP ROW") == if total == 0 { "empty" } else { terms.join(" + ") }

  request = state.cart.order.request
  expect screen.below("TOP ROW", 2) == match (total - request).sign() {
    -1 => "= {total}, {request - total} to go"
    1 => "= {total}, {total - request} too many"
    else => "= {total} ✓ Enter for +{state.cart.beats_saved else beats_to_flag(state)}"
  }
}

table Stroke | keys: Str {
  left       | "a"
  right      | "d"
  drop_in    | " "
  discard    | "x"
  hurry      | "\r"
  pause      | "p"
  new_game   | "n"
}

type Beats = Int where 1 <= it <= 20
type Step = press(Stroke) | wait(Beats) | play(Move)

fn Player.take_step(edit self, step: Step) {
  match step {
    :press(stroke) => @press(stroke.keys)
    :wait(beats) => @wait_beats(beats)
    :play(move) => {
      @take_step(:wait(1))
      @press(keys_for(move))
    }
  }

  expect_true_screen(self)
}

fn Player.watch_filling(edit self, is_hurried: Bool) {
  plan = @state.game.cart.order.plan
  for move in plan { @take_step(:play(move)) }
  if is_hurried { @take_step(:press(:hurry)) }
  for _ in plan.size..20 { @take_step(:wait(1)) }
}

fn Player.watch_losing(edit self) {
  for _ in 0..start_distance + 2 * 20 { @take_step(:wait(1)) }
  expect @state.phase is :over
}

test "the screen is true whatever the player does" (seed: u64, steps: List<Step>) {
  var player = started(seed)
  for step in steps { player.take_step(step) }
}

test "the screen is true all through a long game, and a worse one after it" {
  var player = started(1)
  for cart in 0..30 { player.watch_filling(is_hurried: cart % 2 == 0) }
  player.watch_losing()
  player.take_step(:press(:new_game))
  player.watch_filling(is_hurried: false)
  player.watch_losing()
  expect player.state.game.score == 10 and player.state.best == 15 * 24 + 15 * 10
}

test "the screen is true with a full top row, in a game that has gone on very long" {
  var player = after_filling(1000)
  for beat in 0..start_distance + 2 * 20 { player.take_step(:play(:drop(beat % 5))) }
  expect player.state.phase is :over and player.state.game.score == 10_000
}
