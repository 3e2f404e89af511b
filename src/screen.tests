// Plays through the view, and after each step compares what a player would read with the state.
import extra/tui { Color }
import ./app { App }
import ./cart { Cart, start_distance }
import ./delivery { Delivery }
import ./game { Game }
import ./paint
import ./playable { Move, Playable, beats_until_judged, moves_for, score_for, turn_beats }
import ./player { Player, Stroke, after_filling, meeting, started }
import ./reader { Screen }
import ./triangle { Digit }

const weights = [1, 4, 6, 4, 1]

// The rows of the top bricks, the tip and the carts, and the columns to the left of the panel.
const top_y = 8
const tip_y = 16
const cart_y = 19
const scene_columns = 52

pub fn expect_true_screen(player: Player) {
  app = player.app()
  if app.phase is :ready | :paused { return }

  screen = Screen.new(player.frame)
  expect_bricks(screen, app.game)
  expect_chute(screen, app.game)
  expect_rain(screen, app.game)
  expect_carts(screen, app.game)
  expect_score(screen, app)
  expect_news(screen, app.game.deliveries.made)
  if app.phase is :over {
    expect_game_over(screen, app.game)
  } else {
    expect_order(screen, app.game)
    expect_train(screen, app.game)
    expect_hint(screen, app.game)
    expect_top_row(screen, app.game)
  }
}

fn expect_bricks(screen: Screen, game: Game) {
  for row, numbers in game.bricks.rows {
    y = top_y + 2 * row
    expect screen.brick_middles(y).map(x => screen.label_at(x, y))
      == numbers[..5 - row].map(number => if number == 0 { "" } else { "{number}" })
  }

  expect screen.brick_middles(top_y).map(x => screen.text_at(x - 1, top_y - 1, 2))
    == weights.map(weight => "×{weight}")
}

fn expect_chute(screen: Screen, game: Game) {
  x = screen.brick_middles(top_y)[game.chute]
  held = if game.rain.beats_left > 0 { "{game.rain.preview[0]}" } else { " " }
  expect screen.text_at(x - 3, top_y - 2, 7) == "▜▖ {held} ▗▛"
  expect screen.text_at(x - 2, top_y - 1, 5) == "▐×{weights[game.chute]} ▌"

  row = screen.text_at(0, top_y - 2, scene_columns)
  expect row.count("▜") == 1 and row.count("•") == game.rain.beats_left
}

// Read upward from the chute, the rain is the rest of the preview.
fn expect_rain(screen: Screen, game: Game) {
  var falling = List<Int>()
  for y in reverse 1..top_y - 2 {
    row = screen.text_at(0, y, scene_columns)
    falling.append(row.replace("╎", " ").words().filter_map(word => word.to_int()))
  }

  first = if game.rain.beats_left > 0 { 1 } else { 0 }
  expect falling == game.rain.preview[first..].map(number => Int(number))
}

fn expect_carts(screen: Screen, game: Game) {
  expect screen.find("│▶").0 == cart_x(screen, game.cart) - 2 * beats_to_flag(game)
  expect_cart(screen, game.cart, row: 0)
  if game.loading is some(ahead) {
    expect_cart(screen, ahead.cart, row: 4 - ahead.cart.distance)
    expect screen.background(cart_x(screen, ahead.cart), cart_y)
      != screen.background(cart_x(screen, game.cart), cart_y)
  }

  for made in game.deliveries.made { expect_delivery(screen, made) }

  // The rest of the train follows, as far as the screen goes.
  for place in game.cart.place + 1..game.cart.order.requests.size {
    x = cart_x(screen, game.cart) + 12 * (place - game.cart.place)
    if x > 77 { break }
    expect screen.text_at(x - 8, cart_y, 5) == "▛═══▜"
    expect screen.label_at(x, cart_y) == "{game.cart.order.requests[place]}"
    expect screen.background(x, cart_y) == color_at(place, game.cart)
  }
}

// The color of the cart at this place in the other's train.
fn color_at(place: Int, other: Cart) -> Color {
  paint.color_of(Cart { ..other, serial: other.serial - other.place + place })
}

// A cart rolls two cells on each beat, and is judged under the tip.
fn cart_x(screen: Screen, cart: Cart) -> Int { screen.brick_middles(tip_y)[0] + 2 * cart.distance }

// The cart shows its request, and has the color of the row of bricks that's bound for it.
fn expect_cart(screen: Screen, cart: Cart, row: Int) {
  x = cart_x(screen, cart)
  expect screen.label_at(x, cart_y) == "{cart.request()}"

  y = top_y + 2 * row
  for brick_x in screen.brick_middles(y) {
    is_empty = screen.label_at(brick_x, y).is_empty()
    expect (screen.background(brick_x, y) != screen.background(x, cart_y)) == is_empty
  }
}

fn expect_delivery(screen: Screen, made: Delivery) {
  x = cart_x(screen, made.cart)
  if x < 6 { return }  // It's rolling off the screen.

  expect screen.label_at(x, cart_y) == "{made.cart.request()}"
  expect screen.label_at(x, cart_y - 1) == if made.received == 0 { "" } else { "{made.received}" }

  expect (screen.text_at(x + 4, cart_y, 5) == "▛═══▜")
    == (made.cart.place + 1 < made.cart.order.requests.size)
  if made.received > 0 {
    expect screen.background(x, cart_y - 1) == paint.color_of(made.cart)
    if made.cart.distance == 0 {
      expect screen.background(x, tip_y) == paint.color_of(made.cart)
    }
  }

  is_filled = made.received == made.cart.request()
  expect screen.background(x, cart_y) == if is_filled { paint.good } else { paint.bad }
  if made.cart.distance < 0 {
    expect screen.text_at(x - 6, cart_y - 2, 8).trim()
      == if is_filled { "✓ +{10 + (made.cart.beats_saved else 0)}" } else { "✗ missed" }
  }
}

fn expect_score(screen: Screen, app: App) {
  tally = app.game.tally
  hearts = ["♥ ♥ ♥", "♥ ♥ ♡", "♥ ♡ ♡", "♡ ♡ ♡"][tally.lives_lost]
  scores = "Score {tally.score} Carts {tally.filled} Best {max(app.best, tally.score)}"
  expect screen.text_at(0, 0, 80).words().list().join(" ")
    == "{hearts} {scores} {70 + 4 * tally.filled} beats a minute"
}

fn expect_news(screen: Screen, deliveries: [Delivery]) {
  news = screen.text_at(1, 22, 79).trim_end()
  expect news.is_empty() == deliveries.is_empty()
  made = deliveries.last() else return
  (request, wanted) = (made.cart.request(), made.cart.order)
  misses = deliveries.count(one => one.received != one.cart.request())
  if made.received == request {
    is_whole_train = misses == 0 and deliveries.size == wanted.requests.size and deliveries.size > 1
    bonus = if is_whole_train {
      " A whole train, for a bonus of {10 * deliveries.size}!"
    } else {
      ""
    }

    expect news == "Exactly {request}!{bonus} The beat quickens."
    return
  }

  (start, some(way)) = news.cut_text("one way was ") else panic("no way is shown")
  terms = way.split_text(" + ").map(term => term.bytes.filter_map(byte => byte.to_digit(10)))
  expect way.ends_with(".") and terms.sum(term => Int(term[0]) * Int(term[1])) == request
  if wanted.requests.size == 1 {
    expect terms.size == fewest_drops(wanted.requests, wanted.numbers)
  }

  outcome = "Wanted {request}, got {made.received}.{if misses > 1 { " No life lost." } else { "" }}"
  in_full = "{outcome} From {wanted.numbers.map(number => "{number}").join(" ")}, "
  has_room = misses == 1 or "{in_full}one way was {way}".char_count() <= 79
  expect start == if has_room { in_full } else { "{outcome.trim_suffix(".")}, and " }
}

fn expect_game_over(screen: Screen, game: Game) {
  label = "{game.tally.filled.with_noun("cart", "carts")} filled. Score:"
  expect screen.large_number_below(label) == game.tally.score
}

fn expect_order(screen: Screen, game: Game) {
  expect screen.large_number_below("THIS CART WANTS") == game.cart.request()
  expect screen.below("PREVIEW") == game.rain.preview.map(number => "{number}").join("   ")

  // The number in the chute is highlighted, and no other.
  (x, y) = screen.find("PREVIEW")
  for place in 0..5 {
    is_highlighted = screen.background(x + 4 * place + 1, y + 1) is not :usual
    expect is_highlighted == (place == 0 and game.rain.beats_left > 0)
  }

  beats = beats_to_flag(game)
  expect screen.below("BEATS TO THE FLAG") == "{"━".repeat(beats)}{"─".repeat(19 - beats)} {beats}"
}

// A train's requests are listed in their carts' colors, and the next one is highlighted.
fn expect_train(screen: Screen, game: Game) {
  (x, y) = screen.find("PREVIEW")
  requests = game.cart.order.requests
  listed = screen.text_at(x, y - 1, 80 - x)
  if requests.size == 1 {
    expect listed.is_blank()
    return
  }

  expect listed.trim() == "TRAIN  {requests.map(request => "{request}").join(" → ")}"
  var at = x + 7
  for place, request in requests {
    is_next = place == game.cart.place
    expect (screen.background(at, y - 1) is not :usual) == is_next
    color = if is_next { screen.background(at, y - 1) } else { screen.color(at, y - 1) }
    expect color == color_at(place, game.cart)
    at += "{request}".size + 3
  }
}

// Whenever the hint shows, it's true of the preview and the top row as they are now.
fn expect_hint(screen: Screen, game: Game) {
  hint = screen.hint() else return
  (requests, numbers) = (game.cart.order.requests, game.rain.preview)
  drops = fewest_drops(requests, numbers)
  needs_clear = not can_fill(requests, drops, numbers, [0; 5], may_clear: false)
  expect game.bricks.rows[0] == [0; 5]
  expect hint
    == "in {drops.with_noun("drop", "drops")}{if needs_clear { " with clearing" } else { "" }}"
}

fn fewest_drops(requests: [Int], numbers: [Digit]) -> Int {
  for drops in 0..=numbers.size {
    if can_fill(requests, drops, numbers, [0; 5], may_clear: true) { return drops }
  }

  panic("{requests} can't be made from {numbers}")
}

// Tries every way to meet the requests in turn, by dropping that many of the numbers into this row,
// and perhaps clearing any bricks between one cart and the next.
fn can_fill(requests: [Int], drops: Int, numbers: [Digit], top: [Int; 5], may_clear: Bool) -> Bool {
  request = requests.first() else return drops == 0
  total = top[0] + 4 * top[1] + 6 * top[2] + 4 * top[3] + top[4]
  if total == request {
    rows: List<[Int; 5]> = if may_clear { after_clears(top) } else { [top] }
    if rows.any(row => can_fill(requests[1..], drops, numbers, row, may_clear)) { return true }
  }

  if drops == 0 or drops > numbers.size { return false }
  for column in 0..5 {
    var after = top
    after[column] = numbers[0]
    if can_fill(requests, drops - 1, numbers[1..], after, may_clear) { return true }
  }

  can_fill(requests, drops, numbers[1..], top, may_clear)
}

// Every row that clears can leave of this one, including itself.
fn after_clears(top: [Int; 5]) -> List<[Int; 5]> {
  var rows: List<[Int; 5]> = [top]
  for column in 0..5 {
    if top[column] == 0 { continue }

    var cleared = copy rows
    for edit row in cleared { row[column] = 0 }
    rows.append(cleared)
  }

  rows
}

// Counts the beats that leave the top row to this cart, by letting them pass.
fn beats_to_flag(take game: Game) -> Int {
  serial = game.cart.serial
  for beats in 0..start_distance {
    game.beat()
    if game.cart.serial != serial { return beats }
  }

  panic("the cart never passes the flag")
}

fn expect_top_row(screen: Screen, game: Game) {
  var terms = List<Text>(), total = 0
  for column, number in game.bricks.rows[0] {
    if number > 0 { terms.push("{number}×{weights[column]}") }
    total += number * weights[column]
  }

  expect screen.below("TOP ROW") == if total == 0 { "empty" } else { terms.join(" + ") }

  request = game.cart.request()
  expect screen.below("TOP ROW", 2) == match (total - request).sign() {
    -1 => "= {total}, {request - total} to go"
    1 => "= {total}, {total - request} too many"
    0 if game.cart.beats_saved is some(bonus) => "= {total} ✓ +{bonus}"
    else => "= {total} ✓ Enter for +{beats_to_flag(game)}"
  }

  is_coupled = game.cart.place + 1 < game.cart.order.requests.size
  is_held = is_coupled and total == request and game.rain.beats_left > 0
  expect screen.below("PREVIEW", 2) == if is_held { "Held: don't drop it yet" } else { "" }
}

// A player whose screen is checked after every move, key and wait.
data Watched { player: Player }

Watched is Playable {
  fn next_cart(self) -> Cart { @player.next_cart() }

  fn wait_beats(edit self, beats: Int) {
    for _ in 0..beats {
      @player.wait_beats(1)
      expect_true_screen(@player)
    }
  }

  fn play(edit self, move: Move) {
    @player.play(move)
    expect_true_screen(@player)
  }
}

type Beats = Int where 1 <= it <= 20
type Input = press(Stroke) | wait(Beats) | play(Move)

fn Watched.give(edit self, input: Input) {
  match input {
    :press(stroke) => @player.press(stroke.keys)
    :wait(beats) => @player.wait_beats(beats)
    :play(move) => {
      @wait_beats(1)
      @player.play(move)
    }
  }

  expect_true_screen(@player)
}

// The third miss has come by then, even if one of the first two arrivals is a train of three.
const beats_to_lose = beats_until_judged(arrivals: 2, coupled: 2)

fn Watched.lose(edit self) {
  @wait_beats(beats_to_lose)
  expect @player.app().phase is :over
}

test "the screen is true whatever the player does" (seed: u64, inputs: List<Input>) {
  var watched = Watched { player: started(seed) }
  if each(false, true) { watched.player.follow_plan() }  // Random inputs seldom make a row exact.
  for input in inputs { watched.give(input) }
}

test "the screen is true whatever the player does with a train" (inputs: List<Input>) {
  var watched = Watched { player: meeting([36, 45, 27][..each(2, 3)]) }
  opening: List<Input> = [:play(:discard), :play(:drop(2)), :wait(12)]
  for input in opening + inputs { watched.give(input) }
}

test "the screen is true all through a long game, and a worse one after it" {
  var watched = Watched { player: started(1) }, beats_saved = 0
  for serial in 0..30 {
    cart = watched.next_cart()
    watched.follow_plan()
    if serial % 2 == 0 {
      beats_saved += turn_beats(cart) - 1 - moves_for(cart).size
      watched.give(:press(:hurry))
    }

    watched.wait_for_next_cart()
  }

  watched.lose()
  watched.give(:press(:new_game))
  watched.fill_carts(1)
  watched.lose()
  expect watched.player.game().tally.score == 10
  expect watched.player.app().best == score_for(30, beats_saved, pairs: 3, trios: 3)
}

test "the screen is true with a full top row, in a game that has gone on very long" {
  var watched = Watched { player: after_filling(1000) }
  for beat in 0..beats_to_lose { watched.give(:play(:drop(beat % 5))) }
  expect watched.player.app().phase is :over
  expect watched.player.game().tally.score == score_for(1000, pairs: 3, trios: 197)
}
