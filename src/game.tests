import ./order { DropCount, order_for }
import ./playable { Playable, moves_for, score_for }
import ./tally { tally_with }

// A game that begins with this rain, and an arrival that has these requests. The first was made
// from `made_from` drops.
pub fn game_with(requests: [Int], rain: Rain, made_from: DropCount, lives_lost: Size) -> Game {
  cart = Cart { serial: 0, order: Frozen.of(order_for(rain.preview, requests, made_from)) }
  Game { ..Game.new(3), rain, cart, tally: tally_with(lives_lost) }
}

test "a cart that gets its total is filled when it's under the tip" (seed: u64) {
  var game = Game.new(seed)
  request = game.cart.request()
  game.follow_plan()
  game.wait_beats(game.cart.distance - 1)
  expect game.tally.filled == 0 and game.deliveries.latest() is none
  game.beat()
  expect game.tally.filled == 1
    and game.tally.lives_lost == 0
    and game.deliveries.latest()?.received == request
}

test "a cart that gets nothing, or too much, is missed" (seed: u64) {
  var game = Game.new(seed)
  if each(false, true) {
    game.follow_plan()
    game.slide_to(game.bricks.rows[0].find(0) else panic("the top row is full"))
    game.beat()
    game.drop_in()
  }

  game.wait_beats(game.cart.distance)
  expect game.tally.filled == 0 and game.tally.lives_lost == 1
}

test "a number that's dropped at the flag counts, and one that's later is for the next cart" {
  var game = Game.new(1)
  game.beat()
  game.discard()  // Left alone, the rain has a gap on the very beat of the flag.
  game.wait_beats(game.cart.distance - flag_distance)
  in_time = game.rain.in_chute() else panic("the chute is empty")
  game.drop_in()
  game.wait_beats(2)
  late = game.rain.in_chute() else panic("the chute is empty")
  game.drop_in()
  game.wait_beats(2)
  expect game.deliveries.latest()?.received == 6 * in_time
  game.wait_beats(game.cart.distance)
  expect game.deliveries.latest()?.received == 6 * late
}

test "no number is lost if the chute is empty at the flag" {
  var game = Game.new(1)
  game.wait_beats(game.cart.distance - flag_distance)
  expect game.rain.in_chute() is none
  shown = game.rain.preview
  game.beat()
  expect game.rain.preview == shown and game.cart.order.numbers == shown
}

test "an empty chute has nothing to drop or discard" (seed: u64) {
  var game = Game.new(seed)
  shown = game.rain.preview
  game.drop_in()
  game.discard()
  expect game.rain.preview == shown and game.bricks.top_total() == 0
}

test "a cart's first number waits 8 beats in the chute, and the next waits 4" {
  var game = Game.new(1), waits = List<Int>()
  for _ in 0..14 {
    game.beat()
    waits.push(game.rain.beats_left)
  }

  expect waits == [8, 7, 6, 5, 4, 3, 2, 1, 0, 4, 3, 2, 1, 0]
}

test "filled carts speed the game up and bring longer plans, and a missed one doesn't" (seed: u64) {
  var game = Game.new(seed)
  for filled in 0..30 {
    before = game.beat_length()
    game.fill_carts(1)
    expect game.tally.filled == filled
    drops = if game.cart.place > 0 {
      1
    } else {
      pace.drop_count(filled, game.cart.order.requests.size)
    }

    expect moves_for(game.cart).count(move => move is :drop(_)) == drops
    if filled > 0 { expect game.beat_length() < before }
  }

  game.wait_beats(game.cart.distance - 1)
  fastest = game.beat_length()
  game.beat()
  expect game.tally.lives_lost == 1 and game.beat_length() == fastest
  expect game.tally.score == score_for(30, pairs: 3, trios: 3)
}

test "every third arrival from the 4th is a train, of three once 12 carts are filled" (seed: u64) {
  var game = Game.new(seed), sizes = List<Int>()
  for _ in 1..=16 {
    sizes.push(game.cart.order.requests.size)
    game.fill_arrival()
  }

  expect sizes == [1, 1, 1, 2, 1, 1, 2, 1, 1, 2, 1, 1, 3, 1, 1, 3] and game.tally.lives_lost == 0
}

fn first_three_requests(seed: u64) -> List<Int> {
  var game = Game.new(seed), requests = List<Int>()
  for _ in 0..3 {
    requests.push(game.cart.request())
    game.wait_for_next_cart()
  }

  requests
}

// These come from the last version that had no trains.
test first_three_requests {
  1 => [8, 4, 32]
  3 => [36, 24, 12]
  7 => [8, 36, 6]
}

test "plans differ from cart to cart, and from game to game" {
  var game = Game.new(1), in_one_game = Set<Text>(), in_first_carts = Set<Text>()
  for seed in 0..500 {
    if game.cart.order.requests.size == 1 { in_one_game.add("{game.cart.order.plan}") }
    in_first_carts.add("{Game.new(u64(seed)).cart.order.plan}")
    game.wait_for_next_arrival()
  }

  // One drop can be any of five numbers, in any of five bricks.
  expect in_one_game.size == 25 and in_first_carts.size == 25
}

type Input = slide(Column) | drop_in | discard | clear | hurry | wait(Column)

fn Game.give(edit self, input: Input) {
  match input {
    :slide(column) => @slide_to(column)
    :drop_in => @drop_in()
    :discard => @discard()
    :clear => @clear()
    :hurry => @hurry()
    :wait(beats) => @wait_beats(beats + 1)
  }
}

test "whatever came before, the next arrival can be filled" (seed: u64, inputs: List<Input>) {
  var game = Game.new(seed)
  for _ in 0..each(0, 2, 3, 11, 20) { game.fill_arrival() }
  if each(false, true) { game.follow_plan() }  // Random inputs seldom make a row exact.
  for input in inputs { game.give(input) }
  game.wait_for_next_arrival()
  first = game.cart
  expect first.order.numbers == game.rain.preview
  game.fill_arrival()
  game.wait_beats(3)
  expect game.deliveries.made[0].cart.serial == first.serial
  expect game.deliveries.made.map(made => made.received) == first.order.requests
}
