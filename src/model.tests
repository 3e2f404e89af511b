// Plays the game beside a plain model of its rules, which keeps time by the number of the beat. The
// model takes nothing from the game but what's random: the numbers and the requests.
import ./cart { Cart }
import ./game { Game }
import ./playable { Move, Playable }
import ./triangle { Column }

data ModelCart {
  request: Int,
  arrival: Int,
  passes_on: Int,
  is_last: Bool,
  load: Int? = none,
  beats_saved: Int? = none,
}

data Model {
  beat: Int = 0,
  arrivals: Int = 0,
  carts: List<ModelCart> = [],
  top: [Int; 5] = [0; 5],
  dots: Int = 0,
  next_dots: Int = 8,
  filled: Int = 0,
  lives_lost: Int = 0,
  score: Int = 0,
}

fn Model.total(self) -> Int { @top[0] + 4 * @top[1] + 6 * @top[2] + 4 * @top[3] + @top[4] }

fn Model.next_cart(self) -> Int {
  @carts.find_where(cart => cart.load is none) else panic("no cart is coming")
}

fn Model.arrive(edit self, requests: [Int]) {
  @arrivals += 1
  is_train = @arrivals >= 4 and (@arrivals - 4) % 3 == 0
  expect requests.size == if not is_train { 1 } else if @filled < 12 { 2 } else { 3 }
  for place, request in requests {
    (passes_on, is_last) = (@beat + 20 + 6 * place, place == requests.size - 1)
    @carts.push(ModelCart { request, arrival: @arrivals, passes_on, is_last })
  }

  (@top, @dots, @next_dots) = ([0; 5], 0, 8)
}

// `requests` are used only if an arrival is due.
fn Model.tick(edit self, requests: [Int]) {
  @beat += 1
  (at, total) = (@next_cart(), @total())
  if @dots == 0 {
    (@dots, @next_dots) = (@next_dots, 4)
  } else if @carts[at].is_last or total != @carts[at].request {
    @dots -= 1
  }

  if @carts.first_where(cart => cart.passes_on + 3 == @beat) is some(cart) { @judge(copy cart) }
  if @carts[at].passes_on == @beat {
    @carts[at].load = total
    if @carts[at].is_last { @arrive(requests) }
  }
}

fn Model.judge(edit self, cart: ModelCart) {
  judged =
    @carts.filter(other => other.arrival == cart.arrival and other.passes_on <= cart.passes_on)
  misses = judged.count(other => other.load != other.request)
  if cart.load == cart.request {
    @filled += 1
    @score += 10 + (cart.beats_saved else 0)
    if cart.is_last and judged.size > 1 and misses == 0 { @score += 10 * judged.size }
  } else if misses == 1 {
    @lives_lost += 1
  }
}

data Pair { game: Game, model: Model }

fn Pair.compare(self) {
  (game, model) = (@game, @model)
  cart = model.carts[model.next_cart()]
  expect game.cart.request() == cart.request and game.cart.beats_saved == cart.beats_saved
  expect game.cart.distance - 3 == cart.passes_on - model.beat
  expect game.bricks.rows[0] == model.top and game.rain.beats_left == model.dots
  expect game.tally.filled == model.filled and game.tally.lives_lost == model.lives_lost
  expect game.tally.score == model.score
}

Pair is Playable {
  fn next_cart(self) -> Cart { @game.cart }

  fn wait_beats(edit self, beats: Int) {
    for _ in 0..beats {
      @game.beat()
      @model.tick(@game.cart.order.requests)
      @compare()
    }
  }

  fn play(edit self, move: Move) {
    number = @game.rain.preview[0]
    is_hurried = @model.carts[@model.next_cart()].beats_saved is not none
    @game.play(move)
    if move is :discard { @model.dots = 0 }
    if move is :drop(column) and @model.dots > 0 and not is_hurried {
      (@model.top[column], @model.dots) = (number, 0)
    }

    @compare()
  }
}

fn Pair.clear(edit self, column: Column) {
  before = @game
  @game.slide_to(column)
  @game.clear()
  if @model.carts[@model.next_cart()].beats_saved is none { @model.top[column] = 0 }
  expect @game.rain.preview == before.rain.preview
  expect @game.bricks.rows[1..] == before.bricks.rows[1..]
  @compare()
}

fn Pair.hurry(edit self) {
  @game.hurry()
  (at, total, beat) = (@model.next_cart(), @model.total(), @model.beat)
  edit cart = @model.carts[at]
  if cart.beats_saved is none and total == cart.request {
    cart.beats_saved = cart.passes_on - 1 - beat
  }

  @compare()
}

type Input = play(Move) | clear(Column) | hurry | wait(Column)

// What's done for one cart. Most begin by following the plan, since chance seldom makes a row
// exact.
data Turn { skips_plan: Column, inputs: [Input?; 4] }

test "the game agrees with a plain model of its rules" (seed: u64, turns: [Turn; 32]) {
  var pair = Pair { game: Game.new(seed), model: Model {} }
  pair.model.arrive(pair.game.cart.order.requests)
  for turn in turns {
    cart = pair.game.cart
    if turn.skips_plan != 3 { pair.follow_plan() }
    for input in turn.inputs {
      match input else continue {
        :play(move) => pair.play(move)
        :clear(column) => pair.clear(column)
        :hurry => pair.hurry()
        :wait(beats) => pair.wait_beats(min(beats, pair.game.cart.distance - 4) + 1)
      }
    }

    while pair.game.cart.serial == cart.serial { pair.wait_beats(1) }
  }
}
