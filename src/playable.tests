// How tests follow a plan and wait for carts, whether they play a bare Game, press keys or watch a
// model.
import ./game { Cart, Game, flag_distance }
import ./order { Move }

pub trait Playable {
  next_cart(self) -> Cart
  wait_beats(edit self, beats: Int)
  play(edit self, move: Move)
}

// Plays the next cart's part of its order's plan, one number on each beat.
pub fn Playable.follow_plan(edit self) {
  for move in moves_for(@next_cart()) {
    @wait_beats(1)
    @play(move)
  }
}

pub fn Playable.wait_for_next_cart(edit self) {
  @wait_beats(@next_cart().distance - flag_distance + 1)
}

pub fn Playable.wait_for_next_arrival(edit self) {
  @wait_for_next_cart()
  while @next_cart().place > 0 { @wait_for_next_cart() }
}

// Afterward, the last of them has just passed the flag.
pub fn Playable.fill_carts(edit self, carts: Int) {
  for _ in 0..carts {
    @follow_plan()
    @wait_for_next_cart()
  }
}

pub fn Playable.fill_arrival(edit self) { @fill_carts(@next_cart().order.requests.size) }

pub Game is Playable {
  fn next_cart(self) -> Cart { @cart }

  fn wait_beats(edit self, beats: Int) {
    for _ in 0..beats { @beat() }
  }

  fn play(edit self, move: Move) {
    match move {
      :drop(column) => {
        @slide_to(column)
        @drop_in()
      }
      :discard => @discard()
    }
  }
}

// The part of its order's plan that's played for this cart. A coupled cart's ends with its last
// drop.
pub fn moves_for(cart: Cart) -> List<Move> {
  plan = cart.order.plan
  var ends = List<Int>()
  for at, move in plan {
    if move is :drop(_) { ends.push(at + 1) }
  }

  cuts = [0] + ends[ends.size - cart.order.requests.size..ends.size - 1] + [plan.size]
  copy plan[cuts[cart.place]..cuts[cart.place + 1]]
}

// How many beats the top row is this cart's for.
pub fn turn_beats(cart: Cart) -> Int {
  if cart.place == 0 { 20 } else { 6 }
}
