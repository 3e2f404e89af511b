// How tests follow a plan and wait for carts, whether they play a bare Game, press keys or watch a
// model, and the sums of beats and points that they expect.
import ./cart { Cart, flag_distance, start_distance }
import ./game { Game }
import ./way { Step }

// A step that plays a number.
pub type Move = Step where it is :drop(_) | :discard

pub trait Playable {
  next_cart(self) -> Cart
  wait_beats(edit self, beats: Int)
  play(edit self, move: Move)
}

// Plays the next cart's part of its order's plan, one number on each beat.
pub fn Playable.follow_plan(edit self) {
  for move in moves_for(@next_cart()) {
    @wait_beats(1)
    @play(move)
  }
}

pub fn Playable.wait_for_next_cart(edit self) {
  @wait_beats(@next_cart().distance - flag_distance + 1)
}

pub fn Playable.wait_for_next_arrival(edit self) {
  @wait_for_next_cart()
  while @next_cart().place > 0 { @wait_for_next_cart() }
}

// Afterward, the last of them has just passed the flag.
pub fn Playable.fill_carts(edit self, carts: Int) {
  for _ in 0..carts {
    @follow_plan()
    @wait_for_next_cart()
  }
}

pub fn Playable.fill_arrival(edit self) { @fill_carts(@next_cart().order.requests.size) }

pub Game is Playable {
  fn next_cart(self) -> Cart { @cart }

  fn wait_beats(edit self, beats: Int) {
    for _ in 0..beats { @beat() }
  }

  fn play(edit self, move: Move) {
    :drop(column) = move else return @discard()
    @slide_to(column)
    @drop_in()
  }
}

// The part of its order's plan that's played for this cart. The last cart's goes on to the end of
// the preview.
pub fn moves_for(cart: Cart) -> List<Move> {
  parts = cart.order.plan.split_where(step => step is :wait_for_flag)
  end = if cart.is_last() { parts.size } else { cart.place + 1 }
  parts[cart.place..end].flat_map(part => part.map(step => Move(step)))
}

// These numbers come from the rules and not from the code, so that a slip there is noticed.
pub const first_turn = 20
pub const coupled_turn = 6

// How many beats the top row is this cart's for.
pub fn turn_beats(cart: Cart) -> Int {
  if cart.place == 0 { first_turn } else { coupled_turn }
}

// How long after an arrival appears a cart is judged, if that many whole arrivals and that many
// coupled carts pass the flag in between.
pub fn beats_until_judged(arrivals: Int = 0, coupled: Int = 0) -> Int {
  start_distance + arrivals * first_turn + coupled * coupled_turn
}

// What that many filled carts pay, with their hurries, and the whole trains of two and three.
pub fn score_for(carts: Int, beats_saved: Int = 0, pairs: Int = 0, trios: Int = 0) -> Int {
  10 * carts + beats_saved + 20 * pairs + 30 * trios
}

// The length of a beat that isn't hurried.
pub fn usual_beat(filled: Int) -> Duration { 1m / (70 + 4 * filled) }
