// The proofs that no cart asks the impossible, and that the hint can be followed. They play a plan
// with nothing but the player's actions and the beat. The program never runs them.
import ./app { App, lives }
import ./game { Game, start_distance }
import ./order { Plan, brick_after, fills }
import ./rain { preview_size }
import ./shortest { shortest_plan }
import ./triangle { Column, bound_for_tip, depth, width }

pub fn plan_fills_cart(edit state: App) -> Bool {
  require can_go_on(state) and state.game.cart.distance == start_distance
  claim result
  claim terminates

  cart = state.game.cart
  misses = certain_misses(state.game)
  play_plan(edit state, cart.order.plan)
  wait_for_tip(edit state)
  state.game.deliveries.latest() is some(made)
    and made.cart.serial == cart.serial
    and made.received == cart.request()
    and state.game.lives_lost == misses
}

// However long the hint has been showing, there's still time to make the row exact in that many
// drops.
pub fn hint_makes_row_exact(edit state: App) -> Bool {
  require can_go_on(state) and state.game.rain.is_fresh
  claim result

  cart = state.game.cart
  play_plan(edit state, shortest_plan(cart.order))
  state.game.cart.serial == cart.serial and state.game.bricks.top_total() == cart.request()
}

// The cart ahead isn't about to end the game.
fn can_go_on(state: App) -> Bool {
  state.phase is :playing and certain_misses(state.game) < lives
}

// This includes a cart that has passed the flag with the wrong load, and is yet to be judged.
fn certain_misses(state: Game) -> Int {
  is_lost = state.loading is some(ahead) and ahead.load != ahead.cart.request()
  state.lives_lost + if is_lost { 1 } else { 0 }
}

// Plays one number on each beat.
fn play_plan(edit state: App, plan: Plan) {
  proved require can_go_on(state) and state.game.rain.is_fresh
  proved require fills(plan, state.game.cart.order)
  claim is_same_turn(state, old state)
  claim bound_for_tip(state.game.bricks, 0) == state.game.cart.request()

  spec cart = state.game.cart
  for place, move in plan {
    invariant is_same_turn(state, old state) and state.game.cart.beats_saved is none
    invariant state.game.cart.distance >= cart.distance - place
    invariant every later in place..preview_size {
      state.game.rain.preview[later - place] == cart.order.numbers[later]
    }

    invariant every column in 0..width {
      state.game.bricks.rows[0][column] == brick_after(plan, cart.order.numbers, place, column)
    }

    if state.game.rain.in_chute() is none { state.beat() }
    match move {
      :drop(column) => {
        slide_to(edit state, column)
        state.act(:drop_in)
      }
      :discard => state.act(:discard)
    }
  }
}

fn slide_to(edit state: App, column: Column) {
  require state.phase is :playing
  claim state.game.chute == column and has_only_slid(state, old state)

  while state.game.chute != column {
    invariant has_only_slid(state, old state)
    decreases (state.game.chute - column).abs()

    state.act(if state.game.chute < column { :right } else { :left })
  }
}

fn wait_for_tip(edit state: App) {
  require can_go_on(state) and state.game.bricks.top_total() == state.game.cart.request()
  claim state.game.lives_lost == certain_misses(old state.game)
  claim state.game.deliveries.latest() is some(made)
    and made.cart.serial == old state.game.cart.serial
    and made.received == bound_for_tip(old state.game.bricks, 0)

  while state.game.cart.distance > depth {
    invariant is_same_turn(state, old state)
    invariant state.game.bricks.rows[0] == (old state).game.bricks.rows[0]
    decreases state.game.cart.distance

    state.beat()
  }

  state.beat()
  state.beat()
  state.beat()
  state.beat()
}

// The same cart is still being played, and no more lives are forfeit.
spec fn is_same_turn(now: App, before: App) -> Bool {
  now.phase is :playing
    and now.game.cart.serial == before.game.cart.serial
    and now.game.cart.order == before.game.cart.order
    and certain_misses(now.game) == certain_misses(before.game)
}

spec fn has_only_slid(now: App, before: App) -> Bool {
  is_same_turn(now, before)
    and now.game.cart == before.game.cart
    and now.game.bricks == before.game.bricks
    and identical(now.game.rain, before.game.rain)
}
