// The proof that no cart asks the impossible. It plays a cart's plan with the calls that the keys
// make, from any state in which a cart can appear. The program never runs it.
import ./game { Game, start_distance }
import ./order { brick_after }
import ./rain { preview_size }
import ./triangle { bound_for_tip, depth, width }

pub fn plan_fills_cart(edit state: Game) -> Bool {
  require state.cart.distance == start_distance
  claim result

  cart = state.cart
  play_plan(edit state)
  wait_for_tip(edit state)
  state.delivery is some(made)
    and made.cart.serial == cart.serial
    and made.received == cart.order.request
}

// Plays one number on each beat.
fn play_plan(edit state: Game) {
  require state.cart.distance == start_distance
  claim state.cart.serial == old state.cart.serial and state.cart.order == old state.cart.order
  claim bound_for_tip(state.bricks, 0) == state.cart.order.request

  cart = state.cart
  for place, move in cart.order.plan {
    invariant state.cart.distance == start_distance - place and state.rain.beats_left == 0
    invariant every later in place..preview_size {
      state.rain.preview[later - place] == cart.order.numbers[later]
    }

    invariant every column in 0..width {
      state.bricks.rows[0][column]
        == brick_after(cart.order.plan, cart.order.numbers, place, column)
    }

    state.beat()
    match move {
      :drop(column) => {
        state.slide_to(column)
        state.drop_in()
      }
      :discard => state.discard()
    }
  }
}

fn wait_for_tip(edit state: Game) {
  claim state.delivery is some(made)
    and made.cart.serial == old state.cart.serial
    and made.received == bound_for_tip(old state.bricks, 0)

  while state.cart.distance > depth { state.beat() }

  state.beat()
  state.beat()
  state.beat()
  state.beat()
}
