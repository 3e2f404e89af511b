// The proofs that no cart or train asks the impossible, and that the hint can be followed. They
// play a way with nothing but the player's actions and the beat. The program never runs them.
import ./app { App, lives }
import ./cart { Cart, flag_distance, start_distance }
import ./game { Game }
import ./order { fills }
import ./rain { preview_size }
import ./shortest { shortest_way }
import ./triangle { Column, bound_for_tip }
import ./way { Progress, Way, fills_from, progress_after }

pub fn plan_fills_every_cart(edit state: App) {
  require can_go_on(state) and state.game.cart.distance == start_distance
  claim has_filled_arrival(state.game, old state.game)
  claim terminates

  way = state.game.cart.order.plan
  play_way(edit state, way)
  wait_for_tip(edit state)
}

// However long the hint has been showing, there's still time to fill every cart in that many drops.
pub fn hint_fills_every_cart(edit state: App) {
  require can_go_on(state) and state.game.rain.is_fresh
  claim has_filled_arrival(state.game, old state.game)

  way = shortest_way(state.game.cart.order)
  play_way(edit state, way)
  wait_for_tip(edit state)
}

// Each cart of the arrival has got its request, and only the cart ahead can have cost a life.
spec fn has_filled_arrival(now: Game, before: Game) -> Bool {
  requests = before.cart.order.requests
  now.tally.lives_lost == certain_losses(before)
    and now.deliveries.made.size == requests.size
    and every place, made in now.deliveries.made {
      made.cart.serial == before.cart.serial + place and made.received == requests[place]
    }
}

// The cart ahead isn't about to end the game.
fn can_go_on(state: App) -> Bool {
  state.phase is :playing and certain_losses(state.game) < lives
}

// This includes the life that a cart will cost if it has passed the flag with the wrong load.
fn certain_losses(state: Game) -> Int {
  is_lost = state.loading is some(ahead)
    and ahead.load != ahead.cart.request()
    and (ahead.cart.place == 0 or state.deliveries.are_all_exact())
  state.tally.lives_lost + if is_lost { 1 } else { 0 }
}

// Plays one number on each beat, and takes no time over a clear. It stops when the row is exact for
// the last cart.
fn play_way(edit state: App, way: Way) {
  proved require can_go_on(state) and state.game.rain.is_fresh
  proved require fills(way, state.game.cart.order)
  claim is_on_course(state, old state) and state.game.cart.is_last()
  claim bound_for_tip(state.game.bricks, 0) == state.game.cart.request()

  spec wanted = state.game.cart.order
  spec var at = Progress { numbers: wanted.numbers }
  for taken, step in way {
    invariant is_on_course(state, old state) and state.game.cart.beats_saved is none
    invariant at.numbers == wanted.numbers and fills_from(way[taken..], wanted.requests, at)
    invariant state.game.cart.place == at.filled and state.game.bricks.rows[0] == at.top
    invariant state.game.cart.distance >= flag_distance + preview_size - at.used
    invariant every later in at.used..preview_size {
      state.game.rain.preview[later - at.used] == wanted.numbers[later]
    }

    spec at = progress_after(step, at)
    if step is :drop(_) | :discard and state.game.rain.in_chute() is none {
      beat_on_course(edit state)
    }

    match step {
      :drop(column) => {
        slide_to(edit state, column)
        state.act(:drop_in)
      }
      :discard => state.act(:discard)
      :clear(column) => {
        slide_to(edit state, column)
        state.act(:clear)
      }
      :wait_for_flag => {
        if state.game.cart.is_last() { return }
        wait_for_flag(edit state)
        beat_on_course(edit state)
      }
    }
  }
}

fn slide_to(edit state: App, column: Column) {
  require state.phase is :playing
  claim state.game.chute == column and has_only_slid(state, old state)

  while state.game.chute != column {
    invariant has_only_slid(state, old state)
    decreases (state.game.chute - column).abs()

    state.act(if state.game.chute < column { :right } else { :left })
  }
}

// A beat that neither sweeps the row, nor lets a cart pass the flag with the wrong load.
fn beat_on_course(edit state: App) {
  proved require is_on_course(state, state)
  proved require state.game.cart.distance > flag_distance or is_exact_and_coupled(state.game)
  claim is_on_course(state, old state)
  claim state.game.bricks.rows[0] == (old state).game.bricks.rows[0]
  claim if old state.game.cart.distance > flag_distance {
    state.game.cart == Cart { ..old state.game.cart, distance: state.game.cart.distance }
      and state.game.cart.distance == old state.game.cart.distance - 1
  } else {
    state.game.cart.place == old state.game.cart.place + 1
      and state.game.cart.distance == flag_distance + 5
      and state.game.cart.beats_saved is none
  }

  // No number is lost, whether it's falling into the chute or being held there.
  claim if old state.game.rain.beats_left == 0 or is_exact_and_coupled(old state.game) {
    state.game.rain.beats_left > 0 and state.game.rain.preview == (old state).game.rain.preview
  }

  state.beat()
}

// Waits until the cart is at the flag.
fn wait_for_flag(edit state: App) {
  proved require is_on_course(state, state)
  claim is_waiting(state, old state) and state.game.cart.distance == flag_distance

  while state.game.cart.distance > flag_distance {
    decreases state.game.cart.distance

    beat_on_course(edit state)
  }
}

fn wait_for_tip(edit state: App) {
  proved require is_on_course(state, state) and state.game.cart.is_last()
  proved require bound_for_tip(state.game.bricks, 0) == state.game.cart.request()
  claim state.game.tally.lives_lost == certain_losses(old state.game)
  claim state.game.deliveries.are_all_exact()
  claim state.game.deliveries.latest() is some(made)
    and made.cart.serial == old state.game.cart.serial
    and made.cart.place == old state.game.cart.place
    and made.cart.order == (old state).game.cart.order

  wait_for_flag(edit state)
  state.beat()
  state.beat()
  state.beat()
  state.beat()
}

spec fn is_exact_and_coupled(state: Game) -> Bool {
  bound_for_tip(state.bricks, 0) == state.cart.request() and not state.cart.is_last()
}

// The same arrival is still being played, none of its carts has got a wrong load, and no more lives
// are forfeit.
spec fn is_on_course(now: App, before: App) -> Bool {
  can_go_on(now)
    and now.game.cart.serial - now.game.cart.place
      == before.game.cart.serial - before.game.cart.place
    and now.game.cart.order == before.game.cart.order
    and certain_losses(now.game) == certain_losses(before.game)
    and has_no_miss_ahead(now.game)
}

spec fn has_no_miss_ahead(state: Game) -> Bool {
  if state.cart.place == 0 { return true }
  ahead = state.loading else return state.deliveries.are_all_exact()
  ahead.load == ahead.cart.request() and (ahead.cart.place == 0 or state.deliveries.are_all_exact())
}

spec fn is_waiting(now: App, before: App) -> Bool {
  is_on_course(now, before)
    and now.game.cart.place == before.game.cart.place
    and now.game.bricks.rows[0] == before.game.bricks.rows[0]
    and if is_exact_and_coupled(before.game) { now.game.rain.preview == before.game.rain.preview }
}

spec fn has_only_slid(now: App, before: App) -> Bool {
  now.phase is :playing
    and now.game.cart == before.game.cart
    and now.game.loading == before.game.loading
    and now.game.deliveries == before.game.deliveries
    and now.game.tally.lives_lost == before.game.tally.lives_lost
    and now.game.bricks == before.game.bricks
    and identical(now.game.rain, before.game.rain)
}
