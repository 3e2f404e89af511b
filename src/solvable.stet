// The proofs that no cart or train asks the impossible, and that the hint can be followed. They
// play a way with nothing but the player's actions and the beat. The program never runs them.
import ./app { App, lives }
import ./cart { Cart, flag_distance, start_distance }
import ./game { Game }
import ./order { fills }
import ./rain { preview_size }
import ./shortest { shortest_way }
import ./triangle { Column, bound_for_tip }
import ./way { Progress, Way, fills_from, progress_after }

pub fn plan_fills_every_cart(edit app: App) {
  require can_go_on(app) and app.game.cart.distance == start_distance
  claim has_filled_arrival(app.game, old app.game)
  claim terminates

  way = copy app.game.cart.order.plan
  play_way(edit app, way)
  wait_for_tip(edit app)
}

// However long the hint has been showing, there's still time to fill every cart in that many drops.
pub fn hint_fills_every_cart(edit app: App) {
  require can_go_on(app) and app.game.rain.is_fresh
  claim has_filled_arrival(app.game, old app.game)

  way = shortest_way(app.game.cart.order)
  play_way(edit app, way)
  wait_for_tip(edit app)
}

// Each cart of the arrival has got its request, and only the cart ahead can have cost a life.
spec fn has_filled_arrival(now: Game, before: Game) -> Bool {
  requests = before.cart.order.requests
  now.tally.lives_lost == certain_losses(before)
    and now.deliveries.made.size == requests.size
    and every place, made in now.deliveries.made {
      made.cart.serial == before.cart.serial + place and made.received == requests[place]
    }
}

// The cart ahead isn't about to end the game.
fn can_go_on(app: App) -> Bool { app.phase is :playing and certain_losses(app.game) < lives }

// This includes the life that a cart will cost if it has passed the flag with the wrong load.
fn certain_losses(game: Game) -> Int {
  is_lost = game.loading is some(ahead)
    and ahead.load != ahead.cart.request()
    and (ahead.cart.place == 0 or game.deliveries.are_all_exact())
  game.tally.lives_lost + if is_lost { 1 } else { 0 }
}

// Plays one number on each beat, and takes no time over a clear. It stops when the row is exact for
// the last cart.
fn play_way(edit app: App, way: Way) {
  proved require can_go_on(app) and app.game.rain.is_fresh
  proved require fills(way, app.game.cart.order)
  claim is_on_course(app, old app) and app.game.cart.is_last()
  claim bound_for_tip(app.game.bricks, 0) == app.game.cart.request()

  spec wanted = app.game.cart.order
  spec var at = Progress { numbers: wanted.numbers }
  for taken, step in way {
    invariant is_on_course(app, old app) and app.game.cart.beats_saved is none
    invariant at.numbers == wanted.numbers and fills_from(way[taken..], wanted.requests, at)
    invariant app.game.cart.place == at.filled and app.game.bricks.rows[0] == at.top
    invariant app.game.cart.distance >= flag_distance + preview_size - at.used
    invariant every later in at.used..preview_size {
      app.game.rain.preview[later - at.used] == wanted.numbers[later]
    }

    spec at = progress_after(step, at)
    if step is :drop(_) | :discard and app.game.rain.in_chute() is none { beat_on_course(edit app) }

    match step {
      :drop(column) => {
        slide_to(edit app, column)
        app.act(:drop_in)
      }
      :discard => app.act(:discard)
      :clear(column) => {
        slide_to(edit app, column)
        app.act(:clear)
      }
      :wait_for_flag => {
        if app.game.cart.is_last() { return }
        wait_for_flag(edit app)
        beat_on_course(edit app)
      }
    }
  }
}

fn slide_to(edit app: App, column: Column) {
  require app.phase is :playing
  claim app.game.chute == column and has_only_slid(app, old app)

  while app.game.chute != column {
    invariant has_only_slid(app, old app)
    decreases (app.game.chute - column).abs()

    app.act(if app.game.chute < column { :right } else { :left })
  }
}

// A beat that neither sweeps the row, nor lets a cart pass the flag with the wrong load.
fn beat_on_course(edit app: App) {
  proved require is_on_course(app, app)
  proved require app.game.cart.distance > flag_distance or is_exact_and_coupled(app.game)
  claim is_on_course(app, old app)
  claim app.game.bricks.rows[0] == (old app).game.bricks.rows[0]
  claim if old app.game.cart.distance > flag_distance {
    app.game.cart == Cart { ..old app.game.cart, distance: app.game.cart.distance }
      and app.game.cart.distance == old app.game.cart.distance - 1
  } else {
    app.game.cart.place == old app.game.cart.place + 1
      and app.game.cart.distance == flag_distance + 5
      and app.game.cart.beats_saved is none
  }

  // No number is lost, whether it's falling into the chute or being held there.
  claim if old app.game.rain.beats_left == 0 or is_exact_and_coupled(old app.game) {
    app.game.rain.beats_left > 0 and app.game.rain.preview == (old app).game.rain.preview
  }

  app.beat()
}

// Waits until the cart is at the flag.
fn wait_for_flag(edit app: App) {
  proved require is_on_course(app, app)
  claim is_waiting(app, old app) and app.game.cart.distance == flag_distance

  while app.game.cart.distance > flag_distance {
    decreases app.game.cart.distance

    beat_on_course(edit app)
  }
}

fn wait_for_tip(edit app: App) {
  proved require is_on_course(app, app) and app.game.cart.is_last()
  proved require bound_for_tip(app.game.bricks, 0) == app.game.cart.request()
  claim app.game.tally.lives_lost == certain_losses(old app.game)
  claim app.game.deliveries.are_all_exact()
  claim app.game.deliveries.latest() is some(made)
    and made.cart.serial == old app.game.cart.serial
    and made.cart.place == old app.game.cart.place
    and made.cart.order == (old app).game.cart.order

  wait_for_flag(edit app)
  app.beat()
  app.beat()
  app.beat()
  app.beat()
}

spec fn is_exact_and_coupled(game: Game) -> Bool {
  bound_for_tip(game.bricks, 0) == game.cart.request() and not game.cart.is_last()
}

// The same arrival is still being played, none of its carts has got a wrong load, and no more lives
// are forfeit.
spec fn is_on_course(now: App, before: App) -> Bool {
  can_go_on(now)
    and now.game.cart.serial - now.game.cart.place
      == before.game.cart.serial - before.game.cart.place
    and now.game.cart.order == before.game.cart.order
    and certain_losses(now.game) == certain_losses(before.game)
    and has_no_miss_ahead(now.game)
}

spec fn has_no_miss_ahead(game: Game) -> Bool {
  if game.cart.place == 0 { return true }
  ahead = game.loading else return game.deliveries.are_all_exact()
  ahead.load == ahead.cart.request() and (ahead.cart.place == 0 or game.deliveries.are_all_exact())
}

spec fn is_waiting(now: App, before: App) -> Bool {
  is_on_course(now, before)
    and now.game.cart.place == before.game.cart.place
    and now.game.bricks.rows[0] == before.game.bricks.rows[0]
    and if is_exact_and_coupled(before.game) { now.game.rain.preview == before.game.rain.preview }
}

spec fn has_only_slid(now: App, before: App) -> Bool {
  now.phase is :playing
    and now.game.cart == before.game.cart
    and now.game.loading == before.game.loading
    and now.game.deliveries == before.game.deliveries
    and now.game.tally.lives_lost == before.game.tally.lives_lost
    and now.game.bricks == before.game.bricks
    and identical(now.game.rain, before.game.rain)
}
