// What Game.beat is proved to do, in terms of the game before a beat and after it.
part of game

spec fn has_moved_rain(now: Game, before: Game) -> Bool {
  // A number stays in the chute for its whole turn, unless it's swept away with the top row.
  has_its_turn = now.rain.beats_left == beats_left_after_beat(before)

  // No number leaves the preview without a turn in the chute.
  has_kept_order = if now.rain.beats_left == 0 {
    has_emptied_chute(now.rain, before.rain)
  } else {
    now.rain.preview == before.rain.preview
  }

  // A new arrival makes the rain fresh, and a spill ends that.
  is_fresh =
    now.cart.distance == start_distance or (before.rain.is_fresh and before.rain.beats_left != 1)
  has_its_turn and has_kept_order and now.rain.is_fresh == is_fresh
}

// A cart's load is the top row as it stands when that cart passes the flag, and stays with it.
spec fn has_moved_carts(now: Game, before: Game) -> Bool {
  has_moved_next = if before.cart.distance > flag_distance {
    is_one_beat_on(now.cart, before.cart)
  } else {
    now.cart.serial == before.cart.serial + 1
      and now.cart.beats_saved is none
      and now.loading is some(ahead)
      and is_one_beat_on(ahead.cart, before.cart)
      and ahead.load == bound_for_tip(before.bricks, 0)
  }

  has_moved_next
    and if before.loading is some(was) and was.cart.distance > 1 {
      now.loading is some(ahead) and is_one_beat_on(ahead.cart, was.cart) and ahead.load == was.load
    }
}

// The top row and the requests stay until the last cart passes, and then the next arrival appears.
spec fn has_dealt_when_due(now: Game, before: Game) -> Bool {
  has_passed_flag = before.cart.distance <= flag_distance
  if has_passed_flag and before.cart.is_last() {
    now.cart.distance == start_distance
      and now.cart.place == 0
      and now.dealer.arrivals == before.dealer.arrivals + 1
      and is_due(now.cart.order, now.dealer.arrivals, now.tally.filled)
  } else {
    now.bricks.rows[0] == before.bricks.rows[0]
      and now.cart.order == before.cart.order
      and now.dealer.arrivals == before.dealer.arrivals
      and now.cart.place == before.cart.place + if has_passed_flag { 1 } else { 0 }
  }
}

// A cart is judged once, when it's under the tip, and by nothing but its load.
spec fn has_judged_by_load(now: Game, before: Game) -> Bool {
  if before.loading is some(ahead) and ahead.cart.distance == 1 {
    now.loading is none
      and now.deliveries.latest() is some(made)
      and is_one_beat_on(made.cart, ahead.cart)
      and has_rolled_on(now.deliveries, before.deliveries, ahead.cart.place)
      and made.received == ahead.load
      and made.received == now.bricks.rows[depth][0]
      and now.tally.filled
        == before.tally.filled + (if ahead.load == ahead.cart.request() { 1 } else { 0 })
      and now.tally.lives_lost == before.tally.lives_lost + (if made.costs_life() { 1 } else { 0 })
  } else {
    now.tally.filled == before.tally.filled
      and now.tally.lives_lost == before.tally.lives_lost
      and now.deliveries.made.size == before.deliveries.made.size
      and has_rolled_on(now.deliveries, before.deliveries, now.deliveries.made.size)
  }
}

// A hurried cart never costs a life, and only a filled cart scores.
spec fn has_tallied_fairly(now: Game, before: Game) -> Bool {
  has_spared_hurry = if now.tally.lives_lost > before.tally.lives_lost {
    now.deliveries.latest() is some(made) and made.cart.beats_saved is none
  }

  has_spared_hurry
    and if now.tally.filled > before.tally.filled {
      now.deliveries.latest() is some(made)
        and now.tally.score == before.tally.score + made.cart.points() + made.train_bonus()
    } else {
      now.tally.score == before.tally.score
    }
}

// The order has the carts and the drops that are due. Its count of carts comes from README.md.
spec fn is_due(order: Order, arrival: Int, filled: Size) -> Bool {
  is_train = arrival >= 4 and (arrival - 4) % 3 == 0
  carts = if not is_train { 1 } else if filled < 12 { 2 } else { 3 }
  order.requests.size == carts
    and order.plan.count(step => step is :drop(_)) == pace.drop_count(filled, carts) + carts - 1
}

// The waits come from NOTES.md and not from the constants, so that a slip there is noticed.
spec fn beats_left_after_beat(before: Game) -> Int {
  is_coupled = before.cart.place + 1 < before.cart.order.requests.size
  if before.cart.distance == flag_distance and not is_coupled { return 0 }

  is_held = is_coupled and bound_for_tip(before.bricks, 0) == before.cart.request()
  if before.rain.beats_left > 0 {
    return before.rain.beats_left - if is_held { 0 } else { 1 }
  }

  if before.cart.distance == start_distance { 8 } else { 4 }
}
