// One game: the chute, the carts and the beat that moves everything. It knows nothing of the screen
// or the clock.
must only panic explicitly

import random
import ./cart {
  Cart, coupling_distance, flag_distance, is_next_cart, is_one_beat_on, start_distance,
}
import ./dealer { Dealer }
import ./delivery { Deliveries, has_rolled_on, is_next_delivery }
import ./order { Order }
import ./pace
import ./rain { Rain, has_moved_up }
import ./tally { Tally }
import ./triangle { Column, Triangle, adds_up, bound_for_tip, depth, has_same_lower_bricks, width }

// An arrival's first number waits longer in the chute, to leave time to think.
pub const first_hold_beats = 8
const hold_beats = 4

const hurried_beat = 60ms

// A cart that has passed the flag, and the total that's tumbling toward it.
pub data Loading { cart: Cart, load: Int }

pub type Game {
  pub readonly bricks: Triangle,
  pub readonly rain: Rain,
  pub readonly chute: Column,
  // The cart that the top row is for, which is the next to pass the flag.
  pub readonly cart: Cart,
  pub readonly loading: Loading? = none,
  pub readonly deliveries: Deliveries = Deliveries.new(),
  pub readonly tally: Tally = Tally.new(),
  pub readonly dealer: Dealer,
}
  claim flag_distance <= @cart.distance <= start_distance
  claim if @cart.place > 0 { @cart.distance < flag_distance + coupling_distance }
  // A train's carts are judged in their order, and none is left out.
  claim if @loading is some(ahead) {
    is_next_delivery(ahead.cart, @deliveries) and is_next_cart(@cart, ahead.cart)
  } else {
    is_next_delivery(@cart, @deliveries)
  }
  // A new arrival finds the rain fresh and the chute empty.
  claim if @cart.distance == start_distance { @rain.is_fresh and @rain.beats_left == 0 }
  // Until a number leaves, the preview is what the order was made from, and the top row is empty.
  claim if @rain.is_fresh {
    @cart.order.numbers == @rain.preview and @bricks.rows[0] == [0; width]
  }
  // Until then, too, the only beats that have passed are those that the first number has waited.
  claim if @rain.is_fresh and @cart.distance < start_distance {
    @rain.beats_left > 0
      and start_distance - @cart.distance == first_hold_beats + 1 - @rain.beats_left
  }
  // A load stays exactly as many rows from the tip as its cart is beats away.
  claim if @loading is some(ahead) {
    0 < ahead.cart.distance < flag_distance
      and bound_for_tip(@bricks, depth - ahead.cart.distance) == ahead.load
      and @cart.distance - ahead.cart.distance == if ahead.cart.is_last() { 20 } else { 6 }
  }
  // A hurried cart is bound to be filled, both before the flag and after it.
  claim if @cart.beats_saved is not none { bound_for_tip(@bricks, 0) == @cart.request() }
  claim if @loading is some(ahead) and ahead.cart.beats_saved is not none {
    ahead.load == ahead.cart.request()
  }

pub fn Game.new(seed: u64) -> Game {
  claim result.cart.distance == start_distance
    and result.tally.filled == 0
    and result.tally.lives_lost == 0
  claim result.loading is none and result.deliveries.made.is_empty()
  claim result.tally.score == 0 and result.cart.beats_saved is none
  claim result.dealer.arrivals == 1 and result.cart.order.requests.size == 1
  claim result.bricks.rows == [[0; width]; width]

  var rng = random.new(seed)
  rain = Rain.new(rng.next())
  var dealer = Dealer.new(rng)
  cart = Cart { serial: 0, order: dealer.deal(rain.preview, filled: 0) }
  Game { bricks: Triangle.new(), rain, chute: width / 2, cart, dealer }
}

pub fn Game.slide_to(edit self, column: Column) {
  claim identical(self, Game { ..old self, chute: column })

  @chute = column
}

// Drops the number in the chute, if there is one, into the brick below it. A hurried row takes no
// more drops, since there would be no time to mend it.
pub fn Game.drop_in(edit self) {
  claim identical(self, Game { ..old self, bricks: @bricks, rain: @rain })
  claim has_same_lower_bricks(@bricks, old @bricks)
  claim if @cart.beats_saved is none {
    has_emptied_chute(@rain, old @rain)
      and @rain.is_fresh == (old @rain.is_fresh and old @rain.beats_left == 0)
  } else {
    identical(self, old self)
  }

  claim every column in 0..width {
    @bricks.rows[0][column]
      == if column == @chute and old @rain.beats_left > 0 and @cart.beats_saved is none {
        (old @rain).preview[0]
      } else {
        (old @bricks).rows[0][column]
      }
  }

  if @cart.is_hurried() { return }
  if @rain.empty_chute() is some(number) { @bricks.place(@chute, number) }
}

pub fn Game.discard(edit self) {
  claim identical(self, Game { ..old self, rain: @rain })
  claim has_emptied_chute(@rain, old @rain)
  claim @rain.is_fresh == (old @rain.is_fresh and old @rain.beats_left == 0)

  _ = @rain.empty_chute()
}

// Empties the top brick under the chute. A hurried row takes no clears, since any would spoil it.
pub fn Game.clear(edit self) {
  // The chute, the preview, the carts and the score stay as they are.
  claim identical(self, Game { ..old self, bricks: @bricks })
  claim has_same_lower_bricks(@bricks, old @bricks)
  claim every column in 0..width {
    @bricks.rows[0][column]
      == if column == @chute and @cart.beats_saved is none {
        0
      } else {
        (old @bricks).rows[0][column]
      }
  }

  if not @cart.is_hurried() { @bricks.clear(@chute) }
}

// If the top row is exact, makes the beats race until this cart has passed the flag. None is
// skipped, so the sums and the carts stay in step.
pub fn Game.hurry(edit self) {
  claim identical(self, Game { ..old self, cart: @cart })
  claim @cart == Cart { ..old @cart, beats_saved: @cart.beats_saved }

  // Only an exact row can be hurried, and only its first hurry counts.
  claim if bound_for_tip(@bricks, 0) == @cart.request() {
    @cart.beats_saved == ((old @cart.beats_saved) else (@cart.distance - flag_distance))
  } else {
    identical(self, old self)
  }

  if @is_exact() and not @cart.is_hurried() { @cart.beats_saved = @cart.beats_to_flag() }
}

// The top row is worth what the next cart to pass the flag wants.
pub fn Game.is_exact(self) -> Bool { @bricks.top_total() == @cart.request() }

// The number in the chute is being held for the cart behind, and loses no dot on the next beat.
pub fn Game.is_holding(self) -> Bool {
  @rain.in_chute() is not none and not @cart.is_last() and @is_exact()
}

pub fn Game.beat_length(self) -> Duration {
  claim if @cart.beats_saved is none {
    result == pace.beat_length(@tally.filled)
  } else {
    result <= 60ms
  }

  // A hurry never slows the game down.
  claim result <= pace.beat_length(@tally.filled)

  usual = pace.beat_length(@tally.filled)
  if @cart.is_hurried() { min(hurried_beat, usual) } else { usual }
}

// A filled cart never makes a beat longer, even in a hurry or past the thousandth cart.
pub proof fn filling_never_slows_the_beat(before: Game, after: Game) {
  require before.tally.filled <= after.tally.filled
  require (before.cart.beats_saved is none) == (after.cart.beats_saved is none)

  claim after.beat_length() <= before.beat_length()
}

pub fn Game.beat(edit self) {
  claim adds_up(@bricks, old @bricks)

  // Only the player moves the chute.
  claim @chute == old @chute

  // A number stays in the chute for its whole turn, unless it's swept away with the top row.
  claim @rain.beats_left == beats_left_after_beat(old self)

  // No number leaves the preview without a turn in the chute.
  claim if @rain.beats_left == 0 {
    has_emptied_chute(@rain, old @rain)
  } else {
    @rain.preview == (old @rain).preview
  }

  // A new arrival makes the rain fresh, and a spill ends that.
  claim @rain.is_fresh
    == (@cart.distance == start_distance or (old @rain.is_fresh and old @rain.beats_left != 1))

  // A cart's load is the top row as it stands when that cart passes the flag.
  claim if old @cart.distance > flag_distance {
    is_one_beat_on(@cart, old @cart)
  } else {
    @cart.serial == old @cart.serial + 1
      and @cart.beats_saved is none
      and @loading is some(ahead)
      and is_one_beat_on(ahead.cart, old @cart)
      and ahead.load == bound_for_tip(old @bricks, 0)
  }

  // The top row and the requests stay until the last cart passes, and then the next arrival
  // appears.
  claim if old @cart.distance > flag_distance or not (old @cart).is_last() {
    @bricks.rows[0] == (old @bricks).rows[0]
      and @cart.order == (old @cart).order
      and @dealer.arrivals == old @dealer.arrivals
      and @cart.place == old @cart.place + if old @cart.distance > flag_distance { 0 } else { 1 }
  } else {
    @cart.distance == start_distance
      and @cart.place == 0
      and @dealer.arrivals == old @dealer.arrivals + 1
      and is_due(@cart.order, @dealer.arrivals, @tally.filled)
  }

  claim if old @loading is some(before) and before.cart.distance > 1 {
    @loading is some(ahead)
      and is_one_beat_on(ahead.cart, before.cart)
      and ahead.load == before.load
  }

  // A cart is judged once, when it's under the tip, and by nothing but its load.
  claim if old @loading is some(ahead) and ahead.cart.distance == 1 {
    @loading is none
      and @deliveries.latest() is some(made)
      and is_one_beat_on(made.cart, ahead.cart)
      and has_rolled_on(@deliveries, old @deliveries, ahead.cart.place)
      and made.received == ahead.load
      and made.received == @bricks.rows[depth][0]
      and @tally.filled
        == old @tally.filled + (if ahead.load == ahead.cart.request() { 1 } else { 0 })
      and @tally.lives_lost == old @tally.lives_lost + (if made.costs_life() { 1 } else { 0 })
  } else {
    @tally.filled == old @tally.filled
      and @tally.lives_lost == old @tally.lives_lost
      and @deliveries.made.size == (old @deliveries).made.size
      and has_rolled_on(@deliveries, old @deliveries, @deliveries.made.size)
  }

  // A hurried cart never costs a life.
  claim if @tally.lives_lost > old @tally.lives_lost {
    @deliveries.latest() is some(made) and made.cart.beats_saved is none
  }

  // Only a filled cart scores.
  claim if @tally.filled > old @tally.filled {
    @deliveries.latest() is some(made)
      and @tally.score == old @tally.score + made.cart.points() + made.train_bonus()
  } else {
    @tally.score == old @tally.score
  }

  is_holding = @is_holding()
  @bricks.beat()
  if @cart.distance == flag_distance and @cart.is_last() {
    // The chute is cleared for the next arrival, whose order is made from what's left.
    _ = @rain.empty_chute()
  } else if not is_holding {
    @rain.beat(if @cart.distance == start_distance { first_hold_beats } else { hold_beats })
  }

  @cart.distance -= 1
  if edit @loading is some(ahead) { ahead.cart.distance -= 1 }
  @deliveries.roll_on()

  if @loading is some(ahead) and ahead.cart.distance == 0 {
    @tally.add(@deliveries.add(ahead.cart, @bricks.tip()))
    @loading = none
  }

  if @cart.distance < flag_distance {
    @loading = Loading { cart: @cart, load: @bricks.top_total() }
    if @cart.behind() is some(next) {
      @cart = next
    } else {
      @bricks.sweep_top()
      @rain.mark_fresh()
      order = @dealer.deal(@rain.preview, @tally.filled)
      @cart = Cart { serial: @cart.next_serial(), order }
    }
  }
}

// The order has the carts and the drops that are due. Its count of carts comes from README.md.
spec fn is_due(order: Order, arrival: Int, filled: Size) -> Bool {
  is_train = arrival >= 4 and (arrival - 4) % 3 == 0
  carts = if not is_train { 1 } else if filled < 12 { 2 } else { 3 }
  order.requests.size == carts
    and order.plan.count(move => move is :drop(_)) == pace.drop_count(filled, carts) + carts - 1
}

// The number that was in the chute has gone, if there was one, and the others are still in line.
spec fn has_emptied_chute(now: Rain, before: Rain) -> Bool {
  now.beats_left == 0
    and if before.beats_left > 0 {
      has_moved_up(now.preview, before.preview)
    } else {
      now.preview == before.preview
    }
}

// The waits come from NOTES.md and not from the constants, so that a slip there is noticed.
spec fn beats_left_after_beat(before: Game) -> Int {
  is_coupled = before.cart.place + 1 < before.cart.order.requests.size
  if before.cart.distance == flag_distance and not is_coupled { return 0 }

  is_held = is_coupled and bound_for_tip(before.bricks, 0) == before.cart.request()
  if before.rain.beats_left > 0 {
    return before.rain.beats_left - if is_held { 0 } else { 1 }
  }

  if before.cart.distance == start_distance { 8 } else { 4 }
}
