// One game: what it holds, what's always true of it, and the player's moves. Its beat is in
// beat.stet. It knows nothing of the screen or the clock.
must only panic explicitly

part beat, beat_rules

import random
import ./cart {
  Cart, coupling_distance, flag_distance, is_next_cart, is_one_beat_on, start_distance,
}
import ./dealer { Dealer }
import ./delivery { Deliveries, has_rolled_on, is_next_delivery }
import ./order { Order }
import ./pace
import ./rain { Rain, has_moved_up }
import ./tally { Tally }
import ./triangle { Column, Triangle, adds_up, bound_for_tip, depth, has_same_lower_bricks, width }

const hurried_beat = 60ms

// A cart that has passed the flag, and the total that's tumbling toward it.
pub data Loading { cart: Cart, load: Int }

pub type Game {
  pub readonly bricks: Triangle,
  pub readonly rain: Rain,
  pub readonly chute: Column,
  // The cart that the top row is for, which is the next to pass the flag.
  pub readonly cart: Cart,
  pub readonly loading: Loading? = none,
  pub readonly deliveries: Deliveries = Deliveries.new(),
  pub readonly tally: Tally = Tally.new(),
  pub readonly dealer: Dealer,
}
  claim flag_distance <= @cart.distance <= start_distance
  claim if @cart.place > 0 { @cart.distance < flag_distance + coupling_distance }
  // A train's carts are judged in their order, and none is left out.
  claim if @loading is some(ahead) {
    is_next_delivery(ahead.cart, @deliveries) and is_next_cart(@cart, ahead.cart)
  } else {
    is_next_delivery(@cart, @deliveries)
  }
  // A new arrival finds the rain fresh and the chute empty.
  claim if @cart.distance == start_distance { @rain.is_fresh and @rain.beats_left == 0 }
  // Until a number leaves, the preview is what the order was made from, and the top row is empty.
  claim if @rain.is_fresh {
    @cart.order.numbers == @rain.preview and @bricks.rows[0] == [0; width]
  }
  // Until then, too, the only beats that have passed are those that the first number has waited.
  claim if @rain.is_fresh and @cart.distance < start_distance {
    @rain.beats_left > 0
      and start_distance - @cart.distance == first_hold_beats + 1 - @rain.beats_left
  }
  // A load stays exactly as many rows from the tip as its cart is beats away.
  claim if @loading is some(ahead) {
    0 < ahead.cart.distance < flag_distance
      and bound_for_tip(@bricks, depth - ahead.cart.distance) == ahead.load
      and @cart.distance - ahead.cart.distance == if ahead.cart.is_last() { 20 } else { 6 }
  }
  // A hurried cart is bound to be filled, both before the flag and after it.
  claim if @cart.beats_saved is not none { bound_for_tip(@bricks, 0) == @cart.request() }
  claim if @loading is some(ahead) and ahead.cart.beats_saved is not none {
    ahead.load == ahead.cart.request()
  }

pub fn Game.new(seed: u64) -> Game {
  claim result.cart.distance == start_distance
    and result.tally.filled == 0
    and result.tally.lives_lost == 0
  claim result.loading is none and result.deliveries.made.is_empty()
  claim result.tally.score == 0 and result.cart.beats_saved is none
  claim result.dealer.arrivals == 1 and result.cart.order.requests.size == 1
  claim result.bricks.rows == [[0; width]; width]

  var rng = random.new(seed)
  rain = Rain.new(rng.next())
  var dealer = Dealer.new(rng)
  cart = Cart { serial: 0, order: dealer.deal(rain.preview, filled: 0) }
  Game { bricks: Triangle.new(), rain, chute: width / 2, cart, dealer }
}

pub fn Game.slide_to(edit self, column: Column) {
  claim identical(self, Game { ..old self, chute: column })

  @chute = column
}

// Drops the number in the chute, if there is one, into the brick below it. A hurried row takes no
// more drops, since there would be no time to mend it.
pub fn Game.drop_in(edit self) {
  claim identical(self, Game { ..old self, bricks: @bricks, rain: @rain })
  claim has_same_lower_bricks(@bricks, old @bricks)
  claim if @cart.beats_saved is none {
    has_emptied_chute(@rain, old @rain)
      and @rain.is_fresh == (old @rain.is_fresh and old @rain.beats_left == 0)
  } else {
    identical(self, old self)
  }

  claim every column in 0..width {
    @bricks.rows[0][column]
      == if column == @chute and old @rain.beats_left > 0 and @cart.beats_saved is none {
        (old @rain).preview[0]
      } else {
        (old @bricks).rows[0][column]
      }
  }

  if @cart.is_hurried() { return }
  if @rain.empty_chute() is some(number) { @bricks.place(@chute, number) }
}

pub fn Game.discard(edit self) {
  claim identical(self, Game { ..old self, rain: @rain })
  claim has_emptied_chute(@rain, old @rain)
  claim @rain.is_fresh == (old @rain.is_fresh and old @rain.beats_left == 0)

  _ = @rain.empty_chute()
}

// Empties the top brick under the chute. A hurried row takes no clears, since any would spoil it.
pub fn Game.clear(edit self) {
  // The chute, the preview, the carts and the score stay as they are.
  claim identical(self, Game { ..old self, bricks: @bricks })
  claim has_same_lower_bricks(@bricks, old @bricks)
  claim every column in 0..width {
    @bricks.rows[0][column]
      == if column == @chute and @cart.beats_saved is none {
        0
      } else {
        (old @bricks).rows[0][column]
      }
  }

  if not @cart.is_hurried() { @bricks.clear(@chute) }
}

// If the top row is exact, makes the beats race until this cart has passed the flag. None is
// skipped, so the sums and the carts stay in step.
pub fn Game.hurry(edit self) {
  claim identical(self, Game { ..old self, cart: @cart })
  claim @cart == Cart { ..old @cart, beats_saved: @cart.beats_saved }

  // Only an exact row can be hurried, and only its first hurry counts.
  claim if bound_for_tip(@bricks, 0) == @cart.request() {
    @cart.beats_saved == ((old @cart.beats_saved) else (@cart.distance - flag_distance))
  } else {
    identical(self, old self)
  }

  if @is_exact() and not @cart.is_hurried() { @cart.beats_saved = @cart.beats_to_flag() }
}

// The top row is worth what the next cart to pass the flag wants.
pub fn Game.is_exact(self) -> Bool { @bricks.top_total() == @cart.request() }

// The number in the chute is being held for the cart behind, and loses no dot on the next beat.
pub fn Game.is_holding(self) -> Bool {
  @rain.in_chute() is not none and not @cart.is_last() and @is_exact()
}

pub fn Game.beat_length(self) -> Duration {
  claim if @cart.beats_saved is none {
    result == pace.beat_length(@tally.filled)
  } else {
    result <= 60ms
  }

  // A hurry never slows the game down.
  claim result <= pace.beat_length(@tally.filled)

  usual = pace.beat_length(@tally.filled)
  if @cart.is_hurried() { min(hurried_beat, usual) } else { usual }
}

// A filled cart never makes a beat longer, even in a hurry or past the thousandth cart.
pub proof fn filling_never_slows_the_beat(before: Game, after: Game) {
  require before.tally.filled <= after.tally.filled
  require (before.cart.beats_saved is none) == (after.cart.beats_saved is none)

  claim after.beat_length() <= before.beat_length()
}

// The number that was in the chute has gone, if there was one, and the others are still in line.
spec fn has_emptied_chute(now: Rain, before: Rain) -> Bool {
  now.beats_left == 0
    and if before.beats_left > 0 {
      has_moved_up(now.preview, before.preview)
    } else {
      now.preview == before.preview
    }
}
