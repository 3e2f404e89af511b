// Deals a game's arrivals in turn. An arrival is a lone cart or a train.
must only panic explicitly

import random { Rng }
import ./order { Order }
import ./pace
import ./rain { Preview }

pub type Dealer {
  // How many have been dealt.
  pub readonly arrivals: Size = 0,
  rng: Rng,
}

pub fn Dealer.new(rng: Rng) -> Dealer { Dealer { rng } }

// Makes the next arrival's order from these numbers. It's harder the more carts have been filled.
pub fn Dealer.deal(edit self, numbers: Preview, filled: Size) -> Frozen<Order> {
  @arrivals += 1
  carts = pace.cart_count(@arrivals, filled)
  Frozen.of(Order.new(numbers, pace.drop_count(filled, carts), edit @rng, carts))
}
