// How the carts of one arrival are judged: which miss costs a life, and when a train pays its
// bonus.
must only panic explicitly

import ./game { Cart }

const bonus_per_cart = 10

// A cart that has been under the tip, and what it got there.
pub data Delivery {
  cart: Cart,
  received: Int,
  // A cart ahead of it in its train was missed.
  follows_miss: Bool = false,
}

pub fn Delivery.is_exact(self) -> Bool { @received == @cart.request() }

pub fn Delivery.costs_life(self) -> Bool { not @is_exact() and not @follows_miss }

// What a whole train pays with its last cart, on top of that cart's points.
pub fn Delivery.train_bonus(self) -> Int {
  carts = @cart.order.requests.size
  is_whole_train = carts > 1 and @cart.is_last() and @is_exact() and not @follows_miss
  if is_whole_train { bonus_per_cart * carts } else { 0 }
}

// Every delivery so far of the latest arrival to reach the tip. Earlier arrivals are out of sight.
pub type Deliveries { pub readonly made: List<Delivery> = [] }
  claim every place, one in @made {
    one.cart.place == place
      and one.follows_miss == not @made[..place].all(ahead => ahead.is_exact())
  }

pub fn Deliveries.new() -> Deliveries { Deliveries {} }

pub fn Deliveries.latest(self) -> Delivery? { @made.last() }

pub fn Deliveries.roll_on(edit self) {
  for edit one in @made { one.cart.distance -= 1 }
}

pub fn Deliveries.add(edit self, cart: Cart, received: Int) -> Delivery {
  proved require cart.place == 0 or cart.place == @made.size
  claim result.cart == cart and result.received == received
  claim @made == (old @made)[..cart.place] + [result]

  if cart.place == 0 { @made.clear() }
  one = Delivery { cart, received, follows_miss: not @made.all(ahead => ahead.is_exact()) }
  @made.push(one)
  one
}
