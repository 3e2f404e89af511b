import ./cart { Cart, is_next_cart, is_one_beat_on }

// How the carts of one arrival are judged: which miss costs a life, and when a train pays its
// bonus.
must only panic explicitly

const bonus_per_cart = 10

// A cart that has been under the tip, and what it got there.
pub data Delivery {
  cart: Cart,
  received: Int,
  // A cart ahead of it in its train was missed.
  follows_miss: Bool = false,
}

pub fn Delivery.is_exact(self) -> Bool { @received == @cart.request() }

pub fn Delivery.costs_life(self) -> Bool { not @is_exact() and not @follows_miss }

// What a whole train pays with its last cart, on top of that cart's points.
pub fn Delivery.train_bonus(self) -> Int {
  carts = @cart.order.requests.size
  is_whole_train = carts > 1 and @cart.is_last() and @is_exact() and not @follows_miss
  if is_whole_train { bonus_per_cart * carts } else { 0 }
}

// Every delivery so far of the latest arrival to reach the tip. Earlier arrivals are out of sight.
pub type Deliveries { pub readonly made: List<Delivery> = [] }
  claim every place, one in @made {
    one.cart.place == place
      and one.cart.serial == @made[0].cart.serial + place
      and one.cart.order == @made[0].cart.order
  }
  claim every place, one in @made {
    one.follows_miss == any ahead in 0..place { not @made[ahead].is_exact() }
  }

pub fn Deliveries.new() -> Deliveries { Deliveries {} }

pub fn Deliveries.latest(self) -> Delivery? { @made.last() }

pub fn Deliveries.are_all_exact(self) -> Bool { @made.all(one => one.is_exact()) }

pub fn Deliveries.roll_on(edit self) {
  claim @made.size == (old @made).size and has_rolled_on(self, old self, @made.size)

  for edit one in @made { one.cart.distance -= 1 }
}

pub fn Deliveries.add(edit self, cart: Cart, received: Int) -> Delivery {
  proved require is_next_delivery(cart, self)
  claim result.cart == cart and result.received == received
  claim @made == (old @made)[..cart.place] + [result]

  if cart.place == 0 { @made.clear() }
  one = Delivery { cart, received, follows_miss: not @made.all(ahead => ahead.is_exact()) }
  @made.push(one)
  one
}

// A train costs a life if any of its carts is missed, and never more than one.
pub proof fn one_life_at_most(judged: Deliveries) {
  claim judged.made.count(one => one.costs_life()) == if judged.are_all_exact() { 0 } else { 1 }
}

// A bonus is paid just when every cart of a train is filled, and then once, with the last.
pub proof fn only_a_whole_train_pays(judged: Deliveries) {
  claim every place, one in judged.made {
    carts = one.cart.order.requests.size
    is_whole = carts > 1 and judged.made.size == carts and judged.are_all_exact()
    one.train_bonus() == if is_whole and place == carts - 1 { 10 * carts } else { 0 }
  }
}

pub spec fn is_next_delivery(cart: Cart, deliveries: Deliveries) -> Bool {
  made = deliveries.latest() else return cart.place == 0
  is_next_cart(cart, made.cart)
}

// The first `count` carts have each rolled on, with what they got.
pub spec fn has_rolled_on(now: Deliveries, before: Deliveries, count: Int) -> Bool {
  count <= now.made.size and count <= before.made.size and every place in 0..count {
    is_one_beat_on(now.made[place].cart, before.made[place].cart)
      and now.made[place].received == before.made[place].received
      and now.made[place].follows_miss == before.made[place].follows_miss
  }
}
