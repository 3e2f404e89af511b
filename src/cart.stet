// A cart on the track: what it asks for, how far away it is, and which cart comes after it.
must only panic explicitly

import ./order { Order }
import ./triangle { depth }

// A cart's distance is the number of beats until it's under the tip.
pub const start_distance = 23

// The flag marks the last moment at which a number can still reach the tip in time.
pub const flag_distance = depth

pub const max_beats_to_flag = start_distance - flag_distance

// An arrival is a lone cart or a train. Its first cart has 20 beats until it passes the flag.
expect max_beats_to_flag + 1 == 20

// How far each cart of a train is behind the one ahead.
pub const coupling_distance = 6

const points_per_cart = 10

pub type BeatsSaved = Int where 0 <= it <= max_beats_to_flag

pub data Cart {
  // How many carts came before this one.
  serial: Size,
  // The carts of a train share it, so that a cart is cheap to copy.
  order: Frozen<Order>,
  // How many carts of its train are ahead of it.
  place: Size = 0,
  distance: Int = start_distance,
  // How far it was from the flag when the player hurried it, if they did.
  beats_saved: BeatsSaved? = none,
} where place < order.requests.size and distance <= start_distance + coupling_distance * place

pub fn Cart.request(self) -> Int { @order.requests[@place] }

pub fn Cart.is_last(self) -> Bool { @place == @order.requests.size - 1 }

pub fn Cart.is_hurried(self) -> Bool { @beats_saved is not none }

// This is 0 on the last beat on which the top row is this cart's.
pub fn Cart.beats_to_flag(self) -> Int {
  proved require @distance >= flag_distance

  @distance - flag_distance
}

// What the cart scores if it's filled.
pub fn Cart.points(self) -> Int {
  claim result == 10 + (@beats_saved else 0)

  points_per_cart + (@beats_saved else 0)
}

// The cart that's coupled behind this one, as it is until this one has passed the flag.
pub fn Cart.behind(self) -> Cart? {
  if @is_last() { return none }

  distance = @distance + coupling_distance
  Cart { serial: @next_serial(), order: @order, place: @place + 1, distance }
}

// Nothing limits a serial, so `@serial + 1` can't be proved to fit, as this module's arithmetic has
// to be. Only a count, which is written `+= 1`, may be left to a check at run time.
pub fn Cart.next_serial(self) -> Size {
  var serial = @serial
  serial += 1
  serial
}

pub spec fn is_one_beat_on(now: Cart, before: Cart) -> Bool {
  now == Cart { ..before, distance: now.distance } and now.distance == before.distance - 1
}

// It either begins an arrival, or is coupled behind the other.
pub spec fn is_next_cart(cart: Cart, ahead: Cart) -> Bool {
  cart.serial == ahead.serial + 1
    and if ahead.is_last() {
      cart.place == 0
    } else {
      cart.place == ahead.place + 1 and cart.order == ahead.order
    }
}
