// The beat that moves everything in a game. beat_rules.stet spells out its claims.
part of game

// An arrival's first number waits longer in the chute, to leave time to think.
const first_hold_beats = 8
const hold_beats = 4

pub fn Game.beat(edit self) {
  claim adds_up(@bricks, old @bricks)
  claim has_moved_rain(self, old self)
  claim has_moved_carts(self, old self)
  claim has_dealt_when_due(self, old self)
  claim has_judged_by_load(self, old self)
  claim has_tallied_fairly(self, old self)

  // Only the player moves the chute.
  claim @chute == old @chute

  // Game's claims don't hold between these steps, so each is given just the fields that it needs.
  is_holding = @is_holding()
  move_rain(edit @rain, @cart, is_holding)
  @bricks.beat()
  roll_carts(edit @cart, edit @loading, edit @deliveries)
  judge_at_tip(edit @loading, @bricks.tip(), edit @deliveries, edit @tally)
  if @cart.distance >= flag_distance { return }

  // The cart has passed the flag, so the top row is its load.
  @loading = Loading { cart: @cart, load: @bricks.top_total() }
  @cart = @cart.behind()
    else begin_arrival(@cart.next_serial(), @tally, edit @bricks, edit @rain, edit @dealer)
}

fn move_rain(edit rain: Rain, cart: Cart, is_holding: Bool) {
  if cart.distance == flag_distance and cart.is_last() {
    // The chute is cleared for the next arrival, whose order is made from what's left.
    _ = rain.empty_chute()
  } else if not is_holding {
    rain.beat(if cart.distance == start_distance { first_hold_beats } else { hold_beats })
  }
}

fn roll_carts(edit cart: Cart, edit loading: Loading?, edit deliveries: Deliveries) {
  cart.distance -= 1
  if edit loading is some(ahead) { ahead.cart.distance -= 1 }
  deliveries.roll_on()
}

fn judge_at_tip(edit loading: Loading?, tip: Int, edit deliveries: Deliveries, edit tally: Tally) {
  proved require if loading is some(ahead) and ahead.cart.distance == 0 {
    is_next_delivery(ahead.cart, deliveries)
  }

  if loading is some(ahead) and ahead.cart.distance == 0 {
    tally.add(deliveries.add(ahead.cart, tip))
    loading = none
  }
}

// Sweeps the top row for the next arrival, and returns its first cart.
fn begin_arrival(
  serial: Size,
  tally: Tally,
  edit bricks: Triangle,
  edit rain: Rain,
  edit dealer: Dealer,
) -> Cart {
  bricks.sweep_top()
  rain.mark_fresh()
  Cart { serial, order: dealer.deal(rain.preview, tally.filled) }
}
