// What a game's deliveries have come to so far.
must only panic explicitly

import ./delivery { Delivery }

pub type Tally {
  pub readonly filled: Size = 0,
  pub readonly lives_lost: Size = 0,
  pub readonly score: Int = 0,
}
  // A cart pays 10, up to 19 for a hurry, and up to 30 if it's the last of a whole train.
  claim 0 <= @score <= @filled * (10 + 19 + 30)

pub fn Tally.new() -> Tally { Tally {} }

pub fn Tally.add(edit self, made: Delivery) {
  if made.is_exact() {
    @filled += 1
    @score += made.cart.points() + made.train_bonus()
  }

  if made.costs_life() { @lives_lost += 1 }
}
