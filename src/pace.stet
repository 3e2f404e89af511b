// How the game gets faster and harder as carts are filled.
must only panic explicitly

import ./order { CartCount, DropCount }

const first_tempo = 70
const tempo_step = 4

// In beats a minute.
pub fn tempo(filled: Size) -> Int { first_tempo + tempo_step * filled }

pub fn beat_length(filled: Size) -> Duration { 1m / tempo(filled) }

// How many carts there are in an arrival, of which a game's first is number 1.
pub fn cart_count(arrival: Size, filled: Size) -> CartCount {
  is_train = arrival >= 4 and arrival % 3 == 1
  if not is_train { 1 } else if filled < 12 { 2 } else { 3 }
}

// How many drops an arrival's first request is made from. A train of three needs two numbers more.
pub table drop_count(filled: Size, carts: CartCount) -> DropCount {
  0..=2   | _ => 1
  3..=11  | _ => 2
  12..=23 | _ => 3
  _       | 3 => 3
  _       | _ => 4
}

// The tempo has no ceiling. But a beat's length is rounded, so it can't shrink forever: by the
// thousandth cart it's 15 ms, and a cart passes in under a third of a second.
pub proof fn every_filled_cart_is_faster(before: Size, after: Size) {
  require before < after

  claim tempo(after) > tempo(before)
  claim if after <= 1000 { 0s < beat_length(after) < beat_length(before) }
}

expect beat_length(0).ms() == 857 and beat_length(20) == 400ms

test cart_count {
  1, 0   => 1
  3, 1   => 1
  4, 0   => 2
  5, 4   => 1
  6, 5   => 1
  13, 11 => 2
  13, 12 => 3
  14, 12 => 1
}

test drop_count {
  2, 1  => 1
  3, 1  => 2
  11, 1 => 2
  12, 1 => 3
  23, 1 => 3
  24, 1 => 4
  2, 2  => 1
  11, 2 => 2
  12, 3 => 3
  24, 3 => 3
}
