// How the game gets faster and harder as carts are filled.
must only panic explicitly

import ./order { DropCount }

const first_tempo = 70
const tempo_step = 4

// In beats a minute.
pub fn tempo(filled: Size) -> Int { first_tempo + tempo_step * filled }

pub fn beat_length(filled: Size) -> Duration { 1m / tempo(filled) }

// How many numbers a new cart's plan drops in.
pub table drop_count(filled: Size) -> DropCount {
  0..=2   => 1
  3..=11  => 2
  12..=23 => 3
  else    => 4
}

// The tempo has no ceiling. But a beat's length is rounded, so it can't shrink forever: by the
// thousandth cart it's 15 ms, and a cart passes in under a third of a second.
pub proof fn every_filled_cart_is_faster(before: Size, after: Size) {
  require before < after

  claim tempo(after) > tempo(before)
  claim if after <= 1000 { 0s < beat_length(after) < beat_length(before) }
}

expect beat_length(0).ms() == 857 and beat_length(20) == 400ms

test drop_count {
  2  => 1
  3  => 2
  11 => 2
  12 => 3
  23 => 3
  24 => 4
}
