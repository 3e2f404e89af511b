// The endless line of numbers that fall into the chute, at most one on each beat.
must only panic explicitly

import random { Rng }
import ./triangle { Digit }

pub const preview_size = 5

pub type Preview = [Digit; preview_size]

// The first number of the preview is in the chute while `beats_left` is above 0. Otherwise the
// chute is empty, and that number falls into it on the next beat.
pub type Rain {
  pub readonly preview: Preview,
  pub readonly beats_left: Size = 0,
  // No number has left the chute since the start, or since the last `mark_fresh`. The preview
  // can't tell that, since it may look the same after it has moved up.
  pub readonly is_fresh: Bool = true,
  rng: Rng,
}

pub fn Rain.new(seed: u64) -> Rain {
  claim result.beats_left == 0 and result.is_fresh

  var rng = random.new(seed)
  var preview: Preview = [1; preview_size]
  for edit number in preview { number = random_digit(edit rng) }
  Rain { preview, rng }
}

fn random_digit(edit rng: Rng) -> Digit { 1 + rng.below(9) }

pub fn Rain.in_chute(self) -> Digit? {
  claim (result is none) == (@beats_left == 0)
  claim if result is some(number) { number == @preview[0] }

  if @beats_left > 0 { @preview[0] } else { none }
}

// Takes the number out of the chute, if there is one.
pub fn Rain.empty_chute(edit self) -> Digit? {
  claim result == (old self).in_chute() and @beats_left == 0
  claim if result is none { @preview == old @preview } else { has_moved_up(@preview, old @preview) }
  claim @is_fresh == (old @is_fresh and result is none)

  number = try @in_chute()
  @preview = [@preview[1], @preview[2], @preview[3], @preview[4], random_digit(edit @rng)]
  @beats_left = 0
  @is_fresh = false
  number
}

pub fn Rain.mark_fresh(edit self) { @is_fresh = true }

// An empty chute catches the next number, and holds it for `hold_beats`. A number that has had its
// time spills. The chute then stays empty for a beat, so that a key that's pressed just too late
// doesn't act on the number after it.
pub fn Rain.beat(edit self, hold_beats: Size) {
  claim @beats_left == if old @beats_left == 0 { hold_beats } else { old @beats_left - 1 }
  claim if old @beats_left == 1 {
    has_moved_up(@preview, old @preview)
  } else {
    @preview == old @preview
  }

  match @beats_left {
    0 => @beats_left = hold_beats
    1 => _ = @empty_chute()
    else => @beats_left -= 1
  }
}

// The first number has gone, and the others have kept their order.
pub spec fn has_moved_up(now: Preview, before: Preview) -> Bool {
  every place in 1..preview_size { now[place - 1] == before[place] }
}
