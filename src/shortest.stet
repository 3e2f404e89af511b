// Finds the fewest drops that fill all of an order's carts, which may be fewer than it was made
// from.
must only panic explicitly

import ./order { Move, Order, Plan, drops_in, fills }
import ./rain { preview_size }

const moves: [Move; 6] = [:discard, :drop(0), :drop(1), :drop(2), :drop(3), :drop(4)]

pub fn shortest_plan(wanted: Order) -> Plan {
  claim fills(result, wanted)
  claim every plan: Plan {
    if fills(plan, wanted) { drops_in(result) <= drops_in(plan) }
  }

  var best = wanted.plan
  shorten(edit best, wanted, [:discard; preview_size], 0)
  best
}

// Looks for a shorter plan than `best` among those that have the moves of `start` before `place`.
fn shorten(edit best: Plan, wanted: Order, start: Plan, place: Int) {
  proved require 0 <= place <= preview_size
  proved require every later in place..preview_size { start[later] is :discard }
  proved require fills(best, wanted)
  claim fills(best, wanted) and drops_in(best) <= drops_in(old best)
  claim every plan: Plan {
    if is_answer_from(plan, wanted, start, place) { drops_in(best) <= drops_in(plan) }
  }

  if drops_in(start) >= drops_in(best) { return }
  if wanted.is_filled_by(start) {
    best = start
  } else if place < preview_size {
    for move in moves {
      var longer = start
      longer[place] = move
      shorten(edit best, wanted, longer, place + 1)
    }
  }
}

spec fn is_answer_from(plan: Plan, wanted: Order, start: Plan, place: Int) -> Bool {
  fills(plan, wanted) and every at in 0..preview_size { at >= place or plan[at] == start[at] }
}
