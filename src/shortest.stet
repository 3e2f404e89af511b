// Finds the fewest drops that fill all of an order's carts, which may be fewer than it was made
// from. A clear isn't a drop, so in a train it can save one.
must only panic explicitly

import ./order { Order }
import ./rain { preview_size }
import ./triangle { width }
import ./way { Progress, Step, Way, drops_in, fills, planned_way }

const number_steps: [Step; 6] = [:discard, :drop(0), :drop(1), :drop(2), :drop(3), :drop(4)]

pub fn shortest_way(wanted: Order) -> Way {
  claim fills(result, wanted)
  claim every way: Way {
    if fills(way, wanted) { drops_in(result) <= drops_in(way) }
  }

  planned = planned_way(wanted)
  for drops in 1..drops_in(planned) {
    if search(wanted, Progress {}, drops, may_clear: true) is some(way) {
      // A way that needs no clear is plainer.
      return search(wanted, Progress {}, drops, may_clear: false) else way
    }
  }

  planned
}

// Looks for a way on from `at` that has at most this many drops. It tries clears only just after a
// flag, from left to right, and `clear_from` is the first brick that's still to be tried.
fn search(
  wanted: Order,
  at: Progress,
  drops: Size,
  may_clear: Bool,
  clear_from: Size = width,
) -> Way? {
  if at.filled == wanted.requests.size { return [] }

  if at.is_exact(wanted) {
    next = at.after(:wait_for_flag, wanted.numbers)
    rest = search(wanted, next, drops, may_clear, if may_clear { 0 } else { width })
    if rest is some(steps) { return [:wait_for_flag] + steps }
  }

  for step in number_steps {
    drops_left = if step is :discard { drops } else { drops - 1 }
    if at.used == preview_size or drops_left < 0 { break }

    rest = search(wanted, at.after(step, wanted.numbers), drops_left, may_clear)
    if rest is some(steps) { return [step] + steps }
  }

  for column in clear_from..width {
    if at.top[column] == 0 { continue }

    rest = search(wanted, at.after(:clear(column), wanted.numbers), drops, may_clear, column + 1)
    if rest is some(steps) { return [:clear(column)] + steps }
  }

  none
}
