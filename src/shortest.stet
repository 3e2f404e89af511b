// Finds the fewest drops that fill all of an order's carts, which may be fewer than it was made
// from. A clear isn't a drop, so in a train it can save one.
must only panic explicitly

import ./order { Order, fills }
import ./rain { preview_size }
import ./triangle { width }
import ./way {
  Progress, Step, Way, drops_in, fills_from, has_clear, is_legal, max_carts, progress_after,
}

const number_steps: [Step; 6] = [:discard, :drop(0), :drop(1), :drop(2), :drop(3), :drop(4)]

pub fn shortest_way(wanted: Order) -> Way {
  claim fills(result, wanted)
  claim every way: Way {
    if fills(way, wanted) { drops_in(result) <= drops_in(way) }
  }

  // The hint speaks of clearing if this way has a clear, so it has one only if it must.
  claim if has_clear(result) {
    every way: Way {
      if fills(way, wanted) and drops_in(way) <= drops_in(result) { has_clear(way) }
    }
  }

  start = wanted.start()
  for drops in 0..drops_in(wanted.plan) {
    invariant every way: Way {
      if fills(way, wanted) { drops_in(way) >= drops }
    }

    if search(wanted, start, drops, may_clear: true) is some(way) {
      if search(wanted, start, drops, may_clear: false) is some(plainer) { return plainer }

      prove every other: Way {
        if fills(other, wanted) and drops_in(other) <= drops { has_clear(other) }
      } by {
        search_covers_without_clears(other, wanted, start, drops)
      }

      return way
    }

    prove every way: Way {
      if fills(way, wanted) { drops_in(way) > drops }
    } by {
      search_covers(way, wanted, start, start, drops, width)
    }
  }

  wanted.plan
}

// Looks for a way on from `at` that has at most this many drops. If it may clear, it tries that
// only just after a flag.
fn search(wanted: Order, at: Progress, drops: Size, may_clear: Bool) -> Way? {
  claim if result is some(way) {
    fills_from(way, wanted.requests, at) and drops_in(way) <= drops
  }

  claim if result is some(way) and not may_clear { not has_clear(way) }
  claim if result is none { not can_fill(wanted, at, drops, may_clear) }

  if at.filled >= wanted.requests.size { return [] }

  if at.is_exact(wanted.requests) {
    next = at.after(:wait_for_flag)
    rest = if may_clear {
      search_after_clears(wanted, next, drops, first: 0)
    } else {
      search(wanted, next, drops, may_clear)
    }

    if rest is some(steps) { return [:wait_for_flag] + steps }
  }

  for step in number_steps {
    drops_left = if step is :discard { drops } else { drops - 1 }
    if at.used == preview_size or drops_left < 0 { break }

    rest = search(wanted, at.after(step), drops_left, may_clear)
    if rest is some(steps) { return [step] + steps }
  }

  none
}

// Searches on from each row that clears of the bricks from `first` on can leave, beginning with the
// row as it is.
fn search_after_clears(wanted: Order, at: Progress, drops: Size, first: Size) -> Way? {
  claim if result is some(way) {
    fills_from(way, wanted.requests, at) and drops_in(way) <= drops
  }

  claim if result is none { not can_fill_after_clears(wanted, at, drops, first) }

  if search(wanted, at, drops, may_clear: true) is some(way) { return way }

  for column in first..width {
    if at.top[column] == 0 { continue }

    rest = search_after_clears(wanted, at.after(:clear(column)), drops, column + 1)
    if rest is some(steps) { return [:clear(column)] + steps }
  }

  none
}

// There's a way on from `at` of the kind that `search` tries.
spec fn can_fill(wanted: Order, at: Progress, drops: Int, may_clear: Bool) -> Bool {
  decreases (max_carts - at.filled, preview_size - at.used, 0)

  at.filled >= wanted.requests.size
    or (is_legal(:wait_for_flag, wanted.requests, at)
      and if may_clear {
        can_fill_after_clears(wanted, progress_after(:wait_for_flag, at), drops, 0)
      } else {
        can_fill(wanted, progress_after(:wait_for_flag, at), drops, may_clear)
      })
    or (at.used < preview_size and can_fill(wanted, progress_after(:discard, at), drops, may_clear))
    or (at.used < preview_size and drops > 0 and any column in 0..width {
      can_fill(wanted, progress_after(:drop(column), at), drops - 1, may_clear)
    })
}

spec fn can_fill_after_clears(wanted: Order, at: Progress, drops: Int, first: Int) -> Bool {
  decreases (max_carts - at.filled, preview_size - at.used, 1 + max(width - first, 0))

  can_fill(wanted, at, drops, may_clear: true) or any column in 0..width {
    column >= first
      and at.top[column] > 0
      and can_fill_after_clears(wanted, progress_after(:clear(column), at), drops, column + 1)
  }
}

// The way clears this brick before the next cart passes the flag.
spec fn will_clear(way: [Step], column: Int) -> Bool {
  if way.size == 0 or way[0] is :wait_for_flag { return false }
  (way[0] is :clear(cleared) and cleared == column) or will_clear(way[1..], column)
}

// Any way can make its clears just after a flag, and discard each number that it would have dropped
// and then cleared before the next. `played` is the way's own progress, and `at` is that of the way
// with those changes, which `search` tries. It has made its clears of the bricks before `first`.
proof fn search_covers(
  way: [Step],
  wanted: Order,
  played: Progress,
  at: Progress,
  drops: Int,
  first: Int,
) {
  require 0 <= first <= width and at.used == played.used and at.filled == played.filled
  require at.numbers == played.numbers
  require every column in 0..width {
    at.top[column]
      == if column < first and will_clear(way, column) { 0 } else { played.top[column] }
  }

  claim if fills_from(way, wanted.requests, played)
      and way.count(step => step is :drop(_)) <= drops {
    can_fill_after_clears(wanted, at, drops, first)
  }

  decreases (way.size, width - first)

  if at.filled >= wanted.requests.size or not fills_from(way, wanted.requests, played) { return }
  if first < width {
    is_cleared = will_clear(way, first) and at.top[first] > 0
    next = if is_cleared { progress_after(:clear(first), at) } else { at }
    search_covers(way, wanted, played, next, drops, first + 1)
    return
  }

  rest = way[1..]
  later = progress_after(way[0], played)
  match way[0] {
    :clear(_) => search_covers(rest, wanted, later, at, drops, width)
    :wait_for_flag => search_covers(rest, wanted, later, later, drops, 0)
    :drop(column) if not will_clear(rest, column) => {
      search_covers(rest, wanted, later, progress_after(way[0], at), drops - 1, width)
    }
    else => search_covers(rest, wanted, later, progress_after(:discard, at), drops, width)
  }
}

// A way that has no clear is already of the kind that `search` tries.
proof fn search_covers_without_clears(way: [Step], wanted: Order, at: Progress, drops: Int) {
  claim if fills_from(way, wanted.requests, at) and way.count(step => step is :drop(_)) <= drops {
    way.any(step => step is :clear(_)) or can_fill(wanted, at, drops, may_clear: false)
  }

  decreases way.size

  step = way.first() else return
  drops_left = if step is :drop(_) { drops - 1 } else { drops }
  search_covers_without_clears(way[1..], wanted, progress_after(step, at), drops_left)
}
