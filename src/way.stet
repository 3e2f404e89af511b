// A way to play an arrival from the numbers in its preview. Unlike the plan that an order is made
// from, it may clear bricks, and it says when each cart passes the flag.
must only panic explicitly

import ./order { Order, Plan, brick_after, filled_after }
import ./rain { preview_size }
import ./triangle { Column, Row, total_of, width, worth }

pub type Step = drop(Column) | discard | clear(Column) | wait_for_flag

pub type Way = List<Step>

// How far a way has got.
pub data Progress {
  top: Row = [0; width],
  // How many numbers of the preview have been dropped or discarded.
  used: Size = 0,
  filled: Size = 0,
} where used <= preview_size and filled <= 3 and top.all(brick => 0 <= brick <= 9)

pub fn Progress.after(self, step: Step, wanted: Order) -> Progress {
  proved require is_legal(step, wanted, self)
  claim result == progress_after(step, wanted, self)

  var top = @top, used = @used, filled = @filled
  match step {
    :drop(column) => {
      top[column] = wanted.numbers[used]
      used += 1
    }
    :discard => used += 1
    :clear(column) => top[column] = 0
    :wait_for_flag => filled += 1
  }

  Progress { top, used, filled }
}

pub fn Progress.is_exact(self, wanted: Order) -> Bool {
  wanted.requests.get(@filled) == total_of(@top)
}

pub fn drops_in(way: [Step]) -> Size {
  claim result + way.count(step => step is :discard | :clear(_) | :wait_for_flag) == way.size

  way.count(step => step is :drop(_))
}

pub fn has_clear(way: [Step]) -> Bool { way.any(step => step is :clear(_)) }

// Follows the order's plan, and waits for the flag whenever the row is exact.
pub fn planned_way(wanted: Order) -> Way {
  claim fills(result, wanted) and follows(result, wanted.plan, 0) and not has_clear(result)

  planned_from(wanted, Progress {})
}

fn planned_from(wanted: Order, at: Progress) -> Way {
  proved require at.filled == filled_after(wanted.plan, wanted.numbers, wanted.requests, at.used)
  proved require every column in 0..width {
    at.top[column] == brick_after(wanted.plan, wanted.numbers, at.used, column)
  }

  claim fills_from(result, wanted, at)
    and follows(result, wanted.plan, at.used)
    and not has_clear(result)
  decreases preview_size - at.used

  if at.filled == wanted.requests.size { return [] }

  step: Step = if wanted.plan[at.used] is :drop(column) { :drop(column) } else { :discard }
  next = at.after(step, wanted)
  rest = if next.is_exact(wanted) {
    [:wait_for_flag] + planned_from(wanted, next.after(:wait_for_flag, wanted))
  } else {
    planned_from(wanted, next)
  }

  [step] + rest
}

// The top row that the way has for the cart at `place`, as that cart passes the flag.
pub fn row_for(way: [Step], wanted: Order, place: Size) -> Row {
  proved require fills(way, wanted) and place < wanted.requests.size
  claim worth(result) == wanted.requests[place]

  var at = Progress {}
  for taken, step in way {
    invariant fills_from(way[taken..], wanted, at) and at.filled <= place

    if step is :wait_for_flag and at.filled == place { break }
    at = at.after(step, wanted)
  }

  at.top
}

// Apart from waiting, the way makes just the plan's moves, in order, after the first `used` of
// them.
spec fn follows(way: [Step], plan: Plan, used: Int) -> Bool {
  step = way.first() else return true
  match (step, plan.get(used)) {
    (:wait_for_flag, _) => follows(way[1..], plan, used)
    (:discard, some(:discard)) => follows(way[1..], plan, used + 1)
    (:drop(column), some(:drop(planned))) => column == planned and follows(way[1..], plan, used + 1)
    else => false
  }
}

pub spec fn fills(way: [Step], wanted: Order) -> Bool { fills_from(way, wanted, Progress {}) }

pub spec fn fills_from(way: [Step], wanted: Order, at: Progress) -> Bool {
  if at.filled >= wanted.requests.size { return true }
  way.size > 0
    and is_legal(way[0], wanted, at)
    and fills_from(way[1..], wanted, progress_after(way[0], wanted, at))
}

// Only the preview's numbers are used, and a cart passes the flag only with an exact row.
pub spec fn is_legal(step: Step, wanted: Order, at: Progress) -> Bool {
  match step {
    :drop(_) | :discard => at.used < preview_size
    :clear(_) => true
    :wait_for_flag => wanted.requests.get(at.filled) == worth(at.top)
  }
}

pub spec fn progress_after(step: Step, wanted: Order, at: Progress) -> Progress {
  if not is_legal(step, wanted, at) { return at }
  match step {
    :drop(column) => {
      top = with_brick(at.top, column, wanted.numbers[at.used])
      Progress { ..at, top, used: at.used + 1 }
    }
    :discard => Progress { ..at, used: at.used + 1 }
    :clear(column) => Progress { ..at, top: with_brick(at.top, column, 0) }
    :wait_for_flag => Progress { ..at, filled: at.filled + 1 }
  }
}

spec fn with_brick(top: Row, column: Column, number: Int) -> Row {
  var changed = top
  changed[column] = number
  changed
}
