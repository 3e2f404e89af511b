// A way to play an arrival from the numbers in its preview. Unlike the plan that an order is made
// from, it may clear bricks, and it says when each cart passes the flag.
must only panic explicitly

import ./order { Order, total_of, worth }
import ./rain { Preview, preview_size }
import ./triangle { Column, Row, width }

pub type Step = drop(Column) | discard | clear(Column) | wait_for_flag

pub type Way = List<Step>

// How far a way has got.
pub data Progress {
  top: Row = [0; width],
  // How many numbers of the preview have been dropped or discarded.
  used: Size = 0,
  filled: Size = 0,
}

pub fn Progress.after(self, step: Step, numbers: Preview) -> Progress {
  var next = self
  match step {
    :drop(column) => {
      next.top[column] = numbers[@used]
      next.used += 1
    }
    :discard => next.used += 1
    :clear(column) => next.top[column] = 0
    :wait_for_flag => next.filled += 1
  }

  next
}

pub fn Progress.is_exact(self, wanted: Order) -> Bool { total_of(@top) == wanted.requests[@filled] }

pub fn drops_in(way: [Step]) -> Int { way.count(step => step is :drop(_)) }

// Follows the order's plan, and waits for the flag whenever the row is exact.
pub fn planned_way(wanted: Order) -> Way {
  claim fills(result, wanted)

  var way = Way(), at = Progress {}
  for move in wanted.plan {
    if at.filled == wanted.requests.size { break }

    step: Step = if move is :drop(column) { :drop(column) } else { :discard }
    way.push(step)
    at = at.after(step, wanted.numbers)
    if at.is_exact(wanted) {
      way.push(:wait_for_flag)
      at = at.after(:wait_for_flag, wanted.numbers)
    }
  }

  way
}

// The top row that the way has for the cart at `place`, as that cart passes the flag.
pub fn row_for(way: [Step], wanted: Order, place: Size) -> Row {
  proved require fills(way, wanted) and place < wanted.requests.size
  claim worth(result) == wanted.requests[place]

  var at = Progress {}
  for step in way {
    if step is :wait_for_flag and at.filled == place { break }
    at = at.after(step, wanted.numbers)
  }

  at.top
}

pub spec fn fills(way: [Step], wanted: Order) -> Bool { fills_from(way, wanted, Progress {}) }

// Each cart that's left passes the flag with an exact row, and no number is used twice.
pub spec fn fills_from(way: [Step], wanted: Order, at: Progress) -> Bool {
  request = wanted.requests.get(at.filled) else return true
  step = way.first() else return false
  next = match step {
    :drop(column) if at.used < preview_size => {
      top = with_brick(at.top, column, wanted.numbers[at.used])
      Progress { ..at, top, used: at.used + 1 }
    }
    :discard if at.used < preview_size => Progress { ..at, used: at.used + 1 }
    :clear(column) => Progress { ..at, top: with_brick(at.top, column, 0) }
    :wait_for_flag if worth(at.top) == request => Progress { ..at, filled: at.filled + 1 }
    else => return false
  }

  fills_from(way[1..], wanted, next)
}

pub spec fn with_brick(top: Row, column: Column, number: Int) -> Row {
  var changed = top
  changed[column] = number
  changed
}
