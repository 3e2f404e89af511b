// A way to play an arrival from the numbers in its preview: the player's moves, and when each cart
// passes the flag.
must only panic explicitly

import ./rain { Preview, preview_size }
import ./triangle { Column, Row, total_of, width, worth }

pub const max_carts = 3

// A drop or a discard plays the next number of the preview.
pub type Step = drop(Column) | discard | clear(Column) | wait_for_flag

pub type Way = List<Step>

// How far a way has got with these numbers.
pub data Progress {
  numbers: Preview,
  top: Row = [0; width],
  // How many of the numbers have been dropped or discarded.
  used: Size = 0,
  filled: Size = 0,
} where used <= preview_size and filled <= max_carts and top.all(brick => 0 <= brick <= 9)

// This is inline for the sake of the hint's search, which takes thousands of steps.
pub inline fn Progress.after(self, step: Step) -> Progress {
  proved require is_possible(step, self)
  claim result == progress_after(step, self)

  var top = @top, used = @used, filled = @filled
  match step {
    :drop(column) => {
      top[column] = @numbers[used]
      used += 1
    }
    :discard => used += 1
    :clear(column) => top[column] = 0
    :wait_for_flag => filled += 1
  }

  Progress { numbers: @numbers, top, used, filled }
}

pub fn Progress.is_exact(self, requests: [Int]) -> Bool { requests.get(@filled) == total_of(@top) }

pub fn drops_in(way: [Step]) -> Size {
  claim result + way.count(step => step is :discard | :clear(_) | :wait_for_flag) == way.size

  way.count(step => step is :drop(_))
}

pub fn has_clear(way: [Step]) -> Bool { way.any(step => step is :clear(_)) }

pub spec fn fills_from(way: [Step], requests: [Int], at: Progress) -> Bool {
  if at.filled >= requests.size { return true }
  way.size > 0
    and is_legal(way[0], requests, at)
    and fills_from(way[1..], requests, progress_after(way[0], at))
}

// A cart passes the flag only with an exact row.
pub spec fn is_legal(step: Step, requests: [Int], at: Progress) -> Bool {
  is_possible(step, at) and if step is :wait_for_flag { requests.get(at.filled) == worth(at.top) }
}

// Only the preview's numbers are used, and only one arrival is played.
pub spec fn is_possible(step: Step, at: Progress) -> Bool {
  match step {
    :drop(_) | :discard => at.used < preview_size
    :clear(_) => true
    :wait_for_flag => at.filled < max_carts
  }
}

pub spec fn progress_after(step: Step, at: Progress) -> Progress {
  if not is_possible(step, at) { return at }
  match step {
    :drop(column) => {
      top = with_brick(at.top, column, at.numbers[at.used])
      Progress { ..at, top, used: at.used + 1 }
    }
    :discard => Progress { ..at, used: at.used + 1 }
    :clear(column) => Progress { ..at, top: with_brick(at.top, column, 0) }
    :wait_for_flag => Progress { ..at, filled: at.filled + 1 }
  }
}

spec fn with_brick(top: Row, column: Column, number: Int) -> Row {
  var changed = top
  changed[column] = number
  changed
}

// All of the way's steps are legal, and they lead from `start` to `end`.
pub spec fn leads_to(way: [Step], requests: [Int], start: Progress, end: Progress) -> Bool {
  claim if result and end.filled >= requests.size { fills_from(way, requests, start) }

  step = way.first() else return start == end
  is_legal(step, requests, start) and leads_to(way[1..], requests, progress_after(step, start), end)
}

// A way can be made a step at a time, while requests are added for the carts that it has yet to
// fill.
pub proof fn leads_on(
  way: [Step],
  requests: [Int],
  start: Progress,
  end: Progress,
  step: Step,
  added: [Int],
) {
  require leads_to(way, requests, start, end) and is_legal(step, requests + added, end)
  claim leads_to(way + [step], requests + added, start, progress_after(step, end))
  decreases way.size

  first = way.first() else return
  leads_on(way[1..], requests, progress_after(first, start), end, step, added)
}
