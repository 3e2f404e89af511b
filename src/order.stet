// What a lone cart or a train asks for. A request is never drawn by itself: it's a total that's
// reached in a random way to play the numbers in the preview.
must only panic explicitly

import random { Rng }
import ./rain { Preview, preview_size }
import ./triangle { Column, Digit, Row, total_of, width, worth }
import ./way { Progress, Step, Way, drops_in, fills_from, has_clear, leads_on, leads_to, max_carts }

pub type DropCount = Int where 1 <= it <= preview_size

pub type CartCount = Int where 1 <= it <= max_carts

// A place in the preview.
type Place = Int where 0 <= it < preview_size

pub type Order {
  pub readonly numbers: Preview,
  // The way that the requests were made from. It plays all the numbers, and may not be shortest.
  pub readonly plan: Way,
  // One for each cart, in the order that they pass the flag.
  pub readonly requests: List<Int>,
}
  claim 1 <= @requests.size <= 3
  claim fills_from(@plan, @requests, Progress { numbers: @numbers }) and not has_clear(@plan)
  // Doing nothing never fills a cart: neither with an empty row, nor with that of the cart ahead.
  claim every request in @requests { 0 < request <= 144 }
  claim every place in 1..@requests.size { @requests[place] != @requests[place - 1] }

// The first request takes `drop_count` of these numbers, each in a brick of its own. Each other
// takes one more drop, which may cover an earlier one.
pub fn Order.new(
  numbers: Preview,
  drop_count: DropCount,
  edit rng: Rng,
  cart_count: CartCount = 1,
) -> Order {
  require drop_count + cart_count - 1 <= preview_size
  claim result.numbers == numbers and result.requests.size == cart_count
  claim drops_in(result.plan) == drop_count + cart_count - 1
  claim has_no_wasted_drop(result.plan, drop_count)
  claim has_flag_per_drop(result.plan, drop_count)

  // The first request's drops each take the column that was drawn with their place.
  places = shuffled_places(edit rng)
  dropped = places[..drop_count + cart_count - 1]
  columns = shuffled_columns(edit rng)
  var plan: Way = [], requests = List<Int>(), at = Progress { numbers }, drops = 0
  spec start = at
  for place, number in numbers {
    invariant at.numbers == numbers and at.used == place and at.filled == requests.size
    invariant leads_to(plan, requests, start, at) and not has_clear(plan)
    invariant drops == drops_in(plan) and drops == dropped.count(other => other < place)
    invariant requests.size == max(drops - drop_count + 1, 0)
    invariant has_no_wasted_drop(plan, drop_count) and has_flag_per_drop(plan, drop_count)
    invariant if drops < drop_count {
      every pick in 0..dropped.size {
        if dropped[pick] >= place { not plan.has(:drop(columns[pick])) }
      }
    }

    invariant at.top.count(brick => brick > 0) <= drops and (drops == 0 or worth(at.top) > 0)
    invariant every request in requests { 0 < request <= 144 }
    invariant every cart in 1..requests.size { requests[cart] != requests[cart - 1] }
    invariant if requests.size > 0 { requests[requests.size - 1] == worth(at.top) }

    step: Step = match dropped.find(place) {
      none => :discard
      some(pick) if drops < drop_count => :drop(columns[pick])
      else => :drop(column_without(number, at.top, edit rng))
    }

    proof leads_on(plan, requests, start, at, step, [])
    plan.push(step)
    at = at.after(step)
    if step is :discard { continue }

    drops += 1
    if drops >= drop_count {
      proof leads_on(plan, requests, start, at, :wait_for_flag, [worth(at.top)])
      requests.push(total_of(at.top))
      plan.push(:wait_for_flag)
      at = at.after(:wait_for_flag)
    }
  }

  Order { numbers, plan, requests }
}

// Where each way to play this order begins.
pub fn Order.start(self) -> Progress { Progress { numbers: @numbers } }

// The top row that the way has for the cart at `place`, as that cart passes the flag.
pub fn Order.row_for(self, way: [Step], place: Size) -> Row {
  proved require fills(way, self) and place < @requests.size
  claim worth(result) == @requests[place]

  var at = @start()
  for taken, step in way {
    invariant fills_from(way[taken..], @requests, at) and at.filled <= place

    if step is :wait_for_flag and at.filled == place { break }
    at = at.after(step)
  }

  at.top
}

// Picks a brick in which this number would change the row's total.
fn column_without(number: Digit, top: Row, edit rng: Rng) -> Column {
  proved require top.has(0)
  claim top[result] != number

  columns = shuffled_columns(edit rng)
  columns.first_where(column => top[column] != number) else panic("one brick is still empty")
}

fn shuffled_places(edit rng: Rng) -> [Place; preview_size] { shuffled([0, 1, 2, 3, 4], edit rng) }

fn shuffled_columns(edit rng: Rng) -> [Column; width] { shuffled([0, 1, 2, 3, 4], edit rng) }

fn shuffled<T: Plain + Equal, n>(items: [T; n], edit rng: Rng) -> [T; n] {
  claim result.all_distinct(item => item) == items.all_distinct(item => item)

  var mixed = items
  rng.shuffle(edit mixed)
  proof permutation_distinct(mixed, items, item => item)
  mixed
}

pub spec fn fills(way: [Step], wanted: Order) -> Bool {
  fills_from(way, wanted.requests, Progress { numbers: wanted.numbers })
}

spec fn drops_before(plan: [Step], end: Int) -> Int {
  if 0 <= end <= plan.size { plan[..end].count(step => step is :drop(_)) } else { 0 }
}

// None of the first `drops` drops replaces an earlier one.
spec fn has_no_wasted_drop(plan: [Step], drops: Int) -> Bool {
  every later in 0..plan.size {
    if plan[later] is :drop(_) and drops_before(plan, later) < drops {
      every earlier in 0..later { plan[earlier] != plan[later] }
    }
  }
}

// A cart passes the flag just after each drop from number `first` on, and at no other time.
spec fn has_flag_per_drop(plan: [Step], first: Int) -> Bool {
  every at in 0..=plan.size {
    (plan.get(at) is some(:wait_for_flag))
      == (at > 0 and plan[at - 1] is :drop(_) and drops_before(plan, at) >= first)
  }
}
