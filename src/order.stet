// What a lone cart or a train asks for. A request is never drawn by itself: it's a total that's
// reached in a random way to play the numbers in the preview.
must only panic explicitly

import random { Rng }
import ./rain { Preview, preview_size }
import ./triangle { Column, Digit, Row, total_of, width, worth }

pub type Move = drop(Column) | discard

// What to do with each number of the preview, in order.
pub type Plan = [Move; preview_size]

pub type DropCount = Int where 1 <= it <= preview_size

pub type CartCount = Int where 1 <= it <= 3

// There's a request for each cart, in the order that they pass the flag.
pub type Order {
  pub readonly numbers: Preview,
  pub readonly plan: Plan,
  pub readonly requests: List<Int>,
}
  claim 1 <= @requests.size <= 3
  claim filled_after(@plan, @numbers, @requests, preview_size) == @requests.size
  // Doing nothing never fills a cart: neither with an empty row, nor with that of the cart ahead.
  claim every request in @requests { 0 < request <= 144 }
  claim every place in 1..@requests.size { @requests[place] != @requests[place - 1] }

// The first request takes `drop_count` of these numbers, each in a brick of its own. Each other
// takes one more drop, which may cover an earlier one.
pub fn Order.new(
  numbers: Preview,
  drop_count: DropCount,
  edit rng: Rng,
  cart_count: CartCount = 1,
) -> Order {
  require drop_count + cart_count - 1 <= preview_size
  claim result.numbers == numbers and result.requests.size == cart_count
  claim result.plan.count(move => move is :drop(_)) == drop_count + cart_count - 1
  claim has_no_wasted_drop(result.plan, drop_count)
  claim has_request_per_drop(result.plan, numbers, result.requests, drop_count, preview_size)

  var plan = random_plan(drop_count + cart_count - 1, edit rng)
  var top = [0; width], drops = 0, requests = List<Int>()
  spec first = plan
  for place, number in numbers {
    invariant drops == drops_among(plan, place) and requests.size == max(drops - drop_count + 1, 0)
    invariant every at in 0..preview_size {
      (plan[at] is :discard) == (first[at] is :discard)
        and (plan[at] == first[at] or (at < place and drops_among(plan, at) >= drop_count))
    }

    invariant every column in 0..width { top[column] == brick_after(plan, numbers, place, column) }
    invariant top.count(brick => brick > 0) <= drops and (drops == 0 or worth(top) > 0)
    invariant has_request_per_drop(plan, numbers, requests, drop_count, place)
    invariant every request in requests { 0 < request <= 144 }
    invariant every at in 1..requests.size { requests[at] != requests[at - 1] }
    invariant if requests.size > 0 { requests[requests.size - 1] == worth(top) }

    :drop(unused) = plan[place] else continue
    column = if drops < drop_count { unused } else { column_without(number, top, edit rng) }
    plan[place] = :drop(column)
    top[column] = number
    drops += 1
    if drops >= drop_count { requests.push(total_of(top)) }
  }

  Order { numbers, plan, requests }
}

// Picks a brick in which this number would change the row's total.
fn column_without(number: Digit, top: Row, edit rng: Rng) -> Column {
  proved require top.has(0)
  claim top[result] != number

  columns = shuffled_indexes(edit rng)
  columns.first_where(column => top[column] != number) else panic("one brick is still empty")
}

fn random_plan(drop_count: DropCount, edit rng: Rng) -> Plan {
  claim any place in 0..preview_size { result[place] is :drop(_) }
  claim result.count(move => move is :drop(_)) == drop_count
    and has_no_wasted_drop(result, drop_count)

  places = shuffled_indexes(edit rng)
  columns = shuffled_indexes(edit rng)
  var plan: Plan = [:discard; preview_size]
  for turn in 0..drop_count {
    invariant plan.count(move => move is :drop(_)) == turn
    invariant every done in 0..turn { plan[places[done]] == :drop(columns[done]) }
    invariant every later in turn..preview_size { plan[places[later]] is :discard }

    plan[places[turn]] = :drop(columns[turn])
  }

  plan
}

fn shuffled_indexes(edit rng: Rng) -> [Column; width] {
  claim result.all_distinct(index => index)

  var indexes: [Column; width] = [0, 1, 2, 3, 4]
  spec in_order = indexes
  rng.shuffle(edit indexes)
  proof permutation_distinct(indexes, in_order, index => index)
  indexes
}

spec fn drops_among(plan: Plan, moves: Int) -> Int {
  if not 1 <= moves <= preview_size { return 0 }
  drops_among(plan, moves - 1) + if plan[moves - 1] is :drop(_) { 1 } else { 0 }
}

// None of the first `drops` drops replaces an earlier one.
spec fn has_no_wasted_drop(plan: Plan, drops: Int) -> Bool {
  every later in 0..preview_size {
    drops_among(plan, later) >= drops
      or every earlier in 0..later { plan[earlier] is :discard or plan[earlier] != plan[later] }
  }
}

// In the first `moves` moves, the total after each drop from number `first` on is the next request.
spec fn has_request_per_drop(
  plan: Plan,
  numbers: Preview,
  requests: [Int],
  first: Int,
  moves: Int,
) -> Bool {
  every at in 0..preview_size {
    if at < moves and plan[at] is :drop(_) and drops_among(plan, at + 1) >= first {
      requests.get(drops_among(plan, at + 1) - first) == top_total_after(plan, numbers, at + 1)
    }
  }
}

// What a top brick that began empty holds after the plan's first `moves` moves.
pub spec fn brick_after(plan: Plan, numbers: Preview, moves: Int, column: Int) -> Int {
  claim 0 <= result <= 9

  if not 1 <= moves <= preview_size { return 0 }
  if plan[moves - 1] is :drop(chosen) and chosen == column { return numbers[moves - 1] }
  brick_after(plan, numbers, moves - 1, column)
}

spec fn top_total_after(plan: Plan, numbers: Preview, moves: Int) -> Int {
  brick_after(plan, numbers, moves, 0)
    + 4 * brick_after(plan, numbers, moves, 1)
    + 6 * brick_after(plan, numbers, moves, 2)
    + 4 * brick_after(plan, numbers, moves, 3)
    + brick_after(plan, numbers, moves, 4)
}

// How many carts the plan's first `moves` moves fill, if the player waits for the flag whenever the
// row is exact.
pub spec fn filled_after(plan: Plan, numbers: Preview, requests: [Int], moves: Int) -> Int {
  claim 0 <= result <= requests.size

  if moves <= 0 { return 0 }
  before = filled_after(plan, numbers, requests, moves - 1)
  is_exact = requests.get(before) == top_total_after(plan, numbers, moves)
  if is_exact { before + 1 } else { before }
}
