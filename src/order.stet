// What a cart asks for. A request is never drawn by itself: it's the total of a random way to play
// the numbers in the preview.
must only panic explicitly

import random { Rng }
import ./rain { Preview, preview_size }
import ./triangle { Column, Digit, Row, weight, width }

pub type Move = drop(Column) | discard

// What to do with each number of the preview, in order.
pub type Plan = [Move; preview_size]

pub type DropCount = Int where 1 <= it <= preview_size

pub type Order { pub readonly numbers: Preview, pub readonly plan: Plan, pub readonly request: Int }
  claim @request == top_total_after(@plan, @numbers, preview_size)
  // Doing nothing never fills a cart.
  claim @request > 0
  claim has_no_wasted_drop(@plan)

// Makes an order whose plan drops `drop_count` of these numbers, each into a brick of its own.
pub fn Order.new(numbers: Preview, drop_count: DropCount, edit rng: Rng) -> Order {
  claim result.numbers == numbers
  claim result.plan.count(move => move is :drop(_)) == drop_count

  plan = random_plan(drop_count, edit rng)
  Order { numbers, plan, request: total_of(plan, numbers) }
}

pub fn drops_in(plan: Plan) -> Int {
  claim result + plan.count(move => move is :discard) == preview_size

  plan.count(move => move is :drop(_))
}

// What a top row that began empty holds after the plan.
pub fn row_after(plan: Plan, numbers: Preview) -> Row {
  claim every column in 0..width {
    result[column] == brick_after(plan, numbers, preview_size, column)
  }

  var top = [0; width]
  for place, move in plan {
    invariant every column in 0..width { top[column] == brick_after(plan, numbers, place, column) }

    if move is :drop(column) { top[column] = numbers[place] }
  }

  top
}

// What a top row that began empty is worth after the plan.
pub fn total_of(plan: Plan, numbers: Preview) -> Int {
  claim result == top_total_after(plan, numbers, preview_size)

  top = row_after(plan, numbers)
  var total = 0
  for column in 0..width { total += weight(column) * top[column] }
  total
}

fn random_plan(drop_count: DropCount, edit rng: Rng) -> Plan {
  claim any place in 0..preview_size { result[place] is :drop(_) }
  claim result.count(move => move is :drop(_)) == drop_count and has_no_wasted_drop(result)

  places = shuffled_indexes(edit rng)
  columns = shuffled_indexes(edit rng)
  var plan: Plan = [:discard; preview_size]
  for turn in 0..drop_count {
    invariant plan.count(move => move is :drop(_)) == turn
    invariant every done in 0..turn { plan[places[done]] == :drop(columns[done]) }
    invariant every later in turn..preview_size { plan[places[later]] is :discard }

    plan[places[turn]] = :drop(columns[turn])
  }

  plan
}

fn shuffled_indexes(edit rng: Rng) -> [Column; width] {
  claim result.all_distinct(index => index)

  var indexes: [Column; width] = [0, 1, 2, 3, 4]
  spec in_order = indexes
  rng.shuffle(edit indexes)
  proof permutation_distinct(indexes, in_order, index => index)
  indexes
}

// No drop replaces an earlier one.
spec fn has_no_wasted_drop(plan: Plan) -> Bool {
  every later in 0..preview_size {
    every earlier in 0..later { plan[earlier] is :discard or plan[earlier] != plan[later] }
  }
}

// What a top brick that began empty holds after the plan's first `moves` moves.
pub spec fn brick_after(plan: Plan, numbers: Preview, moves: Int, column: Int) -> Int {
  claim 0 <= result <= 9

  if not 1 <= moves <= preview_size { return 0 }
  if plan[moves - 1] is :drop(chosen) and chosen == column { return numbers[moves - 1] }
  brick_after(plan, numbers, moves - 1, column)
}

spec fn top_total_after(plan: Plan, numbers: Preview, moves: Int) -> Int {
  brick_after(plan, numbers, moves, 0)
    + 4 * brick_after(plan, numbers, moves, 1)
    + 6 * brick_after(plan, numbers, moves, 2)
    + 4 * brick_after(plan, numbers, moves, 3)
    + brick_after(plan, numbers, moves, 4)
}
