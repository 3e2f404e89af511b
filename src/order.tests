import ./triangle { Triangle, depth }

// Draws orders until one has these requests.
pub fn order_for(numbers: Preview, requests: [Int], made_from: DropCount = 1) -> Order {
  var rng = random.new(1)
  for _ in 0..100_000 {
    order = Order.new(numbers, made_from, edit rng, requests.size)
    if order.requests == requests { return order }
  }

  panic("{requests} isn't made from {numbers}")
}

// What the plan does with each number of the preview.
pub fn moves_of(order: Order) -> List<Step> {
  order.plan.filter(step => step is not :wait_for_flag)
}

test "the plan brings the request to a real tip" (numbers: Preview, drops: DropCount, seed: u64) {
  var rng = random.new(seed), bricks = Triangle.new()
  order = Order.new(numbers, drops, edit rng)
  for place, move in moves_of(order) {
    if move is :drop(column) { bricks.place(column, numbers[place]) }
  }

  expect bricks.rows[0].count(number => number > 0) == drops
  for _ in 0..depth { bricks.beat() }
  expect order.requests == [bricks.tip()]
}

test "any number of the preview can be asked for in any column" {
  var rng = random.new(1), requests = Set<Int>()
  for _ in 0..500 {
    requests.add(Order.new([1, 3, 5, 7, 9], 1, edit rng).requests[0])
  }

  expect requests == Set.of([1, 3, 5, 7, 9, 4, 12, 20, 28, 36, 6, 18, 30, 42, 54])
}

test "each later cart of a train takes one more drop, and asks for a new total" (
  numbers: Preview,
  seed: u64,
) {
  (drop_count, cart_count) = (each(1, 2, 3), each(2, 3))
  for preview in [numbers, [numbers[0]; 5]] {
    var rng = random.new(seed), bricks = Triangle.new(), totals = List<Int>()
    order = Order.new(preview, drop_count, edit rng, cart_count)
    for place, move in moves_of(order) {
      :drop(column) = move else continue
      if totals.size < drop_count { expect bricks.rows[0][column] == 0 }
      bricks.place(column, preview[place])
      expect totals.last() != bricks.top_total()
      totals.push(bricks.top_total())
    }

    expect order.requests.size == cart_count and order.requests == totals[drop_count - 1..]
    for place, request in order.requests {
      expect total_of(order.row_for(order.plan, place)) == request
    }
  }
}

test "a later drop may go in any brick, so requests sometimes go down" {
  var rng = random.new(1), after_36 = Set<Int>()
  for _ in 0..3000 {
    requests = Order.new([6, 1, 1, 1, 1], 1, edit rng, cart_count: 2).requests
    if requests[0] == 36 { after_36.add(requests[1]) }
  }

  expect after_36 == Set.of([6, 37, 40])
}
