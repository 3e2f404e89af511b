import ./triangle { Triangle, depth }

test "the plan brings the request to a real tip" (numbers: Preview, drops: DropCount, seed: u64) {
  var rng = random.new(seed), bricks = Triangle.new()
  order = Order.new(numbers, drops, edit rng)
  for place, move in order.plan {
    if move is :drop(column) { bricks.place(column, numbers[place]) }
  }

  expect bricks.rows[0].count(number => number > 0) == drops
  for _ in 0..depth { bricks.beat() }
  expect bricks.tip() == order.request
}

test "any number of the preview can be asked for in any column" {
  var rng = random.new(1), requests = Set<Int>()
  for _ in 0..500 {
    requests.add(Order.new([1, 3, 5, 7, 9], 1, edit rng).request)
  }

  expect requests == Set.of([1, 3, 5, 7, 9, 4, 12, 20, 28, 36, 6, 18, 30, 42, 54])
}
