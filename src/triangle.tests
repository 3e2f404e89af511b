fn bricks(triangle: Triangle, row: Column) -> List<Int> { copy triangle.rows[row][..width - row] }

test "a number spreads down one row on each beat" {
  var triangle = Triangle.new()
  triangle.place(2, 1)
  expect bricks(triangle, 1) == [0, 0, 0, 0]
  triangle.beat()
  expect bricks(triangle, 1) == [0, 1, 1, 0] and bricks(triangle, 2) == [0, 0, 0]
  triangle.beat()
  expect bricks(triangle, 2) == [1, 2, 1] and bricks(triangle, 3) == [0, 0]
  triangle.beat()
  expect bricks(triangle, 3) == [3, 3] and triangle.tip() == 0
  triangle.beat()
  expect triangle.tip() == 6
}

test "a number replaces the one in its brick" {
  var triangle = Triangle.new()
  triangle.place(1, 9)
  triangle.place(1, 2)
  expect bricks(triangle, 0) == [0, 2, 0, 0, 0] and triangle.top_total() == 8
}

test "sums that have left the top row reach the tip after it's swept" (numbers: [Digit; width]) {
  var triangle = Triangle.new()
  for column in 0..width { triangle.place(column, numbers[column]) }
  total = triangle.top_total()
  for _ in 0..depth {
    triangle.beat()
    triangle.sweep_top()
  }

  expect triangle.tip() == total
  triangle.beat()
  expect triangle.tip() == 0
}
