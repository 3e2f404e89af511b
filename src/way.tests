import ./order { fills, order_for }

test "a way has to fill the carts in their order" {
  order = order_for([2, 6, 9, 5, 3], [36, 45, 27])
  flag = Step.wait_for_flag
  way: Way = [:discard, :drop(2), flag, :drop(0), flag, :discard, :drop(2), flag]
  claim fills(way, order)
  expect order.row_for(way, 0) == [0, 0, 6, 0, 0]
  expect order.row_for(way, 1) == [9, 0, 6, 0, 0]
  expect order.row_for(way, 2) == [9, 0, 3, 0, 0]

  // This makes 45 and then 27, but never 36.
  claim not fills([:drop(0), :drop(2), flag, :drop(0), flag, :discard, :drop(2), flag], order)
}
