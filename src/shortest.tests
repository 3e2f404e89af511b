import ./order { order_for }

test "a way may clear several bricks, or clear one and then drop a number" {
  (requests, drops) = each(([22, 20], 2), ([44, 45], 3))
  way = shortest_way(order_for([2, 6, 9, 5, 3], requests, made_from: 3))
  expect drops_in(way) == drops and has_clear(way)
}

test "a way has no clear if that wouldn't save a drop" {
  // 2×6 + 6×1 and a clear would do, but so does a 3 in the middle that the 2 then covers.
  way = shortest_way(order_for([3, 2, 6, 1, 1], [18, 12], made_from: 2))
  expect way == [:drop(2), :wait_for_flag, :drop(2), :wait_for_flag]
}
