test "a late beat doesn't slow the tempo, and missed beats don't come in a rush" {
  (lateness, next) = each((0ms, 100ms), (3ms, 97ms), (100ms, 100ms), (1h, 100ms))
  var countdown = Countdown.new()
  countdown.run(5s, limit: 100ms)
  now = 5s + 100ms + lateness
  countdown.start_next(now, 100ms)
  expect countdown.left_at(now) == next
}
