// How a game ends, and what N then does.
import ./playable { Playable, beats_until_judged }
import ./player { after_filling, started }
import ./rain { Preview }

test "the third miss ends the game, and only N starts another" {
  var player = started(1)
  player.fill_carts(1)
  player.wait_beats(beats_until_judged(arrivals: 2) - 1)
  expect player.app().phase is :playing
  player.wait_beats(1)
  player.press("\r xp")
  expect player.app().phase is :over and player.app().best == 10
  player.press("n")
  expect player.app().phase is :playing and player.game().tally.score == 0
  player.wait_beats(beats_until_judged(arrivals: 2))
  expect player.app().phase is :over and player.app().best == 10
}

test "N deals a game that hasn't been played yet" (seed: u64) {
  var player = started(seed), dealt = List<List<Preview>>()
  for _ in 0..4 {
    previews = player.lose()
    expect not dealt.has(previews)
    dealt.push(previews)
    player.press("n")
  }
}

test "after N, the first train is again the 4th arrival" {
  var player = after_filling(each(0, 5, 6))
  _ = player.lose()
  player.press("n")
  for _ in 1..=3 {
    expect not player.screen().contains("TRAIN")
    player.fill_carts(1)
  }

  expect player.screen().contains("TRAIN") and player.game().cart.order.requests.size == 2
}

test "after the largest seed, N deals the game of seed 0" {
  var player = started(18446744073709551615)
  expect player.order() == (9, "9 8 8 4 9")
  _ = player.lose()
  player.press("n")
  expect player.order() == (8, "3 3 5 1 8") and player.order() == started(0).order()
  expect player.screen().lines()[22].is_blank()
}
