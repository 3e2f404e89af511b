// When the hint shows, what it counts, and how the news of a miss shows the hint's way. Seed 3
// begins with 2 6 9 5 3 and a cart for 36.
import random
import ./order { Order, moves_of }
import ./playable { Playable }
import ./player { Player, Stroke, in_middle, meeting, started }
import ./rain { Rain, rain_with }
import ./reader { Screen }
import ./screen { expect_true_screen }

test "the hint stays through moves that use no number, goes at a drop, and comes with the next cart" {
  var player = started(3)
  for keys in ["", "aa", " ", "x", "\r", "pp"] {
    player.press(keys)
    expect player.hint() == "in 1 drop"
  }

  player.wait_beats(1)
  player.press(" ")
  for _ in 1..20 {
    expect player.screen().contains("34 to go") and player.hint() is none
    player.wait_beats(1)
  }

  expect player.hint() == "in 1 drop"
}

test "the hint stays while the first number waits, and goes on the beat that it spills" {
  var player = started(3)
  for _ in 0..8 {
    player.wait_beats(1)
    expect player.game().rain.in_chute() == 2 and player.hint() == "in 1 drop"
  }

  player.wait_beats(1)
  expect player.game().rain.in_chute() is none and player.hint() is none
}

test "the hint goes at a discard, even if the preview then looks the same" {
  var player = started(55939)
  player.wait_beats(1)
  expect player.game().rain.preview == [7; 5] and player.hint() == "in 1 drop"
  player.press("x")
  expect player.game().rain.preview == [7; 5] and player.hint() is none
}

// There may be a stroke on each beat of three carts.
test "the hint shows from a cart's arrival until a number leaves" (
  seed: u64,
  strokes: [Stroke?; 60],
) {
  var player = started(seed), has_number_come = false, has_number_left = false
  for beat, stroke in strokes {
    if beat % 20 == 0 { (has_number_come, has_number_left) = (false, false) }
    for keys in ["", stroke?.keys else ""] {
      player.press(keys)
      if player.app().phase is :paused { player.press("p") }

      is_chute_full = player.screen().contains("•")
      if is_chute_full { has_number_come = true }
      if has_number_come and not is_chute_full { has_number_left = true }
      expect (player.hint() is none) == has_number_left
    }

    player.wait_beats(1)
  }
}

test "the hint says that its count needs a clear, and those words go with it" {
  var player = meeting([6, 9], rain_with([2, 5, 1, 9, 5]), made_from: 2)
  expect player.hint() == "in 2 drops with clearing" and player.screen().contains("TRAIN  6 → 9")
  expect Screen.new(player.frame).large_number_below("THIS CART WANTS") == 6
  player.wait_beats(1)
  player.press("x")
  expect player.hint() is none and not player.screen().contains("clearing")
}

test "the hint doesn't speak of clearing if a number can cover another" {
  expect meeting([24, 6], rain_with([4, 1, 9, 5, 3])).hint() == "in 2 drops"
}

test "the hint has the fewest drops, even if the cart was made from more" {
  expect meeting([24], rain_with([3, 2, 6, 1, 1]), made_from: 2).hint() == "in 1 drop"
  expect meeting([73], rain_with([9, 8, 7, 5, 2]), made_from: 4).hint() == "in 3 drops"
}

test "a train's hint has the fewest drops that fill all its carts" {
  rain = rain_with([3, 2, 6, 1, 1])
  expect meeting([24, 30], rain, made_from: each(1, 2)).hint() == "in 2 drops"
  expect meeting([24, 48], rain, made_from: 2).hint() == "in 3 drops"
}

test "the panel lists a train's requests, and gives one hint for them all" {
  (pair, trio) = (meeting([36, 45]), meeting([36, 45, 27]))
  expect pair.screen().contains("TRAIN  36 → 45") and pair.hint() == "in 2 drops"
  expect trio.screen().contains("TRAIN  36 → 45 → 27")
  expect trio.hint() == "in 3 drops"
}

// It's made from 3 drops. But 3×4 + 2×6 is 24, and clearing either of those leaves 12.
fn meeting_24_and_12() -> Player { meeting([24, 12], rain_with([3, 2, 6, 1, 1]), made_from: 2) }

test "the hint counts a way in which a clear saves a drop, and that way fills the train" {
  var player = meeting_24_and_12()
  expect player.hint() == "in 2 drops with clearing"
  player.play_turns(["a ", in_middle])
  player.wait_until(20)
  player.press("c")
  player.expect_on_beat(23, pays: 10)
  player.expect_on_beat(29, pays: 30)
}

test "after a miss, the news gives the rows of a way in which a clear saves a drop" {
  var player = meeting_24_and_12()
  player.wait_until(23)
  expect player.screen().contains("Wanted 24, got 0. From 3 2 6 1 1, one way was 3×4 + 2×6.")
  player.wait_until(29)
  expect ["2×6", "3×4"].any(way => player.screen().contains("one way was {way}."))
}

test "a train's later miss shows the shortest way, and not the one that it was made from" {
  var player = meeting([24, 30], rain_with([3, 2, 6, 1, 1]), made_from: 2)
  wanted = player.game().cart.order
  expect moves_of(wanted) is [:drop(1 | 3), :drop(2), :drop(0 | 4), :discard, :discard]
  player.expect_on_beat(23, costs: 1)
  player.expect_on_beat(29)
  expect ["6×4 + 1×6", "1×6 + 6×4"].any(way => {
    player.screen().contains("Wanted 30, got 0. No life lost. From 3 2 6 1 1, one way was {way}.")
  })
}

test "the hint of any train counts a way that may have clears" (rain_seed: u64, seed: u64) {
  var rng = random.new(seed)
  (numbers, drops) = (Rain.new(rain_seed), each(2, 3))
  requests = Order.new(numbers.preview, drops, edit rng, cart_count: each(2, 3)).requests
  expect_true_screen(meeting(requests, numbers, made_from: drops))
}
