// When the hint shows, and when it speaks of clearing. screen.tests checks all that it says.
// Seed 3 begins with 2 6 9 5 3 and a cart for 36.
import ./playable { Playable }
import ./player { Stroke, meeting, started }
import ./rain { rain_with }
import ./reader { Screen }

test "the hint stays through moves that use no number, goes at a drop, and comes with the next cart" {
  var player = started(3)
  for keys in ["", "aa", " ", "x", "\r", "pp"] {
    player.press(keys)
    expect player.hint() == "in 1 drop"
  }

  player.wait_beats(1)
  player.press(" ")
  for _ in 1..20 {
    expect player.screen().contains("34 to go") and player.hint() is none
    player.wait_beats(1)
  }

  expect player.hint() == "in 1 drop"
}

test "the hint stays while the first number waits, and goes on the beat that it spills" {
  var player = started(3)
  for _ in 0..8 {
    player.wait_beats(1)
    expect player.state.game.rain.in_chute() == 2 and player.hint() == "in 1 drop"
  }

  player.wait_beats(1)
  expect player.state.game.rain.in_chute() is none and player.hint() is none
}

test "the hint goes at a discard, even if the preview then looks the same" {
  var player = started(55939)
  player.wait_beats(1)
  expect player.state.game.rain.preview == [7; 5] and player.hint() == "in 1 drop"
  player.press("x")
  expect player.state.game.rain.preview == [7; 5] and player.hint() is none
}

// There may be a stroke on each beat of three carts.
test "the hint shows from a cart's arrival until a number leaves" (
  seed: u64,
  strokes: [Stroke?; 60],
) {
  var player = started(seed), has_number_come = false, has_number_left = false
  for beat, stroke in strokes {
    if beat % 20 == 0 { (has_number_come, has_number_left) = (false, false) }
    for keys in ["", stroke?.keys else ""] {
      player.press(keys)
      if player.state.phase is :paused { player.press("p") }

      is_chute_full = player.screen().contains("•")
      if is_chute_full { has_number_come = true }
      if has_number_come and not is_chute_full { has_number_left = true }
      expect (player.hint() is none) == has_number_left
    }

    player.wait_beats(1)
  }
}

test "the hint says that its count needs a clear, and those words go with it" {
  var player = meeting([6, 9], rain_with([2, 5, 1, 9, 5]), made_from: 2)
  expect player.hint() == "in 2 drops with clearing" and player.screen().contains("TRAIN  6 → 9")
  expect Screen.new(player.frame).large_number_below("THIS CART WANTS") == 6
  player.wait_beats(1)
  player.press("x")
  expect player.hint() is none and not player.screen().contains("clearing")
}

test "the hint doesn't speak of clearing if a number can cover another" {
  expect meeting([24, 6], rain_with([4, 1, 9, 5, 3])).hint() == "in 2 drops"
}
