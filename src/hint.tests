// When the hint shows. Seed 3 begins with 2 6 9 5 3 and a cart for 36.
import ./player { Player, started }
import ./reader { Screen }

fn Player.hint(self) -> Text? { Screen.new(@frame).hint() }

test "the hint stays through moves that use no number, goes at a drop, and comes with the next cart" {
  var player = started(3)
  for keys in ["", "aa", " ", "x", "\r", "pp"] {
    player.press(keys)
    expect player.hint() == "in 1 drop"
  }

  player.wait_beats(1)
  player.press(" ")
  for _ in 1..20 {
    expect player.screen().contains("34 to go") and player.hint() is none
    player.wait_beats(1)
  }

  expect player.hint() == "in 1 drop"
}

test "the hint stays while the first number waits, and goes on the beat that it spills" {
  var player = started(3)
  for _ in 0..8 {
    player.wait_beats(1)
    expect player.state.game.rain.in_chute() == 2 and player.hint() == "in 1 drop"
  }

  player.wait_beats(1)
  expect player.state.game.rain.in_chute() is none and player.hint() is none
}

test "the hint goes at a discard, even if the preview then looks the same" {
  var player = started(55939)
  player.wait_beats(1)
  expect player.state.game.rain.preview == [7; 5] and player.hint() == "in 1 drop"
  player.press("x")
  expect player.state.game.rain.preview == [7; 5] and player.hint() is none
}
