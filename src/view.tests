// How the screen is laid out. screen.tests checks that what it says is true.
import ./playable { Playable, beats_until_judged, first_turn }
import ./player { Player, started }

test "a larger terminal has the whole picture in its middle" {
  var player = started(1), expected = Frame.new((120, 40))
  expected.put_frame(20, 8, player.frame)
  player.resize((120, 40))
  expect player.screen() == expected.text()
}

test "a screen of any size can be drawn" (columns: u8, rows: u8) {
  var player = started(1)
  player.session.resize((Int(columns), Int(rows)))
  player.wait_beats(2)
}

test "each phase says what to press next, and a pause hides the numbers" {
  var player = Player.new(1)
  expect player.screen().contains("Press Enter to start") and player.screen().contains("Q quit")
  player.press("\r")
  expect player.screen().contains("PREVIEW") and player.screen().contains("♥ ♥ ♥")
  player.press("p")
  expect player.screen().contains("Paused") and not player.screen().contains("PREVIEW")
  player.press("p")
  player.fill_carts(1)
  player.wait_beats(beats_until_judged())
  expect player.screen().contains("♥ ♥ ♡    Score 10      Carts 1")
  expect player.screen().contains("74 beats a minute")
  player.wait_beats(2 * first_turn)
  expect player.screen().contains("1 cart filled") and player.screen().contains("Press N")
}
