// What Q does, as a player sees it. Seed 3 begins with 2 6 9 5 3 and a cart for 36.
import ./player { Player, started }
import ./reader { Screen }

const escape = "\x1b"
const question = "Quit this game? Y quits, N goes on."

fn after_first_beat() -> Player {
  var player = started(3)
  player.wait_beats(1)
  player
}

test "Q pauses a game and asks, and the same game then goes on" {
  var player = after_first_beat()
  before = player.screen()
  player.press(each("q", "Q"))
  expect not player.session.has_quit()
  for keys in ["q", "Q", "a", " ", "x"] {
    player.press(keys)
    expect player.screen().contains(question) and not player.screen().contains("PREVIEW")
  }

  player.wait(30s)
  player.press(each("n", "N", "p", "P", escape, "\r"))
  expect player.screen() == before and not player.session.has_quit()
  expect Screen.new(player.frame).below("BEATS TO THE FLAG").ends_with(" 18")
  player.expect_beat_after(1m / 70)
}
