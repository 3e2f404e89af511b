// What C and Backspace do, as a player sees it. Seed 3 begins with 2 6 9 5 3 and a cart for 36.
import ./playable { Playable }
import ./player { Player, backspace, opened, started }

fn after(turns: [Str]) -> Player {
  var player = started(3)
  player.play_turns(turns)
  player
}

fn Player.row(self, row: Int) -> List<Int> { copy @game().bricks.rows[row][..5 - row] }

// The 2 is at the left edge and the 6 in the middle, until the 2 is cleared after beat 3.
fn made_exact_by_a_clear() -> Player {
  var player = after(["aa ", "dd "])
  expect player.screen().contains("= 38, 2 too many")
  player.play_turns(["aac"])
  expect player.screen().contains("= 36 ✓ Enter for +16") and player.chute() == (9, 4)
  player
}

test "a row that a clear makes exact fills the cart" {
  var player = made_exact_by_a_clear()
  player.wait_beats(19)
  expect player.game().tally.score == 0
  player.wait_beats(1)
  expect player.screen().contains("♥ ♥ ♥    Score 10 ")
}

test "a row that a clear makes exact can be hurried" {
  var player = made_exact_by_a_clear()
  player.press("\r")
  for _ in 4..=20 { player.expect_beat_after(60ms) }
  player.wait_beats(3)
  expect player.screen().contains("♥ ♥ ♥    Score 26 ")
}

test "sums that have left the top row tumble on after a clear" {
  // Terminals send either of these for Backspace.
  var player = after([" ", each(backspace, "\x08")])
  expect player.row(0) == [0, 0, 0, 0, 0] and player.row(1) == [0, 2, 2, 0]
  player.wait_beats(1)
  expect player.row(1) == [0, 0, 0, 0] and player.row(2) == [2, 4, 2]
}

test "a number that's cleared at once is gone, and the hint stays away" {
  var player = after([" c"])
  expect player.chute() is none and player.game().rain.preview[..4] == [6, 9, 5, 3]
  for _ in 0..6 {
    expect player.game().bricks.rows == [[0; 5]; 5] and player.hint() is none
    player.wait_beats(1)
  }
}

test "a clear doesn't bring back a covered number" {
  expect after([" ", " C"]).row(0) == [0, 0, 0, 0, 0]
}

test "a clear at the flag counts, and one that's a beat later doesn't" {
  (beat, received, hearts) = each((19, 0, "♥ ♥ ♡"), (20, 36, "♥ ♥ ♥"))
  var player = opened(started(3))
  player.wait_beats(beat - 2)
  player.press("c")
  player.wait_beats(22 - beat)
  expect player.game().deliveries.latest() is none
  player.wait_beats(1)
  expect player.game().deliveries.latest()?.received == received
  expect player.screen().contains(hearts)
}

test "a clear does nothing over an empty brick, or in a pause" {
  var player = after([""])
  before = player.screen()
  player.press("c")
  expect player.screen() == before and player.chute() == (2, 8)
  expect player.hint() == "in 1 drop"
  player.press("x")
  player.play_turns([" "])
  player.press(each("pcp", "p{backspace}p", "ac"))
  expect player.app().phase is :playing and player.row(0) == [0, 0, 6, 0, 0]
}

test "a clear does nothing before the start" {
  var player = Player.new(3)
  before = player.screen()
  player.press(each("c", backspace))
  expect player.screen() == before
}

test "a clear does nothing after the game is over" {
  var player = started(3)
  player.wait_beats(60)
  player.play_turns([" "])
  player.wait_beats(2)
  expect player.app().phase is :over and player.row(0)[2] > 0
  before = player.screen()
  player.press(each("c", backspace))
  expect player.screen() == before
}

test "a clear does nothing while the terminal is too small" {
  var player = opened(started(3))
  player.resize((79, 24))
  player.press(each("c", backspace))
  player.resize((80, 24))
  expect player.row(0) == [0, 0, 6, 0, 0]
}
