// What Enter does, as a player sees it. Seed 3 begins with 2 6 9 5 3 and a cart for 36.
import ./cart { flag_distance, start_distance }
import ./game { Game }
import ./pace
import ./playable { Playable, score_for }
import ./player { Player, Stroke, first_beat, opened, started }

fn Player.expect_filled(edit self, score: Int) {
  while @game().deliveries.latest() is none { @wait_beats(1) }
  expect @screen().contains("Exactly 36!") and @screen().contains("♥ ♥ ♥    Score {score} ")
}

test "holding Enter down from the start hurries nothing, and costs no life" {
  var player = started(3)
  for _ in 0..200 {
    player.wait(25ms)
    player.press("\r")
  }

  expect player.screen().contains("♥ ♥ ♥")
  expect player.game().cart.serial == 0 and player.game().cart.distance == start_distance - 5
}

test "an early Enter isn't remembered, and one on an exact row hurries the cart" {
  var player = opened(started(3), keys_between: "\r")
  player.wait(first_beat - 1ms)
  expect player.screen().contains("= 36 ✓ Enter for +17") and not player.screen().contains("≡")
  player.press("\r")
  player.expect_filled(score: 27)
}

test "during a hurry the panel shows the bonus, and doesn't offer Enter" {
  var player = opened(started(3))
  player.press("\r")
  for _ in 0..18 {
    expect player.screen().contains("= 36 ✓ +17") and not player.screen().contains("Enter for")
    player.wait_beats(1)
  }

  player.expect_filled(score: 27)
}

test "Space can't spoil a hurried row, and leaves the number in the chute" {
  var player = opened(started(3))
  player.press("\r")
  while player.game().cart.distance > flag_distance {
    player.expect_beat_after(60ms)
    before = player.screen()
    player.press(" ")
    expect player.top_row() == [0, 0, 6, 0, 0] and player.screen() == before
  }

  player.expect_filled(score: 27)
}

test "C can't spoil a hurried row" {
  var player = opened(started(3))
  player.press("\r")
  while player.game().cart.serial == 0 {
    before = player.screen()
    player.press("c")
    expect player.top_row() == [0, 0, 6, 0, 0] and player.screen() == before
    player.expect_beat_after(60ms)
  }

  player.expect_filled(score: 27)
}

test "Enter doesn't hurry a row that was exact and now has too much" {
  var player = opened(started(3))
  player.wait_beats(1)
  player.press("a \r")
  expect player.screen().contains("= 72, 36 too many")
  player.expect_beat_after(first_beat)
}

test "the Enter that ends a pause doesn't hurry, and the next one does" {
  var player = opened(started(3))
  player.press("p\r")
  player.expect_beat_after(first_beat)
  player.press("\r")
  player.expect_beat_after(60ms)
  player.expect_filled(score: 26)
}

test "sliding, discarding, spilling and pausing work in a hurry, and dropping does after it" {
  var player = opened(started(3))
  player.press("\r")
  player.wait_beats(1)
  player.press("ax")
  expect player.game().chute == 1 and player.game().rain.preview[0] == 5
  player.wait_beats(5)
  expect player.game().rain.preview[0] == 3
  player.press("p")
  player.wait(1h)
  player.press("p")
  player.expect_beat_after(60ms)

  while player.game().loading is none { player.wait_beats(1) }
  player.wait_beats(1)
  number = player.game().rain.preview[0]
  player.press(" ")
  expect player.top_row() == [0, number, 0, 0, 0]
}

// There are two strokes for each beat from the hurry to the tip.
test "a hurried cart is filled, whatever is pressed" (seed: u64, strokes: [[Stroke; 2]; 18]) {
  var player = started(seed)
  player.follow_plan()
  player.press("\r")
  for in_one_beat in strokes {
    for stroke in in_one_beat { player.press(stroke.keys) }
    if player.app().phase is :paused { player.press("\r") }
    player.wait_beats(1)
  }

  expect player.screen().contains("♥ ♥ ♥    Score 24 ")
}

test "hurrying lasts until the flag, and scores a point for each beat saved" (seed: u64) {
  var game = Game.new(seed)
  game.follow_plan()
  game.hurry()
  game.beat()
  game.hurry()
  expect game.beat_length() == 60ms
  game.wait_for_next_cart()
  expect game.beat_length() == pace.beat_length(0)
  game.wait_beats(3)
  expect game.tally.score == score_for(1, beats_saved: 14)
}

test "a cart with an empty row can't be hurried, and scores nothing" {
  var game = Game.new(1)
  game.hurry()
  expect game.beat_length() == pace.beat_length(0)
  game.wait_beats(start_distance)
  expect game.tally.lives_lost == 1 and game.tally.score == 0
}
