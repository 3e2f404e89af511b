// Trains, as a player meets them. Each appears with the preview 2 6 9 5 3.
import ./app { playing }
import ./game { game_with_train, start_distance }
import ./player { Player }

const at_left_edge = "aaaa "
const in_middle = "aaaadd "

fn meeting(requests: [Int]) -> Player { Player.at(playing(game_with_train(requests))) }

// Discards the 2 after beat 1, and drops the 6 in the middle after beat 2.
fn opened(requests: [Int]) -> Player {
  var player = meeting(requests)
  for keys in ["x", in_middle] {
    player.wait_beats(1)
    player.press(keys)
  }

  player
}

// The number in the chute, and its dots.
fn Player.chute(self) -> (Int, Int)? { (try @state.game.rain.in_chute(), @screen().count("•")) }

fn Player.top_row(self) -> [Int; 5] { @state.game.bricks.rows[0] }

test "a number is held while the row is exact, and the row is swept after the last cart" {
  var player = opened([36, 45])
  for _ in 3..=20 {
    player.wait_beats(1)
    expect player.chute() == (9, 4)
  }

  expect player.top_row() == [0, 0, 6, 0, 0] and player.state.game.loading?.load == 36
  player.press(at_left_edge)
  player.wait_beats(5)
  expect player.top_row() == [9, 0, 6, 0, 0]
  player.wait_beats(1)
  expect player.top_row() == [0; 5] and player.state.game.loading?.load == 45
  expect player.chute() is none and player.state.game.cart.distance == start_distance
}

test "a held number can be discarded, and the next is held in its turn" {
  var player = opened([36, 45])
  player.wait_beats(1)
  player.press("x")
  player.wait_beats(10)
  expect player.chute() == (5, 4)
}

test "nothing is held for a row that isn't exact, and only a train's first number gets 8 dots" {
  var player = meeting([36, 45, 27]), dots = List<Int>()
  for _ in 1..=33 {
    player.wait_beats(1)
    dots.push(player.screen().count("•"))
  }

  expect dots[..19] == [8, 7, 6, 5, 4, 3, 2, 1, 0, 4, 3, 2, 1, 0, 4, 3, 2, 1, 0]
  expect dots[19..] == [4, 3, 2, 1, 0, 4, 3, 2, 1, 0, 4, 3, 0, 8]
}

test "nothing is held for a train's last cart" {
  var player = opened([36, 45])
  player.wait_beats(18)
  player.press(at_left_edge)
  player.wait_beats(4)
  expect player.chute() == (5, 1)
}

test "Enter hurries one cart of a train at a time" {
  var player = opened([36, 45])
  player.press("\r")
  for beat in 3..=20 {
    player.wait(60ms)
    if beat == 10 { player.press(" ") }
    expect player.top_row() == [0, 0, 6, 0, 0] and player.chute() == (9, 4)
  }

  expect player.state.game.cart.place == 1 and player.state.game.beat_length() == 1m / 70
  player.press("{at_left_edge}\r")
  expect player.screen().contains("= 45 ✓ +5")
  player.expect_beat_after(60ms)
}
