// Trains, as a player meets them. Most appear with the preview 2 6 9 5 3.
import random
import ./cart { start_distance }
import ./order { Order, moves_of }
import ./playable { Playable, beats_until_judged, score_for }
import ./player { Player, at_left_edge, first_beat, in_middle, meeting, opened, started }
import ./rain { Rain, rain_with }
import ./reader { Screen }

test "a number is held while the row is exact, and the row is swept after the last cart" {
  var player = opened(meeting([36, 45]))
  for _ in 3..=20 {
    player.wait_beats(1)
    expect player.chute() == (9, 4)
  }

  expect player.top_row() == [0, 0, 6, 0, 0] and player.game().loading?.load == 36
  player.press(at_left_edge)
  player.wait_beats(5)
  expect player.top_row() == [9, 0, 6, 0, 0]
  player.wait_beats(1)
  expect player.top_row() == [0; 5] and player.game().loading?.load == 45
  expect player.chute() is none and player.game().cart.distance == start_distance
}

test "a held number can be discarded, and the next is held in its turn" {
  var player = opened(meeting([36, 45]))
  player.wait_beats(1)
  player.press("x")
  player.wait_beats(10)
  expect player.chute() == (5, 4)
}

test "nothing is held for a row that isn't exact, and only a train's first number gets 8 dots" {
  var player = meeting([36, 45, 27]), dots = List<Int>()
  for _ in 1..=33 {
    player.wait_beats(1)
    dots.push(player.screen().count("•"))
  }

  expect dots[..19] == [8, 7, 6, 5, 4, 3, 2, 1, 0, 4, 3, 2, 1, 0, 4, 3, 2, 1, 0]
  expect dots[19..] == [4, 3, 2, 1, 0, 4, 3, 2, 1, 0, 4, 3, 0, 8]
}

test "a held number loses its dots again once a clear has spoiled the row" {
  var player = opened(meeting([36, 45]))
  player.wait_until(10)
  expect player.screen().contains("Held") and player.screen().contains("36 → 45")
  player.press("c")
  expect not player.screen().contains("Held") and player.chute() == (9, 4)
  for dots in [3, 2, 1] {
    player.wait_beats(1)
    expect player.chute() == (9, dots)
  }

  player.wait_beats(1)
  expect player.beats_passed() == 14 and player.chute() is none
}

test "a row that a clear makes exact holds the number in the chute" {
  var player = meeting([36, 45])
  player.play_turns([at_left_edge, in_middle, "", "aac"])
  player.wait_until(19)
  expect player.screen().contains("Held") and player.chute() == (9, 3)
}

test "a clear works again once a hurried cart has passed the flag, and that cart is filled" {
  var player = opened(meeting([36, 45]))
  player.press("\r")
  player.wait_until(20)
  player.press("c")
  expect player.top_row() == [0; 5]
  player.expect_on_beat(23, pays: 27)
}

test "nothing is held for a train's last cart" {
  var player = opened(meeting([36, 45]))
  player.wait_beats(18)
  player.press(at_left_edge)
  player.wait_beats(4)
  expect player.chute() == (5, 1)
}

test "Enter hurries one cart of a train at a time" {
  var player = opened(meeting([36, 45]))
  player.press("\r")
  for beat in 3..=20 {
    player.wait(60ms)
    if beat == 10 { player.press(" ") }
    expect player.top_row() == [0, 0, 6, 0, 0] and player.chute() == (9, 4)
  }

  expect player.game().cart.place == 1 and player.game().beat_length() == first_beat
  player.press("{at_left_edge}\r")
  expect player.screen().contains("= 45 ✓ +5")
  player.expect_beat_after(60ms)
  player.expect_on_beat(23, pays: 27)
  player.expect_on_beat(29, pays: score_for(1, beats_saved: 5, pairs: 1))
}

test "a whole train of two pays 20 more with its last cart" {
  var player = opened(meeting([36, 45]))
  player.wait_until(20)
  player.press(at_left_edge)
  player.expect_on_beat(23, pays: 10)
  expect player.screen().contains("Exactly 36! The beat quickens.")
  player.expect_on_beat(29, pays: 30)
  expect player.screen().contains("Exactly 45! A whole train, for a bonus of 20!")
  expect player.screen().contains("Carts 2") and player.screen().contains("78 beats a minute")
}

test "a drop that's too soon costs the first cart and the bonus, but fills the second" {
  var player = opened(meeting([36, 45]))
  player.wait_until(19)
  player.press(at_left_edge)
  player.expect_on_beat(23, costs: 1)
  expect player.screen().contains("Wanted 36, got 45. From 2 6 9 5 3, one way was 6×6.")
  player.expect_on_beat(29, pays: 10)
  expect player.screen().contains("Exactly 45! The beat quickens.")
}

test "a number that's held and never dropped spills, and the second cart costs a life" {
  var player = opened(meeting([36, 45]))
  player.expect_on_beat(23, pays: 10)
  expect player.chute() == (9, 1)
  player.wait_beats(1)
  expect player.chute() is none
  player.expect_on_beat(29, costs: 1)
  expect ["6×6 + 9×1", "9×1 + 6×6"].any(way => {
    player.screen().contains("Wanted 45, got 36. From 2 6 9 5 3, one way was {way}.")
  })
}

test "a whole train of three pays 30 more, and its last drop may cover another" {
  var player = opened(meeting([36, 45, 27]))
  player.wait_until(20)
  player.press(at_left_edge)
  player.wait_until(21)
  player.press("x")
  player.expect_on_beat(23, pays: 10)
  player.wait_until(26)
  player.press(in_middle)
  player.expect_on_beat(29, pays: 10)
  player.wait_until(31)
  expect player.top_row() == [9, 0, 3, 0, 0]
  player.wait_until(32)
  expect player.top_row() == [0; 5]
  player.expect_on_beat(35, pays: 40)
}

test "a train that's left alone costs one life, at its first cart" {
  var player = meeting([36, 45, 27])
  player.expect_on_beat(23, costs: 1)
  expect not player.screen().contains("No life lost")
  for (beat, request) in [(29, 45), (35, 27)] {
    player.expect_on_beat(beat)
    expect player.screen()
      .contains("Wanted {request}, got 0. No life lost. From 2 6 9 5 3, one way")
  }

  expect player.game().deliveries.made.map(made => made.is_exact()) == [false; 3]

  // The lone cart behind it costs a life of its own.
  player.wait_beats(19)
  expect player.game().tally.lives_lost == 1
  player.wait_beats(1)
  expect player.game().tally.lives_lost == 2
}

test "on the last life, a train's first miss ends the game" {
  var player = meeting([36, 45, 27], lives_lost: 2)
  player.expect_on_beat(23, costs: 1)
  expect player.app().phase is :over
}

test "a cart that's filled between two misses doesn't put a second life at stake" {
  var player = opened(meeting([36, 45, 27]))
  player.wait_until(19)
  player.press(at_left_edge)
  player.expect_on_beat(23, costs: 1)
  player.expect_on_beat(29, pays: 10)
  player.expect_on_beat(35)
}

test "the panel says to wait while a number is held, and then turns to the next cart" {
  var player = opened(meeting([36, 45]))
  expect not player.screen().contains("Held")
  for _ in 3..=19 {
    player.wait_beats(1)
    expect player.screen().contains("Held")
  }

  player.wait_beats(1)
  screen = Screen.new(player.frame)
  expect screen.large_number_below("THIS CART WANTS") == 45 and screen.hint() is none
  expect screen.below("BEATS TO THE FLAG").ends_with("─ 5")
  expect screen.below("TOP ROW", 2) == "= 36, 9 to go"
  expect player.screen().contains("TRAIN  36 → 45") and not player.screen().contains("Held")
}

test "the panel says not to drop a held number, even with the cart on the flag" {
  var player = meeting([12, 18], rain_with([3, 6, 6, 9, 3]))
  player.wait_beats(1)
  player.press("a ")
  for _ in 2..=19 {
    player.wait_beats(1)
    expect Screen.new(player.frame).below("PREVIEW", 2) == "Held: don't drop it yet"
  }

  expect Screen.new(player.frame).below("BEATS TO THE FLAG").ends_with("─ 0")
  player.wait_beats(1)
  expect not player.screen().contains("Held")
  player.press(at_left_edge)
  player.expect_on_beat(23, pays: 10)
  player.expect_on_beat(29, pays: 30)
}

// This player never looks at the flag, and knows nothing of when a cart takes its row.
test "playing each number as soon as the panel doesn't forbid it fills any train" (
  rain_seed: u64,
  seed: u64,
) {
  var rng = random.new(seed)
  (numbers, drops) = (Rain.new(rain_seed), 1 + rng.below(3))
  wanted = Order.new(numbers.preview, drops, edit rng, cart_count: each(2, 3))
  var player = meeting(wanted.requests, numbers, made_from: drops)
  for move in moves_of(player.game().cart.order) {
    player.wait_beats(1)
    while player.screen().contains("don't drop") { player.wait_beats(1) }
    if player.game().cart.is_last() and player.screen().contains("✓ Enter") { break }
    player.play(move)
  }

  player.wait_until(beats_until_judged(coupled: wanted.requests.size - 1))
  expect player.game().deliveries.made.map(made => made.received) == wanted.requests
}

test "carts are drawn coupled, even in a hurry, and each keeps its verdict" {
  var player = opened(meeting([36, 45, 27]))
  player.press("\r")
  player.wait_until(15)
  expect player.screen().contains("▜  36   ▛═══▜  45   ▛═══▜  27   ▛\n")
  expect player.screen().contains("≡≡≡")
  player.wait_until(32)
  expect player.screen().contains("✓ +27     ✗ missed")
}

// Expects the cart's request and the preview, plays the turns, and waits for the next cart.
fn Player.fill(edit self, request: Int, preview: Str, turns: [Str]) {
  expect @order() == (request, preview)
  @play_turns(turns)
  @wait_for_next_cart()
}

test "seed 3 deals the same three carts and train as it always has" {
  var player = started(3)
  player.fill(36, "2 6 9 5 3", ["x", in_middle])
  player.fill(12, "8 6 4 9 3", ["x", "x", "x", "x", "a "])
  player.fill(24, "6 6 3 6 6", [" "])
  expect player.screen().contains("TRAIN  12 → 18")
  player.fill(12, "3 6 6 9 3", [" "])
  player.press(at_left_edge)
  player.wait_for_next_cart()
  expect player.order() == (15, "9 3 6 6 6")
  player.wait_beats(3)
  expect player.screen().lines()[0].words().list().join(" ")
    == "♥ ♥ ♥ Score 70 Carts 5 Best 70 90 beats a minute"
}
