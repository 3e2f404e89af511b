// What each key does. Q, Enter in play, C and N have quit.tests, hurry.tests, clear.tests and
// new_game.tests.
import ./cart { start_distance }
import ./playable { Playable, score_for }
import ./player { Player, all_keys, escape, in_phase, longer_keys, started }
import ./reader { Screen }

const left = "\x1b[D"
const right = "\x1b[C"
const up = "\x1b[A"
const down = "\x1b[B"

test "Space, S and the down arrow start the game too, and make no move" {
  var player = Player.new(3)
  player.press(each("axcpny", "AXCPNY"))
  expect player.screen().contains("Press Enter to start.")
  player.press(each(" ", "s", "S", down))
  expect player.beats_to_flag() == 19 and player.order() == (36, "2 6 9 5 3")
  expect player.top_row() == [0; 5] and player.chute() is none and player.game().chute == 2
}

// The phase that a key leads to, for what a terminal sends.
table phase_after_key(phase: Phase, sent: Str) -> Phase? {
  :ready                     | "\r" or " " or "s" or "S" or "\x1b[B" => :playing
  :playing                   | "\x1b" or "p" or "P"                  => :paused
  :playing                   | "q" or "Q"                            => :asking_to_quit
  :paused or :asking_to_quit | "\r" or "\x1b" or "p" or "P"          => :playing
  :asking_to_quit or :over   | "n" or "N"                            => :playing
  _                          | _                                     => none
}

test "in each phase, just its own keys lead to another" {
  phase = each(Phase.all)
  app = copy in_phase(phase).app()
  for sent in all_keys().filter(sent => sent.size == 1 or longer_keys.has(sent)) {
    var player = Player.at(app)
    player.press(sent)
    expect player.app().phase == (phase_after_key(phase, sent) else phase)
  }
}

test "nothing moves until the game is started, or while it's paused" {
  var player = Player.new(1)
  player.wait_beats(3)
  player.press("\r")
  player.wait_beats(1)
  expect player.game().cart.distance == start_distance - 1
  player.press("p")
  paused = copy player.game()
  player.press(" xa")
  player.wait_beats(3)
  now = player.game()
  expect now.cart == paused.cart and now.bricks == paused.bricks and now.chute == paused.chute
  expect now.rain.in_chute() == paused.rain.in_chute()
  player.press("p")
  player.wait_beats(1)
  expect player.game().cart.distance == start_distance - 2
}

test "the game comes back from a pause just as it was" {
  var player = started(1)
  player.follow_plan()
  player.wait_beats(1)
  before = player.screen()
  player.press(each("p", escape))
  expect player.screen().contains("Paused")
  player.press("ad xn")
  player.wait(1h)
  player.press(each("p", escape, "\r"))
  expect player.screen() == before
}

test "the chute slides, and stops at each end" {
  var player = started(1)
  player.press(each(left, "a", "A"))
  expect player.game().chute == 1
  player.press(left.repeat(5))
  expect player.game().chute == 0
  player.press(each(right, "d").repeat(9))
  expect player.game().chute == 4
}

test "one key drops a number in, and another discards it" {
  var player = started(1)
  shown = player.game().rain.preview
  player.wait_beats(1)
  player.press(each(up, "w", "x"))
  player.wait_beats(1)
  player.press(each(down, "s", " "))
  expect player.top_row() == [0, 0, shown[1], 0, 0]
}

test "a letter with Ctrl makes no move" {
  var player = started(1)
  player.wait_beats(1)
  before = player.screen()

  // A, D, P, Q, S, W and X
  player.press(each("\x01", "\x04", "\x10", "\x11", "\x13", "\x17", "\x18"))
  expect player.screen() == before and not player.session.has_quit()
}

test "the keys can fill cart after cart" (seed: u64) {
  var player = started(seed)
  for _ in 0..5 {
    player.follow_plan()
    player.press("\r")
    player.wait_for_next_cart()
  }

  // Five moves leave 14 of a lone cart's 19 beats to save, and 19 of the train's 24.
  beats_saved = 3 * 14 + 19
  player.wait_beats(3)
  expect player.game().tally.filled == 5
  expect player.game().tally.score == score_for(5, beats_saved, pairs: 1)
}

test "no key makes a move while the terminal is too small" {
  var player = started(1)
  player.wait_beats(1)
  before = player.screen()
  player.resize((79, 24))
  player.press(each("a", " ", "x", "\r"))
  player.resize((80, 24))
  expect player.screen() == before
}

test "the example in README.md plays as it says" {
  var player = started(3)
  expect player.order() == (36, "2 6 9 5 3")
  player.play_turns(["X", " "])
  expect Screen.new(player.frame).below("TOP ROW") == "6×6" and player.screen().contains("= 36 ✓")
  player.expect_on_beat(23, pays: 10)
  expect player.screen().contains("Exactly 36! The beat quickens.")
  expect player.screen().lines()[0].contains("Score 10 ")
}
