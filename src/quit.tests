// What Q does, as a player sees it. Seed 3 begins with 2 6 9 5 3 and a cart for 36.
import ./app { Phase }
import ./playable { Playable }
import ./player { Player, all_keys, escape, first_beat, in_phase, longer_keys, opened, started }
import ./reader { Screen }

const question = "Quit this game? Y quits, N goes on."

fn after_first_beat() -> Player {
  var player = started(3)
  player.wait_beats(1)
  player
}

test "Q pauses a game and asks, and the same game then goes on" {
  var player = after_first_beat()
  before = player.screen()
  player.press(each("q", "Q"))
  expect not player.session.has_quit()
  for keys in ["q", "Q", "a", " ", "x"] {
    player.press(keys)
    expect player.screen().contains(question) and not player.screen().contains("PREVIEW")
  }

  player.wait(30s)
  player.press(each("n", "N", "p", "P", escape, "\r"))
  expect player.screen() == before and not player.session.has_quit()
  expect Screen.new(player.frame).below("BEATS TO THE FLAG").ends_with(" 18")
  player.expect_beat_after(first_beat)
}

test "a hurry goes on after the question" {
  var player = opened(started(3))
  player.press("\rq")
  player.wait(5s)
  player.press("n")
  expect player.screen().contains("= 36 ✓ +17")
  player.expect_beat_after(60ms)
  player.expect_on_beat(23, pays: 27)
}

test "the question can't be answered while the terminal is too small" {
  var player = after_first_beat()
  player.press("q")
  player.resize((79, 24))
  player.press(each("n", "y", "ny"))
  player.resize((80, 24))
  expect player.screen().contains(question) and not player.session.has_quit()
  player.press("n")
  expect player.beats_to_flag() == 18
}

test "Alt-Q only pauses a game, and a Q that comes later quits" {
  var player = after_first_beat()
  player.press("{escape}q")
  expect player.screen().contains("Paused. Press P to go on.") and not player.session.has_quit()
  player.wait(1s)
  player.press("q")
  expect player.session.has_quit()
}

test "a pause after the question is an ordinary one, in which Q quits at once" {
  var player = after_first_beat()
  player.press("qn{each("p", escape)}")
  player.wait(100ms)
  player.press("y")
  expect player.screen().contains("Paused. Press P to go on.") and not player.session.has_quit()
  player.press("q")
  expect player.session.has_quit()
}

test "Q quits at once before the start, in an ordinary pause and after a game" {
  var player = in_phase(each(:ready, :paused, :over))
  player.press(each("q", "Q"))
  expect player.session.has_quit()
}

test "in a terminal that's too small, Q quits at once in every phase, and Y does nothing" {
  var player = in_phase(each(Phase.all))
  player.resize((79, 24))
  player.press("y")
  expect not player.session.has_quit()
  player.press(each("q", "Q"))
  expect player.session.has_quit()
}

test "Y quits when Q has asked, and does nothing at any other time" {
  phase = each(Phase.all)
  var player = in_phase(phase)
  before = player.screen()
  player.press(each("y", "Y"))
  expect player.session.has_quit() == (phase is :asking_to_quit)
  expect player.app().phase == phase and player.screen() == before
}

fn ends_game(key: Str, gap: Duration) -> Bool {
  var player = after_first_beat()
  for _ in 0..4 {
    player.press(key)
    player.wait(gap)
  }

  player.session.has_quit()
}

test "no one key but Ctrl-C ends the program during a game, however often it's pressed" {
  gap = each(0s, 30ms, 1s)
  expect all_keys().filter(key => ends_game(key, gap)) == []
}

test "the question takes no key but its answers" {
  var player = after_first_beat()
  player.press("q")
  asked = player.screen()
  others = all_keys().filter(key => not key.starts_with(escape) or longer_keys.has(key))
  for key in others {
    if key.lower_ascii() is "y" | "n" | "p" | "\r" { continue }
    player.press(key)
    expect player.screen() == asked and not player.session.has_quit()
  }
}
