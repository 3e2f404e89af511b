// When the beats come. main.tests has the stalls, which need a terminal.
import ./cart { start_distance }
import ./playable { Playable, moves_for, turn_beats, usual_beat }
import ./player { Player, Stroke, after_filling, first_beat, started }

test "the beat after a hurry is a whole one, and a filled cart shortens the next" {
  var player = started(1)
  player.follow_plan()
  player.press("\r")
  for _ in 0..15 { player.wait(60ms) }
  player.wait(850ms)
  expect player.game().cart.distance == start_distance
  player.wait(8ms)
  expect player.game().cart.distance == start_distance - 1
  player.wait_beats(2)
  expect player.game().tally.filled == 1
  player.wait(815ms)
  expect player.game().cart.distance == start_distance - 4
}

// From 233 carts on, an ordinary beat is shorter than the 60 ms of a hurry.
test "each beat takes its exact time, at slow and fast tempos, hurried or not" {
  var player = after_filling(each(0, 7, 30, 100, 232, 1000))
  is_hurried = each(false, true)
  for is_played in [true, false, true] {
    first = player.game().cart
    for _ in first.place..first.order.requests.size {
      (plan, beats) = (moves_for(player.game().cart), turn_beats(player.game().cart))
      for beat in 0..beats {
        if is_hurried and beat == plan.size { player.press("\r") }
        is_racing = is_hurried and is_played and beat >= plan.size
        usual = usual_beat(player.game().tally.filled)
        player.expect_beat_after(if is_racing { min(usual, 60ms) } else { usual })
        if is_played and plan.get(beat) is some(move) { player.play(move) }
      }
    }
  }

  expect player.game().tally.lives_lost == 1
}

test "a move doesn't delay the beat" {
  var player = started(1)
  player.wait_beats(1)
  player.wait(500ms)
  player.press(each("a", "d", " ", "x", "c", "n"))
  player.expect_beat_after(first_beat - 500ms)
}

test "a hurry late in a beat doesn't delay it" {
  var player = after_filling(each(0, 1003))  // Both are followed by a lone cart.
  player.follow_plan()
  player.wait(player.game().beat_length() - 2ms)
  player.press("\r")
  player.wait(2ms)
  expect player.game().cart.beats_saved == 14
  expect player.game().cart.distance == start_distance - 6
}

test "tapping P, or shrinking the terminal, doesn't stall the game" {
  var player = started(1)
  is_tapping = each(true, false)
  for _ in 0..18 {
    player.wait(500ms)
    if is_tapping {
      player.press("pp")
    } else {
      player.resize((79, 24))
      player.resize((80, 24))
    }
  }

  // Nine seconds are ten and a half beats.
  expect player.game().cart.distance == start_distance - 10
}

test "the beat goes on from where it was after a pause" {
  var player = started(1)
  player.wait(500ms)
  player.press(each("p", "q"))
  player.wait(each(1ms, 1h))
  player.press(each("p", "\r"))
  player.expect_beat_after(first_beat - 500ms)
}

test "a new game's first beat is a whole one, however fast the last game was" {
  var player = after_filling(240)
  _ = player.lose()
  player.wait(each(0s, 1h))
  player.press("n")
  player.expect_beat_after(first_beat)
}

test "the game waits while the terminal is too small" {
  var player = started(1)
  player.resize(each((79, 24), (80, 23)))
  player.wait_beats(3)
  expect player.screen().contains("Enlarge") and player.game().cart.distance == start_distance
  player.resize((120, 40))
  player.wait_beats(1)
  expect player.screen().contains("×6") and player.game().cart.distance == start_distance - 1
  player.press("qy")
  expect player.session.has_quit()
}

type Percent = Int where 0 <= it < 100
type Beats = Int where 1 <= it <= 20

type Input =
  | press(Stroke)
  | wait(Percent)  // for that share of what's left of the beat
  | hide(Percent)  // in a terminal that's too small, for that share of two seconds
  | finish(Beats)

fn Player.whole_beat(self) -> Duration {
  usual = usual_beat(@game().tally.filled)
  if @game().cart.beats_saved is none { usual } else { min(usual, 60ms) }
}

// Takes the inputs, and expects each beat to end just when it has been in play for its length.
fn Player.time_beats(edit self, inputs: [Input]) {
  var time_left = @whole_beat()
  for input in inputs {
    match input {
      :press(stroke) => {
        @press(stroke.keys)
        time_left = min(time_left, @whole_beat())
      }
      :wait(percent) => {
        time = time_left * percent / 100
        @wait(time)
        if @app().phase is :playing { time_left -= time }
      }
      :hide(percent) => {
        @resize((79, 24))
        @wait(2s * percent / 100)
        @resize((80, 24))
      }
      :finish(beats) => for _ in 0..beats {
        if @app().phase is :paused { @press("p") }
        @expect_beat_after(time_left)
        if @app().phase is :over { @press("n") }
        time_left = @whole_beat()
      }
    }
  }
}

test "whatever is pressed, a beat ends on time, or sooner if it's hurried" (inputs: List<Input>) {
  var player = after_filling(each(0, 240))
  if each(false, true) { player.follow_plan() }  // Random inputs seldom make a row exact.
  player.time_beats(inputs + [:finish(2)])
}
