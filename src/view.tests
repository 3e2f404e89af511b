import ./game { start_distance }
import ./playable { Playable, moves_for, turn_beats }
import ./player { Player, Stroke, after_filling, escape, first_beat, started }
import ./rain { Preview }

const left = "\x1b[D"
const right = "\x1b[C"
const up = "\x1b[A"
const down = "\x1b[B"

test "nothing moves until the game is started, or while it's paused" {
  var player = Player.new(1)
  player.wait_beats(3)
  player.press("\r")
  player.wait_beats(1)
  expect player.state.game.cart.distance == start_distance - 1
  player.press("p")
  paused = player.state.game
  player.press(" xa")
  player.wait_beats(3)
  now = player.state.game
  expect now.cart == paused.cart and now.bricks == paused.bricks and now.chute == paused.chute
  expect now.rain.in_chute() == paused.rain.in_chute()
  player.press("p")
  player.wait_beats(1)
  expect player.state.game.cart.distance == start_distance - 2
}

test "the game comes back from a pause just as it was" {
  var player = started(1)
  player.follow_plan()
  player.wait_beats(1)
  before = player.screen()
  player.press(each("p", escape))
  expect player.screen().contains("Paused")
  player.press("ad xn")
  player.wait(1h)
  player.press(each("p", escape, "\r"))
  expect player.screen() == before
}

test "the chute slides, and stops at each end" {
  var player = started(1)
  player.press(each(left, "a", "A"))
  expect player.state.game.chute == 1
  player.press(left.repeat(5))
  expect player.state.game.chute == 0
  player.press(each(right, "d").repeat(9))
  expect player.state.game.chute == 4
}

test "one key drops a number in, and another discards it" {
  var player = started(1)
  shown = player.state.game.rain.preview
  player.wait_beats(1)
  player.press(each(up, "w", "x"))
  player.wait_beats(1)
  player.press(each(down, "s", " "))
  expect player.top_row() == [0, 0, shown[1], 0, 0]
}

test "a letter with Ctrl makes no move" {
  var player = started(1)
  player.wait_beats(1)
  before = player.screen()

  // A, D, P, Q, S, W and X
  player.press(each("\x01", "\x04", "\x10", "\x11", "\x13", "\x17", "\x18"))
  expect player.screen() == before and not player.session.has_quit()
}

test "the keys can fill cart after cart" (seed: u64) {
  var player = started(seed)
  for _ in 0..5 {
    player.follow_plan()
    player.press("\r")
    player.wait_for_next_cart()
  }

  // The last two are a train, whose five moves take 5 of the 19 + 5 beats that hurrying could save.
  player.wait_beats(3)
  expect player.state.game.filled == 5 and player.state.game.score == 3 * 24 + 2 * 10 + 19 + 20
}

test "the beat after a hurry is a whole one, and a filled cart shortens the next" {
  var player = started(1)
  player.follow_plan()
  player.press("\r")
  for _ in 0..15 { player.wait(60ms) }
  player.wait(850ms)
  expect player.state.game.cart.distance == start_distance
  player.wait(8ms)
  expect player.state.game.cart.distance == start_distance - 1
  player.wait_beats(2)
  expect player.state.game.filled == 1
  player.wait(815ms)
  expect player.state.game.cart.distance == start_distance - 4
}

// From 233 carts on, an ordinary beat is shorter than the 60 ms of a hurry.
test "each beat takes its exact time, at slow and fast tempos, hurried or not" {
  var player = after_filling(each(0, 7, 30, 100, 232, 1000))
  is_hurried = each(false, true)
  for is_played in [true, false, true] {
    first = player.state.game.cart
    for _ in first.place..first.order.requests.size {
      (plan, beats) = (moves_for(player.state.game.cart), turn_beats(player.state.game.cart))
      for beat in 0..beats {
        if is_hurried and beat == plan.size { player.press("\r") }
        is_racing = is_hurried and is_played and beat >= plan.size
        usual = 1m / (70 + 4 * player.state.game.filled)
        player.expect_beat_after(if is_racing { min(usual, 60ms) } else { usual })
        if is_played and plan.get(beat) is some(move) { player.play(move) }
      }
    }
  }

  expect player.state.game.lives_lost == 1
}

test "a move doesn't delay the beat" {
  var player = started(1)
  player.wait_beats(1)
  player.wait(500ms)
  player.press(each("a", "d", " ", "x", "c", "n"))
  player.expect_beat_after(first_beat - 500ms)
}

test "a hurry late in a beat doesn't delay it" {
  var player = after_filling(each(0, 1003))  // Both are followed by a lone cart.
  player.follow_plan()
  player.wait(player.state.game.beat_length() - 2ms)
  player.press("\r")
  player.wait(2ms)
  expect player.state.game.cart.beats_saved == 14
  expect player.state.game.cart.distance == start_distance - 6
}

test "tapping P, or shrinking the terminal, doesn't stall the game" {
  var player = started(1)
  is_tapping = each(true, false)
  for _ in 0..18 {
    player.wait(500ms)
    if is_tapping {
      player.press("pp")
    } else {
      player.resize((79, 24))
      player.resize((80, 24))
    }
  }

  // Nine seconds are ten and a half beats.
  expect player.state.game.cart.distance == start_distance - 10
}

test "the beat goes on from where it was after a pause" {
  var player = started(1)
  player.wait(500ms)
  player.press(each("p", "q"))
  player.wait(each(1ms, 1h))
  player.press(each("p", "\r"))
  player.expect_beat_after(first_beat - 500ms)
}

test "a new game's first beat is a whole one, however fast the last game was" {
  var player = after_filling(240)
  _ = player.lose()
  player.wait(each(0s, 1h))
  player.press("n")
  player.expect_beat_after(first_beat)
}

type Percent = Int where 0 <= it < 100
type Beats = Int where 1 <= it <= 20

type Step =
  | press(Stroke)
  | wait(Percent)  // for that share of what's left of the beat
  | hide(Percent)  // in a terminal that's too small, for that share of two seconds
  | finish(Beats)

fn Player.whole_beat(self) -> Duration {
  usual = 1m / (70 + 4 * @state.game.filled)
  if @state.game.cart.beats_saved is none { usual } else { min(usual, 60ms) }
}

// Takes the steps, and expects each beat to end just when it has been in play for its length.
fn Player.time_beats(edit self, steps: [Step]) {
  var time_left = @whole_beat()
  for step in steps {
    match step {
      :press(stroke) => {
        @press(stroke.keys)
        time_left = min(time_left, @whole_beat())
      }
      :wait(percent) => {
        time = time_left * percent / 100
        @wait(time)
        if @state.phase is :playing { time_left -= time }
      }
      :hide(percent) => {
        @resize((79, 24))
        @wait(2s * percent / 100)
        @resize((80, 24))
      }
      :finish(beats) => for _ in 0..beats {
        if @state.phase is :paused { @press("p") }
        @expect_beat_after(time_left)
        if @state.phase is :over { @press("n") }
        time_left = @whole_beat()
      }
    }
  }
}

test "whatever is pressed, a beat ends on time, or sooner if it's hurried" (steps: List<Step>) {
  var player = after_filling(each(0, 240))
  if each(false, true) { player.follow_plan() }  // Random steps seldom make a row exact.
  player.time_beats(steps + [:finish(2)])
}

test "the third miss ends the game, and only N starts another" {
  var player = started(1)
  player.follow_plan()
  player.wait_beats(start_distance - 5 + 3 * 20 - 1)
  expect player.state.phase is :playing
  player.wait_beats(1)
  player.press("\r xp")
  expect player.state.phase is :over and player.state.best == 10
  player.press("n")
  expect player.state.phase is :playing and player.state.game.score == 0
  player.wait_beats(start_distance + 2 * 20)
  expect player.state.phase is :over and player.state.best == 10
}

test "N deals a game that hasn't been played yet" (seed: u64) {
  var player = started(seed), dealt = List<List<Preview>>()
  for _ in 0..4 {
    previews = player.lose()
    expect not dealt.has(previews)
    dealt.push(previews)
    player.press("n")
  }
}

test "after N, the first train is again the 4th arrival" {
  var player = after_filling(each(0, 5, 6))
  _ = player.lose()
  player.press("n")
  for _ in 1..=3 {
    expect not player.screen().contains("TRAIN")
    player.follow_plan()
    player.wait_for_next_cart()
  }

  expect player.screen().contains("TRAIN") and player.state.game.cart.order.requests.size == 2
}

test "the game waits while the terminal is too small" {
  var player = started(1)
  player.resize(each((79, 24), (80, 23)))
  player.wait_beats(3)
  expect player.screen().contains("Enlarge") and player.state.game.cart.distance == start_distance
  player.resize((120, 40))
  player.wait_beats(1)
  expect player.screen().contains("×6") and player.state.game.cart.distance == start_distance - 1
  player.press("qy")
  expect player.session.has_quit()
}

test "no key makes a move while the terminal is too small" {
  var player = started(1)
  player.wait_beats(1)
  before = player.screen()
  player.resize((79, 24))
  player.press(each("a", " ", "x", "\r"))
  player.resize((80, 24))
  expect player.screen() == before
}

test "a larger terminal has the whole picture in its middle" {
  var player = started(1), expected = Frame.new((120, 40))
  expected.put_frame(20, 8, player.frame)
  player.resize((120, 40))
  expect player.screen() == expected.text()
}

test "a screen of any size can be drawn" (columns: u8, rows: u8) {
  var player = started(1)
  player.session.resize((Int(columns), Int(rows)))
  player.wait_beats(2)
}

test "each phase says what to press next, and a pause hides the numbers" {
  var player = Player.new(1)
  expect player.screen().contains("Press Enter to start") and player.screen().contains("Q quit")
  player.press("\r")
  expect player.screen().contains("PREVIEW") and player.screen().contains("♥ ♥ ♥")
  player.press("p")
  expect player.screen().contains("Paused") and not player.screen().contains("PREVIEW")
  player.press("p")
  player.follow_plan()
  player.wait_beats(18 + 20)
  expect player.screen().contains("♥ ♥ ♡    Score 10      Carts 1")
  expect player.screen().contains("74 beats a minute")
  player.wait_beats(40)
  expect player.screen().contains("1 cart filled") and player.screen().contains("Press N")
}
