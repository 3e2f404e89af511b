// A player for tests, at a Session, which runs the view with no terminal.
import colors { ColorSupport }
import extra/term_ui as ui
import extra/tui { Frame }
import ./app { App }
import ./countdown { Countdown }
import ./game { flag_distance, moves_for, turn_beats }
import ./order { Move }
import ./view { show }

pub table Stroke | keys: Str {
  left           | "a"
  right          | "d"
  drop_in        | " "
  discard        | "x"
  clear          | "c"
  hurry          | "\r"
  pause          | "p"
  new_game       | "n"
}

pub data Player {
  state: App,
  countdown: Countdown,
  escaped_at: Duration? = none,
  palette: ColorSupport,
  session: ui.Session,
  frame: Frame,
}

pub fn Player.new(seed: u64) -> Player { Player.at(App.new(seed)) }

pub fn Player.at(state: App, palette: ColorSupport = :ansi256) -> Player {
  var player = Player {
    state,
    countdown: Countdown.new(),
    palette,
    session: ui.Session.new((80, 24)),
    frame: Frame.new((0, 0)),
  }

  player.look()
  player
}

pub fn Player.look(edit self) {
  edit state = @state
  edit countdown = @countdown
  edit escaped_at = @escaped_at
  palette = @palette
  @frame = @session.render((edit provider) => with ui.View = edit provider {
    show(edit state, edit countdown, edit escaped_at, palette)
  })
}

pub fn Player.screen(self) -> Text { @frame.text() }

pub fn Player.press(edit self, keys: Str) {
  @session.send_keys(keys, uses_alt: false)  // as in main
  @look()
}

pub fn Player.resize(edit self, size: (Int, Int)) {
  @session.resize(size)
  @look()
}

pub fn Player.wait(edit self, time: Duration) {
  @session.advance(time)
  @look()
}

pub fn Player.wait_beats(edit self, beats: Int) {
  for _ in 0..beats { @wait(@state.game.beat_length()) }
}

pub fn Player.wait_for_next_cart(edit self) {
  @wait_beats(@state.game.cart.distance - flag_distance + 1)
}

// Expects the next beat to come after exactly this long, and to move the cart once.
pub fn Player.expect_beat_after(edit self, length: Duration) {
  before = @state.game.cart.distance
  @wait(length - 1us)
  expect @state.game.cart.distance == before
  @wait(1us)
  cart = @state.game.cart
  expect cart.distance == before - 1 + if before == flag_distance { turn_beats(cart) } else { 0 }
}

pub fn keys_for(move: Move) -> Text {
  if move is :drop(column) { "aaaa{"d".repeat(column)} " } else { "x" }
}

pub fn Player.follow_plan(edit self) {
  plan = moves_for(@state.game.cart)
  for move in plan {
    @wait_beats(1)
    @press(keys_for(move))
  }
}

pub fn started(seed: u64) -> Player {
  var player = Player.new(seed)
  player.press("\r")
  player
}

// Fills carts with no screen, which is much quicker. The last has just passed the flag.
pub fn after_filling(carts: Int) -> Player {
  var state = App.new(1)
  state.act(:hurry)
  for _ in 0..carts {
    (plan, beats) = (moves_for(state.game.cart), turn_beats(state.game.cart))
    for move in plan {
      state.beat()
      if move is :drop(column) {
        for _ in 0..4 { state.act(:left) }
        for _ in 0..column { state.act(:right) }
      }

      state.act(if move is :discard { :discard } else { :drop_in })
    }

    for _ in plan.size..beats { state.beat() }
  }

  expect state.game.cart.serial == carts and state.game.lives_lost == 0
  Player.at(state)
}
