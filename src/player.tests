// A player for tests, at a Session, which runs the view with no terminal.
import colors { ColorSupport }
import extra/term_ui as ui
import extra/tui { Frame }
import ./app { App, playing }
import ./countdown { Countdown }
import ./game { Cart, Game, flag_distance }
import ./order { Move }
import ./playable { Playable, turn_beats }
import ./view { show }

pub table Stroke | keys: Str {
  left           | "a"
  right          | "d"
  drop_in        | " "
  discard        | "x"
  clear          | "c"
  hurry          | "\r"
  pause          | "p"
  new_game       | "n"
}

pub data Player {
  state: App,
  countdown: Countdown,
  escaped_at: Duration? = none,
  palette: ColorSupport,
  session: ui.Session,
  frame: Frame,
}

pub fn Player.new(seed: u64) -> Player { Player.at(App.new(seed)) }

pub fn Player.at(state: App, palette: ColorSupport = :ansi256) -> Player {
  var player = Player {
    state,
    countdown: Countdown.new(),
    palette,
    session: ui.Session.new((80, 24)),
    frame: Frame.new((0, 0)),
  }

  player.look()
  player
}

pub fn Player.look(edit self) {
  edit state = @state
  edit countdown = @countdown
  edit escaped_at = @escaped_at
  palette = @palette
  @frame = @session.render((edit provider) => with ui.View = edit provider {
    show(edit state, edit countdown, edit escaped_at, palette)
  })
}

pub fn Player.screen(self) -> Text { @frame.text() }

pub fn Player.press(edit self, keys: Str) {
  @session.send_keys(keys, uses_alt: false)  // as in main
  @look()
}

pub fn Player.resize(edit self, size: (Int, Int)) {
  @session.resize(size)
  @look()
}

pub fn Player.wait(edit self, time: Duration) {
  @session.advance(time)
  @look()
}

pub Player is Playable {
  fn next_cart(self) -> Cart { @state.game.cart }

  fn wait_beats(edit self, beats: Int) {
    for _ in 0..beats { @wait(@state.game.beat_length()) }
  }

  fn play(edit self, move: Move) {
    @press(if move is :drop(column) { "aaaa{"d".repeat(column)} " } else { "x" })
  }
}

// Expects the next beat to come after exactly this long, and to move the cart once.
pub fn Player.expect_beat_after(edit self, length: Duration) {
  before = @state.game.cart.distance
  @wait(length - 1us)
  expect @state.game.cart.distance == before
  @wait(1us)
  cart = @state.game.cart
  expect cart.distance == before - 1 + if before == flag_distance { turn_beats(cart) } else { 0 }
}

pub fn started(seed: u64) -> Player {
  var player = Player.new(seed)
  player.press("\r")
  player
}

// Fills carts with no screen, which is much quicker. The last has just passed the flag.
pub fn after_filling(carts: Int) -> Player {
  var game = Game.new(1)
  game.fill_carts(carts)
  expect game.cart.serial == carts and game.lives_lost == 0
  Player.at(playing(game, seed: 1))
}
