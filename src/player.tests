// A player for tests, at a Session, which runs the view with no terminal.
import colors { ColorSupport }
import extra/term_ui as ui
import extra/tui { Frame }
import ./app { App, Phase, playing }
import ./cart { Cart, flag_distance }
import ./game { Game, game_with }
import ./order { DropCount }
import ./playable { Move, Playable, beats_until_judged, coupled_turn, first_turn, turn_beats }
import ./rain { Preview, Rain }
import ./reader { Screen }
import ./view { ViewState, show }

pub const escape = "\x1b"
pub const backspace = "\x7f"

// These slide the chute from wherever it is, and drop its number.
pub const at_left_edge = "aaaa "
pub const in_middle = "aaaadd "

// How long a beat lasts until a cart is filled.
pub const first_beat = 1m / 70

pub table Stroke | keys: Str {
  left           | "a"
  right          | "d"
  drop_in        | " "
  discard        | "x"
  clear          | "c"
  hurry          | "\r"
  pause          | "p"
  new_game       | "n"
}

pub data Player { view: ViewState, palette: ColorSupport, session: ui.Session, frame: Frame }

pub fn Player.new(seed: u64) -> Player { Player.at(App.new(seed)) }

pub fn Player.at(app: App, palette: ColorSupport = :ansi256) -> Player {
  session = ui.Session.new((80, 24))
  var player = Player { view: ViewState.new(app), palette, session, frame: Frame.new((0, 0)) }
  player.look()
  player
}

pub fn Player.look(edit self) {
  edit view = @view
  palette = @palette
  @frame =
    @session.render((edit provider) => with ui.View = edit provider { show(edit view, palette) })
}

pub fn Player.app(self) -> read App { @view.app }

pub fn Player.game(self) -> read Game { @view.app.game }

pub fn Player.screen(self) -> Text { @frame.text() }

pub fn Player.hint(self) -> Text? { Screen.new(@frame).hint() }

// The request and the preview, as the panel shows them.
pub fn Player.order(self) -> (Int, Text) {
  screen = Screen.new(@frame)
  (screen.large_number_below("THIS CART WANTS"), screen.below("PREVIEW").words().list().join(" "))
}

pub fn Player.beats_to_flag(self) -> Int { Screen.new(@frame).beats_to_flag() }

// The number in the chute, and its dots.
pub fn Player.chute(self) -> (Int, Int)? { (try @game().rain.in_chute(), @screen().count("•")) }

pub fn Player.top_row(self) -> [Int; 5] { @game().bricks.rows[0] }

pub fn Player.press(edit self, keys: Str) {
  @session.send_keys(keys, uses_alt: false)  // as in main
  @look()
}

pub fn Player.resize(edit self, size: (Int, Int)) {
  @session.resize(size)
  @look()
}

pub fn Player.wait(edit self, time: Duration) {
  @session.advance(time)
  @look()
}

pub Player is Playable {
  fn next_cart(self) -> Cart { @game().cart }

  fn wait_beats(edit self, beats: Int) {
    for _ in 0..beats { @wait(@game().beat_length()) }
  }

  fn play(edit self, move: Move) {
    @press(if move is :drop(column) { "aaaa{"d".repeat(column)} " } else { "x" })
  }
}

// Presses each of these after a beat of its own.
pub fn Player.play_turns(edit self, turns: [Str]) {
  for keys in turns {
    @wait_beats(1)
    @press(keys)
  }
}

// Expects the next beat to come after exactly this long, and to move the cart once.
pub fn Player.expect_beat_after(edit self, length: Duration) {
  before = @game().cart.distance
  @wait(length - 1us)
  expect @game().cart.distance == before
  @wait(1us)
  cart = @game().cart
  expect cart.distance == before - 1 + if before == flag_distance { turn_beats(cart) } else { 0 }
}

// Waits until this many beats have passed since the train appeared.
pub fn Player.wait_until(edit self, beat: Int) {
  while @beats_passed() < beat and @app().phase is :playing { @wait_beats(1) }
}

// This holds for the train and the arrival after it.
pub fn Player.beats_passed(self) -> Int {
  cart = @game().cart
  earlier_carts = cart.serial - cart.place
  appeared_on = if earlier_carts == 0 { 0 } else { first_turn + coupled_turn * (earlier_carts - 1) }
  appeared_on + beats_until_judged(coupled: cart.place) - cart.distance
}

// Expects the score and the lives to change on just this beat, and by this much.
pub fn Player.expect_on_beat(edit self, beat: Int, pays: Int = 0, costs: Int = 0) {
  before = copy @game()
  @wait_until(beat - 1)
  expect @game().tally.score == before.tally.score
    and @game().tally.lives_lost == before.tally.lives_lost
  @wait_beats(1)
  expect @game().tally.score == before.tally.score + pays
  expect @game().tally.lives_lost == before.tally.lives_lost + costs
}

pub fn started(seed: u64) -> Player {
  var player = Player.new(seed)
  player.press("\r")
  player
}

// A player at the start of a game whose first arrival has these requests. The rain is seed 3's,
// with the preview 2 6 9 5 3, unless another is given.
pub fn meeting(
  requests: [Int],
  rain: Rain? = none,
  made_from: DropCount = 1,
  lives_lost: Size = 0,
  palette: ColorSupport = :ansi256,
) -> Player {
  Player.at(
    playing(game_with(requests, rain else Game.new(3).rain, made_from, lives_lost)),
    palette,
  )
}

// Makes 36 from 2 6 9 5 3: discards the 2 after beat 1, presses `keys_between`, and drops the 6 in
// the middle after beat 2.
pub fn opened(take player: Player, keys_between: Str = "") -> Player {
  for keys in ["x{keys_between}", " "] {
    player.expect_beat_after(first_beat)
    player.press(keys)
  }

  expect player.screen().contains("= 36 ✓ Enter for +17")
  player
}

// Fills carts with no screen, which is much quicker. The last has just passed the flag.
pub fn after_filling(carts: Int) -> Player {
  var game = Game.new(1)
  game.fill_carts(carts)
  expect game.cart.serial == carts and game.tally.lives_lost == 0
  Player.at(playing(game, seed: 1))
}

// Misses three arrivals, and returns the preview that each appeared with.
pub fn Player.lose(edit self) -> List<Preview> {
  var previews = List<Preview>()
  for lives_left in reverse 0..3 {
    previews.push(@game().rain.preview)
    @wait_beats(first_turn)
    while lives_left > 0 and @game().cart.place > 0 { @wait_beats(coupled_turn) }
  }

  @wait_beats(3)
  expect @app().phase is :over
  previews
}

// A player of seed 3 who has just reached this phase.
pub fn in_phase(phase: Phase) -> Player {
  var player = Player.new(3)
  if phase is not :ready { player.press("\r") }
  if phase is :paused { player.press("p") }
  if phase is :asking_to_quit { player.press("q") }
  if phase is :over { _ = player.lose() }
  expect player.app().phase == phase and not player.session.has_quit()
  player
}

// The arrows, Home, End, Delete, F1, F2, Shift-F2, the keypad's 1 and a letter that isn't ASCII.
pub const longer_keys = [
  "\x1b[A", "\x1b[B", "\x1b[C", "\x1b[D", "\x1b[H", "\x1b[F", "\x1b[3~", "\x1bOP", "\x1bOQ",
  "\x1b[1;2Q", "\x1bOq", "é",
]

// What a terminal sends for each key but Ctrl-C, with Alt and without.
pub fn all_keys() -> List<Text> {
  var keys = longer_keys.map(key => "{key}")
  for code in 0..128 {
    if code != 3 {
      keys.append(["{Char(u8(code))}", "{escape}{Char(u8(code))}"])
    }
  }

  keys
}
