// Takes the keys, brings the beats on time, and puts the screen together.
import colors { ColorSupport }
import extra/term_ui as ui
import extra/tui { Frame }
import ./app { App }
import ./banner
import ./countdown { Countdown }
import ./keys { action_for, ends_program, key_of }
import ./paint
import ./panel
import ./scene

// All that the view keeps from one event to the next.
pub type ViewState {
  pub readonly app: App,
  countdown: Countdown = Countdown.new(),
  // When Esc last paused a game.
  escaped_at: Duration? = none,
}

pub fn ViewState.new(app: App) -> ViewState { ViewState { app } }

// This runs again after every key or timer, so the app changes only inside a handler.
pub fn show(edit view: ViewState, palette: ColorSupport) {
  // Only the timer brings a beat, and only a key makes a move.
  claim never uses App.beat except [keep_time]
  claim before App.act(_, action) { last action_for returned pressed and pressed == action }
  claim App.act called or App.beat called or identical(view.app, old view.app)
  claim never uses ui.quit except [take_keys]

  // Nothing of a beat is carried into the next game.
  if view.app.phase is :over { view.countdown = Countdown.new() }

  ui.with_size((columns, rows) => {
    // The game waits while it can't be seen.
    is_visible = columns >= paint.columns and rows >= paint.rows
    take_keys(edit view, is_visible)
    if is_visible and view.app.phase is :playing {
      keep_time(edit view.app, edit view.countdown, ui.elapsed())
    } else {
      view.countdown.stop(ui.elapsed())
    }

    if not is_visible {
      return ui.text("Enlarge the terminal to {paint.columns} by {paint.rows}, or press Q to quit.")
    }

    ui.canvas((edit frame) => {
      (x, y) = ((columns - paint.columns) / 2, (rows - paint.rows) / 2)
      frame.put_frame(x, y, picture(view.app, palette))
    })
  })
}

fn take_keys(edit view: ViewState, is_visible: Bool) {
  claim before ui.quit() { not is_visible or last ends_program returned true }

  now = ui.elapsed()
  ui.intercept_keys(event => {
    key = key_of(event) else return false
    phase = view.app.phase
    if not is_visible {
      if key is :char('q') { ui.quit() }
    } else if ends_program(phase, key) {
      if not view.is_with_pausing_escape(now) { ui.quit() }
    } else if action_for(phase, key) is some(action) {
      if key is :escape and action is :pause { view.escaped_at = now }
      view.app.act(action)
    }

    true
  })
}

// A terminal sends Alt-Q as Esc and Q together, which would pause a game and then quit. term_ui
// reads its clock once for all the keys that arrive together, so just those have the same time.
fn ViewState.is_with_pausing_escape(self, now: Duration) -> Bool {
  @app.phase is :paused and @escaped_at == now
}

fn keep_time(edit app: App, edit countdown: Countdown, now: Duration) {
  // There's one timer, which brings one beat each time that it fires.
  claim ui.after.calls.size == 1
  claim if ui.after returned true { App.beat.calls.size == 1 } else { identical(app, old app) }

  // Only a beat puts time back on the countdown. After one that's on time, that's a whole beat.
  claim App.beat called
    or countdown.left_at(now) == min((old countdown).left_at(now), app.game.beat_length())
  claim if App.beat called and (old countdown).left_at(now) == 0s {
    countdown.left_at(now) == app.game.beat_length()
  }

  // The timer is set to what the countdown had left when it started.
  claim App.beat called or ui.after(delay: max(countdown.left, 0s)) called

  // The cart may just have been hurried.
  countdown.run(now, limit: app.game.beat_length())

  // A new name or delay is a new timer, so both change only when the countdown starts again.
  if ui.after("beat from {countdown.started_at else now}", max(countdown.left, 0s)) {
    app.beat()
    countdown.start_next(now, app.game.beat_length())
  }
}

fn picture(app: App, palette: ColorSupport) -> Frame {
  var frame = Frame.new((paint.columns, paint.rows))
  match app.phase {
    :ready => banner.draw_instructions(edit frame, "Press Enter to start.")
    :paused => banner.draw_instructions(edit frame, "Paused. Press P to go on.")
    :asking_to_quit => banner.draw_instructions(edit frame, "Quit this game? Y quits, N goes on.")
    :playing => {
      draw_game(edit frame, app)
      panel.draw(edit frame, app.game, palette)
    }
    :over => {
      draw_game(edit frame, app)
      banner.draw_game_over(edit frame, app)
    }
  }

  if app.phase is not :over { banner.draw_keys(edit frame) }
  frame
}

fn draw_game(edit frame: Frame, app: App) {
  scene.draw(edit frame, app.game)
  panel.draw_score(edit frame, app)
  if app.game.deliveries.latest() is some(made) { panel.draw_news(edit frame, made) }
}
