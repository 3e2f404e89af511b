// The proof that no one key ends the program during a game, however often it's pressed, and however
// many beats pass in between. The program never runs it.
import extra/tui { Key }
import ./app { App }
import ./keys { action_for, ends_program }

pub fn ends_by_repeating(take app: App, key: Key, beats_between: [Size]) -> Bool {
  require app.phase is :playing
  claim not result

  for beats in beats_between {
    if ends_program(app.phase, key) { return true }
    if action_for(app.phase, key) is some(action) { app.act(action) }
    for _ in 0..beats { app.beat() }
  }

  false
}
