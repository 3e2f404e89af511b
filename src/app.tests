// An app that's playing this game.
pub fn playing(game: Game) -> App { App { phase: :playing, game, seed: 0 } }
