// An app that's playing this game.
pub fn playing(game: Game, seed: u64 = 0) -> App { App { phase: :playing, game, seed } }
