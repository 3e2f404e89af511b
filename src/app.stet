// A sitting of one game after another: starting, pausing, losing and the best score.
import ./game { Game }
import ./triangle { Column, adds_up, has_same_lower_bricks }

pub const lives = 3

pub type Phase = ready | playing | paused | over
pub type Action = left | right | drop_in | discard | hurry | pause | new_game

pub type App {
  pub readonly phase: Phase = :ready,
  pub readonly game: Game,
  // The best score of the games that have ended.
  pub readonly best: Int = 0,
  seed: u64,
}
  claim @game.missed <= lives and (@phase is :over) == (@game.missed == lives)

pub fn App.new(seed: u64) -> App { App { game: Game.new(seed), seed } }

pub fn App.act(edit self, action: Action) {
  // No key changes a lower brick, judges a cart or ends a game.
  claim if old @phase is not :over {
    has_same_lower_bricks(@game.bricks, (old @game).bricks)
      and @game.filled == (old @game).filled
      and @game.missed == (old @game).missed
  }

  match @phase {
    :ready => if action is :hurry | :drop_in { @phase = :playing }
    :paused => if action is :pause | :hurry { @phase = :playing }
    :playing => match action {
      :left => if Column.of(@game.chute - 1) is some(column) { @game.slide_to(column) }
      :right => if Column.of(@game.chute + 1) is some(column) { @game.slide_to(column) }
      :drop_in => @game.drop_in()
      :discard => @game.discard()
      :hurry => @game.hurry()
      :pause => @phase = :paused
      :new_game => {}
    }
    // This has a key of its own, since the player may still be pressing the others.
    :over => if action is :new_game {
      @seed = @seed +% 1
      @game = Game.new(@seed)
      @phase = :playing
    }
  }
}

pub fn App.beat(edit self) {
  claim if old @phase is :playing {
    adds_up(@game.bricks, (old @game).bricks)
  } else {
    identical(self, old self)
  }

  if @phase is not :playing { return }
  @game.beat()
  if @game.missed == lives {
    @phase = :over
    @best = max(@best, @game.score)
  }
}
