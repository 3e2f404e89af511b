// A sitting of one game after another: starting, pausing, losing, quitting and the best score.
import ./game { Game }
import ./triangle { Column, adds_up, has_same_lower_bricks, width }

pub const lives = 3

// `asking_to_quit` is a pause with a question.
pub type Phase = ready | playing | paused | asking_to_quit | over

// Each does nothing in a phase that it isn't for. keys.stet says which keys stand for them.
pub type Action =
  | start
  | left
  | right
  | drop_in
  | discard
  | clear
  | hurry
  | pause
  | ask_to_quit
  | go_on
  | new_game

pub type App {
  pub readonly phase: Phase = :ready,
  pub readonly game: Game,
  // The best score of the games that have ended.
  pub readonly best: Int = 0,
  seed: u64,
}
  claim @game.tally.lives_lost <= 3 and (@phase is :over) == (@game.tally.lives_lost == 3)

pub fn App.new(seed: u64) -> App {
  claim result.phase is :ready and result.best == 0
  claim result.seed == seed and identical(result.game, Game.new(seed))

  App { game: Game.new(seed), seed }
}

pub fn App.act(edit self, action: Action) {
  // No key changes a lower brick, judges a cart or ends a game.
  claim if old @phase is not :over {
    has_same_lower_bricks(@game.bricks, (old @game).bricks)
      and @game.tally.filled == (old @game).tally.filled
      and @game.tally.lives_lost == (old @game).tally.lives_lost
  }

  // A key makes its one move and nothing else, so all that's claimed of Game holds for the player.
  claim if old @phase is :playing {
    identical(@game, after_action(old @game, action)) and @seed == old @seed
  } else if old @phase is :over and action is :new_game {
    identical(@game, Game.new(@seed)) and @seed == old @seed +% 1
  } else {
    identical(@game, old @game) and @seed == old @seed
  }

  // No key but a drop or a discard takes a number from the chute or the preview, or puts one back.
  // Of the others, only a clear changes a brick, and then just the top one under the chute.
  claim if old @phase is not :over and action is not :drop_in | :discard {
    identical(@game.rain, (old @game).rain)
      and (action is :clear or @game.bricks == (old @game).bricks)
      and every column in 0..width {
        brick = @game.bricks.rows[0][column]
        brick == (old @game).bricks.rows[0][column] or (brick == 0 and column == (old @game).chute)
      }
  }

  claim @phase == phase_after(old @phase, action) and @best == old @best

  match @phase {
    :ready => if action is :start { @phase = :playing }
    :paused | :asking_to_quit => if action is :go_on { @phase = :playing }
    :playing => match action {
      :left => if Column.of(@game.chute - 1) is some(column) { @game.slide_to(column) }
      :right => if Column.of(@game.chute + 1) is some(column) { @game.slide_to(column) }
      :drop_in => @game.drop_in()
      :discard => @game.discard()
      :clear => @game.clear()
      :hurry => @game.hurry()
      :pause => @phase = :paused
      :ask_to_quit => @phase = :asking_to_quit
      :start | :go_on | :new_game => {}
    }
    :over => if action is :new_game {
      @seed = @seed +% 1
      @game = Game.new(@seed)
      @phase = :playing
    }
  }
}

pub fn App.beat(edit self) {
  claim if old @phase is :playing {
    adds_up(@game.bricks, (old @game).bricks)
      and identical(@game, after_beat(old @game))
      and @phase is :playing | :over
      and @best == (if @phase is :over { max(old @best, @game.tally.score) } else { old @best })
      and @seed == old @seed
  } else {
    identical(self, old self)
  }

  if @phase is not :playing { return }
  @game.beat()
  if @game.tally.lives_lost == lives {
    @phase = :over
    @best = max(@best, @game.tally.score)
  }
}

spec fn phase_after(phase: Phase, action: Action) -> Phase {
  match (phase, action) {
    (:ready, :start) | (:paused | :asking_to_quit, :go_on) | (:over, :new_game) => :playing
    (:playing, :pause) => :paused
    (:playing, :ask_to_quit) => :asking_to_quit
    else => phase
  }
}

// A claim can't make a call that edits, so these two make it on a copy. Only claims may use them.
fn after_action(take game: Game, action: Action) -> Game {
  match action {
    :left => game.slide_to(max(game.chute - 1, 0))
    :right => game.slide_to(min(game.chute + 1, width - 1))
    :drop_in => game.drop_in()
    :discard => game.discard()
    :clear => game.clear()
    :hurry => game.hurry()
    :start | :pause | :ask_to_quit | :go_on | :new_game => {}
  }

  game
}

fn after_beat(take game: Game) -> Game {
  game.beat()
  game
}
