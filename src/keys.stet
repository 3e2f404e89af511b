// What each key means in each phase.
import extra/tui { Event, Key }
import ./app { Action, Phase }

// A letter counts in either case.
pub fn key_of(event: Event) -> Key? {
  match event {
    :key(:char(letter), :plain) => :char(letter.lower_ascii())
    :key(typed, :plain) => typed
    :key(:char('h'), :ctrl) => :backspace  // Some terminals send this for Backspace.
    else => none
  }
}

// A new game has a key of its own, since the player may still be pressing the others.
pub table action_for(phase: Phase, key: Key) -> Action? {
  :ready                     | :enter or :down or :char('s') or :char(' ') => :start
  :playing                   | :left or :char('a')               => :left
  :playing                   | :right or :char('d')              => :right
  :playing                   | :down or :char('s') or :char(' ') => :drop_in
  :playing                   | :up or :char('w') or :char('x')   => :discard
  :playing                   | :backspace or :char('c')          => :clear
  :playing                   | :enter                            => :hurry
  :playing                   | :escape or :char('p')             => :pause
  :playing                   | :char('q')                        => :ask_to_quit
  :paused or :asking_to_quit | :enter or :escape or :char('p')   => :go_on
  :asking_to_quit            | :char('n')                        => :go_on
  :over                      | :char('n')                        => :new_game
  _                          | _                                 => none
}

// During a game it takes two different keys, so that no slip of a finger can do it.
pub table ends_program(phase: Phase, key: Key) -> Bool {
  :ready or :paused or :over | :char('q') => true
  :asking_to_quit            | :char('y') => true
  _                          | _          => false
}
