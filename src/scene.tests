import ./panel

fn picture(state: Game) -> Frame {
  var frame = Frame.new((paint.columns, paint.rows))
  draw(edit frame, state)
  frame
}

fn line(state: Game, y: Int) -> Text { "{picture(state).text().lines()[y]}" }

fn numbers_in(text: Str) -> List<Int> {
  var digits = ""
  for char in text.chars {
    digits.push_char(if char.is_digit() { char } else { ' ' })
  }

  digits.words().filter_map(word => word.to_int())
}

fn x_of(text: Str, char: Char) -> Int? { text.char_list().find(char) }

test "every brick shows its number" (seed: u64, columns: [triangle.Column; 8]) {
  var state = Game.new(seed)
  for column in columns {
    state.beat()
    state.slide_to(column)
    state.drop_in()
    for row in 0..width {
      expect numbers_in(line(state, top_y + 2 * row)) == state.bricks.rows[row].filter(n => n > 0)
    }
  }
}

test "the preview's numbers fall in order toward the chute" (seed: u64) {
  var state = Game.new(seed)
  state.slide_to(each(0..width))
  for lowest in [chute_y - 1, chute_y] {
    for place, number in state.rain.preview {
      expect numbers_in(line(state, lowest - place)) == [Int(number)]
    }

    state.beat()
  }
}

test "a cart is drawn at the flag on its last beat, and under the tip when it's judged" {
  var state = Game.new(1)
  expect numbers_in(line(state, cart_y)) == [state.cart.request()]
  while state.cart.distance > flag_distance { state.beat() }
  expect x_of(line(state, cart_y), '▜') == x_of(line(state, tip_y + 1), '│').map(x => x - 4)
  while state.deliveries.latest() is none { state.beat() }
  expect x_of(line(state, cart_y), '▜') == x_of(line(state, tip_y + 1), '▽').map(x => x - 4)
  state.beat()
  expect picture(state).text().contains("✗ missed")
}

test "sums have the color of the cart that they're for" {
  var state = Game.new(1)
  while state.loading is none { state.beat() }
  for first_old_row in 1..=width {
    for row in 0..width {
      expect cart_for_row(state, row).serial == if row >= first_old_row { 0 } else { 1 }
    }

    state.beat()
  }
}

test "the chute's dots stay clear of the panel" {
  var state = Game.new(1)
  state.slide_to(each(0..width))
  state.beat()
  expect line(state, chute_y).count("•") == 8
  expect line(state, chute_y).trim_end().char_count() < panel.left
}
