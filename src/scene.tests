import ./panel

fn picture(game: Game) -> Frame {
  var frame = Frame.new((paint.columns, paint.rows))
  draw(edit frame, game)
  frame
}

fn line(game: Game, y: Int) -> Text { "{picture(game).text().lines()[y]}" }

fn numbers_in(text: Str) -> List<Int> {
  var digits = ""
  for char in text.chars {
    digits.push_char(if char.is_digit() { char } else { ' ' })
  }

  digits.words().filter_map(word => word.to_int())
}

fn x_of(text: Str, char: Char) -> Int? { text.char_list().find(char) }

test "every brick shows its number" (seed: u64, columns: [triangle.Column; 8]) {
  var game = Game.new(seed)
  for column in columns {
    game.beat()
    game.slide_to(column)
    game.drop_in()
    for row in 0..width {
      expect numbers_in(line(game, top_y + 2 * row)) == game.bricks.rows[row].filter(n => n > 0)
    }
  }
}

test "the preview's numbers fall in order toward the chute" (seed: u64) {
  var game = Game.new(seed)
  game.slide_to(each(0..width))
  for lowest in [chute_y - 1, chute_y] {
    for place, number in game.rain.preview {
      expect numbers_in(line(game, lowest - place)) == [Int(number)]
    }

    game.beat()
  }
}

test "a cart is drawn at the flag on its last beat, and under the tip when it's judged" {
  var game = Game.new(1)
  expect numbers_in(line(game, cart_y)) == [game.cart.request()]
  while game.cart.distance > flag_distance { game.beat() }
  expect x_of(line(game, cart_y), '▜') == x_of(line(game, tip_y + 1), '│').map(x => x - 4)
  while game.deliveries.latest() is none { game.beat() }
  expect x_of(line(game, cart_y), '▜') == x_of(line(game, tip_y + 1), '▽').map(x => x - 4)
  game.beat()
  expect picture(game).text().contains("✗ missed")
}

test "sums have the color of the cart that they're for" {
  var game = Game.new(1)
  while game.loading is none { game.beat() }
  for first_old_row in 1..=width {
    for row in 0..width {
      expect cart_for_row(game, row).serial == if row >= first_old_row { 0 } else { 1 }
    }

    game.beat()
  }
}

test "the chute's dots stay clear of the panel" {
  var game = Game.new(1)
  game.slide_to(each(0..width))
  game.beat()
  expect line(game, chute_y).count("•") == 8
  expect line(game, chute_y).trim_end().char_count() < panel.left
}
