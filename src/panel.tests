import random
import ./order { Order, order_for }
import ./rain { Preview }

fn drawn(paint_on: fn(edit Frame)) -> Text {
  var frame = Frame.new((paint.columns, paint.rows))
  paint_on(edit frame)
  frame.text()
}

fn panel_text(game: Game) -> Text { drawn((edit frame) => draw(edit frame, game, :ansi256)) }

fn Game.drop_next(edit self, column: triangle.Column) {
  @beat()
  @slide_to(column)
  @drop_in()
}

test "the top row is written out as a sum, and compared with the request" {
  var game = Game.new(3)
  expect game.cart.request() == 36 and game.rain.preview == [2, 6, 9, 5, 3]
  expect panel_text(game).contains("= 0, 36 to go") and panel_text(game).contains("in 1 drop")
  game.drop_next(2)
  expect panel_text(game).contains("2×6") and panel_text(game).contains("= 12, 24 to go")
  game.drop_next(1)
  expect panel_text(game).contains("6×4 + 2×6")
  expect panel_text(game).contains("= 36 ✓ Enter for +17")
  game.drop_next(0)
  expect panel_text(game).contains("= 45, 9 too many")
}

test "the whole preview is shown" (seed: u64) {
  game = Game.new(seed)
  expect panel_text(game).contains(game.rain.preview.map(number => "{number}").join("   "))
}

test "a large number is drawn digit by digit" {
  text = drawn((edit frame) => draw_large(edit frame, 0, 107, plain))
  expect text.lines()[..3].map(line => line.trim()) == ["╺┓  ┏━┓ ╺━┓", "┃  ┃ ┃   ┃", "╺┻╸ ┗━┛   ╹"]
}

test "a miss shows a way that adds up, and it fits on the line" (numbers: Preview, seed: u64) {
  var rng = random.new(seed)
  wanted = Order.new(numbers, pace.drop_count(99, 1), edit rng)
  made = Delivery { cart: Cart { serial: 0, order: Frozen.of(wanted) }, received: 144 }
  news = drawn((edit frame) => draw_news(edit frame, made))
  (_, some(ending)) = news.trim().cut_text("one way was ") else panic("no way is shown")
  way = ending.strip_suffix(".") else panic("the line is cut off")

  var total = 0
  for product in way.split_text(" + ") {
    digits = product.bytes.filter_map(byte => byte.to_digit(10))
    total += Int(digits[0]) * Int(digits[1])
  }

  expect total == made.cart.request()
}

test "a miss shows a way with the hint's count of drops, even if the cart was made from more" {
  wanted = order_for([3, 2, 6, 1, 1], [24], made_from: 2)
  made = Delivery { cart: Cart { serial: 0, order: Frozen.of(wanted) }, received: 0 }
  expect drawn((edit frame) => draw_news(edit frame, made)).trim()
    == "Wanted 24, got 0. From 3 2 6 1 1, one way was 6×4."
}

test "a train's later miss says that it cost no life, and the longest way still fits" {
  wanted = order_for([9, 8, 7, 5, 2], [114, 119, 121], made_from: 3)
  made = Delivery { cart: Cart { serial: 2, order: Frozen.of(wanted), place: 2 }, received: 144 }
  news = drawn((edit frame) => draw_news(edit frame, Delivery { ..made, follows_miss: true }))
  expect news.trim().starts_with("Wanted 121, got 144. No life lost, and one way was ")
  expect news.count("×") == 5 and news.trim().ends_with("×1.")

  costly = drawn((edit frame) => draw_news(edit frame, made))
  expect costly.trim().starts_with("Wanted 121, got 144. From 9 8 7 5 2, one way was ")
  expect costly.count("×") == 5 and costly.trim().ends_with("×1.")
}
