import ./triangle { Triangle, depth, width }

test "the worked example is what real bricks would hold" {
  var bricks = Triangle.new()
  bricks.place(0, 5)
  bricks.place(2, 3)
  for _ in 0..depth { bricks.beat() }

  expect example[0].words().list() == ["×1", "×4", "×6", "×4", "×1"]
  for row, numbers in bricks.rows {
    labels = numbers[..width - row].map(number => if number == 0 { "" } else { "{number}" })
    expect example[row + 1] == labels.map(label => "[{label.pad_start(2)}]").join("  ")
  }
}

test "the line of keys names the ones in README.md" {
  var frame = Frame.new((paint.columns, paint.rows))
  draw_keys(edit frame)
  expect frame.text().trim()
    == "← → slide  ↓ Space drop in  ↑ X discard  C clear  Enter hurry  P pause  Q quit"
}

test "the instructions explain clearing, hurrying and trains, and no line is cut or covered" {
  var frame = Frame.new((paint.columns, paint.rows))
  draw_instructions(edit frame, "Press Enter to start.")
  expect frame.text().contains("C or Backspace clears the top brick")
  expect frame.text().contains("Only an exact row can be hurried")
  expect frame.text().contains("Carts in a train share one row")
  expect frame.text().contains(`drop it once "Held" has gone`)
  expect frame.text().contains("[23]   5×1 + 3×6 = 23")
  for line in instructions.lines() { expect frame.text().contains(line) }
  for line in example { expect frame.text().contains(line) }
}
