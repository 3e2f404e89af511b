// Reads a screen as a player does: by its labels, and by what lines up with what. It shares nothing
// with the code that draws, so that a slip there can't be in both.
import extra/tui { Color, Frame, Style }

// The digits 0 to 9, each from its top row down.
const large_digits = [
  "┏━┓|┃ ┃|┗━┛",
  "╺┓ | ┃ |╺┻╸",
  "╺━┓|┏━┛|┗━╸",
  "╺━┓| ━┫|╺━┛",
  "╻ ╻|┗━┫|  ╹",
  "┏━╸|┗━┓|╺━┛",
  "┏━╸|┣━┓|┗━┛",
  "╺━┓|  ┃|  ╹",
  "┏━┓|┣━┫|┗━┛",
  "┏━┓|┗━┫|╺━┛",
]

pub type Screen { rows: List<List<Char>>, styles: List<List<Style>> }

pub fn Screen.new(frame: Frame) -> Screen {
  rows = frame.text().lines().map(line => line.char_list())
  styles = frame.runs().map(runs => {
    runs.flat_map(run => List.filled(run.text.char_count(), run.style))
  })

  Screen { rows, styles }
}

pub fn Screen.background(self, x: Int, y: Int) -> Color { @styles[y][x].background }

pub fn Screen.color(self, x: Int, y: Int) -> Color { @styles[y][x].color }

// The cell is a bar of ink with its character cut out, whether by a color or by reverse video.
pub fn Screen.stands_out(self, x: Int, y: Int) -> Bool {
  @styles[y][x].reverse or @background(x, y) is not :usual
}

// The middle of each brick in a row of the screen.
pub fn Screen.brick_middles(self, y: Int) -> List<Int> {
  var middles = List<Int>()
  for x, char in @rows[y] {
    if char == '▐' and @rows[y].get(x + 6) == '▌' { middles.push(x + 3) }
  }

  middles
}

// What's written on the brick or the cart that has its middle here.
pub fn Screen.label_at(self, x: Int, y: Int) -> Text { "{@text_at(x - 2, y, 5).trim()}" }

// Where the first copy of this text begins, as a column and a row.
pub fn Screen.find(self, text: Str) -> (Int, Int) {
  chars = text.char_list()
  for y, row in @rows {
    for x in 0..=row.size - chars.size {
      if row[x..x + chars.size] == chars { return (x, y) }
    }
  }

  panic("{text} isn't on the screen")
}

// A row's text ends at its last mark, and is blank from there on.
pub fn Screen.text_at(self, x: Int, y: Int, cells: Int) -> Text {
  var text = ""
  for column in x..x + cells { text.push_char(@rows[y].get(column) else ' ') }
  text
}

// The rest of a row below a label, from the label's first column.
pub fn Screen.below(self, label: Str, rows: Int = 1) -> Text {
  (x, y) = @find(label)
  "{@text_at(x, y + rows, @rows[y + rows].size - x).trim()}"
}

pub fn Screen.beats_to_flag(self) -> Int { @below("BEATS TO THE FLAG").count("━") }

// Those of the panel's numbers in this row that are in reverse video.
pub fn Screen.reversed_numbers(self, y: Int) -> List<Int> {
  var text = ""
  for x in @find("PREVIEW").0..@rows[y].size {
    text.push_char(if @styles[y][x].reverse { @rows[y][x] } else { ' ' })
  }

  text.words().filter_map(word => word.to_int())
}

// The words after "can be done", or none if all is blank beside the cart's request.
pub fn Screen.hint(self) -> Text? {
  (x, y) = @find("THIS CART WANTS")
  if [1, 2, 3].all(row => @text_at(x + 12, y + row, 16).is_blank()) { return none }
  lines = [1, 2, 3].map(row => @text_at(x + 12, y + row, 16)).join(" ")
  words = lines.words().list().join(" ")
  "{words.strip_prefix("can be done ") else panic("{words} isn't a hint")}"
}

pub fn Screen.large_number_below(self, label: Str) -> Int {
  (left, y) = @find(label)
  var digits = ""
  loop {
    x = left + 4 * digits.size
    glyph = [1, 2, 3].map(row => @text_at(x, y + row, 3)).join("|")
    digit = large_digits.find_where(known => known == glyph) else break
    digits.add_int(digit)
  }

  digits.to_int() else panic("there's no large number below {label}")
}
