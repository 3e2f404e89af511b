// Reads a screen as a player does: by its labels, and by what lines up with what. It shares nothing
// with the code that draws, so that a slip there can't be in both.

// The digits 0 to 9, each from its top row down.
const large_digits = [
  "┏━┓|┃ ┃|┗━┛",
  "╺┓ | ┃ |╺┻╸",
  "╺━┓|┏━┛|┗━╸",
  "╺━┓| ━┫|╺━┛",
  "╻ ╻|┗━┫|  ╹",
  "┏━╸|┗━┓|╺━┛",
  "┏━╸|┣━┓|┗━┛",
  "╺━┓|  ┃|  ╹",
  "┏━┓|┣━┫|┗━┛",
  "┏━┓|┗━┫|╺━┛",
]

pub type Screen { rows: List<List<Char>> }

pub fn Screen.new(text: Str) -> Screen {
  Screen { rows: text.lines().map(line => line.char_list()) }
}

// Where the first copy of this text begins, as a column and a row.
pub fn Screen.find(self, text: Str) -> (Int, Int) {
  chars = text.char_list()
  for y, row in @rows {
    for x in 0..=row.size - chars.size {
      if row[x..x + chars.size] == chars { return (x, y) }
    }
  }

  panic("{text} isn't on the screen")
}

// A row's text ends at its last mark, and is blank from there on.
pub fn Screen.text_at(self, x: Int, y: Int, cells: Int) -> Text {
  var text = ""
  for column in x..x + cells { text.push_char(@rows[y].get(column) else ' ') }
  text
}

// The rest of a row below a label, from the label's first column.
pub fn Screen.below(self, label: Str, rows: Int = 1) -> Text {
  (x, y) = @find(label)
  "{@text_at(x, y + rows, @rows[y + rows].size - x).trim()}"
}

pub fn Screen.large_number_below(self, label: Str) -> Int {
  (left, y) = @find(label)
  var digits = ""
  loop {
    x = left + 4 * digits.size
    glyph = [1, 2, 3].map(row => @text_at(x, y + row, 3)).join("|")
    digit = large_digits.find_where(known => known == glyph) else break
    digits.add_int(digit)
  }

  digits.to_int() else panic("there's no large number below {label}")
}
