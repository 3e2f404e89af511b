// The upside-down triangle of bricks, in which each brick adds the two above it, one beat late.
must only panic explicitly

// The number of bricks in the top row, which is also the number of rows.
pub const width = 5

// The row of the tip, which is also how many beats a sum takes to get there.
pub const depth = width - 1

pub type Column = Int where 0 <= it < width
pub type Digit = Int where 1 <= it <= 9
pub type Row = [Int; width]

// Row r has `width - r` bricks, and the rest of its array stays 0. An empty brick holds 0.
pub type Triangle { pub readonly rows: [Row; width] }
  claim every row in 0..width {
    every column in 0..width { 0 <= @rows[row][column] <= 9 << row }
  }

pub fn Triangle.new() -> Triangle { Triangle { rows: [[0; width]; width] } }

// How many times a number in this column of the top row reaches the tip.
pub table weight(column: Column) -> Int {
  0 or 4 => 1
  1 or 3 => 4
  else   => 6
}

pub fn Triangle.tip(self) -> Int { @rows[depth][0] }

// What a top row will add up to when it reaches the tip.
pub fn total_of(top: Row) -> Int {
  proved require every number in top { 0 <= number <= 9 }
  claim result == worth(top)

  var total = 0
  for column in 0..width { total += weight(column) * top[column] }
  total
}

pub fn Triangle.top_total(self) -> Int {
  claim result == bound_for_tip(self, 0)

  total_of(@rows[0])
}

// Puts a number in a top brick, in place of any that was there.
pub fn Triangle.place(edit self, column: Column, number: Digit) {
  claim has_same_lower_bricks(self, old self)
  claim every other in 0..width {
    @rows[0][other] == if other == column { number } else { (old @rows)[0][other] }
  }

  @rows[0][column] = number
}

pub fn Triangle.clear(edit self, column: Column) {
  claim has_same_lower_bricks(self, old self)
  claim every other in 0..width {
    @rows[0][other] == if other == column { 0 } else { (old @rows)[0][other] }
  }

  @rows[0][column] = 0
}

pub fn Triangle.sweep_top(edit self) {
  claim has_same_lower_bricks(self, old self)
  claim @rows[0] == [0; width]

  @rows[0] = [0; width]
}

pub fn Triangle.beat(edit self) {
  claim adds_up(self, old self)
  claim @rows[0] == (old @rows)[0]

  // A row's sums lose nothing and gain nothing on the way down.
  claim every row in 0..depth { bound_for_tip(self, row + 1) == bound_for_tip(old self, row) }

  parents = @rows
  for row in 1..width {
    for column in 0..width - row {
      @rows[row][column] = parents[row - 1][column] + parents[row - 1][column + 1]
    }
  }
}

// Each lower brick is the sum of its two parents from before.
pub spec fn adds_up(now: Triangle, before: Triangle) -> Bool {
  every row in 1..width {
    every column in 0..width - row {
      now.rows[row][column] == before.rows[row - 1][column] + before.rows[row - 1][column + 1]
    }
  }
}

pub spec fn has_same_lower_bricks(now: Triangle, before: Triangle) -> Bool {
  every row in 1..width { now.rows[row] == before.rows[row] }
}

// What a top row comes to at the tip. It doesn't use `weight`, so that a slip in that table can't
// go unnoticed.
pub spec fn worth(top: Row) -> Int { top[0] + 4 * top[1] + 6 * top[2] + 4 * top[3] + top[4] }

// What the sums that are now in this row will come to at the tip.
pub spec fn bound_for_tip(triangle: Triangle, row: Int) -> Int {
  rows = triangle.rows
  match row {
    0 => worth(rows[0])
    1 => rows[1][0] + 3 * rows[1][1] + 3 * rows[1][2] + rows[1][3]
    2 => rows[2][0] + 2 * rows[2][1] + rows[2][2]
    3 => rows[3][0] + rows[3][1]
    else => rows[4][0]
  }
}
