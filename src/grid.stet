// Character grids, and how one is lined up with another by its alignment marks.
import json { Json }
import ./syntax { Line, Malformed }

pub const max_side = 300

// Rows and columns are counted from 1, at the top left.
pub type Position = Int where 1 <= it <= max_side
pub data Point is Json { row: Position, column: Position }

pub type Distance = Int where -max_side <= it <= max_side
pub data Offset { down: Distance, right: Distance }

// A mark is a digit. Each is used once, so that a flipped grid doesn't fit by symmetry.
pub type Marks = Map<u8, Point>

pub type Grid { pub readonly rows: List<Text>, pub readonly marks: Marks }
  claim not @marks.is_empty()

  // The marks are just the digits that are written, so none is made up, misplaced or overlooked.
  claim every digit, point in @marks {
    @rows.get(point.row - 1) is some(row) and is_digit_at(row, point.column, digit)
  }

  claim every down, row in @rows { has_digits_of(@marks, down + 1, row, row.size) }

spec fn is_digit_at(text: Str, column: Int, digit: u8) -> Bool {
  digit.is_digit() and text.bytes.get(column - 1) == digit
}

// Each digit in the first `columns` of `text` is a mark, in its own column of `row`.
spec fn has_digits_of(marks: Marks, row: Int, text: Str, columns: Int) -> Bool {
  every across, symbol in text.bytes {
    if across < columns and symbol.is_digit() {
      marks.get(symbol) is some(point) and point.row == row and point.column == across + 1
    }
  }
}

// Reads a rectangle of marks, dots and whichever other characters `is_symbol` accepts. `hint` says
// which those are.
pub fn parse(lines: [Line], is_symbol: fn(u8) -> Bool, hint: Literal) -> Grid {
  claim if succeeds {
    result.rows.size == lines.size and every at, line in lines { result.rows[at] == line.text }
  }

  first = lines.first() else fail Malformed { line: none, reason: "the grid is missing" }
  var marks = Map<u8, Point>()
  for down, line in lines {
    if line.number != first.number + down { fail line.malformed("a grid can't have a blank row") }
    row = Position.of(down + 1) else fail line.malformed("a grid may have 300 rows")
    for across, symbol in line.text.bytes {
      invariant every digit, point in marks {
        lines.get(point.row - 1) is some(written) and is_digit_at(written.text, point.column, digit)
      }

      invariant every at in 0..down {
        has_digits_of(marks, at + 1, lines[at].text, lines[at].text.size)
      }

      invariant has_digits_of(marks, row, line.text, across)

      column = Position.of(across + 1) else fail line.malformed("a grid may have 300 columns")
      if symbol.is_digit() {
        if marks.has(symbol) { fail line.malformed("an alignment mark is used twice") }
        marks[symbol] = Point { row, column }
      } else if symbol != '.' and not is_symbol(symbol) {
        fail line.malformed(hint)
      }
    }

    if line.text.size != first.text.size {
      fail line.malformed("every row must be as long as the first")
    }
  }

  if marks.is_empty() {
    fail Malformed { line: none, reason: "a grid needs an alignment mark, which is a digit" }
  }

  Grid { rows: lines.map(line => copy line.text), marks }
}

// Returns none outside the grid.
pub fn Grid.at(self, row: Int, column: Int) -> u8? {
  if row < 1 or column < 1 { return none }
  (try @rows.get(row - 1)).get(column - 1)
}

// The character that's written at `point`, for claims.
pub spec fn Grid.written_at(self, point: Point) -> u8? {
  (try @rows.get(point.row - 1)).bytes.get(point.column - 1)
}

// Every point of the grid with its character, in reading order.
pub fn Grid.cells(self) -> List<(Point, u8)> {
  claim every cell in result { @written_at(cell.0) == cell.1 }
  claim every point: Point {
    if @written_at(point) is not none {
      any cell in result { cell.0 == point }
    }
  }

  var cells = List<(Point, u8)>()
  for down, row in @rows {
    for across, symbol in row.bytes {
      invariant every point: Point {
        if @written_at(point) is not none
            and (point.row <= down or (point.row == down + 1 and point.column <= across)) {
          any cell in cells { cell.0 == point }
        }
      }

      cells.push((Point { row: down + 1, column: across + 1 }, symbol))
    }
  }

  cells
}

pub fn Point.offset_to(self, other: Point) -> Offset {
  Offset { down: other.row - @row, right: other.column - @column }
}

// Returns none if that's outside any grid.
pub fn Point.moved(self, by: Offset) -> Point? {
  Point { row: try Position.of(@row + by.down), column: try Position.of(@column + by.right) }
}

// Sliding by `offset` puts each of `marks` on the target's mark of the same digit.
pub spec fn lines_up(marks: Marks, target: Marks, offset: Offset) -> Bool {
  every digit, from in marks {
    target.get(digit) is some(to)
      and to.row == from.row + offset.down
      and to.column == from.column + offset.right
  }
}

// Returns how far to slide a grid that has `marks`, so that they all land on the target's. The
// target may have more.
pub fn align(marks: Marks, target: Marks) -> Offset? {
  claim if result is some(offset) { lines_up(marks, target, offset) }
  claim if result is none and not marks.is_empty() {
    every offset: Offset { not lines_up(marks, target, offset) }
  }

  var agreed: Offset? = none
  for digit, from in marks {
    invariant every seen, point in marks {
      _rest.has(seen) or (target.get(seen) is some(to) and agreed == point.offset_to(to))
    }

    offset = from.offset_to(try target.get(digit))
    if agreed is some(earlier) and earlier != offset { return none }
    agreed = offset
  }

  agreed
}
