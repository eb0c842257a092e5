// The intended color chart. A legend gives each letter its color, and then a grid shows the cloth.
// Its dots and alignment marks aren't part of the cloth.
//
//     w = white
//     g = green
//
//     1....2
//     .wwgg.
//     3.....
import unicode
import ./grid { Grid, Point }
import ./syntax { Color, Line, Malformed, Origin }

// `legend` is in the order that it's written. `cloth` has the intended color of each cell of the
// cloth, in reading order.
pub data Chart { legend: Map<u8, Color>, grid: Grid, cloth: Map<Point, Color> }

pub fn parse(file: Str, origin: Origin) -> Chart {
  lines = syntax.lines(file, origin)
  legend_size = lines.find_where(line => not line.text.has('=')) else lines.size
  legend = parse_legend(lines[..legend_size], origin)
  drawing = grid.parse(
    lines[legend_size..],
    symbol => legend.has(symbol),
    "a chart may only have its legend's letters, dots and digits",
  )

  cloth = colored_cells(drawing, legend)
  if cloth.is_empty() {
    fail Malformed { line: none, reason: "a chart needs a colored cell" }
  }

  Chart { legend, grid: drawing, cloth }
}

fn colored_cells(drawing: Grid, legend: Map<u8, Color>) -> Map<Point, Color> {
  // A cell that was left out would never be judged.
  claim every point: Point {
    result.get(point)
      == if drawing.written_at(point) is some(symbol) { legend.get(symbol) } else { none }
  }

  var cloth = Map<Point, Color>()
  cells = drawing.cells()
  for done, (point, symbol) in cells {
    invariant every colored, color in cloth {
      drawing.written_at(colored) is some(letter) and legend.get(letter) == color
    }

    invariant every at in 0..done {
      if legend.has(cells[at].1) { cloth.has(cells[at].0) }
    }

    if legend.get(symbol) is some(color) { cloth[point] = color }
  }

  cloth
}

fn parse_legend(lines: [Line], origin: Origin) -> Map<u8, Color> {
  var legend = Map<u8, Color>()
  for line in lines {
    (key, name) = line.text.cut('=')
    [letter] =
      unicode.trim(key).bytes else fail line.malformed("write a legend's line as LETTER = COLOR")
    if not letter.is_letter() { fail line.malformed("a legend's symbol must be a letter") }
    if legend.has(letter) { fail line.malformed("the legend has this letter already") }
    legend[letter] = syntax.color(line, name else panic("each line of a legend has an ="), origin)
  }

  legend
}

// Returns the chart's rows, with each cell of the cloth replaced by its symbol.
pub fn Chart.draw(self, symbol_at: fn(Point) -> Char) -> List<Text> {
  var rows: List<Text> = List.filled(@grid.rows.size, "")
  for (point, written) in @grid.cells() {
    rows[point.row - 1].push_char(if @cloth.has(point) { symbol_at(point) } else { Char(written) })
  }

  rows
}
