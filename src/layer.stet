// A waxing or wax-removal layer. It's a grid with a # in each cell that it acts on:
//
//     1....2
//     .##...
//     3.....
import ./grid { Grid, Marks, Offset, Point, lines_up }
import ./syntax { Origin }

pub fn parse(file: Str, origin: Origin) -> Grid {
  grid.parse(
    syntax.lines(file, origin),
    symbol => symbol == '#',
    "a layer may only have #, dots and digits",
  )
}

// A layer that has been slid into place over a chart.
pub data Stencil { grid: Grid, offset: Offset }

// Returns none if the layer's marks don't fit the chart's.
pub fn place(take layer: Grid, chart_marks: Marks) -> Stencil? {
  claim if result is some(stencil) {
    identical(stencil.grid, layer) and lines_up(layer.marks, chart_marks, stencil.offset)
  }

  claim if result is none {
    every offset: Offset { not lines_up(layer.marks, chart_marks, offset) }
  }

  offset = try grid.align(layer.marks, chart_marks)
  Stencil { grid: layer, offset }
}

// Sliding the layer carries one of its # to `point`. Claims say this and not `covers`, so that a
// slip in the code can't change what they mean.
pub spec fn Stencil.has_hash_over(self, point: Point) -> Bool {
  any down, row in @grid.rows {
    any across, symbol in row.bytes {
      symbol == '#'
        and down + 1 + @offset.down == point.row
        and across + 1 + @offset.right == point.column
    }
  }
}

// Whether the layer acts on this point of the chart.
pub fn Stencil.covers(self, point: Point) -> Bool {
  claim result == @has_hash_over(point)

  @grid.at(point.row - @offset.down, point.column - @offset.right) == '#'
}

// How many cells the layer acts on, whether or not they're over the cloth.
pub fn Stencil.size(self) -> Int { @grid.rows.sum(row => row.count("#")) }
