// A design's steps, as an artisan reads them. They're numbered from 1.
import format { Flat }
import json { Json }
import ./baths { Instruction }
import ./dyeing { Cell, Shade, is_waxed_after, shade_after }
import ./dyes { Combination }
import ./grid { Point, Position }
import ./plan { Files, Plan }
import ./report
import ./stage { Stage }

pub type Action = wax | remove | dye

// A step has either a `layer` or a `dye`.
pub data Heading is Json { step: Int, action: Action, layer: Text? = none, dye: Text? = none }

pub fn headings(found: Plan) -> List<Heading> {
  List.filled_by(found.instructions.size, at => heading(at + 1, found.instructions[at]))
}

fn heading(step: Int, instruction: Instruction) -> Heading {
  match instruction {
    :wax(layer) => Heading { step, action: :wax, layer }
    :remove(layer) => Heading { step, action: :remove, layer }
    :dye(dye) => Heading { step, action: :dye, dye }
  }
}

// `cells` counts the `work`, and the other maps show the cloth after the step.
pub data Sheet is Json {
  heading: Flat<Heading>,
  cells: Int,
  work: List<Text>,
  wax: List<Text>,
  colors: List<Text>,
  legend: List<Swatch>,
}

pub data Swatch is Json { letter: Text, color: Text }

// Returns none if there's no such step.
pub fn of(found: Plan, step: Int) -> Sheet? {
  if step < 1 or step > found.instructions.size { return none }
  cloth = stage.after(found, step)
  Sheet {
    heading: Flat(heading(step, found.instructions[step - 1])),
    cells: cloth.work.size,
    work: found.chart.draw(point => hash_if(cloth.work.has(point))),
    wax: found.chart.draw(point => hash_if(cloth.cells[point].is_waxed)),
    colors: found.chart.draw(point => match cloth.cells[point].shade {
      :known(color) => Char(cloth.palette.letters[color])
      :unknown(_) => '?'
    }),
    legend: legend(cloth),
  }
}

fn hash_if(is_marked: Bool) -> Char {
  if is_marked { '#' } else { '-' }
}

fn legend(cloth: Stage) -> List<Swatch> {
  var shown = Set<Text>()
  for _, cell in cloth.cells {
    if cell.shade is :known(color) { _ = shown.add(color) }
  }

  shown.keys().map(color => Swatch { letter: "{Char(cloth.palette.letters[color])}", color })
}

pub data History is Json { intended: Text, steps: List<CellStep> }

// A cell after one step. It has either a `color` or a `missing` combination.
pub data CellStep is Json {
  heading: Flat<Heading>,
  waxed: Bool,
  color: Text?,
  missing: Combination?,
}

// A color is never shown for a cell that's unknown.
spec fn CellStep.shows(self, shade: Shade) -> Bool {
  match shade {
    :known(color) => @color == color and @missing is none
    :unknown(gap) => @color is none and @missing == gap
  }
}

// Returns none unless there's a cell of the cloth at that place in the chart's grid.
pub fn history(found: Plan, row: Int, column: Int) -> History? {
  claim every point: Point {
    if point.row == row and point.column == column {
      result?.intended == found.chart.cloth.get(point)
        and if result is some(followed) {
          followed.steps.size == found.recipe.steps.size and every at, entry in followed.steps {
            entry.waxed == is_waxed_after(found.recipe, point, at + 1)
              and entry.shows(shade_after(found.recipe, point, at + 1))
          }
        }
    }
  }

  point = Point { row: try Position.of(row), column: try Position.of(column) }
  intended = try found.chart.cloth.get(point)
  (titles, cells) = (headings(found), found.recipe.history(point))
  History { intended, steps: List.filled_by(cells.size, at => cell_step(titles[at], cells[at])) }
}

fn cell_step(take title: Heading, cell: Cell) -> CellStep {
  CellStep {
    heading: Flat(title),
    waxed: cell.is_waxed,
    color: if cell.shade is :known(color) { color } else { none },
    missing: if cell.shade is :unknown(gap) { gap } else { none },
  }
}

// The cloth that a sheet is drawn from has each cell as that cell's history has it.
pub proof fn sheets_and_histories_agree(found: Plan, point: Point, step: Int) {
  require found.chart.cloth.has(point) and 1 <= step <= found.recipe.steps.size

  claim if history(found, point.row, point.column) returns answer
      and stage.after(found, step) returns cloth {
    answer is some(followed)
      and cloth.cells.get(point) is some(cell)
      and followed.steps[step - 1].waxed == cell.is_waxed
      and followed.steps[step - 1].shows(cell.shade)
  }
}

// After the last step, it has just the check's cells, in the check's colors and unknowns.
pub proof fn the_last_sheet_is_the_check(files: Files, point: Point) {
  claim if report.check(files) returns checked
      and plan.assemble(files) is :consistent(found)
      and not found.recipe.steps.is_empty()
      and stage.after(found, found.recipe.steps.size) returns cloth {
    checked is :dyed(dyed)
      and cloth.cells.get(point)?.shade == dyed.forecast.cells.get(point)?.shade
  }
}
