// The whole cloth, as one of its steps leaves it.
import ./dyeing { Cell, Recipe, Step }
import ./grid { Point }
import ./palette { Palette }
import ./plan { Plan }

// `cells` are in reading order, and `work` has those that the step did something to. `palette`
// has every color so far. A later step only adds to it, so a color keeps its letter on every sheet.
pub data Stage { cells: Map<Point, Cell>, work: Set<Point>, palette: Palette }

// Steps are numbered from 1.
pub fn after(found: Plan, number: Int) -> Stage {
  require 1 <= number <= found.recipe.steps.size

  recipe = found.recipe
  var cells = Map<Point, Cell>(), work = Set<Point>(), palette = Palette(found.chart.legend)
  palette.add(recipe.cloth)
  for point, _ in found.chart.cloth { cells[point] = recipe.bare_cell() }
  for done, step in recipe.steps[..number] {
    if done + 1 == number { work = work_of(step, cells) }
    apply_to_all(recipe, step, edit cells)
    if step is :dye(_) { add_colors(edit palette, cells) }
  }

  Stage { cells, work, palette }
}

fn work_of(step: Step, cells: Map<Point, Cell>) -> Set<Point> {
  var work = Set<Point>()
  for point, cell in cells {
    if step.is_work_on(point, cell) { _ = work.add(point) }
  }

  work
}

fn apply_to_all(recipe: Recipe, step: Step, edit cells: Map<Point, Cell>) {
  for point, edit cell in cells { recipe.apply(step, point, edit cell) }
}

fn add_colors(edit palette: Palette, cells: Map<Point, Cell>) {
  for _, cell in cells {
    if cell.shade is :known(color) { palette.add(color) }
  }
}
