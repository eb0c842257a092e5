// The whole cloth, as one of its steps leaves it.
import ./dyeing { Cell, Recipe, Step }
import ./grid { Point }
import ./plan { Plan }

// `cells` are in reading order, and `work` has those that the step did something to.
pub data Stage { cells: Map<Point, Cell>, work: Set<Point> }

// Steps are numbered from 1.
pub fn after(found: Plan, number: Int) -> Stage {
  require 1 <= number <= found.recipe.steps.size

  recipe = found.recipe
  var cells = Map<Point, Cell>(), work = Set<Point>()
  for point, _ in found.chart.cloth { cells[point] = recipe.bare_cell() }
  for done, step in recipe.steps[..number] {
    if done + 1 == number { work = work_of(step, cells) }
    apply_to_all(recipe, step, edit cells)
  }

  Stage { cells, work }
}

fn work_of(step: Step, cells: Map<Point, Cell>) -> Set<Point> {
  var work = Set<Point>()
  for point, cell in cells {
    if step.is_work_on(point, cell) { _ = work.add(point) }
  }

  work
}

fn apply_to_all(recipe: Recipe, step: Step, edit cells: Map<Point, Cell>) {
  for point, edit cell in cells { recipe.apply(step, point, edit cell) }
}
