// The whole cloth, as one of its steps leaves it.
import ./dyeing { Cell, Recipe, Step, has_work }
import ./grid { Point }
import ./palette { Palette }
import ./plan { Plan }

// `cells` are in reading order, and `work` has those that the step did something to. `palette`
// has every color so far. A later step only adds to it, so a color keeps its letter on every sheet.
pub data Stage { cells: Map<Point, Cell>, work: Set<Point>, palette: Palette }

// Steps are numbered from 1.
pub fn after(found: Plan, number: Int) -> Stage {
  require 1 <= number <= found.recipe.steps.size

  claim every point: Point { result.cells.has(point) == found.chart.cloth.has(point) }
  claim every point, cell in result.cells { cell.is_after(found.recipe, point, number) }
  claim every point: Point {
    result.work.has(point)
      == (found.chart.cloth.has(point) and has_work(found.recipe, point, number))
  }

  recipe = found.recipe
  var cells = Map<Point, Cell>(), work = Set<Point>(), palette = Palette(found.chart.legend)
  palette.add(recipe.cloth)
  for point, _ in found.chart.cloth { cells[point] = recipe.bare_cell() }
  for done, step in recipe.steps[..number] {
    // The whole cloth keeps in step with the definitions that a check is held to.
    invariant every point, cell in cells { cell.is_after(recipe, point, done) }
    invariant if done == number {
      every point: Point {
        work.has(point) == (cells.has(point) and has_work(recipe, point, number))
      }
    }

    if done + 1 == number { work = work_of(step, cells) }
    do_next_step(recipe, done, edit cells)
    if step is :dye(_) { add_colors(edit palette, cells) }
  }

  Stage { cells, work, palette }
}

fn work_of(step: Step, cells: Map<Point, Cell>) -> Set<Point> {
  claim every point: Point {
    result.has(point) == (cells.get(point) is some(cell) and step.is_work_on(point, cell))
  }

  var work = Set<Point>()
  for point, cell in cells {
    if step.is_work_on(point, cell) { _ = work.add(point) }
  }

  work
}

fn do_next_step(recipe: Recipe, done: Int, edit cells: Map<Point, Cell>) {
  require 0 <= done < recipe.steps.size
  proved require every point, cell in cells { cell.is_after(recipe, point, done) }

  claim every point: Point { cells.has(point) == (old cells).has(point) }
  claim every point, cell in cells { cell.is_after(recipe, point, done + 1) }

  step = recipe.steps[done]
  for point, edit cell in cells {
    invariant every other, found in cells {
      found.is_after(recipe, other, if _rest.has(other) { done } else { done + 1 })
    }

    recipe.apply(step, point, edit cell)
  }
}

fn add_colors(edit palette: Palette, cells: Map<Point, Cell>) {
  for _, cell in cells {
    if cell.shade is :known(color) { palette.add(color) }
  }
}
