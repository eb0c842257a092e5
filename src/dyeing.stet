// What happens to one cell of cloth as it's waxed and dyed.
import ./dyes { Combination, DyeTable }
import ./grid { Point }
import ./layer { Stencil }
import ./syntax { Color }

// `unknown` holds the first combination that the cell met and the table lacks.
pub type Shade = known(Color) | unknown(Combination)

pub type Step = wax(Stencil) | remove(Stencil) | dye(Color)

// All that decides how a cloth comes out. `cloth` is its color before the first step.
pub data Recipe { cloth: Color, steps: List<Step>, dye_table: DyeTable }

// One cell of the cloth, between two steps.
pub data Cell { shade: Shade, is_waxed: Bool }

pub fn Recipe.bare_cell(self) -> Cell { Cell { shade: :known(@cloth), is_waxed: false } }

// Does `step` to the cell at `point`. Checks, sheets and histories all dye by this.
pub fn Recipe.apply(self, step: Step, point: Point, edit cell: Cell) {
  match step {
    :wax(stencil) => if stencil.covers(point) { cell.is_waxed = true }
    :remove(stencil) => if stencil.covers(point) { cell.is_waxed = false }
    :dye(dye) => if not cell.is_waxed and cell.shade is :known(cloth) {
      combination = Combination { cloth, dye }
      cell.shade = if @dye_table.get(combination) is some(color) {
        :known(color)
      } else {
        :unknown(combination)
      }
    }
  }
}

// Whether an artisan has something to do to this cell, which is as the step finds it.
pub fn Step.is_work_on(self, point: Point, cell: Cell) -> Bool {
  match self {
    :wax(stencil) => not cell.is_waxed and stencil.covers(point)
    :remove(stencil) => cell.is_waxed and stencil.covers(point)
    :dye(_) => not cell.is_waxed
  }
}

// The shade that the cell at `point` has after the last step.
pub fn Recipe.shade_at(self, point: Point) -> Shade {
  claim result == shade_after(self, point, @steps.size)

  var cell = @bare_cell()
  for done, step in @steps {
    // The loop keeps in step with the definitions below, which the lemmas are about.
    invariant cell.is_after(self, point, done)

    @apply(step, point, edit cell)
  }

  cell.shade
}

// The cell at `point` after each step.
pub fn Recipe.history(self, point: Point) -> List<Cell> {
  claim result.size == @steps.size
    and every at, found in result { found.is_after(self, point, at + 1) }

  var cell = @bare_cell(), cells = List<Cell>()
  for done, step in @steps {
    invariant cell.is_after(self, point, done)

    @apply(step, point, edit cell)
    cells.push(cell)
  }

  cells
}

// The digits of the alignment marks on its layers.
pub fn Recipe.marks(self) -> Set<u8> {
  claim every digit: u8 {
    result.has(digit) == any step in @steps {
      step is :wax(stencil) | :remove(stencil) and stencil.grid.marks.has(digit)
    }
  }

  var digits = Set<u8>()
  for step in @steps {
    if step is :wax(stencil) | :remove(stencil) { digits.extend(stencil.grid.marks.keys()) }
  }

  digits
}

// This is the cell at `point` once `count` steps are done.
pub spec fn Cell.is_after(self, recipe: Recipe, point: Point, count: Int) -> Bool {
  @shade == shade_after(recipe, point, count) and @is_waxed == is_waxed_after(recipe, point, count)
}

// Whether the cell has wax on it once `count` steps are done.
pub spec fn is_waxed_after(recipe: Recipe, point: Point, count: Int) -> Bool {
  if count <= 0 or count > recipe.steps.size { return false }
  was_waxed = is_waxed_after(recipe, point, count - 1)
  match recipe.steps[count - 1] {
    :wax(stencil) => was_waxed or stencil.has_hash_over(point)
    :remove(stencil) => was_waxed and not stencil.has_hash_over(point)
    :dye(_) => was_waxed
  }
}

// The cell's shade once `count` steps are done.
pub spec fn shade_after(recipe: Recipe, point: Point, count: Int) -> Shade {
  if count <= 0 or count > recipe.steps.size { return :known(recipe.cloth) }
  before = shade_after(recipe, point, count - 1)
  :dye(dye) = recipe.steps[count - 1] else return before
  if is_waxed_after(recipe, point, count - 1) { return before }
  :known(cloth) = before else return before
  match recipe.dye_table.get(Combination { cloth, dye }) {
    some(color) => :known(color)
    none => :unknown(Combination { cloth, dye })
  }
}

// Step `number` dips this cell while it's bare, or else puts its wax on or takes it off.
pub spec fn has_work(recipe: Recipe, point: Point, number: Int) -> Bool {
  was_waxed = is_waxed_after(recipe, point, number - 1)
  if recipe.steps.get(number - 1) is some(:dye(_)) {
    not was_waxed
  } else {
    was_waxed != is_waxed_after(recipe, point, number)
  }
}

// A cell that step `waxed` covers keeps its shade through any number of baths, for as long as no
// step removes the wax from it.
pub proof fn wax_keeps_the_color(recipe: Recipe, point: Point, waxed: Int, count: Int) {
  require 0 <= waxed < count <= recipe.steps.size
  require recipe.steps[waxed] is :wax(stencil) and stencil.has_hash_over(point)
  require every at in waxed..count {
    not (recipe.steps[at] is :remove(removal) and removal.has_hash_over(point))
  }

  claim shade_after(recipe, point, count) == shade_after(recipe, point, waxed)
  claim is_waxed_after(recipe, point, count)

  if count > waxed + 1 { wax_keeps_the_color(recipe, point, waxed, count - 1) }
}

// If step `bath` dips a bare cell in a combination that the table lacks, the cell is reported with
// that combination, whatever comes later.
pub proof fn a_gap_is_never_guessed(
  recipe: Recipe,
  point: Point,
  bath: Int,
  gap: Combination,
  count: Int,
) {
  require 0 <= bath < count <= recipe.steps.size
  require recipe.steps[bath] is :dye(dye) and dye == gap.dye
  require not is_waxed_after(recipe, point, bath)
  require shade_after(recipe, point, bath) is :known(cloth) and cloth == gap.cloth
  require not recipe.dye_table.has(gap)

  claim shade_after(recipe, point, count) is :unknown(reported) and reported == gap

  if count > bath + 1 { a_gap_is_never_guessed(recipe, point, bath, gap, count - 1) }
}

// A combination is only reported as unknown if the table does lack it.
pub proof fn only_gaps_are_unknown(recipe: Recipe, point: Point, count: Int) {
  claim if shade_after(recipe, point, count) is :unknown(gap) { not recipe.dye_table.has(gap) }

  if count > 0 { only_gaps_are_unknown(recipe, point, count - 1) }
}
