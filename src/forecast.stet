// How each cell of a cloth would come out, beside what its chart intends.
import ./dyeing { Recipe, Shade, shade_after }
import ./grid { Point }
import ./syntax { Color }

pub data Outcome { intended: Color, shade: Shade }
pub type Status = right | wrong | unknown

pub fn Outcome.status(self) -> Status {
  match @shade {
    :known(color) => if color == @intended { :right } else { :wrong }
    :unknown(_) => :unknown
  }
}

// `status` is the whole cloth's. One wrong cell makes it wrong, whatever else is unknown.
pub data Forecast { cells: Map<Point, Outcome>, status: Status }

pub fn of(recipe: Recipe, intended: Map<Point, Color>) -> Forecast {
  claim every point: Point { result.cells.has(point) == intended.has(point) }
  claim every point, outcome in result.cells {
    intended.get(point) == outcome.intended and outcome.shade == final_shade(recipe, point)
  }

  // A flaw is never passed, and a good cloth is never faulted.
  claim (result.status is :right) == every point, color in intended {
    final_shade(recipe, point) is :known(dyed) and dyed == color
  }

  // A cloth isn't called wrong on the strength of an unknown cell.
  claim (result.status is :wrong)
    == any point, color in intended { final_shade(recipe, point) is :known(dyed) and dyed != color }

  var cells = Map<Point, Outcome>()
  for point, color in intended {
    cells[point] = Outcome { intended: color, shade: recipe.shade_at(point) }
  }

  Forecast { status: overall_status(cells), cells }
}

pub spec fn final_shade(recipe: Recipe, point: Point) -> Shade {
  shade_after(recipe, point, recipe.steps.size)
}

fn overall_status(cells: Map<Point, Outcome>) -> Status {
  if cells.any((_, outcome) => outcome.status() is :wrong) { return :wrong }
  if cells.any((_, outcome) => outcome.status() is :unknown) { return :unknown }
  :right
}
