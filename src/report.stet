// The check of a design, as a designer reads it.
import format { Flat }
import json { Json }
import ./areas { Extent }
import ./chart { Chart }
import ./dyeing { Recipe }
import ./dyes { Combination }
import ./fitting { fits_together, needs, uses_mark }
import ./forecast { Forecast, Outcome, Status, final_shade }
import ./grid { Point }
import ./plan { Files, Problem, Warning }

// A design's files, once they've been put together and dyed.
pub type Check = dyed(Dyed) | inconsistent(List<Problem>)

// `layer_marks` are the digits on the layers that the bath order names.
pub data Dyed {
  chart: Chart,
  forecast: Forecast,
  file_names: List<Text>,
  layer_marks: Set<u8>,
  warnings: List<Warning>,
}

pub fn check(files: Files) -> Check {
  claim is_verdict_for(result.verdict(), files)
  claim if result is :inconsistent(problems) {
    plan.assemble(files) is :inconsistent(found) and problems == found
  }

  claim if result is :dyed(dyed) {
    plan.assemble(files) is :consistent(found)
      and identical(dyed.chart, found.chart)
      and every point: Point {
        match dyed.forecast.cells.get(point) {
          some(cell) => found.chart.cloth.get(point) == cell.intended
            and cell.shade == final_shade(found.recipe, point)
          none => not found.chart.cloth.has(point)
        }
      }
  }

  claim if result is :dyed(dyed) {
    every name: Text { dyed.file_names.has(name) == needs(files, name) }
  }

  claim if result is :dyed(dyed) {
    every digit: u8 { dyed.layer_marks.has(digit) == uses_mark(files, digit) }
  }

  match plan.assemble(files) {
    :inconsistent(problems) => :inconsistent(problems)
    :consistent(found) => :dyed(Dyed {
      forecast: forecast.of(found.recipe, found.chart.cloth),
      chart: found.chart,
      file_names: found.file_names,
      layer_marks: found.recipe.marks(),
      warnings: found.warnings,
    })
  }
}

pub type Verdict = right | wrong | unknown | inconsistent

// The one verdict that these files deserve. `assemble`'s claims say which recipe they stand for.
pub spec fn is_verdict_for(verdict: Verdict, files: Files) -> Bool {
  if not fits_together(files) { return verdict is :inconsistent }
  plan.assemble(files) is :consistent(found) and verdict == deserved(found.recipe, found.chart)
}

spec fn deserved(recipe: Recipe, intended: Chart) -> Verdict {
  is_right = every point, color in intended.cloth {
    final_shade(recipe, point) is :known(dyed) and dyed == color
  }

  is_wrong = any point, color in intended.cloth {
    final_shade(recipe, point) is :known(dyed) and dyed != color
  }

  if is_right { :right } else if is_wrong { :wrong } else { :unknown }
}

pub fn Check.verdict(self) -> Verdict {
  :dyed(dyed) = self else return :inconsistent
  match dyed.forecast.status {
    :right => :right
    :wrong => :wrong
    :unknown => :unknown
  }
}

// A cell has either a `color` or a `missing` combination.
pub data OutcomeView { status: Status, intended: Text, color: Text?, missing: Combination? }
pub OutcomeView is Json

pub fn view(outcome: Outcome) -> OutcomeView {
  // A color is never shown for a cell that's unknown.
  claim match outcome.shade {
    :known(color) => result.color == color and result.missing is none
    :unknown(gap) => result.color is none and result.missing == gap and result.status is :unknown
  }

  OutcomeView {
    status: outcome.status(),
    intended: outcome.intended,
    color: if outcome.shade is :known(color) { color } else { none },
    missing: if outcome.shade is :unknown(gap) { gap } else { none },
  }
}

pub data Tally is Json { right: Int, wrong: Int, unknown: Int }
pub data Flaw is Json { outcome: Flat<OutcomeView>, extent: Flat<Extent> }

// An inconsistent design has only its `problems`, since no color can be worked out.
pub data Report is Json {
  verdict: Verdict,
  problems: List<Problem> = [],
  warnings: List<Warning> = [],
  cells: Tally? = none,
  missing_combinations: List<Combination> = [],
  area_count: Int = 0,
  areas: List<Flaw> = [],
  map: List<Text> = [],
}

table symbol(status: Status) -> Char {
  :right   => '-'
  :wrong   => 'X'
  :unknown => '?'
}

pub fn Check.report(self) -> Report {
  claim result.verdict == @verdict()
  claim if self is :inconsistent(problems) { result.problems == problems }
  claim if self is :dyed(dyed) { lists_gaps(result.missing_combinations, dyed.forecast.cells) }

  match self {
    :inconsistent(problems) => Report { verdict: @verdict(), problems }
    :dyed(dyed) => {
      cells = dyed.forecast.cells
      flaws = areas.group(flawed(cells))
      Report {
        verdict: @verdict(),
        warnings: dyed.warnings,
        cells: tally(cells),
        missing_combinations: missing_combinations(cells),
        area_count: flaws.size,
        areas: flaws.first_items(areas.max_listed)
          .map(area => Flaw { outcome: Flat(view(area.label)), extent: Flat(area.extent) }),
        map: dyed.chart.draw(point => symbol(cells[point].status())),
      }
    }
  }
}

fn flawed(cells: Map<Point, Outcome>) -> Map<Point, Outcome> {
  var found = Map<Point, Outcome>()
  for point, outcome in cells {
    if outcome.status() is not :right { found[point] = outcome }
  }

  found
}

fn tally(cells: Map<Point, Outcome>) -> Tally {
  Tally {
    right: cells.count((_, outcome) => outcome.status() is :right),
    wrong: cells.count((_, outcome) => outcome.status() is :wrong),
    unknown: cells.count((_, outcome) => outcome.status() is :unknown),
  }
}

// `gaps` are just the combinations that leave some cell unknown.
spec fn lists_gaps(gaps: [Combination], cells: Map<Point, Outcome>) -> Bool {
  every gap: Combination {
    gaps.has(gap) == any _, outcome in cells { outcome.shade is :unknown(met) and met == gap }
  }
}

fn missing_combinations(cells: Map<Point, Outcome>) -> List<Combination> {
  claim lists_gaps(result, cells)

  var gaps = Set<Combination>()
  for _, outcome in cells {
    invariant every gap in gaps {
      any _, done in cells { done.shade is :unknown(met) and met == gap }
    }

    invariant every point, done in cells {
      if not _rest.has(point) and done.shade is :unknown(gap) { gaps.has(gap) }
    }

    if outcome.shade is :unknown(gap) { _ = gaps.add(gap) }
  }

  gaps.keys()
}
