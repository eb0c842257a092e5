// The check of a design, as a designer reads it.
import format { Flat }
import json { Json }
import ./areas { Extent }
import ./chart { Chart }
import ./dyes { Combination }
import ./forecast { Forecast, Outcome, Status }
import ./grid { Point }
import ./plan { Files, Problem, Warning }

// A design's files, once they've been put together and dyed.
pub type Check = dyed(Dyed) | inconsistent(List<Problem>)
pub data Dyed { chart: Chart, forecast: Forecast, file_names: List<Text>, warnings: List<Warning> }

pub fn check(files: Files) -> Check {
  match plan.assemble(files) {
    :inconsistent(problems) => :inconsistent(problems)
    :consistent(found) => :dyed(Dyed {
      forecast: forecast.of(found.recipe, found.chart.cloth),
      chart: found.chart,
      file_names: found.file_names,
      warnings: found.warnings,
    })
  }
}

pub type Verdict = right | wrong | unknown | inconsistent

pub fn Check.verdict(self) -> Verdict {
  :dyed(dyed) = self else return :inconsistent
  match dyed.forecast.status {
    :right => :right
    :wrong => :wrong
    :unknown => :unknown
  }
}

// A cell has either a `color` or a `missing` combination.
pub data OutcomeView { status: Status, intended: Text, color: Text?, missing: Combination? }
pub OutcomeView is Json

pub fn view(outcome: Outcome) -> OutcomeView {
  OutcomeView {
    status: outcome.status(),
    intended: outcome.intended,
    color: if outcome.shade is :known(color) { color } else { none },
    missing: if outcome.shade is :unknown(gap) { gap } else { none },
  }
}

pub data Tally is Json { right: Int, wrong: Int, unknown: Int }
pub data Flaw is Json { outcome: Flat<OutcomeView>, extent: Flat<Extent> }

// An inconsistent design has only its `problems`, since no color can be worked out.
pub data Report is Json {
  verdict: Verdict,
  problems: List<Problem> = [],
  warnings: List<Warning> = [],
  cells: Tally? = none,
  missing_combinations: List<Combination> = [],
  area_count: Int = 0,
  areas: List<Flaw> = [],
  map: List<Text> = [],
}

table symbol(status: Status) -> Char {
  :right   => '-'
  :wrong   => 'X'
  :unknown => '?'
}

pub fn Check.report(self) -> Report {
  match self {
    :inconsistent(problems) => Report { verdict: @verdict(), problems }
    :dyed(dyed) => {
      cells = dyed.forecast.cells
      flaws = areas.group(flawed(cells))
      Report {
        verdict: @verdict(),
        warnings: dyed.warnings,
        cells: tally(cells),
        missing_combinations: missing_combinations(cells),
        area_count: flaws.size,
        areas: flaws.first_items(areas.max_listed)
          .map(area => Flaw { outcome: Flat(view(area.label)), extent: Flat(area.extent) }),
        map: dyed.chart.draw(point => symbol(cells[point].status())),
      }
    }
  }
}

fn flawed(cells: Map<Point, Outcome>) -> Map<Point, Outcome> {
  var found = Map<Point, Outcome>()
  for point, outcome in cells {
    if outcome.status() is not :right { found[point] = outcome }
  }

  found
}

fn tally(cells: Map<Point, Outcome>) -> Tally {
  Tally {
    right: cells.count((_, outcome) => outcome.status() is :right),
    wrong: cells.count((_, outcome) => outcome.status() is :wrong),
    unknown: cells.count((_, outcome) => outcome.status() is :unknown),
  }
}

fn missing_combinations(cells: Map<Point, Outcome>) -> List<Combination> {
  var gaps = Set<Combination>()
  for _, outcome in cells {
    if outcome.shade is :unknown(gap) { _ = gaps.add(gap) }
  }

  gaps.keys()
}
