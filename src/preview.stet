// What replacing one of a design's files would change.
import format { Flat }
import json { Json }
import ./areas { Extent }
import ./forecast { Outcome }
import ./grid { Marks, Offset, Point }
import ./plan { Files }
import ./report { Dyed, OutcomeView, Report }

// There are no `changes` unless the design is consistent both before and after.
pub data Preview is Json { before: Report, after: Report, changes: Changes? }

// Positions are in the chart as it would be. A new chart may drop cells, which are only counted.
pub data Changes is Json {
  changed_cells: Int,
  removed_cells: Int,
  area_count: Int,
  areas: List<ChangedArea>,
  map: List<Text>,
}

pub data ChangedArea is Json {
  effect: Effect,
  before: OutcomeView?,
  after: OutcomeView,
  extent: Flat<Extent>,
}

pub table Effect | symbol: Char {
  fixed          | '+'
  spoiled        | '!'
  altered        | '~'
  added          | '*'
}

// `before` is none for a cell that a new chart adds.
data Change { before: Outcome?, after: Outcome }

// `name` may also be a file that the design doesn't have yet.
pub fn of(files: Files, name: Str, text: Str) -> Preview {
  var replaced = copy files
  replaced[name] = text
  (before, after) = (report.check(files), report.check(replaced))
  Preview {
    before: before.report(),
    after: after.report(),
    changes: if before is :dyed(was) and after is :dyed(now) { compare(was, now) } else { none },
  }
}

fn compare(before: Dyed, after: Dyed) -> Changes {
  back = offset_between(after.chart.grid.marks, before.chart.grid.marks)
  changed = changed_cells(before.forecast.cells, after.forecast.cells, back)
  kept = after.forecast.cells.size - changed.count((_, change) => change.before is none)
  found = areas.group(changed)
  Changes {
    changed_cells: changed.size,
    removed_cells: before.forecast.cells.size - kept,
    area_count: found.size,
    areas: found.first_items(areas.max_listed).map(area => ChangedArea {
      effect: area.label.effect(),
      before: area.label.before.map(outcome => report.view(outcome)),
      after: report.view(area.label.after),
      extent: Flat(area.extent),
    }),
    map: after.chart.draw(point => if changed.get(point) is some(change) {
      change.effect().symbol
    } else {
      '-'
    }),
  }
}

// Two charts are laid over each other at the lowest mark that they share, so that a new margin
// changes nothing. If they share none, their top left corners meet.
fn offset_between(from: Marks, to: Marks) -> Offset {
  digit = from.keys().filter(digit => to.has(digit)).min() else return Offset { down: 0, right: 0 }
  from[digit].offset_to(to[digit])
}

// `back` leads from a point in `after` to the same cell in `before`.
fn changed_cells(
  before: Map<Point, Outcome>,
  after: Map<Point, Outcome>,
  back: Offset,
) -> Map<Point, Change> {
  // A cell is listed just if it differs.
  claim every point: Point {
    result.has(point) == (after.get(point) is some(now) and earlier(before, point, back) != now)
  }

  claim every point, change in result {
    change.before == earlier(before, point, back) and after.get(point) == change.after
  }

  var changed = Map<Point, Change>()
  for point, now in after {
    was = earlier(before, point, back)
    if was != now { changed[point] = Change { before: was, after: now } }
  }

  changed
}

fn earlier(before: Map<Point, Outcome>, point: Point, back: Offset) -> Outcome? {
  before.get(try point.moved(back))
}

fn Change.effect(self) -> Effect {
  was = @before else return :added
  match (was.status() is :right, @after.status() is :right) {
    (false, true) => :fixed
    (true, false) => :spoiled
    else => :altered
  }
}
