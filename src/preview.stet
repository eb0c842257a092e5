// What replacing one of a design's files would change.
import format { Flat }
import json { Json }
import ./areas { Extent }
import ./fitting { fits_together }
import ./forecast { Outcome }
import ./grid { Marks, Offset, Point, lines_up }
import ./plan { Files }
import ./report { Dyed, OutcomeView, Report, is_verdict_for }

// There are no `changes` unless the design is consistent both before and after.
pub data Preview is Json { before: Report, after: Report, changes: Changes? }

// Positions are in the chart as it would be. A new chart may drop cells, which are only counted.
pub data Changes is Json {
  changed_cells: Int,
  removed_cells: Int,
  area_count: Int,
  areas: List<ChangedArea>,
  map: List<Text>,
}

pub data ChangedArea is Json {
  effect: Effect,
  before: OutcomeView?,
  after: OutcomeView,
  extent: Flat<Extent>,
}

pub table Effect | symbol: Char {
  fixed          | '+'
  spoiled        | '!'
  altered        | '~'
  added          | '*'
}

type Cells = Map<Point, Outcome>

// `before` is none for a cell that a new chart adds.
data Change { before: Outcome?, after: Outcome }

// `name` may also be a file that the design doesn't have yet.
pub fn of(files: Files, name: Str, text: Str) -> Preview {
  claim is_verdict_for(result.before.verdict, files)
  claim any changed: Files {
    is_replaced(changed, files, name, text)
      and is_verdict_for(result.after.verdict, changed)
      and (result.changes is not none) == (fits_together(files) and fits_together(changed))
  }

  var replaced = copy files
  replaced[name] = text
  (before, after) = (report.check(files), report.check(replaced))
  Preview {
    before: before.report(),
    after: after.report(),
    changes: if before is :dyed(was) and after is :dyed(now) { compare(was, now) } else { none },
  }
}

spec fn is_replaced(changed: Files, files: Files, name: Str, text: Str) -> Bool {
  changed.get(name) == text
    and every other: Text { other == name or changed.get(other) == files.get(other) }
}

fn compare(before: Dyed, after: Dyed) -> Changes {
  claim any overlay: Offset {
    is_overlay(overlay, counted_marks(after), before.chart.grid.marks)
      and result.changed_cells
        == count_changed(before.forecast.cells, after.forecast.cells, overlay)
      and result.removed_cells
        == count_removed(before.forecast.cells, after.forecast.cells, overlay)
  }

  // A mark that no layer has can't make the cloth seem to change.
  claim if is_same_cloth(before, after) { result.changed_cells == 0 and result.removed_cells == 0 }

  back = offset_between(counted_marks(after), before.chart.grid.marks)
  prove if is_same_cloth(before, after) { back.down == 0 and back.right == 0 }
  changed = changed_cells(before.forecast.cells, after.forecast.cells, back)
  found = areas.group(changed)
  Changes {
    changed_cells: changed.size,
    removed_cells: removed_cells(before.forecast.cells, after.forecast.cells, back),
    area_count: found.size,
    areas: found.first_items(areas.max_listed).map(area => ChangedArea {
      effect: area.label.effect(),
      before: area.label.before.map(outcome => report.view(outcome)),
      after: report.view(area.label.after),
      extent: Flat(area.extent),
    }),
    map: after.chart.draw(point => if changed.get(point) is some(change) {
      change.effect().symbol
    } else {
      '-'
    }),
  }
}

// Every cell comes out as it did. The design has layers, and their marks are where they were.
spec fn is_same_cloth(before: Dyed, after: Dyed) -> Bool {
  after.forecast.cells == before.forecast.cells
    and not after.layer_marks.is_empty()
    and every digit in after.layer_marks {
      after.chart.grid.marks.get(digit) == before.chart.grid.marks.get(digit)
    }
}

// Sliding a chart by `offset` puts its `point` on `under`.
spec fn lies_over(point: Point, under: Point, offset: Offset) -> Bool {
  under.row == point.row + offset.down and under.column == point.column + offset.right
}

// The marks of its chart that count when it's laid over another. The others place no wax, so moving
// one of those mustn't move the cloth.
fn counted_marks(design: Dyed) -> Marks {
  claim every digit: u8 {
    result.get(digit)
      == if design.layer_marks.is_empty() or design.layer_marks.has(digit) {
        design.chart.grid.marks.get(digit)
      } else {
        none
      }
  }

  used = design.layer_marks
  design.chart.grid.marks.filter((digit, _) => used.is_empty() or used.has(digit))
}

// Sliding by `offset` puts the mark `digit` of one chart on that of the other.
spec fn is_matched(digit: u8, from: Marks, to: Marks, offset: Offset) -> Bool {
  from.get(digit) is some(point)
    and to.get(digit) is some(under)
    and lies_over(point, under, offset)
}

spec fn count_matched(from: Marks, to: Marks, offset: Offset) -> Int {
  from.keys().count(digit => is_matched(digit, from, to, offset))
}

// No slide matches more of the marks in `from`, and none that matches as many matches a lower one.
// If `to` has none of them, the top left corners meet.
spec fn is_overlay(offset: Offset, from: Marks, to: Marks) -> Bool {
  if every digit, _ in from { not to.has(digit) } { return offset.down == 0 and offset.right == 0 }
  any lowest, _ in from {
    is_matched(lowest, from, to, offset) and every other: Offset {
      count_matched(from, to, other) < count_matched(from, to, offset)
        or (count_matched(from, to, other) == count_matched(from, to, offset)
          and every digit, _ in from { digit >= lowest or not is_matched(digit, from, to, other) })
    }
  }
}

fn offset_between(from: Marks, to: Marks) -> Offset {
  claim is_overlay(result, from, to)

  // If the marks agree on any way to lay the charts, that's the way that's used.
  claim every offset: Offset {
    if not from.is_empty() and lines_up(from, to, offset) { result == offset }
  }

  shared = from.keys().filter(digit => to.has(digit))
  best = shared.min_by(digit => (-votes_for(from[digit].offset_to(to[digit]), from, to), digit))
    else return Offset { down: 0, right: 0 }
  found = from[best].offset_to(to[best])

  // It's the best of the slides that some shared mark asks for.
  prove is_matched(best, from, to, found)
  prove every digit, _ in from {
    if to.has(digit) { shared.has(digit) }
  }

  prove every digit in shared {
    count_matched(from, to, from[digit].offset_to(to[digit])) < count_matched(from, to, found)
      or (count_matched(from, to, from[digit].offset_to(to[digit]))
          == count_matched(from, to, found)
        and digit >= best)
  }

  // Any other slide is one of those, or else matches no mark.
  prove count_matched(from, to, found) > 0
  prove every other: Offset, digit: u8 {
    if is_matched(digit, from, to, other) {
      count_matched(from, to, other) < count_matched(from, to, found)
        or (count_matched(from, to, other) == count_matched(from, to, found) and digit >= best)
    }
  }

  prove every other: Offset {
    count_matched(from, to, other) == 0
      or any digit, _ in from { is_matched(digit, from, to, other) }
  }

  found
}

fn votes_for(offset: Offset, from: Marks, to: Marks) -> Int {
  claim result == count_matched(from, to, offset)

  from.keys()
    .count(digit => to.get(digit) is some(under) and from[digit].offset_to(under) == offset)
}

// The cell at `point` comes out as `now`, and so did the one under it.
spec fn is_unchanged(before: Cells, point: Point, now: Outcome, back: Offset) -> Bool {
  any under, was in before { lies_over(point, under, back) and was == now }
}

spec fn count_changed(before: Cells, after: Cells, back: Offset) -> Int {
  after.entry_list().count(cell => not is_unchanged(before, cell.key, cell.value, back))
}

spec fn count_removed(before: Cells, after: Cells, back: Offset) -> Int {
  before.entry_list()
    .count(cell => every point, _ in after { not lies_over(point, cell.key, back) })
}

// `back` leads from a point in `after` to the same cell in `before`.
fn changed_cells(before: Cells, after: Cells, back: Offset) -> Map<Point, Change> {
  // A cell is listed just if it differs.
  claim every point: Point {
    result.has(point)
      == (after.get(point) is some(now) and not is_unchanged(before, point, now, back))
  }

  claim result.size == count_changed(before, after, back)
  claim every point, change in result {
    after.get(point) == change.after and is_outcome_under(change.before, before, point, back)
  }

  var changed = Map<Point, Change>()
  for point, now in after {
    was = outcome_under(before, point, back)
    if was != now { changed[point] = Change { before: was, after: now } }
  }

  changed
}

fn removed_cells(before: Cells, after: Cells, back: Offset) -> Int {
  claim result == count_removed(before, after, back)

  forth = Offset { down: -back.down, right: -back.right }
  before.count((point, _) => outcome_under(after, point, forth) is none)
}

// `found` is the cell that `point` lies over, or none if there's no cloth there.
spec fn is_outcome_under(found: Outcome?, cells: Cells, point: Point, offset: Offset) -> Bool {
  match found {
    some(outcome) => any under, there in cells {
      lies_over(point, under, offset) and there == outcome
    }
    none => every under, _ in cells { not lies_over(point, under, offset) }
  }
}

fn outcome_under(cells: Cells, point: Point, offset: Offset) -> Outcome? {
  claim is_outcome_under(result, cells, point, offset)

  cells.get(try point.moved(offset))
}

spec fn is_as_intended(outcome: Outcome) -> Bool {
  outcome.shade is :known(color) and color == outcome.intended
}

fn Change.effect(self) -> Effect {
  claim (result is :added) == (@before is none)
  claim (result is :fixed)
    == (@before is some(was) and not is_as_intended(was) and is_as_intended(@after))
  claim (result is :spoiled)
    == (@before is some(was) and is_as_intended(was) and not is_as_intended(@after))

  was = @before else return :added
  match (was.status() is :right, @after.status() is :right) {
    (false, true) => :fixed
    (true, false) => :spoiled
    else => :altered
  }
}
