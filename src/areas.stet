// Groups cells into areas, so that a report needn't list each one.
import json { Json }
import ./grid { Offset, Point }

// A report lists this many of the largest areas. Its counts and its map still cover every cell.
pub const max_listed = 1_000

// Where an area is. The bounds are inclusive, and `start` is its first cell in reading order.
pub data Extent is Json { cells: Int, start: Point, top: Int, left: Int, bottom: Int, right: Int }

pub data Area<Label> { label: Label, extent: Extent }

const sides = [
  Offset { down: -1, right: 0 },
  Offset { down: 1, right: 0 },
  Offset { down: 0, right: -1 },
  Offset { down: 0, right: 1 },
]

// Two cells are in one area if they share a side and have equal labels. `labels` is in reading
// order, and the largest area is returned first.
pub fn group<Label: Equal + Copy + Owned>(labels: Map<Point, Label>) -> List<Area<Label>> {
  var areas = List<Area<Label>>(), seen = Set<Point>()
  for start, label in labels {
    if not seen.add(start) { continue }

    var extent = Extent {
      cells: 0,
      start,
      top: start.row,
      left: start.column,
      bottom: start.row,
      right: start.column,
    }

    var waiting: List<Point> = [start]
    while waiting.pop() is some(point) {
      extent.include(point)
      for side in sides {
        next = point.moved(side) else continue
        if labels.get(next) is some(other) and other == label and seen.add(next) {
          waiting.push(next)
        }
      }
    }

    areas.push(Area { label, extent })
  }

  areas.sort_by_int(area => -area.extent.cells)
  areas
}

fn Extent.include(edit self, point: Point) {
  @cells += 1
  @top = min(@top, point.row)
  @left = min(@left, point.column)
  @bottom = max(@bottom, point.row)
  @right = max(@right, point.column)
}
