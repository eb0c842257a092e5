// Each letter is a label, and a dot is a cell that has none.
fn labels_in(rows: [Str]) -> Map<Point, u8> {
  var labels = Map<Point, u8>()
  for down, row in rows {
    for across, letter in row.bytes {
      if letter != '.' { labels[Point { row: down + 1, column: across + 1 }] = letter }
    }
  }

  labels
}

test "an area follows its cells round corners, and the largest comes first" {
  found = group(labels_in(["b.a", "aba", "aaa"]))
  expect found.map(area => (Char(area.label), area.extent.cells)) == [('a', 6), ('b', 1), ('b', 1)]
  expect found[0].extent
    == Extent { cells: 6, start: Point { row: 1, column: 3 }, top: 1, left: 1, bottom: 3, right: 3 }
}

test "an area may fill the largest grid" {
  row = "a".repeat(300)
  expect group(labels_in(List.filled(300, row[..]))).map(area => area.extent.cells) == [90_000]
}

// The model grows a cell's area by looking at every pair of cells, again and again.
fn area_around(start: Point, labels: Map<Point, u8>) -> List<Point> {
  var area: List<Point> = [start]
  for _ in 0..labels.size {
    for point, label in labels {
      touches =
        area.any(other => (other.row - point.row).abs() + (other.column - point.column).abs() == 1)
      if touches and label == labels[start] { area.push_unique(point) }
    }
  }

  area
}

test "areas agree with a plain model, and have every cell once" (cells: [Bool?; 16]) {
  text = cells
    .map(cell => match cell {
      some(true) => "a"
      some(false) => "b"
      none => "."
    })
    .join("")
  labels = labels_in([text[..4], text[4..8], text[8..12], text[12..]])
  var covered = Set<Point>()
  for Area { label, extent } in group(labels) {
    points = area_around(extent.start, labels)
    (rows, columns) = (points.map(point => Int(point.row)), points.map(point => Int(point.column)))
    expect label == labels[extent.start] and extent.cells == points.size
    expect rows.min() == extent.top and rows.max() == extent.bottom
    expect columns.min() == extent.left and columns.max() == extent.right
    for point in points { expect covered.add(point) }
  }

  expect covered.size == labels.size
}
