import ./syntax { Malformed }

const chart_marks = parse("......\n.1..2.\n......\n.3....", :stored).marks

fn offset_of(file: Str) -> Offset? { place(parse(file, :stored), chart_marks)?.offset }

test "a layer is slid until its marks are on the chart's" {
  expect offset_of("1..2\n....\n3...") == Offset { down: 1, right: 1 }
  expect offset_of(".......\n.......\n...1..2") == Offset { down: -1, right: -2 }
  expect offset_of("3") == Offset { down: 3, right: 1 }
}

test "a layer that's flipped, turned, stretched or has a strange mark doesn't fit" {
  file = each("2..1\n....\n...3", "3.1\n...\n...\n..2", "1...2", "1..2\n3...", "1..2\n...4")
  expect offset_of(file) is none
}

test "a stencil covers just the chart's cells that are under its #" {
  stencil = place(parse("1#.2\n..#.", :stored), chart_marks) else panic("it fits")
  point = Point { row: each(1..=5), column: each(1..=7) }
  expect stencil.covers(point) == ((point.row, point.column) is (2, 3) | (3, 4))
  expect stencil.size() == 2
}

test "blank lines around a grid, and what an editor adds, don't count" {
  expect parse("\u{feff}\r\n1# \r\n.#\r\n\r\n", :stored) == parse("1#\n.#", :stored)
}

test "a fault in a row is reported with its line" {
  expect parse(
    each("1.\n.", "1.\n...", "1.\n.x", "1.\n #", "1.\né", "1.\n.1"),
    :stored,
  ) fails Malformed { line: some(2), .. }

  expect parse("1.\n\n..", :stored) fails Malformed { line: some(3), .. }
}

test "a layer needs a grid, and a mark" {
  expect parse(each("", "\n", "##"), :stored) fails Malformed { line: none, .. }
}

test "a grid may be 300 by 300" {
  expect parse("1{"#".repeat(299)}{"\n{"#".repeat(300)}".repeat(299)}", :stored).cells().size
    == 90_000
  expect parse("1{"#".repeat(300)}", :stored) fails Malformed { line: some(1), .. }
  expect parse("1{"\n#".repeat(300)}", :stored) fails Malformed { line: some(301), .. }
}
