test "the cloth is the cells that have a letter" {
  chart = parse("w = White\nW = soga brown\nx = unused\n\n1.w\n.W2", :stored)
  expect chart.cloth == Map.of_pairs([
    (Point { row: 1, column: 3 }, "white"),
    (Point { row: 2, column: 2 }, "soga brown"),
  ])
  expect chart.draw(point => if point.row == 1 { 'a' } else { 'b' }) == ["1.a", ".b2"]
}

test "a fault is reported with its line" {
  line = each("ww = red", "= red", "1 = red", ". = red", "w = red", "r =", "1r", "1#")
  expect parse("w = white\n{line}\n.w", :stored) fails Malformed { line: some(2), .. }
}

test "a chart needs a grid, a mark and some cloth" {
  expect parse(each("", "w = white", "w = white\nww", "w = white\n1."), :stored) fails Malformed {
    line: none,
    ..,
  }
}
