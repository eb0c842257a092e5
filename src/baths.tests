test "steps are kept in their order" {
  order = parse(
    "# Kawung\nCloth White\nwax b.txt\n  dye\tSoga Brown\nremove a.txt\nremove b.txt\n",
    :stored,
  )
  expect order == BathOrder {
    cloth: "white",
    steps: [:wax("b.txt"), :dye("soga brown"), :remove("a.txt"), :remove("b.txt")],
  }

  expect order.layers() == ["b.txt", "a.txt"]
}

test "the bare cloth's color is never assumed" {
  expect parse(each("", "# cloth white", "dye red", "cloth"), :stored) fails Malformed { .. }
}

test "a line that isn't a step is refused" {
  line =
    each("cloth red", "dip red", "dye", "wax", "wax dots", "wax chart.txt", "remove a.txt b.txt")
  expect parse("cloth white\n{line}", :stored) fails Malformed { line: some(2), .. }
}

expect parse("cloth white{"\ndye red".repeat(100)}", :stored).steps.size == 100

expect parse("cloth white{"\ndye red".repeat(101)}", :stored) fails Malformed {
  line: some(102),
  ..,
}

test "a line of any spaces is blank" {
  expect parse(
    "cloth white\n{each("\t", "\u{b}", "\u{c}", "\r", "\u{a0}", "\u{85}", "\u{2028}")}\n",
    :stored,
  ).steps.is_empty()
  expect parse("cloth white\n\u{0}\n", :stored) fails Malformed { line: some(2), .. }
}
