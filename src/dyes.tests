test "a table has just the combinations that are written" {
  results = parse("# Cold dyes\nwhite + yellow = yellow\n\nyellow + indigo = green\n", :stored)
  expect results == Map.of_pairs([
    (Combination { cloth: "white", dye: "yellow" }, "yellow"),
    (Combination { cloth: "yellow", dye: "indigo" }, "green"),
  ])
}

test "case, spacing and what an editor adds don't count" {
  expect parse("\u{feff}White+Soga \t Brown=ÉCRU \r\n", :stored)
    == parse("white + soga brown = écru", :stored)
}

test "a combination may be repeated, but not contradicted" {
  expect parse("a + b = c\nA + b = c", :stored).size == 1
  expect parse("a + b = c\nA + b = c", :uploaded).size == 1
  expect parse("a + b = c\n\nA + b = d", :uploaded) fails Malformed { line: some(3), .. }
}

test "a stored table that contradicts itself is still read, and neither result is guessed" {
  stored = "a + b = c\n\u{feff}a + b = d\nx + y = z\n{each("", "a + b = c")}"
  expect parse(stored, :stored) == parse("x + y = z", :stored)
}

test "a line that isn't a combination is refused" {
  line = each(
    "a",
    "a + b",
    "a = c",
    "+ b = c",
    "a + = c",
    "a + b =",
    "a + b + c = d",
    "a + b = c = d",
    "a + b = c # note",
    "a + b = c\u{1b}",
  )
  expect parse(line, :stored) fails Malformed { line: some(1), .. }
}

expect parse("", :stored).is_empty()
expect parse("a + b = {"c".repeat(60)}", :stored).size == 1
expect parse("a + b = {"c".repeat(61)}", :stored) fails Malformed { .. }
