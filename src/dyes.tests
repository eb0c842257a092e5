test "a table has just the combinations that are written" {
  results = parse("# Cold dyes\nwhite + yellow = yellow\n\nyellow + indigo = green\n")
  expect results == Map.of_pairs([
    (Combination { cloth: "white", dye: "yellow" }, "yellow"),
    (Combination { cloth: "yellow", dye: "indigo" }, "green"),
  ])
}

test "case, spacing and what an editor adds don't count" {
  expect parse("\u{feff}White+Soga \t Brown=ÉCRU \r\n") == parse("white + soga brown = écru")
}

test "a combination may be repeated, but not contradicted" {
  expect parse("a + b = c\nA + b = c").size == 1
  expect refuse_contradictions("a + b = c\nA + b = c") == ()
  expect refuse_contradictions("a + b = c\n\nA + b = d") fails Malformed { line: some(3), .. }
}

test "a stored table that contradicts itself is still read, and neither result is guessed" {
  stored = "a + b = c\n\u{feff}a + b = d\nx + y = z\n{each("", "a + b = c")}"
  expect parse(stored) == parse("x + y = z")
}

test "a line that isn't a combination is refused" {
  line = each(
    "a",
    "a + b",
    "a = c",
    "+ b = c",
    "a + = c",
    "a + b =",
    "a + b + c = d",
    "a + b = c = d",
    "a + b = c # note",
    "a + b = c\u{1b}",
  )
  expect parse(line) fails Malformed { line: some(1), .. }
}

expect parse("").is_empty()
expect parse("a + b = {"c".repeat(60)}").size == 1
expect parse("a + b = {"c".repeat(61)}") fails Malformed { .. }
