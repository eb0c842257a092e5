import ./sample

fn changes_of(files: Files, name: Str, text: Str) -> Changes {
  of(files, name, text).changes else panic("a design is inconsistent")
}

test "a leak spoils a cell, and mending it fixes that cell" {
  leak = of(sample.files(), "second.txt", sample.leaky_second)
  expect leak.before.verdict == :right and leak.after.verdict == :wrong
  expect json.encode(leak.changes)
    == `{"changed_cells":1,"removed_cells":0,"area_count":1,"areas":[`
      + `{"effect":"spoiled","before":{"status":"right","intended":"yellow","color":"yellow"},`
      + `"after":{"status":"wrong","intended":"yellow","color":"green"},`
      + `"cells":1,"start":{"row":3,"column":3},"top":3,"left":3,"bottom":3,"right":3}],`
      + `"map":["1....2",".----.",".-!--.","3....."]}`

  leaky = sample.files_with("second.txt", sample.leaky_second)
  expect changes_of(leaky, "second.txt", sample.second).map
    == ["1....2", ".----.", ".-+--.", "3....."]
}

test "a file changes nothing if it's the same, or only has new margins, or isn't used" {
  (name, text) = each(
    ("baths.txt", sample.baths),
    ("second.txt", "....\n1...\n..#.\n..#."),
    (
      "chart.txt",
      "w=white\ny=yellow\ng=green\nb=blue\n.......\n.1....2\n..wygb.\n..wygb.\n.3.....",
    ),
    ("spare.txt", "1#"),
  )
  changes = changes_of(sample.files(), name, text)
  expect changes.changed_cells == 0 and changes.removed_cells == 0 and changes.areas.is_empty()
}

test "a new bath order or dye table can be previewed" {
  no_blue = changes_of(sample.files(), "baths.txt", sample.baths.replace("dye blue", ""))
  expect no_blue.map[1] == ".--!!." and no_blue.area_count == 2

  // The green cells go from unknown to wrong, and the blue ones from unknown to right.
  partial = sample.files_with("dyes.txt", "white + yellow = yellow")
  expect changes_of(partial, "dyes.txt", sample.dyes.replace("green", "olive")).map[1] == ".--~+."
}

test "a new chart may add cells, drop them, and intend other colors" {
  changes =
    changes_of(sample.files(), "chart.txt", "y=yellow\ng=green\n1....2\n..ggg.\n....yg\n3.....")
  expect changes.map == ["1....2", "..!-!.", "....!*", "3....."]
  expect changes.changed_cells == 4 and changes.removed_cells == 4
}

test "a layer that doesn't fit gives a problem, and no colors to compare" {
  flipped = of(sample.files(), "second.txt", sample.flipped_second)
  expect flipped.after.verdict == :inconsistent and flipped.changes is none

  mended = of(sample.files_with("second.txt", sample.flipped_second), "second.txt", sample.second)
  expect mended.before.verdict == :inconsistent and mended.after.verdict == :right
  expect mended.changes is none
}
