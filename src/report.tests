import ./model { Sketch, spot_of }
import ./sample

fn report_with(name: Str, text: Str) -> Report { check(sample.files_with(name, text)).report() }

test "a design that's right has no areas" {
  expect check(sample.files()).report() == Report {
    verdict: :right,
    cells: Tally { right: 8, wrong: 0, unknown: 0 },
    map: ["1....2", ".----.", ".----.", "3....."],
  }
}

test "a wrong area says where it is, and what color it gets" {
  found = report_with("second.txt", sample.leaky_second)
  expect found.verdict == :wrong and found.cells == Tally { right: 7, wrong: 1, unknown: 0 }
  expect found.map == ["1....2", ".----.", ".-X--.", "3....."]
  expect json.encode(found.areas)
    == `[{"status":"wrong","intended":"yellow","color":"green",`
      + `"cells":1,"start":{"row":3,"column":3},"top":3,"left":3,"bottom":3,"right":3}]`
}

test "an unknown area has no color, and names the combination to add" {
  found =
    report_with("dyes.txt", "white + yellow = yellow\nwhite + blue = blue\nblue + yellow = green")
  gap = Combination { cloth: "yellow", dye: "blue" }
  expect found.verdict == :unknown and found.cells == Tally { right: 6, wrong: 0, unknown: 2 }
  expect found.missing_combinations == [gap] and found.area_count == 1
  expect found.areas[0].outcome.value
    == OutcomeView { status: :unknown, intended: "green", color: none, missing: gap }
  expect found.map == ["1....2", ".--?-.", ".--?-.", "3....."]
}

test "no color is given for a design whose layers don't fit" {
  expect report_with("second.txt", sample.flipped_second) == Report {
    verdict: :inconsistent,
    problems: [Problem { kind: :misaligned, file: "second.txt" }],
  }
}

test "past 1,000 areas, the largest are listed and all are counted" {
  var files = sample.files_with("baths.txt", "cloth white")
  files["chart.txt"] = "r = red\nw = white\n1{".".repeat(99)}\n{"{"rw".repeat(50)}\n{".".repeat(100)}\n".repeat(21)}{"r".repeat(100)}"
  found = check(files).report()
  expect found.area_count == 1_051 and found.areas.size == 1_000
  expect found.areas[0].extent.value.cells == 100
  expect found.cells?.wrong == 1_150 and found.map.join("").count("X") == 1_150
}

test "a report agrees with a plain model" (sketch: Sketch) {
  found = check(sketch.files()).report()
  expect found.verdict == sketch.verdict()
  outcomes = sketch.outcomes() else {
    expect found == Report { verdict: :inconsistent, problems: found.problems }
    return
  }

  (right, wrong, unknown) = (
    outcomes.count((_, outcome) => outcome.status is :right),
    outcomes.count((_, outcome) => outcome.status is :wrong),
    outcomes.count((_, outcome) => outcome.status is :unknown),
  )
  expect found.cells == Tally { right, wrong, unknown }
  expect Set.of(found.missing_combinations)
    == Set.of(outcomes.values().filter_map(outcome => outcome.missing))
  expect found.map == sketch.map(spot => match outcomes[spot].status {
    :right => '-'
    :wrong => 'X'
    :unknown => '?'
  })

  expect found.area_count == found.areas.size
  expect found.areas.sum(area => area.extent.value.cells) == wrong + unknown
  for area in found.areas {
    expect area.outcome.value == outcomes[spot_of(area.extent.value.start)]
    expect area.outcome.value.status is not :right
  }
}
