import ./model { Move, Moves, Picture, Replacement, Sketch, Spot, distance, spot_of }
import ./sample

fn changes_of(files: Files, name: Str, text: Str) -> Changes {
  of(files, name, text).changes else panic("a design is inconsistent")
}

test "a leak spoils a cell, and mending it fixes that cell" {
  leak = of(sample.files(), "second.txt", sample.leaky_second)
  expect leak.before.verdict == :right and leak.after.verdict == :wrong
  expect json.encode(leak.changes)
    == `{"changed_cells":1,"removed_cells":0,"area_count":1,"areas":[`
      + `{"effect":"spoiled","before":{"status":"right","intended":"yellow","color":"yellow"},`
      + `"after":{"status":"wrong","intended":"yellow","color":"green"},`
      + `"cells":1,"start":{"row":3,"column":3},"top":3,"left":3,"bottom":3,"right":3}],`
      + `"map":["1....2",".----.",".-!--.","3....."]}`

  leaky = sample.files_with("second.txt", sample.leaky_second)
  expect changes_of(leaky, "second.txt", sample.second).map
    == ["1....2", ".----.", ".-+--.", "3....."]
}

test "a file changes nothing if it's the same, or only has new margins, or isn't used" {
  (name, text) = each(
    ("baths.txt", sample.baths),
    ("second.txt", "....\n1...\n..#.\n..#."),
    (
      "chart.txt",
      "w=white\ny=yellow\ng=green\nb=blue\n.......\n.1....2\n..wygb.\n..wygb.\n.3.....",
    ),
    ("spare.txt", "1#"),
  )
  changes = changes_of(sample.files(), name, text)
  expect changes.changed_cells == 0 and changes.removed_cells == 0 and changes.areas.is_empty()
}

test "a new bath order or dye table can be previewed" {
  no_blue = changes_of(sample.files(), "baths.txt", sample.baths.replace("dye blue", ""))
  expect no_blue.map[1] == ".--!!." and no_blue.area_count == 2

  // The green cells go from unknown to wrong, and the blue ones from unknown to right.
  partial = sample.files_with("dyes.txt", "white + yellow = yellow")
  expect changes_of(partial, "dyes.txt", sample.dyes.replace("green", "olive")).map[1] == ".--~+."
}

test "a new chart may add cells, drop them, and intend other colors" {
  changes =
    changes_of(sample.files(), "chart.txt", "y=yellow\ng=green\n1....2\n..ggg.\n....yg\n3.....")
  expect changes.map == ["1....2", "..!-!.", "....!*", "3....."]
  expect changes.changed_cells == 4 and changes.removed_cells == 4
}

// Previews one chart in place of another, on red cloth that's never dyed.
fn between_charts(before: Str, after: Str) -> Changes {
  var files = sample.files_with("baths.txt", "cloth red")
  files["chart.txt"] = "r = red\ng = green\n{before}"
  changes_of(files, "chart.txt", "r = red\ng = green\n{after}")
}

test "two charts that share no mark meet at their top left corners" {
  same_place = between_charts("1rg", "2rg")
  expect same_place.map == ["2--"] and same_place.removed_cells == 0

  shifted = between_charts("1rg", ".2rr")
  expect shifted.map == [".2+*"] and shifted.removed_cells == 1
}

test "when two charts' shared marks tie, the lowest decides, wherever it's written" {
  by_the_last = between_charts("3rg2", "3.rg2")
  expect by_the_last.map == ["3.--2"] and by_the_last.removed_cells == 0

  by_the_first = between_charts("2rg3", "2.rg3")
  expect by_the_first.map == ["2.+*3"] and by_the_first.removed_cells == 1

  // A lower mark that only one of them has doesn't count.
  expect between_charts("0.2rg3", "12rg.3").changed_cells == 0
}

test "a tie goes to the lowest mark of the tied slides, though a lower one may have been outvoted" {
  expect between_charts("1.34rg25", "1..34rg.25").map == ["1..34*!.25"]
}

fn blue_chart(grid: Str) -> Text { "w = white\nb = blue\n{grid}" }

// White cloth that's waxed by each of `layers`, and then dyed blue.
fn blue_design(grid: Str, layers: [(Str, Str)]) -> Files {
  var files = Map<Text, Text>(), baths = "cloth white\n"
  for (name, text) in layers {
    files[name] = text
    baths += "wax {name}\n"
  }

  files["baths.txt"] = "{baths}dye indigo"
  files["chart.txt"] = blue_chart(grid)
  files["dyes.txt"] = "white + indigo = blue"
  files
}

const layer_with_2_and_3 = ".....2\n.#....\n..#...\n3....."

test "moving a mark that no layer in the bath order has changes nothing" {
  var files = blue_design("1....2\n.wbbb.\n.bwbb.\n3.....", [("a.txt", layer_with_2_and_3)])
  if each(false, true) { files["spare.txt"] = "1#" }
  (grid, map) = each(
    (".1...2\n.wbbb.\n.bwbb.\n3.....", ".1...2\n.----.\n.----.\n3....."),
    ("1.....2\n..wbbb.\n..bwbb.\n.3.....", "1.....2\n..----.\n..----.\n.3....."),
  )
  found = of(files, "chart.txt", blue_chart(grid))
  expect found.before.verdict == :right and found.after.verdict == :right
  changes = found.changes else panic("a design is inconsistent")
  expect changes.changed_cells == 0 and changes.removed_cells == 0 and changes.areas.is_empty()
  expect changes.map.join("\n") == map
}

// Previews moving mark 1, which b.txt has, and so b.txt's wax with it.
fn moving_mark_1(a: Str) -> Preview {
  files = blue_design("1....2\n.wbwb.\n.bwbb.\n3.....", [("a.txt", a), ("b.txt", "1...\n...#")])
  of(files, "chart.txt", blue_chart(".1...2\n.wbwb.\n.bwbb.\n3....."))
}

test "two marks that stay outvote one that moves" {
  found = moving_mark_1(layer_with_2_and_3)
  expect found.before.verdict == :right and found.after.verdict == :wrong
  changes = found.changes else panic("a design is inconsistent")
  expect changes.changed_cells == 2 and changes.removed_cells == 0
  expect changes.map == [".1...2", ".--!!.", ".----.", "3....."]
}

test "when the layers' marks tie, the lowest decides" {
  changes = moving_mark_1(".....2\n.#....\n..#...").changes else panic("a design is inconsistent")
  expect changes.changed_cells == 7 and changes.removed_cells == 2
  expect changes.map == [".1...2", ".*~!!.", ".*~~-.", "3....."]
}

test "charts that meet at opposite corners of the largest grid have no cell in common" {
  blank = "{".".repeat(300)}\n".repeat(298)
  top = "1{".".repeat(299)}\n{blank}{".".repeat(299)}r"
  bottom = "r{".".repeat(299)}\n{blank}{".".repeat(299)}1"
  changes = if each(true, false) {
    between_charts(top, bottom)
  } else {
    between_charts(bottom, top)
  }

  expect changes.areas.map(area => area.effect) == [:added] and changes.removed_cells == 1
}

test "a layer that doesn't fit gives a problem, and no colors to compare" {
  flipped = of(sample.files(), "second.txt", sample.flipped_second)
  expect flipped.after.verdict == :inconsistent and flipped.changes is none

  mended = of(sample.files_with("second.txt", sample.flipped_second), "second.txt", sample.second)
  expect mended.before.verdict == :inconsistent and mended.after.verdict == :right
  expect mended.changes is none
}

// Works out what changes between two consistent designs, by comparing every pair of their cells.
fn expect_changes(found: Changes, before: Sketch, after: Sketch, slide: (Int, Int)) {
  (some(was), some(now)) = (before.outcomes(), after.outcomes()) else panic("both are consistent")
  var under = Map<Int, OutcomeView>()
  for spot, _ in now {
    for old_spot, outcome in was {
      if distance(spot, old_spot) == slide { under[spot] = outcome }
    }
  }

  var symbols = Map<Int, Char>()
  for spot, outcome in now {
    symbols[spot] = match under.get(spot) {
      none => '*'
      some(earlier) if earlier == outcome => '-'
      some(earlier) if earlier.status is :right and outcome.status is not :right => '!'
      some(earlier) if earlier.status is not :right and outcome.status is :right => '+'
      some(_) => '~'
    }
  }

  expect found.map == after.map(spot => symbols[spot])
  expect found.changed_cells == symbols.count((_, symbol) => symbol != '-')
  expect found.removed_cells == was.size - under.size
  expect found.area_count == found.areas.size
  expect found.areas.sum(area => area.extent.value.cells) == found.changed_cells
  for area in found.areas {
    spot = spot_of(area.extent.value.start)
    expect area.effect.symbol == symbols[spot]
      and area.before == under.get(spot)
      and area.after == now[spot]
  }
}

test "a preview of any file agrees with a plain model" (before: Sketch, replacement: Replacement) {
  (after, name) = (before.after(replacement), replacement.file_name())
  found = of(before.files(), name, after.files()[name])
  expect found.before == report.check(before.files()).report()
  expect found.after == report.check(after.files()).report()
  expect (found.changes is none) == (before.outcomes() is none or after.outcomes() is none)
  if found.changes is some(changes) {
    expect_changes(changes, before, after, after.slide_onto(before))
  }
}

// It has no layers, so that any chart will do.
test "a new chart is laid over the old as in a plain model" (
  sketch: Sketch,
  chart: Picture,
  shares_marks: Bool,
) {
  before = Sketch { ..sketch, moves: sketch.moves.filter(move => move is :dye(_)) }
  after = before.after(:chart(chart))
  var files = before.files()
  if not shares_marks {
    files["chart.txt"] = files["chart.txt"].replace("9", "8").replace("1", "0")
  }

  found = changes_of(files, "chart.txt", after.files()["chart.txt"])
  expect_changes(found, before, after, if shares_marks { after.slide_onto(before) } else { (0, 0) })
}

test "wherever a mark that no layer has is moved in the margin, nothing changes" (
  sketch: Sketch,
  from: Spot,
  to: Spot,
) {
  var before = copy sketch
  before.moves = ([Move.wax(:a)] + sketch.moves).first_items(6).map(move => move)
  before.a.marking.other = none
  if edit before.b is some(drawing) { drawing.marking.other = none } else { before.b = before.a }
  for spot in [from, to] { before.chart.hues[spot] = none }
  before.chart.marking.other = from

  var after = copy before
  after.chart.marking.other = to
  changes = changes_of(before.files(), "chart.txt", after.files()["chart.txt"])
  expect changes.changed_cells == 0 and changes.removed_cells == 0 and changes.areas.is_empty()
}

// Each of six marks has a square of 2 by 2 to move in, so that they often agree, and often tie.
type Corner = Int where 0 <= it < 4
type Use = old_chart_only | new_chart_only | no_layer | spare_layer | wax | removal | two_layers
data Mark { before: Corner, after: Corner, use: Use }

// The lowest isn't the first to be written.
const digits = [3, 0, 5, 1, 4, 2]

// The squares are one below another, and below them are the mark `own` and a cloth of 2 by 2.
fn chart_of_squares(corners: [Corner?], own: Int) -> Text {
  var text = "r = red\n"
  for at, found in corners {
    for corner in 0..4 {
      text += if found == corner { "{digits[at]}" } else { "." }
      if corner % 2 == 1 { text += "\n" }
    }
  }

  "{text}{own}.\nrr\nrr"
}

// Tries every slide. Each is ranked by how many marks it matches, and then by the lowest of those.
fn best_slide(counted: [(Int, Mark)]) -> (Int, Int) {
  var best = (0, 0), best_rank = (0, 0)
  for down in -1..=1 {
    for right in -1..=1 {
      matched = counted.filter(((_, mark)) => {
        mark.after / 2 + down == mark.before / 2 and mark.after % 2 + right == mark.before % 2
      })

      rank = (matched.size, -(matched.map(((digit, _)) => digit).min() else continue))
      if rank > best_rank {
        best = (down, right)
        best_rank = rank
      }
    }
  }

  best
}

test "a new chart is slid to match most of the marks that count" (marks: [Mark; 6]) {
  has_steps = each(true, false)
  var files = sample.files(), baths = "cloth red\n"
  var on_layers = List<(Int, Mark)>(), in_both = List<(Int, Mark)>()
  for at, mark in marks {
    if mark.use is :old_chart_only | :new_chart_only { continue }
    in_both.push((digits[at], mark))
    if mark.use is :no_layer { continue }
    for name in ["{at}.txt", "{at}-again.txt"] { files[name] = "{digits[at]}#" }
    if mark.use is :spare_layer or not has_steps { continue }
    on_layers.push((digits[at], mark))
    baths += if mark.use is :removal { "remove {at}.txt\n" } else { "wax {at}.txt\n" }
    if mark.use is :two_layers { baths += "wax {at}-again.txt\n" }
  }

  before = marks.map(mark => if mark.use is :new_chart_only { none } else { some(mark.before) })
  after = marks.map(mark => if mark.use is :old_chart_only { none } else { some(mark.after) })
  files["baths.txt"] = baths
  files["chart.txt"] = chart_of_squares(before, 8)
  changes = changes_of(files, "chart.txt", chart_of_squares(after, 9))

  // Which cells are added shows what the slide was.
  (down, right) = best_slide(if on_layers.is_empty() { in_both } else { on_layers })
  for row in 0..2 {
    for column in 0..2 {
      is_over_cloth = 0 <= row + down < 2 and 0 <= column + right < 2
      expect changes.map[13 + row][column] == if is_over_cloth { '-' } else { '*' }
    }
  }
}
