import ./model { Hue, Sketch, spot_of }
import ./plan { Files, plan_of }
import ./report

fn sheets_of(files: Files) -> List<Sheet> {
  found = plan_of(files)
  List.filled_by(found.instructions.size, at => of(found, at + 1) else panic("there's such a step"))
}

// Its layers overlap, and its legend has two letters for brown and none for white or blue.
const overlapping: Files = Map.of_pairs([
  ("dyes.txt", "white + indigo = blue\nwhite + soga = brown\nblue + soga = black"),
  ("chart.txt", "k = black\na = brown\nn = brown\n1...\n.kak\n.nkk"),
  ("a.txt", "1...\n#.#.\n.#.."),
  ("b.txt", "1...\n.##.\n.#.."),
  (
    "baths.txt",
    "cloth white\nwax a.txt\ndye indigo\nwax b.txt\nremove b.txt\nremove a.txt\ndye soga",
  ),
])

test "there's no work off the cloth, or where the wax is already as the step would leave it" {
  sheets = sheets_of(overlapping)
  expect sheets.map(sheet => sheet.cells) == [2, 4, 1, 3, 0, 6]
  expect sheets[2].work == ["1...", ".#--", ".---"]
  expect sheets[2].wax == ["1...", ".##-", ".#--"]
}

test "there's no sheet for a step that the bath order doesn't have" {
  expect of(plan_of(overlapping), each(Int.min_value(), -1, 0, 7, Int.max_value())) is none
}

fn legend_of(sheet: Sheet) -> Text {
  sheet.legend.map(swatch => "{swatch.letter} {swatch.color}").join(", ")
}

test "a color has its first letter in the legend, or else one that the legend leaves free" {
  sheets = sheets_of(overlapping)
  expect sheets[0].colors == ["1...", ".bbb", ".bbb"]
  expect sheets[2].colors == ["1...", ".cbc", ".bcc"] and legend_of(sheets[2]) == "c blue, b white"
  expect sheets[5].colors == ["1...", ".kak", ".akk"] and legend_of(sheets[5]) == "k black, a brown"
}

test "colors that appear in one bath take their letters in reading order" {
  sheets = sheets_of(Map.of_pairs([
    ("dyes.txt", "white + soga = brown\nwhite + indigo = blue\nbrown + indigo = black"),
    ("chart.txt", "w = white\n1w\nww"),
    ("a.txt", "1#\n.."),
    ("baths.txt", "cloth white\nwax a.txt\ndye soga\nremove a.txt\ndye indigo"),
  ]))
  expect sheets[1].colors == ["1w", "aa"]
  expect sheets[3].colors == ["1b", "cc"] and legend_of(sheets[3]) == "b blue, c black"
}

// Each bath gives the last cell a new color. Wax stops the first at color 1, and the second at 55.
test "once the letters run out, colors get * and are still listed one by one" {
  sheets = sheets_of(Map.of_pairs([
    ("dyes.txt", List.filled_by(60, i => "{i} + d = {i + 1}\n").join("")),
    ("chart.txt", "c = unused\nZ = 59\n1ZZZ"),
    ("a.txt", "1#"),
    ("b.txt", "1.#"),
    (
      "baths.txt",
      "cloth 0\ndye d\nwax a.txt\n{"dye d\n".repeat(54)}wax b.txt\n{"dye d\n".repeat(4)}",
    ),
  ]))

  // The bare cloth has taken "a", though no sheet shows it.
  baths = sheets.filter(sheet => sheet.heading.value.action is :dye)
  expect baths.map(sheet => sheet.colors[0][3..]).join("")
    == "bdefghijklmnopqrstuvwxyzABCDEFGHIJKLMNOPQRSTUVWXY*********Z"
  expect baths[57].colors == ["1b**"] and legend_of(baths[57]) == "b 1, * 55, * 58"
}

// The legend is drawn too, so that a color may have no letter there, or several.
test "sheets agree with a plain model" (sketch: Sketch, named: [Hue?; 4]) {
  if sketch.verdict() is :inconsistent { return }
  key = List.filled_by(4, at => ("rgba".char_list()[at], "{named[at]?.name else "pink"}"))
  var files = sketch.files()
  files["chart.txt"] = key.map(((letter, color)) => "{letter} = {color}\n").join("")
    + files["chart.txt"].lines()[3..].join("\n")

  sheets = sheets_of(files)
  expect sheets.size == sketch.moves.size
  for at, sheet in sheets {
    so_far = sketch.up_to(at + 1)
    outcomes = so_far.outcomes() else panic("the design is consistent")
    expect sheet.work == sketch.map(spot => if sketch.has_work(at + 1, spot) { '#' } else { '-' })
    expect sheet.cells == sheet.work.join("").count("#")
    expect sheet.wax == sketch.map(spot => if so_far.has_wax(spot) { '#' } else { '-' })
    expect sheet.colors == sketch.map(spot => if outcomes[spot].color is some(color) {
      sketch.letter(key, color)
    } else {
      '?'
    })

    expect sheet.legend
      == so_far.colors().map(color => Swatch { letter: "{sketch.letter(key, color)}", color })
  }
}

test "a cell's history agrees with each sheet, and ends as the check does" (sketch: Sketch) {
  files = sketch.files()
  :dyed(dyed) = report.check(files) else return
  (found, sheets) = (plan_of(files), sheets_of(files))
  for row in 0..=4 {
    for column in 0..=5 {
      is_cloth = dyed.forecast.cells.any((point, _) => point.row == row and point.column == column)
      expect (history(found, row, column) is not none) == is_cloth
    }
  }

  for point, outcome in dyed.forecast.cells {
    followed = history(found, point.row, point.column) else panic("that's a cell of the cloth")
    expect followed.intended == outcome.intended
    expect followed.steps.map(cell => cell.heading.value) == headings(found)
    for at, cell in followed.steps {
      sheet = sheets[at]
      expect cell.heading == sheet.heading
      expect cell.waxed == (sheet.wax[point.row - 1][point.column - 1] == '#')
      letter = sheet.colors[point.row - 1][point.column - 1]
      expect cell.color == sheet.legend.first_where(swatch => swatch.letter[0] == letter)?.color
      expect cell.missing == sketch.up_to(at + 1).outcomes()?.get(spot_of(point))?.missing
    }

    if followed.steps.last() is some(last) {
      expect (last.color, last.missing)
        == (report.view(outcome).color, report.view(outcome).missing)
    }
  }
}
