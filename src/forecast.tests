// These go from the text of a design's files to its forecast.
import ./dyes { Combination }
import ./plan { Files, plan_of }
import ./sample

fn forecast_of(files: Files) -> Forecast {
  found = plan_of(files)
  of(found.recipe, found.chart.cloth)
}

expect forecast_of(sample.files()).status == :right
expect forecast_of(sample.files_with("second.txt", sample.leaky_second)).status == :wrong
expect forecast_of(sample.files_with("dyes.txt", "")).status == :unknown

test "a wrong cell outweighs an unknown one" {
  expect forecast_of(sample.files_with("dyes.txt", "white + blue = black")).status == :wrong
}

// The model works as an artisan does, on a whole cloth of 2 by 3 cells, a step at a time. It needs
// no alignment, since the margins are only added when its layers are written as files.
type Hue = red | green | blue
type Margin = Int where 0 <= it <= 2
data Drawing { cells: [Bool; 6], top: Margin, left: Margin }
type Move = wax(Drawing) | remove(Drawing) | dye(Hue)

fn model(moves: [Move], results: [Hue?; 9]) -> List<Shade> {
  var hues = [Hue.red; 6], has_wax = [false; 6], gaps: [Combination?; 6] = [none; 6]
  for move in moves {
    for at in 0..6 {
      match move {
        :wax(drawing) => has_wax[at] = has_wax[at] or drawing.cells[at]
        :remove(drawing) => has_wax[at] = has_wax[at] and not drawing.cells[at]
        :dye(dye) => if not has_wax[at] and gaps[at] is none {
          match results[Int(hues[at]) * 3 + Int(dye)] {
            some(hue) => hues[at] = hue
            none => gaps[at] = Combination { cloth: hues[at].name, dye: dye.name }
          }
        }
      }
    }
  }

  List.filled_by(6, at => if gaps[at] is some(gap) {
    Shade.unknown(gap)
  } else {
    Shade.known(hues[at].name)
  })
}

fn Drawing.file(self) -> Text {
  cells = List.filled_by(6, at => if @cells[at] { "#" } else { "." }).join("")
  margin = ".".repeat(@left)
  "{"{margin}.....\n".repeat(@top)}{margin}1{cells[..3]}.\n{margin}.{cells[3..]}2"
}

fn write_files(moves: [Move], results: [Hue?; 9], intended: [Hue; 6]) -> Files {
  var files = Map<Text, Text>(), baths = "cloth red\n", dyes = ""
  for at, move in moves {
    if move is :wax(drawing) | :remove(drawing) { files["{at}.txt"] = drawing.file() }
    baths += match move {
      :wax(_) => "wax {at}.txt\n"
      :remove(_) => "remove {at}.txt\n"
      :dye(dye) => "dye {dye.name}\n"
    }
  }

  for at, entry in results {
    if entry is some(hue) {
      dyes += "{Hue.all[at / 3].name} + {Hue.all[at % 3].name} = {hue.name}\n"
    }
  }

  letters = intended.map(hue => hue.name[..1]).join("")
  files["chart.txt"] = "r = red\ng = green\nb = blue\n3.....\n.1{letters[..3]}.\n..{letters[3..]}2"
  files["baths.txt"] = baths
  files["dyes.txt"] = dyes
  files
}

test "a forecast agrees with a cloth that's dyed whole" (
  all_moves: List<Move>,
  results: [Hue?; 9],
  intended: [Hue; 6],
) {
  moves = all_moves.first_items(100)
  found = forecast_of(write_files(moves, results, intended))
  expect found.cells.size == 6
  for at, shade in model(moves, results) {
    point = Point { row: 2 + at / 3, column: 3 + at % 3 }
    expect found.cells[point] == Outcome { intended: intended[at].name, shade }
  }
}
