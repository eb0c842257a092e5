// A workshop's table of dye combinations. Each line says what a dye makes of cloth of one color:
//
//     yellow + indigo = green
import json { Json }
import ./syntax { Color }

pub data Combination is Json { cloth: Color, dye: Color }

// Only what's written counts. The order of the two colors matters, and a color dipped in its own
// dye needs a line like any other.
pub type DyeTable = Map<Combination, Color>

pub fn parse(file: Str) -> DyeTable {
  var results = Map<Combination, Color>()
  for line in syntax.statements(file) {
    (inputs, output) = line.text.cut('=')
    (cloth, dye) = inputs.cut('+')
    (some(dye_name), some(result_name)) =
      (dye, output) else fail line.malformed("write a combination as COLOR + DYE = COLOR")
    combination = Combination {
      cloth: syntax.color(line, cloth),
      dye: syntax.color(line, dye_name),
    }

    color = syntax.color(line, result_name)
    if results.get(combination) is some(earlier) and earlier != color {
      fail line.malformed("an earlier line gives this combination another color")
    }

    results[combination] = color
  }

  results
}
