// A workshop's table of dye combinations. Each line says what a dye makes of cloth of one color:
//
//     yellow + indigo = green
import json { Json }
import ./syntax { Color, Line, Malformed, Origin }

pub data Combination is Json { cloth: Color, dye: Color }

// Only what's written counts. The order of the two colors matters, and a color dipped in its own
// dye needs a line like any other.
pub type DyeTable = Map<Combination, Color>

pub fn parse(file: Str, origin: Origin) -> DyeTable {
  var results = Map<Combination, Color>(), disputed = Set<Combination>()
  for line in syntax.statements(file, origin) {
    (combination, color) = parse_line(line, origin)
    if results.get_or_insert(combination, color) == color { continue }
    if origin is :uploaded {
      fail line.malformed("an earlier line gives this combination another color")
    }

    // An older release may have taken two spellings for different colors. Neither result is
    // guessed.
    _ = disputed.add(combination)
  }

  // A new workshop's table is empty, but an uploaded one that's empty is a slip.
  if origin is :uploaded and results.is_empty() {
    fail Malformed { line: none, reason: "a table needs a combination, on a line of its own" }
  }

  results.filter((combination, _) => not disputed.has(combination))
}

// Once it's stored, the file is read as a table that isn't empty.
pub spec fn has_combination(file: Str) -> Bool {
  parse(file, :stored) returns found and not found.is_empty()
}

fn parse_line(line: Line, origin: Origin) -> (Combination, Color) {
  (inputs, output) = line.text.cut('=')
  (cloth, dye) = inputs.cut('+')
  (some(dye_name), some(result_name)) =
    (dye, output) else fail line.malformed("write a combination as COLOR + DYE = COLOR")
  combination = Combination {
    cloth: syntax.color(line, cloth, origin),
    dye: syntax.color(line, dye_name, origin),
  }

  (combination, syntax.color(line, result_name, origin))
}
