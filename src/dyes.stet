// A workshop's table of dye combinations. Each line says what a dye makes of cloth of one color:
//
//     yellow + indigo = green
import json { Json }
import ./syntax { Color, Line, Malformed, Origin }

pub data Combination is Json { cloth: Color, dye: Color }

// Only what's written counts. The order of the two colors matters, and a color dipped in its own
// dye needs a line like any other.
pub type DyeTable = Map<Combination, Color>

// A combination that's given two results is left out, so it's reported as unknown. Such a table
// can't be uploaded, but an older release may have taken its names for different colors.
pub fn parse(file: Str) -> DyeTable {
  var results = Map<Combination, Color>(), disputed = Set<Combination>()
  for line in syntax.statements(file) {
    (combination, color) = parse_line(line, :stored)
    if results.get_or_insert(combination, color) != color { _ = disputed.add(combination) }
  }

  results.filter((combination, _) => not disputed.has(combination))
}

pub spec fn has_combination(file: Str) -> Bool {
  parse(file) returns found and not found.is_empty()
}

// A new workshop's table is empty, but an uploaded one that's empty is a slip.
pub fn validate_upload(file: Str) {
  refuse_contradictions(file)
  if parse(file).is_empty() {
    fail Malformed { line: none, reason: "a table needs a combination, on a line of its own" }
  }
}

// It reads each line as an upload's, so it also refuses a name that can't be seen.
fn refuse_contradictions(file: Str) {
  var results = Map<Combination, Color>()
  for line in syntax.statements(file) {
    (combination, color) = parse_line(line, :uploaded)
    if results.get_or_insert(combination, color) != color {
      fail line.malformed("an earlier line gives this combination another color")
    }
  }
}

fn parse_line(line: Line, origin: Origin) -> (Combination, Color) {
  (inputs, output) = line.text.cut('=')
  (cloth, dye) = inputs.cut('+')
  (some(dye_name), some(result_name)) =
    (dye, output) else fail line.malformed("write a combination as COLOR + DYE = COLOR")
  combination = Combination {
    cloth: syntax.color(line, cloth, origin),
    dye: syntax.color(line, dye_name, origin),
  }

  (combination, syntax.color(line, result_name, origin))
}
