// A workshop's table of dye combinations. Each line says what a dye makes of cloth of one color:
//
//     yellow + indigo = green
import json { Json }
import ./syntax { Color, Line, Malformed, Origin }

pub data Combination is Json { cloth: Color, dye: Color }

// Only what's written counts. The order of the two colors matters, and a color dipped in its own
// dye needs a line like any other.
pub type DyeTable = Map<Combination, Color>

pub fn parse(file: Str, origin: Origin) -> DyeTable {
  // Together, these say that an upload which is taken has a combination once it's stored.
  claim if succeeds and origin is :uploaded { has_lines_of(result, file) }
  claim if origin is :stored and any table: DyeTable { has_lines_of(table, file) } {
    succeeds and not result.is_empty()
  }

  var results = Map<Combination, Color>(), disputed = Set<Combination>()
  lines = syntax.statements(file, origin)
  for done, line in lines {
    invariant (done == 0) == results.is_empty()
    invariant if origin is :uploaded {
      disputed.is_empty() and every at in 0..done { has_line(results, lines[at]) }
    }

    invariant every table: DyeTable {
      if origin is :stored and has_lines_of(table, file) {
        disputed.is_empty() and every key, made in results { table.get(key) == made }
      }
    }

    (combination, color) = parse_line(line, origin)
    if results.get_or_insert(combination, color) == color { continue }
    if origin is :uploaded {
      fail line.malformed("an earlier line gives this combination another color")
    }

    // An older release may have taken two spellings for different colors, so it's left unknown.
    _ = disputed.add(combination)
  }

  // A new workshop's table is empty, but an uploaded one that's empty is a slip.
  if origin is :uploaded and results.is_empty() {
    fail Malformed { line: none, reason: "a table needs a combination, on a line of its own" }
  }

  results.filter((combination, _) => not disputed.has(combination))
}

// Read as an upload, the file has at least one combination, and the table agrees with them all.
spec fn has_lines_of(table: DyeTable, file: Str) -> Bool {
  syntax.statements(file, :uploaded) returns lines
    and not lines.is_empty()
    and every line in lines { has_line(table, line) }
}

spec fn has_line(table: DyeTable, line: Line) -> Bool {
  parse_line(line, :uploaded) returns (combination, color) and table.get(combination) == color
}

fn parse_line(line: Line, origin: Origin) -> (Combination, Color) {
  (inputs, output) = line.text.cut('=')
  (cloth, dye) = inputs.cut('+')
  (some(dye_name), some(result_name)) =
    (dye, output) else fail line.malformed("write a combination as COLOR + DYE = COLOR")
  combination = Combination {
    cloth: syntax.color(line, cloth, origin),
    dye: syntax.color(line, dye_name, origin),
  }

  (combination, syntax.color(line, result_name, origin))
}
