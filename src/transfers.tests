import ./model { Sketch }
import ./report

fn is_accepted(name: Str, text: Str) -> Bool {
  _ = accept(name, http.Body { bytes: text.bytes }) catch _ { return false }
  true
}

// What ends a line in some editor, which is Unicode's list of mandatory breaks.
table LineEnd         | text: Str {
  lf                  | "\n"
  cr_lf               | "\r\n"
  cr                  | "\r"
  vertical_tab        | "\u{b}"
  form_feed           | "\u{c}"
  next_line           | "\u{85}"
  line_separator      | "\u{2028}"
  paragraph_separator | "\u{2029}"
}

test "however its lines end, a file that's accepted means what its author sees" (
  sketch: Sketch,
  is_odd: [Bool; 4],
  has_comments: Bool,
) {
  (name, ending) = (each("baths.txt", "dyes.txt", "chart.txt", "a.txt"), each(LineEnd.all))
  var files = sketch.files(), lines = List<Text>(), text = ""
  for line in files[name].lines() {
    if has_comments and name is "baths.txt" | "dyes.txt" { lines.push("# A note") }
    lines.push(line)
  }

  for at, line in lines {
    text += line + if is_odd[at % 4] { ending.text } else { "\n" }
  }

  if ending is :lf | :cr_lf { expect is_accepted(name, text) == sketch.can_upload(name) }
  if is_accepted(name, text) {
    files[name] = text
    expect report.check(files).report() == report.check(sketch.files()).report()
  }
}

table TableLine    | text: Str {
  blank            | ""
  spaces           | " \t "
  comment          | "# A note"
  indented_comment | "\u{a0}# A note"
  struck_out       | "#white + yellow = yellow"
  combination      | "white + indigo = blue"
}

test "a table is accepted just if one of its lines is a combination" (lines: List<TableLine>) {
  text = each("", "\u{feff}") + lines.map(line => line.text).join(each("\n", "\r\n"))
  expect is_accepted("dyes.txt", text) == lines.has(:combination)
}
