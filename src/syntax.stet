// What the four kinds of file have in common: their lines, color names, and how one is refused.
import unicode

pub const max_color_bytes = 60

// Why a file can't be read. Lines are counted from 1, and `line` is none if no one line is at
// fault.
pub data Malformed { line: Int?, reason: Literal }

pub Malformed is Shown {
  fn text(self) -> LogLine {
    if @line is some(line) { "line {line}: {@reason}" } else { "{@reason}" }
  }
}

// Every reader is told where its file is from, since an upload is read more strictly. A stored file
// has to be read as it was when an older release took it, as a cloth can't have it replaced.
//
// So a new rule on files goes in the reader that meets the fault, under `origin is :uploaded`. It
// may refuse the file, but mustn't read it differently.
pub type Origin = stored | uploaded

pub data Line { number: Int, text: Str }

pub fn Line.malformed(self, reason: Literal) -> Malformed { Malformed { line: @number, reason } }

// Returns the lines that aren't blank. In an upload, none may look like several, as when a comment
// hides a step. That's refused before any other fault.
pub fn lines(file: Str, origin: Origin) -> List<Line> {
  found = written_lines(file)
  if origin is :uploaded and found.first_where(has_odd_break) is some(line) {
    fail line.malformed("end each line with LF or CR LF")
  }

  found
}

// This drops what an editor adds unseen, which is a byte order mark and spaces at the end of a
// line.
fn written_lines(file: Str) -> List<Line> {
  var found = List<Line>()
  for index, text in file.trim_prefix("\u{feff}").lines() {
    if not text.is_blank() {
      found.push(Line { number: index + 1, text: text.trim_end() })
    }
  }

  found
}

// Some editors begin a new line at each of these and others don't, so any reading would be a guess.
fn has_odd_break(line: Line) -> Bool {
  unicode.trim(line.text)
    .char_list()
    .any(c => c is '\r' | '\u{b}' | '\u{c}' | '\u{85}' | '\u{2028}' | '\u{2029}')
}

// Like `lines`, for a file in which a line that begins with # is a comment.
pub fn statements(file: Str, origin: Origin) -> List<Line> {
  lines(file, origin).filter(line => not unicode.trim(line.text).starts_with("#"))
}

// The name of a color or a dye, in the one spelling that `color` gives it.
pub type Color = Text

// Reads a name in `line`. In a stored file, one that has only invisible characters is "".
pub fn color(line: Line, written: Str, origin: Origin) -> Color {
  claim if succeeds and origin is :uploaded { not result.is_empty() }

  name = spelling(line, written)
  if origin is :uploaded and name.is_empty() { fail line.malformed(name_is_missing) }
  name
}

const name_is_missing: Literal = "a color's name is missing"

// Case, spacing and invisible characters don't count, so "Soga  Brown" is "soga brown".
fn spelling(line: Line, written: Str) -> Color {
  if unicode.trim(written).is_empty() { fail line.malformed(name_is_missing) }
  visible = unicode.split_where(written, is_invisible).join("")
  name = unicode.name_key(unicode.words(visible).join(" "))
  if name.size > max_color_bytes { fail line.malformed("a color's name may take 60 bytes") }
  if name.char_list().any(c => c is '+' | '=' | '#' or c.is_unsafe_to_print()) {
    fail line.malformed("a color's name can't have +, =, # or a control character")
  }

  name
}

// A mark that changes the direction of text does show, by its effect.
fn is_invisible(c: Char) -> Bool {
  unicode.is_default_ignorable(c) and not c.is_unsafe_to_print()
}
