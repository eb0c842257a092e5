import ./baths
import ./chart
import ./dyes
import ./plan

// Every character that has this Unicode property, apart from control characters.
fn printable_with(property: Str) -> List<Char> {
  var found = List<Char>()
  for range in (unicode.property_ranges(property) else panic("it's a property")).chunks(2) {
    for code in range[0]..=range[1] {
      if Char.of(u32(code)) is some(c) and not c.is_unsafe_to_print() { found.push(c) }
    }
  }

  found
}

const plain_dyes = " # A note \n soga brown + deep blue = black \n"
const plain_baths = " # A note \n cloth soga brown \n wax a.txt \n dye deep blue \n"
const plain_legend = " b = soga brown \n"

test "every kind of space means what a plain one does" {
  spaces = printable_with("White_Space")
  expect spaces.has('\u{a0}') and spaces.has('\u{3000}')
  for space in spaces {
    expect dyes.parse(plain_dyes.replace(" ", "{space}"), :stored)
      == dyes.parse(plain_dyes, :stored)
    expect baths.parse(plain_baths.replace(" ", "{space}"), :stored)
      == baths.parse(plain_baths, :stored)
    expect chart.parse("{plain_legend.replace(" ", "{space}")}1b", :stored)
      == chart.parse("{plain_legend}1b", :stored)
  }
}

test "no invisible character, wherever it's put, makes another color" {
  origin = each(Origin.all)
  (line, name) = (Line { number: 1, text: "" }, " e\u{301}cru  two ".char_list())
  invisible = printable_with("Default_Ignorable_Code_Point")
  expect invisible.has('\u{ad}') and invisible.has('\u{feff}')
  for unseen in invisible {
    for at in 0..=name.size {
      var written = copy name
      written.insert(at, unseen)
      expect color(line, written.map(c => "{c}").join(""), origin) == "écru two"
    }
  }
}

fn refusal(name: Str, text: Str) -> Malformed? {
  plan.validate_upload(name, text) catch e { return e }
  none
}

test "wherever a name goes, one of only spaces and invisible characters is a missing one" {
  (name, text) = each(
    ("dyes.txt", "a + b = c\nNAME + d = e"),
    ("dyes.txt", "a + b = c\nd + NAME = e"),
    ("dyes.txt", "a + b = c\nd + e = NAME"),
    ("dyes.txt", "a + b = c\na + b = NAME\nnonsense"),
    ("baths.txt", "# A note\ncloth NAME"),
    ("baths.txt", "cloth a\ndye NAME\nnonsense"),
    ("chart.txt", "a = b\nc = NAME\n1ac"),
    ("chart.txt", "a = b\nc = NAME\n1a"),
  )
  missing = refusal(name, text.replace("NAME", ""))
  expect missing == Malformed { line: 2, reason: "a color's name is missing" }
  for unseen in printable_with("White_Space") + printable_with("Default_Ignorable_Code_Point") {
    for written in ["{unseen}", "\u{200b}{unseen}", "{unseen} \t{unseen}"] {
      expect refusal(name, text.replace("NAME", written)) == missing
    }

    expect refusal(name, text.replace("NAME", "{unseen}c")) != missing
  }
}
