// A design's bath order. It gives the bare cloth's color, and then each step in turn:
//
//     cloth white
//     wax dots.txt
//     dye indigo
//     remove dots.txt
import unicode
import ./file_names
import ./syntax { Color, Line, Malformed, Origin }

pub const max_steps = 100

// `wax` and `remove` hold the name of a layer's file.
pub type Instruction = wax(Text) | remove(Text) | dye(Color)

pub data BathOrder { cloth: Color, steps: List<Instruction> }

const how_to_begin: Literal = "begin with the bare cloth's color, as in: cloth white"

pub fn parse(file: Str, origin: Origin) -> BathOrder {
  lines = syntax.statements(file, origin)
  first = lines.first() else fail Malformed { line: none, reason: how_to_begin }
  (verb, color) = split_verb(first)
  if verb != "cloth" { fail first.malformed(how_to_begin) }
  if lines.get(max_steps + 1) is some(extra) { fail extra.malformed("there may be 100 steps") }
  BathOrder {
    cloth: syntax.color(first, color, origin),
    steps: lines[1..].map(line => parse_step(line, origin)),
  }
}

fn parse_step(line: Line, origin: Origin) -> Instruction {
  (verb, rest) = split_verb(line)
  match verb {
    "wax" => :wax(layer_name(line, rest))
    "remove" => :remove(layer_name(line, rest))
    "dye" => :dye(syntax.color(line, rest, origin))
    else => fail line.malformed("a step is wax LAYER, remove LAYER or dye COLOR")
  }
}

fn split_verb(line: Line) -> (Text, Text) {
  words = unicode.words(line.text)
  (words[0].lower_ascii(), words[1..].join(" "))
}

fn layer_name(line: Line, name: Str) -> Text {
  if not file_names.is_layer(name) { fail line.malformed("name a layer's file, such as dots.txt") }
  name
}

// Some step puts wax on, or takes it off, by the layer `name`.
pub spec fn BathOrder.names_layer(self, name: Str) -> Bool {
  any step in @steps { step is :wax(used) | :remove(used) and used == name }
}

// The names of the layers that it uses, once each.
pub fn BathOrder.layers(self) -> List<Text> {
  claim every name: Text { result.has(name) == @names_layer(name) }

  var names = List<Text>()
  for step in @steps {
    if step is :wax(name) | :remove(name) { names.push_unique(name) }
  }

  names
}
