// The letters that stand for colors on a design's sheets.
import ./syntax { Color }

const alphabet = "abcdefghijklmnopqrstuvwxyzABCDEFGHIJKLMNOPQRSTUVWXYZ"

// `taken` also has a legend's second letters for a color, which stand for nothing here.
pub type Palette { pub readonly letters: Map<Color, u8>, taken: Set<u8> }

// Each color in a chart's legend gets its first letter there.
pub fn Palette.new(legend: Map<u8, Color>) -> Palette {
  var letters = Map<Color, u8>(), taken = Set<u8>()
  for letter, color in legend {
    if not letters.has(color) { letters[color] = letter }
    _ = taken.add(letter)
  }

  Palette { letters, taken }
}

// Gives a new color the first free letter, or * once there's none.
pub fn Palette.add(edit self, color: Color) {
  if @letters.has(color) { return }
  letter = alphabet.bytes.first_where(free => not @taken.has(free)) else '*'
  @letters[color] = letter
  _ = @taken.add(letter)
}
