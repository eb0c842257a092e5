// The letters that stand for colors on a design's sheets.
import ./syntax { Color }

const alphabet = "abcdefghijklmnopqrstuvwxyzABCDEFGHIJKLMNOPQRSTUVWXYZ"

// `taken` also has a legend's second letters for a color, which stand for nothing here.
pub type Palette { pub readonly letters: Map<Color, u8>, taken: Set<u8> }
  claim every _, letter in @letters { @taken.has(letter) }

  // Two colors are never drawn alike, except as *.
  claim every color, letter in @letters {
    every other, its_letter in @letters { other == color or its_letter != letter or letter == '*' }
  }

// Each color in a chart's legend gets its first letter there.
pub fn Palette.new(legend: Map<u8, Color>) -> Palette {
  var letters = Map<Color, u8>(), taken = Set<u8>()
  for letter, color in legend {
    invariant every named, given in letters { taken.has(given) and legend.get(given) == named }

    if not letters.has(color) { letters[color] = letter }
    _ = taken.add(letter)
  }

  Palette { letters, taken }
}

// Gives a new color the first free letter, or * once there's none.
pub fn Palette.add(edit self, color: Color) {
  claim @letters.has(color)
  claim every known, letter in old @letters { @letters.get(known) == letter }

  if @letters.has(color) { return }
  letter = alphabet.bytes.first_where(free => not @taken.has(free)) else '*'
  @letters[color] = letter
  _ = @taken.add(letter)
}
