// The names of a design's files. Three are fixed, and any other is a layer's.

pub const chart = "chart.txt"
pub const baths = "baths.txt"
pub const dyes = "dyes.txt"

const stem_characters = ascii_set("abcdefghijklmnopqrstuvwxyz0123456789-_")

// These can't leave their folder when they're unpacked, or collide on a disk that ignores case.
pub fn is_valid(name: Str) -> Bool {
  stem = name.strip_suffix(".txt") else return false
  1 <= stem.size <= 60 and stem.bytes.all(byte => stem_characters.has(byte))
}

pub fn is_layer(name: Str) -> Bool {
  is_valid(name) and name != chart and name != baths and name != dyes
}

expect is_layer("outline_2-b.txt") and is_layer("{"a".repeat(60)}.txt")
expect not is_layer(each(chart, baths, dyes))
expect not is_valid(each("", ".txt", "a", "A.txt", "../a.txt", "a b.txt", "{"a".repeat(61)}.txt"))
