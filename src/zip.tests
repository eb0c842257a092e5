import random
import ./unzip

test "what's packed is unpacked" (texts: List<Text>) {
  var files = Map<Text, Text>()
  for at, text in texts { files["{at}.txt"] = text }
  expect unzip.unpack(pack(files)) == files
}

test "an archive depends on its files alone, and has them in the order of their names" (
  files: Map<Text, Text>,
  seed: u64,
) {
  var names = files.keys(), rng = random.new(seed)
  rng.shuffle(edit names)
  expect pack(Map.of(names, name => (name, files[name]))) == pack(files)
  expect unzip.unpack(pack(files)).keys().is_sorted()
}
