import ./unzip

test "what's packed is unpacked" (texts: List<Text>) {
  var files = Map<Text, Text>()
  for at, text in texts { files["{at}.txt"] = text }
  expect unzip.unpack(pack(files)) == files
}
