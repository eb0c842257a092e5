// Reads an archive for other tests, by way of its directory, as unzip does.
import crc

pub fn unpack(archive: [u8]) -> Map<Text, Text> {
  end = archive.size - 22
  expect archive.le32(end) == 0x06054b50
  var files = Map<Text, Text>(), entry = number(archive, end + 16, 4)
  for _ in 0..number(archive, end + 10, 2) {
    (size, name_size) = (number(archive, entry + 24, 4), number(archive, entry + 28, 2))
    header = number(archive, entry + 42, 4)
    contents = archive[header + 30 + name_size..][..size]
    expect archive.le32(entry) == 0x02014b50 and archive.le32(header) == 0x04034b50
    expect archive.le32(entry + 16) == crc.crc32(0, contents)
    files[archive[entry + 46..][..name_size].utf8_lossy()] = contents.utf8_lossy()
    entry += 46 + name_size
  }

  expect entry == end
  files
}

// A little-endian number of `size` bytes.
fn number(bytes: [u8], at: Int, size: Int) -> Int {
  var total = 0
  for byte in reverse bytes[at..at + size] { total = total * 256 + byte }
  total
}
