// Writes a ZIP archive without compression, as in PKWARE's APPNOTE.TXT, section 4.3.
import crc

const format_version: u16 = 10

// Files go in the order of their names, and each is dated 1980-01-01, so that the same files always
// make the same bytes.
const dos_date: u16 = 0x21

// A design's limits keep it far below the format's, which are 65,535 files and 4 GiB.
pub fn pack(files: Map<Text, Text>) -> List<u8> {
  var archive = List<u8>(), directory = List<u8>()
  for name in files.keys().sorted() {
    text = files[name]
    description = describe(name, text)

    directory.put_le32(0x02014b50)
    directory.put_le16(format_version)
    directory.extend(description)
    directory.grow_by(10, 0)  // no comment, on the first disk, with no attributes
    directory.put_le32(u32(archive.size))
    directory.extend(name)

    archive.put_le32(0x04034b50)
    archive.extend(description)
    archive.extend(name)
    archive.extend(text)
  }

  directory_start = archive.size
  archive.extend(directory)
  archive.put_le32(0x06054b50)
  archive.grow_by(4, 0)  // It's all on the first disk.
  archive.put_le16(u16(files.size))
  archive.put_le16(u16(files.size))
  archive.put_le32(u32(directory.size))
  archive.put_le32(u32(directory_start))
  archive.put_le16(0)  // no comment
  archive
}

// The fields that a file's own header shares with its entry in the directory.
fn describe(name: Str, text: Str) -> List<u8> {
  var fields = List<u8>()
  fields.put_le16(format_version)
  fields.grow_by(6, 0)  // no flags, no compression, and a time of midnight
  fields.put_le16(dos_date)
  fields.put_le32(crc.crc32(0, text))
  fields.put_le32(u32(text.size))  // its size in the archive
  fields.put_le32(u32(text.size))  // its size once unpacked
  fields.put_le16(u16(name.size))
  fields.put_le16(0)  // no extra fields
  fields
}
