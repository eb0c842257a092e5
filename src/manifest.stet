// A set of files, as the hash of each by its name.
import json { Json }
import ./originals
import ./state { Manifest }

pub data Entry is Json { name: Text, sha256: Text }

pub fn entries(files: Manifest) -> List<Entry> {
  files.keys().sorted().map(name => Entry { name, sha256: files[name] })
}

// Two sets have the same version just if they have the same files.
pub fn version(files: Manifest) -> Text {
  originals.digest_of(entries(files).map(entry => "{entry.sha256}  {entry.name}\n").join(""))
}

test "a version depends on the names and the hashes, but not their order" {
  first = version(Map.of_pairs([("a.txt", "1"), ("b.txt", "2")]))
  expect version(Map.of_pairs([("b.txt", "2"), ("a.txt", "1")])) == first
  expect version(Map.of_pairs([("a.txt", "2"), ("b.txt", "1")])) != first
  expect version(Map.of_pairs([("a.txt", "1"), ("c.txt", "2")])) != first
}
