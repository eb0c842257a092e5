// A workshop's uploaded files. Each is stored once, under its hash, and never edited. It's kept for
// as long as anything holds that hash.
import codec
import sha256
import server/private_rows { Private }
import ./access { Viewer }
import ./plan { Files }
import ./state { Digest, Manifest, Original, State }

pub fn digest_of(text: Str) -> Digest { codec.hex(sha256.sha256(text)) }

// The caller has to save the digest in the same change.
pub fn keep(edit state: State, viewer: Viewer, text: Str) -> Digest {
  digest = digest_of(text)
  if not state.originals.has(viewer.key(digest)) {
    state.originals.insert(viewer.key(digest), Private(viewer.workshop(), Original { text }))
  }

  digest
}

// Call this after letting go of a digest. It removes the file unless something else holds it.
pub fn release(edit state: State, viewer: Viewer, digest: Digest) {
  if not state.is_held(viewer.key(digest)) { state.originals.remove(viewer.key(digest)) }
}

pub fn text_of(state: State, viewer: Viewer, digest: Digest) -> Text {
  stored = state.originals.get(viewer.key(digest)) else panic("a file is kept while it's held")
  viewer.open(stored).text
}

// A set of files as it was at one moment, which later changes don't touch.
pub data Snapshot { version: Text, files: Files }

pub fn load(state: State, viewer: Viewer, listed: Manifest) -> Files {
  var files = Map<Text, Text>()
  for name, digest in listed { files[name] = text_of(state, viewer, digest) }
  files
}
