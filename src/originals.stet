// A workshop's uploaded files. Each is stored once, under its hash, and never edited. It's kept for
// as long as anything holds that hash.
import codec
import sha256
import server/private_rows { Private }
import ./access { Viewer }
import ./plan { Files }
import ./state { Digest, Manifest, Original, State }

pub fn digest_of(text: Str) -> Digest { codec.hex(sha256.sha256(text)) }

// The caller has to save the digest in the same change.
pub fn keep(edit state: State, viewer: Viewer, text: Str) -> Digest {
  digest = digest_of(text)
  if not state.originals.has(viewer.key(digest)) {
    state.originals.insert(viewer.key(digest), Private(viewer.workshop(), Original { text }))
  }

  digest
}

// Call this after letting go of a digest. It removes the file unless something else holds it.
pub fn release(edit state: State, viewer: Viewer, digest: Digest) {
  if not state.is_held(viewer.key(digest)) { state.originals.remove(viewer.key(digest)) }
}

spec fn stored_text(state: State, viewer: Viewer, digest: Digest) -> Text? {
  viewer.sees(state.originals.row((viewer.workshop(), digest)))?.text
}

pub fn text_of(state: State, viewer: Viewer, digest: Digest) -> Text {
  claim if succeeds { stored_text(state, viewer, digest) == result }

  stored = state.originals.get(viewer.key(digest)) else panic("a file is kept while it's held")
  viewer.open(stored).text
}

// A set of files as it was at one moment, which later changes don't touch. Only `load` makes one,
// so `files` are always the texts that were stored under the hashes in `listed`.
pub type Snapshot {
  pub readonly version: Text,
  pub readonly listed: Manifest,
  pub readonly files: Files,
}
  claim every name: Text { @files.has(name) == @listed.has(name) }

pub fn load(state: State, viewer: Viewer, version: Str, listed: Manifest) -> Snapshot {
  claim if succeeds {
    result.version == version
      and identical(result.listed, listed)
      and every name, digest in listed {
        result.files.get(name) == stored_text(state, viewer, digest)
      }
  }

  var files = Map<Text, Text>()
  for name, digest in listed { files[name] = text_of(state, viewer, digest) }
  Snapshot { version, listed, files }
}
