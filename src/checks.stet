// The routes that check a design or a cloth, or preview a replacement. None saves anything.
import error
import format { Flat }
import json { Json }
import server/http { Request, Response, SignedIn }
import server/verbs { Verbs }
import ./access { Viewer }
import ./cloths
import ./designs { ListedDesign }
import ./dye_tables
import ./file_names
import ./heavy
import ./originals { Snapshot }
import ./preview { Preview }
import ./report { Report, is_verdict_for }
import ./rules
import ./state { database, State }
import ./table_change
import ./transfers

pub fn add_routes(edit router: http.Router<Text>) {
  router.with(heavy.limits, slow => {
    slow.read("GET /workshops/:workshop/designs/:id/check", check_design)
    slow.read("GET /workshops/:workshop/cloths/:id/check", check_cloth)
    slow.with(transfers.upload_limits, group => {
      group.read("POST /workshops/:workshop/designs/:id/preview/:name", preview_file)
    })
  })
}

// `version` says which files the answer is for.
data Checked is Json { version: Text, report: Flat<Report> }

data Previewed is Json {
  version: Text,
  preview: Flat<Preview>,
  other_designs: List<ListedDesign>? = none,
}

spec fn Checked.is_for(self, snapshot: Snapshot) -> Bool {
  @version == snapshot.version and is_verdict_for(@report.value.verdict, snapshot.files)
}

fn check_design(caller: SignedIn<Text>, request: Request, workshop: Str, id: Str) -> Checked {
  claim if succeeds {
    any designs.read_snapshot(workshop: from, id: found) returned snapshot {
      from == workshop and found == id and result.is_for(snapshot)
    }
  }

  checked(request, designs.read_snapshot(caller, request, workshop, id))
}

fn check_cloth(caller: SignedIn<Text>, request: Request, workshop: Str, id: Str) -> Checked {
  claim if succeeds {
    any cloths.read_snapshot(workshop: from, id: found) returned snapshot {
      from == workshop and found == id and result.is_for(snapshot)
    }
  }

  checked(request, cloths.read_snapshot(caller, request, workshop, id))
}

fn checked(request: Request, snapshot: Snapshot) -> Checked {
  claim if succeeds { result.is_for(snapshot) }

  found = heavy.compute(request, () => report.check(snapshot.files).report())
  Checked { version: snapshot.version, report: Flat(found) }
}

// What a route answers if it needs the design's files to fit together, and they don't.
pub fn inconsistent() -> error.Error {
  error.conflict(
    "the design's files don't fit together, and its check says why",
    code: "inconsistent",
  )
}

fn preview_file(
  caller: SignedIn<Text>,
  request: Request,
  workshop: Str,
  id: Str,
  name: Str,
  body: http.Body,
) -> Previewed {
  if name == file_names.dyes { return preview_table(caller, request, workshop, id, body) }
  (snapshot, text) = database.read(request, state => {
    read_replacement(state, access.viewer_for(state, caller, workshop, :design), id, name, body)
  })

  found = heavy.compute(request, () => preview.of(snapshot.files, name, text))
  Previewed { version: snapshot.version, preview: Flat(found) }
}

// A workshop's bath orders may take 125 MiB, which is too much to hold while waiting for a turn. So
// this takes its turn first, and then does its work as it reads.
fn preview_table(
  caller: SignedIn<Text>,
  request: Request,
  workshop: Str,
  id: Str,
  body: http.Body,
) -> Previewed {
  heavy.in_turn(() => database.read(request, state => {
    viewer = access.viewer_for(state, caller, workshop, :design)
    (snapshot, text) = read_replacement(state, viewer, id, file_names.dyes, body)
    change = table_change.between(snapshot.files[file_names.dyes], text)
    Previewed {
      version: snapshot.version,
      preview: Flat(preview.of(snapshot.files, file_names.dyes, text)),
      other_designs: designs.others_affected(state, viewer, id, change),
    }
  }))
}

// Returns the design and the new file's text, or fails as its upload would.
fn read_replacement(
  state: State,
  viewer: Viewer,
  id: Str,
  name: Str,
  body: http.Body,
) -> (Snapshot, Text) {
  snapshot = designs.snapshot(state, viewer, id)
  text = transfers.accept(name, body)
  require_room(state, viewer, id, name, text)
  (snapshot, text)
}

// Fails as the file's upload would if the design or its workshop is full. It makes that upload in a
// copy of the data, since a replacement may need no room, or free as much as it takes.
fn require_room(state: State, viewer: Viewer, id: Str, name: Str, text: Str) {
  var after = copy state
  if name == file_names.dyes {
    // allow(lost-edit): a preview saves nothing
    _ = dye_tables.store(edit after, viewer, text)
  } else {
    designs.store_file(edit after, viewer, id, viewer.design(state, id), name, text)
  }

  if not rules.has_room_for_files(state, after) { fail error.conflict("{rules.no_room_for_files}") }
}
