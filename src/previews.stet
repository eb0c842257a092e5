// The route that shows what replacing a file would change. It saves nothing, and is refused if the
// file's upload would be.
import error
import format { Flat }
import json { Json }
import server/http { Request, SignedIn }
import server/verbs { Verbs }
import ./access { Viewer }
import ./baths
import ./designs { ListedDesign }
import ./dye_tables
import ./file_names
import ./heavy
import ./originals
import ./preview { Preview }
import ./rules
import ./state { database, State }
import ./table_change { TableChange }
import ./transfers

pub fn add_routes(edit router: http.Router<Text>) {
  router.with(heavy.limits, slow => {
    slow.with(transfers.upload_limits, group => {
      group.read("POST /workshops/:workshop/designs/:id/preview/:name", preview_file)
    })
  })
}

// Only a dye table's preview has `other_designs`.
data Previewed is Json {
  version: Text,
  preview: Flat<Preview>,
  other_designs: List<ListedDesign>? = none,
}

fn preview_file(
  caller: SignedIn<Text>,
  request: Request,
  workshop: Str,
  id: Str,
  name: Str,
  body: http.Body,
) -> Previewed {
  if name == file_names.dyes {
    preview_table(caller, request, workshop, id, body)
  } else {
    preview_own_file(caller, request, workshop, id, name, body)
  }
}

// A design's chart, its bath order or one of its layers.
fn preview_own_file(
  caller: SignedIn<Text>,
  request: Request,
  workshop: Str,
  id: Str,
  name: Str,
  body: http.Body,
) -> Previewed {
  (snapshot, text) = database.read(request, state => {
    viewer = access.viewer_for(state, caller, workshop, :design)
    current = designs.snapshot(state, viewer, id)
    accepted = transfers.accept(name, body)
    require_room_for_file(state, viewer, id, name, accepted)
    (current, accepted)
  })

  found = heavy.compute(request, () => preview.of(snapshot.files, name, text))
  Previewed { version: snapshot.version, preview: Flat(found) }
}

// A workshop's bath orders may take 125 MiB, which is too much to hold while waiting for a turn. So
// this takes its turn first, and then does its work as it reads.
fn preview_table(
  caller: SignedIn<Text>,
  request: Request,
  workshop: Str,
  id: Str,
  body: http.Body,
) -> Previewed {
  heavy.in_turn(() => database.read(request, state => {
    viewer = access.viewer_for(state, caller, workshop, :design)
    snapshot = designs.snapshot(state, viewer, id)
    text = transfers.accept(file_names.dyes, body)
    require_room_for_table(state, viewer, text)
    change = table_change.between(snapshot.files[file_names.dyes], text)
    Previewed {
      version: snapshot.version,
      preview: Flat(preview.of(snapshot.files, file_names.dyes, text)),
      other_designs: others_affected(state, viewer, id, change),
    }
  }))
}

// The designs that a new dye table could change, other than `previewed`, in the order they're
// listed.
fn others_affected(
  state: State,
  viewer: Viewer,
  previewed: Str,
  change: TableChange,
) -> List<ListedDesign> {
  var found = List<ListedDesign>()
  for row in state.designs.all().under(viewer.workshop()) {
    (_, id) = row.key()
    if id == previewed { continue }
    design = viewer.open(some(row.value()))
    digest = design.files.get(file_names.baths) else continue
    text = originals.text_of(state, viewer, digest)
    order = baths.parse(text, :stored) catch _ { continue }
    if change.could_affect(order) { found.push(ListedDesign { id, name: design.name }) }
  }

  found
}

// These two fail as the upload would if the design or its workshop is full. Each makes that upload
// in a copy of the data, since a replacement may need no room, or free as much as it takes.
fn require_room_for_file(state: State, viewer: Viewer, id: Str, name: Str, text: Str) {
  var after = copy state

  // allow(lost-edit): a preview saves nothing
  designs.store_file(edit after, viewer, id, viewer.design(state, id), name, text)
  require_within_quota(state, after)
}

fn require_room_for_table(state: State, viewer: Viewer, text: Str) {
  var after = copy state

  // allow(lost-edit): a preview saves nothing
  _ = dye_tables.store(edit after, viewer, text)
  require_within_quota(state, after)
}

fn require_within_quota(before: State, after: State) {
  if not rules.has_room_for_files(before, after) {
    fail error.conflict("{rules.no_room_for_files}")
  }
}
