// The routes for designs and their files.
import error
import json { Json }
import server/http { Created, Reply, Request, Response, SignedIn }
import server/private_rows { Private }
import server/verbs { Verbs }
import ./access { Viewer }
import ./file_names
import ./manifest { Entry }
import ./originals { Snapshot }
import ./paging { Listing, Wanted }
import ./state { database, Design, Manifest, State, Title }
import ./transfers
import ./versions { Precondition }

const max_files = 120

const delete_route = "DELETE /workshops/:workshop/designs/:id"
const put_file_route = "PUT /workshops/:workshop/designs/:id/files/:name"
const delete_file_route = "DELETE /workshops/:workshop/designs/:id/files/:name"

// The writes whose handlers take a `Precondition`.
pub const versioned_routes: List<Text> = [delete_route, put_file_route, delete_file_route]

pub fn add_routes(edit router: http.Router<Text>) {
  router.write("POST /workshops/:workshop/designs", create)
  router.read("GET /workshops/:workshop/designs", list)
  router.read("GET /workshops/:workshop/designs/:id", show)
  router.write(delete_route, delete)
  router.read("GET /workshops/:workshop/designs/:id/files/:name", download_file)
  router.write(delete_file_route, delete_file)
  router.with(transfers.upload_limits, group => { group.write(put_file_route, put_file) })
}

// A design's own files, with the dye table that its workshop has now.
pub fn current_files(state: State, viewer: Viewer, design: Design) -> Manifest {
  var files = copy design.files
  files[file_names.dyes] = viewer.details(state).dyes
  files
}

// `listed` is what the design `id` has in this state, with its workshop's dye table.
pub spec fn lists_design(listed: Manifest, state: State, viewer: Viewer, id: Str) -> Bool {
  viewer.sees(state.designs.row((viewer.workshop(), id))) is some(design)
    and viewer.sees(state.workshops.row(viewer.workshop())) is some(workshop)
    and listed.get("dyes.txt") == workshop.dyes
    and every name: Text {
      name == "dyes.txt" or listed.get(name) == design.files.get(name)
    }
}

pub fn snapshot(state: State, viewer: Viewer, id: Str) -> Snapshot {
  claim if succeeds { lists_design(result.listed, state, viewer, id) }

  listed = current_files(state, viewer, viewer.design(state, id))
  originals.load(state, viewer, manifest.version(listed), listed)
}

// The same for a route, whose caller only has to be one of the workshop's people.
pub fn read_snapshot(caller: SignedIn<Text>, request: Request, workshop: Str, id: Str) -> Snapshot {
  claim if succeeds {
    any snapshot(viewer: who, id: found) returned loaded {
      who.workshop() == workshop and found == id and identical(loaded, result)
    }
  }

  database.read(request, state => {
    snapshot(state, access.viewer_for(state, caller, workshop, :see), id)
  })
}

data DesignView is Json { id: Text, name: Text, version: Text, files: List<Entry> }

fn view(state: State, viewer: Viewer, id: Str) -> DesignView {
  design = viewer.design(state, id)
  files = current_files(state, viewer, design)
  DesignView {
    id,
    name: design.name,
    version: manifest.version(files),
    files: manifest.entries(files),
  }
}

data NewDesign is Json { name: Title }

fn create(caller: SignedIn<Text>, request: Request, workshop: Str, new: NewDesign) -> Response {
  database.write(request, caller, (state, tx) => {
    viewer = access.writer_for(state, tx, workshop, :design)
    id = tx.new_id()
    state.designs.insert(viewer.key(id), Private(workshop, Design { name: new.name, files: Map() }))
    Created(view(state, viewer, id)).respond()
  })
}

pub data ListedDesign { id: Text, name: Text }
pub ListedDesign is Json

fn list(
  caller: SignedIn<Text>,
  request: Request,
  workshop: Str,
  wanted: Wanted,
) -> Listing<ListedDesign> {
  database.read(request, state => {
    viewer = access.viewer_for(state, caller, workshop, :see)
    rows = state.designs.all().under(viewer.workshop())
    paging.listing(rows.page(wanted.from, wanted.limit, ((_, id), stored) => {
      ListedDesign { id, name: viewer.open(some(stored)).name }
    }))
  })
}

fn show(caller: SignedIn<Text>, request: Request, workshop: Str, id: Str) -> DesignView {
  database.read(request, state => view(state, access.viewer_for(state, caller, workshop, :see), id))
}

fn delete(
  caller: SignedIn<Text>,
  request: Request,
  workshop: Str,
  id: Str,
  seen: Precondition,
) -> Response {
  database.write(request, caller, (state, tx) => {
    viewer = access.writer_for(state, tx, workshop, :design)
    design = design_to_change(state, viewer, id, seen)
    state.designs.remove(viewer.key(id))
    for _, digest in design.files { originals.release(edit state, viewer, digest) }
    http.empty(204)
  })
}

fn download_file(
  caller: SignedIn<Text>,
  request: Request,
  workshop: Str,
  id: Str,
  name: Str,
) -> Response {
  text = database.read(request, state => {
    viewer = access.viewer_for(state, caller, workshop, :see)
    files = current_files(state, viewer, viewer.design(state, id))
    originals.text_of(state, viewer, error.found(files.get(name)))
  })

  transfers.download(name, text)
}

// A file is judged alone here, so that a design can be uploaded in any order.
fn put_file(
  caller: SignedIn<Text>,
  request: Request,
  workshop: Str,
  id: Str,
  name: Str,
  seen: Precondition,
  body: http.Body,
) -> Response {
  refuse_dye_table(name)
  text = transfers.accept(name, body)
  database.write(request, caller, (state, tx) => {
    viewer = access.writer_for(state, tx, workshop, :design)
    store_file(edit state, viewer, id, design_to_change(state, viewer, id, seen), name, text)
    http.json_of(200, view(state, viewer, id))
  })
}

// All that an upload does to the data. A preview tries it on a copy.
pub fn store_file(
  edit state: State,
  viewer: Viewer,
  id: Str,
  take design: Design,
  name: Str,
  text: Str,
) {
  replaced = design.files.swap_remove(name)
  if design.files.size >= max_files {
    fail error.conflict("A design may have {max_files} files.", code: "too_many_files")
  }

  design.files[name] = originals.keep(edit state, viewer, text)
  state.designs.put(viewer.key(id), Private(viewer.workshop(), design))
  if replaced is some(digest) { originals.release(edit state, viewer, digest) }
}

fn delete_file(
  caller: SignedIn<Text>,
  request: Request,
  workshop: Str,
  id: Str,
  name: Str,
  seen: Precondition,
) -> Response {
  refuse_dye_table(name)
  database.write(request, caller, (state, tx) => {
    viewer = access.writer_for(state, tx, workshop, :design)
    var design = design_to_change(state, viewer, id, seen)
    digest = error.found(design.files.swap_remove(name))
    state.designs.put(viewer.key(id), Private(workshop, design))
    originals.release(edit state, viewer, digest)
    http.empty(204)
  })
}

fn design_to_change(state: State, viewer: Viewer, id: Str, seen: Precondition) -> Design {
  design = viewer.design(state, id)
  versions.require_current(seen.if_version, manifest.version(current_files(state, viewer, design)))
  design
}

fn refuse_dye_table(name: Str) {
  if name == file_names.dyes {
    fail error.bad_request(
      "every design shares dyes.txt, so change it at the workshop's /dyes",
      code: "bad_name",
    )
  }
}
