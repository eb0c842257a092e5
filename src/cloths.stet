// The routes for cloths. A cloth holds the files that it started with, whatever becomes of its
// design.
import error
import json { Json }
import server/http { Created, Reply, Request, Response, SignedIn }
import server/private_rows { Private }
import server/verbs { Verbs }
import ./access { Viewer }
import ./designs
import ./manifest { Entry }
import ./originals { Snapshot }
import ./paging { Listing, Wanted }
import ./report { Verdict }
import ./state { database, Cloth, State, Title }
import ./transfers

pub fn add_routes(edit router: http.Router<Text>) {
  router.write("POST /workshops/:workshop/cloths", start)
  router.read("GET /workshops/:workshop/cloths", list)
  router.read("GET /workshops/:workshop/cloths/:id", show)
  router.write("POST /workshops/:workshop/cloths/:id/finish", finish)
  router.write("DELETE /workshops/:workshop/cloths/:id", delete)
}

pub fn snapshot(state: State, viewer: Viewer, id: Str) -> Snapshot {
  claim if succeeds {
    viewer.sees(state.cloths.row((viewer.workshop(), id))) is some(cloth)
      and identical(result.listed, cloth.files)
      and result.version == cloth.version
  }

  cloth = viewer.cloth(state, id)
  originals.load(state, viewer, cloth.version, cloth.files)
}

// A list leaves out `files`.
data ClothView is Json {
  id: Text,
  name: Text,
  design: Text,
  version: Text,
  started_at: Moment,
  finished_at: Moment?,
  files: List<Entry>? = none,
}

fn summary(id: Str, cloth: Cloth) -> ClothView {
  Cloth { name, design, version, started_at, finished_at, .. } = cloth
  ClothView { id, name, design, version, started_at, finished_at }
}

fn view(id: Str, cloth: Cloth) -> ClothView {
  ClothView { ..summary(id, cloth), files: manifest.entries(cloth.files) }
}

data NewCloth is Json { name: Title, design: Text, if_version: Text?, accept_flaws: Bool = false }

// What the check found of one version of a design.
data Assessment { version: Text, verdict: Verdict, file_names: List<Text> }

// The check is too slow to run in the change, so the change makes sure that it still applies. All
// of the design's refusals are in the change too, so that a retry gets its first answer even if the
// design has been spoiled or deleted since.
fn start(caller: SignedIn<Text>, request: Request, workshop: Str, new: NewCloth) -> Response {
  assessment = assess(caller, request, workshop, new.design)
  database.write(request, caller, (state, tx) => {
    viewer = access.writer_for(state, tx, workshop, :make_cloth)
    var files = designs.current_files(state, viewer, viewer.design(state, new.design))
    Assessment { version, verdict, file_names } = error.found(assessment)
    transfers.require_version(version, manifest.version(files))
    transfers.require_version(new.if_version, version)
    require_fit_to_start(verdict, new.accept_flaws)

    files.retain((name, _) => file_names.has(name))
    id = tx.new_id()
    cloth = Cloth { name: new.name, design: new.design, version, files, started_at: tx.now }
    state.cloths.insert(viewer.key(id), Private(workshop, cloth))
    Created(view(id, cloth)).respond()
  })
}

// Returns none if there's no such design.
fn assess(caller: SignedIn<Text>, request: Request, workshop: Str, design: Str) -> Assessment? {
  snapshot = try database.read(request, state => {
    viewer = access.viewer_for(state, caller, workshop, :make_cloth)
    if not state.designs.has(viewer.key(design)) { return none }
    some(designs.snapshot(state, viewer, design))
  })

  request.compute(() => {
    check = report.check(snapshot.files)
    Assessment {
      version: snapshot.version,
      verdict: check.verdict(),
      file_names: if check is :dyed(dyed) { dyed.file_names } else { [] },
    }
  })
}

fn require_fit_to_start(verdict: Verdict, accept_flaws: Bool) {
  match verdict {
    :right => {}
    :inconsistent => fail transfers.inconsistent()
    :wrong | :unknown => if not accept_flaws {
      fail error.conflict(
        "the design's verdict is {verdict}, so starting it takes accept_flaws",
        code: "flawed",
      )
    }
  }
}

fn list(
  caller: SignedIn<Text>,
  request: Request,
  workshop: Str,
  wanted: Wanted,
) -> Listing<ClothView> {
  database.read(request, state => {
    viewer = access.viewer_for(state, caller, workshop, :see)
    rows = state.cloths.all().under(viewer.workshop())
    paging.listing(
      rows.page(
        wanted.from,
        wanted.limit,
        ((_, id), stored) => summary(id, viewer.open(some(stored))),
      )
    )
  })
}

fn show(caller: SignedIn<Text>, request: Request, workshop: Str, id: Str) -> ClothView {
  database.read(
    request,
    state => view(id, access.viewer_for(state, caller, workshop, :see).cloth(state, id)),
  )
}

// Finishing a cloth again changes nothing.
fn finish(caller: SignedIn<Text>, request: Request, workshop: Str, id: Str) -> Response {
  database.write(request, caller, (state, tx) => {
    viewer = access.writer_for(state, tx, workshop, :make_cloth)
    var cloth = viewer.cloth(state, id)
    if cloth.finished_at is none {
      cloth.finished_at = tx.now
      state.cloths.put(viewer.key(id), Private(workshop, cloth))
    }

    http.json_of(200, view(id, cloth))
  })
}

fn delete(caller: SignedIn<Text>, request: Request, workshop: Str, id: Str) -> Response {
  database.write(request, caller, (state, tx) => {
    viewer = access.writer_for(state, tx, workshop, :design)
    cloth = viewer.cloth(state, id)
    if cloth.finished_at is none {
      fail error.conflict("finish the cloth first", code: "in_progress")
    }

    state.cloths.remove(viewer.key(id))
    for _, digest in cloth.files { originals.release(edit state, viewer, digest) }
    http.empty(204)
  })
}
