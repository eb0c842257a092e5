// The routes for cloths. A cloth holds the files that it started with, whatever becomes of its
// design. Once it's finished, it may be given its workshop's dye table in place of its own.
import error
import json { Json }
import server/http { Created, Reply, Request, Response, SignedIn }
import server/private_rows { Private }
import server/verbs { Verbs }
import ./access { Viewer }
import ./assessment { Assessment }
import ./baths
import ./designs
import ./file_names
import ./fitting { fits_together }
import ./heavy
import ./manifest { Entry }
import ./originals { Snapshot }
import ./paging { Listing, Wanted }
import ./record
import ./report { is_verdict_for }
import ./state { database, Cloth, Done, State, Title }
import ./versions { Precondition }

const start_route = "POST /workshops/:workshop/cloths"
const update_dyes_route = "POST /workshops/:workshop/cloths/:id/dyes"

// The writes whose handlers take a `Precondition`.
pub const versioned_routes: List<Text> = [start_route, update_dyes_route]

// An update replaces a file, so a version that's sent in its body mustn't go unread.
pub const bodiless_routes: List<Text> = [update_dyes_route]

pub fn add_routes(edit router: http.Router<Text>) {
  router.with(heavy.limits, group => group.write(start_route, start))
  router.read("GET /workshops/:workshop/cloths", list)
  router.read("GET /workshops/:workshop/cloths/:id", show)
  router.write("POST /workshops/:workshop/cloths/:id/steps/:n/done", record_step)
  router.write("DELETE /workshops/:workshop/cloths/:id/steps/:n/done", take_back_step)
  router.write("POST /workshops/:workshop/cloths/:id/finish", finish)
  router.write(update_dyes_route, update_dyes)
  router.write("DELETE /workshops/:workshop/cloths/:id", delete)
}

pub fn snapshot(state: State, viewer: Viewer, id: Str) -> Snapshot {
  claim if succeeds {
    viewer.sees(state.cloths.row((viewer.workshop(), id))) is some(cloth)
      and identical(result.listed, cloth.files)
      and result.version == cloth.version
  }

  cloth = viewer.cloth(state, id)
  originals.load(state, viewer, cloth.version, cloth.files)
}

// The same for a route, whose caller only has to be one of the workshop's people.
pub fn read_snapshot(caller: SignedIn<Text>, request: Request, workshop: Str, id: Str) -> Snapshot {
  claim if succeeds {
    any snapshot(viewer: who, id: found) returned loaded {
      who.workshop() == workshop and found == id and identical(loaded, result)
    }
  }

  database.read(request, state => {
    snapshot(state, access.viewer_for(state, caller, workshop, :see), id)
  })
}

// A cloth's files and its recorded steps, as they were at one moment.
pub fn read_with_record(
  caller: SignedIn<Text>,
  request: Request,
  workshop: Str,
  id: Str,
) -> (Snapshot, List<Done>) {
  database.read(request, state => {
    viewer = access.viewer_for(state, caller, workshop, :see)
    (snapshot(state, viewer, id), viewer.cloth(state, id).done)
  })
}

// A list leaves out `files`.
data ClothView is Json {
  id: Text,
  name: Text,
  design: Text,
  version: Text,
  started_at: Moment,
  finished_at: Moment?,
  steps_done: Int,
  files: List<Entry>? = none,
}

fn summary(id: Str, cloth: Cloth) -> ClothView {
  Cloth { name, design, version, started_at, finished_at, done, .. } = cloth
  ClothView { id, name, design, version, started_at, finished_at, steps_done: done.size }
}

fn view(id: Str, cloth: Cloth) -> ClothView {
  ClothView { ..summary(id, cloth), files: manifest.entries(cloth.files) }
}

data NewCloth is Json { name: Title, design: Text, if_version: Text?, accept_flaws: Bool = false }

// The check is too slow to run in the change, so the change makes sure that it still applies. All
// of the design's refusals are in the change too, so that a retry gets its first answer even if the
// design has been spoiled or deleted since.
fn start(
  caller: SignedIn<Text>,
  request: Request,
  workshop: Str,
  seen: Precondition,
  new: NewCloth,
) -> Response {
  claim before add(_, viewer, _, asked, given, _, _) {
    viewer.workshop() == workshop and asked == new and given == seen
  }

  found = assess(caller, request, workshop, new.design)
  database.write(request, caller, (state, tx) => {
    viewer = access.writer_for(state, tx, workshop, :make_cloth)
    assessed = error.found(found)
    id = tx.new_id()
    cloth = add(edit state, viewer, id, new, seen, assessed, tx.now)
    Created(view(id, cloth)).respond()
  })
}

fn add(
  edit state: State,
  viewer: Viewer,
  id: Str,
  new: NewCloth,
  seen: Precondition,
  found: Assessment,
  now: Moment,
) -> Cloth {
  spec is_version_wanted = (seen.if_version is none or seen.if_version == found.version)
    and (new.if_version is none or new.if_version == found.version)

  // A flawed design starts only if that's accepted, and one that doesn't fit together never does.
  claim if succeeds {
    is_verdict_for(:right, found.checked) or (new.accept_flaws and fits_together(found.checked))
  }

  claim if succeeds { is_version_wanted }

  // A design that hasn't changed can always be started, if it's right or its flaws are accepted.
  claim if designs.lists_design(found.listed, old state, viewer, new.design)
      and is_version_wanted
      and (found.verdict is :right or (new.accept_flaws and found.verdict is :wrong | :unknown)) {
    succeeds
  }

  // The cloth that's saved has just the files that were checked, which its design still has.
  claim if succeeds {
    designs.lists_design(found.listed, old state, viewer, new.design)
      and viewer.sees(state.cloths.row((viewer.workshop(), id))) is some(saved)
      and identical(saved, result)
      and found.is_needed_part(saved.files)
      and saved.version == found.version
  }

  // A new cloth may be sent a version in its query, in its body or in both.
  for sent in [seen.if_version, new.if_version] { versions.require_current(sent, found.version) }
  current = designs.current_files(state, viewer, viewer.design(state, new.design))
  files = found.files_to_start(current, new.accept_flaws)
  cloth = Cloth {
    name: new.name,
    design: new.design,
    version: found.version,
    files,
    started_at: now,
  }

  state.cloths.insert(viewer.key(id), Private(viewer.workshop(), cloth))
  cloth
}

// Returns none if there's no such design.
fn assess(caller: SignedIn<Text>, request: Request, workshop: Str, design: Str) -> Assessment? {
  loaded = try database.read(request, state => {
    viewer = access.viewer_for(state, caller, workshop, :make_cloth)
    if not state.designs.has(viewer.key(design)) { return none }
    some(designs.snapshot(state, viewer, design))
  })

  heavy.compute(request, () => assessment.of(loaded))
}

fn list(
  caller: SignedIn<Text>,
  request: Request,
  workshop: Str,
  wanted: Wanted,
) -> Listing<ClothView> {
  database.read(request, state => {
    viewer = access.viewer_for(state, caller, workshop, :see)
    rows = state.cloths.all().under(viewer.workshop())
    paging.listing(
      rows.page(
        wanted.from,
        wanted.limit,
        ((_, id), stored) => summary(id, viewer.open(some(stored))),
      )
    )
  })
}

fn show(caller: SignedIn<Text>, request: Request, workshop: Str, id: Str) -> ClothView {
  database.read(
    request,
    state => view(id, access.viewer_for(state, caller, workshop, :see).cloth(state, id)),
  )
}

fn record_step(
  caller: SignedIn<Text>,
  request: Request,
  workshop: Str,
  id: Str,
  n: Int,
) -> Response {
  database.write(request, caller, (state, tx) => {
    viewer = access.writer_for(state, tx, workshop, :make_cloth)
    var cloth = viewer.cloth(state, id)
    record.add(edit cloth, step_count(state, viewer, cloth), n, Done { by: tx.user_id, at: tx.now })
    state.cloths.put(viewer.key(id), Private(workshop, cloth))
    http.json_of(200, view(id, cloth))
  })
}

fn take_back_step(
  caller: SignedIn<Text>,
  request: Request,
  workshop: Str,
  id: Str,
  n: Int,
) -> Response {
  database.write(request, caller, (state, tx) => {
    viewer = access.writer_for(state, tx, workshop, :make_cloth)
    var cloth = viewer.cloth(state, id)
    undone = record.take_back(edit cloth, step_count(state, viewer, cloth), n)
    access.permit_taking_back(state, tx, workshop, undone)
    state.cloths.put(viewer.key(id), Private(workshop, cloth))
    http.json_of(200, view(id, cloth))
  })
}

// This reads only the bath order, so it's quick enough for a change.
fn step_count(state: State, viewer: Viewer, cloth: Cloth) -> Int {
  claim if succeeds {
    cloth.files.get("baths.txt") is some(digest)
      and viewer.sees(state.originals.row((viewer.workshop(), digest))) is some(file)
      and baths.parse(file.text, :stored) returns order
      and result == order.steps.size
  }

  text = originals.text_of(state, viewer, cloth.files[file_names.baths])
  order = baths.parse(text, :stored) catch _ {
    panic("a parser goes on reading what it once accepted")
  }

  order.steps.size
}

data Finishing is Json { abandon: Bool = false }

// Only a cloth with steps left needs a body, so one that can't be read is as good as none.
fn asks_to_abandon(body: http.Body) -> Bool {
  json.try_decode<Finishing>(body.bytes.utf8() else return false)?.abandon == true
}

// Finishing a cloth again changes nothing.
fn finish(
  caller: SignedIn<Text>,
  request: Request,
  workshop: Str,
  id: Str,
  body: http.Body,
) -> Response {
  abandons = asks_to_abandon(body)
  database.write(request, caller, (state, tx) => {
    viewer = access.writer_for(state, tx, workshop, :make_cloth)
    var cloth = viewer.cloth(state, id)
    if cloth.finished_at is none {
      record.finish(edit cloth, step_count(state, viewer, cloth), abandons, tx.now)
      state.cloths.put(viewer.key(id), Private(workshop, cloth))
    }

    http.json_of(200, view(id, cloth))
  })
}

fn update_dyes(
  caller: SignedIn<Text>,
  request: Request,
  workshop: Str,
  id: Str,
  seen: Precondition,
) -> Response {
  claim before give_table(_, viewer, cloth, asked) {
    viewer.workshop() == workshop and cloth == id and asked == seen
  }

  database.write(request, caller, (state, tx) => {
    viewer = access.writer_for(state, tx, workshop, :design)
    http.json_of(200, view(id, give_table(edit state, viewer, id, seen)))
  })
}

// The table is one of the files that a cloth in progress has to keep.
fn give_table(edit state: State, viewer: Viewer, id: Str, seen: Precondition) -> Cloth {
  spec key = (viewer.workshop(), id)
  spec was = viewer.sees((old state).cloths.row(key))
  spec table = viewer.sees((old state).workshops.row(viewer.workshop()))?.dyes

  // Neither the verdict nor the design holds a cloth back.
  claim succeeds
    == (was is some(earlier)
      and table is some(current)
      and (seen.if_version is none or seen.if_version == current)
      and (earlier.finished_at is not none or earlier.files.get("dyes.txt") == current))

  // The cloth that's saved has the workshop's table, and is otherwise as it was but for its
  // version.
  claim if succeeds {
    was is some(earlier)
      and viewer.sees(state.cloths.row(key)) is some(saved)
      and identical(saved, result)
      and saved.files.get("dyes.txt") == table
      and identical(saved, Cloth { ..earlier, files: saved.files, version: saved.version })
      and every name: Text {
        name == "dyes.txt" or saved.files.get(name) == earlier.files.get(name)
      }
  }

  claim if fails or was?.files.get("dyes.txt") == table { identical(state, old state) }

  // No other cloth changes, and no design or workshop does.
  claim identical(state, State { ..old state, cloths: state.cloths, originals: state.originals })
  claim state.cloths.differs_only_at(old state.cloths, key)

  var cloth = viewer.cloth(state, id)
  dyes = viewer.details(state).dyes
  versions.require_current(seen.if_version, dyes)
  replaced = copy cloth.files[file_names.dyes]
  if replaced == dyes { return cloth }
  require_finished(cloth)

  cloth.files[file_names.dyes] = dyes
  cloth.version = manifest.version(cloth.files)
  state.cloths.put(viewer.key(id), Private(viewer.workshop(), cloth))
  originals.release(edit state, viewer, replaced)
  cloth
}

fn require_finished(cloth: Cloth) {
  if cloth.finished_at is none {
    fail error.conflict("finish the cloth first", code: "in_progress")
  }
}

fn delete(caller: SignedIn<Text>, request: Request, workshop: Str, id: Str) -> Response {
  database.write(request, caller, (state, tx) => {
    viewer = access.writer_for(state, tx, workshop, :design)
    cloth = viewer.cloth(state, id)
    require_finished(cloth)
    state.cloths.remove(viewer.key(id))
    for _, digest in cloth.files { originals.release(edit state, viewer, digest) }
    http.empty(204)
  })
}
