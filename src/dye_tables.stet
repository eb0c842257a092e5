// The routes for a workshop's table of dye combinations.
import json { Json }
import server/http { Request, Response, SignedIn }
import server/private_rows { Private }
import server/verbs { Verbs }
import ./access { Viewer }
import ./file_names
import ./originals
import ./state { database, Digest, State, Workshop }
import ./transfers
import ./versions { Precondition }

const replace_route = "PUT /workshops/:workshop/dyes"

// The write whose handler takes a `Precondition`.
pub const versioned_routes: List<Text> = [replace_route]

pub fn add_routes(edit router: http.Router<Text>) {
  router.read("GET /workshops/:workshop/dyes", download)
  router.with(transfers.upload_limits, group => group.write(replace_route, replace))
}

fn download(caller: SignedIn<Text>, request: Request, workshop: Str) -> Response {
  text = database.read(request, state => {
    viewer = access.viewer_for(state, caller, workshop, :see)
    originals.text_of(state, viewer, viewer.details(state).dyes)
  })

  transfers.download(file_names.dyes, text)
}

// A table's version is its SHA-256.
data Saved is Json { version: Text }

fn replace(
  caller: SignedIn<Text>,
  request: Request,
  workshop: Str,
  seen: Precondition,
  body: http.Body,
) -> Response {
  // What's accepted as a table has a combination, so no upload leaves a workshop without one.
  claim before store(_, _, stored) {
    any transfers.accept(name, _) returned accepted {
      name == file_names.dyes and accepted == stored
    }
  }

  text = transfers.accept(file_names.dyes, body)
  database.write(request, caller, (state, tx) => {
    viewer = access.writer_for(state, tx, workshop, :design)
    versions.require_current(seen.if_version, viewer.details(state).dyes)
    http.json_of(200, Saved { version: store(edit state, viewer, text) })
  })
}

// All that an upload does to the data. A preview tries it on a copy.
pub fn store(edit state: State, viewer: Viewer, text: Str) -> Digest {
  before = viewer.details(state)
  dyes = originals.keep(edit state, viewer, text)
  state.workshops.put(viewer.workshop(), Private(viewer.workshop(), Workshop { ..before, dyes }))
  originals.release(edit state, viewer, before.dyes)
  dyes
}
