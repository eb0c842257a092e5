// The routes that send the whole set of a design's or a cloth's files, as a ZIP.
import server/http { Request, Response, SignedIn }
import server/verbs { Verbs }
import ./checks
import ./cloths
import ./designs
import ./fitting { fits_together, is_needed_part }
import ./heavy
import ./plan { Files }
import ./zip

pub fn add_routes(edit router: http.Router<Text>) {
  router.with(heavy.limits, slow => {
    slow.read("GET /workshops/:workshop/designs/:id/originals", download_design)
    slow.read("GET /workshops/:workshop/cloths/:id/originals", download_cloth)
  })
}

fn download_design(caller: SignedIn<Text>, request: Request, workshop: Str, id: Str) -> Response {
  claim before download_set(_, version, files) {
    any designs.read_snapshot(workshop: from, id: found) returned snapshot {
      from == workshop
        and found == id
        and version == snapshot.version
        and is_needed_part(files, snapshot.files)
        and fits_together(files)
    }
  }

  snapshot = designs.read_snapshot(caller, request, workshop, id)
  files =
    heavy.compute(request, () => plan.whole_set(snapshot.files)) else fail checks.inconsistent()
  prove is_needed_part(files, snapshot.files)
  prove fits_together(files)
  download_set(request, snapshot.version, files)
}

fn download_cloth(caller: SignedIn<Text>, request: Request, workshop: Str, id: Str) -> Response {
  claim before download_set(_, version, files) {
    any cloths.read_snapshot(workshop: from, id: found) returned snapshot {
      from == workshop
        and found == id
        and version == snapshot.version
        and identical(files, snapshot.files)
    }
  }

  snapshot = cloths.read_snapshot(caller, request, workshop, id)
  download_set(request, snapshot.version, snapshot.files)
}

fn download_set(request: http.Request, version: Str, files: Files) -> Response {
  claim before zip.pack(packed) { identical(packed, files) }

  archive = heavy.compute(request, () => zip.pack(files))
  http.user_file_download("application/zip", "batik-{version.first_bytes(12)}.zip", archive)
    .header("x-design-version", version)
}
