// The routes that check a design or a cloth. None saves anything.
import error
import format { Flat }
import json { Json }
import server/http { Request, SignedIn }
import server/verbs { Verbs }
import ./cloths
import ./designs
import ./heavy
import ./originals { Snapshot }
import ./report { Report, is_verdict_for }

pub fn add_routes(edit router: http.Router<Text>) {
  router.with(heavy.limits, slow => {
    slow.read("GET /workshops/:workshop/designs/:id/check", check_design)
    slow.read("GET /workshops/:workshop/cloths/:id/check", check_cloth)
  })
}

// `version` says which files the answer is for.
data Checked is Json { version: Text, report: Flat<Report> }

spec fn Checked.is_for(self, snapshot: Snapshot) -> Bool {
  @version == snapshot.version and is_verdict_for(@report.value.verdict, snapshot.files)
}

fn check_design(caller: SignedIn<Text>, request: Request, workshop: Str, id: Str) -> Checked {
  claim if succeeds {
    any designs.read_snapshot(workshop: from, id: found) returned snapshot {
      from == workshop and found == id and result.is_for(snapshot)
    }
  }

  checked(request, designs.read_snapshot(caller, request, workshop, id))
}

fn check_cloth(caller: SignedIn<Text>, request: Request, workshop: Str, id: Str) -> Checked {
  claim if succeeds {
    any cloths.read_snapshot(workshop: from, id: found) returned snapshot {
      from == workshop and found == id and result.is_for(snapshot)
    }
  }

  checked(request, cloths.read_snapshot(caller, request, workshop, id))
}

fn checked(request: Request, snapshot: Snapshot) -> Checked {
  claim if succeeds { result.is_for(snapshot) }

  found = heavy.compute(request, () => report.check(snapshot.files).report())
  Checked { version: snapshot.version, report: Flat(found) }
}

// What a route answers if it needs the design's files to fit together, and they don't.
pub fn inconsistent() -> error.Error {
  error.conflict(
    "the design's files don't fit together, and its check says why",
    code: "inconsistent",
  )
}
