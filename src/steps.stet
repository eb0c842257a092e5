// The routes that show a design or a cloth step by step. None saves anything.
import error
import format { Flat }
import json { Json }
import server/http { Request, SignedIn }
import server/verbs { Verbs }
import ./checks
import ./cloths
import ./designs
import ./heavy
import ./originals { Snapshot }
import ./plan { Plan }
import ./sheet { Heading, History, Sheet }
import ./state { Done }

pub fn add_routes(edit router: http.Router<Text>) {
  router.with(heavy.limits, slow => {
    slow.read("GET /workshops/:workshop/designs/:id/steps", design_steps)
    slow.read("GET /workshops/:workshop/designs/:id/steps/:n", design_sheet)
    slow.read("GET /workshops/:workshop/designs/:id/cells/:row/:column", design_cell)
    slow.read("GET /workshops/:workshop/cloths/:id/steps", cloth_steps)
    slow.read("GET /workshops/:workshop/cloths/:id/steps/:n", cloth_sheet)
    slow.read("GET /workshops/:workshop/cloths/:id/cells/:row/:column", cloth_cell)
  })
}

data StepList is Json { version: Text, steps: List<ListedStep> }
data ListedStep is Json { heading: Flat<Heading>, done: Done? }

fn design_steps(caller: SignedIn<Text>, request: Request, workshop: Str, id: Str) -> StepList {
  list_steps(request, designs.read_snapshot(caller, request, workshop, id), [])
}

fn cloth_steps(caller: SignedIn<Text>, request: Request, workshop: Str, id: Str) -> StepList {
  (snapshot, done) = cloths.read_with_record(caller, request, workshop, id)
  list_steps(request, snapshot, done)
}

fn list_steps(request: Request, snapshot: Snapshot, done: [Done]) -> StepList {
  headings = heavy.compute(request, () => sheet.headings(plan_of(snapshot)))
  steps =
    headings.map(heading => ListedStep { heading: Flat(heading), done: done.get(heading.step - 1) })
  StepList { version: snapshot.version, steps }
}

data Drawn is Json { version: Text, sheet: Flat<Sheet>, done: Done? }

fn design_sheet(caller: SignedIn<Text>, request: Request, workshop: Str, id: Str, n: Int) -> Drawn {
  draw_sheet(request, designs.read_snapshot(caller, request, workshop, id), [], n)
}

fn cloth_sheet(caller: SignedIn<Text>, request: Request, workshop: Str, id: Str, n: Int) -> Drawn {
  (snapshot, done) = cloths.read_with_record(caller, request, workshop, id)
  draw_sheet(request, snapshot, done, n)
}

fn draw_sheet(request: Request, snapshot: Snapshot, done: [Done], step: Int) -> Drawn {
  found = error.found(heavy.compute(request, () => sheet.of(plan_of(snapshot), step)))
  Drawn { version: snapshot.version, sheet: Flat(found), done: done.get(step - 1) }
}

data Followed is Json { version: Text, history: Flat<History> }

fn design_cell(
  caller: SignedIn<Text>,
  request: Request,
  workshop: Str,
  id: Str,
  row: Int,
  column: Int,
) -> Followed {
  follow_cell(request, designs.read_snapshot(caller, request, workshop, id), row, column)
}

fn cloth_cell(
  caller: SignedIn<Text>,
  request: Request,
  workshop: Str,
  id: Str,
  row: Int,
  column: Int,
) -> Followed {
  follow_cell(request, cloths.read_snapshot(caller, request, workshop, id), row, column)
}

fn follow_cell(request: Request, snapshot: Snapshot, row: Int, column: Int) -> Followed {
  found = heavy.compute(request, () => sheet.history(plan_of(snapshot), row, column))
  Followed { version: snapshot.version, history: Flat(error.found(found)) }
}

fn plan_of(snapshot: Snapshot) -> Plan {
  :consistent(found) = plan.assemble(snapshot.files) else fail checks.inconsistent()
  found
}
