// The routes for workshops and their people.
import error
import json { Json }
import server/http { Created, Reply, Request, Response, SignedIn }
import server/private_rows { Private }
import server/verbs { Verbs }
import ./access
import ./originals
import ./paging { Listing, Wanted }
import ./roles { Role }
import ./state { database, Title, Workshop }

pub fn add_routes(edit router: http.Router<Text>) {
  router.write("POST /workshops", found)
  router.read("GET /workshops", list)
  router.write("PUT /workshops/:workshop/people/:id", set_role)
  router.read("GET /workshops/:workshop/people", list_people)
  router.write("DELETE /workshops/:workshop/people/:id", remove_person)
}

const empty_dye_table = "# One combination on each line, as in: yellow + indigo = green\n"

data NewWorkshop is Json { name: Title }

// `role` is the caller's.
data WorkshopView is Json { id: Text, name: Text, role: Role }

fn found(caller: SignedIn<Text>, request: Request, new: NewWorkshop) -> Response {
  database.write(request, caller, (state, tx) => {
    id = tx.new_id()
    state.people.insert((id, tx.user_id), :owner)
    viewer = access.writer_for(state, tx, id, :design)
    dyes = originals.keep(edit state, viewer, empty_dye_table)
    state.workshops.insert(id, Private(id, Workshop { name: new.name, founder: tx.user_id, dyes }))
    Created(WorkshopView { id, name: new.name, role: :owner }).respond()
  })
}

fn list(caller: SignedIn<Text>, request: Request, wanted: Wanted) -> Listing<WorkshopView> {
  database.read(request, state => {
    rows = state.people.all_with_key(it => it.member, caller.id)
    paging.listing(rows.page(wanted.from, wanted.limit, ((id, _), role) => {
      workshop = access.viewer_for(state, caller, id, :see).details(state)
      WorkshopView { id, name: workshop.name, role }
    }))
  })
}

data NewRole is Json { role: Role }
data Person is Json { id: Text, name: Text, role: Role }

// Adds someone, or changes their role. It takes their account's id, which they have to hand over,
// so that a stranger can't draw them into a workshop by guessing their name.
fn set_role(
  caller: SignedIn<Text>,
  request: Request,
  workshop: Str,
  id: Str,
  new: NewRole,
) -> Response {
  database.write(request, caller, (state, tx) => {
    viewer = access.writer_for(state, tx, workshop, :manage_people)
    member = error.found(tx.members.get(id))
    state.people.put(viewer.key(id), new.role)
    http.json_of(200, Person { id, name: member.name, role: new.role })
  })
}

fn list_people(
  caller: SignedIn<Text>,
  request: Request,
  workshop: Str,
  wanted: Wanted,
) -> Listing<Person> {
  page = database.read(request, state => {
    rows = state.people.all().under(access.viewer_for(state, caller, workshop, :see).workshop())
    rows.page(wanted.from, wanted.limit, ((_, id), role) => (copy id, role))
  })

  accounts = database.members()
  people = page.items.map(((id, role)) => {
    member = accounts.get(id) else panic("accounts are never removed")
    Person { id, name: member.name, role }
  })

  Listing { items: people, next: page.next }
}

fn remove_person(caller: SignedIn<Text>, request: Request, workshop: Str, id: Str) -> Response {
  database.write(request, caller, (state, tx) => {
    viewer =
      access.writer_for(state, tx, workshop, if id == tx.user_id { :see } else { :manage_people })
    if not state.people.has(viewer.key(id)) { fail error.not_found() }
    state.people.remove(viewer.key(id))
    tx.withhold_stored_responses(id)
    http.empty(204)
  })
}
