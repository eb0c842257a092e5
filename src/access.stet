// Who may do what. Handlers look inside rows only through a Viewer.
import error
import server/http { SignedIn }
import server/private_rows { Private, Reader }
import server/saved_state { Tx }
import ./roles { Action, may }
import ./state { Cloth, Design, Done, State, Workshop }

// Someone who has been let into one workshop.
pub check Viewer { reader: Reader }

pub fn viewer_for(state: State, caller: SignedIn<Text>, workshop: Str, action: Action) -> Viewer {
  claim succeeds == state.allows(caller.id, workshop, action)
  claim if succeeds { result.reader.owner == workshop }

  permit(state, caller.id, workshop, action)
  Viewer { reader: private_rows.read_as(workshop) }
}

// The same inside a change, so that a proof of the rules knows who it's for.
pub fn writer_for(state: State, tx: Tx, workshop: Str, action: Action) -> Viewer {
  claim succeeds == state.allows(tx.user_id, workshop, action)
  claim if succeeds { result.reader.owner == workshop }

  permit(state, tx.user_id, workshop, action)
  Viewer { reader: private_rows.read_as(workshop) }
}

// An artisan may take back only the steps that they recorded themselves.
pub fn permit_taking_back(state: State, tx: Tx, workshop: Str, done: Done) {
  permit(state, tx.user_id, workshop, if done.by == tx.user_id { :make_cloth } else { :design })
}

// An outsider gets 404, as if there were no such workshop.
fn permit(state: State, member: Str, workshop: Str, action: Action) {
  role = error.found(state.role(member, workshop))
  if not may(role, action) {
    fail error.forbidden("your role doesn't allow that", code: "not_allowed")
  }
}

pub fn Viewer.workshop(self) -> Str { @reader.owner }

// The key of one of the workshop's rows.
pub fn Viewer.key(self, id: Str) -> (Text, Text) { (@workshop(), id) }

// What `open` finds, for claims.
pub spec fn Viewer.sees<T: Copy + Owned>(self, stored: Private<T>?) -> T? {
  (try stored).read(@reader)
}

// Fails with 404 if there's no row, or it's another workshop's.
pub fn Viewer.open<T: Copy + Owned>(self, stored: Private<T>?) -> T {
  row = error.found(stored)
  error.found(row.read(@reader))
}

pub fn Viewer.details(self, state: State) -> Workshop { @open(state.workshops.get(@workshop())) }

pub fn Viewer.design(self, state: State, id: Str) -> Design { @open(state.designs.get(@key(id))) }

pub fn Viewer.cloth(self, state: State, id: Str) -> Cloth { @open(state.cloths.get(@key(id))) }
