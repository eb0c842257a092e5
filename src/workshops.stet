// The routes for workshops.
import json { Json }
import server/http { Created, Reply, Request, Response, SignedIn }
import server/private_rows { Private }
import server/verbs { Verbs }
import ./state { database, Title, Workshop }

pub fn add_routes(edit router: http.Router<Text>) { router.write("POST /workshops", found) }

data NewWorkshop is Json { name: Title }
data WorkshopView is Json { id: Text, name: Text }

fn found(caller: SignedIn<Text>, request: Request, new: NewWorkshop) -> Response {
  database.write(request, caller, (state, tx) => {
    id = tx.new_id()
    state.workshops.insert(id, Private(id, Workshop { name: new.name, founder: tx.user_id }))
    Created(WorkshopView { id, name: new.name }).respond()
  })
}
