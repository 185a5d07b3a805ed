// The routes for the directory of people.
import format
import json { Json }
import server/http { Created, Reply, Request, Response, SignedIn }
import server/verbs { Verbs }
import ./state { database, Details, Entry }

pub fn add_routes(edit router: http.Router<Text>) { router.write("POST /people", create) }

data PersonView is Json { id: Text, details: format.Flat<Details> }

fn create(caller: SignedIn<Text>, request: Request, details: Details) -> Response {
  database.write(request, caller, (state, tx) => {
    id = tx.new_id()
    state.entries.insert(id, Entry { details })
    Created(PersonView { id, details: format.Flat(details) }).respond()
  })
}
