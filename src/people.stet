// The routes for the directory of people. Each accepts the id of any of a person's entries, except
// that a correction needs the kept one's.
import error
import format
import json { Json }
import server/http { Created, Reply, Request, Response, SignedIn }
import server/verbs { Verbs }
import ./directory
import ./legible
import ./lookalikes
import ./names
import ./paging { Paging }
import ./state { database, Details, Line, State }

pub fn add_routes(edit router: http.Router<Text>) {
  router.read("GET /people", list)
  router.write("POST /people", create)
  router.read("GET /people/:id", show)
  router.write("PUT /people/:id", correct)
  router.write("POST /people/:id/merge", merge)
  router.write("POST /people/:id/decline", decline)
  router.write("POST /people/:id/namesake", mark_namesake)
}

data PersonView is Json {
  id: Text,
  details: format.Flat<Details>,
  has_declined: Bool,
  resembles_declined: Text?,
}

fn view(state: State, person: Str) -> PersonView {
  entry = directory.entry(state, person)
  PersonView {
    id: person,
    details: format.Flat(entry.details),
    has_declined: entry.has_declined,
    resembles_declined: lookalikes.declined_lookalike(state, person),
  }
}

data NamePrefix is http.Query { name: Line = "" }
data PersonPage is Json { people: List<PersonView>, next: Text? }

fn list(_: SignedIn<Text>, request: Request, prefix: NamePrefix, paging: Paging) -> PersonPage {
  database.read(request, state => {
    named = state.entries.all_by(it => it.name).with_prefix(names.directory_key(prefix.name))
    page = named.page(paging.from, paging.limit, (id, _) => view(state, id))
    PersonPage { people: page.items, next: page.next }
  })
}

fn create(caller: SignedIn<Text>, request: Request, details: Details) -> Response {
  database.write(request, caller, (state, tx) => {
    legible.check_name("name", details.name)
    id = tx.new_id()
    directory.add(edit state, id, details)
    Created(view(state, id)).respond()
  })
}

data MergedView is Json { id: Text, details: format.Flat<Details> }

// Only this route lists the merged entries. A write's reply is saved for retries, and with them a
// decline's could be too large for a full server.
data FullView is Json { person: format.Flat<PersonView>, merged: List<MergedView> }

fn show(_: SignedIn<Text>, request: Request, id: Str) -> FullView {
  database.read(request, state => {
    person = error.found(directory.find(state, id))
    FullView { person: format.Flat(view(state, person)), merged: merged_into(state, person) }
  })
}

fn merged_into(state: State, person: Str) -> List<MergedView> {
  // Each of the person's other entries can be read, just as it's stored.
  claim every id: Text {
    if state.entries.row(id) is some(row) and row.person == person and id != person {
      result.any(shown => shown.id == id and shown.details.value == row.details)
    }
  }

  directory.entries_of(state, person)
    .filter(id => id != person)
    .map(id => MergedView { id, details: format.Flat(directory.entry(state, id).details) })
}

fn correct(caller: SignedIn<Text>, request: Request, id: Str, details: Details) -> Response {
  // It's only ever for the entry whose id it was sent to.
  claim before directory.correct(_, corrected, _) { corrected == id }

  database.write(request, caller, (state, _) => {
    legible.check_name("name", details.name)
    directory.correct(edit state, id, details)
    http.json_of(200, view(state, id))
  })
}

data Merge is Json { into: Text }

fn merge(caller: SignedIn<Text>, request: Request, id: Str, wanted: Merge) -> Response {
  database.write(request, caller, (state, _) => {
    duplicate = error.found(directory.find(state, id))
    kept = directory.find_in_field(state, wanted.into, "into")
    directory.merge(edit state, duplicate, kept)
    http.json_of(200, view(state, kept))
  })
}

fn decline(caller: SignedIn<Text>, request: Request, id: Str) -> Response {
  database.write(request, caller, (state, tx) => {
    tx.allow_when_full()  // Otherwise a full server would go on offering them.
    person = error.found(directory.find(state, id))
    directory.decline(edit state, person)
    http.json_of(200, view(state, person))
  })
}

data Namesake is Json { of: Text }

// Says that this person isn't the one who declined, though their entries look alike.
fn mark_namesake(
  caller: SignedIn<Text>,
  request: Request,
  id: Str,
  namesake: Namesake,
) -> Response {
  database.write(request, caller, (state, tx) => {
    person = error.found(directory.find(state, id))
    other = directory.find_in_field(state, namesake.of, "of")
    if lookalikes.declined_lookalike(state, person) != other {
      fail error.conflict("That isn't who this person resembles.", code: "not_alike")
    }

    lookalikes.mark_namesake(edit state, person, other, tx.user_id)
    http.json_of(200, view(state, person))
  })
}
