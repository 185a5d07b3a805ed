// The routes that say what a search wants.
import error
import format
import json { Json }
import server/http { Created, Reply, Request, Response, SignedIn, Staff }
import server/verbs { Verbs }
import ./paging { Paging }
import ./state { database, Search }

pub fn add_routes(edit router: http.Router<Text>) {
  router.read("GET /searches", list)

  // allow(mass-assignment): a partner sets every field of a search
  router.write("POST /searches", create)
  router.read("GET /searches/:id", show)

  // allow(mass-assignment): as above
  router.write("PUT /searches/:id", revise)
}

data SearchView is Json { id: Text, search: format.Flat<Search> }
data SearchPage is Json { searches: List<SearchView>, next: Text? }

fn view(id: Str, search: Search) -> SearchView { SearchView { id, search: format.Flat(search) } }

fn list(_: SignedIn<Text>, request: Request, paging: Paging) -> SearchPage {
  database.read(request, state => {
    page = state.searches.all().page(paging.from, paging.limit, (id, search) => view(id, search))
    SearchPage { searches: page.items, next: page.next }
  })
}

fn create(caller: Staff<Text>, request: Request, search: Search) -> Response {
  database.write(request, caller, (state, tx) => {
    id = tx.new_id()
    state.searches.insert(id, search)
    Created(view(id, search)).respond()
  })
}

fn show(_: SignedIn<Text>, id: Str) -> SearchView {
  view(id, error.found(database.state().searches.get(id)))
}

fn revise(caller: Staff<Text>, request: Request, id: Str, search: Search) -> Response {
  database.write(request, caller, (state, _) => {
    state.check_search(id)
    state.searches.put(id, search)
    http.json_of(200, view(id, search))
  })
}
