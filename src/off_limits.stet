// The routes for the lists of organizations that are off limits: the firm's, and each search's.
import server/http { Request, Response, SignedIn, Staff }
import server/verbs { Verbs }
import ./directory
import ./legible
import ./state { database, OffLimits, State, whole_firm }

pub fn add_routes(edit router: http.Router<Text>) {
  router.read("GET /off-limits", show_for_firm)
  router.read("GET /searches/:id/off-limits", show_for_search)

  // This fits 200 names and reasons of 200 characters, however they're escaped.
  router.with(http.Options { max_body: 1 << 20 }, group => {
    // allow(mass-assignment): a partner sets every field of a list
    group.write("PUT /off-limits", put_for_firm)

    // allow(mass-assignment): as above
    group.write("PUT /searches/:id/off-limits", put_for_search)
  })
}

fn show_for_firm(_: SignedIn<Text>) -> OffLimits { database.state().off_limits_for(whole_firm) }

fn show_for_search(_: SignedIn<Text>, id: Str) -> OffLimits {
  state = database.state()
  state.check_search(id)
  state.off_limits_for(id)
}

fn put_for_firm(caller: Staff<Text>, request: Request, list: OffLimits) -> Response {
  database.write(request, caller, (state, _) => {
    replace_list(edit state, whole_firm, list)
    http.json_of(200, list)
  })
}

fn put_for_search(caller: Staff<Text>, request: Request, id: Str, list: OffLimits) -> Response {
  database.write(request, caller, (state, _) => {
    state.check_search(id)
    replace_list(edit state, id, list)
    http.json_of(200, list)
  })
}

fn replace_list(edit state: State, scope: Str, list: OffLimits) {
  claim identical(state, State { ..old state, off_limits: state.off_limits })
  claim state.off_limits.differs_only_at(old state.off_limits, scope)
  claim state.off_limits.row(scope)
    == if succeeds { some(list) } else { (old state).off_limits.row(scope) }

  for at, bar in list.organizations {
    legible.check_name("organizations[{at}].name", bar.name)
    legible.check_reason("organizations[{at}].reason", bar.reason)
    for place, id in bar.except {
      _ = directory.find_in_field(state, id, "organizations[{at}].except[{place}]")
    }
  }

  state.off_limits.put(scope, list)
}
