// The routes that record a search's starting sources and its calls.
import error
import json { Json }
import server/http { Created, Reply, Request, Response, SignedIn }
import server/saved_state { Tx }
import server/verbs { Verbs }
import ./directory
import ./fieldwork { Outcome }
import ./paging { Paging }
import ./state { database, LoggedCall, LoggedSuggestion, Name, Notes, Search, State }

pub fn add_routes(edit router: http.Router<Text>) {
  router.write("PUT /searches/:id/sources/:person", put_starter)
  router.read("GET /searches/:id/calls", list)
  router.write("POST /searches/:id/calls", create)
  router.write("PUT /searches/:id/calls/:call_id", correct)
  router.write("DELETE /searches/:id/calls/:call_id", delete)
}

fn check_sector(search: Search, sector: Str, field: Str) {
  _ = error.check_field(
    field,
    search.sectors.find_where(known => known == sector),
    "isn't one of this search's sectors",
  )
}

data KnownSectors is Json { sectors: List<Text> }

fn put_starter(
  caller: SignedIn<Text>,
  request: Request,
  id: Str,
  person: Str,
  known: KnownSectors,
) -> Response {
  database.write(request, caller, (state, _) => {
    set_starter(edit state, id, person, known.sectors)
    http.empty(204)
  })
}

pub fn set_starter(edit state: State, id: Str, person: Str, sectors: [Text]) {
  search = error.found(state.searches.get(id))
  source = error.found(directory.find(state, person))
  for at, sector in sectors { check_sector(search, sector, "sectors[{at}]") }
  for entry in directory.entries_of(state, source) { state.starters.remove((id, entry)) }
  state.starters.put(
    (id, source),
    search.sectors.filter(sector => sectors.any(each => each == sector)),
  )
}

// The sector defaults to the one that the call was about.
pub data NewSuggestion is Json { person: Text, sector: Name? = none, experience: List<Name> = [] }

pub type NewSuggestions = List<NewSuggestion>
  where it.size <= 50, "must have at most 50 suggestions"

pub data NewCall is Json {
  source: Text,
  sector: Name,
  outcome: Outcome,
  suggestions: NewSuggestions = [],
  notes: Notes = "",
}

fn NewSuggestion.checked(
  self,
  state: State,
  search: Search,
  call_sector: Str,
  field: Str,
) -> LoggedSuggestion {
  person = directory.find_in_field(state, @person, "{field}.person")
  sector = @sector else call_sector
  check_sector(search, sector, "{field}.sector")
  for at, kind in @experience {
    _ = error.check_field(
      "{field}.experience[{at}]",
      search.experience.find(kind),
      "isn't experience that this search wants",
    )
  }

  LoggedSuggestion {
    person,
    sector,
    experience: search.experience.filter(kind => @experience.has(kind)),
  }
}

fn NewCall.checked(self, state: State, search: Search, at: Moment, recorded_by: Str) -> LoggedCall {
  source = directory.find_in_field(state, @source, "source")
  check_sector(search, @sector, "sector")
  error.check(
    @outcome is not :no_answer or @suggestions.is_empty(),
    "A call that nobody answered has no suggestions.",
  )

  var suggestions = List<LoggedSuggestion>()
  for index, suggestion in @suggestions {
    suggestions.push(suggestion.checked(state, search, @sector, "suggestions[{index}]"))
  }

  LoggedCall {
    source,
    sector: @sector,
    outcome: @outcome,
    suggestions,
    notes: @notes,
    at,
    recorded_by,
  }
}

// Whether this person is a starting source, or was named in one of the search's calls. A call to
// anyone else is refused, since it would look like the start of an independent chain, when it's
// likelier that the call in which they were named hasn't been recorded yet.
fn is_known(state: State, search: Str, person: Str) -> Bool {
  entries = Set.of(directory.entries_of(state, person))
  if entries.any(entry => state.starters.has((search, entry))) { return true }
  for row in state.calls.all().under(search).reversed() {
    if row.value().suggestions.any(named => entries.has(named.person)) { return true }
  }

  false
}

data SuggestionView is Json { person: Text, sector: Text, experience: List<Text> }

data CallView is Json {
  id: Text,
  source: Text,
  sector: Text,
  outcome: Outcome,
  suggestions: List<SuggestionView>,
  notes: Text,
  at: Moment,
  recorded_by: Text,
}

data CallPage is Json { calls: List<CallView>, next: Text? }

// Shows a call as it stands now, with a person's id in place of each entry's.
fn view(state: State, id: Str, call: LoggedCall) -> CallView {
  LoggedCall { sector, outcome, notes, at, recorded_by, .. } = call
  suggestions = call.suggestions.map(named => SuggestionView {
    person: directory.person_of(state, named.person),
    sector: named.sector,
    experience: named.experience,
  })

  CallView {
    id,
    source: directory.person_of(state, call.source),
    sector,
    outcome,
    suggestions,
    notes,
    at,
    recorded_by,
  }
}

fn create(caller: SignedIn<Text>, request: Request, id: Str, new: NewCall) -> Response {
  database.write(request, caller, (state, tx) => {
    (call_id, logged) = add_call(edit state, edit tx, id, new)
    Created(view(state, call_id, logged)).respond()
  })
}

// Returns the call's id and its row.
pub fn add_call(edit state: State, edit tx: Tx, id: Str, new: NewCall) -> (Text, LoggedCall) {
  claim if succeeds and (old state).is_valid() { state.is_valid() }

  call = new.checked(state, error.found(state.searches.get(id)), tx.now, tx.user_id)
  if not is_known(state, id, call.source) {
    fail error.conflict(
      "Record the call in which this source was named, or add them as a starting source.",
      code: "unknown_source",
    )
  }

  if call.outcome is :declined { directory.decline(edit state, call.source) }
  call_id = tx.new_id()
  state.calls.insert((id, call_id), call)
  (call_id, call)
}

fn list(_: SignedIn<Text>, request: Request, id: Str, paging: Paging) -> CallPage {
  database.read(request, state => {
    state.check_search(id)
    rows = state.calls.all().under(id)
    page =
      rows.page(paging.from, paging.limit, ((_, call_id), logged) => view(state, call_id, logged))
    CallPage { calls: page.items, next: page.next }
  })
}

// The call keeps its place in the order, on which the chains depend.
fn correct(
  caller: SignedIn<Text>,
  request: Request,
  id: Str,
  call_id: Str,
  new: NewCall,
) -> Response {
  database.write(request, caller, (state, tx) => {
    earlier = error.found(state.calls.get((id, call_id)))
    call = new.checked(state, error.found(state.searches.get(id)), earlier.at, tx.user_id)
    if call.outcome is :declined { directory.decline(edit state, call.source) }
    state.calls.put((id, call_id), call)
    check_all_sources_known(state, id)
    http.json_of(200, view(state, call_id, call))
  })
}

fn delete(caller: SignedIn<Text>, request: Request, id: Str, call_id: Str) -> Response {
  database.write(request, caller, (state, _) => {
    if not state.calls.has((id, call_id)) { fail error.not_found() }
    state.calls.remove((id, call_id))
    check_all_sources_known(state, id)
    http.empty(204)
  })
}

// Fails if any call's source wasn't known by then, as `is_known` would have said.
fn check_all_sources_known(state: State, search: Str) {
  var known_entries = Set.of(state.starters.all().under(search).keys().map(key => key.1))
  for row in state.calls.all().under(search) {
    call = row.value()
    entries = directory.entries_of(state, directory.person_of(state, call.source))
    if not entries.any(entry => known_entries.has(entry)) {
      fail error.conflict(
        "That would leave a call with someone whom no earlier call had named.",
        code: "unknown_source",
      )
    }

    for named in call.suggestions { known_entries.add(named.person) }
  }
}
