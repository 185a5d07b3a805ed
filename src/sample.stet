// A search that's under way, to try the service on. Everyone and every company in it is invented.
import error
import json { Json }
import server/http { Created, Reply, Request, Response, Staff }
import server/saved_state { Tx }
import server/verbs { Verbs }
import ./call_log { NewCall }
import ./directory
import ./state { database, Details, Search, State }

pub fn add_routes(edit router: http.Router<Text>) { router.write("POST /sample", create) }

data Starter { person: Text, sectors: List<Text> }

// The starters and the calls have people's names in place of their ids.
data Sample is Json {
  search: Search,
  people: List<Details>,
  starters: List<Starter>,
  calls: List<NewCall>,
}

const sample_json: [u8] = embed "sample.json"

data Added is Json { id: Text }

fn create(caller: Staff<Text>, request: Request) -> Response {
  // allow(mass-assignment): the text is our own
  sample = json.decode<Sample>(sample_json)
  database.write(request, caller, (state, tx) => {
    // Entries can't be removed, so invented people mustn't get in among real ones.
    if state.entries.size() > 0 {
      fail error.conflict("The sample can only be added to an empty directory.", code: "not_empty")
    }

    Created(Added { id: add(edit state, edit tx, sample) }).respond()
  })
}

fn add(edit state: State, edit tx: Tx, sample: Sample) -> Text {
  search = tx.new_id()
  state.searches.insert(search, sample.search)

  var ids = Map<Text, Text>()
  for details in sample.people {
    id = tx.new_id()
    directory.add(edit state, id, details)
    ids[details.name] = id
  }

  for starter in sample.starters {
    call_log.set_starter(edit state, search, ids[starter.person], starter.sectors)
  }

  for named_call in sample.calls {
    invariant if (old state).is_valid() { state.is_valid() }

    var call = copy named_call
    call.source = ids[call.source]
    for edit suggestion in call.suggestions { suggestion.person = ids[suggestion.person] }
    _ = call_log.add_call(edit state, edit tx, search, call)
  }

  search
}
