// Turns a search's stored rows into the plain values that the reports work on. This is where
// merges and declines take effect.
import error
import ./directory { has_declined, person_of }
import ./fieldwork { Call, Fieldwork, Starter, Suggestion }
import ./places { Places }
import ./state { LoggedCall, State }

pub fn load(state: State, id: Str) -> Fieldwork {
  claim if succeeds {
    every person in result.contactable { not has_declined(state, person) }
  }

  search = error.found(state.searches.get(id))
  sectors: List<Text> = search.sectors
  experience: List<Text> = search.experience
  starters = state.starters.all().under(id).to_list().map((((_, entry), known)) => {
    Starter { person: person_of(state, entry), sectors: Places.of(known, sectors) }
  })

  var calls = List<Call>(), people = Set.of(starters.map(starter => starter.person))
  for row in state.calls.all().under(id) {
    call = load_call(state, row.value(), sectors, experience)
    for named in call.suggestions { people.add(named.person) }
    calls.push(call)
  }

  contactable = people.filter(person => directory.may_contact(state, person))
  Fieldwork { sectors, experience, starters, calls, contactable }
}

fn load_call(state: State, call: LoggedCall, sectors: [Text], experience: [Text]) -> Call {
  claim is_kept_as(state, call.source, result.source)
  claim result.suggestions.size == call.suggestions.size
  claim every at, named in call.suggestions {
    is_kept_as(state, named.person, result.suggestions[at].person)
  }

  Call {
    source: person_of(state, call.source),
    sector: places.find(call.sector, sectors),
    outcome: call.outcome,
    suggestions: call.suggestions.map(named => Suggestion {
      person: person_of(state, named.person),
      sector: places.find(named.sector, sectors),
      experience: Places.of(named.experience, experience),
    }),
    at: call.at,
  }
}

spec fn is_kept_as(state: State, entry: Str, person: Str) -> Bool {
  state.entries.row(entry) is some(row) and row.person == person
}
