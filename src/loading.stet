// Turns a search's stored rows into the plain values that the reports work on. This is where
// merges, declines and bars take effect.
import error
import ./bars { Bars, has_bar, is_barred }
import ./directory { has_declined, person_of }
import ./fieldwork { Call, Fieldwork, Obstacle, Starter, Suggestion }
import ./lookalikes { is_lookalike, resembles }
import ./places { Place, Places }
import ./state { LoggedCall, State }

pub fn load(state: State, id: Str, now: Moment) -> Fieldwork {
  claim if succeeds {
    every person in result.contactable {
      not has_declined(state, person) and not is_lookalike(state, person)
    }
  }

  claim if succeeds {
    every person in result.contactable {
      not has_bar(state, id, now, person, :no_contact)
        and result.obstacles.has(person) == is_barred(state, id, now, person)
    }
  }

  // Nobody is kept out without cause.
  claim if succeeds {
    every person, obstacle in result.obstacles {
      match obstacle {
        :declined => has_declined(state, person)
        :lookalike(other) => resembles(state, person, other) and not has_declined(state, person)
        :barred(level) => has_bar(state, id, now, person, level)
          and not has_declined(state, person)
          and not is_lookalike(state, person)
      }
    }
  }

  claim if succeeds {
    state.searches.row(id) is some(search)
      and result.sectors == search.sectors
      and result.experience == search.experience
  }

  // It has each of the search's calls, in order, and no others.
  claim if succeeds {
    keys = state.calls.all().under(id).keys()
    result.calls.size == keys.size and every at, key in keys {
      state.calls.row(key) is some(call)
        and is_read_as(state, call, result.calls[at], result.sectors, result.experience)
    }
  }

  search = error.found(state.searches.get(id))
  sectors: List<Text> = search.sectors
  experience: List<Text> = search.experience
  starters = state.starters.all().under(id).to_list().map((((_, entry), known)) => {
    Starter { person: person_of(state, entry), sectors: Places.of(known, sectors) }
  })

  calls = state.calls.all().under(id).keys().map(key => {
    load_call(state, state.calls.get(key) else panic("its key was just found"), sectors, experience)
  })

  var people = Set.of(starters.map(starter => starter.person))
  for call in calls {
    for named in call.suggestions { people.add(named.person) }
  }

  in_force = bars.in_force(state, id, now)
  people.extend(in_force.ruled_people())
  obstacles = find_obstacles(state, in_force, people)
  contactable = people.filter(person => obstacles.get(person) is none | some(:barred(:source_only)))
  Fieldwork { sectors, experience, starters, calls, contactable, obstacles, bars: in_force }
}

fn find_obstacles(state: State, in_force: Bars, people: Set<Text>) -> Map<Text, Obstacle> {
  claim every person, _ in result { people.has(person) }
  claim every person in people { explains(result.get(person), state, in_force, person) }

  var found = Map<Text, Obstacle>()
  for person in people {
    invariant every done, _ in found { people.has(done) and not _rest.has(done) }
    invariant every done in people {
      if not _rest.has(done) { explains(found.get(done), state, in_force, done) }
    }

    if obstacle_for(state, in_force, person) is some(obstacle) { found[person] = obstacle }
  }

  found
}

// This is the one place that decides why someone isn't offered.
fn obstacle_for(state: State, in_force: Bars, person: Str) -> Obstacle? {
  claim explains(result, state, in_force, person)

  if directory.entry(state, person).has_declined { return :declined }
  if lookalikes.declined_lookalike(state, person) is some(other) { return :lookalike(other) }
  :barred(try in_force.level_of(state, person))
}

// Whether this is the first obstacle that the person has, or is none because they have none.
spec fn explains(obstacle: Obstacle?, state: State, in_force: Bars, person: Str) -> Bool {
  is_willing = not has_declined(state, person) and not is_lookalike(state, person)
  may_ring = is_willing and not in_force.has(state, person, :no_contact)
  match obstacle {
    some(:declined) => has_declined(state, person)
    some(:lookalike(other)) => resembles(state, person, other) and not has_declined(state, person)
    some(:barred(:no_contact)) => is_willing and in_force.has(state, person, :no_contact)
    some(:barred(:source_only)) => may_ring and in_force.has(state, person, :source_only)
    none => may_ring and not in_force.has(state, person, :source_only)
  }
}

fn load_call(state: State, call: LoggedCall, sectors: [Text], experience: [Text]) -> Call {
  claim is_read_as(state, call, result, sectors, experience)

  Call {
    source: person_of(state, call.source),
    sector: places.find(call.sector, sectors),
    outcome: call.outcome,
    suggestions: call.suggestions.map(named => Suggestion {
      person: person_of(state, named.person),
      sector: places.find(named.sector, sectors),
      experience: Places.of(named.experience, experience),
    }),
    at: call.at,
  }
}

// The same call, with the kept entry in place of each merged one, each sector's place, and no
// experience that wasn't given.
spec fn is_read_as(
  state: State,
  stored: LoggedCall,
  call: Call,
  sectors: [Text],
  experience: [Text],
) -> Bool {
  is_kept_as(state, stored.source, call.source)
    and call.suggestions.size == stored.suggestions.size
    and every at, named in stored.suggestions {
      is_kept_as(state, named.person, call.suggestions[at].person)
        and is_place_of(call.suggestions[at].sector, named.sector, sectors)
        and are_among(call.suggestions[at].experience, named.experience, experience)
    }
}

spec fn are_among(found: Places, names: [Text], list: [Text]) -> Bool {
  every place: Place {
    if found.has(place) { list.get(place) is some(name) and names.has(name) }
  }
}

spec fn is_place_of(place: Place?, name: Str, list: [Text]) -> Bool {
  if place is some(at) { list.get(at) == name } else { list.all(other => other != name) }
}

spec fn is_kept_as(state: State, entry: Str, person: Str) -> Bool {
  state.entries.row(entry) is some(row) and row.person == person
}
