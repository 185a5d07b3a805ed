// Referral chains. A chain is a starting source and everyone whom the search reached through them,
// and it goes by that source's id.
import ./fieldwork { Call, Fieldwork, Suggestion }
import ./places { Place }

// Which names are followed. In the whole search, that includes those in a dropped sector.
pub type Scope = whole_search | sector(Place)

// Whether the calls are a single chain: whoever gives a name is `first`, or was named earlier. Any
// number of other people may have been called, if they gave no name but their own.
pub spec fn all_lead_back_to(calls: [Call], scope: Scope, first: Str) -> Bool {
  every at, call in calls {
    if names_anyone(call, scope) {
      call.source == first or was_named(calls[..at], scope, call.source)
    }
  }
}

spec fn is_within(named: Suggestion, scope: Scope) -> Bool {
  match scope {
    :whole_search => true
    :sector(place) => named.sector == place
  }
}

spec fn names(call: Call, scope: Scope, person: Str) -> Bool {
  person != call.source
    and any named in call.suggestions { named.person == person and is_within(named, scope) }
}

spec fn names_anyone(call: Call, scope: Scope) -> Bool {
  any named in call.suggestions { named.person != call.source and is_within(named, scope) }
}

pub spec fn gave_names(calls: [Call], scope: Scope, person: Str) -> Bool {
  any call in calls { call.source == person and names_anyone(call, scope) }
}

spec fn was_named(calls: [Call], scope: Scope, person: Str) -> Bool {
  any call in calls { names(call, scope, person) }
}

spec fn takes_part(call: Call, scope: Scope, person: Str) -> Bool {
  names(call, scope, person) or (call.source == person and names_anyone(call, scope))
}

// README.md's definition. Find the first call in which this person gave a name or was named. If
// they gave one, they began a chain, and otherwise they're in the chain of whoever named them.
pub spec fn traced(calls: [Call], scope: Scope, person: Str) -> Text {
  claim result == person or gave_names(calls, scope, result)

  at = calls.find_where(call => takes_part(call, scope, person)) else return person
  if calls[at].source == person { person } else { traced(calls[..at], scope, calls[at].source) }
}

// A person's chain in a sector. Their namers there lead back to someone who spoke before being
// named there, and that person brings their chain from the whole search.
pub spec fn traced_in(calls: [Call], sector: Place, person: Str) -> Text {
  traced(calls, :whole_search, traced(calls, :sector(sector), person))
}

// Everyone's chain in each of a search's sectors.
pub type BySector { whole_search: Map<Text, Text>, sectors: List<Map<Text, Text>> }

pub fn by_sector(work: Fieldwork) -> BySector {
  claim every sector: Place, person: Text {
    if sector < work.sectors.size {
      result.chain(sector, person) == traced_in(work.calls, sector, person)
    }
  }

  BySector {
    whole_search: of(work.calls, :whole_search),
    sectors: places.all(work.sectors).map(sector => of(work.calls, :sector(sector))),
  }
}

// Someone who isn't in a chain yet would begin their own.
pub fn BySector.chain(self, sector: Place, person: Str) -> Text {
  first: Str = @sectors[sector].get(person) else person
  @whole_search.get(first) else first
}

// Returns the first source of everyone who has named someone else, or has been named. A person
// joins the chain of whoever names them first, unless they have already begun their own by giving
// names.
//
// Chains don't fuse when they meet. In a field that's well explored everyone names everyone, and
// that would leave it with a single chain.
pub fn of(calls: [Call], scope: Scope) -> Map<Text, Text> {
  claim every person: Text {
    (result.get(person) else person) == traced(calls, scope, person)
  }

  claim every first: Text {
    if all_lead_back_to(calls, scope, first) {
      every _, chain in result { chain == first }
    }
  }

  var chains = Map<Text, Text>()
  for at, call in calls {
    invariant every person: Text {
      chains.has(person) == any earlier in calls[..at] { takes_part(earlier, scope, person) }
    }

    invariant every person: Text {
      (chains.get(person) else person) == traced(calls[..at], scope, person)
    }

    proof one_more_call(calls, scope, at)
    if call.suggestions.any(named => scope.has(named) and named.person != call.source) {
      add_call(edit chains, call, scope)
    }
  }

  chains
}

fn Scope.has(self, named: Suggestion) -> Bool {
  self is not :sector(place) or named.sector == place
}

fn add_call(edit chains: Map<Text, Text>, call: Call, scope: Scope) {
  claim every person: Text {
    chains.get(person)
      == if (old chains).has(person) {
        (old chains).get(person)
      } else if person == call.source or names(call, scope, person) {
        some((old chains).get(call.source) else call.source)
      } else {
        none
      }
  }

  chain: Text = chains.get(call.source) else call.source
  chains[call.source] = chain
  for named in call.suggestions {
    if scope.has(named) and not chains.has(named.person) { chains[named.person] = chain }
  }
}

proof fn one_more_call(calls: [Call], scope: Scope, at: Int) {
  require 0 <= at < calls.size
  claim every person: Text {
    is_new = every earlier in calls[..at] { not takes_part(earlier, scope, person) }
    traced(calls[..at + 1], scope, person) == traced(
      calls[..at],
      scope,
      if is_new and names(calls[at], scope, person) { calls[at].source } else { person },
    )
  }
}

pub proof fn all_trace_to(calls: [Call], scope: Scope, first: Str, person: Str) {
  require all_lead_back_to(calls, scope, first)
  require any call in calls { takes_part(call, scope, person) }
  claim traced(calls, scope, person) == first

  at = calls.find_where(call => takes_part(call, scope, person)) else return
  source = calls[at].source
  if source != person and any call in calls[..at] { takes_part(call, scope, source) } {
    all_trace_to(calls[..at], scope, first, source)
  }
}
