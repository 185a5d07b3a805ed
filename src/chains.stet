// Referral chains. A chain is a starting source and everyone whom the search reached through them,
// and it goes by that source's id.
import ./fieldwork { Call }

// Whether the calls are a single chain: whoever gives a name is `first`, or was named earlier. Any
// number of other people may have been called, if they gave no name but their own.
pub spec fn all_lead_back_to(calls: [Call], first: Str) -> Bool {
  every at, call in calls {
    if names_anyone(call) { call.source == first or was_named(calls[..at], call.source) }
  }
}

spec fn names(call: Call, person: Str) -> Bool {
  person != call.source and any named in call.suggestions { named.person == person }
}

spec fn names_anyone(call: Call) -> Bool {
  any named in call.suggestions { named.person != call.source }
}

spec fn was_named(calls: [Call], person: Str) -> Bool {
  any call in calls { names(call, person) }
}

// Returns the chain of everyone who has named someone else, or has been named. A person joins the
// chain of whoever names them first, unless they have already begun their own by giving names.
//
// Chains don't fuse when they meet. In a field that's well explored everyone names everyone, and
// that would leave it with a single chain.
pub fn of(calls: [Call]) -> Map<Text, Text> {
  claim every first: Text {
    if all_lead_back_to(calls, first) {
      every _, chain in result { chain == first }
    }
  }

  var chains = Map<Text, Text>()
  for at, call in calls {
    invariant every person: Text {
      if was_named(calls[..at], person) { chains.has(person) }
    }

    if not call.gave_a_name() { continue }
    chain: Text = chains.get(call.source) else call.source
    chains[call.source] = chain
    for done, named in call.suggestions {
      invariant every earlier in call.suggestions[..done] { chains.has(earlier.person) }

      if not chains.has(named.person) { chains[named.person] = chain }
    }
  }

  chains
}
