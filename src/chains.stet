// Referral chains. A chain is a starting source and everyone whom the search reached through them,
// and it goes by that source's id.
import ./fieldwork { Call }

// Returns the chain of everyone who has named someone, or has been named. A person joins the chain
// of whoever names them first, unless they have already begun their own by giving names.
//
// Chains don't fuse when they meet. In a field that's well explored everyone names everyone, and
// that would leave it with a single chain.
pub fn of(calls: [Call]) -> Map<Text, Text> {
  var chains = Map<Text, Text>()
  for call in calls {
    if call.suggestions.is_empty() { continue }
    chain: Text = chains.get(call.source) else call.source
    chains[call.source] = chain
    for named in call.suggestions {
      if not chains.has(named.person) { chains[named.person] = chain }
    }
  }

  chains
}
