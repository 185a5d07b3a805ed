// Who recommended whom.
import ./chains
import ./fieldwork { Call, Fieldwork }
import ./places { Place, Places }

// One time that a source named someone else. There may be many for the same two people. `chain` is
// the source's.
pub data Referral { source: Text, chain: Text, person: Text, sector: Place, experience: Places }

// Leaves out people who name themselves, as a merge can reveal, and sectors that were dropped.
pub fn of(work: Fieldwork) -> List<Referral> {
  claim every referral in result { referral.source != referral.person }

  chain_of = chains.of(work.calls)
  var found = List<Referral>()
  for call in work.calls {
    source = call.source
    for named in call.suggestions {
      sector = named.sector else continue
      if named.person == source { continue }
      chain = chain_of.get(source) else panic("whoever names someone has a chain")
      found.push(Referral {
        source,
        chain,
        person: named.person,
        sector,
        experience: named.experience,
      })
    }
  }

  found
}

// Returns each person who was named, in the order that they were first heard, with their referrals.
pub fn by_person(referrals: [Referral]) -> Map<Text, List<Referral>> {
  referrals.group_by(referral => referral.person)
}

pub fn sources(referrals: [Referral]) -> Set<Text> {
  claim every source: Text {
    result.has(source) == referrals.any(referral => referral.source == source)
  }

  Set.of(referrals.map(referral => referral.source))
}

pub fn count_chains(referrals: [Referral]) -> Size {
  Set.of(referrals.map(referral => referral.chain)).size
}
