// Who recommended whom.
import ./fieldwork { Call, Fieldwork }

// One time that a source named someone else. There may be many for the same two people.
pub data Referral { source: Text, person: Text, sector: Text, experience: List<Text> }

// Leaves out people who name themselves, as a merge can reveal, and sectors that were dropped.
pub fn of(work: Fieldwork) -> List<Referral> {
  claim every referral in result { referral.source != referral.person }

  work.calls.flat_map(call => in_call(call)).filter(referral => {
    referral.source != referral.person and work.sectors.has(referral.sector)
  })
}

fn in_call(call: Call) -> List<Referral> {
  call.suggestions.map(named => Referral {
    source: call.source,
    person: named.person,
    sector: named.sector,
    experience: named.experience,
  })
}

// Returns each person who was named, in the order that they were first heard, with their referrals.
pub fn by_person(referrals: [Referral]) -> Map<Text, List<Referral>> {
  referrals.group_by(referral => referral.person)
}

pub fn sources(referrals: [Referral]) -> Set<Text> {
  claim every source: Text {
    result.has(source) == referrals.any(referral => referral.source == source)
  }

  Set.of(referrals.map(referral => referral.source))
}
