// The candidate list: those who were said to have some of the experience that's wanted.
import ./fieldwork { Fieldwork }
import ./places { Places }
import ./referrals { Referral }

pub data Candidate {
  person: Text,
  recommended_by: Set<Text>,
  chains: Int,
  sectors: Places,
  experience: Places,
}

// The best fit comes first, then whoever was heard from the most chains, and then the most
// recommended. Ties go by who was named first.
pub fn ranked(work: Fieldwork) -> List<Candidate> {
  claim every candidate in result { work.contactable.has(candidate.person) }

  // They're a set, so each source counts once.
  claim every candidate in result {
    every source: Text {
      candidate.recommended_by.has(source)
        == referrals.recommended(work.calls, source, candidate.person)
    }
  }

  var found = List<Candidate>()
  for person, theirs in referrals.by_person(referrals.of(work)) {
    if not work.contactable.has(person) { continue }
    candidate = describe(person, theirs)
    if candidate.experience.count() > 0 { found.push(candidate) }
  }

  found.sorted_by(
    candidate => (-candidate.experience.count(), -candidate.chains, -candidate.recommended_by.size)
  )
}

fn describe(person: Str, theirs: [Referral]) -> Candidate {
  claim result.person == person
  claim every source: Text {
    result.recommended_by.has(source) == theirs.any(referral => referral.source == source)
  }

  var sectors = Places(), experience = Places()
  for referral in theirs {
    sectors.add(referral.sector)
    experience.add_all(referral.experience)
  }

  recommended_by = referrals.sources(theirs)
  Candidate { person, recommended_by, chains: referrals.count_chains(theirs), sectors, experience }
}
