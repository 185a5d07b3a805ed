// The candidate list: those who were said to have some of the experience that's wanted.
import ./fieldwork { Fieldwork }
import ./referrals { Referral }

pub data Candidate {
  person: Text,
  recommendations: Int,
  chains: Int,
  sectors: List<Text>,
  experience: List<Text>,
}

// The best fit comes first, then whoever was heard from the most chains, and then the most
// recommended. Ties go by who was named first.
pub fn ranked(work: Fieldwork) -> List<Candidate> {
  claim every candidate in result { work.contactable.has(candidate.person) }

  var found = List<Candidate>()
  for person, theirs in referrals.by_person(referrals.of(work)) {
    if not work.contactable.has(person) { continue }
    candidate = describe(work, person, theirs)
    if not candidate.experience.is_empty() { found.push(candidate) }
  }

  found.sorted_by(
    candidate => (-candidate.experience.size, -candidate.chains, -candidate.recommendations)
  )
}

fn describe(work: Fieldwork, person: Str, theirs: [Referral]) -> Candidate {
  Candidate {
    person,
    recommendations: referrals.sources(theirs).size,
    chains: referrals.count_chains(theirs),
    sectors: work.sectors.filter(sector => theirs.any(referral => referral.sector == sector)),
    experience: work.experience.filter(
      kind => theirs.any(referral => referral.experience.has(kind))
    ),
  }
}
