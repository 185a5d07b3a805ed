// The candidate list: those who were said to have some of the experience that's wanted.
import ./chains
import ./fieldwork { Fieldwork }
import ./places { Places }
import ./referrals { Referral }

// `chains` counts those of the whole search, since a candidate may be named in several sectors.
pub data Candidate {
  person: Text,
  recommended_by: Set<Text>,
  chains: Int,
  sectors: Places,
  experience: Places,
}

// The best fit comes first, then whoever was heard from the most chains, and then the most
// recommended. Ties go by who was named first.
pub fn ranked(work: Fieldwork) -> List<Candidate> {
  claim every candidate in result { work.may_recruit(candidate.person) }

  claim result.all_distinct(candidate => candidate.person)

  // Nobody who was said to have some of the experience is left out, unless they're barred.
  claim every person in work.contactable {
    if work.may_recruit(person) and referrals.is_credited(work.calls, person) {
      result.any(candidate => candidate.person == person)
    }
  }

  // They're a set, so each source counts once.
  claim every candidate in result {
    every source: Text {
      candidate.recommended_by.has(source)
        == referrals.recommended(work.calls, source, candidate.person)
    }
  }

  var found = List<Candidate>()
  named = referrals.by_person(referrals.of(work))
  chain_of = chains.of(work.calls, :whole_search)
  for person, theirs in named {
    invariant found.all_distinct(candidate => candidate.person)
    invariant every candidate in found { not _rest.has(candidate.person) }
    invariant every other, others in named {
      if not _rest.has(other)
          and work.may_recruit(other)
          and others.any(one => not one.experience.is_empty()) {
        found.any(candidate => candidate.person == other)
      }
    }

    if not work.may_recruit(person) { continue }
    candidate = describe(person, theirs, chain_of)
    if not candidate.experience.is_empty() { found.push(candidate) }
  }

  found.sorted_by(
    candidate => (-candidate.experience.count(), -candidate.chains, -candidate.recommended_by.size)
  )
}

fn describe(person: Str, theirs: [Referral], chain_of: Map<Text, Text>) -> Candidate {
  claim result.person == person
  claim result.experience.is_empty() == theirs.all(referral => referral.experience.is_empty())
  claim every source: Text {
    result.recommended_by.has(source) == theirs.any(referral => referral.source == source)
  }

  var sectors = Places(), experience = Places()
  for referral in theirs {
    sectors.add(referral.sector)
    experience.add_all(referral.experience)
  }

  recommended_by = referrals.sources(theirs)
  heard_from = Set.of(recommended_by.map(source => {
    chain_of.get(source) else panic("whoever names someone has a chain")
  }))

  Candidate { person, recommended_by, chains: heard_from.size, sectors, experience }
}
