// The candidate list: those who were said to have some of the experience that's wanted.
import ./chains
import ./fieldwork { Call, Fieldwork }
import ./places { Place, Places }
import ./referrals { Referral }

const max_referees = 3

// `recommended_by` has the experience that each source vouched for, in the order that they first
// named this person. `chains` counts those of the whole search, since a candidate may be named in
// several sectors.
pub data Candidate {
  person: Text,
  recommended_by: Map<Text, Places>,
  chains: Int,
  sectors: Places,
  experience: Places,
}

// Whether it has just the sources who recommended this person, each with just what they vouched
// for.
pub spec fn Candidate.has_true_sources(self, calls: [Call]) -> Bool {
  (every source: Text {
    @recommended_by.has(source) == referrals.recommended(calls, source, @person)
  })
    and every source, said in @recommended_by {
      every kind: Place {
        said.has(kind) == referrals.vouched(calls, source, @person, kind)
      }
    }
}

// The best fit comes first, then whoever was heard from the most chains, and then the most
// recommended. Ties go by who was named first.
pub fn ranked(work: Fieldwork) -> List<Candidate> {
  claim every candidate in result { work.may_recruit(candidate.person) }

  claim result.all_distinct(candidate => candidate.person)

  // Nobody who was said to have some of the experience is left out, unless they're barred.
  claim every person in work.contactable {
    if work.may_recruit(person) and referrals.is_credited(work.calls, person) {
      result.any(candidate => candidate.person == person)
    }
  }

  // They're a map's keys, so each source counts once.
  claim every candidate in result { candidate.has_true_sources(work.calls) }

  var found = List<Candidate>()
  named = referrals.by_person(referrals.of(work))
  chain_of = chains.of(work.calls, :whole_search)
  for person, theirs in named {
    // Nobody is listed twice, since nobody who has been found is still to come.
    invariant found.all_distinct(candidate => candidate.person)
    invariant every candidate in found { not _rest.has(candidate.person) }
    invariant every other, others in named {
      if not _rest.has(other)
          and work.may_recruit(other)
          and others.any(one => not one.experience.is_empty()) {
        found.any(candidate => candidate.person == other)
      }
    }

    if not work.may_recruit(person) { continue }
    candidate = describe(person, theirs, chain_of)
    prove candidate.has_true_sources(work.calls)
    if not candidate.experience.is_empty() { found.push(candidate) }
  }

  found.sorted_by(
    candidate => (-candidate.experience.count(), -candidate.chains, -candidate.recommended_by.size)
  )
}

fn describe(person: Str, theirs: [Referral], chain_of: Map<Text, Text>) -> Candidate {
  claim result.person == person
  claim result.experience.is_empty() == theirs.all(referral => referral.experience.is_empty())
  claim every source: Text {
    result.recommended_by.has(source) == theirs.any(referral => referral.source == source)
  }

  claim every source, said in result.recommended_by {
    every kind: Place {
      said.has(kind) == theirs.any(one => one.source == source and one.experience.has(kind))
    }
  }

  var recommended_by = Map<Text, Places>(), sectors = Places(), experience = Places()
  for referral in theirs {
    recommended_by.get_or_insert(referral.source, Places()).add_all(referral.experience)
    sectors.add(referral.sector)
    experience.add_all(referral.experience)
  }

  heard_from = Set.of(recommended_by.map((source, _) => {
    chain_of.get(source) else panic("whoever names someone has a chain")
  }))

  Candidate { person, recommended_by, chains: heard_from.size, sectors, experience }
}

pub data Referee { source: Text, experience: Places }

// Whom to ring for a reference. Whoever vouched for the most comes first, and ties go by who named
// the candidate first. Those who mustn't be contacted are passed over, though their word counts.
pub fn Candidate.referees(self, work: Fieldwork) -> List<Referee> {
  claim result.size <= 3 and result.all_distinct(referee => referee.source)
  claim every referee in result {
    work.contactable.has(referee.source)
      and @recommended_by.get(referee.source) == referee.experience
  }

  // Someone who may be contacted is only left out for three who vouched for at least as much.
  claim every source, said in @recommended_by {
    if work.contactable.has(source) and result.all(referee => referee.source != source) {
      result.size == 3 and result.all(referee => referee.experience.count() >= said.count())
    }
  }

  @recommended_by
    .map((source, experience) => Referee { source, experience })
    .filter(referee => work.contactable.has(referee.source))
    .sorted_by(referee => -referee.experience.count())
    .first_items(max_referees)
}
