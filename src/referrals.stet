// Who recommended whom.
import ./chains
import ./counting
import ./fieldwork { Call, Fieldwork }
import ./places { Place, Places }

// One time that a source named someone else. There may be many for the same two people. `chain` is
// the source's, in this sector.
pub data Referral { source: Text, chain: Text, person: Text, sector: Place, experience: Places }

// Each person who was called or named, once. The claims count people by going through this list.
pub spec fn everyone(calls: [Call]) -> [Text] {
  opaque

  claim result.all_distinct(person => person)
  claim every call in calls {
    result.has(call.source) and every named in call.suggestions { result.has(named.person) }
  }

  all = calls.flat_map(call => [call.source] + call.suggestions.map(named => named.person))
  SpecSet.of(all).keys()
}

// How many different people recommended this one.
pub spec fn recommendations(calls: [Call], person: Str) -> Int {
  everyone(calls).count(source => recommended(calls, source, person))
}

// Whether `source` named someone else, `person`, in any call and in a sector that's still wanted.
pub spec fn recommended(calls: [Call], source: Str, person: Str) -> Bool {
  any call in calls { recommended_in(call, source, person) }
}

spec fn recommended_in(call: Call, source: Str, person: Str) -> Bool {
  source != person
    and call.source == source
    and any named in call.suggestions { named.person == person and named.sector is not none }
}

pub spec fn has_pair(referrals: [Referral], source: Str, person: Str) -> Bool {
  any referral in referrals { referral.source == source and referral.person == person }
}

// The same, in one sector.
pub spec fn named_in(calls: [Call], sector: Int, source: Str, person: Str) -> Bool {
  any call in calls { names_in(call, sector, source, person) }
}

spec fn names_in(call: Call, sector: Int, source: Str, person: Str) -> Bool {
  source != person and call.source == source and any named in call.suggestions {
    named.person == person and named.sector is some(place) and place == sector
  }
}

pub spec fn has_pair_in(referrals: [Referral], sector: Int, source: Str, person: Str) -> Bool {
  any referral in referrals {
    referral.sector == sector and referral.source == source and referral.person == person
  }
}

// Whether someone else named this person, in a current sector, as having some wanted experience.
pub spec fn is_credited(calls: [Call], person: Str) -> Bool {
  any call in calls { credits(call, person) }
}

spec fn credits(call: Call, person: Str) -> Bool {
  call.source != person and any named in call.suggestions {
    named.person == person and named.sector is not none and not named.experience.is_empty()
  }
}

spec fn has_credit(referrals: [Referral], person: Str) -> Bool {
  any referral in referrals {
    referral.person == person and not referral.experience.is_empty()
  }
}

// Whether `source` said that someone else, `person`, has this kind of experience, in a current
// sector.
pub spec fn vouched(calls: [Call], source: Str, person: Str, kind: Place) -> Bool {
  any call in calls { vouches_in(call, source, person, kind) }
}

spec fn vouches_in(call: Call, source: Str, person: Str, kind: Place) -> Bool {
  source != person and call.source == source and any named in call.suggestions {
    named.person == person and named.sector is not none and named.experience.has(kind)
  }
}

pub spec fn has_vouch(referrals: [Referral], source: Str, person: Str, kind: Place) -> Bool {
  any referral in referrals {
    referral.source == source and referral.person == person and referral.experience.has(kind)
  }
}

// Leaves out people who name themselves, as a merge can reveal, and sectors that were dropped.
pub fn of(work: Fieldwork) -> List<Referral> {
  claim every source: Text, person: Text {
    has_pair(result, source, person) == recommended(work.calls, source, person)
  }

  claim every sector: Place, source: Text, person: Text {
    has_pair_in(result, sector, source, person) == named_in(work.calls, sector, source, person)
  }

  claim every person: Text {
    has_credit(result, person) == is_credited(work.calls, person)
  }

  claim every source: Text, person: Text, kind: Place {
    has_vouch(result, source, person, kind) == vouched(work.calls, source, person, kind)
  }

  claim every referral in result {
    referral.chain == chains.traced_in(work.calls, referral.sector, referral.source)
  }

  traced = chains.by_sector(work)
  var found = List<Referral>()
  for call in work.calls { found.append(in_call(call, traced)) }
  found
}

fn in_call(call: Call, traced: chains.BySector) -> List<Referral> {
  claim every source: Text, person: Text {
    has_pair(result, source, person) == recommended_in(call, source, person)
  }

  claim every sector: Place, source: Text, person: Text {
    has_pair_in(result, sector, source, person) == names_in(call, sector, source, person)
  }

  claim every source: Text, person: Text, kind: Place {
    has_vouch(result, source, person, kind) == vouches_in(call, source, person, kind)
  }

  claim every person: Text { has_credit(result, person) == credits(call, person) }
  claim every referral in result {
    referral.source == call.source and referral.chain == traced.chain(referral.sector, call.source)
  }

  call.suggestions.filter_map(named => {
    if named.person == call.source { return none }
    sector = try named.sector
    Referral {
      source: call.source,
      chain: traced.chain(sector, call.source),
      person: named.person,
      sector,
      experience: named.experience,
    }
  })
}

// Whether `heard` is just what the calls said about a sector, with each source's true chain.
pub spec fn is_all_heard_in(heard: [Referral], calls: [Call], sector: Place) -> Bool {
  (every referral in heard {
    referral.chain == chains.traced_in(calls, sector, referral.source)
  })
    and every source: Text, person: Text {
      has_pair(heard, source, person) == named_in(calls, sector, source, person)
    }
}

pub fn in_sector(referrals: [Referral], sector: Place) -> List<Referral> {
  claim every referral in result { referrals.has(referral) and referral.sector == sector }
  claim every source: Text, person: Text {
    has_pair(result, source, person) == has_pair_in(referrals, sector, source, person)
  }

  referrals.filter(referral => referral.sector == sector)
}

// Returns each person who was named, in the order that they were first heard, with their referrals.
pub fn by_person(referrals: [Referral]) -> Map<Text, List<Referral>> {
  claim every person, theirs in result {
    every source: Text {
      theirs.any(referral => referral.source == source) == has_pair(referrals, source, person)
    }
  }

  claim every person, theirs in result {
    every source: Text, kind: Place {
      theirs.any(referral => referral.source == source and referral.experience.has(kind))
        == has_vouch(referrals, source, person, kind)
    }
  }

  claim every person: Text {
    result.has(person) == referrals.any(referral => referral.person == person)
  }

  claim every person, theirs in result {
    theirs == referrals.filter(referral => referral.person == person)
  }

  referrals.group_by(referral => referral.person)
}

pub fn sources(referrals: [Referral]) -> Set<Text> {
  claim every source: Text {
    result.has(source) == referrals.any(referral => referral.source == source)
  }

  Set.of(referrals.map(referral => referral.source))
}

pub proof fn each_counts_once(sources: [Text], calls: [Call], person: Str) {
  require sources.all_distinct(source => source)
  require every source: Text { sources.has(source) == recommended(calls, source, person) }
  claim sources.size == recommendations(calls, person)

  counting.same_people(sources, everyone(calls), source => recommended(calls, source, person))
}

pub spec fn has_two_chains(referrals: [Referral]) -> Bool {
  any one in referrals {
    any other in referrals { one.chain != other.chain }
  }
}

pub fn count_chains(referrals: [Referral]) -> Size {
  claim (result == 0) == referrals.is_empty()
  claim (result >= 2) == has_two_chains(referrals)

  Set.of(referrals.map(referral => referral.chain)).size
}
