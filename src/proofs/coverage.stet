// Shows that what `tally` counts, in its Sets and Maps, is what `Tally.is_right` counts in the
// calls, and that two of a sector's chains can't have come from one source.
part of coverage

proof fn sources_add_up(sources: Set<Text>, heard: [Referral], calls: [Call], sector: Place) {
  require referrals.is_all_heard_in(heard, calls, sector)
  require every source: Text {
    sources.has(source) == heard.any(one => one.source == source)
  }

  claim sources.size == everyone(calls).count(source => gave_names(calls, sector, source))

  prove every one in heard { named_in(calls, sector, one.source, one.person) }

  counting.size_of_set(sources, everyone(calls), source => gave_names(calls, sector, source))
}

proof fn times_add_up(sources: Set<Text>, calls: [Call], sector: Place, person: Str) {
  require every source: Text {
    sources.has(source) == named_in(calls, sector, source, person)
  }

  claim sources.size == times_heard(calls, sector, person)

  counting.size_of_set(sources, everyone(calls), source => named_in(calls, sector, source, person))
}

proof fn chains_cross(
  theirs: [Referral],
  heard: [Referral],
  calls: [Call],
  sector: Place,
  person: Str,
) {
  require referrals.is_all_heard_in(heard, calls, sector)
  require every one in theirs { heard.has(one) and one.person == person }
  require every one in heard { one.person != person or theirs.has(one) }
  claim referrals.has_two_chains(theirs) == is_heard_across_chains(calls, sector, person)

  prove every one in theirs { named_in(calls, sector, one.source, person) }
}

proof fn names_add_up(
  names: [Text],
  times: [Size],
  chain_counts: [Size],
  heard: [Referral],
  calls: [Call],
  sector: Place,
) {
  require referrals.is_all_heard_in(heard, calls, sector)
  require names.all_distinct(person => person)
  require every person: Text { names.has(person) == heard.any(one => one.person == person) }
  require times.size == names.size and chain_counts.size == names.size
  require every at, person in names { times[at] == times_heard(calls, sector, person) }
  require every at, person in names {
    (chain_counts[at] >= 2) == is_heard_across_chains(calls, sector, person)
  }

  claim names.size == everyone(calls).count(person => times_heard(calls, sector, person) > 0)
  claim times.count(count => count == 1)
    == everyone(calls).count(person => times_heard(calls, sector, person) == 1)
  claim times.count(count => count == 2)
    == everyone(calls).count(person => times_heard(calls, sector, person) == 2)
  claim chain_counts.count(count => count >= 2)
    == everyone(calls).count(person => is_heard_across_chains(calls, sector, person))

  people = everyone(calls)
  prove every one in heard { named_in(calls, sector, one.source, one.person) }
  prove every person in names {
    people.has(person) and times_heard(calls, sector, person) > 0
  }

  // Anyone who is missing from `names` was named by nobody, so leaving them out changes no count.
  prove every person in people {
    names.has(person) or every source in people { not named_in(calls, sector, source, person) }
  }

  counting.same_people(names, people, person => times_heard(calls, sector, person) > 0)
  counting.same_people(names, people, person => times_heard(calls, sector, person) == 1)
  counting.same_people(names, people, person => times_heard(calls, sector, person) == 2)
  counting.same_people(names, people, person => is_heard_across_chains(calls, sector, person))

  // Each of the code's lists goes in step with the names.
  counting.in_step(
    times,
    count => count == 1,
    names,
    person => times_heard(calls, sector, person) == 1,
  )

  // The same goes for the names that were heard twice.
  counting.in_step(
    times,
    count => count == 2,
    names,
    person => times_heard(calls, sector, person) == 2,
  )

  // And for those that were heard from two chains or more.
  counting.in_step(
    chain_counts,
    count => count >= 2,
    names,
    person => is_heard_across_chains(calls, sector, person),
  )
}

proof fn two_chains_are_independent(heard: [Referral], calls: [Call], sector: Place) {
  require referrals.is_all_heard_in(heard, calls, sector)
  claim if referrals.has_two_chains(heard) { not has_one_chain(calls, sector) }
  claim every first: Text {
    if referrals.has_two_chains(heard) {
      not chains.all_lead_back_to(calls, :whole_search, first)
        and not chains.all_lead_back_to(calls, :sector(sector), first)
    }
  }

  prove every one in heard { has_a_namers_chain(one.chain, calls, sector) } by {
    chain_is_a_namers(calls, sector, one.source, one.person)
  }

  prove every first: Text {
    if chains.all_lead_back_to(calls, :whole_search, first)
        or chains.all_lead_back_to(calls, :sector(sector), first) {
      every one in heard { one.chain == chains.traced(calls, :whole_search, first) }
    }
  } by {
    prove every one in heard { one.chain == chains.traced(calls, :whole_search, first) } by {
      one_source_one_chain(calls, sector, first, one.source, one.person)
    }
  }
}

spec fn has_a_namers_chain(chain: Str, calls: [Call], sector: Place) -> Bool {
  any source: Text, person: Text {
    named_in(calls, sector, source, person) and chains.traced(calls, :whole_search, source) == chain
  }
}

// A source's chain in a sector is the whole search's chain of someone who gave names there.
proof fn chain_is_a_namers(calls: [Call], sector: Place, source: Str, person: Str) {
  require named_in(calls, sector, source, person)
  claim has_a_namers_chain(chains.traced_in(calls, sector, source), calls, sector)

  first = chains.traced(calls, :sector(sector), source)
  prove any call in calls {
    any named in call.suggestions { named_in(calls, sector, first, named.person) }
  }
}

proof fn one_source_one_chain(calls: [Call], sector: Place, first: Str, source: Str, person: Str) {
  require named_in(calls, sector, source, person)
  require chains.all_lead_back_to(calls, :whole_search, first)
    or chains.all_lead_back_to(calls, :sector(sector), first)
  claim chains.traced_in(calls, sector, source) == chains.traced(calls, :whole_search, first)

  if chains.all_lead_back_to(calls, :sector(sector), first) {
    chains.all_trace_to(calls, :sector(sector), first, source)
  } else {
    // Whoever began their chain in the sector gave a name, and so leads back to `first`.
    chains.all_trace_to(calls, :whole_search, first, chains.traced(calls, :sector(sector), source))
  }
}
