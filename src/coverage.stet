// How much of a sector has been explored, judging by how often the same names come up.
part proofs/coverage

import json { Json }
import ./chains
import ./counting
import ./fieldwork { Call, Fieldwork }
import ./places { Place }
import ./referrals { everyone, named_in, Referral }

// These figures are in README.md.
pub const enough_sources = 5
const enough_names = 5
const enough_percent = 80

// What was heard in one sector. A name is heard once for each source who gave it.
pub data Tally {
  sources: Size = 0,
  chains: Size = 0,
  names: Size = 0,
  heard_once: Size = 0,
  heard_twice: Size = 0,
  heard_across_chains: Size = 0,
}

pub data Estimate { unheard_names: Int, percent_heard: Int }

pub type Shortfall = few_sources | few_names | many_unheard | single_chain | little_overlap
pub type Status = unexplored | partly_covered | well_covered

pub data Coverage is Json {
  sector: Text,
  status: Status,
  shortfalls: List<Shortfall>,
  tally: Tally,
  estimate: Estimate?,
}

// Whether everyone who gave a name in this sector traces back to the same person.
spec fn has_one_chain(calls: [Call], sector: Int) -> Bool {
  any first: Text {
    every source: Text, person: Text {
      if named_in(calls, sector, source, person) {
        chains.traced(calls, :whole_search, source) == first
      }
    }
  }
}

// How many different people named this one in a sector.
spec fn times_heard(calls: [Call], sector: Int, person: Str) -> Int {
  everyone(calls).count(source => named_in(calls, sector, source, person))
}

spec fn gave_names(calls: [Call], sector: Int, source: Str) -> Bool {
  any person in everyone(calls) { named_in(calls, sector, source, person) }
}

spec fn is_heard_across_chains(calls: [Call], sector: Place, person: Str) -> Bool {
  any one in everyone(calls) {
    any other in everyone(calls) {
      named_in(calls, sector, one, person)
        and named_in(calls, sector, other, person)
        and chains.traced_in(calls, sector, one) != chains.traced_in(calls, sector, other)
    }
  }
}

// Each figure is a count of people, so no repeat of a call or of a name can change it.
spec fn Tally.is_right(self, calls: [Call], sector: Place) -> Bool {
  people = everyone(calls)
  @sources == people.count(source => gave_names(calls, sector, source))
    and @names == people.count(person => times_heard(calls, sector, person) > 0)
    and @heard_once == people.count(person => times_heard(calls, sector, person) == 1)
    and @heard_twice == people.count(person => times_heard(calls, sector, person) == 2)
    and @heard_across_chains
      == people.count(person => is_heard_across_chains(calls, sector, person))
}

// README.md's figures, written out again so that a slip in the code's own can't change them. 80%
// have been heard if the estimate of those unheard is at most a quarter of those heard.
spec fn Tally.is_enough(self) -> Bool {
  @sources >= 5
    and @names >= 5
    and @heard_once * (@heard_once - 1) <= (@names / 4) * 2 * (@heard_twice + 1)
    and 2 * @heard_across_chains >= @names
}

// Returns each sector's coverage, in the search's order.
pub fn report(work: Fieldwork) -> List<Coverage> {
  claim result.map(found => found.sector) == work.sectors

  claim every sector, found in result { found.tally.is_right(work.calls, Place(sector)) }
  claim every found in result { (found.status is :well_covered) == found.tally.is_enough() }

  // Calls that all lead back to one person cover nothing, whatever was said in them.
  claim every first: Text {
    if chains.all_lead_back_to(work.calls, :whole_search, first) {
      every found in result { found.status is not :well_covered }
    }
  }

  // Nor is a sector covered if one person led to everyone who gave names in it, whatever chains
  // those people began elsewhere.
  claim every sector: Place, first: Text {
    if sector < result.size and chains.all_lead_back_to(work.calls, :sector(sector), first) {
      result[sector].status is not :well_covered
    }
  }

  // However many chains the search has, a sector isn't covered if its own names all came from one.
  claim every sector, found in result {
    if found.status is :well_covered { not has_one_chain(work.calls, sector) }
  }

  all = referrals.of(work)
  places.all(work.sectors).map(sector => assess(work, sector, referrals.in_sector(all, sector)))
}

fn assess(work: Fieldwork, sector: Place, heard: [Referral]) -> Coverage {
  proved require referrals.is_all_heard_in(heard, work.calls, sector)
  claim result.tally.is_right(work.calls, sector)
  claim (result.status is :well_covered) == result.tally.is_enough()
  claim if result.status is :well_covered { referrals.has_two_chains(heard) }
  claim if result.status is :well_covered { not has_one_chain(work.calls, sector) }
  claim every first: Text {
    if result.status is :well_covered {
      not chains.all_lead_back_to(work.calls, :whole_search, first)
        and not chains.all_lead_back_to(work.calls, :sector(sector), first)
    }
  }

  proof two_chains_are_independent(heard, work.calls, sector)

  counts = tally(work, sector, heard)
  missing = shortfalls(counts)
  status: Status = if counts.names == 0 {
    :unexplored
  } else if missing.is_empty() {
    :well_covered
  } else {
    :partly_covered
  }

  Coverage {
    sector: work.sectors[sector],
    status,
    shortfalls: missing,
    tally: counts,
    estimate: estimate(counts),
  }
}

// Only the proof reads `work` and `sector`.
fn tally(work: Fieldwork, sector: Place, heard: [Referral]) -> Tally {
  proved require referrals.is_all_heard_in(heard, work.calls, sector)
  claim result.is_right(work.calls, sector)
  claim (result.chains == 0) == heard.is_empty() and (result.names == 0) == heard.is_empty()
  claim if result.heard_across_chains > 0 { result.chains >= 2 }
  claim if result.chains >= 2 { referrals.has_two_chains(heard) }

  (sources, named) = (referrals.sources(heard), referrals.by_person(heard))
  names = named.values()
  times = names.map(theirs => referrals.sources(theirs).size)
  chain_counts = names.map(theirs => referrals.count_chains(theirs))
  spec calls = work.calls
  spec keys = named.keys()

  proof sources_add_up(sources, heard, calls, sector)
  prove every at, person in keys { times[at] == times_heard(calls, sector, person) } by {
    times_add_up(referrals.sources(names[at]), calls, sector, person)
  }

  prove every at, person in keys {
    (chain_counts[at] >= 2) == is_heard_across_chains(calls, sector, person)
  } by {
    chains_cross(names[at], heard, calls, sector, person)
  }

  proof names_add_up(keys, times, chain_counts, heard, calls, sector)
  Tally {
    sources: sources.size,
    chains: referrals.count_chains(heard),
    names: names.size,
    heard_once: times.count(count => count == 1),
    heard_twice: times.count(count => count == 2),
    heard_across_chains: chain_counts.count(count => count >= 2),
  }
}

// This is the bias-corrected Chao estimate of unseen species: many names heard once, and few heard
// twice, mean that many more haven't been heard at all. Both figures are rounded toward caution.
// There's no estimate until two sources have had the chance to repeat each other.
fn estimate(counts: Tally) -> Estimate? {
  claim (result is none) == (counts.sources < 2 or counts.names == 0)
  claim if result is some(found) {
    pairs = counts.heard_once * (counts.heard_once - 1)
    share = 2 * (counts.heard_twice + 1)
    (found.unheard_names - 1) * share < pairs <= found.unheard_names * share
      and (found.percent_heard >= 80) == (pairs <= (counts.names / 4) * share)
  }

  if counts.sources < 2 or counts.names == 0 { return none }
  once: Int = counts.heard_once
  unheard_names = (once * (once - 1)).ceil_div(2 * (counts.heard_twice + 1))
  Estimate { unheard_names, percent_heard: 100 * counts.names / (counts.names + unheard_names) }
}

fn shortfalls(counts: Tally) -> List<Shortfall> {
  claim result.is_empty() == (counts.is_enough() and counts.chains != 1)

  Shortfall.all.filter(shortfall => falls_short(counts, shortfall))
}

fn falls_short(counts: Tally, shortfall: Shortfall) -> Bool {
  match shortfall {
    :few_sources => counts.sources < enough_sources
    :few_names => counts.names < enough_names
    :many_unheard => estimate(counts) is some(found) and found.percent_heard < enough_percent
    :single_chain => counts.chains == 1
    // A second chain that adds a name or two mustn't vouch for all that the first one repeats.
    :little_overlap => 2 * counts.heard_across_chains < counts.names
  }
}
