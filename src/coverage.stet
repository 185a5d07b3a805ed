// How much of a sector has been explored, judging by how often the same names come up.
import json { Json }
import ./chains
import ./fieldwork { Call, Fieldwork }
import ./places { Place }
import ./referrals { named_in, Referral }

// NOTES.md has the open question about these figures.
pub const enough_sources = 5
const enough_names = 5
const enough_percent = 80

// What was heard in one sector. A name is heard once for each source who gave it.
pub data Tally {
  sources: Size = 0,
  chains: Size = 0,
  names: Size = 0,
  heard_once: Size = 0,
  heard_twice: Size = 0,
  heard_across_chains: Size = 0,
}

pub data Estimate { unheard_names: Int, percent_heard: Int }

pub type Shortfall = few_sources | few_names | many_unheard | single_chain | little_overlap
pub type Status = unexplored | partly_covered | well_covered

pub data Coverage is Json {
  sector: Text,
  status: Status,
  shortfalls: List<Shortfall>,
  tally: Tally,
  estimate: Estimate?,
}

// Whether everyone who gave a name in this sector traces back to the same person.
spec fn has_one_chain(calls: [Call], sector: Int) -> Bool {
  any first: Text {
    every source: Text, person: Text {
      if named_in(calls, sector, source, person) { chains.traced(calls, source) == first }
    }
  }
}

// Returns each sector's coverage, in the search's order.
pub fn report(work: Fieldwork) -> List<Coverage> {
  claim result.map(found => found.sector) == work.sectors

  // Calls that all lead back to one person cover nothing, whatever was said in them.
  claim every first: Text {
    if chains.all_lead_back_to(work.calls, first) {
      every found in result { found.status is not :well_covered }
    }
  }

  // However many chains the search has, a sector isn't covered if its own names all came from one.
  claim every sector, found in result {
    if found.status is :well_covered { not has_one_chain(work.calls, sector) }
  }

  all = referrals.of(work)
  places.all(work.sectors).map(sector => assess(work, sector, referrals.in_sector(all, sector)))
}

fn assess(work: Fieldwork, sector: Place, heard: [Referral]) -> Coverage {
  proved require referrals.is_all_heard_in(heard, work.calls, sector)
  claim if result.status is :well_covered { referrals.has_two_chains(heard) }
  claim if result.status is :well_covered { not has_one_chain(work.calls, sector) }

  prove every one in heard { named_in(work.calls, sector, one.source, one.person) }
  prove if has_one_chain(work.calls, sector) { not referrals.has_two_chains(heard) }

  counts = tally(heard)
  missing = shortfalls(counts)
  status: Status = if counts.names == 0 {
    :unexplored
  } else if missing.is_empty() {
    :well_covered
  } else {
    :partly_covered
  }

  Coverage {
    sector: work.sectors[sector],
    status,
    shortfalls: missing,
    tally: counts,
    estimate: estimate(counts),
  }
}

fn tally(heard: [Referral]) -> Tally {
  names = referrals.by_person(heard).values()
  times_heard = names.map(theirs => referrals.sources(theirs).size)
  Tally {
    sources: referrals.sources(heard).size,
    chains: referrals.count_chains(heard),
    names: names.size,
    heard_once: times_heard.count(times => times == 1),
    heard_twice: times_heard.count(times => times == 2),
    heard_across_chains: names.count(theirs => referrals.count_chains(theirs) >= 2),
  }
}

// This is the bias-corrected Chao estimate of unseen species: many names heard once, and few heard
// twice, mean that many more haven't been heard at all. Both figures are rounded toward caution.
// There's no estimate until two sources have had the chance to repeat each other.
fn estimate(counts: Tally) -> Estimate? {
  if counts.sources < 2 or counts.names == 0 { return none }
  once: Int = counts.heard_once
  unheard_names = (once * (once - 1)).ceil_div(2 * (counts.heard_twice + 1))
  Estimate { unheard_names, percent_heard: 100 * counts.names / (counts.names + unheard_names) }
}

fn shortfalls(counts: Tally) -> List<Shortfall> {
  Shortfall.all.filter(shortfall => falls_short(counts, shortfall))
}

fn falls_short(counts: Tally, shortfall: Shortfall) -> Bool {
  match shortfall {
    :few_sources => counts.sources < enough_sources
    :few_names => counts.names < enough_names
    :many_unheard => estimate(counts) is some(found) and found.percent_heard < enough_percent
    :single_chain => counts.chains == 1
    // A second chain that adds a name or two mustn't vouch for all that the first one repeats.
    :little_overlap => 2 * counts.heard_across_chains < counts.names
  }
}
