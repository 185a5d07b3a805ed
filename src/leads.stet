// Who could still be called about each sector, and in what order.
import ./chains
import ./circles
import ./coverage { Coverage, enough_sources }
import ./fieldwork { Call, Fieldwork }
import ./places { Place, Places }
import ./referrals { Referral }

const rest_between_calls = 24h
const max_unanswered = 3

// Someone who hasn't yet been asked about a sector that they're known in. They're `from_circle` if
// they're in one, or if only members of circles have named them. `chain` is theirs in that sector.
pub data Lead {
  person: Text,
  sector: Place,
  chain: Text,
  from_circle: Bool,
  recommendations: Size,
  history: History,
}

// `unanswered` counts the calls since they last picked up.
pub data History { asked_about: Places = Places(), unanswered: Int = 0, last_call: Moment? = none }

pub fn Lead.is_resting(self, now: Moment) -> Bool {
  @history.last_call is some(last) and now - last < rest_between_calls
}

fn histories(calls: [Call]) -> Map<Text, History> {
  claim every person, _ in result { calls.any(call => call.source == person) }

  var found = Map<Text, History>()
  for call in calls {
    edit history = found.get_or_insert(call.source, History {})
    history.last_call = call.at
    if call.outcome is :no_answer {
      history.unanswered += 1
    } else {
      history.unanswered = 0
      if call.sector is some(sector) { history.asked_about.add(sector) }
    }
  }

  found
}

spec fn is_known_in(work: Fieldwork, sector: Place, person: Str) -> Bool {
  work.starters.any(starter => starter.person == person and starter.sectors.has(sector))
    or any source: Text { referrals.named_in(work.calls, sector, source, person) }
}

// Returns the leads in these sectors: the starting sources, and then the rest as they were heard.
pub fn find(work: Fieldwork, sectors: [Place]) -> List<Lead> {
  claim every lead in result { work.contactable.has(lead.person) }
  claim every lead in result {
    lead.recommendations == referrals.recommendations(work.calls, lead.person)
  }

  // Nobody who has yet to be called is overlooked.
  claim every sector in sectors {
    every person in work.contactable {
      if is_known_in(work, sector, person) and work.calls.all(call => call.source != person) {
        any lead in result {
          lead.person == person and lead.sector == sector and lead.history.last_call is none
        }
      }
    }
  }

  heard = referrals.of(work)
  known = known_in_sectors(work, sectors, heard)
  prove every sector in sectors {
    every person in work.contactable {
      if is_known_in(work, sector, person) { known.has((person, sector)) }
    }
  }

  (traced, history_of) = (chains.by_sector(work), histories(work.calls))
  named = referrals.by_person(heard)
  in_circles = Set.of(circles.find(heard).flat_map(circle => circle.members))
  var found = List<Lead>()
  pairs = known.keys()
  prove every sector in sectors {
    every person in work.contactable {
      if is_known_in(work, sector, person) { pairs.has((person, sector)) }
    }
  }

  prove every person in work.contactable {
    if work.calls.all(call => call.source != person) { not history_of.has(person) }
  }

  for done, (person, sector) in pairs {
    invariant every pair in pairs[..done] {
      if work.contactable.has(pair.0) and sectors.has(pair.1) and not history_of.has(pair.0) {
        any lead in found {
          lead.person == pair.0 and lead.sector == pair.1 and lead.history.last_call is none
        }
      }
    }

    if not (work.contactable.has(person) and sectors.has(sector)) { continue }
    history = history_of.get(person) else History {}
    if history.asked_about.has(sector) or history.unanswered >= max_unanswered { continue }

    sources = if named.get(person) is some(theirs) {
      referrals.sources(theirs)
    } else {
      Set<Text>()
    }

    proof referrals.each_counts_once(sources.keys(), work.calls, person)
    found.push(Lead {
      person,
      sector,
      chain: traced.chain(sector, person),
      from_circle: in_circles.has(person)
        or (not sources.is_empty() and in_circles.has_all(sources)),
      recommendations: sources.size,
      history,
    })
  }

  found
}

// Pairs each person with each sector that they're a starting source for, or were named in.
fn known_in_sectors(work: Fieldwork, sectors: [Place], heard: [Referral]) -> Set<(Text, Place)> {
  claim every starter in work.starters {
    every sector in sectors {
      result.has((starter.person, sector)) or not starter.sectors.has(sector)
    }
  }

  claim every referral in heard { result.has((referral.person, referral.sector)) }

  var known = Set<(Text, Place)>()
  for starter in work.starters {
    for sector in sectors {
      if starter.sectors.has(sector) { known.add((starter.person, sector)) }
    }
  }

  for referral in heard { known.add((referral.person, referral.sector)) }
  known
}

pub spec fn has_circles_last(leads: [Lead]) -> Bool {
  every later in 0..leads.size {
    every earlier in 0..later { leads[later].from_circle or not leads[earlier].from_circle }
  }
}

// Puts the leads that are likeliest to open new ground first. Those from circles come last. Before
// that it goes by the sector that's least explored, by who has missed the fewest calls, by the
// chain that has said the least about that sector, and by who is least well known.
pub fn in_order(leads: [Lead], work: Fieldwork, report: [Coverage]) -> List<Lead> {
  claim every lead in result { leads.has(lead) }
  claim every lead in leads { result.has(lead) }
  claim has_circles_last(result)

  traced = chains.by_sector(work)
  var conversations = Map<(Place, Text), Int>()
  for call in work.calls {
    sector = call.sector else continue
    if call.outcome is not :no_answer {
      conversations.increment((sector, traced.chain(sector, call.source)))
    }
  }

  progress = report.map(found => progress_of(found))
  sorted = leads.sorted_by(
    lead => (
      progress[lead.sector],
      lead.history.unanswered,
      conversations.get((lead.sector, lead.chain)) else 0,
      lead.recommendations,
    )
  )

  sorted.filter(lead => not lead.from_circle) + sorted.filter(lead => lead.from_circle)
}

// An estimate means little until there are enough sources, so their number comes first.
fn progress_of(found: Coverage) -> (Int, Int) {
  (min(found.tally.sources, enough_sources), found.estimate?.percent_heard else 0)
}
