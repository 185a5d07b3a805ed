// Chooses whom to call next, and what to ask.
import json { Json }
import ./coverage { Coverage }
import ./fieldwork { Fieldwork }
import ./leads { Lead }
import ./places { Place, Places }
import ./referrals { Referral }

// A sector has a gap while fewer people than this have one of the wanted kinds of experience.
const enough_with_experience = 3

pub type QuestionKind = open | fill_gap | leave_circle
pub data Question is Json { kind: QuestionKind, text: Text }
pub data Step { lead: Lead, question: Question }

pub data Advice {
  steps: List<Step>,              // the best first, and one for each person
  resting: Size,                  // how many more people can be called once a day has passed
  needs_new_sources: List<Text>,  // the sectors that the known people can't finish
  is_finished: Bool,
}

spec fn ready_leads(work: Fieldwork, now: Moment) -> [Lead] {
  leads.find(work, still_open(work, coverage.report(work))).filter(lead => not lead.is_resting(now))
}

// Whether `picked` only has a circle's lead after everyone else who's `ready`, and only falls short
// of the limit if nobody is left.
spec fn is_fair_pick(picked: [Lead], ready: [Lead], limit: Int) -> Bool {
  (every lead in picked { ready.has(lead) })
    and leads.has_circles_last(picked)
    and every lead in ready {
      picked.any(one => one.person == lead.person and (lead.from_circle or not one.from_circle))
        or (picked.size == limit and (lead.from_circle or picked.all(one => not one.from_circle)))
    }
}

pub fn advise(work: Fieldwork, now: Moment, limit: Size) -> Advice {
  claim every step in result.steps { work.contactable.has(step.lead.person) }
  claim every step in result.steps {
    step.lead.recommendations == referrals.recommendations(work.calls, step.lead.person)
  }

  claim is_fair_pick(result.steps.map(step => step.lead), ready_leads(work, now), limit)
  claim result.is_finished == every found in coverage.report(work) { found.status is :well_covered }

  report = coverage.report(work)
  open_sectors = still_open(work, report)
  all = leads.find(work, open_sectors)
  ready = leads.in_order(all.filter(lead => not lead.is_resting(now)), work, report)
  heard = referrals.of(work)

  picked = first_of_each(ready, limit)
  steps = picked.map(lead => Step { lead, question: question_for(lead, work, heard) })
  prove is_fair_pick(picked, ready_leads(work, now), limit)

  Advice {
    steps,
    resting: Set.of(all.filter(lead => lead.is_resting(now)).map(lead => lead.person)).size,
    needs_new_sources: open_sectors
      .filter(sector => needs_new_source(sector, all, heard))
      .map(sector => work.sectors[sector]),
    is_finished: open_sectors.is_empty(),
  }
}

fn still_open(work: Fieldwork, report: [Coverage]) -> List<Place> {
  // The claims call this too, so only this one would notice a mistake in it.
  claim every sector: Place {
    result.has(sector)
      == (sector < work.sectors.size and report[sector].status is not :well_covered)
  }

  places.all(work.sectors).filter(sector => report[sector].status is not :well_covered)
}

// Takes each person's best lead, up to the limit.
fn first_of_each(ranked: [Lead], limit: Size) -> List<Lead> {
  proved require leads.has_circles_last(ranked)
  claim is_fair_pick(result, ranked, limit)

  var picked = List<Lead>()
  for lead in ranked {
    if picked.size == limit { break }
    if not picked.any(one => one.person == lead.person) { picked.push(lead) }
  }

  picked
}

// True if nobody is left to ask, or if all who have been or could be asked are in one chain.
fn needs_new_source(sector: Place, all: [Lead], heard: [Referral]) -> Bool {
  var chains = Set<Text>()
  for lead in all {
    if lead.sector == sector { chains.add(lead.chain) }
  }

  if chains.is_empty() { return true }
  for referral in heard {
    if referral.sector == sector { chains.add(referral.chain) }
  }

  chains.size == 1
}

// A question never mentions who has been named already. That would prompt repeats or discourage
// them, and the coverage estimate depends on their coming up by themselves.
fn question_for(lead: Lead, work: Fieldwork, heard: [Referral]) -> Question {
  sector = work.sectors[lead.sector]
  (kind, count) = scarcest_experience(lead.sector, work, heard)
  scarcest = work.experience[kind]
  if lead.from_circle {
    text =
      "Outside the people you usually work with, whom should we call in {sector} about {scarcest}?"
    return Question { kind: :leave_circle, text }
  }

  if count < enough_with_experience and heard.any(referral => referral.sector == lead.sector) {
    return Question { kind: :fill_gap, text: "Who in {sector} has experience of {scarcest}?" }
  }

  Question { kind: :open, text: "Who stands out in {sector}, and whom else should we call?" }
}

// Returns the kind of experience that the fewest of a sector's candidates have, and how many do.
fn scarcest_experience(sector: Place, work: Fieldwork, heard: [Referral]) -> (Place, Int) {
  var experience_of = Map<Str, Places>()
  for referral in heard {
    if referral.sector == sector and work.may_recruit(referral.person) {
      experience_of.get_or_insert(referral.person, Places()).add_all(referral.experience)
    }
  }

  supply = places.all(work.experience)
    .map(kind => (kind, experience_of.count((_, theirs) => theirs.has(kind))))
  supply.min_by(((_, count)) => count) else panic("a search wants some experience")
}
