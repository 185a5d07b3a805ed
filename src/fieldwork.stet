// What has been heard in a search, as plain values.
import ./bars { Bars }
import ./places { Place, Places }

// Someone who `:declined` wants no more contact, though they may have given names first.
pub type Outcome = answered | no_answer | declined

// A bar at either level keeps someone from being a candidate. `:no_contact` also keeps them from
// being asked for names.
pub type Level = source_only | no_contact

// `experience` is what the source says that this person has, out of what the search wants. A
// `sector` is none if it has since been dropped from the search.
pub data Suggestion { person: Text, sector: Place?, experience: Places }

// `sector` is what the source was asked about, and `at` is when the call was recorded.
pub data Call {
  source: Text,
  sector: Place?,
  outcome: Outcome,
  suggestions: List<Suggestion>,
  at: Moment,
}

// Someone whom the firm knew without a referral, and the sectors that they can be asked about.
pub data Starter { person: Text, sectors: Places }

// Why someone isn't a candidate. If there are several reasons, it's the first of these. A lookalike
// has the id of whom they resemble, and someone barred has the level of their strictest bar.
pub type Obstacle = declined | lookalike(Text) | barred(Level)

// One search. Every id here is a person's, with duplicate entries already merged, and the calls are
// in the order that they were recorded.
pub data Fieldwork {
  sectors: List<Text>,
  experience: List<Text>,
  starters: List<Starter>,
  calls: List<Call>,

  // Those who may be rung, since they have no obstacle or only a `:source_only` bar. Nobody else
  // may be offered.
  contactable: Set<Text>,

  // By person, for every starting source, everyone named and everyone with a ruling.
  obstacles: Map<Text, Obstacle> = Map(),

  // The bars that are in force, for their reasons.
  bars: Bars = Bars.empty(),
}

pub fn Fieldwork.may_recruit(self, person: Str) -> Bool {
  @contactable.has(person) and not @obstacles.has(person)
}
