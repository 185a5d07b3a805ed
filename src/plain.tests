// A slow, plain model of the service. It's written from the words of NOTES.md and README.md, and
// calls none of the server's code. model.tests compares the two.
import json { Json }

// There are few entries, so that the actions overlap.
pub const entry_count = 8
pub type Who = Int where 0 <= it < entry_count
pub fn everyone() -> List<Who> { List.filled_by(entry_count, entry => Who(entry)) }

pub type Sector = ports | rail
pub type Kind = audit | mergers
pub Sector is Json
pub Kind is Json

pub type Outcome = answered | no_answer | declined
pub type Kinds = List<Kind> where it.size <= 2
pub data Named { person: Who, sector: Sector?, experience: Kinds }
pub type Names = List<Named> where it.size <= 6
pub data Call { source: Who, sector: Sector, outcome: Outcome, named: Names }
pub data Logged { id: Text, call: Call, hour: Int }

// An entry's phone and its name's last word count together, if the phone has seven digits.
pub fn phone_likenesses(name: Str, phone: Str) -> List<Text> {
  digits = phone.bytes.filter(byte => byte.is_digit())
  last_word = name.words().last() else return []
  if digits.size < 7 { [] } else { ["{last_word.lower_ascii()} on {digits.utf8_lossy()}"] }
}

pub type Level = source_only | no_contact
pub type Reason = client | asked | placed
pub data Bar { level: Level, reason: Reason }

// `until` counts days from the scene's first.
pub data Listed { name: Text, bar: Bar, until: Int?, except: List<Who> }

// The organization begins with the bar's name, and one of its words ends there. The model's
// letters are all ASCII.
pub fn is_named_by(organization: Str, name: Str) -> Bool {
  (theirs, own) = (organization.char_list(), name.char_list())
  for end in 0..=theirs.size {
    ends_a_word = letters_of(theirs[end..].first_items(1)).is_empty()
    if ends_a_word and letters_of(theirs[..end]) == letters_of(own) { return true }
  }

  false
}

fn letters_of(text: [Char]) -> List<Char> {
  text.map(c => c.lower_ascii()).filter(c => c is 'a'..='z' | '0'..='9')
}

pub data Search {
  sectors: List<Sector> = Sector.all,
  wanted: List<Kind> = Kind.all,
  starters: List<(Who, List<Sector>)> = [],
  log: List<Logged> = [],
  off_limits: List<Listed> = [],
  rulings: List<(Who, Bar)> = [],
}

// Unlike the server, this rewrites everything at a merge.
pub fn Search.replace(edit self, duplicate: Who, kept: Who) {
  for edit starter in @starters {
    if starter.0 == duplicate { starter.0 = kept }
  }

  for edit ruling in @rulings {
    if ruling.0 == duplicate { ruling.0 = kept }
  }

  for edit logged in @log {
    if logged.call.source == duplicate { logged.call.source = kept }
    for edit named in logged.call.named {
      if named.person == duplicate { named.person = kept }
    }
  }
}

pub fn Search.fits(self, call: Call) -> Bool {
  @sectors.has(call.sector)
    and (call.outcome is not :no_answer or call.named.is_empty())
    and call.named.all(named => @sectors.has(named.sector else call.sector))
    and call.named.all(named => named.experience.all(kind => @wanted.has(kind)))
}

pub fn Search.knows_every_source(self) -> Bool {
  var known = @starters.map(starter => starter.0)
  for logged in @log {
    if not known.has(logged.call.source) { return false }
    known.append(logged.call.named.map(named => named.person))
  }

  true
}

// Follows the referrals back to someone whom nobody had named when they first gave a name.
fn Search.origin(self, person: Who) -> Who {
  for logged in @log {
    Call { source, named, .. } = logged.call
    others = named.map(one => one.person).filter(other => other != source)
    if source == person and not others.is_empty() { break }
    if others.has(person) { return @origin(source) }
  }

  person
}

// Someone who was named in a sector before they first gave a name there is in the chain that their
// first namer there has in that sector. Anyone else is in their chain in the whole search.
fn Search.origin_in(self, sector: Sector, person: Who) -> Who {
  for mention in @mentions([sector]) {
    if mention.source == person { break }
    if mention.person == person { return @origin_in(sector, mention.source) }
  }

  @origin(person)
}

fn Search.count_chains_in(self, sector: Sector, people: [Who]) -> Int {
  Set.of(people.map(person => @origin_in(sector, person))).size
}

data Mention { source: Who, person: Who, sector: Sector, experience: List<Kind> }

fn Search.mentions(self, sectors: [Sector]) -> List<Mention> {
  var found = List<Mention>()
  for logged in @log {
    call = logged.call
    for named in call.named {
      sector = named.sector else call.sector
      if named.person != call.source and sectors.has(sector) {
        experience = @wanted.filter(kind => named.experience.has(kind))
        found.push(Mention { source: call.source, person: named.person, sector, experience })
      }
    }
  }

  found
}

fn recommenders(heard: [Mention], person: Who) -> List<Who> {
  everyone().filter(source => heard.any(one => one.source == source and one.person == person))
}

fn has_kind(heard: [Mention], person: Who, kind: Kind) -> Bool {
  heard.any(one => one.person == person and one.experience.has(kind))
}

pub data Referee { source: Who, experience: List<Kind> }

fn Search.referees(self, person: Who, callable: [Who]) -> List<Referee> {
  about = @mentions(@sectors).filter(one => one.person == person)
  all = recommenders(about, person).filter(source => callable.has(source)).map(source => {
    theirs = about.filter(one => one.source == source)
    Referee { source, experience: @wanted.filter(kind => has_kind(theirs, person, kind)) }
  })

  best_first = all.sorted_by(referee => {
    earliest = about.find_where(one => one.source == referee.source) else panic("they named them")
    (-referee.experience.size, earliest)
  })

  best_first.first_items(3)
}

pub data Candidate {
  person: Who,
  recommendations: Int,
  chains: Int,
  sectors: List<Sector>,
  experience: List<Kind>,
  referees: List<Referee>,
}

pub fn Candidate.rank(self) -> List<Int> { [-@experience.size, -@chains, -@recommendations] }

// These are in no special order, and nor are the leads and the circles.
pub fn Search.candidates(self, recruitable: [Who], callable: [Who]) -> List<Candidate> {
  heard = @mentions(@sectors)
  all = recruitable.map(person => Candidate {
    person,
    recommendations: recommenders(heard, person).size,
    chains: Set.of(recommenders(heard, person).map(source => @origin(source))).size,
    sectors: @sectors.filter(sector => not recommenders(@mentions([sector]), person).is_empty()),
    experience: @wanted.filter(kind => has_kind(heard, person, kind)),
    referees: @referees(person, callable),
  })

  all.filter(candidate => not candidate.experience.is_empty())
}

pub data Tally {
  sources: Int,
  chains: Int,
  names: Int,
  heard_once: Int,
  heard_twice: Int,
  heard_across_chains: Int,
}

pub data Estimate { unheard_names: Int, percent_heard: Int }

pub data Coverage is Json {
  sector: Sector,
  status: Text,
  shortfalls: List<Text>,
  tally: Tally,
  estimate: Estimate?,
}

fn Search.tally(self, sector: Sector) -> Tally {
  heard = @mentions([sector])
  sources = everyone().filter(source => heard.any(one => one.source == source))
  named_by = everyone().map(person => recommenders(heard, person))
  Tally {
    sources: sources.size,
    chains: @count_chains_in(sector, sources),
    names: named_by.count(theirs => theirs.size > 0),
    heard_once: named_by.count(theirs => theirs.size == 1),
    heard_twice: named_by.count(theirs => theirs.size == 2),
    heard_across_chains: named_by.count(theirs => @count_chains_in(sector, theirs) > 1),
  }
}

pub fn Search.coverage(self, sector: Sector) -> Coverage {
  tally = @tally(sector)
  Tally { sources, chains, names, heard_once, heard_twice, heard_across_chains } = tally
  var unheard = 0
  while unheard * 2 * (heard_twice + 1) < heard_once * (heard_once - 1) { unheard += 1 }

  var estimate: Estimate? = none, shortfalls = List<Text>()
  if sources >= 2 {
    estimate = Estimate { unheard_names: unheard, percent_heard: 100 * names / (names + unheard) }
  }

  if sources < 5 { shortfalls.push("few_sources") }
  if names < 5 { shortfalls.push("few_names") }
  if sources >= 2 and names < 4 * unheard { shortfalls.push("many_unheard") }
  if chains == 1 { shortfalls.push("single_chain") }
  if heard_across_chains < names - heard_across_chains { shortfalls.push("little_overlap") }

  var status: Text = if shortfalls.is_empty() { "well_covered" } else { "partly_covered" }
  if names == 0 { status = "unexplored" }
  Coverage { sector, status, shortfalls, tally, estimate }
}

pub data Circle { members: List<Who>, inside: Int, outside: Int }

pub fn Search.circles(self) -> List<Circle> {
  heard = @mentions(@sectors)
  pairs = Set.of(heard.map(one => (one.source, one.person)))
  var leads_to = copy pairs
  for middle in everyone() {
    for from in everyone() {
      for to in everyone() {
        if leads_to.has((from, middle)) and leads_to.has((middle, to)) { leads_to.add((from, to)) }
      }
    }
  }

  groups = everyone().map(one => {
    everyone().filter(other => leads_to.has((one, other)) and leads_to.has((other, one)))
  })

  Set.of(groups.filter(members => not members.is_empty())).map(members => Circle {
    members,
    inside: pairs.count(((from, to)) => members.has(from) and members.has(to)),
    outside: pairs.count(((from, to)) => members.has(from) and not members.has(to)),
  })
}

pub data Lead {
  person: Who,
  sector: Sector,
  recommendations: Int,
  from_circle: Bool,
  is_resting: Bool,
  rank: List<Int>,
}

pub fn Search.open_sectors(self) -> List<Sector> {
  @sectors.filter(sector => @coverage(sector).status != "well_covered")
}

pub fn Search.is_known_in(self, sector: Sector, person: Who) -> Bool {
  @starters.any(((who, sectors)) => who == person and sectors.has(sector))
    or @mentions([sector]).any(one => one.person == person)
}

pub fn Search.leads(self, contactable: [Who], hour: Int) -> List<Lead> {
  in_circles = @circles().flat_map(circle => circle.members)
  var found = List<Lead>()
  for sector in @open_sectors() {
    coverage = @coverage(sector)
    talks = @log
      .map(logged => logged.call)
      .filter(call => call.sector == sector and call.outcome is not :no_answer)
    for person in contactable {
      is_known = @is_known_in(sector, person)
      theirs = @log.filter(logged => logged.call.source == person).reversed()
      missed = theirs.find_where(logged => logged.call.outcome is not :no_answer) else theirs.size
      if not is_known or missed >= 3 or talks.any(call => call.source == person) { continue }

      sources = recommenders(@mentions(@sectors), person)
      from_circle = in_circles.has(person)
        or (not sources.is_empty() and sources.all(source => in_circles.has(source)))
      found.push(Lead {
        person,
        sector,
        recommendations: sources.size,
        from_circle,
        is_resting: theirs.any(logged => hour - logged.hour < 24),
        rank: [
          if from_circle { 1 } else { 0 },
          min(coverage.tally.sources, 5),
          coverage.estimate?.percent_heard else 0,
          missed,
          talks.count(call => @origin_in(sector, call.source) == @origin_in(sector, person)),
          sources.size,
        ],
      })
    }
  }

  found
}

pub fn Search.needs_new_sources(self, leads: [Lead]) -> List<Sector> {
  @open_sectors().filter(sector => {
    to_ask = leads.filter(lead => lead.sector == sector).map(lead => lead.person)
    to_ask.is_empty()
      or @count_chains_in(sector, to_ask + @mentions([sector]).map(one => one.source)) == 1
  })
}

// Returns the kind of question, and the experience that it asks for.
pub fn Search.question(self, lead: Lead, recruitable: [Who]) -> (Text, Kind?) {
  heard = @mentions([lead.sector])
  supply = @wanted.map(kind => recruitable.count(person => has_kind(heard, person, kind)))
  scarcest = supply.find_min_by(count => count) else panic("a search wants some experience")
  if lead.from_circle { return ("leave_circle", @wanted[scarcest]) }
  if not heard.is_empty() and supply[scarcest] < 3 { return ("fill_gap", @wanted[scarcest]) }
  ("open", none)
}
