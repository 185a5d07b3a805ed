// Runs generated work through the server and through the model in plain.tests, and compares all
// that they report.
import json { Json }
import random { Rng }
import server/scenarios { TestClient }
import ./helpers/client {
  add_person, add_search, decline, hire, log_in, merge, put_bars, with_server,
}
import ./plain { Bar, Call, everyone, Kind, Level, Listed, Logged, Reason, Sector, Who }

// Which of the firm's two searches.
type Which = Int where 0 <= it < 2

type Sectors = List<Sector> where it.size <= 2

// A call is picked by how many from the end of the log it is.
type Recent = Int where 0 <= it < 20

// One or both of a search's two sectors, or of its two kinds of experience, in some order.
type Choice = first | second | both | swapped

fn Choice.pick<T: Copy>(self, all: [T]) -> List<T> {
  match self {
    :first => [all[0]]
    :second => [all[1]]
    :both => [all[0], all[1]]
    :swapped => [all[1], all[0]]
  }
}

// What an entry may be corrected to. Those with the same `likeness` are spellings of one name, or
// of one address.
table Name   | typed: Str    | likeness: Str {
  ada        | "Ada Quill"   | "ada"
  ada_spaced | " ada  QUILL" | "ada"
  bo         | "Bo Wren"     | "bo"
  addy       | "Addy Quill"  | "addy"
}

table Email   | typed: Str         | likeness: Str? {
  blank       | ""                 | none
  spaces      | " "                | none
  cfo         | "cfo@example.com"  | "cfo"
  cfo_shouted | "CFO@Example.com " | "cfo"
  home        | "home@example.com" | "home"
}

// A title, an organization and a phone number.
type Filling = empty | spaces | given
type Fillings = [Filling; 3]

fn Filling.typed(self, given: Str) -> Text {
  match self {
    :empty => ""
    :spaces => " \u{a0}"
    :given => given
  }
}

// Most entries are given the same phone number, but no two write it the same way.
fn given_to(entry: Who) -> List<Text> {
  ["from P{entry}", "from P{entry}", "555{"-".repeat(entry)}010{entry / 5}"]
}

const all_empty: Fillings = [:empty, :empty, :empty]
const fields: List<Text> = ["name", "email", "title", "organization", "phone"]

fn is_blank(detail: Str) -> Bool { detail.replace("\u{a0}", "").is_blank() }

// What a bar on an organization may be called. An entry's is like "from P3".
type Target = every_one | only(Who) | part_of_word | second_word(Who)

fn Target.typed(self) -> Text {
  match self {
    :every_one => "From"
    :only(who) => if who % 2 == 0 { " FROM  p{who}" } else { "fromP. {who}" }
    :part_of_word => "from P"
    :second_word(who) => "P{who}"
  }
}

type Day = Int where 0 <= it < 9
type Excepted = List<Who> where it.size <= 2
data NewListed { target: Target, bar: Bar, until: Day?, except: Excepted }
type NewList = List<NewListed> where it.size <= 3
type Role = researcher | partner

type Action =
  | call(Which, Call)
  | corrected(Which, Recent, Call)
  | deleted(Which, Recent)
  | starter(Which, Who, Sectors)
  | revised(Which, Choice, Choice)
  | merged(Who, Who)
  | declined(Who)
  | edited(Who, Name, Email, Fillings)
  | namesake(Who)
  | off_limits(Which?, NewList)
  | ruled(Role, Which, Who, Bar?)  // With no bar, it lifts the ruling.
  | hours_pass
  | power_cut

type Actions = List<Action> where it.size <= 20

// The model, beside the server's ids for the things in it.
type Firm {
  owner: TestClient,
  researcher: TestClient,
  ids: List<Text>,
  paths: List<Text>,
  searches: List<plain.Search> = [plain.Search {}, plain.Search {}],
  person_of: List<Who> = everyone(),
  declined: List<Who> = [],
  details: List<List<Text>> = everyone().map(entry => ["P{entry}", "", "", "", ""]),
  likenesses: List<List<Text>> = everyone().map(entry => ["P{entry}"]),
  settled: List<(Who, Who, Text)> = [],  // a namesake, who declined, and what they shared
  off_limits: List<Listed> = [],
  hour: Int = 0,
}

// The first three entries are starting sources.
fn Firm.new() -> Firm {
  owner = log_in("owner")
  researcher = hire(owner, "rae", "researcher")
  ids = everyone().map(entry => add_person(owner, "P{entry}"))
  var firm = Firm { owner, researcher, ids, paths: [add_search(owner), add_search(owner)] }
  for which in 0..2 {
    firm.set_starter(which, 0, [:ports, :rail])
    firm.set_starter(which, 1, [:ports])
    firm.set_starter(which, 2, [Sector.all[which]])
  }

  firm
}

fn Firm.set_starter(edit self, which: Which, entry: Who, sectors: [Sector]) {
  body = json.object().put("sectors", sectors).finish()
  status = @owner.put("{@paths[which]}/sources/{@ids[entry]}", body).status()
  person = @person_of[entry]
  edit search = @searches[which]
  expect status == if sectors.all(sector => search.sectors.has(sector)) { 204 } else { 400 }
  if status == 204 {
    search.starters.retain(starter => starter.0 != person)
    search.starters.push((person, sectors))
  }
}

fn Firm.has_declined(self, person: Who) -> Bool { @declined.any(who => @person_of[who] == person) }

fn Firm.likenesses_of(self, person: Who) -> List<Text> {
  everyone()
    .filter(entry => @person_of[entry] == person)
    .flat_map(
      entry => @likenesses[entry] + plain.phone_likenesses(@details[entry][0], @details[entry][4])
    )
}

fn Firm.in_common(self, person: Who, other: Who) -> List<Text> {
  @likenesses_of(person).filter(likeness => @likenesses_of(other).has(likeness))
}

fn Firm.lookalikes(self, person: Who) -> List<Who> {
  settled = @settled.map(((one, of, likeness)) => (@person_of[one], @person_of[of], likeness))
  everyone().filter(other => {
    @has_declined(other)
      and @in_common(person, other).any(likeness => not settled.has((person, other, likeness)))
  })
}

fn Firm.contactable(self) -> List<Who> {
  everyone().filter(person => {
    @person_of[person] == person and not @has_declined(person) and @lookalikes(person).is_empty()
  })
}

fn Firm.bars_on(self, which: Which, person: Who) -> List<Bar> {
  today = (9 + @hour) / 24  // A scene starts at 09:00.
  search = @searches[which]
  entries = everyone().filter(entry => @person_of[entry] == person)
  applying = (@off_limits + search.off_limits).filter(listed => {
    entries.any(entry => plain.is_named_by(@details[entry][3], listed.name))
      and not entries.any(entry => listed.except.has(entry))
      and today <= (listed.until else today)
  })

  applying.map(listed => listed.bar)
    + search.rulings.filter(ruling => ruling.0 == person).map(ruling => ruling.1)
}

fn Firm.callable(self, which: Which) -> List<Who> {
  @contactable().filter(person => @bars_on(which, person).all(bar => bar.level is :source_only))
}

fn Firm.recruitable(self, which: Which) -> List<Who> {
  @contactable().filter(person => @bars_on(which, person).is_empty())
}

fn Firm.put_list(edit self, scope: Which?, list: [NewListed]) {
  sent = list.map(new => client.Bar {
    name: new.target.typed(),
    level: if new.bar.level is :no_contact { :no_contact } else { :source_only },
    reason: new.bar.reason.name,
    until: new.until.map(day => "2027-03-0{day + 1}"),
    except: new.except.map(who => @ids[who]),
  })

  put_bars(@owner, if scope is some(which) { @paths[which] } else { "" }, sent)
  listed = list.map(new => {
    Listed { name: new.target.typed(), bar: new.bar, until: new.until, except: new.except }
  })

  if scope is some(which) { @searches[which].off_limits = listed } else { @off_limits = listed }
}

fn Firm.rule(edit self, role: Role, which: Which, entry: Who, bar: Bar?) {
  caller = if role is :partner { @owner } else { @researcher }
  (path, person) = ("{@paths[which]}/ruled-out/{@ids[entry]}", @person_of[entry])
  reply = if bar is some(new) {
    caller.put(
      path,
      json.object().put("level", new.level.name).put("reason", new.reason.name).finish(),
    )
  } else {
    caller.delete(path)
  }

  edit rulings = @searches[which].rulings
  theirs = rulings.filter(ruling => ruling.0 == person)
  if role is :researcher and theirs.any(ruling => ruling.1.level is :no_contact) {
    expect reply.status() == 403
  } else {
    expect reply.status() == if bar is none and theirs.is_empty() { 404 } else { 204 }
    rulings.retain(ruling => ruling.0 != person)
    if bar is some(new) { rulings.push((person, new)) }
  }
}

fn Firm.edit_entry(edit self, entry: Who, name: Name, email: Email, rest: Fillings) {
  filled = List.filled_by(3, at => rest[at].typed(given_to(entry)[at]))
  details = [Text(name.typed), Text(email.typed)][..] + filled
  body = json.encode(Map.of_pairs(List.filled_by(5, at => (fields[at], details[at]))))
  (reply, person) = (@owner.put("/people/{@ids[entry]}", body), @person_of[entry])
  if @has_declined(person) {
    expect reply.status() == 409 and reply.text_at("error") == "declined"
  } else if person != entry {
    expect reply.status() == 409 and reply.text_at("error") == "merged"
    expect reply.text_at("message").contains(@ids[person])
  } else {
    expect reply.status() == 200
    @details[entry] = details
    @likenesses[entry] = [name.likeness]
    if email.likeness is some(likeness) { @likenesses[entry].push(likeness) }
  }
}

fn Firm.merge(edit self, duplicate: Who, kept: Who) {
  merge(@owner, @ids[duplicate], into: @ids[kept])
  (from, to) = (@person_of[duplicate], @person_of[kept])
  @person_of = @person_of.map(person => if person == from { to } else { person })
  for edit search in @searches { search.replace(from, to) }
  for at, detail in copy @details[from] {
    if is_blank(@details[to][at]) and not is_blank(detail) { @details[to][at] = detail }
  }
}

fn details_in(shown: json.Node) -> List<Text> { fields.map(field => shown.at(field).text()) }

// Checks what's shown of an entry, and returns the declined person whom it resembles.
fn Firm.look_up(self, entry: Who) -> Who? {
  shown = json.parse(@owner.get("/people/{@ids[entry]}").body)
  person = @person_of[entry]
  expect @who(shown.at("id").text()) == person
  expect details_in(shown.root()) == @details[person]
  merged = everyone().filter(other => other != person and @person_of[other] == person)
  expect shown.at("merged").items().map(item => (item.at("id").text(), details_in(item)))
    == merged.map(other => (@ids[other], @details[other])).sorted()

  expect shown.at("has_declined").bool() == @has_declined(person)
  if @has_declined(person) { return none }

  resembled = shown.at("resembles_declined").opt_text()
  expect (resembled is none) == @lookalikes(person).is_empty()
  other = @who(try resembled)
  expect @lookalikes(person).has(other)
  other
}

fn Firm.mark_namesake(edit self, entry: Who) {
  (person, other) = (@person_of[entry], @look_up(entry) else return)
  body = json.object().put("of", @ids[other]).finish()
  expect @owner.post("/people/{@ids[entry]}/namesake", body).status() == 200
  for likeness in @in_common(person, other) { @settled.push((person, other, likeness)) }
}

data Suggestion is Json { person: Text, sector: Sector?, experience: List<Kind> }

fn Firm.body_of(self, call: Call) -> Text {
  suggestions = call.named.map(named => {
    Suggestion { person: @ids[named.person], sector: named.sector, experience: named.experience }
  })

  json.object()
    .put("source", @ids[call.source])
    .put("sector", call.sector.name)
    .put("outcome", call.outcome.name)
    .put("suggestions", suggestions)
    .finish()
}

// Records a new call, or else corrects the one at `place`.
fn Firm.record(edit self, which: Which, call: Call, place: Int? = none) {
  var after = copy @searches[which]
  reply = if place is some(at) {
    after.log[at].call = call
    @owner.put("{@paths[which]}/calls/{after.log[at].id}", @body_of(call))
  } else {
    posted = @owner.post("{@paths[which]}/calls", @body_of(call))
    id = if posted.status() == 201 { posted.text_at("id") } else { "" }
    after.log.push(Logged { id, call, hour: @hour })
    posted
  }

  for entry, person in @person_of { after.replace(entry, person) }
  if not after.fits(call) {
    expect reply.status() == 400
  } else if not after.knows_every_source() {
    expect reply.status() == 409
  } else {
    expect reply.status() == if place is none { 201 } else { 200 }
    @searches[which] = after
    if call.outcome is :declined { @declined.push(call.source) }
  }
}

fn Firm.delete(edit self, which: Which, place: Int) {
  var after = copy @searches[which]
  status = @owner.delete("{@paths[which]}/calls/{after.log.remove(place).id}").status()
  expect status == if after.knows_every_source() { 204 } else { 409 }
  if status == 204 { @searches[which] = after }
}

fn Firm.revise(edit self, which: Which, sectors: [Sector], wanted: [Kind]) {
  body = json.object().put("title", "CFO").put("sectors", sectors).put("experience", wanted)
  expect @owner.put(@paths[which], body.finish()).status() == 200
  @searches[which].sectors = sectors
  @searches[which].wanted = wanted
}

fn Firm.place_of(self, which: Which, recent: Recent) -> Int? {
  size = @searches[which].log.size
  if size == 0 { none } else { size - 1 - recent % size }
}

fn Firm.act(edit self, action: Action) {
  match action {
    :call(which, call) => @record(which, call)
    :corrected(which, recent, call) => @record(which, call, @place_of(which, recent) else return)
    :deleted(which, recent) => @delete(which, @place_of(which, recent) else return)
    :starter(which, who, sectors) => @set_starter(which, who, sectors)
    :revised(which, sectors, kinds) =>
      @revise(which, sectors.pick(Sector.all), kinds.pick(Kind.all))
    :merged(duplicate, kept) => @merge(duplicate, kept)
    :declined(who) => {
      decline(@owner, @ids[who])
      @declined.push(who)
    }
    :edited(who, name, email, rest) => @edit_entry(who, name, email, rest)
    :namesake(who) => @mark_namesake(who)
    :off_limits(scope, list) => @put_list(scope, list)
    :ruled(role, which, who, bar) => @rule(role, which, who, bar)
    :power_cut => {
      scenarios.power_loss()
      scenarios.start([])
    }
    :hours_pass => {
      scenarios.wait(13h)
      @hour += 13
    }
  }

  for which in 0..2 {
    @expect_candidates(which)
    @expect_coverage(which)
    @expect_advice(which)
    @expect_barred(which)
  }
}

fn Firm.who(self, id: Str) -> Who { Who(@ids.find(id) else panic("an unknown id")) }

fn Firm.get(self, which: Which, route: Str) -> json.Doc {
  reply = @owner.get("{@paths[which]}/{route}")
  expect reply.status() == 200
  json.parse(reply.body)
}

fn Firm.referee_in(self, shown: json.Node) -> plain.Referee {
  source = @who(shown.at("source").at("id").text())
  expect details_in(shown.at("source")) == @details[source]
  plain.Referee { source, experience: shown.at("experience").decode<List<Kind>>() }
}

fn Firm.expect_candidates(self, which: Which) {
  reply = @get(which, "candidates")
  listed = reply.at("candidates").items().map(item => plain.Candidate {
    person: @who(item.at("person").at("id").text()),
    recommendations: item.at("recommendations").int(),
    chains: item.at("chains").int(),
    sectors: item.at("sectors").decode<List<Sector>>(),
    experience: item.at("experience").decode<List<Kind>>(),
    referees: item.at("referees").items().map(shown => @referee_in(shown)),
  })

  expect listed.sorted_by(one => one.person)
    == @searches[which].candidates(@recruitable(which), @callable(which))
  expect listed.map(one => one.rank()).is_sorted() and reply.at("total").int() == listed.size
}

fn Firm.expect_coverage(self, which: Which) {
  (reply, search) = (@get(which, "coverage"), @searches[which])
  expect reply.at("sectors").decode<List<plain.Coverage>>()
    == search.sectors.map(sector => search.coverage(sector))

  listed = reply.at("circles")
    .items()
    .map(
      item => (
        item.at("size").int(),
        item.at("members").items().map(id => @who(id.text())).sorted(),
        item.at("recommendations_inside").int(),
        item.at("recommendations_outside").int(),
      )
    )

  expected = search.circles().map(
    circle => (
      Int(circle.members.size),
      @callable(which).filter(person => circle.members.has(person)),
      circle.inside,
      circle.outside,
    )
  )

  expect listed.sorted() == expected.sorted() and listed.map(circle => -circle.0).is_sorted()
  @expect_held_back(which, reply)
}

// Everyone whom a search knows may be contacted, has declined, or is reported as held back.
fn Firm.expect_held_back(self, which: Which, report: json.Doc) {
  search = @searches[which]
  missing = everyone().filter(person => {
    search.sectors.any(sector => search.is_known_in(sector, person))
      and not @contactable().has(person)
      and not @has_declined(person)
  })

  listed = report.at("held_back").items()
  expect report.at("held_back_total").int() == missing.size
  expect listed.map(item => item.at("person").text())
    == missing.map(person => @ids[person]).sorted()
  for item in listed {
    resembled = @who(item.at("resembles_declined").text())
    expect @lookalikes(@who(item.at("person").text())).has(resembled)
  }
}

data Barred is Json { person: Text, name: Text, level: Level, reasons: List<Text> }

fn Firm.expect_barred(self, which: Which) {
  (reply, search) = (@get(which, "barred"), @searches[which])
  passed_over = @contactable().filter(person => {
    not @recruitable(which).has(person)
      and (search.sectors.any(sector => search.is_known_in(sector, person))
        or search.rulings.any(ruling => ruling.0 == person))
  })

  expected = passed_over.map(person => Barred {
    person: @ids[person],
    name: @details[person][0],
    level: if @callable(which).has(person) { :source_only } else { :no_contact },
    reasons: Set.of(@bars_on(which, person).map(bar => Text(bar.reason.name))).keys().sorted(),
  })

  expect reply.at("total").int() == expected.size
  expect json.decode_strict<List<Barred>>(reply.at("barred").json())
    == expected.sorted_by(one => one.person)
}

fn Firm.expect_advice(self, which: Which) {
  (reply, search) = (@get(which, "next?limit=20"), @searches[which])
  leads = search.leads(@callable(which), @hour)
  resting = Set.of(leads.filter(lead => lead.is_resting).map(lead => lead.person))
  expect reply.at("resting").int() == resting.size
  expect reply.at("is_finished").bool() == search.open_sectors().is_empty()
  expect reply.at("needs_new_sources").decode<List<Sector>>() == search.needs_new_sources(leads)

  // Each call is one of the best that are left. Ties may go either way.
  var left = leads.filter(lead => not lead.is_resting)
  for item in reply.at("calls").items() {
    (person, sector) = (@who(item.at("source").at("id").text()), item.at("sector").decode<Sector>())
    lead = copy left.first_where(one => one.person == person and one.sector == sector)
      else panic("P{person} shouldn't be offered for {sector}")
    expect left.all(other => lead.rank <= other.rank)
    expect item.at("recommendations").int() == lead.recommendations
    expect item.at("from_circle").bool() == lead.from_circle
    expect item.at("source_only").bool() != @recruitable(which).has(person)

    (kind, experience) = search.question(lead, @recruitable(which))
    text = item.at("question").at("text").text()
    expect item.at("question").at("kind").text() == kind and text.contains(sector.name)
    expect Kind.all.first_where(one => text.contains(one.name)) == experience
    left.retain(other => other.person != person)
  }

  expect left.is_empty()
  expect @get(which, "next").at("calls").items().map(item => item.json())
    == reply.at("calls").items().map(item => item.json()).first_items(1)
}

test "the reports agree with a plain model" (actions: Actions) with scenarios {
  set_time_limit(2m)
  with_server(() => {
    var firm = Firm()
    for action in actions { firm.act(action) }
  })
}

fn one_of<T: Copy>(edit rng: Rng, choices: [T]) -> T { choices[rng.below(choices.size)] }

// Most calls are answered and about ports, so that it comes to be well covered.
fn likely_call(edit rng: Rng) -> Call {
  outcome: plain.Outcome = match rng.below(40) {
    0 => :declined
    1..=8 => :no_answer
    else => :answered
  }

  var named = List<plain.Named>()
  for _ in 0..if outcome is :no_answer { 0 } else { rng.below(4) } {
    named.push(plain.Named {
      person: one_of(edit rng, everyone()),
      sector: if rng.below(5) == 0 { one_of(edit rng, Sector.all) } else { none },
      experience: rng.sample(Kind.all, rng.below(3)),
    })
  }

  sector: Sector = if rng.below(4) == 0 { :rail } else { :ports }
  Call { source: one_of(edit rng, everyone()), sector, outcome, named }
}

fn likely_edit(edit rng: Rng, who: Who) -> Action {
  var rest = all_empty
  for edit filling in rest { filling = one_of(edit rng, Filling.all) }
  :edited(who, one_of(edit rng, Name.all), one_of(edit rng, Email.all), rest)
}

fn likely_action(edit rng: Rng) -> Action {
  (which, who) = (Which(rng.below(6) / 5), one_of(edit rng, everyone()))
  match rng.below(100) {
    0 => :merged(who, one_of(edit rng, everyone()))
    1 => :declined(who)
    2 => :power_cut
    3..=4 => :revised(which, one_of(edit rng, Choice.all), one_of(edit rng, Choice.all))
    5..=8 => :revised(which, :swapped, :both)
    9..=12 => likely_edit(edit rng, who)
    13..=16 => :namesake(who)
    17..=22 => :starter(which, who, rng.sample(Sector.all, rng.below(3)))
    23..=27 => :corrected(which, rng.below(20), likely_call(edit rng))
    28..=31 => :deleted(which, rng.below(20))
    32..=46 => :hours_pass
    else => :call(which, likely_call(edit rng))
  }
}

// Names what's worth checking about the first search as it stands.
fn Firm.situations(self) -> List<Text> {
  search = @searches[0]
  coverage = search.coverage(:ports)
  ready = search.leads(@callable(0), @hour).filter(lead => not lead.is_resting)
  var found = [coverage.status] + coverage.shortfalls
  if Set.of(ready.map(lead => lead.from_circle)).size == 2 { found.push("circle and other leads") }
  if not @settled.is_empty() { found.push("namesake") }
  for candidate in search.candidates(@recruitable(0), @callable(0)) {
    if candidate.recommendations > 3 { found.push("more sources than referees") }
    if candidate.referees.size < min(candidate.recommendations, 3) { found.push("lost a referee") }
  }

  found + ready.map(lead => search.question(lead, @recruitable(0)).0)
}

const with_lookalike: List<Action> = [
  :edited(6, :ada, :blank, all_empty),
  :edited(7, :ada_spaced, :cfo, all_empty),
  :declined(7),
]

// Generated actions are too few and too even to explore a sector.
test "the reports agree with the model through long searches" with scenarios {
  set_time_limit(5m)
  var reached = Set<Text>()
  for seed in 0..20 {
    with_server(() => {
      var firm = Firm(), rng = random.new(u64(seed))
      if seed % 2 == 1 {
        for action in with_lookalike { firm.act(action) }
      }

      for _ in 0..80 {
        firm.act(likely_action(edit rng))
        reached.extend(firm.situations())
      }
    })
  }

  statuses = ["unexplored", "partly_covered", "well_covered"]
  shortfalls = ["few_sources", "few_names", "many_unheard", "single_chain", "little_overlap"]
  others = ["open", "fill_gap", "leave_circle", "circle and other leads", "namesake"]
  referees = ["more sources than referees", "lost a referee"]
  for situation in statuses[..] + shortfalls + others + referees { expect reached.has(situation) }
}

// The first five entries start with one name or the other, and the last two of them have declined.
const with_namesakes: List<Action> = [
  :edited(0, :ada, :blank, all_empty),
  :edited(1, :ada, :home, all_empty),
  :edited(2, :bo, :cfo, all_empty),
  :edited(3, :ada, :cfo, all_empty),
  :edited(4, :bo, :home, all_empty),
  :declined(3),
  :declined(4),
  :namesake(0),
]

fn directory_action(edit rng: Rng) -> Action {
  who = Who(rng.below(6))
  match rng.below(20) {
    0..=2 => :merged(who, Who(rng.below(6)))
    3 => :declined(who)
    4..=11 => likely_edit(edit rng, who)
    else => :namesake(who)
  }
}

test "the directory agrees with the model, however a few lookalikes are marked, corrected and merged"
    with scenarios {
  set_time_limit(5m)
  for seed in 0..20 {
    with_server(() => {
      var firm = Firm(), rng = random.new(u64(seed))
      for action in with_namesakes + List.filled_by(25, _ => directory_action(edit rng)) {
        firm.act(action)
        for entry in everyone() { _ = firm.look_up(entry) }
      }
    })
  }
}

fn likely_bar(edit rng: Rng) -> Bar {
  Bar { level: one_of(edit rng, Level.all), reason: one_of(edit rng, Reason.all) }
}

fn likely_listed(edit rng: Rng) -> NewListed {
  who = one_of(edit rng, everyone())
  target: Target = match rng.below(8) {
    0..=1 => :every_one
    2 => :part_of_word
    3 => :second_word(who)
    else => :only(who)
  }

  until = if rng.below(2) == 0 { some(Day(rng.below(4))) } else { none }
  NewListed {
    target,
    bar: likely_bar(edit rng),
    until,
    except: rng.sample(everyone(), rng.below(3)),
  }
}

fn barring_action(edit rng: Rng) -> Action {
  (which, who) = (Which(rng.below(6) / 5), one_of(edit rng, everyone()))
  role = one_of(edit rng, Role.all)
  match rng.below(30) {
    0 => :merged(who, one_of(edit rng, everyone()))
    1..=2 => :off_limits(none, List.filled_by(rng.below(3), _ => likely_listed(edit rng)))
    3..=5 => :off_limits(which, List.filled_by(rng.below(4), _ => likely_listed(edit rng)))
    6..=8 => :ruled(role, which, who, likely_bar(edit rng))
    9..=12 => :ruled(role, which, who, none)
    else => likely_action(edit rng)
  }
}

test "the reports agree with the model as people are barred, excepted, merged and let back"
    with scenarios {
  set_time_limit(5m)
  for seed in 0..20 {
    with_server(() => {
      var firm = Firm(), rng = random.new(u64(seed))
      for who in everyone() {
        firm.edit_entry(who, Name.all[who % 3], :blank, [:empty, :given, :empty])
      }

      for _ in 0..60 { firm.act(barring_action(edit rng)) }
    })
  }
}
