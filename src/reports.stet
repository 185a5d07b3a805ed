// The routes that say what a search has found, and whom to call next. Each works its answer out
// afresh, so that a merge, a decline or a bar shows at once.
import format
import json { Json }
import server/http { Request, SignedIn }
import server/verbs { Verbs }
import ./bars { has_bar, is_barred }
import ./candidates { Candidate }
import ./circles
import ./coverage { Coverage }
import ./directory { has_declined }
import ./fieldwork { Fieldwork, Level }
import ./guide { Advice, Question }
import ./leads { Lead }
import ./loading { load }
import ./lookalikes { is_lookalike }
import ./paging { PageSize }
import ./places { Place }
import ./referrals { Referral }
import ./state { database, Details, State, whole_firm }

pub fn add_routes(edit router: http.Router<Text>) {
  // A search at its limits takes about a second. `slow` isn't enough for that, since on a busy
  // machine such a report is still sometimes stopped at the usual CPU limit.
  router.with(http.Options { cpu: 10s }, group => {
    group.read("GET /searches/:id/next", show_next)
    group.read("GET /searches/:id/candidates", show_candidates)
    group.read("GET /searches/:id/coverage", show_coverage)
    group.read("GET /searches/:id/barred", show_barred)
  })
}

// Someone who is put forward, as a candidate, a source or a referee.
data Offered is Json { id: Text, details: format.Flat<Details> }

fn offer(state: State, person: Str) -> Offered {
  proved require not has_declined(state, person)
  proved require not is_lookalike(state, person)

  Offered { id: person, details: format.Flat(directory.entry(state, person).details) }
}

data StepView is Json {
  source: Offered,
  sector: Text,
  question: Question,
  recommendations: Int,
  from_circle: Bool,
  source_only: Bool,
}

data AdviceView is Json {
  calls: List<StepView>,
  resting: Int,
  needs_new_sources: List<Text>,
  is_finished: Bool,
}

type StepCount = Int where 1 <= it <= 20
data HowMany is http.Query { limit: StepCount = 1 }

// This is a read, and not a write that reserves a source, because a write's response is kept for
// retries, and a retry could then offer someone who has since declined.
fn show_next(_: SignedIn<Text>, request: Request, id: Str, wanted: HowMany) -> AdviceView {
  now = Clock.now()
  database.read(request, state => next_calls(state, id, now, wanted.limit))
}

fn next_calls(state: State, id: Str, now: Moment, limit: StepCount) -> AdviceView {
  claim if succeeds {
    every call in result.calls {
      call.recommendations == referrals.recommendations(load(state, id, now).calls, call.source.id)
    }
  }

  // Nobody is rung against a bar, or pitched a job that they can't be offered.
  claim if succeeds {
    every call in result.calls {
      not has_bar(state, id, now, call.source.id, :no_contact)
        and call.source_only == is_barred(state, id, now, call.source.id)
    }
  }

  // It's the guide's own list, in the guide's order.
  claim if succeeds {
    chosen = guide.advise(load(state, id, now), now, limit).steps
    result.calls.size == chosen.size and every at, call in result.calls {
      call.source.id == chosen[at].lead.person and call.from_circle == chosen[at].lead.from_circle
    }
  }

  claim if succeeds {
    result.is_finished
      == every found in coverage.report(load(state, id, now)) { found.status is :well_covered }
  }

  work = load(state, id, now)
  Advice { steps, resting, needs_new_sources, is_finished } = guide.advise(work, now, limit)
  var calls = List<StepView>()
  for step in steps {
    Lead { person, sector, recommendations, from_circle, .. } = step.lead
    calls.push(StepView {
      source: offer(state, person),
      sector: work.sectors[sector],
      question: step.question,
      recommendations,
      from_circle,
      source_only: not work.may_recruit(person),
    })
  }

  AdviceView { calls, resting, needs_new_sources, is_finished }
}

data RefereeView is Json { source: Offered, experience: List<Text> }

data CandidateView is Json {
  person: Offered,
  recommendations: Int,
  chains: Int,
  sectors: List<Text>,
  experience: List<Text>,
  referees: List<RefereeView>,
}

data CandidateList is Json { total: Int, candidates: List<CandidateView> }

data Window is http.Query { skip: Size = 0, limit: PageSize = 50 }

fn Window.of<T>(self, all: [T]) -> [T] { all[min(@skip, all.size)..].first_items(@limit) }

fn show_candidates(_: SignedIn<Text>, request: Request, id: Str, window: Window) -> CandidateList {
  now = Clock.now()
  database.read(request, state => candidate_list(state, id, now, window))
}

fn candidate_list(state: State, id: Str, now: Moment, window: Window) -> CandidateList {
  claim if succeeds {
    every listed in result.candidates { not is_barred(state, id, now, listed.person.id) }
  }

  // A client's own staff are never put forward, under any entry that they've had, unless a partner
  // has limited that bar.
  claim if succeeds {
    every entry: Text, scope: Text {
      if (scope == id or scope == whole_firm)
          and state.entries.row(entry) is some(row)
          and state.off_limits.row(scope) is some(list)
          and list.organizations.any(bar => {
            bar.name == row.details.organization and bar.until is none and bar.except.is_empty()
          }) {
        every listed in result.candidates { listed.person.id != row.person }
      }
    }
  }

  claim if succeeds {
    every listed in result.candidates {
      listed.recommendations
        == referrals.recommendations(load(state, id, now).calls, listed.person.id)
    }
  }

  // Nobody is rung for a reference against a bar, or about something that they didn't say.
  claim if succeeds {
    every listed in result.candidates {
      every referee in listed.referees {
        not has_bar(state, id, now, referee.source.id, :no_contact)
          and is_true_referee(load(state, id, now), referee, listed.person.id)
      }
    }
  }

  work = load(state, id, now)
  ranked = candidates.ranked(work)
  views = window.of(ranked).map(candidate => candidate_view(state, work, candidate))
  CandidateList { total: ranked.size, candidates: views }
}

fn candidate_view(state: State, work: Fieldwork, candidate: Candidate) -> CandidateView {
  proved require every person in work.contactable {
    not has_declined(state, person) and not is_lookalike(state, person)
  }

  proved require work.contactable.has(candidate.person) and candidate.has_true_sources(work.calls)

  claim result.person.id == candidate.person
  claim result.recommendations == referrals.recommendations(work.calls, candidate.person)
  claim every referee in result.referees {
    work.contactable.has(referee.source.id) and is_true_referee(work, referee, candidate.person)
  }

  Candidate { person, recommended_by, chains, sectors, experience } = candidate
  proof referrals.each_counts_once(recommended_by.keys(), work.calls, person)
  CandidateView {
    person: offer(state, person),
    recommendations: recommended_by.size,
    chains,
    sectors: sectors.names(work.sectors),
    experience: experience.names(work.experience),
    referees: candidate.referees(work).map(referee => RefereeView {
      source: offer(state, referee.source),
      experience: referee.experience.names(work.experience),
    }),
  }
}

spec fn is_true_referee(work: Fieldwork, shown: RefereeView, person: Str) -> Bool {
  referrals.recommended(work.calls, shown.source.id, person) and every name in shown.experience {
    any kind: Place {
      work.experience.get(kind) == name
        and referrals.vouched(work.calls, shown.source.id, person, kind)
    }
  }
}

// `members` leaves out those who can't be contacted, and `size` doesn't.
data CircleView is Json {
  size: Int,
  members: List<Text>,
  recommendations_inside: Int,
  recommendations_outside: Int,
}

// This has no details, since these people mustn't be contacted.
data HeldBackView is Json { person: Text, resembles_declined: Text }

const max_held_back_listed = 50

data CoverageReport is Json {
  sectors: List<Coverage>,
  circles: List<CircleView>,
  held_back_total: Int,
  held_back: List<HeldBackView>,
}

fn show_coverage(_: SignedIn<Text>, request: Request, id: Str) -> CoverageReport {
  now = Clock.now()
  database.read(request, state => {
    work = load(state, id, now)
    heard = referrals.of(work)
    views = circles.find(heard).map(circle => CircleView {
      size: circle.members.size,
      members: circle.members.filter(member => work.contactable.has(member)),
      recommendations_inside: circle.inside,
      recommendations_outside: circle.outside,
    })

    held = held_back(work, in_current_sectors(work, heard))
    CoverageReport {
      sectors: coverage.report(work),
      circles: views,
      held_back_total: held.size,
      held_back: held.first_items(max_held_back_listed),
    }
  })
}

// Returns the lookalikes among these people, once each and in order of id.
fn held_back(work: Fieldwork, people: [Text]) -> List<HeldBackView> {
  var found = Map<Text, Text>()
  for person in people {
    if work.obstacles.get(person) is some(:lookalike(other)) { found[person] = other }
  }

  found.keys().sorted().map(person => HeldBackView { person, resembles_declined: found[person] })
}

// Returns the starting sources for a current sector, and those whom someone else named in one. It
// may have repeats.
fn in_current_sectors(work: Fieldwork, heard: [Referral]) -> List<Text> {
  starting = work.starters.filter(one => not one.sectors.is_empty()).map(one => one.person)
  starting + heard.map(referral => referral.person)
}

// This has no contact details.
data BarredView is Json { person: Text, name: Text, level: Level, reasons: List<Text> }

data BarredList is Json { total: Int, barred: List<BarredView> }

fn show_barred(_: SignedIn<Text>, request: Request, id: Str, window: Window) -> BarredList {
  now = Clock.now()
  database.read(request, state => {
    work = load(state, id, now)
    var levels = Map<Text, Level>()
    for person in in_current_sectors(work, referrals.of(work)) + work.bars.ruled_people() {
      if work.obstacles.get(person) is some(:barred(level)) { levels[person] = level }
    }

    passed_over = levels.keys().sorted()
    views = window.of(passed_over).map(person => BarredView {
      person,
      name: directory.entry(state, person).details.name,
      level: levels[person],
      reasons: work.bars.reasons_for(state, person),
    })

    BarredList { total: passed_over.size, barred: views }
  })
}
