// Runs generated work through the server and through a slow, plain model, and compares what they
// report. The model is written from the spec's words, and calls none of the server's code.
import server/scenarios { TestClient }
import ./client {
  add_person, add_search, add_starter, call_body, decline, log_in, merge, with_server,
}

// There are few entries, so that the actions overlap. The first three are starting sources.
const entry_count = 7
type Who = Int where 0 <= it < entry_count
type Named = List<Who> where it.size <= 6
type Action = call(Who, Named) | merged(Who, Who) | declined(Who)
type Actions = List<Action> where it.size <= 20

type Model {
  person_of: List<Int> = List.filled_by(entry_count, entry => entry),
  calls: List<(Int, List<Int>)> = [],
  declined: List<Int> = [],
}

fn everyone() -> List<Int> { List.filled_by(entry_count, entry => entry) }

fn Model.is_among(self, person: Int, entries: [Int]) -> Bool {
  entries.any(entry => @person_of[entry] == person)
}

fn Model.is_known(self, person: Int) -> Bool {
  @is_among(person, [0, 1, 2]) or @calls.any(((_, named)) => @is_among(person, named))
}

fn Model.recommenders(self, person: Int) -> List<Int> {
  everyone().filter(
    other => other != person and @calls.any(((source, named)) => {
      @person_of[source] == other and @is_among(person, named)
    })
  )
}

// Follows the referrals back to someone whom nobody had named when they first gave names.
fn Model.origin(self, person: Int) -> Int {
  for (source, named) in @calls {
    if @person_of[source] == person and not named.is_empty() { break }
    if @is_among(person, named) { return @origin(@person_of[source]) }
  }

  person
}

fn Model.count_chains(self, sources: [Int]) -> Int {
  Set.of(sources.map(source => @origin(source))).size
}

fn Model.expect_reports(self, client: TestClient, search: Str, ids: [Text]) {
  named = everyone().filter(person => not @recommenders(person).is_empty())
  listed = client.get("{search}/candidates")
  expect listed.int_at("total") == named.count(person => not @is_among(person, @declined))
  for at in 0..listed.int_at("total") {
    person = ids.find(listed.text_at("candidates.{at}.person.id")) else panic("an unknown id")
    expect named.has(person) and not @is_among(person, @declined)
    expect listed.int_at("candidates.{at}.recommendations") == @recommenders(person).size
    expect listed.int_at("candidates.{at}.chains") == @count_chains(@recommenders(person))
  }

  report = client.get("{search}/coverage")
  expected = [
    ("names", named.size),
    ("heard_once", named.count(person => @recommenders(person).size == 1)),
    ("heard_twice", named.count(person => @recommenders(person).size == 2)),
    ("heard_across_chains", named.count(person => @count_chains(@recommenders(person)) > 1)),
    ("chains", @count_chains(named.flat_map(person => @recommenders(person)))),
  ]

  for (field, count) in expected { expect report.int_at("sectors.0.tally.{field}") == count }

  is_open = report.text_at("sectors.0.status") != "well_covered"
  next = client.get("{search}/next?limit=20")
  for person in everyone() {
    was_called = @is_among(person, @calls.map(call => call.0))
    is_lead = @is_known(person) and not was_called and not @is_among(person, @declined)
    expect next.contains(ids[person]) == (is_open and is_lead)
  }
}

test "the reports agree with a plain model" (actions: Actions) with scenarios {
  set_time_limit(2m)
  with_server(() => {
    owner = log_in("owner")
    search = add_search(owner)
    ids = everyone().map(entry => {
      if entry < 3 { add_starter(owner, search, "P{entry}") } else { add_person(owner, "P{entry}") }
    })

    var model = Model {}
    for action in actions {
      match action {
        :call(source, named) => {
          reply = owner.post("{search}/calls", call_body(ids[source], named.map(who => ids[who])))
          is_known = model.is_known(model.person_of[source])
          expect reply.status() == if is_known { 201 } else { 409 }
          if is_known { model.calls.push((source, named.map(who => Int(who)))) }
        }
        :merged(duplicate, kept) => {
          merge(owner, ids[duplicate], into: ids[kept])
          (from, to) = (model.person_of[duplicate], model.person_of[kept])
          model.person_of = model.person_of.map(person => if person == from { to } else { person })
        }
        :declined(who) => {
          decline(owner, ids[who])
          model.declined.push(who)
        }
      }

      model.expect_reports(owner, search, ids)
    }
  })
}
