import random
import ./fieldwork { Call, Starter, Suggestion }
import ./helpers/sketch { at, call, search }

fn next_day(work: Fieldwork) -> Advice { advise(work, Moment.epoch() + 24h, 10) }
fn first_question(work: Fieldwork) -> Question { next_day(work).steps[0].question }

test "the question is open at first, and then asks for the experience that's scarcest" {
  expect first_question(search("a", "")).kind == :open

  var work = search("a", "a>xyz")
  expect first_question(work).kind == :open

  work.experience.push("mergers")
  expect first_question(work).text == "Who in ports has experience of mergers?"
}

test "when only a circle's leads are left, the question looks outside it" {
  expect first_question(search("a", "a>b b>ax")).kind == :leave_circle
}

test "someone who was just called rests for a day" {
  var work = search("a", "")
  work.calls.push(Call { ..call("a"), outcome: :no_answer })
  early = advise(work, Moment.epoch() + 24h - 1ms, 10)
  expect early.steps.is_empty() and early.resting == 1
  expect next_day(work).steps.size == 1
}

test "someone who knows two sectors is offered once" {
  var work = search("a", "")
  work.sectors.push("rail")
  work.starters.push(Starter { person: "a", sectors: at([1]) })
  expect next_day(work).steps.size == 1
}

test "a sector needs a new source if it has no leads, or only one chain" {
  expect next_day(search("ab", "a> b>")).needs_new_sources == ["ports"]
  expect next_day(search("a", "a>xy")).needs_new_sources == ["ports"]
  expect next_day(search("ab", "a>xy")).needs_new_sources.is_empty()
}

test "the calls stop once every sector is well covered" {
  advice = next_day(search("abcde", "a>vwx b>wxy c>xyz d>yzv e>zvw"))
  expect advice.is_finished and advice.steps.is_empty() and advice.needs_new_sources.is_empty()
}

// Follows the guide through an invented field of 60 people in four cliques. Each source gives five
// names, mostly from their own clique. Returns how many people had been heard of when it stopped.
fn explore(seed: u64) -> Int {
  var rng = random.new(seed), work = search("", ""), heard = Set<Int>(), now = Moment.epoch()
  for person in 0..60 { work.contactable.add("{person}") }
  for clique in 0..3 {
    work.starters.push(Starter { person: "{clique * 15}", sectors: at([0]) })
  }

  while advise(work, now, 1).steps.first() is some(step) {
    source = step.lead.person.to_int() else panic("everyone here has a number")
    named = List.filled_by(5, _ => if rng.below(4) == 0 {
      rng.below(60)
    } else {
      source / 15 * 15 + rng.below(15)
    })

    heard.extend(named.filter(person => person != source))
    suggestions =
      named.map(person => Suggestion { person: "{person}", sector: 0, experience: at([0]) })
    work.calls.push(Call {
      source: "{source}",
      sector: 0,
      outcome: :answered,
      suggestions,
      at: now,
    })

    now += 1h
  }

  heard.size
}

test "a team that follows the guide has heard of most of a field when it stops" {
  heard = List.filled_by(40, seed => explore(u64(seed))).sorted()
  expect heard[heard.size / 10] >= 48  // In nine runs of ten, it has heard of 80%.
}
