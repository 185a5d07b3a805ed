import ./helpers/sketch { at, search }

fn listed(work: Fieldwork) -> Text {
  ranked(work).map(candidate => "{candidate.person}{candidate.recommended_by.size}").join(" ")
}

test "a source counts once for a person, and not at all for themselves" {
  expect listed(search("ab", "a>xxxya a>x b>y")) == "y2 x1"
  expect listed(search("a", "")) == ""
}

test "having more of the experience comes before being recommended more" {
  var work = search("ab", "a>xyz b>xy")
  work.experience.push("mergers")
  work.calls[0].suggestions[2].experience.add(1)
  work.calls[1].suggestions[1].experience = at([1])
  expect listed(work) == "y2 z1 x2"
}

test "someone with none of the wanted experience, or in a dropped sector, isn't a candidate" {
  var work = search("a", "a>wxyz")
  work.calls[0].suggestions[0].experience = at([])
  work.calls[0].suggestions[1].experience = Places.of(["no longer wanted"], work.experience)
  work.calls[0].suggestions[2].sector = places.find("dropped", work.sectors)
  expect listed(work) == "z1"
}

test "being heard from two chains counts for more than being popular in one" {
  expect listed(search("ae", "a>xbcy b>x c>x e>y")) == "y2 x3 b1 c1"
}

test "naming someone in a dropped sector doesn't make a referee the earliest" {
  var work = search("abc", "a>x b>x c>x a>x b>x")
  work.calls[0].suggestions[0].sector = none
  expect ranked(work)[0].referees(work).map(referee => referee.source) == ["b", "c", "a"]
}
