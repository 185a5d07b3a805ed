import ./fieldwork { Starter }
import ./helpers/sketch { at, call, search }

fn order(work: Fieldwork) -> Text {
  in_order(find(work, places.all(work.sectors)), work, coverage.report(work))
    .map(lead => lead.person)
    .join("")
}

test "a starting source whom nobody has named comes first, and nobody is asked twice" {
  expect order(search("ab", "")) == "ab"
  expect order(search("ab", "a>xy")) == "bxy"
}

test "a circle's names come last, unless someone outside it gave them too" {
  expect order(search("ae", "a>bxy b>a e>fy f>g g>z")) == "yzx"
}

test "a quiet chain comes before a busy one, and a fresh name before a familiar one" {
  expect order(search("ae", "a>bxy b>x e>z")) == "zyx"
}

test "a chain is busy or quiet by who was named in the lead's own sector" {
  var work = search("ae", "p>r a>px p>y e>z")
  work.sectors.push("rail")
  work.calls[0].sector = 1
  work.calls[0].suggestions[0].sector = 1

  // In ports, p is in a's chain, so y is no fresher than x.
  expect order(work) == "rzxy"
}

test "the sector that has had the fewest sources comes first" {
  var work = search("ab", "a>x")
  work.sectors.push("rail")
  work.starters.push(Starter { person: "x", sectors: at([1]) })
  expect order(work) == "xbx"
}

test "someone who doesn't pick up moves down, and is dropped after three calls" {
  var work = search("ab", "")
  for expected in ["ba", "ba", "b"] {
    work.calls.push(Call { ..call("a"), outcome: :no_answer })
    expect order(work) == expected
  }
}
