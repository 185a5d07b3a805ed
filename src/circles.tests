import ./helpers/sketch { search }

fn found(calls: Str) -> List<Text> {
  find(referrals.of(search("", calls)))
    .map(circle => "{circle.members.join("")} {circle.inside} {circle.outside}")
}

test "recommendations that never come back make no circle" {
  expect found("").is_empty() and found("a>abc b>c c>d").is_empty()
}

test "a circle may be a pair or a longer ring, and a repeated name counts once" {
  expect found("a>bbx b>a x>y y>z z>xq") == ["xyz 3 1", "ab 2 1"]
}
