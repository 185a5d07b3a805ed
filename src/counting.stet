// Lemmas for showing that the code counts each person once. The claims count over a list that has
// everyone once, and the code counts the members of a Set or a Map.

pub proof fn same_people(found: [Text], everyone: [Text], test: fn(Text) -> Bool) {
  require found.all_distinct(person => person), everyone.all_distinct(person => person)
  require every person in found { everyone.has(person) }
  require every person in everyone { found.has(person) or not test(person) }
  claim found.count(test) == everyone.count(test)

  // Neither list has a repeat, and each has all of the other's people, so neither is longer.
  prove found.filter(test).all_distinct(person => person)
  prove everyone.filter(test).all_distinct(person => person)  // the same, the other way round

  pigeonhole(found.filter(test), person => person, everyone.filter(test))
  pigeonhole(everyone.filter(test), person => person, found.filter(test))
}

pub proof fn size_of_set(found: Set<Text>, everyone: [Text], test: fn(Text) -> Bool) {
  require everyone.all_distinct(person => person)
  require every person: Text { found.has(person) == (everyone.has(person) and test(person)) }
  claim found.size == everyone.count(test)

  same_people(found.keys(), everyone, test)
}

pub proof fn in_step(
  counts: [Size],
  passes: fn(Size) -> Bool,
  people: [Text],
  test: fn(Text) -> Bool,
) {
  require counts.size == people.size
  require every at, person in people { passes(counts[at]) == test(person) }
  claim counts.count(passes) == people.count(test)

  if people.size > 0 {
    in_step(counts[..counts.size - 1], passes, people[..people.size - 1], test)
  }
}
