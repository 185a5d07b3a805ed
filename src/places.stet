// A report refers to a sector, or a kind of experience, by its place in the search's list. A large
// search mentions them millions of times, which is too many copies of their names.

pub type Place = Int where 0 <= it < 32

// A set of places.
pub type Places { bits: u32 = 0 }
pub Places is Equal

pub fn Places.new() -> Places { Places {} }

// The places that `names` have in `list`. Any that are no longer in it are left out.
pub fn Places.of(names: [Text], list: [Text]) -> Places {
  claim every place: Place {
    if result.has(place) { list.get(place) is some(name) and names.has(name) }
  }

  var found = Places()
  for name in names {
    if find(name, list) is some(place) { found.add(place) }
  }

  found
}

pub fn find(name: Str, list: [Text]) -> Place? { Place(try list.find(name)) }

pub fn Places.add(edit self, place: Place) {
  claim every other: Place { @has(other) == ((old self).has(other) or other == place) }

  @bits |= u32(1) << place
}

pub fn Places.add_all(edit self, other: Places) {
  claim every place: Place { @has(place) == ((old self).has(place) or other.has(place)) }

  @bits |= other.bits
}

pub fn Places.has(self, place: Place) -> Bool { ((@bits >> place) & 1) == 1 }
pub fn Places.is_empty(self) -> Bool { @bits == 0 }
pub fn Places.count(self) -> Int { @bits.count_ones() }

pub fn all(list: [Text]) -> List<Place> { List.filled_by(list.size, at => Place(at)) }

pub fn Places.names(self, list: [Text]) -> List<Text> {
  claim every name in result {
    any place: Place { @has(place) and list.get(place) == name }
  }

  all(list).filter(place => @has(place)).map(place => list[place])
}

test "names are turned into places and back, in the list's order" {
  list: List<Text> = ["a", "b", "c"]
  picked = Places.of(["c", "dropped", "a", "c"], list)
  expect picked.count() == 2 and picked.names(list) == ["a", "c"]
}
