// A scene for asking what becomes of someone once they've been named.
import json
import server/scenarios { TestClient }
import ./client { add_person, add_search, add_starter, log_in, record }
import ../state { Details }

// Ann is the search's starting source.
pub data Scene { owner: TestClient, search: Text, ann: Text }

pub fn Scene.new() -> Scene {
  owner = log_in("owner")
  search = add_search(owner)
  Scene { owner, search, ann: add_starter(owner, search, "Ann") }
}

fn Scene.add(self, details: Details) -> Text {
  @owner.post("/people", json.encode(details)).text_at("id")
}

// Adds someone whom Ann names, with wanted experience, and returns their id.
pub fn Scene.named(self, details: Details) -> Text {
  id = @add(details)
  record(@owner, @search, @ann, [id])
  id
}

pub fn Scene.declined(self, details: Details) -> ignorable Text {
  id = @add(details)
  client.decline(@owner, id)
  id
}

pub fn Scene.mark_namesake(self, person: Str, of: Str) {
  body = json.object().put("of", of).finish()
  expect @owner.post("/people/{person}/namesake", body).status() == 200
}

// Someone who's held back has the id of whom they resemble.
pub type Standing = offered | held_back(Text) | barred

// All four reports have to agree about it.
pub fn Scene.standing(self, person: Str) -> Standing {
  coverage = json.parse(@owner.get("{@search}/coverage").body)
  held = coverage.at("held_back").items().filter(item => item.at("person").text() == person)
  is_barred = @owner.get("{@search}/barred").contains(person)
  for route in ["next?limit=20", "candidates"] {
    expect @owner.get("{@search}/{route}").contains(person) == (held.is_empty() and not is_barred)
  }

  if held is [item] { return :held_back(item.at("resembles_declined").text()) }
  if is_barred { :barred } else { :offered }
}

// Has this person name someone new, and returns whether they're then listed as that one's referee.
pub fn Scene.becomes_referee(self, person: Str) -> Bool {
  oda = add_person(@owner, "Oda")
  record(@owner, @search, person, [oda])
  listed = json.parse(@owner.get("{@search}/candidates").body)
  listed.at("candidates").items().any(item => {
    item.at("person").at("id").text() == oda and item.at("referees").json().contains(person)
  })
}
