import ./sketch { search }

// Writes each person, and then their chain.
fn traced(calls: Str) -> Text {
  of(search("", calls).calls).map((person, chain) => "{person}{chain}").join(" ")
}

test "a chain takes in everyone who was reached through its first source" {
  expect traced("a>bc b>d d>a") == "aa ba ca da"
}

test "chains stay apart when they meet" { expect traced("a>x b>xa x>y") == "aa xa bb ya" }

test "someone who is named before they give any names doesn't begin a chain" {
  expect traced("a>b b>x") == "aa ba xa"
  expect traced("b> a>b b>x") == "aa ba xa"
}

test "naming yourself doesn't begin a chain" {
  expect traced("b>b") == ""
  expect traced("b>b a>b b>x") == "aa ba xa"
  expect traced("b>by a>b b>x") == "bb yb aa xb"
}
