// What a start of the server does to the firm's accounts.
import json
import server/scenarios { anonymous, as_user, TestClient }
import ./helpers/client { add_person, colleague_id, hire, log_in, with_server }

fn start_with_owner(name: Str) {
  scenarios.start(["OWNER_NAME={name}", "OWNER_PASSWORD={name} password"])
}

// Returns the reply's status.
fn remove(name: Str, by: TestClient) -> Int {
  by.delete("/colleagues/{colleague_id(name, by)}").status()
}

fn try_login(name: Str, password: Str) -> scenarios.Reply {
  anonymous().post("/login", json.object().put("name", name).put("password", password).finish())
}

test "a start with a new owner lets the firm shut out the earlier one, and keep its data"
    with scenarios {
  with_server(() => {
    owner = log_in("owner")
    (pat, ivo) = (hire(owner, "pat", "partner"), add_person(owner, "Ivo"))
    change = `{"old_password":"owner password","new_password":"nobody else knows"}`
    first = as_user("owner").with_login(owner.post("/password", change))

    start_with_owner("owner2")
    second = log_in("owner2")
    for caller in [first, pat, second] { expect remove("owner2", by: caller) == 403 }
    expect remove("owner", by: pat) == 403
    expect remove("owner", by: second) == 204

    for has_restarted in [false, true] {
      if has_restarted { start_with_owner("owner") }
      expect first.get("/people/{ivo}").status() == 401
      for password in ["owner password", "nobody else knows"] {
        expect try_login("owner", password).status() == 401
      }

      expect pat.get("/people/{ivo}").text_at("name") == "Ivo"
    }

    start_with_owner("owner3")
    expect remove("owner3", by: second) == 403
    expect remove("owner2", by: log_in("owner3")) == 204
  })
}

// "owner" is the first owner, and "pat" is a partner whom they added.
type Name = owner | pat | ola | uma | eve | zed
type Drawn = Name where it != :zed

// The password that a start is given.
type Password = usual | other | short | missing

type Step = start(Drawn, Password) | start_with_no_owner | removal(by: Drawn, of: Drawn)
type Steps = List<Step> where it.size <= 10

// `accounts` has everyone who has had one, with the partner first and then the owners in order.
// `used` has the names that a start has made an account for, or found one for.
type Firm {
  accounts: List<Name>,
  clients: Map<Name, TestClient>,
  passwords: Map<Name, Text>,
  used: Set<Name> = Set.of([Name.owner]),
}

fn Firm.start(edit self, name: Name, kind: Password) {
  password: Text = match kind {
    :usual => "{name} password"
    :other => "another password"
    :short => "short"
    :missing => ""
  }

  scenarios.start(["OWNER_NAME={name}", "OWNER_PASSWORD={password}"])
  if @clients.has(name) { @used.add(name) }
  if kind is :usual | :other and @used.add(name) {
    @accounts.retain(earlier => earlier != name)
    @accounts.push(name)
    @clients[name] = as_user(name.name).with_login(try_login(name.name, password))
    @passwords[name] = password
  }
}

fn Firm.remove(edit self, by: Name, of: Name) {
  if not @clients.has(by) or not @clients.has(of) { return }
  is_later = @accounts.find(by) is some(own) and @accounts[..own].has(of)
  expect remove(of.name, @clients[by]) == if is_later { 204 } else { 403 }
  if is_later {
    expect @clients.swap_remove(of) is some(gone) and gone.get("/people").status() == 401
    expect try_login(of.name, @passwords[of]).status() == 401
  }
}

fn check_steps(steps: [Step]) {
  with_server(() => {
    owner = log_in("owner")
    ivo = add_person(owner, "Ivo")
    var firm = Firm {
      accounts: [:pat, :owner],
      clients: Map.of_pairs([(Name.pat, hire(owner, "pat", "partner")), (Name.owner, owner)]),
      passwords: Map.of([Name.pat, Name.owner], name => (name, "{name} password")),
    }

    for step in steps {
      match step {
        :start(name, password) => firm.start(name, password)
        :start_with_no_owner => scenarios.start(["OWNER_NAME=", "OWNER_PASSWORD=another password"])
        :removal(by, of) => firm.remove(by, of)
      }

      for name, client in firm.clients {
        expect client.get("/colleagues").int_at("colleagues.size") == firm.clients.size
        expect client.get("/people/{ivo}").status() == 200
        expect try_login(name.name, firm.passwords[name]).status() == 200
      }
    }

    // Whatever has happened, a new owner is safe from everyone, and can shut them all out.
    firm.start(:zed, :usual)
    for name in Name.all { firm.remove(by: name, of: :zed) }
    for name in Name.all { firm.remove(by: :zed, of: name) }
    expect firm.clients.keys() == [:zed]
  })
}

test "an owner can remove just those who came before, and only a new owner's start adds an account" (
  steps: Steps,
) with scenarios {
  set_time_limit(2m)
  check_steps(steps)
}

test "a colleague's name can be an owner's once they've left, unless a start has tried it"
    with scenarios {
  (start, removal) = (Step.start(:pat, :other), Step.removal(by: :owner, of: :pat))
  check_steps([
    :start(each(Name.pat, Name.ola), each(Password.all)),
    removal,
    start,
    removal,
    start,
  ])
}
