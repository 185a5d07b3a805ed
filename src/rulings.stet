// The routes that rule one person out of one search. Each accepts any of the person's ids.
import error
import server/http { Request, Response, SignedIn }
import server/verbs { Verbs }
import ./accounts { partner_role }
import ./directory
import ./legible
import ./state { database, Ruling, State }

pub fn add_routes(edit router: http.Router<Text>) {
  // allow(mass-assignment): a colleague sets every field of a ruling
  router.write("PUT /searches/:id/ruled-out/:person", rule_out)
  router.write("DELETE /searches/:id/ruled-out/:person", lift)
}

fn rule_out(
  caller: SignedIn<Text>,
  request: Request,
  id: Str,
  person: Str,
  ruling: Ruling,
) -> Response {
  database.write(request, caller, (state, tx) => {
    legible.check_reason("reason", ruling.reason)
    state.check_search(id)
    kept = error.found(directory.find(state, person))
    _ = remove_rulings(edit state, id, kept, tx.role >= partner_role)
    state.rulings.insert((id, kept), ruling)
    http.empty(204)
  })
}

fn lift(caller: SignedIn<Text>, request: Request, id: Str, person: Str) -> Response {
  database.write(request, caller, (state, tx) => {
    kept = error.found(directory.find(state, person))
    had_any = remove_rulings(edit state, id, kept, tx.role >= partner_role)
    if not had_any { fail error.not_found() }
    http.empty(204)
  })
}

// Removes the ruling on each of this person's entries, and returns whether there were any.
fn remove_rulings(edit state: State, search: Str, person: Str, is_partner: Bool) -> Bool {
  claim identical(state, State { ..old state, rulings: state.rulings })

  claim if succeeds and not is_partner {
    every entry: Text {
      if state.entries.row(entry)?.person == person {
        (old state).rulings.row((search, entry))?.level != :no_contact
      }
    }
  }

  // All of this person's go, in this search, and nobody else's.
  claim every id: Text, entry: Text {
    state.rulings.row((id, entry))
      == if succeeds and id == search and state.entries.row(entry)?.person == person {
        none
      } else {
        (old state).rulings.row((id, entry))
      }
  }

  ruled = directory.entries_of(state, person).filter(entry => state.rulings.has((search, entry)))
  if not is_partner
      and ruled.any(entry => state.rulings.get((search, entry))?.level == :no_contact) {
    fail error.forbidden("Only a partner can replace or lift a no_contact ruling.")
  }

  for done, gone in ruled {
    invariant every id: Text, entry: Text {
      state.rulings.row((id, entry))
        == if id == search and ruled[..done].has(entry) {
          none
        } else {
          (old state).rulings.row((id, entry))
        }
    }

    state.rulings.remove((search, gone))
  }

  not ruled.is_empty()
}
