# Referral Search Call Guide

An HTTP service for one executive search firm. A partner says which sectors and experience a search wants, and researchers record whom each source suggests. The service chooses the next source and question, lists the candidates, and estimates how much of each sector is still unexplored.

## Running it

    stet build
    OWNER_NAME=owner OWNER_PASSWORD='a long password' tmp/main

It listens on 127.0.0.1:8080 and saves its data in data/. `HOST`, `PORT` and `DATA` change those. The two owner settings make the first account, and are only needed once.

To try it, load the sample search, whose people are all invented. That only works on an empty directory, and people can't be removed, so use a `DATA` folder that you'll throw away.

    field() { python3 -c "import json, sys; print(json.load(sys.stdin)$1)"; }
    TOKEN=$(curl -s 127.0.0.1:8080/login --json '{"name": "owner", "password": "a long password"}' | field '["token"]')
    api() { route=$1; shift; curl -s -H "Authorization: Bearer $TOKEN" "127.0.0.1:8080$route" "$@"; }

    SEARCH=/searches/$(api /sample -X POST | field '["id"]')
    api $SEARCH/next
    api $SEARCH/candidates
    api $SEARCH/coverage

Then record a call with the source that it chose:

    SOURCE=$(api $SEARCH/next | field '["calls"][0]["source"]["id"]')
    NAMED=$(api /people --json '{"name": "Elke Snowmarsh", "title": "CFO"}' | field '["id"]')
    api $SEARCH/calls --json '{"source": "'$SOURCE'", "sector": "cold storage", "outcome": "answered",
      "suggestions": [{"person": "'$NAMED'", "experience": ["refinancing"]}]}'

## Routes
Bodies are JSON, and `?` marks an optional field. All but `/login` and `/healthz` need a token, and those marked P need a partner's. To retry a write safely, send an `Idempotency-Key` header. A list that has a `next` goes on at `?from=`, and takes a `limit` of up to 200.

| Route | Takes or gives |
|-|-|
| `POST /login`, `POST /logout` | `name`, `password` |
| `POST /password` | `old_password`, `new_password` |
| `POST /colleagues` P | `name`, `password`, `role` (`researcher` or `partner`) |
| `GET /colleagues`, `DELETE /colleagues/:id` P | Only the owner can remove a partner |
| `POST /people`, `PUT /people/:id` | `name`, `title?`, `organization?`, `email?`, `phone?` |
| `GET /people?name=`, `GET /people/:id` | The directory, by the start of a name. It includes those who declined, with `has_declined` |
| `POST /people/:id/merge` | `into`: the entry to keep |
| `POST /people/:id/decline` | Records that they want no contact |
| `POST /people/:id/namesake` | `of`: their `resembles_declined`, to say that it's someone else |
| `POST /searches` P, `PUT /searches/:id` P | `title`, `sectors`, `experience` |
| `GET /searches`, `GET /searches/:id` | |
| `PUT /searches/:id/sources/:person` | `sectors`: makes them a starting source for those |
| `POST /searches/:id/calls` | `source`, `sector`, `outcome` (`answered`, `no_answer` or `declined`), `notes?`, and `suggestions?`, each with `person`, `sector?` and `experience?` |
| `GET /searches/:id/calls` | The calls, oldest first |
| `PUT` or `DELETE /searches/:id/calls/:call_id` | Corrects or deletes a call |
| `GET /searches/:id/next?limit=` | Up to 20 `calls`, best first, and the sectors that `needs_new_sources` |
| `GET /searches/:id/candidates?skip=&limit=` | The candidates, best first |
| `GET /searches/:id/coverage` | Each sector's `status`, `shortfalls`, `tally` and `estimate`, and the `circles` |
| `POST /sample` P | Adds the sample search |

## How it judges
A **chain** is a starting source and everyone who was reached through them. A **circle** is a group whose recommendations all lead back to one another.

With `once` names heard from one source and `twice` from two, a sector is estimated to have `once × (once − 1) / (2 × (twice + 1))` names that nobody has given yet. That's Chao's estimate. It tends to be low when some people are much better known than others, and it can't see a group that no source knows. A sector is `well_covered` when it has none of these shortfalls:

| Shortfall | Means |
|-|-|
| `few_sources`, `few_names` | Fewer than 5 |
| `many_unheard` | Under 80% of the estimated names have been heard |
| `single_chain` | Every name came from one chain |
| `little_overlap` | Under half of the names were heard from two chains or more |

The next source is someone who hasn't yet been asked about a sector that's still open. Those in a circle, or named only by circles' members, come last.

## What's proved, and what's tested
| Rule | Proved | Only tested, or checked at run time |
|-|-|-|
| A source counts once | A listed candidate's sources are exactly the other people who named them in a current sector, each once. A call is read with the kept entry in place of each merged one | That a merge moves every entry is checked on each change. That every call is read, that no candidate is missing, and the coverage tallies are tested against a plain model |
| A decline is final | No route can undo a decline. The next sources and the candidates never include someone whose kept entry is marked as declined | That the mark follows a merge is checked on each change. Setting it, and holding back lookalikes, are tested |
| One chain never covers a sector | If every call leads back to one person, no sector is well covered. A well covered sector has referrals of its own from two different chains | Which chain each person is in when there are several, the estimate and the thresholds are tested |
| Circles come last | The ranking never begins with a lead marked as from a circle while it has another | Finding the circles and the leads, and offering them in that order, are tested |
| No call is lost or doubled | | Tested under simulated crashes and disk faults |
| Strangers and researchers are kept to their place | | Tested on every route. That only a partner changes a search is also checked on each change |

The proofs assume that the store library works as documented. test/largest.py runs a search at its limits through the built server, where a report takes up to about a second.
