# Referral Search Call Guide

An HTTP service for one executive search firm. A partner says which sectors and experience a search wants, and researchers record whom each source suggests. The service chooses the next source and question, lists the candidates and their referees, and estimates how much of each sector is still unexplored.

## Running it

    stet build
    OWNER_NAME=owner OWNER_PASSWORD='a long password' tmp/main

It listens on 127.0.0.1:8080 and saves its data in data/. `HOST`, `PORT` and `DATA` change those. The two owner settings make an owner's account the first time that a name is given, and are only needed for that start.

The first start on an earlier release's data upgrades its namesake marks, and that release can't open the data once it has any mark in the new form. Nor can a release from before bars open data that has an off-limits list or a ruling. After an upgrade, look at each search's `held_back` and `/barred`: a namesake who has a likeness that the earlier release didn't see, such as a phone, has to be marked again.

To try it, load the sample search, whose people are all invented. That only works on an empty directory, and people can't be removed, so use a `DATA` folder that you'll throw away.

    field() { python3 -c "import json, sys; print(json.load(sys.stdin)$1)"; }
    TOKEN=$(curl -s 127.0.0.1:8080/login --json '{"name": "owner", "password": "a long password"}' | field '["token"]')
    api() { route=$1; shift; curl -s -H "Authorization: Bearer $TOKEN" "127.0.0.1:8080$route" "$@"; }

    SEARCH=/searches/$(api /sample -X POST | field '["id"]')
    api $SEARCH/next
    api $SEARCH/candidates
    api $SEARCH/coverage

Then record a call with the source that it chose:

    SOURCE=$(api $SEARCH/next | field '["calls"][0]["source"]["id"]')
    NAMED=$(api /people --json '{"name": "Elke Snowmarsh", "title": "CFO"}' | field '["id"]')
    api $SEARCH/calls --json '{"source": "'$SOURCE'", "sector": "cold storage", "outcome": "answered",
      "suggestions": [{"person": "'$NAMED'", "experience": ["refinancing"]}]}'

### If an owner's account is lost or stolen, or an owner leaves
1. Stop the server, and start it on the same `DATA` with a new `OWNER_NAME` and an `OWNER_PASSWORD` of at least 8 characters. Use a `HOST` or a `PORT` that only you can reach, since the old account works until it's removed.
2. Log in as the new owner. If that gets 401, the name is a colleague's or has been used for a start before, or the log has a warning that says what's wrong, so start again with another. A used name never resets a password. If it gets 503, start with a larger `STET_MEMORY`.
3. Find the old owner's id in `GET /colleagues`, and send `DELETE /colleagues/:id`. That ends their sessions and their login for good. Everything that they recorded stays.
4. Remove any colleague whom you don't know, since a thief may have added some, and check the off-limits lists. Then start the server as usual.

## Routes
Bodies are JSON, and `?` marks an optional field. All but `/login` and `/healthz` need a token, and those marked P need a partner's. To retry a write safely, send an `Idempotency-Key` header, which lasts for a day. A list that has a `next` goes on at `?from=`, and takes a `limit` of up to 200.

| Route | Takes or gives |
|-|-|
| `POST /login`, `POST /logout` | `name`, `password` |
| `POST /password` | `old_password`, `new_password` |
| `POST /colleagues` P | `name`, `password`, `role` (`researcher` or `partner`) |
| `GET /colleagues`, `DELETE /colleagues/:id` P | Only an owner can remove a partner, and only a later owner can remove an owner. Owners are listed as partners |
| `POST /people`, `PUT /people/:id` | `name`, `title?`, `organization?`, `email?`, `phone?`. The name needs a visible letter or digit. A `PUT` to a merged entry's id gets 409 `merged`, whose message has the kept id |
| `GET /people?name=` | The directory, by the start of a name. It includes those who declined, with `has_declined` |
| `GET /people/:id` | One person, with the `id` and details of each entry that was `merged` into them, in order of id |
| `POST /people/:id/merge` | `into`: the entry to keep, whose blanks are filled from this one |
| `POST /people/:id/decline` | Records that they want no contact |
| `POST /people/:id/namesake` | `of`: their `resembles_declined`, to say that it's someone else. It settles the likenesses that the two have now |
| `POST /searches` P, `PUT /searches/:id` P | `title`, `sectors`, `experience` |
| `GET /searches`, `GET /searches/:id` | |
| `PUT /searches/:id/sources/:person` | `sectors`: makes them a starting source for those |
| `POST /searches/:id/calls` | `source`, `sector`, `outcome` (`answered`, `no_answer` or `declined`), `notes?`, and `suggestions?`, each with `person`, `sector?` and `experience?` |
| `GET /searches/:id/calls` | The calls, oldest first |
| `PUT` or `DELETE /searches/:id/calls/:call_id` | Corrects or deletes a call |
| `PUT /off-limits` P, `GET /off-limits` | The firm's list, for every search. `organizations`: up to 200 bars, each with `name`, `level`, `reason`, `until?` (such as 2027-06-30) and `except?` (people's ids). A `PUT` replaces the whole list |
| `PUT /searches/:id/off-limits` P, `GET /searches/:id/off-limits` | The same, for one search |
| `PUT` or `DELETE /searches/:id/ruled-out/:person` | `level`, `reason`: bars one person from this search, or lifts that. Only a partner can replace or lift a `no_contact` ruling |
| `GET /searches/:id/next?limit=` | Up to 20 `calls`, best first, and the sectors that `needs_new_sources`. If a call is `source_only`, ask for names and don't pitch the job |
| `GET /searches/:id/candidates?skip=&limit=` | The candidates, best first. Each has up to three `referees`, each a `source` as in `/next` and the `experience` that they vouched for |
| `GET /searches/:id/coverage` | Each sector's `status`, `shortfalls`, `tally` and `estimate`, the `circles`, and the `held_back_total` of lookalikes. `held_back` has the first 50 by id, each a `person` and their `resembles_declined` |
| `GET /searches/:id/barred?skip=&limit=` | The `total` of those whom the search is passing over, and `barred`, in order of id, each a `person`, `name`, `level` and `reasons` |
| `POST /sample` P | Adds the sample search |

## How it judges
A **chain** is a starting source and everyone who was reached through them. Each sector has its own chains: someone who was named there before giving a name there is in their first namer's, and anyone else brings their chain from the whole search. Coverage and the next source go by those, and a candidate's `chains` by the whole search's. A **circle** is a group whose recommendations all lead back to one another.

With `once` names heard from one source and `twice` from two, a sector is estimated to have `once × (once − 1) / (2 × (twice + 1))` names that nobody has given yet, rounded up. That's Chao's estimate. It tends to be low when some people are much better known than others, and it can't see a group that no source knows. A sector is `well_covered` when it has none of these shortfalls:

| Shortfall | Means |
|-|-|
| `few_sources`, `few_names` | Fewer than 5 |
| `many_unheard` | Under 80% of the estimated names have been heard |
| `single_chain` | Every name came from one chain |
| `little_overlap` | Under half of the names were heard from two chains or more |

The next source is someone who hasn't yet been asked about a sector that's still open. Those in a circle, or named only by circles' members, come last.

A candidate's **referees** are whom to ring for a reference: those who recommended them in this search and vouched for the most kinds of experience, and then those who named them earliest. Anyone who declined, is held back or is under `no_contact` is passed over, so a candidate may have fewer referees than `recommendations`, or none.

A **lookalike** has a likeness to someone who declined: the same name, an address in common, or the same phone and the same last word of the name. They're held back, and listed in `/coverage`, until they're corrected or marked as a namesake.

A **bar** is on an organization, or on one person in one search. At the level `source_only` someone is never a candidate but may be asked for names or a reference, and at `no_contact` neither. The strictest that applies wins. A bar on an organization applies to anyone with an entry, merged or not, whose `organization` begins with its name, and has a word that ends there. Spaces, punctuation and symbols are ignored, except that each ends a word. So `Quay` covers "Quay Holdings Ltd" and "Quay.com" but not "Quayside Marine", and `J.P. Morgan` covers "JPMorgan Chase". What barred people said, and their own names, still count toward coverage.

## Take care
- **A phone only gives someone away if it has all the same digits, and their name ends in the same word.** "020 7946 0101" isn't "+44 20 7946 0101", and an extension or a second number in the field makes it another phone. "Vane, Bob", "Bob Vane Jr" and "B.Vane" don't end in the word "Vane". The other way, two Vanes on one switchboard look alike until one is marked as a namesake.
- **The addresses in `email` are a guess.** One is missed if a hyphen, a dot or an `_` joins it to a remark, as in "jo@quay.example-work", if an & joins a remark to its front, or if it has a stray space away from its @ and only a space parts it from a remark. So is one that has more than two long dashes in it and is set off by another. The other way, "mary–jo@quay.example" with a long dash also counts as jo@quay.example, and "PA @ head office. Ask first" counts as an address, since it has a dot. Commas between addresses and remarks are always safe.
- **A blank or differently spelled organization escapes a bar.** `Quay Holdings` doesn't cover "The Quay Holdings Group", "Dock AS/Quay Holdings", "Quay Hldgs", "Quay" or an entry with no organization, and nothing warns you. A symbol is never read as letters, so `AT&T` misses "AT and T", and `No 1` misses "№ 1". Nor is a word's end seen where nothing marks it, so `三菱` misses "三菱商事". List each spelling. A bar can also catch too many, as `H&M` does "HM Treasury", so look at `/barred` to see who was caught, and put strangers in `except`. Anyone in the firm can correct an organization, so rule a person out as `no_contact` too if they must never be rung. A ruling doesn't cover a second entry for them until the two are merged.
- **Merging a barred person with an excepted one frees both from that bar,** since an exception for any of a person's ids will do. Anyone in the firm can merge, and a merge can't be undone. A partner restores the bar by taking the exception out.
- **Correct a duplicate before you merge it.** Afterward it can't be corrected, and its name, addresses, phone and organization go on counting for lookalikes and bars.
- **Record calls in the order that they were made.** A call has no date of its own. If you make someone a starting source so as to record their call before the one that named them, they count as an independent chain, and a sector can be called well covered too soon.
- **Don't respell a sector or a kind of experience,** even by its case. Its history stays under the old name, so its candidates and its coverage leave the reports without a warning. Putting the old spelling back restores them.
- **A full server only takes a decline that saves little,** about 2 KB. A declining call with long notes or many names, or a merge of long entries, gets 507 and records nothing, so that person is still offered. Use `POST /people/:id/decline` then. That's refused too for someone with more than about ten merged entries, until the server has more memory.

## What's proved, and what's tested
In this table, a person is an entry and those that were merged into it. A duplicate that nobody has merged counts as someone else, so it can add a recommendation, begin a second chain or escape a bar.

| Rule | Proved | Only tested |
|-|-|-|
| A source counts once | In `/next` and `/candidates`, `recommendations` is the number of different other people who named that person in a current sector. A tally's `sources`, `names`, `heard_once`, `heard_twice` and `heard_across_chains` count each person once. These counts use all of the search's calls. A merge joins all the entries of two people and nobody else's, and no route splits a person up | The number of `chains` that's shown, and a circle's counts |
| A decline is final | No route can undo a decline. A saved call that ends in one marks its source as declined, and the mark survives any merge. Nobody who is marked is a next source, a candidate or a referee | That the decline route marks them, and that they're left out of a circle's `members` |
| A lookalike is held back | Nobody is a next source, a candidate or a referee while they have a likeness to someone who declined, unless a namesake mark has settled that likeness between the two. A mark settles just what they share at the time | What counts as a likeness: picking the addresses out of `email`, pairing a phone with a name's last word, and deciding which of them are the same. That only a namesake mark settles a likeness, the upgrade of old marks, and the `held_back` list |
| A bar is kept | No candidate has a bar that applies to them. No next source or referee has a `no_contact` one, and a next source is marked `source_only` exactly when they're barred | Comparing an organization with a bar's name, which decides whom the bar applies to. `/barred`, and leaving people out of `resting`, a circle's `members`, `needs_new_sources` and the choice of question |
| A bar doesn't change coverage or undo a decline | No bar, exception or lifting changes whether a sector is well covered, or the five counts of a tally above. Nor does it bring back someone who declined or is held back | That the rest of a sector's coverage, and `held_back`, stay the same |
| A merge loses no details | A merge changes no entry's details but the kept one's, and the `merged` list has each of the person's other entries as it's stored | That the kept entry keeps its own details, and only has its blanks filled. The list's order |
| A correction stays on its entry | `PUT /people/:id` only ever corrects the entry with that id. Correcting an entry changes just its details, and a refusal changes nothing | That a merged or a declined entry is refused, and any other is taken |
| One chain never covers a sector | A source's chain in a sector is the one that NOTES.md defines. A sector isn't well covered if all who gave names in it are in one chain of the whole search, or if all but one of them had been named there before they gave any. It's well covered exactly when its tally meets the figures under "How it judges", and `/next` says `is_finished` exactly when every sector is | Refusing a call with an unknown source, who would look like a new chain. Which `shortfalls` are listed, the `percent_heard` that's shown, and `needs_new_sources`. The estimate's accuracy is only tried on an invented field |
| Circles come last | `/next` lists a lead marked `from_circle` only after every other lead who could be called now, and stops short of its limit only when none is left. Anyone on the search's list of people who may be contacted is a lead, if they're known in an open sector and haven't been called yet | Finding the circles, and so who gets that mark. Whether someone who has been called is still a lead, or is resting. The rest of the order, and the questions |
| No candidate is lost | Anyone on that same list is ranked, once, if they aren't barred and were said to have some wanted experience | That `/candidates` and its `total` show the whole ranking, in order. Each candidate's own `experience` and `sectors`, and that nobody is listed without wanted experience |
| A referee said what's shown | Every referee is someone else who named that candidate in this search, in a current sector. Each kind shown with them is a wanted one that they themselves said the candidate has, in such a sector | That the referees are the best three, once each and in order, with all that they vouched for |
| No call is lost or doubled | Nothing | Calls, declines and merges are tested under simulated crashes and disk faults. A retry is only recognized by its `Idempotency-Key`, from the same colleague and within a day |
| Strangers and researchers are kept to their place | Every route but `/login` and `/healthz` asks for an account. No route lets a researcher add or edit a search, change an off-limits list, or change or remove a `no_contact` ruling. They can still change whom a list covers, as "Take care" warns | Signing in, who may add or remove a colleague, and that a new owner can shut out every earlier one. That no reply to a stranger, or to someone who has left, depends on the firm's people or calls |

Where the proofs stop:
- **It's proved that the wrong people are kept out, but only tested that all the right ones get in.** No proof says that a search's list of people who may be contacted is complete, or that every starting source and every mention of experience is read from the store. Reports that offered nobody would meet every proof above.
- It's only tested that a route saves what it was sent, for the search and the people that were asked for. That goes for calls, merges, namesakes, lists and rulings.
- It's only tested that a route sends the answer that was worked out, and that each person is shown with their own details.
- Chains are traced in the order that calls were recorded, which may not be the order that they were made in.
- The proofs assume that the store and the HTTP library work as documented, and they're about requests that finish.
- That a person's entries stay together and share a decline is proved of a new store, and of each change from there on. Nothing checks data that came from anywhere else.
- The limits on entries, searches, starting sources, calls and rulings are checked on each change, and aren't proved.

src/model.tests runs every kind of change to people, searches, calls and bars through the server and through a plain model, and compares all four reports after each one. It also compares what each entry shows through runs of merges, corrections and namesakes. test/largest.py runs a search, its bars and a person at their limits through the built server, where a report takes about a second. It takes a few if every name, address or organization is as long as allowed. An `email` that's packed with long dashes takes up to half a millisecond to read, so tens of thousands of those in one search would stop a report at its limit of 10 seconds. test/full.py records declines, and replaces the owner, on a server whose memory is full.
