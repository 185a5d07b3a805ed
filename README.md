# Referral Search Call Guide

Executive search researchers find candidates by asking knowledgeable people whom else they should call. This HTTP service guides those calls. A partner says which sectors and experience a search wants, and researchers record whom each source suggests. The service chooses the next source and question, lists the candidates and their referees, and estimates how much of each sector is still unexplored.

One server holds one firm. Everyone with an account sees every search, and all searches share one directory of people.

## Try it
You need Stet, Python 3 and curl 7.82 or later. Run these commands in one shell, from this folder. They start the server on a folder that you can throw away, log in, and load a sample search whose people are all invented. The sample only goes into an empty directory, and people can't be removed, so never load it into your real data.

    stet build
    DATA=$(mktemp -d) OWNER_NAME=owner OWNER_PASSWORD='a long password' tmp/main > tmp/server.log 2>&1 &
    SERVER=$!
    curl -s -o /dev/null --retry 10 --retry-connrefused 127.0.0.1:8080/healthz

    field() { python3 -c "import json, sys; print(json.load(sys.stdin)$1)"; }
    TOKEN=$(curl -s 127.0.0.1:8080/login --json '{"name": "owner", "password": "a long password"}' | field '["token"]')
    api() { route=$1; shift; curl -s -H "Authorization: Bearer $TOKEN" "127.0.0.1:8080$route" "$@"; }
    SEARCH=/searches/$(api /sample -X POST | field '["id"]')

**Ask whom to call next.**

    api $SEARCH/next | python3 -m json.tool

The first of the `calls` says to ring Jory Lindqvale about cold storage, and to ask "Who stands out in cold storage, and whom else should we call?" The list `needs_new_sources` has rail freight, because the people whom the search knows there can't finish it, so the firm has to find someone new. `is_finished` is false until every sector is well covered.

**Record the call.** Suppose that Jory names someone new, Elke Snowmarsh. Add her to the directory, and then record what was said.

    JORY=$(api $SEARCH/next | field '["calls"][0]["source"]["id"]')
    ELKE=$(api /people --json '{"name": "Elke Snowmarsh", "title": "CFO"}' | field '["id"]')
    api $SEARCH/calls --json '{"source": "'$JORY'", "sector": "cold storage", "outcome": "answered",
      "suggestions": [{"person": "'$ELKE'", "experience": ["refinancing"]}]}' | python3 -m json.tool

**See who has been found.**

    api $SEARCH/candidates | python3 -m json.tool

The `total` is now 10, with Elke among them, and the best candidate comes first. That's Oona Thistlewood. Her 4 `recommendations` mean that four different people named her, and her 3 `chains` mean that those four were reached from three separate starting sources. Her `referees` are whom to ring for a reference.

**See how much is left to explore.**

    api $SEARCH/coverage | python3 -m json.tool

Ports is `well_covered`, so the calls there can stop. Rail freight is only `partly_covered`. Its `estimate` says that 83% of its names have been heard, but its `shortfalls` say that they came from too few sources, who are all in one chain. Cold storage was `unexplored` before Jory's call, and is now `partly_covered`.

When you're done, stop the server.

    kill $SERVER

In a real search, a partner begins with `POST /searches`. Anyone can then add the people whom the firm already knows, and make them **starting sources** with `PUT /searches/:id/sources/:person`. After that, researchers ask for `/next` and record each call, as above, until the search is finished. Read "Take care" before you rely on the answers.

## How it judges
### Chains and circles
A **chain** is a starting source and everyone whom the search reached through them. Someone who was named before they first gave a name is in the chain of whoever named them first, even if the firm already knew them. Their own name doesn't count as one that they gave, but a name in any sector does, even a sector that has since been dropped. A candidate's `chains` are these chains of the whole search.

Each sector also has its own chains, which coverage, `needs_new_sources` and the order of the next sources go by. Someone who was named in a sector before they first gave a name there is in the chain that their first namer there has in that sector. Anyone else keeps their chain from the whole search. A suggestion's own sector is what counts, and not the call's.

A **circle** is a group whose recommendations all lead back to one another.

### Coverage
If `once` names were heard from one source and `twice` from two, a sector is estimated to have `once × (once − 1) / (2 × (twice + 1))` names that nobody has given yet, rounded up. That's Chao's estimate. It tends to be low when some people are much better known than others, and it can't see a group that no source knows. A sector is `well_covered` when it has none of these shortfalls:

| Shortfall | What it means |
|-|-|
| `few_sources` | Fewer than 5 people have given names. |
| `few_names` | Fewer than 5 names have been heard. |
| `many_unheard` | Under 80% of the estimated names have been heard. |
| `single_chain` | Every name came from one chain. |
| `little_overlap` | Under half of the names were heard from two chains or more. |

### Sources, candidates and referees
The next source is a **lead**, which is someone who hasn't yet been asked about a sector that's still open. Those in a circle, or named only by circles' members, come last.

A **candidate** is someone who was said to have at least one wanted kind of experience. Candidates are ranked by how many kinds they have, then by chains, and then by recommendations.

A candidate's **referees** are up to three of the sources who recommended them in this search. Whoever vouched for the most kinds of experience comes first, and ties go to whoever named the candidate earliest, in the order that calls were recorded. Each is listed once, under their kept entry, with the wanted kinds that they vouched for over all their calls, in the search's order. That may be none. A dropped sector or kind plays no part, and nor do the rest after a call, missed calls, circles or coverage.

Anyone who declined, is held back or is under `no_contact` gives way to the next best referee. Their word still counts toward the candidate's `recommendations` and `experience`, so a candidate may have no referees.

### Who isn't offered
Someone who has **declined** contact is never offered again, in any search.

A **lookalike** may be a second entry for someone who declined, because the two have a **likeness**. That's the same name, an address in common, or the same phone together with the same last word of the name, both from one entry. A lookalike is held back, and listed in `/coverage`, until they're corrected or a colleague **marks** them as a namesake. A mark settles only the likenesses that the two have at that moment, and those stay settled. If a correction or a merge, on either side, gives them another, the entry is held back until it's marked again.

A **bar** keeps someone from being a candidate. At the level `source_only` they may still be asked for names or a reference, and at `no_contact` they may not. The strictest bar that applies wins. A bar is either a **ruling** on one person in one search, or an organization on an **off-limits list**. The firm's list applies to every search, and each search has a list of its own.

A listed bar applies to anyone with an entry, merged or not, whose `organization` begins with the bar's name and has a word that ends there. Case, accents and invisible characters don't matter. Spaces, punctuation and symbols are ignored on both sides, except that each ends a word. So `Quay` covers "Quay Holdings Ltd" and "Quay.com" but not "Quayside Marine", and `J.P. Morgan` covers "JPMorgan Chase". The bar applies through the day of its `until`, in UTC, and stays listed afterward. It doesn't apply to a person if any of their ids is in its `except`, which lifts no other bar.

NOTES.md has the finer rules, such as the rest of the order of sources.

## Take care
### A decline can be missed
- **Another spelling of a name escapes it.** "Lee, Ann" and "Dr Ann Lee" aren't held back by Ann Lee's decline, until the entries are merged.
- **It doesn't cover details that were corrected before it.** A duplicate that still has the old name and address goes on being offered.
- **A phone only gives someone away if it has all the same digits, and their name ends in the same word.** "020 7946 0101" isn't "+44 20 7946 0101", and an extension or a second number in the field makes it another phone. "Vane, Bob", "Bob Vane Jr" and "B.Vane" don't end in the word "Vane". The other way, two Vanes on one switchboard look alike until one is marked as a namesake.
- **The addresses in `email` are a guess.** One is missed if a hyphen, a dot or an `_` joins it to a remark, as in "jo@quay.example-work", if an & joins a remark to its front, or if it has a stray space away from its @ and only a space parts it from a remark. So is one that has more than two long dashes in it and is set off by another. The other way, "mary–jo@quay.example" with a long dash also counts as jo@quay.example, and "PA @ head office. Ask first" counts as an address, since it has a dot. Commas between addresses and remarks are always safe.
- **A call that's refused records no decline,** as at a search's limit or on a full server. Use `POST /people/:id/decline` then.

### A bar can be missed
- **A blank or differently spelled organization escapes a bar.** `Quay Holdings` doesn't cover "The Quay Holdings Group", "Dock AS/Quay Holdings", "Quay Hldgs", "Quay" or an entry with no organization, and nothing warns you. A symbol is never read as letters, so `AT&T` misses "AT and T", and `No 1` misses "№ 1". Nor is a word's end seen where nothing shows it, so `三菱` misses "三菱商事". List each spelling.
- **A bar can also catch too many,** as `H&M` does "HM Treasury". Look at `/barred` to see who was caught, and put strangers in `except`.
- **Anyone in the firm can change or blank an organization,** and nothing records who did or what it was. So rule a person out as `no_contact` too if they must never be rung.
- **A ruling doesn't cover a second entry for the same person** until the two are merged, even if their details are the same.
- **Merging a barred person with an excepted one frees both from that bar,** since an exception for any of a person's ids will do. Anyone in the firm can merge, and a merge can't be undone. A partner restores the bar by taking the exception out.
- **Nothing in `referees` shows that one is `source_only`.** Check `/barred` before you mention the job to a referee.

### A search can look finished too soon
- **Record calls in the order that they were made.** A call has no date of its own, so chains go by the order of recording. If you make someone a starting source so as to record their call before the one that named them, they count as an independent chain.
- **A duplicate that isn't merged counts as someone else.** One starting source who's entered twice can make two chains and cover a sector, and nothing points the pair out.
- **A suggestion that's filed under another sector can start a second chain.** Suppose that Pat began a chain in rail, and Ann then names Pat in ports. Someone whom Pat names under rail counts as independent of Ann in ports, though they wouldn't if Pat had named them under ports.
- **One closed circle with two starting sources can finish a search,** though it recommends nobody outside itself and other starting sources were never rung. Look at the `circles` before you stop.
- **An empty `needs_new_sources` doesn't promise that the known people can finish.** It can be empty when everyone left to ask is in one chain, so that `little_overlap` can't clear.

### An edit can lose something
- **A `PUT` of a person blanks what it leaves out,** so send all of their details.
- **A `PUT` of an off-limits list replaces a colleague's edit unseen,** even with an `If-Match` header. Read the list just before you change it.
- **A starting source's sectors are replaced by each `PUT`, and can't be read back,** so send them all. Making someone a starting source again doesn't bring them back after three missed calls.
- **Correcting a call replaces its `recorded_by`** with whoever corrected it, though it keeps its `at`. That field is an id, which no route can turn into a name once the colleague has been removed.
- **Correct a duplicate before you merge it.** Afterward it can't be corrected, and its name, addresses, phone and organization go on counting for lookalikes and bars.
- **A merged name can't be looked up.** Once Jane Maiden is merged into Jane Wed, looking up "Jane Maiden" finds nobody, which invites a new duplicate.
- **Don't respell a sector or a kind of experience,** even by its case. As when you drop one, its history stays under the old name, so its candidates and its coverage leave the reports without a warning. Putting the old spelling back restores them.

### A full server refuses some work
People can't be removed to make room, so when writes get 507, start the server with a larger `STET_MEMORY`. Until then:
- **It only takes a new decline that saves little,** about 2 KB. A declining call with long notes or many names, or a merge of long entries, gets 507 and records nothing, so that person is still offered. Use `POST /people/:id/decline` then. That's refused too for someone with more than about ten merged entries.
- **It can refuse a decline that has an `Idempotency-Key`,** from a researcher who has made 1,000 keyed writes that day. Send the decline again with no key.
- **It can refuse a researcher's ruling,** though it takes a partner's. The reports on a larger search can get 503.

## What's proved, and what's only tested
`stet prove` checks the proofs, which cover every input. `stet test --scripts` runs the tests, which try many inputs but not all. Here a person means an entry and those that were merged into it. A duplicate that nobody has merged counts as someone else, so it can add a recommendation, begin a second chain or escape a bar.

**A source counts once.** It's proved that `recommendations`, in `/next` and `/candidates`, is the number of different other people who named that person in a current sector. It's also proved that a tally's `sources`, `names`, `heard_once`, `heard_twice` and `heard_across_chains` count each person once, and that all these counts use all of the search's calls. A merge is proved to join all the entries of two people and nobody else's, and no route can split a person up. The number of `chains` that's shown, and a circle's counts, are only tested.

**A decline is final.** It's proved that no route can undo a decline, that the source of a saved call which ends in one has declined, and that a decline survives any merge. It's also proved that nobody who has declined is a next source, a candidate or a referee. It's only tested that the decline route records one, and that they're left out of a circle's `members`.

**A lookalike is held back.** It's proved that nobody is a next source, a candidate or a referee while they have an unsettled likeness to someone who declined, and that a namesake mark settles just what the two share at the time. What counts as a likeness is only tested. That includes picking the addresses out of `email`, pairing a phone with a name's last word, and deciding which of them are the same. It's also only tested that nothing but a mark settles a likeness, that old marks are upgraded, and that the `held_back` list is right.

**A bar is kept.** It's proved that no candidate has a bar that applies to them, and that no next source or referee has a `no_contact` one. A next source is proved to be shown as `source_only` exactly when they're barred. Comparing an organization with a bar's name, which decides whom the bar applies to, is only tested. So is `/barred`, and so is leaving people out of `resting`, a circle's `members`, `needs_new_sources` and the choice of question.

**A bar doesn't change coverage or undo a decline.** It's proved that no bar, exception or lifting changes the five counts of a tally above, or whether a sector is well covered. Nor can one bring back someone who declined or is held back. It's only tested that the rest of a sector's coverage, and `held_back`, stay the same.

**A merge loses no details.** It's proved that a merge changes no entry's details but the kept one's, and that the `merged` list has each of the person's other entries as it's stored. It's only tested that the kept entry has nothing but its blanks filled, and that the list is in order.

**A correction stays on its entry.** It's proved that `PUT /people/:id` only ever corrects the entry with that id, that correcting an entry changes just its details, and that a refusal changes nothing. It's only tested that a merged or a declined entry is refused, and that any other is taken.

**One chain never covers a sector.** It's proved that a source's chain in a sector is the one that "How it judges" defines, and that a sector is well covered exactly when its tally meets the figures there. It's also proved that a sector isn't well covered if all who gave names in it are in one chain of the whole search, or if all but one of them had been named there before they gave any. `/next` is proved to say `is_finished` exactly when every sector is well covered. Refusing a call with an unknown source, who would look like a new chain, is only tested. So are the `shortfalls` that are listed, the `percent_heard` that's shown, and `needs_new_sources`. The estimate's accuracy has only been tried on an invented field.

**Circles come last.** It's proved that `/next` lists someone who's `from_circle` only after every other lead who could be called now, and stops short of its limit only when no lead is left. Anyone on the search's list of people who may be contacted is proved to be a lead, if they're known in an open sector and haven't been called yet. Finding the circles, and so who is `from_circle`, is only tested. So are the rest of the order, the questions, and whether someone who has been called is still a lead or is resting.

**No candidate is lost.** It's proved that anyone on that same list is ranked, once, if they aren't barred and were said to have some wanted experience. It's only tested that `/candidates` and its `total` show the whole ranking in order, that each candidate's own `experience` and `sectors` are right, and that nobody is listed without wanted experience.

**A referee said what's shown.** It's proved that every referee is someone else who named that candidate in this search, in a current sector. Each kind shown with them is proved to be a wanted one that they themselves said the candidate has, in such a sector. It's only tested that the referees are the best three, once each and in order, with all that they vouched for.

**No call is lost or doubled.** None of this is proved. Calls, declines and merges are tested under simulated crashes and disk faults. A retry is only recognized by its `Idempotency-Key`, from the same colleague and within a day.

**Strangers and researchers are kept to their place.** It's proved that every route but `/login` and `/healthz` asks for an account. It's also proved that no route lets a researcher add or edit a search, change an off-limits list, or change or remove a `no_contact` ruling. They can still change whom a list covers, as "Take care" warns. Signing in, who may add or remove a colleague, and that a new owner can shut out every earlier one are only tested. It's also only tested that no reply to a stranger, or to someone who has left, depends on the firm's people or calls.

### Where the proofs stop
- **It's proved that the wrong people are kept out, but only tested that all the right ones get in.** No proof says that a search's list of people who may be contacted is complete, or that every starting source and every mention of experience is read from the store. Reports that offered nobody would meet every proof above.
- It's only tested that a route saves what it was sent, for the search and the people that were asked for. That goes for calls, merges, namesakes, lists and rulings.
- It's only tested that a route sends the answer that was worked out, and that each person is shown with their own details.
- The proofs trace chains in the order that calls were recorded, which may not be the order that they were made in.
- The proofs assume that the store and the HTTP library work as documented, and they're about requests that finish.
- That a person's entries stay together and share a decline is proved of a new store, and of each change from there on. Nothing checks data that came from anywhere else.
- The limits on entries, searches, starting sources, calls and rulings are checked on each change, and aren't proved.

### The largest tests
src/model.tests runs every kind of change to people, searches, calls and bars through the server and through a plain model, and compares all four reports after each one. It also compares what each entry shows through runs of merges, corrections and namesakes. test/largest.py runs a search, its bars and a person at their limits through the built server. test/full.py records declines, and replaces the owner, on a server whose memory is full.

## Routes
Bodies are JSON, and `?` follows an optional field. Every route but `/login` and `/healthz` needs a token, and those with a P need a partner's. To retry a write safely, send an `Idempotency-Key` header, which lasts for a day. A list that has a `next` goes on at `?from=`, and takes a `limit` of up to 200.

| Route | Takes or gives |
|-|-|
| `POST /login`, `POST /logout` | `name`, `password` |
| `POST /password` | `old_password`, `new_password` |
| `POST /colleagues` P | `name`, `password`, `role` (`researcher` or `partner`) |
| `GET /colleagues`, `DELETE /colleagues/:id` P | Only an owner can remove a partner, and only a later owner can remove an owner. Owners are listed as partners |
| `POST /people`, `PUT /people/:id` | `name`, `title?`, `organization?`, `email?`, `phone?`. The name needs a visible letter or digit. A `PUT` to a merged entry's id gets 409 `merged`, whose message has the kept id |
| `GET /people?name=` | The directory, by the start of a name. It includes those who declined, with `has_declined` |
| `GET /people/:id` | One person, with the `id` and details of each entry that was `merged` into them, in order of id |
| `POST /people/:id/merge` | `into`: the entry to keep, whose blanks are filled from this one |
| `POST /people/:id/decline` | Records that they want no contact |
| `POST /people/:id/namesake` | `of`: their `resembles_declined`, to say that it's someone else. It settles the likenesses that the two have now |
| `POST /searches` P, `PUT /searches/:id` P | `title`, `sectors`, `experience` |
| `GET /searches`, `GET /searches/:id` | The searches, oldest first, or one of them |
| `PUT /searches/:id/sources/:person` | `sectors`: makes them a starting source for just those |
| `POST /searches/:id/calls` | `source`, `sector`, `outcome` (`answered`, `no_answer` or `declined`), `notes?`, and `suggestions?`, each with `person`, `sector?` and `experience?` |
| `GET /searches/:id/calls` | The calls, oldest first |
| `PUT` or `DELETE /searches/:id/calls/:call_id` | Corrects or deletes a call |
| `PUT /off-limits` P, `GET /off-limits` | The firm's list, for every search. `organizations`: up to 200 bars, each with `name`, `level`, `reason`, `until?` (such as 2027-06-30) and `except?` (people's ids). A `PUT` replaces the whole list |
| `PUT /searches/:id/off-limits` P, `GET /searches/:id/off-limits` | The same, for one search |
| `PUT` or `DELETE /searches/:id/ruled-out/:person` | `level`, `reason`: bars one person from this search, or lifts that. Only a partner can replace or lift a `no_contact` ruling |
| `GET /searches/:id/next?limit=` | Up to 20 `calls`, best first, and the sectors that `needs_new_sources`. If a call is `source_only`, ask for names and don't pitch the job |
| `GET /searches/:id/candidates?skip=&limit=` | The candidates, best first. Each has up to three `referees`, each a `source` as in `/next` and the `experience` that they vouched for |
| `GET /searches/:id/coverage` | Each sector's `status`, `shortfalls`, `tally` and `estimate`, the `circles`, and the `held_back_total` of lookalikes. `held_back` has the first 50 by id, each a `person` and their `resembles_declined` |
| `GET /searches/:id/barred?skip=&limit=` | The `total` of those whom the search is passing over, and `barred`, in order of id, each a `person`, `name`, `level` and `reasons` |
| `POST /sample` P | Adds the sample search |

## Running it for a firm

    OWNER_NAME=owner OWNER_PASSWORD='a long password' tmp/main

It listens on 127.0.0.1:8080 and saves its data in data/. `HOST`, `PORT` and `DATA` change those. The two owner settings make an owner's account the first time that a name is given, and are only needed for that start. Nobody can sign up, so the owner adds everyone else's account, or adds a partner who does.

### Limits
The directory holds 200,000 entries, and one person can have 100. There can be 10,000 searches, each with 20 sectors, 20 kinds of experience, 500 starting sources, 2,000 calls and 2,000 rulings. A call can have 50 suggestions, and an off-limits list 200 bars. A name can have 120 characters, any other detail or a reason 200, and a call's notes 4,000. A request can have 64 KiB, or 1 MiB for an off-limits list.

A report on a search at its limits takes about a second, or a few if every name, address or organization is as long as allowed. An `email` that's packed with long dashes takes up to half a millisecond to read, so tens of thousands of those in one search would stop a report at its limit of 10 seconds.

### If an owner's account is lost or stolen, or an owner leaves
1. Stop the server, and start it on the same `DATA` with a new `OWNER_NAME` and an `OWNER_PASSWORD` of at least 8 characters. Use a `HOST` or a `PORT` that only you can reach, since the old account works until it's removed.
2. Log in as the new owner. If that gets 401, the name is a colleague's or has been used for a start before, or the log has a warning that says what's wrong, so start again with another. A used name never resets a password. If it gets 503, start with a larger `STET_MEMORY`.
3. Find the old owner's id in `GET /colleagues`, and send `DELETE /colleagues/:id`. That ends their sessions and their login for good. Everything that they recorded stays.
4. Remove any colleague whom you don't know, since a thief may have added some, and check the off-limits lists. Then start the server as usual.

### Upgrading from an earlier release
The first start on an earlier release's data upgrades its namesake marks, and that release can't open the data once it has any mark in the new form. Nor can a release from before bars open data that has an off-limits list or a ruling. After an upgrade, look at each search's `held_back` and `/barred`. A namesake who has a likeness that the earlier release didn't see, such as a phone, has to be marked again.
