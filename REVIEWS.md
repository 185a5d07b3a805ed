# Reviews

## 2027-01-09, at 77a597c
Four bugs were seen in the built server. None is in the choice or order of referees, and none loses saved data.

### What was tried
- **Referees.** 4,500 random steps (calls, corrections, deletions, merges, declines, rulings, dropped sectors and kinds), against a separate model written from NOTES.md. Candidates, `recommendations` and referees agreed after every step.
- **Text.** About 100 pairs of names, addresses and organizations, in several scripts and with odd punctuation. Also misspelled, null and repeated fields, huge ids, bad dates and cursors, and paging through the longest names.
- **Callers.** A stranger, a removed colleague and a researcher on 22 requests. One keyed call sent 32 times from 16 threads, and again after a kill and a new password, was recorded once. 100 rounds of crossing merges and a decline at once each left one declined person.
- **Storage.** A kill and restart, full memory, and namesake marks saved by the release at 39afda1. A second server on the same data, and a journal cut short after a clean stop, were both refused with a clear message.
- **Size.** test/largest.py with 100,000 people. Reports took under a second, and about two with both off-limits lists full.

### Bugs, worst first
Each starts with a search for the sector ports that wants listing, with Ann as its starting source.

**1. A bar misses its own organization when punctuation follows the name with no space.**
- Input: a partner bars `Quay Holdings` as `no_contact`. Ann names Ivo, whose organization is "Quay Holdings/Dock AS", with listing.
- Right: Ivo is in `/barred` and nowhere else, as he is with "Quay Holdings / Dock AS". README.md says that a bar applies to an organization that "begins with its name's whole words", and here they're spelled exactly. NOTES.md's "words are compared as in the directory" can be read to allow the miss, but it has us ring a client's staff over a missing space.
- Seen: Ivo is in `/next` and `/candidates`, and is Oda's referee once he names her. `/barred` has `total` 0. The same goes for "Quay Holdings,Ltd", "Quay Holdings(UK) Ltd" and "Quay Holdings™" (though ® is caught), and for "Quay.com, Inc." under `Quay`.

**2. Someone is offered with a declined address, if a remark or another address touches it.**
- Input: Joanna Reed, `jo@quay.example`, declines. Ann names a new entry, Jo Reed, with listing. Its `email` is `jo@quay.example—work`.
- Right: Jo is held back, as she is with `jo@quay.example — work`. That's rule 7, and NOTES.md says that `email` is free text, that each address in it counts, and that spacing doesn't matter.
- Seen: Jo is in `/next` and `/candidates`. The same goes for `work—jo@quay.example`, `jo@quay.example…ask first`, `jo@quay.example&pa@dock.example` and `jo@ quay.example or ring her PA`, though that last one is caught without its stray space, or without its remark.
- It errs the other way too. If someone with `via PA @ head office` declines, a stranger with the same text is held back, though NOTES.md says that text with no address holds nobody back.

**3. An apostrophe typed as ´ (U+00B4) defeats a bar and the directory.**
- Input: a partner bars `L'Orient` as `no_contact`. Ann names Ivo, of "L´Orient SA", with listing. Also add Sam O'Neil, and ask for `/people?name=Sam O´Neil`.
- Right: Ivo is barred and Sam is found. NOTES.md says that accents and punctuation don't matter in either. "L’Orient SA", "LOrient SA" and the same with a backtick are all barred.
- Seen: Ivo is in `/next` and `/candidates`, and can be a referee. It's the same with the ´ in the bar and not in the entry. The lookup finds nobody.

**4. A full server refuses a busy researcher's decline, if it has an `Idempotency-Key`.**
- Input: start with `STET_MEMORY=128M`. Ann names Ivo with listing. A researcher makes 1,000 keyed writes that day, as in an import. Fill the server with people until it answers 507. That researcher sends `POST /people/:id/decline` for Ivo, with a new key.
- Right: 200, as it is after 999 keyed writes. NOTES.md says that a server that's short of memory "still takes a new decline by any route, if it saves little", and README.md advises both the key and this route.
- Seen: 507, again on a retry, and also for a keyed declining call with no notes. Ivo stays in `/next` and `/candidates`. The same request with no key gets 200, but nothing tells the researcher that.

### For the owner to decide
Each was tried. They follow the rules as written, but could hurt.
- **A second entry escapes a ruling.** Rule Ivo out as `no_contact`, then add him again with the same name, address and phone. The new entry is a source, a candidate and a referee, with no warning. Should a ruling hold lookalikes back, as a decline does?
- **A duplicate that isn't merged is a second chain.** One starting source, entered twice with the same name and address, made ports `well_covered`. After the merge it was `single_chain`. Should `/coverage` point out such pairs?
- **One source can still lead to a covered sector in two ways.** Ann names P in ports. P, who had already given a name as a starting source for rail, names Q, and Q repeats five of the names from Ann's chain. With Q's suggestion filed under ports it's `single_chain`, but under rail it's `well_covered`. It's also `well_covered` if Q is made a starting source with no sectors, and Q's call is recorded before the one that named Q.
- **A researcher can free someone from a partner's `no_contact` list,** by blanking their organization or merging them with someone excepted. A `PUT` that sends only the name blanks it too. Nothing records who did it, or what the organization was.
- **Other spellings escape without a warning.** `Quay Holdings` misses "The Quay Holdings Group" and a blank, and `Quay Holdings Ltd` misses "Quay Holdings". Ann Lee's decline doesn't hold back "Lee, Ann" or "Dr Ann Lee".
- **A `source_only` referee isn't marked,** so whoever rings may pitch the job to them. This is NOTES.md's open question.
- **A merged name can't be looked up.** After Jane Maiden is merged into Jane Wed, `/people?name=Jane Maiden` is empty, which invites a new duplicate.
- **Respelling ports as Ports empties the candidate list** and makes the sector `unexplored`, with no warning in the reply.
- **Correcting a call replaces its `recorded_by`** with whoever corrected it, but keeps its `at`. Who took the call is lost, and no page says so.
