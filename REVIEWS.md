# Reviews

## 2027-01-09, at 77a597c
Four bugs were seen in the built server. None is in the choice or order of referees, and none loses saved data.

### What was tried
- **Referees.** 4,500 random steps (calls, corrections, deletions, merges, declines, rulings, dropped sectors and kinds), against a separate model written from NOTES.md. Candidates, `recommendations` and referees agreed after every step.
- **Text.** About 100 pairs of names, addresses and organizations, in several scripts and with odd punctuation. Also misspelled, null and repeated fields, huge ids, bad dates and cursors, and paging through the longest names.
- **Callers.** A stranger, a removed colleague and a researcher on 22 requests. One keyed call sent 32 times from 16 threads, and again after a kill and a new password, was recorded once. 100 rounds of crossing merges and a decline at once each left one declined person.
- **Storage.** A kill and restart, full memory, and namesake marks saved by the release at 39afda1. A second server on the same data, and a journal cut short after a clean stop, were both refused with a clear message.
- **Size.** test/largest.py with 100,000 people. Reports took under a second, and about two with both off-limits lists full.

### Bugs, worst first
Each starts with a search for the sector ports that wants listing, with Ann as its starting source.

**1. A bar misses its own organization when punctuation follows the name with no space.**
- Input: a partner bars `Quay Holdings` as `no_contact`. Ann names Ivo, whose organization is "Quay Holdings/Dock AS", with listing.
- Right: Ivo is in `/barred` and nowhere else, as he is with "Quay Holdings / Dock AS". README.md says that a bar applies to an organization that "begins with its name's whole words", and here they're spelled exactly. NOTES.md's "words are compared as in the directory" can be read to allow the miss, but it has us ring a client's staff over a missing space.
- Seen: Ivo is in `/next` and `/candidates`, and is Oda's referee once he names her. `/barred` has `total` 0. The same goes for "Quay Holdings,Ltd", "Quay Holdings(UK) Ltd" and "Quay Holdings™" (though ® is caught), and for "Quay.com, Inc." under `Quay`.

**2. Someone is offered with a declined address, if a remark or another address touches it.**
- Input: Joanna Reed, `jo@quay.example`, declines. Ann names a new entry, Jo Reed, with listing. Its `email` is `jo@quay.example—work`.
- Right: Jo is held back, as she is with `jo@quay.example — work`. That's rule 7, and NOTES.md says that `email` is free text, that each address in it counts, and that spacing doesn't matter.
- Seen: Jo is in `/next` and `/candidates`. The same goes for `work—jo@quay.example`, `jo@quay.example…ask first`, `jo@quay.example&pa@dock.example` and `jo@ quay.example or ring her PA`, though that last one is caught without its stray space, or without its remark.
- It errs the other way too. If someone with `via PA @ head office` declines, a stranger with the same text is held back, though NOTES.md says that text with no address holds nobody back.

**3. An apostrophe typed as ´ (U+00B4) defeats a bar and the directory.**
- Input: a partner bars `L'Orient` as `no_contact`. Ann names Ivo, of "L´Orient SA", with listing. Also add Sam O'Neil, and ask for `/people?name=Sam O´Neil`.
- Right: Ivo is barred and Sam is found. NOTES.md says that accents and punctuation don't matter in either. "L’Orient SA", "LOrient SA" and the same with a backtick are all barred.
- Seen: Ivo is in `/next` and `/candidates`, and can be a referee. It's the same with the ´ in the bar and not in the entry. The lookup finds nobody.

**4. A full server refuses a busy researcher's decline, if it has an `Idempotency-Key`.**
- Input: start with `STET_MEMORY=128M`. Ann names Ivo with listing. A researcher makes 1,000 keyed writes that day, as in an import. Fill the server with people until it answers 507. That researcher sends `POST /people/:id/decline` for Ivo, with a new key.
- Right: 200, as it is after 999 keyed writes. NOTES.md says that a server that's short of memory "still takes a new decline by any route, if it saves little", and README.md advises both the key and this route.
- Seen: 507, again on a retry, and also for a keyed declining call with no notes. Ivo stays in `/next` and `/candidates`. The same request with no key gets 200, but nothing tells the researcher that.

### For the owner to decide
Each was tried. They follow the rules as written, but could hurt.
- **A second entry escapes a ruling.** Rule Ivo out as `no_contact`, then add him again with the same name, address and phone. The new entry is a source, a candidate and a referee, with no warning. Should a ruling hold lookalikes back, as a decline does?
- **A duplicate that isn't merged is a second chain.** One starting source, entered twice with the same name and address, made ports `well_covered`. After the merge it was `single_chain`. Should `/coverage` point out such pairs?
- **One source can still lead to a covered sector in two ways.** Ann names P in ports. P, who had already given a name as a starting source for rail, names Q, and Q repeats five of the names from Ann's chain. With Q's suggestion filed under ports it's `single_chain`, but under rail it's `well_covered`. It's also `well_covered` if Q is made a starting source with no sectors, and Q's call is recorded before the one that named Q.
- **A researcher can free someone from a partner's `no_contact` list,** by blanking their organization or merging them with someone excepted. A `PUT` that sends only the name blanks it too. Nothing records who did it, or what the organization was.
- **Other spellings escape without a warning.** `Quay Holdings` misses "The Quay Holdings Group" and a blank, and `Quay Holdings Ltd` misses "Quay Holdings". Ann Lee's decline doesn't hold back "Lee, Ann" or "Dr Ann Lee".
- **A `source_only` referee isn't marked,** so whoever rings may pitch the job to them. This is NOTES.md's open question.
- **A merged name can't be looked up.** After Jane Maiden is merged into Jane Wed, `/people?name=Jane Maiden` is empty, which invites a new duplicate.
- **Respelling ports as Ports empties the candidate list** and makes the sector `unexplored`, with no warning in the reply.
- **Correcting a call replaces its `recorded_by`** with whoever corrected it, but keeps its `at`. Who took the call is lost, and no page says so.

## 2027-01-09, second review, at 688c926
One new bug was seen in the built server. The code hasn't changed since the review above, so its four bugs are still open, and they and its gaps aren't repeated here.

### What was tried
- **The other reports.** 3,600 random steps (calls, missed calls, declines, starting sources, merges, rulings, dropped sectors), against a separate model written from NOTES.md and README.md. Tallies, shortfalls, circles, the order of leads and of candidates, the kind of question and `/barred` agreed after every step. Twelve invented fields were also worked by following `/next` to its end.
- **Accounts.** Who can remove whom, odd names and passwords, a reused name, a changed password, logging out, and restarts with other owner settings.
- **Text and dates.** About 70 more pairs of names, addresses and organizations, and an `until` of yesterday, today and tomorrow.
- **Storage.** Eight stops and kills while eight callers recorded keyed calls, with the data reached through a link. After the retries, every call was there once. A limit on the size of files gave 507, still took a decline, and lost nothing. A key was still recognized after 12,000 others, and eight `POST /sample` at once added one sample.
- **Size.** One chain 2,000 calls deep, naming 100,000 people with long Cyrillic details, nearly all with a merged entry, and both lists full. Reports took under 3 seconds, or under 7 with eight at once, and declines weren't held up.
- **Not tried.** Moving the clock, so the end of a day's rest and a key's expiry weren't seen.

### The bug
**5. Nobody can remove an owner's account, so an owner who leaves keeps all of the firm's data.**
- Input: start with `OWNER_NAME=owner`, add a partner, and add Ivo with a phone. The owner changes their password and leaves the firm, or a thief who has the password changes it. Restart with `OWNER_NAME=owner2`, sign in as owner2, and send `DELETE /colleagues/:id` for owner.
- Right: that, or some other step open to the firm, ends the account. Rule 6 says that only the firm's own people see its data. README.md says that the owner can remove a partner, and `/colleagues` lists this account as a `partner`.
- Seen: 403 `outranked`, for owner2, for the partner, and for the owner removing themselves. Restarting with the old name and a new `OWNER_PASSWORD` doesn't reset it. The old owner then logged in, read Ivo's phone, replaced the firm's off-limits list and removed the partner.

### For the owner to decide
Each was tried. They follow the rules as written, or could have been meant, but could hurt.
- **Correcting a merged entry overwrites the kept one instead.** Merge "I Mrash" into Ivo Marsh, who has a title, an address, a phone and a barred organization. `PUT /people/:id` with the duplicate's id and `{"name": "I Marsh"}` gives 200. It renames Ivo, wipes those four details for good and makes him a candidate, while the duplicate keeps its typo. This can happen to anyone who's correcting an entry while a colleague merges it. It also means that a merged entry's wrong address or organization can never be corrected, and goes on holding the person back or barring them. Should such a `PUT` be refused, or correct that entry?
- **Someone who declined is offered again on the same phone.** Robert Vane declines, and Bob Vane, with the same number and organization, is the next source. Only a comment in the code says that phones aren't compared. Nor does a decline cover a name and address that were corrected beforehand: a duplicate that still has the old ones stays a candidate.
- **Two partners who edit an off-limits list at once lose a bar.** The second `PUT` replaces the first's with 200, even with an `If-Match` header, and nothing shows what was dropped.
- **A bar depends on the spaces around punctuation.** `AT&T` misses "AT & T", and `J.P. Morgan` misses "J. P. Morgan". `三菱` misses "三菱商事", which has no spaces. The other way, `H&M` bars "HM Treasury". These are close to bug 1, so settle them with it.
- **One closed circle can finish a search.** Two starting sources name the same three people, the second names the first, and those three name all the others. Ports is `well_covered` at 100% and `/next` says `is_finished`, though that circle has no recommendation outside it and ten other starting sources were never rung. Should either keep a sector open?
- **`needs_new_sources` can stay empty when the known people can't finish.** Bob's chain gives one name and ends, and Ann's gives twelve others. Everyone left to ask is in Ann's chain, so `little_overlap` can't clear, but researchers are still sent to them with no warning.
- **Starting sources can't be read back.** Making Ann a source for rail silently ends her being one for ports, unless both are sent, and no route shows what she had. After three missed calls she's gone from `/next`, even if she's made a starting source again.
- **A full server stops giving the larger reports, and refuses a researcher's ruling.** With `STET_MEMORY=128M` and memory full, `/next` gave 503 for a search of 500 calls with five names each. A restart didn't help a larger search, and people can't be deleted to make room. A researcher's `no_contact` ruling gets 507, though a partner's is taken. README.md only warns about declines.
- **A removed colleague's calls lose their author's name.** `recorded_by` is an id, which no route can turn into a name once they're gone.
