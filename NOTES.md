# Notes

## Open questions
None.

## Rules that must always hold
README.md defines chains, circles, likenesses, bars and referees, under "How it judges".

1. One source counts once for a person, however often they name them, and whichever duplicate entries are merged. Naming yourself counts for nothing.
2. Someone who declined contact is never offered again, as a source, a referee or a candidate. A decline is for all searches and for good, even if it was recorded by mistake, or its call is corrected or deleted.
3. A sector is never well covered if everyone who gave names in it was reached through one source, within that sector or across the search.
4. While there's anyone else worth calling now, we aren't sent back into a circle that recommends itself. A circle's lead may be offered while everyone else is resting.
5. A call that the service accepted is never lost, and a retry with its `Idempotency-Key` within a day doesn't record it twice.
6. Only the firm's own people see its data. Only a partner says what a search wants, changes an off-limits list, or replaces or lifts a `no_contact` ruling, even to give the same level again.
7. Nobody is offered while they have a likeness to someone who declined, unless a namesake mark has settled that very likeness.
8. A merge never puts a person's details out of reach.
9. While a bar applies to someone, they're never a candidate in that search, and under `no_contact` never offered as a source or a referee, whichever duplicate entries are merged. No spacing or punctuation within or after a barred name gets anyone past its bar.
10. No bar, exception or lifting changes a sector's coverage or who is held back, or brings back someone who declined.
11. Every referee really recommended that candidate in that search, and is shown with only the experience that they themselves vouched for.
12. Whoever starts the server can always shut out any account, and the firm keeps all its data.
13. A correction changes only the entry whose id it was sent to.

## Other rules
These are the ones that neither SPEC.md nor README.md gives.

### Accounts
- An `OWNER_NAME` is new unless a colleague has it, or it had an account at an earlier start that gave it. A start that lacks a new name or an `OWNER_PASSWORD` changes no account.

### Calls and starting sources
- A call is refused unless its source is a starting source or was named in an earlier call, and so is a correction or a deletion that would break that.
- A call with someone who has declined or is barred can still be recorded, since it may have been logged late. What they said, and their own name, count in tallies, chains, circles and recommendations.
- A retry that isn't recognized is recorded as another call, so a repeated `no_answer` counts toward the three that drop a source.
- A suggestion is in the call's sector unless it names another. Sectors and experience are spelled exactly as in the search, so a call that has a dropped one can't be corrected without removing it.
- Giving someone no sectors retires them as a starting source. Calls with them can still be recorded, and they still count toward the limit, even if they never had any sectors.

### The next source
- Apart from circles, leads go by the least explored sector, then the fewest missed calls, then the chain that has said least about the sector, then the fewest recommendations. The least explored has the fewest sources, counting up to 5, and then the lowest share of its names heard.
- Within a search, `/next` offers nobody for 24 hours after a call, or while their last three calls went unanswered.
- Asking for the next source reserves nobody. Researchers who work at the same time can share out a longer list.
- A question asks for the scarcest experience once a sector has names and fewer than three candidates have it, and asks a circle's lead to look outside. It never mentions anyone.

### The directory
- A merge fills each blank `title`, `organization`, `email` and `phone` of the kept entry from the duplicate, even if the kept entry has declined. Blank means empty or only spaces. Merges that an earlier release made filled nothing.
- The ids of merged entries go on working, except to correct one. Correcting any entry of someone who has declined gets 409 `declined`.
- A search can't be deleted.
- A name or a reason that an earlier release saved with nothing to read is still read back as it was, but a list has to have its blank reasons filled in before it can be put again.

### How text is compared
- Names are compared without case, accents, invisible characters or punctuation, and ´ is an apostrophe. A likeness ignores their spacing too. A lookup in the directory, and a name's last word, go by where the words break, which is at a space or a hyphen.
- Phones are the same if their digits are, in any script, and there are at least seven.
- An entry's `email` is free text, and each address in it counts, whatever its case, accents or invisible characters. An address needs a dot after its @, and an ellipsis isn't one, so "n/a" and "via PA @ head office" hold nobody back. Spaces beside the @ don't matter.
- A space, a long dash (— or –), an ellipsis, or the first & after an address's @ and dot may end the address or be part of it, so both readings count. A long dash in an address is a hyphen.
- A namesake mark from a release that didn't save what was shared settles only the names that the two share when it's upgraded.

### Lists and rulings
- A list is read back as it was put, with the same ids. Names may repeat. It's refused whole for an impossible date, an unknown id, or a name with no visible letter or digit. Only the size of the request bounds a bar's `name` and its `except`.
- The reason for a bar or a ruling needs something visible in it.
- Any colleague can rule anyone in the directory out of one search. A merge keeps both people's rulings, which count as two toward the limit, until a later ruling or lifting replaces or lifts them all.

### Who is in each report
- A search knows its starting sources for a current sector, and everyone whom someone else named in one.
- `held_back` has the lookalikes whom the search knows, unless they have declined themselves. It gives no contact details.
- `/barred` has everyone barred whom the search knows or has a ruling on, unless they declined or are held back. It gives the reasons of all the bars that apply, sorted and without repeats, and no contact details.
- The `total` of candidates leaves out anyone barred. Someone under `no_contact` is also left out of `resting` and a circle's `members`, and `needs_new_sources` doesn't count them as left to ask.
