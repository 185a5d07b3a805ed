# Notes

## Open questions
None.

## Rules that must always hold
1. One source counts once for a person, however often they name them, and whichever duplicate entries are merged. Naming yourself counts for nothing.
2. Someone who declined contact is never offered again, as a source, a referee or a candidate. A decline is for all searches and for good, even if it was recorded by mistake.
3. A sector is never well covered if everyone who gave names in it was reached through one source, within that sector or across the search.
4. While there's anyone else worth calling now, we aren't sent back into a circle that recommends itself. A circle's lead may be offered while everyone else is resting.
5. A call that the service accepted is never lost, and a retry doesn't record it twice. A retry is recognized only by its `Idempotency-Key`, and for a day.
6. Only the firm's own people see its data, and only a partner says what a search wants.
7. Nobody is offered while they have a likeness to someone who declined, unless that very likeness was marked as a namesake's. A likeness is a shared name, a shared address, or a shared phone along with the name's last word.
8. A merge never puts a person's details out of reach.
9. While a bar applies to someone, they're never a candidate in that search, and under `no_contact` never offered as a source or a referee, whichever duplicate entries are merged. No spacing or punctuation within or after a barred name gets anyone past its bar.
10. Only a partner changes an off-limits list, or weakens a `no_contact` ruling.
11. No bar, exception or lifting changes a sector's coverage, or brings back someone who declined.
12. Every referee really recommended that candidate in that search, and is shown with only the experience that they themselves vouched for.
13. Whoever starts the server can always shut out any account, and the firm keeps all its data.
14. A correction changes only the entry whose id it was sent to.

## Other rules
- One service holds one firm. Everyone with an account sees every search, and one directory of people serves them all.
- A start with a new `OWNER_NAME` and an `OWNER_PASSWORD` adds an owner, who can remove every earlier one, and whom none of them can remove. A name isn't new if a colleague has it, or if it had an account at an earlier start that gave it. Any other start changes no account. Earlier owners keep their access until they're removed.
- A sector is well covered when it has at least 5 sources and 5 names, an estimated 80% of its names have been heard, and half of them were heard from two chains or more.
- A call is refused unless its source is a starting source or was named in an earlier call, and so is a correction or a deletion that would break that.
- A chain is a starting source, and everyone whom the search reached through them. In the whole search, someone who was named before they first gave a name is in the chain of whoever named them first, even if the firm already knew them. Their own name doesn't count as one, but a name in any sector does, even one that has since been dropped.
- Each person also has a chain in each sector. Someone who was named there before they first gave a name there is in the chain that their first namer there has in that sector. Anyone else is in their chain in the whole search, even if the person who named them elsewhere is in another chain in this sector. A suggestion's own sector is what counts, and not the call's.
- Coverage, `needs_new_sources` and the order of leads use each sector's chains. A candidate's `chains` are those of the whole search.
- Chains go by the order in which calls were recorded. A call has no date of its own.
- A retry that comes after a day, or has no key, is recorded as another call. Its names still count once, but a repeated `no_answer` counts toward the three that drop a source.
- A call with someone who has declined can still be recorded, since it may have been logged late. Their suggestions count, and so does their name in the coverage figures.
- A call that's refused, as at a search's limit, records no decline, so use the decline route then. A server that's short of memory still takes a new decline by any route, if it saves little: a call with more than a few lines of notes or a few names may get 507.
- Correcting or deleting a call doesn't undo its decline. A declined entry can't be corrected.
- An entry with the name or email address of someone who declined isn't offered, until it's marked as a namesake or corrected. Case, accents, spacing, invisible characters and a name's punctuation don't matter, but another spelling isn't recognized until the two are merged.
- Nor is an entry offered that has both the phone and the name's last word of one entry of someone who declined. Phones are the same if their digits are, in any script, and there are at least seven. A name's words are those of the directory.
- An entry's `email` is free text. Each address in it counts, and text with no address, such as "n/a" or "via PA @ head office", holds nobody back. An address needs a dot after its @, and an ellipsis isn't one. Spaces beside the @ don't matter.
- A space, a long dash (— or –), an ellipsis, or the first & after an address's @ and dot may end the address or be part of it, so both readings count. A long dash in an address is a hyphen.
- Looking a name up in the directory ignores case, accents, invisible characters and punctuation, but not where its words break. A hyphen counts as a space, and ´ as an apostrophe.
- Marking a namesake settles only the likenesses that the two people have at that moment, and those stay settled. If a correction or a merge, on either side, gives them another in common, the entry is held back until it's marked again.
- A mark settles no likeness that the release which saved it didn't recognize, such as a phone. One from a release that didn't save what was shared settles only the names that the two share when it's upgraded, at the first start.
- `/coverage` reports everyone who's held back as a lookalike and hasn't declined, if they're a starting source for a current sector or were named in one by someone else. It gives no contact details.
- A merge fills each blank `title`, `organization`, `email` and `phone` of the kept entry from the duplicate, even if the kept entry has declined. Blank means empty or only spaces. Where both have one, the kept entry's stays. Merges that an earlier release made filled nothing.
- A merge can't be undone, and the ids of merged entries go on working, except to correct one. That gets 409 `merged`, with the kept id in its message, or `declined` if the person has. People and searches can't be deleted.
- A person can't be added or corrected with a name that has no visible letter or digit. A name or a reason that an earlier release saved is still read back as it was, but a list has to have its blank reasons filled in before it can be put again.
- A bar has a reason of 1 to 200 characters, with something visible in it, and a level. Under `source_only` a person is never a candidate but may be asked for names or a reference, and under `no_contact` neither. Where several apply, the strictest wins.
- The firm's off-limits list applies to every search, and a search's own to that one. A bar on either applies to a person if the `organization` of any of their entries, merged ones too, begins with its name, and a word of the organization ends there. Spaces, punctuation and symbols are ignored on both sides, except that each ends a word. Case, accents and invisible characters don't matter.
- Such a bar applies through the day of its `until`, in UTC, and stays listed afterward. It doesn't apply to a person if any of their ids is in its own `except`, which lifts no other bar.
- An exception survives a merge. So merging a barred person with an excepted one frees both from that bar, until a partner takes the exception out.
- A list is read back as it was put, with the same ids. Names may repeat. It's refused whole for an impossible date, an unknown id, or a name with no visible letter or digit. Only the size of the request bounds a bar's `name` and its `except`.
- Any colleague can rule anyone in the directory out of one search. A merge keeps both people's rulings, which count as two toward the limit, until a later ruling or lifting replaces or lifts them all. If any is `no_contact`, only a partner may do that, even to give the same level again.
- Anyone barred is left out of `/candidates` and its `total`. `no_contact` also takes them out of `/next`, `resting` and a circle's `members`, and `needs_new_sources` doesn't count them as left to ask. `/next` marks the rest of them `source_only`.
- A call with someone who's barred can still be recorded. What they said, and their own name, count in tallies, chains, circles and recommendations. A bar never puts anyone in `held_back`, or takes them out.
- `/barred` reports everyone barred who is a starting source for a current sector, was named in one by someone else, or has a ruling in that search, unless they declined or are held back. It gives the reasons of all the bars that apply, sorted and without repeats, and no contact details.
- A candidate is someone who isn't barred, and was said to have at least one wanted kind of experience. They're ranked by how many kinds, then by chains, then by recommendations.
- A candidate's `referees` are up to three of the sources who recommended them in that search, in a current sector, each listed once under their kept entry. Each is shown with the wanted kinds that they said the candidate has, over all their calls, in the search's order. That may be none.
- Whoever vouched for the most kinds is the first referee, and ties go to whoever named the candidate earliest, in the order that calls were recorded. What was said in a dropped sector, or of a dropped kind, plays no part. Nor do the rest after a call, missed calls, circles or a sector's coverage.
- Someone under `source_only` may be a referee, and nothing marks them in `referees`.
- Someone who declined, is held back or is under `no_contact` isn't a referee, and the next best takes their place. Their word still counts toward the candidate's `recommendations` and `experience`, so a candidate may have no referees.
- A suggestion is in the call's sector unless it names another. Sectors and experience are spelled exactly as in the search.
- Editing a search to drop or respell a sector or a kind of experience, even by its case, leaves its history under the old name. That history is out of the reports until the old name returns, and a call can't be corrected without removing the name.
- Apart from circles, leads go by the least explored sector, then the fewest missed calls, then the chain that has said least about the sector, then the fewest recommendations. The least explored has the fewest sources, counting up to 5, and then the lowest share of its names heard.
- Within a search, `/next` offers nobody for 24 hours after a call, or while their last three calls went unanswered.
- Asking for the next source reserves nobody. Researchers who work at the same time can share out a longer list.
- A question asks for the scarcest experience once a sector has names and fewer than three candidates have it, and asks a circle's lead to look outside. It never mentions anyone.
- A starting source is retired by giving them no sectors. Calls with them can still be recorded, and they still count toward the limit. That goes for anyone who's given no sectors, even if they never had any.
- Limits: 200,000 entries, 100 for one person; 10,000 searches, each with 20 sectors, 20 kinds of experience, 500 starting sources, 2,000 calls and 2,000 rulings; 50 suggestions in a call; 200 bars in an off-limits list; 64 KiB in a request, or 1 MiB for an off-limits list.
