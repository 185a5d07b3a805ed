# Notes

## Open questions
- **Should someone follow their namer from another sector into this one's chain?** Assumed not, as the ticket defines it. Say P began a chain in rail and named Q there, and A then names P in ports. If Q gives names in ports without having been named there, ports has two chains: A's, which has P in it, and P's from the whole search, which has Q. The alternative is to put Q in A's too.
- **Should a mark from an earlier release settle a name that the two only come to share later?** Assumed not, by rule 7. The alternative is to let it settle any name for good.

## Rules that must always hold
1. One source counts once for a person, however often they name them, and whichever duplicate entries are merged. Naming yourself counts for nothing.
2. Someone who declined contact is never offered again, as a source or as a candidate. A decline is for all searches and for good, even if it was recorded by mistake.
3. A sector is never well covered if everyone who gave names in it was reached through one source, within that sector or across the search.
4. While there's anyone else worth calling now, we aren't sent back into a circle that recommends itself. A circle's lead may be offered while everyone else is resting.
5. A call that the service accepted is never lost, and a retry doesn't record it twice. A retry is recognized only by its `Idempotency-Key`, and for a day.
6. Only the firm's own people see its data, and only a partner says what a search wants.
7. Nobody is offered while they share a name or an address with someone who declined, unless that very likeness was marked as a namesake's.
8. A merge never puts a person's details out of reach.

## Other rules
- One service holds one firm. Everyone with an account sees every search, and one directory of people serves them all.
- A sector is well covered when it has at least 5 sources and 5 names, an estimated 80% of its names have been heard, and half of them were heard from two chains or more.
- A call is refused unless its source is a starting source or was named in an earlier call, and so is a correction or a deletion that would break that.
- A chain is a starting source, and everyone whom the search reached through them. In the whole search, someone who was named before they first gave a name is in the chain of whoever named them first, even if the firm already knew them. Their own name doesn't count as one, but a name in any sector does, even one that has since been dropped.
- Each person also has a chain in each sector. Someone who was named there before they first gave a name there is in the chain that their first namer there has in that sector. Anyone else is in their chain in the whole search. A suggestion's own sector is what counts, and not the call's.
- Coverage, `needs_new_sources` and the order of leads use each sector's chains. A candidate's `chains` are those of the whole search.
- Chains go by the order in which calls were recorded. A call has no date of its own.
- A retry that comes after a day, or has no key, is recorded as another call. Its names still count once, but a repeated `no_answer` counts toward the three that drop a source.
- A call with someone who has declined can still be recorded, since it may have been logged late. Their suggestions count, and so does their name in the coverage figures.
- A call that's refused, as at a search's limit, records no decline, so use the decline route then. A server that's short of memory still takes a new decline by any route, if it saves little: a call with more than a few lines of notes or a few names may get 507.
- Correcting or deleting a call doesn't undo its decline. A declined entry can't be corrected.
- An entry with the name or email address of someone who declined isn't offered, until it's marked as a namesake or corrected. Case, accents, spacing, invisible characters and a name's punctuation don't matter, but another spelling isn't recognized until the two are merged.
- An entry's `email` is free text. Each address in it counts, and text with no address, such as "n/a", holds nobody back.
- Looking a name up in the directory ignores the same things, apart from where its words break. A hyphen counts as a space.
- Marking a namesake settles only the names and addresses that the two people share at that moment, and those stay settled. If a correction or a merge, on either side, gives them another in common, the entry is held back until it's marked again.
- A mark that an earlier release saved settles no address, and only the names that the two share when this release first starts.
- `/coverage` reports everyone who's held back as a lookalike and hasn't declined, if they're a starting source for a current sector or were named in one by someone else. It gives no contact details.
- A merge fills each blank `title`, `organization`, `email` and `phone` of the kept entry from the duplicate, even if the kept entry has declined. Blank means empty or only spaces. Where both have one, the kept entry's stays. Merges that an earlier release made filled nothing.
- A merge can't be undone, and the ids of merged entries go on working. People and searches can't be deleted.
- A candidate is someone who was said to have at least one wanted kind of experience. They're ranked by how many kinds, then by chains, then by recommendations.
- A suggestion is in the call's sector unless it names another. Sectors and experience are spelled exactly as in the search.
- Editing a search to drop or respell a sector or a kind of experience, even by its case, leaves its history under the old name. That history is out of the reports until the old name returns, and a call can't be corrected without removing the name.
- Apart from circles, leads go by the least explored sector, then the fewest missed calls, then the chain that has said least about the sector, then the fewest recommendations. The least explored has the fewest sources, counting up to 5, and then the lowest share of its names heard.
- Within a search, nobody is offered for 24 hours after a call, or while their last three calls went unanswered.
- Asking for the next source reserves nobody. Researchers who work at the same time can share out a longer list.
- A question asks for the scarcest experience once a sector has names and fewer than three candidates have it, and asks a circle's lead to look outside. It never mentions anyone.
- A starting source is retired by giving them no sectors. Calls with them can still be recorded, and they still count toward the limit. That goes for anyone who's given no sectors, even if they never had any.
- Limits: 200,000 entries, 100 for one person; 10,000 searches, each with 20 sectors, 20 kinds of experience, 500 starting sources and 2,000 calls; 50 suggestions in a call; 64 KiB in a request.
