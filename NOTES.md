# Notes

## Open questions
- **Does one service hold one firm?** Assumed so. Everyone with an account sees every search, and one directory of people serves them all.
- **Is a decline for one search, or for all?** Assumed all, and for good. Nothing undoes one, even if it was recorded by mistake.
- **What is a referral chain?** Assumed: a starting source, and everyone whom the search reached through them. Someone who was named before they first gave a name belongs to the chain of whoever named them first, even if the firm already knew them.
- **How much is "well covered"?** The spec gives no figures. Assumed: at least 5 sources and 5 names, an estimated 80% of the names heard, and half of the names heard from two chains or more.

## Rules that must always hold
1. One source counts once for a person, however often they name them, and whichever duplicate entries are merged. Naming yourself counts for nothing.
2. Someone who declined contact is never offered again, as a source or as a candidate, in any search.
3. A sector is never called well covered on the strength of a single referral chain.
4. While there's anyone else worth calling, we aren't sent back into a circle that recommends itself.
5. A call that the service accepted is never lost, and a retry doesn't record it twice.
6. Only the firm's own people see its data, and only a partner says what a search wants.
