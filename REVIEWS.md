# Reviews

## 2027-01-08, at 5d0f6ab

**No bug found.**

### What was tried
All of it was on the built server, with Postgres. No request got a 500.
- **The search:** 29,460 searches of small decks matched a separate program that tries every subset, in every offer and proposal, ties included.
- **Size:** About 60,000 searches of realistic decks of 60 to 400 pieces, down to 5,000 m, many with a buoy that can only just carry the line. None gave up, and with up to 200 pieces and 200 m, none took a second. Also decks of up to 100,000 pieces, the largest and smallest figures, and 16 hopeless searches at once.
- **Input:** Each limit of a mooring, on it and 0.01 past it. Odd tags, numbers and times, repeated fields, and paging through readings with one time.
- **Callers:** A stranger and each role, and repeated and reused keys. 400 rounds of clashing reservations, cuts, restores, readings, discards, releases and deployments, across two servers.
- **Restarts:** Eight kills while eight callers recorded, cut, reserved and deployed 500 moorings, retrying with their keys. Nothing was lost or doubled.

### For the owner to decide
Each of these was seen, and is allowed by README.md or NOTES.md, but could hurt a crew. Each starts with the site and the four pieces of README.md's first example.

1. **A restore can hide a worse reading of the same gear.** Reserve the four, discard S1, and record it again as piece 5. Measure that at 50%, which leaves 50 kN of the 90 required. Restoring piece 2 gets `tag_taken`, so discard piece 5 and restore piece 2, as README.md suggests. The mooring is `ready`, shows S1 at 128 kN, and deploys. README.md says to measure it again, but no reply warns of it.
2. **A restore can bring back gear that's in the sea, or has been cut.** Reserve the four, discard S1, record it again, and deploy that in a second mooring of the same voyage. Piece 2 can then be restored, and the first mooring is `ready` and deploys, so both list S1. Likewise, discard C1, record it again, cut that into C1a and C1b, and restore piece 3. The deck has 55 m of chain where there are 27.5, and the search offers the whole C1. Should a restore be refused once its tag has been used again? That's NOTES.md's second open question, and would settle 1 too.
3. **An offer of whole pieces may have rope at the anchor, and then hides a proposal that has chain there.** Discard C1, and record a chain of 55 m and 800 kg. `with_cut` proposes cutting it. Add a rope of 27 m and 20 kg. Now the only offer is A1, S1, the rope and S2, which is `ready` when reserved, and `with_cut` is null. Proposals need chain at the anchor because rope chafes on the bottom. Should other offers?
4. **A discarded piece can't be measured, so it comes back at its old wear.** Reserve the four, and discard S1 because it's worn. A reading of 50% gets 409 `not_aboard`. If anyone restores it, as by a mistyped id, the mooring is `ready` at once. Should crews be told to measure a piece before they condemn it?

The owner has already accepted these three, which still behave as README.md says:
- A reading of 50% that's dated a minute before S1 was recorded gets 201, and its mooring stays `ready`.
- An offer may swing right to the edge of its circle, with nothing left for stretch or drag.
- One shackle can be aboard twice: as an older build's twin, whose mooring stays `ready` when the other is found worn, or under a misspelling. Some misspellings can't be seen: `S1` with a zero-width space or a byte-order mark gets 201 beside `S1`. The twin was set up by SQL.
