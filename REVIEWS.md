# Reviews

## 2027-01-08, at 5d0f6ab

**No bug found.**

### What was tried
All of it was on the built server, with Postgres. No request got a 500.
- **The search:** 29,460 searches of small decks matched a separate program that tries every subset, in every offer and proposal, ties included.
- **Size:** About 60,000 searches of realistic decks of 60 to 400 pieces, down to 5,000 m, many with a buoy that can only just carry the line. None gave up, and with up to 200 pieces and 200 m, none took a second. Also decks of up to 100,000 pieces, the largest and smallest figures, and 16 hopeless searches at once.
- **Input:** Each limit of a mooring, on it and 0.01 past it. Odd tags, numbers and times, repeated fields, and paging through readings with one time.
- **Callers:** A stranger and each role, and repeated and reused keys. 400 rounds of clashing reservations, cuts, restores, readings, discards, releases and deployments, across two servers.
- **Restarts:** Eight kills while eight callers recorded, cut, reserved and deployed 500 moorings, retrying with their keys. Nothing was lost or doubled.

### For the owner to decide
Each of these was seen, and is allowed by README.md or NOTES.md, but could hurt a crew. Each starts with the site and the four pieces of README.md's first example.

1. **A restore can hide a worse reading of the same gear.** Reserve the four, discard S1, and record it again as piece 5. Measure that at 50%, which leaves 50 kN of the 90 required. Restoring piece 2 gets `tag_taken`, so discard piece 5 and restore piece 2, as README.md suggests. The mooring is `ready`, shows S1 at 128 kN, and deploys. README.md says to measure it again, but no reply warns of it.
2. **A restore can bring back gear that's in the sea, or has been cut.** Reserve the four, discard S1, record it again, and deploy that in a second mooring of the same voyage. Piece 2 can then be restored, and the first mooring is `ready` and deploys, so both list S1. Likewise, discard C1, record it again, cut that into C1a and C1b, and restore piece 3. The deck has 55 m of chain where there are 27.5, and the search offers the whole C1. Should a restore be refused once its tag has been used again? That's NOTES.md's second open question, and would settle 1 too.
3. **An offer of whole pieces may have rope at the anchor, and then hides a proposal that has chain there.** Discard C1, and record a chain of 55 m and 800 kg. `with_cut` proposes cutting it. Add a rope of 27 m and 20 kg. Now the only offer is A1, S1, the rope and S2, which is `ready` when reserved, and `with_cut` is null. Proposals need chain at the anchor because rope chafes on the bottom. Should other offers?
4. **A discarded piece can't be measured, so it comes back at its old wear.** Reserve the four, and discard S1 because it's worn. A reading of 50% gets 409 `not_aboard`. If anyone restores it, as by a mistyped id, the mooring is `ready` at once. Should crews be told to measure a piece before they condemn it?

The owner has already accepted these three, which still behave as README.md says:
- A reading of 50% that's dated a minute before S1 was recorded gets 201, and its mooring stays `ready`.
- An offer may swing right to the edge of its circle, with nothing left for stretch or drag.
- One shackle can be aboard twice: as an older build's twin, whose mooring stays `ready` when the other is found worn, or under a misspelling. Some misspellings can't be seen: `S1` with a zero-width space or a byte-order mark gets 201 beside `S1`. The twin was set up by SQL.

## 2027-01-08, second review, at 43b4e53

**No bug found.** This one looked where the review above didn't, and its four questions are still open.

### What was tried
All of it was on the built server, with Postgres.
- **Decks too large to try every subset:** 74,486 searches of decks that began with 24 to 66 pieces matched a separate program that rules nothing out early, in every offer and proposal. They had lines of up to 18 lengths, many ties, weights from 0.01 kg up, pieces held on another voyage, and buoys on the limit and 0.01 kg under it. 1,720 of the proposals were cut and reserved, and each was `ready` with the figures shown.
- **Lopsided decks:** 26,805 searches of about 60 to 200 pieces, such as all offcuts, nearly equal shots, a few long drums, or one chain among ropes. None gave up. The slowest took 6.4 s, and none down to 200 m took a second.
- **Real upgrades:** From five older commits, each built and given data, with the old server stopped and with it still running, and three new ones starting at once. Rows, tokens and idempotency keys were all kept. Also 120 kills at random moments of a first start or an upgrade, and a `pg_dump` and `pg_restore`.
- **A failing database:** 1,404 connections were cut, 180 of them just after a commit, while six callers recorded, cut, reserved, released, discarded, restored and deployed 200 moorings. Callers got 503 or 500 and retried with their keys, and nothing was lost or doubled.
- **Size:** 128 callers at once, a mooring of 9,000 pieces, a page of 100 moorings of 300 pieces each, and a cut of a chain with 200,000 readings, which took 9.5 s.
- **Input:** README.md's examples as they're written, NUL and thousands of combining marks in tags, dates back to the year 0, misspelled fields, another list's `after`, and retries after a token was replaced.

### For the owner to decide
Each of these was seen, and could fairly be wanted, but could hurt a crew. Each starts with README.md's first example, with its four pieces reserved and not deployed.

1. **An `Idempotency-Key` lasts a day, so a later retry can hide a worse reading.** Measure S1 at 22% with a key and no `measured_at`, and then at 50%, which makes the mooring `unfit`. Retrying the first request after 23 hours changes nothing. After 25 hours it's saved again as the latest reading, so S1 shows 121.68 kN where it has 50, and the mooring is `ready` and deploys. The hours were passed by aging the stored key with SQL. A day is the server library's limit, but README.md says that a key makes a write safe to retry, and gives none. Can a crew's device hold a request that long? If so, should keys last longer, or should it be told to send `measured_at`?
2. **Wear that's sent with a discard or a restore is dropped without a word.** Send `{"wear_percent": 50}` with S1's discard, and again with its restore. Both get 204, no reading is added, and the mooring is `ready` with S1 at 128 kN. The ticket gives a restore no body, but routes that have one refuse a field that they don't know. Should these refuse a body too?
3. **A deployment can't be taken back, though it's recorded while the gear is still on deck.** README.md says to call it before the pieces go over the side. If S1 is then found worn at the rail, a reading of 50% gets 409 `not_aboard`, releasing gets `already_deployed`, and restoring gets `not_discarded`. The mooring stays `deployed` with no faults, and the gear has to be recorded again without its readings. Should there be a way to call one off?
