# Notes

## Open questions about the spec
There are none.

## Rules that must always hold
1. No mooring is offered, reserved or deployed unless every piece, including the anchor and each connector, has the required strength at its latest measured wear.
2. A buoy is never given more to carry than its allowed load.
3. A mooring reaches the bottom at high tide, and keeps the buoy within its circle at every tide.
4. No piece is reserved for two moorings on the same voyage.
5. A mooring that has stopped being safe is never shown as ready to deploy.
6. The list runs from anchor to buoy, and no piece on it is weaker than the one that it names as the weakest.
7. A mooring in the sea shows every rule that it breaks at its site's current figures.
8. A token that the service hands out signs its owner in, and the one that it replaces no longer does.
9. No piece is accepted or restored while a piece aboard has the same tag, whatever its blanks or the case of its letters A to Z.
10. An upgrade keeps every piece, measurement and mooring that's already recorded as it was.
11. A cut never makes or loses gear, or hides wear: the parts' lengths and weights add up exactly to the original's, each starts at its strength, and the original is never used again.
12. No reserved piece is ever cut.
13. If nothing else changes, making a proposed cut and reserving its list with the first part gives a `ready` mooring, with the figures that were shown.
14. A restored piece comes back exactly as it was when it was discarded, with its whole history of wear.
15. Restoring changes no other piece, and never brings back one that was deployed or cut.
16. A piece is never restored once a later piece has had its tag.
17. Nothing that the search offers or proposes has rope next to the anchor.
18. A write is never accepted with a figure in its body silently dropped.

## Other rules

### What an engineer should know
- The suspended weight is the whole line's weight on deck, since a hard pull lifts it all off the bottom. There is no credit for buoyancy or for chain that rests on the seabed.
- An anchor is taken to hold if it's strong enough and has the site's least anchor weight, which may be 0.
- Every connector fits every piece, so no sizes are recorded.
- Strength and swing are compared before they're rounded. Of equally weak pieces, the one nearest the anchor is named.

### Pieces and readings
- The latest reading is the one with the latest `measured_at`, and on a tie the one entered last, even if it shows less wear. An undated one is dated now, or at the piece's last reading if the clock has been put back behind that. A time in the future is refused.
- To correct any figure but wear, discard the piece and record it again.
- A part's readings are copies of the original's, with ids of their own.

### Tags
- A blank is a space, a no-break space, a tab, a carriage return or a line feed. A new piece or part can't have a tag of only blanks. An older build's blank tags all count as the same tag, and are restored like any other.
- `tag_taken` names the lowest id aboard with the tag, and `tag_reused` the highest id that has had it. If a restore loses its tag to a request at the same moment, its `tag_taken` may name none, but a retry does.

### Moorings
- The crew may reserve any safe assembly, and not only one that was offered. A site may have several moorings on a voyage, such as a spare.
- Two voyages may reserve one piece. The first to deploy it gets it, and the other's mooring becomes unfit. A cut of it is refused with the lowest of their moorings' ids.
- A reading, a changed site or a discard is accepted even if it makes a reserved mooring unfit. An unfit mooring keeps its pieces until it's released.
- Faults name the pieces from the anchor up, and then come `anchor_too_light`, `too_short`, `swings_too_far` and `too_heavy`. A piece that has left the deck is named once, as `not_aboard`, even if it's also too weak. A list that's out of order has that fault alone, and otherwise so does one with a repeat.
- A deployed mooring stays `deployed`, and its pieces can't be measured. It shows the faults that it would if they were aboard at their last measured wear.

### The search
- Of equally short lines, the lightest is offered.
- The best proposal has the fewest pieces, then the shortest line, then cuts the shortest piece, then has the lightest line, and then cuts the lowest id.
- A search gives up after 100 million steps, or once it holds 500,000 partial assemblies. The search for a cut has 50 million steps of its own, and the same limit on what it holds. It proposes nothing if it gives up.

### Requests and stored data
- A request gets 401 if its token is replaced while it's arriving. One that's already being carried out counts as having come first.
- A write that takes no figures refuses a body after it has checked the caller, and before it looks for the id.
- Changing the data by hand isn't supported. Only the routes check a mooring's order, its anchor's weight and that its pieces are aboard.
