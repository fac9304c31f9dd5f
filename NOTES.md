# Notes

## Open questions about the spec
There are none.

## Rules that must always hold
1. No mooring is offered, reserved or deployed unless every piece, including the anchor and each connector, has the required strength at its latest measured wear.
2. A buoy is never given more to carry than its allowed load.
3. A mooring reaches the bottom at high tide, and keeps the buoy within its circle at every tide.
4. No piece is reserved for two moorings on the same voyage.
5. A mooring that has stopped being safe is never shown as ready to deploy.
6. The list runs from anchor to buoy, and no piece on it is weaker than the one that it names as the weakest.
7. A mooring in the sea shows every rule that it breaks at its site's current figures.
8. A token that the service hands out signs its owner in, and the one that it replaces no longer does.
9. No piece is accepted or restored while a piece aboard has the same tag, whatever its blanks or the case of its letters A to Z.
10. An upgrade keeps every piece, measurement and mooring that's already recorded as it was.
11. A cut never makes or loses gear, or hides wear: the parts' lengths and weights add up exactly to the original's, each starts at its strength, and the original is never used again.
12. No reserved piece is ever cut.
13. If nothing else changes, making a proposed cut and reserving its list with the first part gives a `ready` mooring, with the figures that were shown.
14. A restored piece comes back exactly as it was when it was discarded, with its whole history of wear.
15. Restoring changes no other piece, and never brings back one that was deployed or cut.
16. A piece is never restored once a later piece has had its tag.
17. Nothing that the search offers or proposes has rope next to the anchor.
18. A write is never accepted with a figure in its body silently dropped.

## Other rules
- Wear is the percentage of thickness lost at the thinnest place, and strength falls with the cross-section: 10% of wear leaves 81% of the rating.
- The suspended weight is everything but the anchor, at its weight on deck, since a hard pull lifts the whole line off the bottom. There is no credit for buoyancy or for chain that rests on the seabed.
- The swing has no allowance for stretch or drag. The engineer takes any off `swing_radius_m`.
- The shortest assembly is the one with the fewest pieces, and it comes first. One with more pieces is offered only if its line is shorter.
- An anchor holds if it's strong enough and has the least anchor weight that the engineer gave the site, which may be 0.
- Every connector fits every piece, so no sizes are recorded.
- Two voyages may reserve one piece. The first to deploy it gets it, and the other's mooring becomes unfit.
- A mooring is made of whole pieces, so a cut has to be recorded before its part can be reserved. A cut uses up no length.
- An anchor's own length doesn't count toward the reach.
- A part's readings are copies of the original's, with ids of their own.
- A part can't reuse its original's tag if that's only blanks, or if a twin aboard has it too.
- A proposal cuts only a piece that no mooring holds, but its whole pieces may be reserved on other voyages, as in any offer.
- Of proposals that are equally good, the one that cuts the piece with the lowest id is given.
- The search takes the lightest anchor that will do, and puts chain below rope. Of equally short lines it takes the lightest.
- Of equally weak pieces, the one nearest the anchor is named.
- Strength and swing are compared exactly. When they're shown, a piece's strength is rounded down, and the required strength and the swing are rounded up.
- The latest measurement is the one with the latest `measured_at`, and on a tie the one entered last. It counts even if it shows less wear, so that a mistake can be corrected. A time in the future is refused.
- A backdated reading doesn't count over a later one, even if it shows more wear. It's kept in the piece's history.
- A reading with no `measured_at` always becomes the latest. If the clock has been put back behind the piece's last reading, it's given that reading's time.
- To correct any figure but wear, discard the piece and record it again.
- If a restore loses its tag to a request at the same moment, its `tag_taken` may not name the other piece. A retry does.
- An older build's piece with a blank tag can be restored, unless a piece aboard or a later piece has a blank tag too.
- A new measurement, a changed site or a discarded piece is always accepted, even if it makes a reserved mooring unfit. An unfit mooring keeps its pieces until it's released.
- The crew may reserve any safe assembly, and not only one that the search offered. It may have rope below chain, or no chain. A site may have several moorings on a voyage, such as a spare.
- A search gives up after 100 million steps, or once it holds 500,000 partial assemblies, and then says that it wasn't exhaustive. The search for a cut has 50 million steps of its own, and the same limit on what it holds. It proposes nothing if it gives up.
- A deployed mooring can't be released, and its pieces can't be measured. Recovered gear is recorded as new pieces, with fresh wear.
- Faults name the pieces from the anchor up, and then come `anchor_too_light`, `too_short`, `swings_too_far` and `too_heavy`. A list that's out of order has that fault alone, and otherwise so does one with a repeat.
- A deployed mooring stays `deployed`, and shows the same faults, in the same order, as it would if its pieces were aboard at their last measured wear. So it never shows `not_aboard`.
- In an undeployed mooring, a piece that has left the deck is named once, as `not_aboard`, even if it's also too weak.
- Changing the data by hand isn't a supported way to work. The database's own check of a mooring covers strength, weight, reach and swing, and only the routes check the order, the anchor's weight and that the pieces are aboard.
- A request gets 401 if its token is replaced while it's arriving. One that's already being carried out counts as having come first.
- A token that an older build handed out for account 1 gets 401, like any unknown token.
