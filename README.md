# Moorings From Deck Stock

A buoy crew at sea has to build each mooring from the used chain, rope, connectors and anchors on deck. This HTTP service keeps that stock in Postgres, with each piece's wear. For a site, it finds short assemblies that are strong enough, reach the bottom at high tide and keep the buoy in its circle. The crew then reserves one, and deploys it.

## Rigging a first mooring

You need Stet, curl, and Postgres 14 or later. These lines start the service on a database of its own, and wait until `/healthz` says `ok`:

    export ADMIN_TOKEN=$(openssl rand -hex 16)
    stet run > service.log 2>&1 &
    until curl -s 127.0.0.1:8080/healthz; do sleep 1; done

In the same shell, enter a voyage, a site and four pieces. Each reply shows what was saved, with its `id`.

    api() { route=$1; shift; curl -s "127.0.0.1:8080$route" -H "Authorization: Bearer $ADMIN_TOKEN" "$@"; echo; }

    api /voyages --json '{"name": "Spring round"}'
    api /sites --json '{"name": "North Shoal", "low_tide_depth_m": 18, "high_tide_depth_m": 22,
      "swing_radius_m": 25, "design_load_kn": 30, "safety_factor": 3, "reach_margin_m": 4,
      "buoy_allowed_load_kg": 500, "min_anchor_weight_kg": 1500}'
    api /pieces --json '{"tag": "A1", "kind": "anchor", "length_m": 0, "weight_kg": 2000, "rated_strength_kn": 300, "wear_percent": 5}'
    api /pieces --json '{"tag": "S1", "kind": "connector", "length_m": 0.15, "weight_kg": 3.5, "rated_strength_kn": 200, "wear_percent": 20}'
    api /pieces --json '{"tag": "C1", "kind": "chain", "length_m": 27.5, "weight_kg": 400, "rated_strength_kn": 250, "wear_percent": 12.5}'
    api /pieces --json '{"tag": "S2", "kind": "connector", "length_m": 0.15, "weight_kg": 3.5, "rated_strength_kn": 200, "wear_percent": 0}'

Now ask what voyage 1 can rig for site 1:

    api /voyages/1/sites/1/assemblies

The reply offers one assembly, listed from anchor to buoy. Its weakest piece is the worn shackle S1, which bears 128 kN where the site requires 90.

```json
{
  "assemblies": [{
    "pieces": [
      {"id": 1, "tag": "A1", "kind": "anchor", "length_m": 0.00, "weight_kg": 2000.00, "rated_strength_kn": 300.00,
       "wear_percent": 5.0, "place": "aboard", "cut_from": null, "strength_kn": 270.75},
      {"id": 2, "tag": "S1", "kind": "connector", "length_m": 0.15, "weight_kg": 3.50, "rated_strength_kn": 200.00,
       "wear_percent": 20.0, "place": "aboard", "cut_from": null, "strength_kn": 128.00},
      {"id": 3, "tag": "C1", "kind": "chain", "length_m": 27.50, "weight_kg": 400.00, "rated_strength_kn": 250.00,
       "wear_percent": 12.5, "place": "aboard", "cut_from": null, "strength_kn": 191.40},
      {"id": 4, "tag": "S2", "kind": "connector", "length_m": 0.15, "weight_kg": 3.50, "rated_strength_kn": 200.00,
       "wear_percent": 0.0, "place": "aboard", "cut_from": null, "strength_kn": 200.00}
    ],
    "weakest":
      {"id": 2, "tag": "S1", "kind": "connector", "length_m": 0.15, "weight_kg": 3.50, "rated_strength_kn": 200.00,
       "wear_percent": 20.0, "place": "aboard", "cut_from": null, "strength_kn": 128.00},
    "required_strength_kn": 90.00, "length_m": 27.80, "swing_m": 21.19, "suspended_weight_kg": 407.00
  }],
  "with_cut": null,
  "is_exhaustive": true
}
```

Reserve those pieces, which makes mooring 1 with the `status` `ready`. Just before they go over the side, deploy it. That judges it again and takes its pieces off the deck, and the reply is empty.

    api /voyages/1/moorings --json '{"site_id": 1, "piece_ids": [1, 2, 3, 4]}'
    api /moorings/1/deploy -X POST

When you've finished, `kill $!` stops the service.

## What a crew needs to know

- **The swing has no allowance for stretch or drag.** The engineer takes any off `swing_radius_m`, and should read the other assumptions in NOTES.md.
- **A backdated reading doesn't count over a later one,** even if it shows more wear. A reading with no `measured_at` always becomes the latest.
- **A reading that may be retried over a day later must carry `measured_at`,** or the retry counts over any taken since. Give a correction of it a later time, since a retry would win a tie.
- **Measure a worn piece before you discard it.** It can't be measured afterward, and a restore brings it back at its last reading.
- **Make the last inspection before you deploy.** A deployment is final. If it's called off, or the gear is recovered, record the gear again.
- **The service knows gear only by its tag,** so it takes a misspelled tag for a separate piece.
- **The search never puts rope at the anchor, but the crew can.** Rope chafes through there, yet such a list can be reserved and deployed with no fault.

## What makes a mooring safe

A mooring is an anchor and then lengths of chain or rope, with a connector at every joint, including the buoy's. Its *line* is everything above the anchor. *Wear* is the percentage of thickness that a piece has lost at its thinnest place.

| Rule | Fault if it's broken |
|-|-|
| The pieces are in that order, each listed once, and aboard | `out_of_order`, `repeated`, `not_aboard` |
| For every piece, rated strength × (1 − wear)² ≥ design load × safety factor | `too_weak` |
| The anchor weighs at least the site's minimum | `anchor_too_light` |
| Line length ≥ high tide depth + reach margin | `too_short` |
| Line length² ≤ swing radius² + low tide depth² | `swings_too_far` |
| Line weight ≤ the buoy's allowed load | `too_heavy` |

Reserving or deploying an unsafe mooring gets 409, with its first fault as the `code`. A reserved one that stops being safe is shown as `unfit`, with its `faults`.

## What's proved, and what's only tested

**The calculations are proved** for any site and pieces, against the rules in src/rigging/rules.stet. They assume a line that doesn't stretch, and an anchor that doesn't drag.
- An assembly is approved exactly when it meets the table above. Then every piece bears the design load, the buoy can carry the line, and at every tide the line reaches the bottom and keeps the buoy in its circle.
- A mooring is `ready` exactly when it's undeployed and meets the table. Aboard or in the sea, it shows exactly the faults that NOTES.md gives it.
- An assembly is shown with its pieces in order, its weakest piece, and its exact length and weight. Strengths are rounded down, and the required strength and the swing are rounded up.
- The parts of a cut add up exactly to the original, and have its kind, rating and wear. A proposed part leaves its assembly just as safe once it has its own id and tag.

**The routes' decisions are proved,** going by what they load from the database.
- Only the requested pieces are reserved, and only if they're approved for the requested site. A mooring is deployed only if it's approved again, and is then never released or deployed again.
- A piece comes aboard only if a lookup found its tag free. Only a discarded piece is restored, and only if no later piece was found with its tag.
- Only chain or rope that's aboard, and that no mooring holds, is cut, and at the requested length.
- Offers and proposals are made from the voyage's free pieces, with the lightest anchor that will do, and chain below rope.

**Some rules are checked on every call.**
- Whatever the search finds has to pass the approval, and have chain at the anchor, before it's shown. A proposed cut is also checked to be one that can be made.
- The database checks strength, weight, reach and swing again as a mooring is reserved or deployed. It refuses a second reservation of a piece on a voyage, a cut that takes a reserved piece or changes the gear or its wear, and a restore whose tag a later piece has had.

**The rest is only tested.**
- Loading and saving aren't proved, and nor is the JSON. Random runs of calls are compared with a plain model, src/model.tests. They test that valid requests are accepted, that lookups find the right rows, and that the wear which is judged is the latest.
- The search isn't proved to find the best offers and the best cut, or any at all. It's compared with trying every subset of small stocks. An ordinary deck of 200 pieces is searched in full within a second, for sites up to 200 m deep.
- Other tests cover roles and tokens, the order of refusals, stray figures, calls at the same moment, crashes, retries and upgrades.

To check it all, run `stet prove --thorough` and `stet test --thorough --scripts`.

## Routes

Every route but `GET /healthz` needs a bearer token. A caller is a `deckhand`, an `engineer` or an `admin`, and each role can do what those before it can. Everyone shares one deck.

| Route | Least role | What it does |
|-|-|-|
| `POST /accounts` | admin | Adds an account, from `name` and `role` |
| `POST /accounts/:id/token` | admin | Gives it a new token, and ends the last |
| `POST /sites`, `PUT /sites/:id` | engineer | Enters or replaces a site's figures |
| `GET /sites`, `GET /sites/:id` | | Shows them |
| `POST /voyages`, `GET /voyages` | | Adds and lists voyages |
| `POST /pieces` | | Records an `anchor`, `connector`, `chain` or `rope`, with its first reading |
| `GET /pieces`, `GET /pieces/:id` | | Shows pieces at their latest wear. `?place=` is `aboard` (the default), `deployed`, `discarded` or `cut` |
| `POST /pieces/:id/measurements` | | Records a `wear_percent`. Here and for a new piece, `measured_at` can give an earlier time than now |
| `GET /pieces/:id/measurements` | | Lists the readings, latest first |
| `POST /pieces/:id/discard`, `POST /pieces/:id/restore` | | Takes a piece out of the stock, or puts it back |
| `POST /pieces/:id/cut` | | Cuts chain or rope in two |
| `GET /voyages/:id/sites/:id/assemblies` | | Searches the pieces that the voyage hasn't reserved |
| `POST /voyages/:id/moorings` | | Reserves `piece_ids`, from anchor to buoy, for `site_id` |
| `GET /voyages/:id/moorings`, `GET /moorings/:id` | | Shows moorings as `ready`, `unfit` or `deployed` |
| `DELETE /moorings/:id` | | Releases its pieces |
| `POST /moorings/:id/deploy` | | Judges it again, and takes its pieces off the deck |

Figures go in a request's body. Wear has up to one decimal place, and the others two. Discarding, restoring, deploying, releasing and asking for a token take an empty body or `{}`, and any other gets 400. A query parameter that a route doesn't know is ignored, so `POST /pieces/2/discard?wear_percent=50` saves no reading. A refusal says why in its `error`.

A list has up to 100 `items`, and `?limit=` sets that to any number from 1 to 100. If there are more, pass the reply's `next` as `?after=`.

An `Idempotency-Key` header makes a write safe to retry **for a day**. After that, a retry is a new request. A request for a token ignores the key.

## Offers and cuts

A search offers up to three `assemblies` of whole pieces. The first has the fewest pieces, and the shortest line that so few can make. The others have one or two more lengths, and a shorter line. If `is_exhaustive` is false, the search gave up, and may have missed some or all. That has been seen with thousands of pieces, or with hundreds and a site that needs one exact length.

Where one cut would make a mooring, or save pieces, the search proposes it as `with_cut`. It uses at least 1 m of a piece that no mooring holds. To go on from the first example, with a chain that's too long:

    api /pieces --json '{"tag": "A2", "kind": "anchor", "length_m": 0, "weight_kg": 2000, "rated_strength_kn": 300, "wear_percent": 5}'
    api /pieces --json '{"tag": "S3", "kind": "connector", "length_m": 0.15, "weight_kg": 3.5, "rated_strength_kn": 200, "wear_percent": 0}'
    api /pieces --json '{"tag": "C2", "kind": "chain", "length_m": 55, "weight_kg": 800, "rated_strength_kn": 250, "wear_percent": 12.5}'
    api /pieces --json '{"tag": "S4", "kind": "connector", "length_m": 0.15, "weight_kg": 3.5, "rated_strength_kn": 200, "wear_percent": 0}'

    api /voyages/1/sites/1/assemblies    # with_cut lists pieces 5 to 8, and "cut": {"piece_id": 7, "length_m": 25.70}
    api /pieces/7/cut --json '{"length_m": 25.7, "tag": "C2a", "rest_tag": "C2"}'    # The parts are pieces 9 and 10.
    api /voyages/1/moorings --json '{"site_id": 1, "piece_ids": [5, 6, 9, 8]}'

Searching cuts nothing, so a proposal lists the part under the uncut piece's id. **Make the cut, and reserve the first part's id in its place.**

The first of a cut's `parts` has its share of the weight, rounded up. Both have the original's readings, and its id as `cut_from`, and either may reuse its tag. The original's place becomes `cut`. A refused cut changes nothing, and gets the first of these that applies:

| Refusal | Why |
|-|-|
| 409 `not_aboard` | The piece has left the deck |
| 409 `not_cuttable` | It's an anchor or a connector |
| 409 `already_reserved` | A mooring on any voyage holds it, even an unfit one |
| 400, with `field` `length_m` | A part would have no length or no weight |
| 400, with `field` `rest_tag` | The two tags are the same |
| 409 `tag_taken` | Another piece aboard has `tag`, or else `rest_tag` |

## Tags

A tag has up to 100 characters, and is shown as it was typed. Two tags are the same if they differ only in blanks, or in the case of the letters A to Z. So `s 1` is `S1`, but `S-1` and `S01` aren't, and `Ø1` isn't `ø1`. If a piece aboard has the same tag, a new one gets 409 `tag_taken`. The error names that piece, so that you can measure it instead.

## Taking back a discard

A restore puts a discarded piece back just as it was, however long ago it left, and a mooring that still holds it needn't be reserved again. A refused restore changes nothing, and gets the first of these that applies:

| Refusal | Why |
|-|-|
| 409 `not_discarded` | The piece is aboard, deployed or cut |
| 409 `tag_taken` | A piece aboard has its tag |
| 409 `tag_reused` | A piece with a higher id has its tag, wherever that piece is now |

So once gear has been recorded again, keep to its new id. If the tag went to different gear, record the discarded piece afresh. **Don't restore a piece whose gear was measured, deployed or cut under another tag or a lower id,** since the service can't recognize it.

## Installing and upgrading

For real use, run `stet build`, and start the program on your own database. Its role there has to be allowed to create tables and triggers. It listens on 127.0.0.1:8080, unless `HOST` or `PORT` says otherwise.

    DATABASE_URL=postgres://user:password@localhost/moorings tmp/main

`ADMIN_TOKEN` is the only token of account 1, the first admin, so asking for another gets 409 `token_is_a_setting`. To replace it, change the setting and restart every copy of the service.

**When you upgrade, stop every copy of the older build.** Some older builds can't read a piece that has been cut, and some accept blank tags and *twins*, which are pieces aboard with the same tag. What they recorded can still be used, but a reading of one twin doesn't count for the other. So **discard any twin that was entered by mistake.**
