# Moorings From Deck Stock

An HTTP service on Postgres for a buoy crew. It assembles a mooring from the used chain, rope, connectors and anchors on deck, to suit a site's depth, load and room to swing.

## Running it

Build it with `stet build`, and give it a database on Postgres 14 or later. It creates its own tables and triggers, so its role has to be allowed to.

    export ADMIN_TOKEN=$(openssl rand -hex 16)
    DATABASE_URL=postgres://user:password@localhost/moorings tmp/main

It listens on 127.0.0.1:8080, unless `HOST` or `PORT` says otherwise. To rig a first mooring:

    api() { path=$1; shift; curl -s "127.0.0.1:8080$path" -H "Authorization: Bearer $ADMIN_TOKEN" "$@"; echo; }

    api /voyages --json '{"name": "Spring round"}'
    api /sites --json '{"name": "North Shoal", "low_tide_depth_m": 18, "high_tide_depth_m": 22,
      "swing_radius_m": 25, "design_load_kn": 30, "safety_factor": 3, "reach_margin_m": 4,
      "buoy_allowed_load_kg": 500, "min_anchor_weight_kg": 1500}'
    api /pieces --json '{"tag": "A1", "kind": "anchor", "length_m": 0, "weight_kg": 2000, "rated_strength_kn": 300, "wear_percent": 5}'
    api /pieces --json '{"tag": "S1", "kind": "connector", "length_m": 0.15, "weight_kg": 3.5, "rated_strength_kn": 200, "wear_percent": 20}'
    api /pieces --json '{"tag": "C1", "kind": "chain", "length_m": 27.5, "weight_kg": 400, "rated_strength_kn": 250, "wear_percent": 12.5}'
    api /pieces --json '{"tag": "S2", "kind": "connector", "length_m": 0.15, "weight_kg": 3.5, "rated_strength_kn": 200, "wear_percent": 0}'

    api /voyages/1/sites/1/assemblies    # A1, S1, C1, S2. The weakest is S1, at 128 kN.
    api /voyages/1/moorings --json '{"site_id": 1, "piece_ids": [1, 2, 3, 4]}'
    api /moorings/1/deploy -X POST

## What makes a mooring safe

A mooring is an anchor and then lengths of chain or rope, with a connector at every joint, including the buoy's. Its *line* is everything above the anchor.

| Rule | Fault if it's broken |
|-|-|
| The pieces are in that order, each listed once, and aboard | `out_of_order`, `repeated`, `not_aboard` |
| For every piece, rated strength × (1 − wear)² ≥ design load × safety factor | `too_weak` |
| The anchor weighs at least the site's minimum | `anchor_too_light` |
| Line length ≥ high tide depth + reach margin | `too_short` |
| Line length² ≤ swing radius² + low tide depth² | `swings_too_far` |
| Line weight ≤ the buoy's allowed load | `too_heavy` |

Wear is the percentage of thickness lost, to one decimal place. Other figures have up to two. NOTES.md has the assumptions behind these rules, which an engineer should read first.

- **The swing has no allowance for stretch or drag.** The engineer takes any off `swing_radius_m`.
- **A backdated reading doesn't count over a later one,** even if it shows more wear, though it's kept in the piece's history. To make a reading count, send it with no `measured_at`, unless it may be retried more than a day later.
- **Measure a worn piece before you discard it.** It can't be measured once it's discarded, and a restore brings it back at its last reading.
- **Make the last inspection before you deploy.** A deployment is final. If one is called off, record its gear again.

## Cutting to length

Where one cut would make a mooring, or save pieces, the search proposes it as `with_cut`. Searching cuts nothing. To go on from the example above, with a chain that's too long for the site:

    api /pieces --json '{"tag": "A2", "kind": "anchor", "length_m": 0, "weight_kg": 2000, "rated_strength_kn": 300, "wear_percent": 5}'
    api /pieces --json '{"tag": "S3", "kind": "connector", "length_m": 0.15, "weight_kg": 3.5, "rated_strength_kn": 200, "wear_percent": 0}'
    api /pieces --json '{"tag": "C2", "kind": "chain", "length_m": 55, "weight_kg": 800, "rated_strength_kn": 250, "wear_percent": 12.5}'
    api /pieces --json '{"tag": "S4", "kind": "connector", "length_m": 0.15, "weight_kg": 3.5, "rated_strength_kn": 200, "wear_percent": 0}'

    api /voyages/1/sites/1/assemblies    # with_cut lists pieces 5, 6, 7 and 8, and "cut": {"piece_id": 7, "length_m": 25.70}
    api /pieces/7/cut --json '{"length_m": 25.7, "tag": "C2a", "rest_tag": "C2"}'    # The parts are pieces 9 and 10.
    api /voyages/1/moorings --json '{"site_id": 1, "piece_ids": [5, 6, 9, 8]}'

The proposal lists the piece under its present id and tag, with the length and weight of the part that's used. **Reserve the first part's id in its place.**

A proposal has exactly one cut, of a piece that no mooring holds, and uses at least 1 m of it. It has chain next to the anchor, and fewer pieces than the first of `assemblies`, if there is one. The best has the fewest pieces, then the shortest line, then cuts the shortest piece, and then has the lightest line. If there's none, `with_cut` is null.

A cut's reply has two new pieces as `parts`. The first has `length_m`, `tag` and its share of the weight, rounded up, and the rest has `rest_tag` and what remains. Both have the original's kind, rating and readings, and its id as `cut_from`, which is null for other pieces. Either may reuse its tag. The original keeps its figures and readings, and its place becomes `cut`.

A refused cut changes nothing. After the checks of the request and the id, it gets the first of these that applies:

| Refusal | Why |
|-|-|
| 409 `not_aboard` | The piece has left the deck |
| 409 `not_cuttable` | It's an anchor or a connector |
| 409 `already_reserved` | A mooring on any voyage holds it, even an unfit one. The error names the lowest such id |
| 400, with `field` `length_m` | A part would have no length or no weight |
| 400, with `field` `rest_tag` | The two tags are the same |
| 409 `tag_taken` | Another piece aboard has `tag`, or else `rest_tag` |

A build from before cuts can't read a piece whose place is `cut`, so stop every copy of it before the first cut.

## Taking back a discard

`POST /pieces/:id/restore` puts a discarded piece back aboard, however long ago it was discarded. It has the id, tag, figures, `cut_from` and readings that it had, and a mooring that still holds it needn't be reserved again.

A refused restore changes nothing, and gets the first of these that applies:

| Refusal | Why |
|-|-|
| 409 `not_discarded` | The piece is aboard, deployed or cut |
| 409 `tag_taken` | A piece aboard has its tag. The error names that piece, unless it came aboard at the same moment |
| 409 `tag_reused` | A piece with a higher id has its tag, wherever that piece is now. The error names the highest such id |

So once gear has been recorded again, keep to its new id. If the tag went to different gear, record the discarded piece afresh. **The service can't recognize gear under another tag, or under a lower id,** so don't restore a piece whose gear was measured, deployed or cut under one of those.

## Tags

A piece's tag has up to 100 characters, and is kept and shown exactly as it was typed. Two tags are the same if they differ only in blanks, anywhere in them, or in the case of the letters A to Z. A blank is a space, a no-break space, a tab, a carriage return or a line feed. So `s1` and `S 1` are both `S1`. A tag of only blanks gets 400.

Every other character counts as it is: `S-1` and `S01` aren't `S1`, and `Ø1` isn't `ø1`. **The service can't catch other misspellings,** and takes each for a separate piece.

A piece that's being recorded or restored gets 409 `tag_taken` if a piece aboard has the same tag. The error names that piece, as in `piece 2 is aboard with the tag "S1"`, so that you can measure it instead. If several match, it names the lowest id. A tag is free again once no piece aboard has it.

*Twins* are pieces aboard with the same tag. An older build accepts those, and blank tags, so stop every copy of it when you upgrade. What it recorded can be used as before. The service can't know whether twins are one piece or two, so it leaves them and their moorings as they are. **Discard any twin that was entered by mistake.** Until then, each can be reserved, and a measurement of one doesn't count for the other. A discarded twin can't be restored while the other is aboard, and the one with the lower id never can.

## Routes

Callers send a bearer token, and are a `deckhand`, an `engineer` or an `admin`. Each role can do what those before it can, and everyone shares one deck.

Account 1 is the first admin, whose only token is the `ADMIN_TOKEN` setting. To replace it, change `ADMIN_TOKEN` and restart every copy of the service.

| Route | Least role | What it does |
|-|-|-|
| `POST /accounts` | admin | Adds an account, from `name` and `role` |
| `POST /accounts/:id/token` | admin | Gives it a new token, and ends the last. Account 1 gets 409 `token_is_a_setting` |
| `POST /sites`, `PUT /sites/:id` | engineer | Enters or replaces a site's figures |
| `GET /sites`, `GET /sites/:id` | | Shows them |
| `POST /voyages`, `GET /voyages` | | Adds and lists voyages |
| `POST /pieces` | | Records an `anchor`, `connector`, `chain` or `rope`, with its first measurement |
| `GET /pieces`, `GET /pieces/:id` | | Shows pieces at their latest wear. `?place=` is `aboard` (the default), `deployed`, `discarded` or `cut` |
| `POST /pieces/:id/measurements` | | Records a `wear_percent`. Here and for a new piece, `measured_at` can give an earlier time than now |
| `GET /pieces/:id/measurements` | | Lists them, latest first |
| `POST /pieces/:id/discard` | | Takes a piece out of the stock |
| `POST /pieces/:id/restore` | | Puts a discarded piece back aboard |
| `POST /pieces/:id/cut` | | Cuts chain or rope at `length_m`, into parts with `tag` and `rest_tag` |
| `GET /voyages/:id/sites/:id/assemblies` | | Finds up to three assemblies from the voyage's free pieces, and the best with one cut |
| `POST /voyages/:id/moorings` | | Reserves `piece_ids`, from anchor to buoy, for `site_id` |
| `GET /voyages/:id/moorings`, `GET /moorings/:id` | | Shows moorings as `ready`, `unfit` or `deployed`, with their `faults` |
| `DELETE /moorings/:id` | | Releases its pieces |
| `POST /moorings/:id/deploy` | | Judges it again, and takes its pieces off the deck. Call it before they go over the side |

Each of `assemblies` has chain next to the anchor, since rope would chafe through there. If only rope would serve, nothing is offered. **The crew may still reserve and deploy a list with rope at the anchor,** and that isn't a fault.

Of those with chain, the first assembly has the fewest pieces, and the shortest line that so few can make. The others have one or two more lengths, and a shorter line. If `is_exhaustive` is false, that search or the one for a cut gave up, so it may have missed some or all of them. That has been seen with thousands of pieces, or with hundreds and a site that needs one exact length.

Figures go in a request's body. A query parameter that a route doesn't know is ignored, so `POST /pieces/2/discard?wear_percent=50` saves no reading.

Discarding, restoring, deploying, releasing and asking for a token take an empty body, or `{}`. Any other body gets 400, and changes nothing. That comes after checking the caller, and before finding the id.

Lists have `items`, and a `next` to pass as `?after=`. A refusal has an `error`, and an unsafe mooring gets 409 with its first fault as the `code`.

Send an `Idempotency-Key` header to make a write safe to retry **for a day**. After that, a retry is carried out as a new request. So **a reading that may be retried later must carry `measured_at`,** or it's saved again as the latest, and counts over any taken since. Give a correction of it a later time, since a retry would win a tie. A request for a token ignores the key, and makes a new token each time.

## What's proved, and what's only tested

**Proved of the calculations,** for whatever site and pieces they're given (src/rigging/rules.stet states the rules). These assume a line that doesn't stretch, and an anchor that doesn't drag.
- An assembly is *approved* exactly when it meets the table in "What makes a mooring safe". Otherwise it's refused with 409, and its first fault as the code.
- In an approved assembly, every piece bears the design load, the buoy can carry the line, and at every tide the line reaches the bottom and keeps the buoy in its circle.
- A mooring is called `ready` exactly when it's undeployed and meets that table, and `deployed` exactly when it's deployed.
- A mooring, aboard or in the sea, shows exactly the faults that NOTES.md gives it, in that order.
- An assembly is shown with its pieces in order, and names the weakest. Of equally weak pieces, it names the one nearest the anchor.
- The line's length and weight are shown exactly. Strengths are rounded down to a hundredth, and the required strength and the swing are rounded up. The buoy can't stray past the swing that's shown.
- Chain or rope can be split exactly when both parts would have some length and weight. The first has its share of the weight, rounded up. The parts' lengths and weights add up exactly to the original's, and both have its kind, rating and wear.
- Giving a proposal's cut part its own id and tag leaves the assembly safe, with the same length and weight.

**Proved of the routes,** going by what they load from the database:
- A piece is recorded, restored or made by a cut only if a lookup found its tag free. Recording a piece whose tag was found gets 409 `tag_taken`.
- Only a discarded piece is restored, and only if a lookup found no later piece with its tag.
- Only an approved assembly is reserved: the requested pieces, in their order, judged at the requested site.
- A mooring is deployed only if it has just been approved again. A deployed mooring is never released, or deployed again.
- A mooring is shown with its own pieces, and judged at its own site.
- Only chain or rope that's aboard, and that no mooring holds, is cut. It's cut at the requested length, and only if the parts' tags were found to differ.
- Offers and proposals are for the requested site, with the lightest anchor that will do, and chain below rope. Their whole pieces are the voyage's free ones, unaltered. A proposal shows the piece to cut with its first part's figures.
- Only the functions that src/main.stet lists write to the database. Only the routes for cutting, reserving and deploying can call the functions that save those.

**Loading and saving aren't proved.** So it's only tested that a piece, a reading or a site is saved as it was entered, that the wear which is judged is the latest, and that deploying takes every piece off the deck. The same goes for each lookup: of an id, a tag in any spelling, a mooring's pieces, a voyage's moorings or its free pieces. Nor do the proofs cover the JSON that's sent, or say that a valid request is accepted or that anything is offered.

**Checked at run time:**
- The search isn't proved to choose safely. Each assembly that it finds goes through the approval, and is checked to have chain at the anchor, before it's offered. A proposal is also checked to use at least 1 m of a free piece that can be split there and that no mooring holds.
- Before the database commits a cut, it checks from its own rows that no mooring holds the piece, and that there are two parts, which add up to it and have its kind, rating and readings. It refuses any later change to the original's row.
- Before the database commits a restore, it checks from its own rows that no piece with a higher id has the same tag.
- Before the database commits a new or a deployed mooring, it judges it again from its own rows: every piece's strength at its latest wear, and the line's weight, reach and swing. It doesn't check the order, the anchor's weight or that the pieces are aboard.
- A caller's token is checked again once the request has arrived, and for a write that's in the same transaction.
- A unique key refuses a second reservation of a piece on a voyage, and a constraint refuses a stored token for the first admin.

**Only tested:**
- That the statements load and save the right rows, such as the latest wear and a voyage's free pieces, and that valid requests are accepted. Drawn runs of recording, measuring, discarding, restoring, cutting, changing a site, reserving, releasing and deploying are set against a plain model (src/model.tests), on a deck of about twelve pieces. Each outcome has to match, and so do the pieces, moorings, offers and proposals that are shown.
- That a tag is taken exactly when a piece aboard has the same one, with drawn spellings and with each of the first 255 characters, against the model. Also that the refusal names that piece, that a blank tag is refused, that just one of several requests at once gets a tag, and that an older build's twins outlast the upgrade.
- That the search finds the best assemblies with chain at the anchor, against trying every subset of small stocks, and that it finds one in large stocks that are known to have one.
- That a proposal is the best, and has fewer pieces than the first offer, against trying every subset of small stocks. Also that making its cut and reserving its list gives a `ready` mooring with the same figures, and that an ordinary deck of 200 pieces is searched in full within a second, for sites up to 200 m deep.
- The order of a cut's refusals, and that the routes refuse the original afterward.
- That a discard and then a restore leave every piece, reading and mooring as it was, and that a piece which an older build discarded can be restored. Also the order of a restore's refusals, and the id that each names.
- That calls at once end as they would one after another, and that a reservation, a deployment, a cut or a restore outlasts a crash and a retry. Also that a key lasts a day, and that a dated reading which is retried after that doesn't count over a later one.
- That every write refuses a body with a figure that it doesn't take. The test fails if a write is added without a sample request.
- That a new token signs its owner in and ends the last, that no route lets a role do more than it may, and that a figure out of range is refused.
