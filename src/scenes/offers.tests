// The assemblies that a search offers, and the cuts that it proposes.
import json
import random
import server/scenarios
import /src/actions
import /src/model { Deck, Figures, ShownPiece, ShownProposal, ShownSheet }
import ./helpers/beside_model { act, call_both, checked_offers, load_deck }
import ./helpers/calls {
  add_piece, add_site, add_voyage, cut, deploy, discard, measure, record, release, reserve,
  revise_site, search,
}
import ./helpers/decks { load_long_chain, load_north_shoal, put_to_sea }
import ./helpers/replies { fields_at, ids_at, is_conflict, offers_in, proposal_in }
import ./helpers/samples {
  NewSite, a1, anchor, c1, chain, connector, deeper_site, north_shoal, rope, s1, s2,
}
import ./helpers/server { admin, with_server }

with scenarios

// ## Offers

test "an offer leaves out what this voyage has reserved" {
  with_server(() => {
    dan = put_to_sea()
    for piece_ids in [[1, 2, 3, 4], [5, 6, 7, 8]] {
      expect offers_in(search(by: dan)) == [piece_ids]
      expect reserve(piece_ids, by: dan).status() == 201
    }

    expect offers_in(search(by: dan)) == []
    expect offers_in(search(add_voyage(by: dan), by: dan)) == [[1, 2, 3, 4]]
    expect dan.get("/voyages/9/sites/1/assemblies").status() == 404
    expect dan.get("/voyages/1/sites/9/assemblies").status() == 404
  })
}

test "an offer follows the latest wear" {
  with_server(() => {
    dan = put_to_sea()
    _ = measure(2, 10, by: dan)
    expect search(by: dan).int_at("assemblies.0.weakest.id") == 2
    _ = measure(2, 11, by: dan)
    expect offers_in(search(by: dan)) == [[1, 4, 3, 6]]
    discard(3, by: dan)
    expect offers_in(search(by: dan)) == [[1, 4, 7, 6]]
  })
}

test "an offer has the lightest anchor that will do, and the lightest of equally short lines" {
  with_server(() => {
    more = [chain("C2", 27.5, 380), anchor("A2", 1500), anchor("A3", 1499.99)]
    load_north_shoal([a1, s1, c1, s2] + more)
    found = search()
    expect offers_in(found) == [[6, 2, 5, 4]] and proposal_in(found) == "null"
    expect fields_at(found, "assemblies.0", ["length_m", "suspended_weight_kg"]) == "27.80 387.00"
  })
}

test "a rope isn't offered at the anchor, or in place of a cut, though the crew may put it there" {
  with_server(() => {
    load_north_shoal()
    discard(3)
    expect add_piece(chain("C2", 55, 800).worn(12.5)) == 5
    expect add_piece(rope("R1", 27, 20)) == 6
    expect offers_in(search()) == []
    expect proposal_in(search()) == "A1 S1 C2 S2: 5 25.70 26.00 380.82"

    discard(5)
    expect offers_in(search()) == [] and proposal_in(search()) == "null"
    mooring = reserve([1, 2, 6, 4])
    expect mooring.text_at("status") == "ready" and mooring.json_at("length_m") == "27.30"
    expect mooring.json_at("suspended_weight_kg") == "27.00" and deploy(1).status() == 204
  })
}

test "the offers are the best that have chain at the anchor, though rope alone would be shorter" {
  with_server(() => {
    load_north_shoal()
    expect add_piece(rope("R1", 27, 20)) == 5
    expect offers_in(search()) == [[1, 2, 3, 4]] and proposal_in(search()) == "null"

    expect record(connector("S3")).int_at("id") == 6 and add_piece(chain("C3", 6, 90)) == 7
    expect add_piece(rope("R2", 20, 15)) == 8 and add_piece(rope("R3", 5.6, 4)) == 9
    expect offers_in(search()) == [[1, 2, 3, 4], [1, 2, 7, 4, 8, 6]]
    (found, figures) = (search(), ["length_m", "suspended_weight_kg"])
    expect fields_at(found, "assemblies.0", figures) == "27.80 407.00"
    expect fields_at(found, "assemblies.1", figures) == "26.45 115.50"
    expect proposal_in(found) == "null"
  })
}

// ## Proposals

const long_chain_proposal: Str = "A1 S1 C1 S2: 5 25.70 26.00 380.82"

test "a proposed cut is made, and its mooring is reserved with the same figures and deployed" {
  with_server(() => {
    load_long_chain()
    deck_before = admin().get("/pieces").body
    found = search()
    expect found.json_at("assemblies") == "[]" and proposal_in(found) == long_chain_proposal
    expect fields_at(found, "with_cut.pieces.2", ["id", "length_m", "weight_kg"])
      == "5 25.70 373.82"
    expect fields_at(found, "with_cut", ["swing_m", "weakest.id", "weakest.strength_kn"])
      == "18.77 5 191.40"
    expect admin().get("/pieces").body == deck_before
    expect is_conflict(reserve(ids_at(found, "with_cut.pieces")), "swings_too_far")

    expect ids_at(cut(5, "25.7", "C1a", "C1"), "parts") == [6, 7]
    mooring = reserve([1, 2, 6, 3])
    expect mooring.text_at("status") == "ready" and mooring.int_at("weakest.cut_from") == 5
    for name in ["length_m", "suspended_weight_kg", "swing_m", "weakest.strength_kn"] {
      expect mooring.json_at(name) == found.json_at("with_cut.{name}")
    }

    expect deploy(mooring.int_at("id")).status() == 204
  })
}

test "no cut is proposed of a chain that another voyage holds" {
  with_server(() => {
    load_long_chain()
    expect reserve([1, 2, 5, 3], add_voyage(), add_site(deeper_site)).status() == 201
    expect proposal_in(search()) == "null"
    expect is_conflict(cut(5, "25.7"), "already_reserved")
    expect release(1).status() == 204
    expect proposal_in(search()) == long_chain_proposal
  })
}

test "a proposal may use whole what another voyage holds, and cuts the first of two equal chains" {
  with_server(() => {
    load_north_shoal([a1, s1, c1, s2, connector("S3"), chain("C2", 25, 365), chain("C3", 25, 365)])
    other_voyage = add_voyage()
    expect reserve([1, 2, 3, 4], other_voyage).status() == 201
    revise_site(NewSite {
      ..north_shoal,
      low_tide_depth_m: 28,
      high_tide_depth_m: 36,
      swing_radius_m: 35,
      buoy_allowed_load_kg: 700,
    })

    (here, there) = (search(), search(other_voyage))
    expect offers_in(here) == [] and proposal_in(here) == "A1 S1 C1 S2 C2 S3: 6 12.05 40.00 586.43"
    expect offers_in(there) == [] and proposal_in(there) == "null"
  })
}

test "a proposal cuts the shortest chain that the buoy can carry" {
  with_server(() => {
    load_long_chain()
    _ = add_piece(chain("C2", 40, 900))
    _ = add_piece(chain("C3", 45, 675))
    _ = add_piece(rope("R1", 35, 28))
    expect proposal_in(search()) == "A1 S1 C3 S2: 7 25.70 26.00 392.50"
    revise_site(NewSite { ..north_shoal, buoy_allowed_load_kg: 392.49 })
    expect proposal_in(search()) == long_chain_proposal
    revise_site(NewSite { ..north_shoal, buoy_allowed_load_kg: 380.81 })
    expect proposal_in(search()) == "null"
  })
}

test "a cut is proposed only if it takes fewer pieces than the first offer" {
  with_server(() => {
    load_long_chain()
    for tag in ["C2", "C3"] { _ = add_piece(chain(tag, 13, 190)) }
    found = search()
    expect found.int_at("assemblies.size") == 1
    expect fields_at(found, "assemblies.0", ["pieces.size", "length_m"]) == "6 26.45"
    expect proposal_in(found) == long_chain_proposal

    _ = add_piece(chain("C4", 27.5, 400))
    expect offers_in(search())[0].size == 4 and proposal_in(search()) == "null"
  })
}

test "a proposal uses at least a metre of the piece that it cuts" {
  with_server(() => {
    load_long_chain()
    discard(5)
    _ = add_piece(chain("C4", 25, 360))
    _ = add_piece(rope("R2", 50, 40))
    expect proposal_in(search()) == "A1 S1 C4 S2 R2 S3: 7 1.00 26.45 371.30"
  })
}

// Makes the proposed cut, if there's one, and reserves its list. Returns whether there was.
fn follow_proposal(edit deck: Deck, voyage_id: Int, site_id: Int) -> Bool {
  reply = search(voyage_id, site_id)
  proposal = json.decode<ShownProposal?>(reply.json_at("with_cut")) else return false
  (shown, original_id) = (proposal.sheet.value, proposal.cut.piece_id)
  (tag, rest_tag) = (copy deck.pieces[original_id].gear.tag, "rest of {original_id}")
  expect call_both(edit deck, :cut(original_id, proposal.cut.length_m, tag, rest_tag)) == "201"

  [first_id, rest_id] = deck.pieces.keys().last_items(2) else panic("it has two parts")
  as_made = shown.pieces.map(piece => {
    if piece.id == original_id {
      ShownPiece { ..piece, id: first_id, cut_from: original_id }
    } else {
      piece
    }
  })

  mooring = reserve(as_made.map(piece => piece.id), voyage_id, site_id)
  weakest = as_made[shown.pieces.find(shown.weakest) else panic("it's listed")]
  expect mooring.text_at("status") == "ready"
  expect json.decode<ShownSheet>(mooring.body) == ShownSheet { ..shown, pieces: as_made, weakest }

  expect release(mooring.int_at("id")).status() == 204
  expect call_both(edit deck, :discard(rest_id)) == "204"
  true
}

test "every proposal of a long voyage gives a ready mooring, with the figures that were shown" {
  set_time_limit(5m)
  with_server(() => {
    var deck = load_deck(), rng = random.new(2), followed = 0

    // Whole pieces seldom suit these, whose lines have to be within 0.5 m of 24 m and of 60 m.
    for figures in [
      Figures { low_tide_depth_m: 20, high_tide_depth_m: 22, swing_radius_m: 14 },
      Figures { low_tide_depth_m: 55, high_tide_depth_m: 58, swing_radius_m: 25 },
    ] {
      deck.sites[admin().post("/sites", json.encode(figures)).int_at("id")] = figures
    }

    for _ in 0..600 {
      _ = act(edit deck, actions.draw(edit rng))
      (voyage_id, site_id) = (1 + rng.below(2), 3 + rng.below(2))
      _ = checked_offers(deck, voyage_id, site_id)
      if follow_proposal(edit deck, voyage_id, site_id) { followed += 1 }
    }

    expect followed >= 15
  })
}
