import ./samples { chain_and_rope, shoal }

fn problems_after(change: fn(edit List<Piece>)) -> List<Problem> {
  var pieces = chain_and_rope()
  change(edit pieces)
  faults_on_deck(shoal(), pieces).map(fault => fault.problem)
}

test "any piece may be worn down to the required strength, and no further" {
  var pieces = chain_and_rope()
  at = each(0..6)
  pieces[at].wear_percent = 10
  expect approve(shoal(), pieces).pieces == pieces
  pieces[at].wear_percent = 10.1
  expect faults_on_deck(shoal(), pieces) == [Fault { problem: :too_weak, piece_id: at + 1 }]
  expect approve(shoal(), pieces) fails Fault { problem: :too_weak, .. }
}

test "strength is compared before it's rounded" {
  piece = Piece { ..chain_and_rope()[2], rated_strength_kn: 1.26, wear_percent: 10 }  // 1.0206 kN
  site = Site { ..shoal(), design_load_kn: 1.01, safety_factor: 1.01 }                // 1.0201 kN
  expect piece_problem(site, piece) is none
}

test "each limit may be met, but not passed" {
  expect problems_after(pieces => pieces[4].length_m = 14.4) == []
  expect problems_after(pieces => pieces[4].length_m = 14.39) == [:too_short]
  expect problems_after(pieces => pieces[4].length_m = 29.4) == []
  expect problems_after(pieces => pieces[4].length_m = 29.41) == [:swings_too_far]
  expect problems_after(pieces => pieces[1].weight_kg = 186) == []
  expect problems_after(pieces => pieces[1].weight_kg = 186.01) == [:too_heavy]
  expect problems_after(pieces => pieces[0].weight_kg = 999.99) == [:anchor_too_light]
}

test "every piece has to be aboard, in its place, and listed once" {
  expect problems_after(pieces => pieces[2].place = :discarded) == [:not_aboard]
  expect problems_after(pieces => pieces[5] = pieces[1]) == [:repeated]
  expect problems_after(pieces => pieces.clear()) == [:out_of_order]
  expect problems_after(pieces => pieces.truncate(2)) == [:out_of_order]
  expect problems_after(pieces => pieces.reverse()) == [:out_of_order]
  expect problems_after(pieces => pieces[2].kind = :anchor) == [:out_of_order]
  missing = each(0..6)
  expect problems_after(pieces => { _ = pieces.remove(missing) }) == [:out_of_order]
}

test "a list that's out of order or has a repeat has that fault alone" {
  expect problems_after(pieces => {
    pieces[2].place = :discarded
    pieces[5] = pieces[1]
  }) == [:repeated]

  expect problems_after(pieces => {
    pieces[2].place = :discarded
    pieces[5] = pieces[0]
  }) == [:out_of_order]
}

test "pieces are named from the anchor up, and then the faults of the whole" {
  var pieces = chain_and_rope()
  pieces[1].wear_percent = 50
  pieces[2] = Piece { ..pieces[2], wear_percent: 50, place: :deployed }
  pieces[5].wear_percent = 50

  // No line suits this site, so one can be both too short and too long.
  site = Site {
    ..shoal(),
    reach_margin_m: 10,
    swing_radius_m: 5,
    buoy_allowed_load_kg: 10,
    min_anchor_weight_kg: 2000,
  }

  expect faults_on_deck(site, pieces) == [
    Fault { problem: :too_weak, piece_id: 2 },
    Fault { problem: :not_aboard, piece_id: 3 },
    Fault { problem: :too_weak, piece_id: 6 },
    Fault { problem: :anchor_too_light },
    Fault { problem: :too_short },
    Fault { problem: :swings_too_far },
    Fault { problem: :too_heavy },
  ]
}
