import ./samples { chain_and_rope, shoal }

test "the totals count the connectors, and not the anchor" {
  sheet = Sheet(shoal(), chain_and_rope())
  expect sheet.length_m == 40 and sheet.suspended_weight_kg == 216
  expect sheet.swing_m == 26.46 and sheet.required_strength_kn == 81
}

test "the weakest piece goes by what wear has left, and not by its rating" {
  var pieces = chain_and_rope()
  at = each(0..6)
  pieces[at] = Piece { ..pieces[at], rated_strength_kn: 150, wear_percent: 20 }
  weakest = Sheet(shoal(), pieces).weakest
  expect weakest.piece.value.id == at + 1 and weakest.strength_kn == 96
}

test "of equally weak pieces, the one nearest the anchor is named" {
  expect Sheet(shoal(), chain_and_rope()).weakest.piece.value.id == 1
}

test "the weakest piece is named, even if it's weaker by less than a millinewton" {
  var pieces = chain_and_rope()
  pieces[1] = Piece { ..pieces[1], rated_strength_kn: 100.5, wear_percent: 19.9 }  // 64.4809005 kN
  pieces[3] = Piece { ..pieces[3], rated_strength_kn: 100, wear_percent: 19.7 }    // 64.4809 kN
  expect Sheet(shoal(), pieces).weakest.piece.value.id == 4
}
