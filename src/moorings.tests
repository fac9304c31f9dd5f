import ./rigging/samples { chain_and_rope, shoal }
import ./rigging/units { Kilograms, Kilonewtons, Metres, Percent }

// Each figure is drawn from either side of what the sample mooring can meet.
type WearPercent = Int where 0 <= it <= 20

data Revision {
  load_kn: Int where 20 <= it <= 40,
  high_tide_m: Int where 36 <= it <= 41,
  radius_m: Int where 24 <= it <= 29,
  allowed_kg: Int where 213 <= it <= 218,
  anchor_kg: Int where 998 <= it <= 1003,
}

test "deploying a mooring changes none of its faults, nor their order" (
  wear: [WearPercent; 6],
  revision: Revision,
) {
  site = Site {
    ..shoal(),
    design_load_kn: Kilonewtons(revision.load_kn),
    high_tide_depth_m: Metres(revision.high_tide_m),
    swing_radius_m: Metres(revision.radius_m),
    buoy_allowed_load_kg: Kilograms(revision.allowed_kg),
    min_anchor_weight_kg: Kilograms(revision.anchor_kg),
  }

  var pieces = chain_and_rope()
  for at, percent in wear { pieces[at].wear_percent = Percent(percent) }
  reserved = Mooring { id: 1, voyage_id: 1, site_id: 1, deployed_at: none }
  on_deck = reserved.view(site, pieces)

  for edit piece in pieces { piece.place = :deployed }
  in_the_sea = Mooring { ..reserved, deployed_at: Clock.now() }.view(site, pieces)
  expect in_the_sea.status == :deployed and in_the_sea.faults == on_deck.faults
}
