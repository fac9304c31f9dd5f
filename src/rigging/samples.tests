// Pieces and a site for the tests to vary.
import ./piece { Kind, Piece }
import ./site { Site }
import ./units { Length, Weight }

// An unworn piece that's rated at 100 kN.
pub fn new_piece(id: Int, kind: Kind, length_m: Length, weight_kg: Weight) -> Piece {
  Piece {
    id,
    tag: "P{id}",
    kind,
    length_m,
    weight_kg,
    rated_strength_kn: 100,
    wear_percent: 0,
    place: :aboard,
    cut_from: none,
  }
}

// It needs 81 kN, and a line of 35 m to 50 m.
pub fn shoal() -> Site {
  Site {
    low_tide_depth_m: 30,
    high_tide_depth_m: 33,
    swing_radius_m: 40,
    design_load_kn: 27,
    buoy_allowed_load_kg: 400,
    min_anchor_weight_kg: 1000,
    safety_factor: 3,
    reach_margin_m: 2,
  }
}

// A safe mooring for the shoal, with 40 m of line that weighs 216 kg.
pub fn chain_and_rope() -> List<Piece> {
  [
    new_piece(1, :anchor, 1, 1000),
    new_piece(2, :connector, 0.2, 2),
    new_piece(3, :chain, 20, 200),
    new_piece(4, :connector, 0.2, 2),
    new_piece(5, :rope, 19.4, 10),
    new_piece(6, :connector, 0.2, 2),
  ]
}
