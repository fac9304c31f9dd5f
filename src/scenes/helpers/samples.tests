// The pieces and sites that scenes send.
import json { Json, RawJson }
import /src/model { Hundredths, Tenths }

// ## Pieces

// Make one as in `chain("C1", 27.5, 400).rated(100).worn(12.5)`.
pub data NewPiece is Json {
  tag: Text,
  kind: Text,
  length_m: Hundredths,
  weight_kg: Hundredths,
  rated_strength_kn: Hundredths,
  wear_percent: Tenths = 0,
  measured_at: Text? = none,
}

pub fn anchor(tag: Str, weight_kg: Hundredths) -> NewPiece {
  NewPiece { tag, kind: "anchor", length_m: 0, weight_kg, rated_strength_kn: 300 }
}

pub fn connector(tag: Str, length_m: Hundredths = 0.15, weight_kg: Hundredths = 3.5) -> NewPiece {
  NewPiece { tag, kind: "connector", length_m, weight_kg, rated_strength_kn: 200 }
}

pub fn chain(tag: Str, length_m: Hundredths, weight_kg: Hundredths) -> NewPiece {
  NewPiece { tag, kind: "chain", length_m, weight_kg, rated_strength_kn: 250 }
}

pub fn rope(tag: Str, length_m: Hundredths, weight_kg: Hundredths) -> NewPiece {
  NewPiece { tag, kind: "rope", length_m, weight_kg, rated_strength_kn: 250 }
}

pub fn NewPiece.rated(self, rated_strength_kn: Hundredths) -> NewPiece {
  NewPiece { ..self, rated_strength_kn }
}

pub fn NewPiece.worn(self, wear_percent: Tenths, at: Str? = none) -> NewPiece {
  NewPiece { ..self, wear_percent, measured_at: at }
}

// README.md's first pieces, which bear 270.75, 128, 191.40 and 200 kN.
pub const a1 = anchor("A1", 2000).worn(5)
pub const s1 = connector("S1").worn(20)
pub const c1 = chain("C1", 27.5, 400).worn(12.5)
pub const s2 = connector("S2")

// It's too long for North Shoal.
pub const long_chain = chain("C1", 55, 800).worn(12.5)

// ## Sites

pub data NewSite is Json {
  name: Text,
  low_tide_depth_m: Hundredths,
  high_tide_depth_m: Hundredths,
  swing_radius_m: Hundredths,
  design_load_kn: Hundredths,
  buoy_allowed_load_kg: Hundredths,
  min_anchor_weight_kg: Hundredths,
  safety_factor: Hundredths,
  reach_margin_m: Hundredths,
}

// It needs 81 kN, and a line of 35 m to 50 m.
pub const shoal = NewSite {
  name: "Shoal",
  low_tide_depth_m: 30,
  high_tide_depth_m: 33,
  swing_radius_m: 40,
  design_load_kn: 27,
  buoy_allowed_load_kg: 400,
  min_anchor_weight_kg: 1000,
  safety_factor: 3,
  reach_margin_m: 2,
}

// README.md's site. It needs 90 kN, and a line of 26 m to 30.8 m.
pub const north_shoal = NewSite {
  name: "North Shoal",
  low_tide_depth_m: 18,
  high_tide_depth_m: 22,
  swing_radius_m: 25,
  design_load_kn: 30,
  buoy_allowed_load_kg: 500,
  min_anchor_weight_kg: 1500,
  safety_factor: 3,
  reach_margin_m: 4,
}

// It takes the long chain whole.
pub const deeper_site = NewSite {
  ..north_shoal,
  low_tide_depth_m: 40,
  high_tide_depth_m: 45,
  swing_radius_m: 50,
  buoy_allowed_load_kg: 1000,
}

// ## Bodies that no record could hold

// Sets one field to any JSON, or leaves it out if `value` is none.
pub fn with_field(body: Str, name: Str, value: Str?) -> Text {
  var fields = json.decode<Map<Text, RawJson>>(body)
  fields.retain((other, _) => other != name)
  if value is some(text) { fields[name] = json.decode<RawJson>(text) }
  json.encode(fields)
}
