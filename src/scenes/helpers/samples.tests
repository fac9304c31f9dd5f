// The pieces and sites that scenes send.
import json { Json, RawJson }
import /src/model { Hundredths, Tenths }

// ## Pieces

// Make one as in `chain("C1", 27.5, 400).rated(100).worn(12.5)`.
pub data NewPiece is Json {
  tag: Text,
  kind: Text,
  length_m: Hundredths,
  weight_kg: Hundredths,
  rated_strength_kn: Hundredths,
  wear_percent: Tenths = 0,
  measured_at: Text? = none,
}

pub fn anchor(tag: Str, weight_kg: Hundredths) -> NewPiece {
  NewPiece { tag, kind: "anchor", length_m: 0, weight_kg, rated_strength_kn: 300 }
}

pub fn connector(tag: Str, length_m: Hundredths = 0.15, weight_kg: Hundredths = 3.5) -> NewPiece {
  NewPiece { tag, kind: "connector", length_m, weight_kg, rated_strength_kn: 200 }
}

pub fn chain(tag: Str, length_m: Hundredths, weight_kg: Hundredths) -> NewPiece {
  NewPiece { tag, kind: "chain", length_m, weight_kg, rated_strength_kn: 250 }
}

pub fn rope(tag: Str, length_m: Hundredths, weight_kg: Hundredths) -> NewPiece {
  NewPiece { tag, kind: "rope", length_m, weight_kg, rated_strength_kn: 250 }
}

pub fn NewPiece.rated(self, rated_strength_kn: Hundredths) -> NewPiece {
  NewPiece { ..self, rated_strength_kn }
}

pub fn NewPiece.worn(self, wear_percent: Tenths, at: Str? = none) -> NewPiece {
  NewPiece { ..self, wear_percent, measured_at: at }
}

// ## Bodies that no record could hold

// Sets one field to any JSON, or leaves it out if `value` is none.
pub fn with_field(body: Str, name: Str, value: Str?) -> Text {
  var fields = json.decode<Map<Text, RawJson>>(body)
  fields.retain((other, _) => other != name)
  if value is some(text) { fields[name] = json.decode<RawJson>(text) }
  json.encode(fields)
}
