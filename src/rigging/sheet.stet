// What the crew reads about an assembly: its pieces from anchor to buoy, and which is weakest.
import format { Flat }
import json { Json }
import ./assembly
import ./piece { Piece }
import ./rules
import ./site { Site, square }
import ./units { Kilograms, Kilonewtons, Metres }

pub data RatedPiece is Json { piece: Flat<Piece>, strength_kn: Kilonewtons }

pub fn RatedPiece.new(piece: Piece) -> RatedPiece {
  RatedPiece { piece: Flat(piece), strength_kn: piece.strength() }
}

pub data Sheet is Json {
  pieces: List<RatedPiece>,
  weakest: RatedPiece,
  required_strength_kn: Kilonewtons,
  length_m: Metres,
  swing_m: Metres,
  suspended_weight_kg: Kilograms,
}

// Whether the sheet lists these pieces, with each figure exact or rounded as README.md says.
pub spec fn Sheet.describes(self, site: Site, pieces: [Piece]) -> Bool {
  @pieces.map(rated => rated.piece.value) == pieces
    and (every rated in @pieces {
      rules.is_strength_rounded_down(rated.piece.value, rated.strength_kn)
    })
    and rules.is_first_weakest(pieces, @weakest.piece.value)
    and rules.is_strength_rounded_down(@weakest.piece.value, @weakest.strength_kn)
    and rules.is_required_strength_rounded_up(site, @required_strength_kn)
    and @length_m.units == rules.line_length(pieces)
    and rules.is_swing_rounded_up(site, rules.line_length(pieces), @swing_m)
    and @suspended_weight_kg.units == rules.line_weight(pieces)
}

pub fn Sheet.new(site: Site, pieces: [Piece]) -> Sheet {
  require not pieces.is_empty()
  claim result.describes(site, pieces)

  // Whatever the weakest piece bears, they all do.
  claim every pull: Int {
    if result.weakest.piece.value.bears(pull) {
      every piece in pieces { piece.bears(pull) }
    }
  }

  // At no tide can the buoy stray farther than the swing that's shown.
  claim every depth_cm: Int {
    every drift_cm: Int {
      if depth_cm >= site.low_tide_depth_m.units
          and square(drift_cm) + square(depth_cm) <= square(rules.line_length(pieces)) {
        drift_cm <= result.swing_m.units
      }
    }
  }

  // Rounding never makes a mooring look safer than it is.
  claim if result.weakest.strength_kn >= result.required_strength_kn {
    every piece in pieces { rules.is_strong_enough(site, piece) }
  }

  claim (result.swing_m <= site.swing_radius_m) == rules.keeps_to_circle(site, pieces)

  weakest = pieces.min_by(piece => piece.exact_strength()) else panic("there are pieces")
  length_m = assembly.length(pieces)
  Sheet {
    pieces: pieces.map(piece => RatedPiece(piece)),
    weakest: RatedPiece(weakest),
    required_strength_kn: site.required_strength(),
    length_m,
    swing_m: site.swing(length_m),
    suspended_weight_kg: assembly.suspended_weight(pieces),
  }
}
