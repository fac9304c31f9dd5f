// What the crew reads about an assembly: its pieces from anchor to buoy, and which is weakest.
import format { Flat }
import json { Json }
import ./assembly
import ./piece { Piece }
import ./site { Site }
import ./units { Kilograms, Kilonewtons, Metres }

pub data RatedPiece is Json { piece: Flat<Piece>, strength_kn: Kilonewtons }

pub fn RatedPiece.new(piece: Piece) -> RatedPiece {
  RatedPiece { piece: Flat(piece), strength_kn: piece.strength() }
}

pub data Sheet is Json {
  pieces: List<RatedPiece>,
  weakest: RatedPiece,
  required_strength_kn: Kilonewtons,
  length_m: Metres,
  swing_m: Metres,
  suspended_weight_kg: Kilograms,
}

pub fn Sheet.new(site: Site, pieces: [Piece]) -> Sheet {
  require not pieces.is_empty()
  claim result.pieces.map(rated => rated.piece.value) == pieces
  claim pieces.has(result.weakest.piece.value)

  // Whatever the weakest piece bears, they all do.
  claim every pull: Int {
    if result.weakest.piece.value.bears(pull) {
      every piece in pieces { piece.bears(pull) }
    }
  }

  weakest = pieces.min_by(piece => piece.strength_millinewtons()) else panic("there are pieces")
  length_m = assembly.length(pieces)
  Sheet {
    pieces: pieces.map(piece => RatedPiece(piece)),
    weakest: RatedPiece(weakest),
    required_strength_kn: site.required_strength(),
    length_m,
    swing_m: site.swing(length_m),
    suspended_weight_kg: assembly.suspended_weight(pieces),
  }
}
