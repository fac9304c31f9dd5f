// What a cut makes of a length of chain or rope.
import ./piece { Piece }
import ./rules
import ./units { Kilograms, Metres }

// Each part still has the original's id and tag, since it only gets its own when it's saved.
pub data Parts { first: Piece, rest: Piece }

// It's none if either part would have no length or no weight.
pub fn split(piece: Piece, length: Metres) -> Parts? {
  claim (result is not none) == rules.leaves_two_parts(piece, length)
  claim if result is some(parts) { rules.is_first_part(piece, length, parts.first) }

  // No gear is made or lost, and no wear is hidden.
  claim if result is some(parts) { rules.adds_up(piece, parts.first, parts.rest) }

  if length <= 0 or length > longest_part(piece) { return none }
  weight = share(piece, length)
  Parts {
    first: Piece { ..piece, length_m: length, weight_kg: weight },
    rest: Piece { ..piece, length_m: piece.length_m - length, weight_kg: piece.weight_kg - weight },
  }
}

// The weight of this much of the piece, rounded up.
pub fn share(piece: Piece, length: Metres) -> Kilograms {
  require 0 < length <= piece.length_m

  Kilograms.units((piece.weight_kg.units * length.units).ceil_div(piece.length_m.units))
}

// The longest first part that leaves the rest some weight, and so some length too.
pub fn longest_part(piece: Piece) -> Metres {
  weight = piece.weight_kg.units
  if weight == 0 { 0 } else { Metres.units(piece.length_m.units * (weight - 1) / weight) }
}
