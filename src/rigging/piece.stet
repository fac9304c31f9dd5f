// One piece of gear, and the strength that its wear leaves it.
import json { Json }
import sql { Row }
import ./units { Force, Kilonewtons, Length, Wear, Weight }

pub type Kind = anchor | connector | chain | rope
pub Kind is Json
pub Kind is Row

pub type Place = aboard | deployed | discarded | cut
pub Place is Json
pub Place is Row

pub data Piece is Row {
  id: Int,
  tag: Text,
  kind: Kind,
  length_m: Length,
  weight_kg: Weight,
  rated_strength_kn: Force,  // when it was new
  wear_percent: Wear,        // at its latest measurement
  place: Place,
  cut_from: Int?,
}

pub Piece is Json { writes_null = true }

// Whether the piece bears `millinewtons`, with no rounding. Strength goes with the cross-section,
// and so with the square of the thickness that's left.
pub spec fn Piece.bears(self, millinewtons: Int) -> Bool {
  thousandths_left = 1000 - @wear_percent.units
  @rated_strength_kn.units * thousandths_left * thousandths_left >= millinewtons * 100
}

// In hundredths of a millinewton. Two pieces are compared by this, since rounding could tie them.
pub fn Piece.exact_strength(self) -> Int {
  left = 1000 - @wear_percent.units
  @rated_strength_kn.units * left * left
}

// A site requires whole millinewtons, so this rounding never changes whether a piece will do.
pub fn Piece.strength_millinewtons(self) -> Int {
  claim @bears(result) and not @bears(result + 1)

  @exact_strength() / 100
}

// The strength that's shown, which is rounded down.
pub fn Piece.strength(self) -> Kilonewtons {
  claim @bears(result.units * 10_000) and not @bears((result.units + 1) * 10_000)
  claim 0 <= result <= @rated_strength_kn

  Kilonewtons.units(@strength_millinewtons() / 10_000)
}

pub proof fn wear_never_adds_strength(before: Piece, after: Piece) {
  require before.rated_strength_kn == after.rated_strength_kn
  require before.wear_percent <= after.wear_percent

  claim after.strength() <= before.strength()
}
