// The measures by which both searches rule out selections early.
import ./knapsack { Bounds }
import ./piece { Piece }
import ./units { Kilograms, Metres }

// A figure that adds up over the pieces of a line, and that a line within its bounds keeps under a
// limit. So if the pieces with the least of it are over the limit, there's no such line.
pub data Measure { per_length: Int, per_weight: Int }

pub fn Measure.of(self, length: Metres, weight: Kilograms) -> Int {
  length.units * @per_length + weight.units * @per_weight
}

pub fn Measure.of_piece(self, piece: Piece) -> Int { @of(piece.length_m, piece.weight_kg) }

pub fn Measure.limit(self, goal: Bounds) -> Int {
  @of(if @per_length > 0 { goal.max_length } else { goal.min_length }, goal.max_weight)
}

pub const by_shortfall = Measure { per_length: -1, per_weight: 0 }
pub const by_length = Measure { per_length: 1, per_weight: 0 }
pub const by_weight = Measure { per_length: 0, per_weight: 1 }

// ## Net weight

// In grams for each metre.
pub type Credit = Int where 0 <= it <= max_credit
pub const max_credit = 1_000_000

// The most rounds that a binary search for a credit takes.
pub const credit_rounds = max_credit.bit_width()

// Weight, less a credit for length, in hundredths of a gram. Whatever the credit is, a line that's
// both long enough and light enough has no more of this than one that's right on those limits.
// Taking them one at a time rules out little, if the long pieces are the heavy ones.
pub fn by_net_weight(credit: Credit) -> Measure {
  Measure { per_length: -credit, per_weight: 1000 }
}
