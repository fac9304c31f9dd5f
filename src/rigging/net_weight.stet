// Tells the search when a line can't end up both long enough and light enough. Taking those one at
// a time rules out little, if the long pieces are the heavy ones.
//
// A net weight is a weight, less a credit for length. Whatever the credit is, a line that meets
// both limits has no more net weight than one that's right on them.
import ./piece { Piece }
import ./units { Kilograms, Metres }

// In grams for each metre.
type Credit = Int where 0 <= it <= max_credit
pub const max_credit = 1_000_000

// In hundredths of a gram.
fn net_weight(length: Metres, weight: Kilograms, credit: Credit) -> Int {
  weight.units * 1000 - length.units * credit
}

// No n pieces from position `at` on have less net weight than `n * par - under_par[at]`.
pub type Floor {
  credit: Credit,
  par: Int,
  under_par: List<Int>,

  // If one of them has to be chain, they have `over_par[at]` more. It's none past the last chain.
  over_par: List<Int?>,
}

// Making a Floor sorts the pieces about this many times.
pub const sorts = 21

// Any credit and any par would give a true floor. These give about the highest, for `count` pieces
// that have to reach `length`, and to include chain if there is any.
pub fn Floor.new(pieces: [Piece], count: Int, length: Metres) -> Floor {
  require 1 <= count <= pieces.size

  credit = least_credit(pieces, count, length)
  nets = pieces.map(piece => net_weight(piece.length_m, piece.weight_kg, credit))
  par = nets.sorted()[count - 1]
  var under_par = List.filled(nets.size + 1, 0)
  var over_par = List<Int?>.filled(nets.size + 1, none)
  for at, net in reverse nets {
    under_par[at] = under_par[at + 1] + max(par - net, 0)
    over_par[at] = over_par[at + 1]
    over = max(net - par, 0)
    if pieces[at].kind == :chain { over_par[at] = min(over, over_par[at] else over) }
  }

  Floor { credit, par, under_par, over_par }
}

// The least credit at which the `count` pieces with the least net weight reach `length`. If
// none of those is chain, the best chain takes the place of the last.
fn least_credit(pieces: [Piece], count: Int, length: Metres) -> Credit {
  var low: Credit = 0, high: Credit = max_credit
  var ranked = pieces.map(piece => (piece.length_m, piece.weight_kg, piece.kind))
  while low < high {
    middle = (low + high) / 2
    ranked.sort_by_int(((metres, weight, _)) => net_weight(metres, weight, middle))
    last = max(count - 1, ranked.find_where(((_, _, kind)) => kind == :chain) else 0)
    reach = ranked[..count - 1].sum(((metres, _, _)) => metres) + ranked[last].0
    if reach >= length { high = middle } else { low = middle + 1 }
  }

  low
}

// It's false only if no `count` pieces from position `from` on are that long and that light.
pub fn Floor.allows(
  self,
  count: Int,
  from: Int,
  min_length: Metres,
  max_weight: Kilograms,
) -> Bool {
  count * @par - @under_par[from] <= net_weight(min_length, max_weight, @credit)
}

// The same, if one of them has to be chain.
pub fn Floor.allows_with_chain(
  self,
  count: Int,
  from: Int,
  min_length: Metres,
  max_weight: Kilograms,
) -> Bool {
  over = @over_par[from] else return false
  count * @par - @under_par[from] + over <= net_weight(min_length, max_weight, @credit)
}
