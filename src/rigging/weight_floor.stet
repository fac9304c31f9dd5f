// Tells the search for whole pieces when a line can't end up both long enough and light enough.
import ./knapsack { Need }
import ./measures { Credit, Measure, by_net_weight }
import ./piece { Piece }
import ./units { Kilograms, Metres }

// No n pieces from position `at` on have less net weight than `n * par - under_par[at]`.
pub type WeightFloor {
  net_weight: Measure,
  par: Int,
  under_par: List<Int>,

  // If one of them has to be chain, they have `over_par[at]` more. It's none past the last chain.
  over_par: List<Int?>,
}

// Making a floor sorts the pieces in each round of `least_credit`, and once more for the par.
pub const sorts = measures.credit_rounds + 1

// Any credit and any par would give a true floor. These give about the highest, for `count` pieces
// that have to reach `length`, and to include chain if there is any.
pub fn WeightFloor.new(pieces: [Piece], count: Int, length: Metres) -> WeightFloor {
  require 1 <= count <= pieces.size

  net_weight = by_net_weight(least_credit(pieces, count, length))
  nets = pieces.map(piece => net_weight.of_piece(piece))
  par = nets.sorted()[count - 1]
  var under_par = List.filled(nets.size + 1, 0)
  var over_par = List<Int?>.filled(nets.size + 1, none)
  for at, net in reverse nets {
    under_par[at] = under_par[at + 1] + max(par - net, 0)
    over_par[at] = over_par[at + 1]
    over = max(net - par, 0)
    if pieces[at].kind == :chain { over_par[at] = min(over, over_par[at] else over) }
  }

  WeightFloor { net_weight, par, under_par, over_par }
}

// The least credit at which the `count` pieces with the least net weight reach `length`. If
// none of those is chain, the best chain takes the place of the last.
fn least_credit(pieces: [Piece], count: Int, length: Metres) -> Credit {
  var low: Credit = 0, high: Credit = measures.max_credit
  var ranked = pieces.map(piece => (piece.length_m, piece.weight_kg, piece.kind))
  while low < high {
    middle = (low + high) / 2
    ranked.sort_by_int(((metres, weight, _)) => by_net_weight(middle).of(metres, weight))
    last = max(count - 1, ranked.find_where(((_, _, kind)) => kind == :chain) else 0)
    reach = ranked[..count - 1].sum(((metres, _, _)) => metres) + ranked[last].0
    if reach >= length { high = middle } else { low = middle + 1 }
  }

  low
}

// It's false only if no pieces from position `from` on that meet the need are that long and that
// light.
pub fn WeightFloor.allows(
  self,
  need: Need,
  from: Int,
  min_length: Metres,
  max_weight: Kilograms,
) -> Bool {
  over = if need.with_chain { @over_par[from] else return false } else { 0 }
  need.count * @par - @under_par[from] + over <= @net_weight.of(min_length, max_weight)
}
