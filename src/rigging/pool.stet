// The pieces that the search for whole pieces chooses among, and the best that some of them can do.
import ./knapsack { Bounds, Budget, Need }
import ./piece { Piece }
import ./units { Kilograms, Metres }
import ./weight_floor { WeightFloor }

// Pieces that can stand in for each other.
pub type Pool {
  pub readonly longest_first: List<Piece>,
  longest: List<Metres>,      // `longest[n]` is the length of the n longest pieces.
  lightest: List<Kilograms>,  // `lightest[n]` is the weight of the n lightest.
  chain: List<Extremes?>,     // `chain[at]` is for the chain from position `at` on, if there's any.
}

data Extremes { longest: Metres, shortest: Metres, lightest: Kilograms }

pub fn Pool.new(pieces: [Piece]) -> Pool {
  longest_first = pieces.sorted_by(piece => (-piece.length_m, piece.weight_kg))
  var longest: List<Metres> = [0], lightest: List<Kilograms> = [0]
  for at, piece in longest_first { longest.push(longest[at] + piece.length_m) }
  for at, weight in pieces.map(piece => piece.weight_kg).sorted() {
    lightest.push(lightest[at] + weight)
  }

  var chain = List<Extremes?>.filled(pieces.size + 1, none)
  for at, piece in reverse longest_first {
    later = chain[at + 1]
    chain[at] = if piece.kind != :chain {
      later
    } else {
      Extremes {
        longest: piece.length_m,
        shortest: later?.shortest else piece.length_m,
        lightest: min(later?.lightest else piece.weight_kg, piece.weight_kg),
      }
    }
  }

  Pool { longest_first, longest, lightest, chain }
}

pub fn Pool.size(self) -> Int { @longest_first.size }

// The positions that a best selection of `count` can come from. Of the pieces that have one length,
// those are the lightest `count` and the lightest chain.
pub fn Pool.worth_trying(self, count: Int) -> List<Int> {
  var positions = List<Int>(), first = 0
  for alike in @longest_first.chunks_by(piece => piece.length_m) {
    lightest_chain = alike.find_where(piece => piece.kind == :chain)
    for rank in 0..alike.size {
      if rank < count or rank == lightest_chain { positions.push(first + rank) }
    }

    first += alike.size
  }

  positions
}

// What the other pieces have to come to, if those from position `from` on are to have any chance of
// meeting the need and bringing the total within `goal`. It's none if they lack the chain.
pub fn Pool.leaves(self, goal: Bounds, need: Need, from: Int) -> Bounds? {
  count = need.count
  left = Bounds {
    min_length: goal.min_length - (@longest[from + count] - @longest[from]),
    max_length: goal.max_length - (@longest[@size()] - @longest[@size() - count]),
    max_weight: goal.max_weight - @lightest[count],
  }

  if not need.with_chain { return left }

  // For each figure, the best chain takes the place of the last of the best, unless it's among
  // them.
  chain = try @chain[from]
  Bounds {
    min_length: left.min_length + max(@longest_first[from + count - 1].length_m - chain.longest, 0),
    max_length: left.max_length - max(chain.shortest - @longest_first[@size() - count].length_m, 0),
    max_weight: left.max_weight
      - max(chain.lightest - (@lightest[count] - @lightest[count - 1]), 0),
  }
}

pub fn Pool.floor(self, count: Int, length: Metres, edit budget: Budget) -> WeightFloor {
  budget.spend(@size() * weight_floor.sorts)
  WeightFloor(@longest_first, count, length)
}

// It's false only if no pieces that meet the need are within `goal`.
pub fn Pool.may_meet(self, goal: Bounds, need: Need, edit budget: Budget) -> Bool {
  left = @leaves(goal, need, 0) else return false
  if left.min_length > 0 or left.max_length < 0 or left.max_weight < 0 { return false }
  floor = @floor(need.count, goal.min_length, edit budget)
  floor.allows(need, 0, goal.min_length, goal.max_weight)
}
