// Selects pieces whose lengths add up to within a range, under a limit on their weight.
//
// A line needs chain for the anchor. So selections that have none yet are kept apart, where they
// can't displace a heavier one that has some.
import ./knapsack { Bounds, Budget, ByLength }
import ./piece { Piece }
import ./units { Kilograms, Metres }
import ./weight_floor { WeightFloor }

// Pieces that can stand in for each other.
pub type Pool {
  longest_first: List<Piece>,
  longest: List<Metres>,      // `longest[n]` is the length of the n longest pieces.
  lightest: List<Kilograms>,  // `lightest[n]` is the weight of the n lightest.
  chain: List<Extremes?>,     // `chain[at]` is for the chain from position `at` on, if there's any.
}

data Extremes { longest: Metres, shortest: Metres, lightest: Kilograms }

pub fn Pool.new(pieces: [Piece]) -> Pool {
  longest_first = pieces.sorted_by(piece => (-piece.length_m, piece.weight_kg))
  var longest: List<Metres> = [0], lightest: List<Kilograms> = [0]
  for at, piece in longest_first { longest.push(longest[at] + piece.length_m) }
  for at, weight in pieces.map(piece => piece.weight_kg).sorted() {
    lightest.push(lightest[at] + weight)
  }

  var chain = List<Extremes?>.filled(pieces.size + 1, none)
  for at, piece in reverse longest_first {
    later = chain[at + 1]
    chain[at] = if piece.kind != :chain {
      later
    } else {
      Extremes {
        longest: piece.length_m,
        shortest: later?.shortest else piece.length_m,
        lightest: min(later?.lightest else piece.weight_kg, piece.weight_kg),
      }
    }
  }

  Pool { longest_first, longest, lightest, chain }
}

pub fn Pool.size(self) -> Int { @longest_first.size }

// What the other pieces have to come to, if `count` of those from position `from` on are to have
// any chance of bringing the total within `goal`.
fn Pool.leaves(self, goal: Bounds, count: Int, from: Int) -> Bounds {
  Bounds {
    min_length: goal.min_length - (@longest[from + count] - @longest[from]),
    max_length: goal.max_length - (@longest[@size()] - @longest[@size() - count]),
    max_weight: goal.max_weight - @lightest[count],
  }
}

// The same, if one of them has to be chain. It's none if none can be.
fn Pool.leaves_with_chain(self, goal: Bounds, count: Int, from: Int) -> Bounds? {
  if count == 0 { return none }
  chain = try @chain[from]

  // For each figure, the best chain takes the place of the last of the best, unless it's among
  // them.
  left = @leaves(goal, count, from)
  Bounds {
    min_length: left.min_length + max(@longest_first[from + count - 1].length_m - chain.longest, 0),
    max_length: left.max_length - max(chain.shortest - @longest_first[@size() - count].length_m, 0),
    max_weight: left.max_weight
      - max(chain.lightest - (@lightest[count] - @lightest[count - 1]), 0),
  }
}

fn Pool.floor(self, count: Int, length: Metres, edit budget: Budget) -> WeightFloor {
  budget.spend(@size() * weight_floor.sorts)
  WeightFloor(@longest_first, count, length)
}

// It's false only if no `count` of the pieces that include chain are within `goal`.
fn Pool.may_meet(self, goal: Bounds, count: Int, edit budget: Budget) -> Bool {
  left = @leaves_with_chain(goal, count, 0) else return false
  if left.min_length > 0 or left.max_length < 0 or left.max_weight < 0 { return false }
  floor = @floor(count, goal.min_length, edit budget)
  floor.allows_with_chain(count, 0, goal.min_length, goal.max_weight)
}

// Returns the ids of `count` lines, of which at least one is chain, and one more connector that are
// within `goal`, if there are any. They're the shortest that are, and of those the lightest.
pub fn shortest(
  lines: Pool,
  connectors: Pool,
  count: Int,
  goal: Bounds,
  edit budget: Budget,
) -> List<Int>? {
  if not lines.may_meet(connectors.leaves(goal, count + 1, 0), count, edit budget) { return none }

  for_joints = try lines.leaves_with_chain(goal, count, 0)
  joints =
    connectors.extend(knapsack.nothing_yet(), count + 1, ends_line: false, for_joints, edit budget)
  whole = lines.extend(joints, count, ends_line: true, goal, edit budget)
  whole[try whole.keys().min()].picks.ids()
}

// Adds exactly `count` of the pool's pieces to the selections, in each way that ends within
// `wanted`. If they end the line, one of them has to be chain, and only the shortest way is kept.
fn Pool.extend(
  self,
  take start: ByLength,
  count: Int,
  ends_line: Bool,
  wanted: Bounds,
  edit budget: Budget,
) -> ByLength {
  var goal = wanted
  longest_start = start.keys().max() else return start
  floor = @floor(count, goal.min_length - longest_start, edit budget)

  budget.spend(@size())
  var by_count = List.filled(count + 1, ByLength()), chainless = List.filled(count, ByLength())
  if ends_line { chainless[0] = start } else { by_count[0] = start }
  var last_chain_length: Metres? = none
  for at, piece in @longest_first {
    // Of the pieces that have one length, only the lightest `count` and the lightest chain can be
    // needed.
    if piece.kind == :chain and last_chain_length != piece.length_m {
      last_chain_length = piece.length_m
    } else if at >= count and @longest_first[at - count].length_m == piece.length_m {
      continue
    }

    // Fuller selections come first, so that none gets this piece twice.
    for taken in reverse max(count - (@size() - at), 0)..min(at + 1, count) {
      to_come = count - taken
      budget.spend(1 + by_count[taken].size)
      by_count[taken].retain((length, kept) => {
        floor.allows(to_come, at, goal.min_length - length, goal.max_weight - kept.weight)
      })

      bounds = @leaves(goal, to_come - 1, at + 1)
      add_piece(piece, edit by_count[taken], edit by_count[taken + 1], bounds)

      // The last place in a selection with no chain is kept for chain.
      if to_come == 1 and piece.kind != :chain { continue }
      budget.spend(chainless[taken].size)
      chainless[taken].retain((length, kept) => {
        floor.allows_with_chain(
          to_come,
          at,
          goal.min_length - length,
          goal.max_weight - kept.weight,
        )
      })

      if piece.kind == :chain {
        add_piece(piece, edit chainless[taken], edit by_count[taken + 1], bounds)
      } else if @leaves_with_chain(goal, to_come - 1, at + 1) is some(before_chain) {
        add_piece(piece, edit chainless[taken], edit chainless[taken + 1], before_chain)
      }
    }

    // Once there's a whole line, only what could beat it is of any use.
    if ends_line and by_count[count].keys().min() is some(best) {
      by_count[count].retain((length, _) => length == best)
      goal.max_length = best
      if best == goal.min_length { goal.max_weight = by_count[count][best].weight - 0.01 }
    }

    held =
      by_count.sum(selections => selections.size) + chainless.sum(selections => selections.size)
    knapsack.check_held(held)
  }

  by_count.remove(count)
}

fn add_piece(piece: Piece, edit without: ByLength, edit grown: ByLength, bounds: Bounds) {
  // Later pieces are no longer, so a selection that's too short with this one is no more use. Nor
  // is one that's too long without it.
  without.retain((length, _) => bounds.min_length - piece.length_m <= length <= bounds.max_length)

  knapsack.add_piece(piece, without, edit grown, (length, weight) => {
    length <= bounds.max_length and weight <= bounds.max_weight
  })
}
