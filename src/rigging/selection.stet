// Selects pieces whose lengths add up to within a range, under a limit on their weight.
//
// That's a knapsack problem. For each number of pieces and each total length, only the lightest
// selection matters, so the work grows with the range of lengths and not with the combinations.
import ./net_weight { Floor }
import ./piece { Piece }
import ./units { Kilograms, Metres }

pub data Bounds { min_length: Metres, max_length: Metres, max_weight: Kilograms }

// Limits the work of a search, since some stocks would keep one going for hours.
pub data Budget { steps_left: Int }
pub data OverBudget {}

// Limits its memory.
pub const max_selections = 500_000

pub fn Budget.spend(edit self, steps: Int) {
  if steps > @steps_left { fail OverBudget {} }
  @steps_left -= steps
}

// Pieces that can stand in for each other.
pub type Pool {
  longest_first: List<Piece>,
  longest: List<Metres>,      // `longest[n]` is the length of the n longest pieces.
  lightest: List<Kilograms>,  // `lightest[n]` is the weight of the n lightest.
}

pub fn Pool.new(pieces: [Piece]) -> Pool {
  longest_first = pieces.sorted_by(piece => (-piece.length_m, piece.weight_kg))
  var longest: List<Metres> = [0], lightest: List<Kilograms> = [0]
  for at, piece in longest_first { longest.push(longest[at] + piece.length_m) }
  for at, weight in pieces.map(piece => piece.weight_kg).sorted() {
    lightest.push(lightest[at] + weight)
  }

  Pool { longest_first, longest, lightest }
}

pub fn Pool.size(self) -> Int { @longest_first.size }

// What the other pieces have to come to, if `count` of those from position `from` on are to have
// any chance of bringing the total within `goal`.
fn Pool.leaves(self, goal: Bounds, count: Int, from: Int) -> Bounds {
  Bounds {
    min_length: goal.min_length - (@longest[from + count] - @longest[from]),
    max_length: goal.max_length - (@longest[@size()] - @longest[@size() - count]),
    max_weight: goal.max_weight - @lightest[count],
  }
}

fn Pool.floor(self, count: Int, length: Metres, edit budget: Budget) -> Floor {
  budget.spend(@size() * net_weight.sorts)
  Floor(@longest_first, count, length)
}

// It's false only if no `count` of the pieces are within `goal`.
fn Pool.may_meet(self, goal: Bounds, count: Int, edit budget: Budget) -> Bool {
  if @longest[count] < goal.min_length or @lightest[count] > goal.max_weight { return false }
  @floor(count, goal.min_length, edit budget).allows(count, 0, goal.min_length, goal.max_weight)
}

// A list of ids that shares its tail with the selection that it grew from.
pub type Picks = empty | pick(Int, Frozen<Picks>)
pub data Selection { weight: Kilograms, picks: Picks }

// The lightest selection of each total length.
pub type ByLength = Map<Metres, Selection>

pub fn Picks.ids(self) -> List<Int> {
  match self {
    :empty => []
    :pick(id, earlier) => earlier.value.ids() + [id]
  }
}

// Returns the ids of `count` lines and one more connector that are within `goal`, if there are any.
// They're the shortest that are, and of those the lightest.
pub fn shortest(
  lines: Pool,
  connectors: Pool,
  count: Int,
  goal: Bounds,
  edit budget: Budget,
) -> List<Int>? {
  if not lines.may_meet(connectors.leaves(goal, count + 1, 0), count, edit budget) { return none }

  nothing = Map.of_pairs([(Metres(0), Selection { weight: 0, picks: :empty })])
  joints = connectors.extend(nothing, count + 1, lines.leaves(goal, count, 0), edit budget)
  whole = lines.extend(joints, count, goal, edit budget)
  whole[try whole.keys().min()].picks.ids()
}

// Adds exactly `count` of the pool's pieces to the selections, in each way that ends within `goal`.
fn Pool.extend(
  self,
  take start: ByLength,
  count: Int,
  goal: Bounds,
  edit budget: Budget,
) -> ByLength {
  longest_start = start.keys().max() else return start
  floor = @floor(count, goal.min_length - longest_start, edit budget)

  budget.spend(@size())
  var by_count = List.filled(count + 1, ByLength())
  by_count[0] = start
  for at, piece in @longest_first {
    // Of the pieces that have one length, only the lightest `count` can be needed.
    if at >= count and @longest_first[at - count].length_m == piece.length_m { continue }

    // Fuller selections come first, so that none gets this piece twice.
    for taken in reverse max(count - (@size() - at), 0)..min(at + 1, count) {
      budget.spend(1 + by_count[taken].size)
      by_count[taken].retain((length, selection) => {
        floor.allows(
          count - taken,
          at,
          goal.min_length - length,
          goal.max_weight - selection.weight,
        )
      })

      bounds = @leaves(goal, count - taken - 1, at + 1)
      add_piece(piece, edit by_count[taken], edit by_count[taken + 1], bounds)
    }

    if by_count.sum(selections => selections.size) > max_selections { fail OverBudget {} }
  }

  by_count.remove(count)
}

fn add_piece(piece: Piece, edit without: ByLength, edit grown: ByLength, bounds: Bounds) {
  // Later pieces are no longer, so a selection that's too short with this one is no more use.
  without.retain((length, _) => length + piece.length_m >= bounds.min_length)

  for shorter, selection in without {
    (length, weight) = (shorter + piece.length_m, selection.weight + piece.weight_kg)
    if length > bounds.max_length or weight > bounds.max_weight { continue }
    if grown.get(length) is some(rival) and rival.weight <= weight { continue }
    grown[length] = Selection { weight, picks: :pick(piece.id, Frozen.of(selection.picks)) }
  }
}
