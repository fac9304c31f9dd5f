// Selects whole pieces whose lengths add up to within a range, under a limit on their weight.
import ./knapsack { Bounds, Budget, ByLength, Need }
import ./piece { Piece }
import ./pool { Pool }
import ./weight_floor { WeightFloor }

// Returns the ids of `count` lines, of which at least one is chain, and one more connector that are
// within `goal`, if there are any. They're the shortest that are, and of those the lightest.
pub fn shortest(
  lines: Pool,
  connectors: Pool,
  count: Int,
  goal: Bounds,
  edit budget: Budget,
) -> List<Int>? {
  (line_need, joint_need) = (Need { count, with_chain: true }, Need { count: count + 1 })
  for_lines = try connectors.leaves(goal, joint_need, 0)
  if not lines.may_meet(for_lines, line_need, edit budget) { return none }

  for_joints = try lines.leaves(goal, line_need, 0)
  joints = select_joints(connectors, joint_need, for_joints, edit budget)
  if joints.is_empty() { return none }
  complete_line(joints, lines, line_need, goal, edit budget)
}

// The lightest connectors of each total length within `goal`.
fn select_joints(connectors: Pool, need: Need, goal: Bounds, edit budget: Budget) -> ByLength {
  var table = Table(connectors, knapsack.nothing_yet(), need, goal, edit budget)
  for at in connectors.worth_trying(need.count) {
    table.try_piece(at, edit budget)
    knapsack.check_held(table.size())
  }

  table.rows.remove(finished)
}

// Adds lines to the joints, and returns the ids of the best selection within `goal`.
fn complete_line(
  take joints: ByLength,
  lines: Pool,
  need: Need,
  goal: Bounds,
  edit budget: Budget,
) -> List<Int>? {
  var table = Table(lines, joints, need, goal, edit budget)
  for at in lines.worth_trying(need.count) {
    table.try_piece(at, edit budget)
    table.narrow_to_best()
    knapsack.check_held(table.size())
  }

  table.rows[finished].values().first()?.picks.ids()
}

// The selections that have been made so far from a pool, with a row for each need. So one that
// still needs chain can't displace a heavier one that has some.
type Table {
  pool: read Pool,
  count: Int,  // how many of the pool's pieces a finished selection has
  goal: Bounds,
  floor: WeightFloor,
  rows: List<ByLength>,
}

fn row_for(need: Need) -> Int {
  2 * need.count + if need.with_chain { 1 } else { 0 }
}

const finished = row_for(Need { count: 0 })

fn Table.new(
  pool: Pool,
  take start: ByLength,
  need: Need,
  goal: Bounds,
  edit budget: Budget,
) -> Table {
  longest_start = start.keys().max() else panic("there's a selection to start from")
  floor = pool.floor(need.count, goal.min_length - longest_start, edit budget)
  budget.spend(pool.size())

  var rows = List.filled(2 * (need.count + 1), ByLength())
  rows[row_for(need)] = start
  Table { pool, count: need.count, goal, floor, rows }
}

fn Table.size(self) -> Int { @rows.sum(selections => selections.size) }

// Tries the pool's piece at this position with each selection. Positions have to come in order.
fn Table.try_piece(edit self, at: Int, edit budget: Budget) {
  // Fuller selections come first, so that none gets this piece twice.
  for count in max(@count - at, 1)..=min(@count, @pool.size() - at) {
    budget.spend(1)
    @grow_row(Need { count }, at, edit budget)
    @grow_row(Need { count, with_chain: true }, at, edit budget)
  }
}

// Drops the hopeless selections that have this need, and adds the piece to the rest.
fn Table.grow_row(edit self, need: Need, at: Int, edit budget: Budget) {
  if @rows[row_for(need)].is_empty() { return }
  piece = @pool.longest_first[at]
  rest = need.after(piece) else return

  budget.spend(@rows[row_for(need)].size)
  @rows[row_for(need)].retain((length, kept) => {
    @floor.allows(need, at, @goal.min_length - length, @goal.max_weight - kept.weight)
  })

  bounds = @pool.leaves(@goal, rest, at + 1) else return
  @rows.edit_two(row_for(need), row_for(rest), (without, grown) => {
    add_within(bounds, piece, edit without, edit grown)
  })
}

fn add_within(bounds: Bounds, piece: Piece, edit without: ByLength, edit grown: ByLength) {
  // Later pieces are no longer, so a selection that's too short with this one is no more use. Nor
  // is one that's too long without it.
  without.retain((length, _) => bounds.min_length - piece.length_m <= length <= bounds.max_length)

  knapsack.add_piece(piece, without, edit grown, (length, weight) => {
    length <= bounds.max_length and weight <= bounds.max_weight
  })
}

// Keeps only the shortest finished selection, and from now on looks only for what could beat it.
fn Table.narrow_to_best(edit self) {
  best = @rows[finished].keys().min() else return
  @rows[finished].retain((length, _) => length == best)
  @goal.max_length = best
  if best == @goal.min_length { @goal.max_weight = @rows[finished][best].weight - 0.01 }
}
