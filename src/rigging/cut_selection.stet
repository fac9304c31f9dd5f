// Selects a piece to cut, and whole pieces to go with its part.
//
// The whole pieces are a knapsack problem, as in selection.stet, and the part makes up the length.
// That's solved for each piece that could be cut, unless cut_floor.stet rules it out.
import ./cut
import ./cut_floor { CutFloor, Spares, shortest_part }
import ./knapsack { Bounds, Budget, ByLength, Need }
import ./measures { Measure, by_length, by_shortfall, by_weight }
import ./piece { Kind, Piece }
import ./units { Kilograms, Metres }

pub data Choice {
  piece: Piece,
  part_length: Metres,
  whole_ids: List<Int>,
  line_length: Metres,
  line_weight: Kilograms,
}

// Of two choices with as many pieces, the better has the lower rank.
fn Choice.rank(self) -> (Metres, Metres, Kilograms) {
  (@line_length, @piece.length_m, @line_weight)
}

// A selection is held to each of these, and to the net weight that's tightest for the piece to cut.
const plain_measures = [by_shortfall, by_length, by_weight]
const measure_count = plain_measures.size + 1

type Measures = [Measure; measure_count]

fn plain_measures_and(tightest: Measure) -> Measures {
  var all: Measures = [tightest; measure_count]
  for at, measure in plain_measures { all[at] = measure }
  all
}

// Returns the best line within `goal` of at most `max_count` lengths, of which one is a part of a
// piece in `cuttable`, and at least one is chain.
pub fn best(
  usable: [Piece],
  cuttable: [Piece],
  max_count: Int,
  goal: Bounds,
  edit budget: Budget,
) -> Choice? {
  spares = Spares(usable, goal.max_length)
  candidates = worth_trying(cuttable)
  plain_floors = plain_measures.map(measure => CutFloor(spares, measure))

  // What rules out one piece often rules out the next.
  var last_tightest: CutFloor? = none

  enough_for = min(spares.lines.size + 1, spares.connectors.size - 1)
  for count in 1..=min(max_count, enough_for) {
    budget.spend(candidates.size)
    var leader: Choice? = none
    for piece in candidates {
      bounds = if leader is some(choice) { choice.bounds_to_beat(piece, goal) } else { goal }
      if bounds.min_length > bounds.max_length { break }
      if not plain_floors.all(floor => floor.allows(piece, count, bounds)) { continue }
      if last_tightest is some(floor) and not floor.allows(piece, count, bounds) { continue }

      budget.spend(spares.size() * cut_floor.tries)
      tightest = cut_floor.tightest(spares, piece, count, bounds)
      is_allowed = tightest.allows(piece, count, bounds)
      measures = plain_measures_and(tightest.measure)
      last_tightest = tightest
      if not is_allowed { continue }

      found = best_with(piece, spares, count, bounds, measures, edit budget) else continue
      if leader is some(choice) and choice.rank() <= found.rank() { continue }
      leader = found
    }

    if leader is not none { return leader }
  }

  none
}

// They're in order of length. Of pieces that are alike, as shots of chain often are, one will do.
fn worth_trying(cuttable: [Piece]) -> List<Piece> {
  var seen = Set<(Kind, Metres, Kilograms)>(), candidates = List<Piece>()
  for piece in cuttable.sorted_by(piece => (piece.length_m, piece.id)) {
    is_new = seen.add((piece.kind, piece.length_m, piece.weight_kg))
    if is_new and cut.longest_part(piece) >= shortest_part { candidates.push(piece) }
  }

  candidates
}

// What a line has to be within to beat this one, by cutting a piece that's no shorter.
fn Choice.bounds_to_beat(self, piece: Piece, goal: Bounds) -> Bounds {
  if piece.length_m > @piece.length_m { return Bounds { ..goal, max_length: @line_length - 0.01 } }
  if @line_length > goal.min_length { return Bounds { ..goal, max_length: @line_length } }
  Bounds { ..goal, max_length: @line_length, max_weight: @line_weight - 0.01 }
}

// The shortest line that has a part of `piece`, and of those the lightest.
fn best_with(
  piece: Piece,
  spares: Spares,
  count: Int,
  goal: Bounds,
  measures: Measures,
  edit budget: Budget,
) -> Choice? {
  var beside_part: Room = [0; measure_count]
  for i, measure in measures {
    beside_part[i] = measure.limit(goal) - cut_floor.least_of_part(measure, piece)
  }

  others = spares.lines.filter(line => line.id != piece.id)
  line_need = Need { count: count - 1, with_chain: piece.kind == :rope }
  joint_need = Need { count: count + 1 }
  lines = Stage(others, line_need, measures, beside_part, edit budget)
  joints = Stage(spares.connectors, joint_need, measures, try lines.rooms[0][0], edit budget)

  wholes = lines.extend(joints.extend(knapsack.nothing_yet(), edit budget), edit budget)
  choices = wholes.filter_map((length, selection) => {
    part_length = max(goal.min_length - length, shortest_part)
    line_weight = selection.weight + cut.share(piece, part_length)
    if line_weight > goal.max_weight { none } else { (length + part_length, line_weight, length) }
  })

  (line_length, line_weight, length) = try choices.min()
  Choice {
    piece,
    part_length: line_length - length,
    whole_ids: wholes[length].picks.ids(),
    line_length,
    line_weight,
  }
}

// The most of each measure that a selection may have, if it's to end within the goal.
type Room = [Int; measure_count]

// The step of a search that adds exactly `count` of these pieces.
type Stage {
  pieces: List<Piece>,
  count: Int,
  measures: Measures,

  // `rooms[at][taken]` is for a selection that has `taken` of the pieces before position `at`. It's
  // none if that can't be completed.
  rooms: List<List<Room?>>,
}

// `last` is the room for a selection that has all it needs.
fn Stage.new(
  pieces: [Piece],
  need: Need,
  measures: Measures,
  last: Room,
  edit budget: Budget,
) -> Stage {
  count = need.count
  cells = (pieces.size + 1) * (count + 1)
  knapsack.check_held(cells)
  budget.spend(cells)

  var rooms = List.filled(pieces.size + 1, List<Room?>.filled(count, none) + [some(last)])
  for at, piece in reverse pieces {
    for taken in 0..count {
      // Chain comes first, so a selection that reaches the rope with nothing has none.
      if need.with_chain and taken == 0 and piece.kind == :rope { continue }
      with_piece = rooms[at + 1][taken + 1] else continue
      var room = rooms[at + 1][taken] else [Int.min_value(); measure_count]
      for i, measure in measures {
        room[i] = max(room[i], with_piece[i] - measure.of_piece(piece))
      }

      rooms[at][taken] = room
    }
  }

  Stage { pieces, count, measures, rooms }
}

fn Stage.fits(self, room: Room?, length: Metres, weight: Kilograms) -> Bool {
  limits = room else return false
  for i, measure in @measures {
    if measure.of(length, weight) > limits[i] { return false }
  }

  true
}

// Adds the pieces to the selections in each way that fits, and keeps the lightest of each length.
fn Stage.extend(self, take start: ByLength, edit budget: Budget) -> ByLength {
  var by_count = List.filled(@count + 1, ByLength())
  by_count[0] = start
  for at, piece in @pieces {
    // Fuller selections come first, so that none gets this piece twice.
    for taken in reverse 0..min(at + 1, @count) {
      budget.spend(by_count[taken].size)
      room = @rooms[at + 1][taken + 1]
      knapsack.add_piece(piece, by_count[taken], edit by_count[taken + 1], (length, weight) => {
        @fits(room, length, weight)
      })

      by_count[taken].retain((length, kept) => @fits(@rooms[at + 1][taken], length, kept.weight))
    }

    knapsack.check_held(by_count.sum(selections => selections.size))
  }

  by_count.remove(@count)
}
