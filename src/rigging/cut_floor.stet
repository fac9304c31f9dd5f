// Tells the search for a cut which pieces aren't worth cutting, before it tries any selection.
import ./cut
import ./knapsack { Bounds }
import ./measures { Measure, by_net_weight }
import ./piece { Piece }
import ./units { Metres }

// The least of a piece that a proposal may use.
pub const shortest_part: Metres = 1

// No part of the piece that a proposal may use has less of the measure than this.
pub fn least_of_part(measure: Measure, piece: Piece) -> Int {
  min(of_part(measure, piece, shortest_part), of_part(measure, piece, cut.longest_part(piece)))
}

// The part's weight isn't rounded up here, so that this changes evenly with its length.
fn of_part(measure: Measure, piece: Piece, length: Metres) -> Int {
  measure.of(length, 0) + measure.of(0, piece.weight_kg) * length.units / piece.length_m.units
}

// The pieces that can be used whole beside a part.
pub type Spares {
  pub readonly connectors: List<Piece>,
  pub readonly lines: List<Piece>,  // The chain comes first.
  max_length: Metres,
}

pub fn Spares.new(usable: [Piece], max_line: Metres) -> Spares {
  max_length = max_line - shortest_part
  ranked = usable
    .filter(piece => piece.length_m <= max_length)
    .sorted_by(piece => (piece.kind == :rope, -piece.length_m, piece.weight_kg))
  Spares {
    connectors: ranked.filter(piece => piece.kind == :connector),
    lines: ranked.filter(piece => piece.kind is :chain | :rope),
    max_length,
  }
}

pub fn Spares.size(self) -> Int { @connectors.size + @lines.size }

// Item n of each list is the least that n spares can have of the measure.
pub type CutFloor {
  pub readonly measure: Measure,
  connectors: List<Int>,
  lines: List<Int>,
  lines_on_chain: List<Int>,  // if one of them has to be chain
  max_length: Metres,
}

pub fn CutFloor.new(spares: Spares, measure: Measure) -> CutFloor {
  lines = spares.lines.map(line => measure.of_piece(line))
  chain_count = spares.lines.count(line => line.kind == :chain)
  ranked = lines.sorted()

  var on_chain = List<Int>()
  if lines[..chain_count].min() is some(least_chain) {
    at = ranked.partition_point(figure => figure < least_chain)
    on_chain = [least_chain] + ranked[..at] + ranked[at + 1..]
  }

  CutFloor {
    measure,
    connectors: running_totals(spares.connectors.map(each => measure.of_piece(each)).sorted()),
    lines: running_totals(ranked),
    lines_on_chain: running_totals(on_chain),
    max_length: spares.max_length,
  }
}

fn running_totals(figures: [Int]) -> List<Int> {
  var totals: List<Int> = [0]
  for at, figure in figures { totals.push(totals[at] + figure) }
  totals
}

// How far under its limit the measure can be, for `count` lengths of which one is a part of
// `piece`. It's none if the spares are too few, or none of the lengths could be chain.
fn CutFloor.slack(self, piece: Piece, count: Int, goal: Bounds) -> Int? {
  if piece.kind == :rope and count == 1 { return none }
  totals = if piece.kind == :rope { @lines_on_chain[..] } else { @lines[..] }
  var whole = try totals.get(count - 1)

  // The piece can't also be used whole. If it was counted, the next best takes its place.
  if piece.length_m <= @max_length {
    whole = max(whole, (try totals.get(count)) - @measure.of_piece(piece))
  }

  @measure.limit(goal) - whole - (try @connectors.get(count + 1)) - least_of_part(@measure, piece)
}

// It's false only if no line of `count` lengths, of which one is a part of `piece`, is within
// `goal`.
pub fn CutFloor.allows(self, piece: Piece, count: Int, goal: Bounds) -> Bool {
  @slack(piece, count, goal) is some(slack) and slack >= 0
}

// `tightest` makes two floors in each round of its search, and then the one that it returns.
pub const tries = 2 * measures.credit_rounds + 1

// The floor on net weight that leaves this cut the least slack. As the credit grows, the slack
// falls and then rises.
pub fn tightest(spares: Spares, piece: Piece, count: Int, goal: Bounds) -> CutFloor {
  var low = 0, high = measures.max_credit
  while low < high {
    middle = (low + high) / 2
    here = CutFloor(spares, by_net_weight(middle)).slack(piece, count, goal) else break
    next = CutFloor(spares, by_net_weight(middle + 1)).slack(piece, count, goal) else break
    if next < here { low = middle + 1 } else { high = middle }
  }

  CutFloor(spares, by_net_weight(low))
}
