import random
import ./samples { chain_and_rope, new_piece, shoal }
import ./units { Kilograms, Metres, Percent }

fn Found.ids(self) -> List<List<Int>> {
  @assemblies.map(found => found.pieces.map(piece => piece.id))
}

test "chain goes below rope, on the lightest anchor that will do" {
  anchors = [new_piece(7, :anchor, 0, 2000), new_piece(8, :anchor, 0, 999)]
  expect find(shoal(), anchors + chain_and_rope().reversed()).ids() == [[1, 6, 3, 4, 5, 2]]
}

test "the fewest pieces come first, and more are offered only for a shorter line" {
  longer = find(shoal(), chain_and_rope() + [new_piece(7, :chain, 45, 300)])
  expect longer.ids() == [[1, 2, 7, 4], [1, 2, 3, 4, 5, 6]]
  as_long = find(shoal(), chain_and_rope() + [new_piece(7, :chain, 39.6, 300)])
  expect as_long.ids() == [[1, 2, 7, 4]]
}

test "chain is found among lighter ropes of its own length" {
  ropes = List.filled_by(5, at => new_piece(7 + at, :rope, 20, 10))
  expect find(shoal(), chain_and_rope() + ropes).ids() == [[1, 2, 3, 4, 5, 6]]
}

test "nothing is offered if a piece that's needed is worn out" {
  var stock = chain_and_rope()
  stock[each(0..6)].wear_percent = 10.1
  found = find(shoal(), stock)
  expect found.assemblies.is_empty() and found.is_exhaustive
}

test "a search that gives up says so" {
  expect not find(shoal(), chain_and_rope(), max_steps: 3).is_exhaustive
}

// ## A model that tries every subset of the stock

data Totals { pieces: Int, length_cm: Int, weight: Kilograms }

fn model_totals(site: Site, subset: [Piece]) -> Totals? {
  [anchor] = subset.filter(piece => piece.kind == :anchor) else return none
  above = subset.filter(piece => piece.kind != :anchor)
  connectors = above.count(piece => piece.kind == :connector)
  length_cm = above.sum(piece => piece.length_m.units)
  weight = above.sum(piece => piece.weight_kg)
  is_strong = subset.all(piece => {
    piece.rated_strength_kn.units * (1000 - piece.wear_percent.units).pow(2)
      >= site.design_load_kn.units * site.safety_factor.units * 10_000
  })

  will_do = is_strong
    and above.any(piece => piece.kind == :chain)
    and connectors >= 2
    and above.size == 2 * connectors - 1
    and anchor.weight_kg >= site.min_anchor_weight_kg
    and length_cm - site.high_tide_depth_m.units >= site.reach_margin_m.units
    and length_cm.pow(2) - site.low_tide_depth_m.units.pow(2) <= site.swing_radius_m.units.pow(2)
    and weight <= site.buoy_allowed_load_kg
  if will_do { Totals { pieces: subset.size, length_cm, weight } } else { none }
}

fn model(site: Site, stock: [Piece]) -> List<Totals> {
  var safe = List<Totals>(), offered = List<Totals>()
  for bits in 0..(1 << stock.size) {
    subset = stock.filter(piece => ((bits >> piece.id) & 1) == 1)
    if model_totals(site, subset) is some(totals) { safe.push(totals) }
  }

  safe.sort_by(totals => (totals.pieces, totals.length_cm, totals.weight))
  for totals in safe {
    is_shorter = offered.all(earlier => totals.length_cm < earlier.length_cm)
    if is_shorter and totals.pieces <= safe[0].pieces + 4 { offered.push(totals) }
  }

  offered
}

// With a coarse grain, lengths often tie, and totals often fall right on a limit.
fn small_stock(edit rng: random.Rng) -> List<Piece> {
  grain_cm = [1, 100, 500][rng.below(3)]
  var stock: List<Piece> = [new_piece(0, :anchor, 1, 1000)]
  for id in 1..12 {
    kind = if id <= 5 { Kind.connector } else if id <= 8 { Kind.rope } else { Kind.chain }
    (max_cm, max_kg) = if kind == :connector {
      (150, 10)
    } else {
      ([1500, 2500, 5000][id % 3], 200)
    }

    length = Metres.units(rng.below(max_cm) / grain_cm * grain_cm)
    piece = new_piece(id, kind, length, Kilograms(rng.below(max_kg)))
    stock.push(Piece { ..piece, wear_percent: Percent(rng.below(12)) })
  }

  stock
}

test "the search finds what trying every subset finds" {
  var rng = random.new(1), answers_by_size = [0; 4]
  for _ in 0..2_000 {
    stock = small_stock(edit rng)
    site = Site {
      ..shoal(),
      swing_radius_m: Metres(15 + rng.below(30)),
      buoy_allowed_load_kg: Kilograms(100 + rng.below(600)),
    }

    found = find(site, stock)
    expect found.is_exhaustive
    expect found.assemblies.all(each => each.pieces[2].kind == :chain)
    expect found.assemblies.filter_map(each => model_totals(site, each.pieces))
      == model(site, stock)
    answers_by_size[found.assemblies.size] += 1
  }

  expect not answers_by_size.has(0)  // The stocks were varied enough to give every size of answer.
}

// ## Stocks that are too large for the model

// Adds ropes of one make, cut to between a fifth of `longest_m` and all of it.
fn add_ropes(
  edit stock: List<Piece>,
  edit rng: random.Rng,
  count: Int,
  longest_m: Int,
  grams_per_m: Int,
) {
  for _ in 0..count {
    cm = longest_m * 20 + rng.below(longest_m * 80)
    weight = Kilograms.units(cm * grams_per_m / 1000)
    stock.push(new_piece(stock.size, :rope, Metres.units(cm), weight))
  }
}

// An anchor, and then 100 connectors.
fn hardware(edit rng: random.Rng) -> List<Piece> {
  var stock: List<Piece> = [new_piece(0, :anchor, 0, 1000)]
  for id in 1..=100 {
    (length, weight) = (Metres.units(10 + rng.below(30)), Kilograms(2 + rng.below(7)))
    stock.push(new_piece(id, :connector, length, weight))
  }

  stock
}

fn deep_water(depth: Metres, allowed_load: Kilograms) -> Site {
  Site {
    ..shoal(),
    low_tide_depth_m: depth,
    high_tide_depth_m: depth,
    swing_radius_m: 3000,
    buoy_allowed_load_kg: allowed_load,
  }
}

test "a line is found though the long ropes alone are too heavy" {
  var rng = random.new(1), stock = hardware(edit rng)
  add_ropes(edit stock, edit rng, count: 70, longest_m: 100, grams_per_m: 300)
  add_ropes(edit stock, edit rng, count: 70, longest_m: 500, grams_per_m: 1500)
  stock.push(new_piece(stock.size, :chain, 2, 20))
  found = find(deep_water(4100, 2050), stock)
  expect not found.assemblies.is_empty() and found.is_exhaustive
}

// Each site is made to suit one chain and the ropes that weigh least for their length, with little
// to spare.
test "a large stock that's known to make a mooring gets an offer with no more pieces" {
  var rng = random.new(1)
  for _ in 0..20 {
    var stock = hardware(edit rng)
    connectors = of_kind(stock, :connector)
    for grams_per_m in [300, 1500, 4000] {
      longest_m = [100, 220, 500][rng.below(3)]
      add_ropes(edit stock, edit rng, 20 + rng.below(50), longest_m, grams_per_m)
    }

    count = 10 + rng.below(50)
    ropes =
      of_kind(stock, :rope).sorted_by(rope => rope.weight_kg.units * 1000 / rope.length_m.units)
    chain = new_piece(stock.size, :chain, 27.5, 400)
    stock.push(chain)
    known = rig(stock[0], connectors[..count + 2] + ropes[..count] + [chain])
    site = deep_water(assembly.length(known) - 10, assembly.suspended_weight(known))
    expect assembly.faults_on_deck(site, known) == []
    expect find(site, stock).assemblies.first() is some(first) and first.pieces.size <= known.size
  }
}

test "5,000 pieces are searched in full for deep water, though the chain is shorter than most rope" {
  set_time_limit(2m)
  var rng = random.new(1), stock = hardware(edit rng)
  add_ropes(edit stock, edit rng, count: 2450, longest_m: 600, grams_per_m: 800)
  while stock.size < 5000 {
    (length, weight) = (Metres.units(200 + rng.below(2600)), Kilograms(50 + rng.below(550)))
    stock.push(new_piece(stock.size, :chain, length, weight))
  }

  found = find(deep_water(Metres(each(1000, 2500, 4000)), 100_000), stock)
  expect not found.assemblies.is_empty() and found.is_exhaustive
}

// ## Cuts

test "a search for a cut that gives up says so" {
  stock = chain_and_rope() + [new_piece(7, :chain, 60, 300)]
  expect find_with_cut(shoal(), stock, Set(), none)?.part_length == 34.6
  expect find_with_cut(shoal(), stock, Set(), none, max_steps: 3) fails OverBudget {}
}

// These are in the order that they count.
data CutRank { pieces: Int, length_cm: Int, original_length: Metres, weight: Kilograms, id: Int }

// Tries cutting each piece of each subset. A longer part makes a line longer and no lighter, so
// it's enough to try the shortest that reaches.
fn cut_model(site: Site, stock: [Piece], held_ids: Set<Int>, max_pieces: Int) -> CutRank? {
  var ranks = List<CutRank>()
  for bits in 1..(1 << stock.size) by 2 {  // The anchor is piece 0.
    if bits.count_ones() % 2 == 1 or bits.count_ones() > max_pieces { continue }
    subset = stock.filter(piece => ((bits >> piece.id) & 1) == 1)
    if not subset.any(piece => piece.kind == :chain) { continue }

    for piece in subset {
      if piece.kind is :anchor | :connector or held_ids.has(piece.id) { continue }
      others = subset.filter(other => other.id != piece.id)
      others_m = others[1..].sum(other => other.length_m)
      length_m = max(site.high_tide_depth_m + site.reach_margin_m - others_m, 1)
      if length_m >= piece.length_m { continue }
      weight_kg =
        piece.weight_kg.mul_div_decimal(length_m, piece.length_m, :up) else panic("it fits")
      if weight_kg == 0 or weight_kg == piece.weight_kg { continue }
      totals = model_totals(site, others + [Piece { ..piece, length_m, weight_kg }]) else continue
      ranks.push(totals.cutting(piece))
    }
  }

  ranks.min_by(rank => (rank.pieces, rank.length_cm, rank.original_length, rank.weight, rank.id))
}

fn Totals.cutting(self, piece: Piece) -> CutRank {
  CutRank {
    pieces: @pieces,
    length_cm: @length_cm,
    original_length: piece.length_m,
    weight: @weight,
    id: piece.id,
  }
}

test "the search for a cut finds what trying every subset finds" {
  set_time_limit(5m)
  var rng = random.new(2), seen = Set<Text>()
  for _ in 0..3_000 {
    var stock = small_stock(edit rng)
    for edit piece in stock[6..] {
      // A piece that weighs next to nothing can't be cut near its end.
      if rng.below(10) == 0 { piece.weight_kg = Kilograms.units(rng.below(10)) }
    }

    // Two pieces are alike, though they may not be of one kind.
    (model_at, at) = (6 + rng.below(6), 6 + rng.below(6))
    stock[at] = Piece { ..stock[model_at], id: at, kind: stock[at].kind }

    var site = Site {
      ..shoal(),
      reach_margin_m: Metres.units(rng.below(3) * rng.below(10) * 110),
      swing_radius_m: Metres(15 + rng.below(40)),
      buoy_allowed_load_kg: Kilograms(30 + rng.below(400)),
    }

    held_ids = Set.of(stock.map(piece => piece.id).filter(_ => rng.below(5) == 0))
    wholes = if rng.below(2) == 0 { find(site, stock).assemblies } else { [] }
    max_pieces = (wholes.first()?.pieces.size else 99) - 1

    // Each time round, the buoy can carry just less than the last line.
    for _ in 0..3 {
      best = cut_model(site, stock, held_ids, max_pieces)
      found = find_with_cut(site, stock, held_ids, wholes.first())
      expect (found is none) == (best is none)
      proposal = found else break
      (pieces, original) = (proposal.assembly.pieces, stock[proposal.piece_id])
      totals = model_totals(site, pieces) else panic("it isn't safe")
      expect totals.cutting(original) == best and pieces[2].kind == :chain

      overshoots = totals.length_cm > site.min_length().units
      seen.extend(["{original.kind} {overshoots}", "{pieces.size} pieces"])
      site.buoy_allowed_load_kg = max(totals.weight - 0.01, 0)
    }
  }

  // The stocks were varied enough to cut each kind, past the least length or not, in 1 to 4
  // lengths.
  expect seen.size == 8
}

// 200 pieces. Most of the chain is in whole shots, and some decks have little rope or none.
fn ordinary_deck(edit rng: random.Rng) -> List<Piece> {
  var stock = hardware(edit rng)[..20 + rng.below(60)].map(piece => piece)
  add_ropes(edit stock, edit rng, [0, 3, 50][rng.below(3)], [50, 220][rng.below(2)], 800)
  spread = [1, 1_000, 15_000][rng.below(3)]
  while stock.size < 200 {
    cm = if rng.below(3) == 0 { 300 + rng.below(2400) } else { 2750 }
    weight = Kilograms.units(cm * (9_000 + rng.below(spread)) / 1000)
    stock.push(new_piece(stock.size, :chain, Metres.units(cm), weight))
  }

  stock
}

test "an ordinary deck is searched in full with a fifth of the steps, however tight the load" {
  set_time_limit(2m)
  var rng = random.new(1), proposals = 0
  for _ in 0..100 {
    stock = ordinary_deck(edit rng)
    depth_m = 10 + rng.below(191)
    var site = Site {
      ..deep_water(Metres(depth_m), Kilograms(depth_m * (1 + rng.below(15)))),
      swing_radius_m: Metres(30 + rng.below(30)),
    }

    for _ in 0..2 {
      found = find_with_cut(site, stock, Set(), none, default_max_cut_steps / 5) else break
      site.buoy_allowed_load_kg = assembly.suspended_weight(found.assembly.pieces) - 0.01
      proposals += 1
    }
  }

  expect proposals > 50
}
