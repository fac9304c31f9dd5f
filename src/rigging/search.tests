import random
import ./samples { chain_and_rope, new_piece, shoal }
import ./units { Kilograms, Metres, Percent }

fn Found.ids(self) -> List<List<Int>> {
  @assemblies.map(found => found.pieces.map(piece => piece.id))
}

test "chain goes below rope, on the lightest anchor that will do" {
  anchors = [new_piece(7, :anchor, 0, 2000), new_piece(8, :anchor, 0, 999)]
  expect find(shoal(), anchors + chain_and_rope().reversed()).ids() == [[1, 6, 3, 4, 5, 2]]
}

test "the fewest pieces come first, and more are offered only for a shorter line" {
  longer = find(shoal(), chain_and_rope() + [new_piece(7, :rope, 45, 20)])
  expect longer.ids() == [[1, 2, 7, 4], [1, 2, 3, 4, 5, 6]]
  as_long = find(shoal(), chain_and_rope() + [new_piece(7, :rope, 39.6, 20)])
  expect as_long.ids() == [[1, 2, 7, 4]]
}

test "nothing is offered if a piece that's needed is worn out" {
  var stock = chain_and_rope()
  stock[each(0..6)].wear_percent = 10.1
  found = find(shoal(), stock)
  expect found.assemblies.is_empty() and found.is_exhaustive
}

test "a search that gives up says so" {
  expect not find(shoal(), chain_and_rope(), max_steps: 3).is_exhaustive
}

// ## A model that tries every subset of the stock

data Totals { pieces: Int, length_cm: Int, weight: Kilograms }

fn model_totals(site: Site, subset: [Piece]) -> Totals? {
  [anchor] = subset.filter(piece => piece.kind == :anchor) else return none
  above = subset.filter(piece => piece.kind != :anchor)
  connectors = above.count(piece => piece.kind == :connector)
  length_cm = above.sum(piece => piece.length_m.units)
  weight = above.sum(piece => piece.weight_kg)
  is_strong = subset.all(piece => {
    piece.rated_strength_kn.units * (1000 - piece.wear_percent.units).pow(2)
      >= site.design_load_kn.units * site.safety_factor.units * 10_000
  })

  will_do = is_strong
    and connectors >= 2
    and above.size == 2 * connectors - 1
    and anchor.weight_kg >= site.min_anchor_weight_kg
    and length_cm - site.high_tide_depth_m.units >= site.reach_margin_m.units
    and length_cm.pow(2) - site.low_tide_depth_m.units.pow(2) <= site.swing_radius_m.units.pow(2)
    and weight <= site.buoy_allowed_load_kg
  if will_do { Totals { pieces: subset.size, length_cm, weight } } else { none }
}

fn model(site: Site, stock: [Piece]) -> List<Totals> {
  var safe = List<Totals>(), offered = List<Totals>()
  for bits in 0..(1 << stock.size) {
    subset = stock.filter(piece => ((bits >> piece.id) & 1) == 1)
    if model_totals(site, subset) is some(totals) { safe.push(totals) }
  }

  safe.sort_by(totals => (totals.pieces, totals.length_cm, totals.weight))
  for totals in safe {
    is_shorter = offered.all(earlier => totals.length_cm < earlier.length_cm)
    if is_shorter and totals.pieces <= safe[0].pieces + 4 { offered.push(totals) }
  }

  offered
}

// With a coarse grain, lengths often tie, and totals often fall right on a limit.
fn small_stock(edit rng: random.Rng) -> List<Piece> {
  grain_cm = [1, 100, 500][rng.below(3)]
  var stock: List<Piece> = [new_piece(0, :anchor, 1, 1000)]
  for id in 1..12 {
    kind = if id <= 5 { Kind.connector } else if id <= 8 { Kind.rope } else { Kind.chain }
    (max_cm, max_kg) = if kind == :connector {
      (150, 10)
    } else {
      ([1500, 2500, 5000][id % 3], 200)
    }

    length = Metres.units(rng.below(max_cm) / grain_cm * grain_cm)
    piece = new_piece(id, kind, length, Kilograms(rng.below(max_kg)))
    stock.push(Piece { ..piece, wear_percent: Percent(rng.below(12)) })
  }

  stock
}

test "the search finds what trying every subset finds" {
  var rng = random.new(1), answers_by_size = [0; 4]
  for _ in 0..2_000 {
    stock = small_stock(edit rng)
    site = Site {
      ..shoal(),
      swing_radius_m: Metres(15 + rng.below(30)),
      buoy_allowed_load_kg: Kilograms(100 + rng.below(600)),
    }

    found = find(site, stock)
    expect found.is_exhaustive
    expect found.assemblies.filter_map(each => model_totals(site, each.pieces))
      == model(site, stock)
    answers_by_size[found.assemblies.size] += 1
  }

  expect not answers_by_size.has(0)  // The stocks were varied enough to give every size of answer.
}

// ## Stocks that are too large for the model

// Adds ropes of one make, cut to between a fifth of `longest_m` and all of it.
fn add_ropes(
  edit stock: List<Piece>,
  edit rng: random.Rng,
  count: Int,
  longest_m: Int,
  grams_per_m: Int,
) {
  for _ in 0..count {
    cm = longest_m * 20 + rng.below(longest_m * 80)
    weight = Kilograms.units(cm * grams_per_m / 1000)
    stock.push(new_piece(stock.size, :rope, Metres.units(cm), weight))
  }
}

// An anchor, and then 100 connectors.
fn hardware(edit rng: random.Rng) -> List<Piece> {
  var stock: List<Piece> = [new_piece(0, :anchor, 0, 1000)]
  for id in 1..=100 {
    (length, weight) = (Metres.units(10 + rng.below(30)), Kilograms(2 + rng.below(7)))
    stock.push(new_piece(id, :connector, length, weight))
  }

  stock
}

fn deep_water(depth: Metres, allowed_load: Kilograms) -> Site {
  Site {
    ..shoal(),
    low_tide_depth_m: depth,
    high_tide_depth_m: depth,
    swing_radius_m: 3000,
    buoy_allowed_load_kg: allowed_load,
  }
}

test "a line is found though the long ropes alone are too heavy" {
  var rng = random.new(1), stock = hardware(edit rng)
  add_ropes(edit stock, edit rng, count: 70, longest_m: 100, grams_per_m: 300)
  add_ropes(edit stock, edit rng, count: 70, longest_m: 500, grams_per_m: 1500)
  found = find(deep_water(4100, 2050), stock)
  expect not found.assemblies.is_empty() and found.is_exhaustive
}

// Each site is made to suit the ropes that weigh least for their length, with little to spare.
test "a large stock that's known to make a mooring gets an offer with no more pieces" {
  var rng = random.new(1)
  for _ in 0..20 {
    var stock = hardware(edit rng)
    connectors = of_kind(stock, :connector)
    for grams_per_m in [300, 1500, 4000] {
      longest_m = [100, 220, 500][rng.below(3)]
      add_ropes(edit stock, edit rng, 20 + rng.below(50), longest_m, grams_per_m)
    }

    count = 10 + rng.below(50)
    ropes =
      of_kind(stock, :rope).sorted_by(rope => rope.weight_kg.units * 1000 / rope.length_m.units)
    known = rig(stock[0], connectors[..count + 1] + ropes[..count])
    site = deep_water(assembly.length(known) - 10, assembly.suspended_weight(known))
    expect assembly.faults(site, known) == []
    expect find(site, stock).assemblies.first() is some(first) and first.pieces.size <= known.size
  }
}
