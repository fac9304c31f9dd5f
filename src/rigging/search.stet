// Finds short assemblies for a site. selection.stet and cut_selection.stet choose the pieces, and
// assembly.stet decides whether they're safe.
import ./assembly { SafeAssembly }
import ./cut
import ./cut_floor { shortest_part }
import ./cut_selection { Choice }
import ./knapsack { Bounds, Budget, OverBudget }
import ./piece { Kind, Piece }
import ./pool { Pool }
import ./rules
import ./selection
import ./site { Site }
import ./units { Metres }

// An alternative may have this many more lengths of chain or rope than the first assembly.
const max_extra_lines = 2

// This takes up to about ten seconds. 40 million were too few for 5,000 pieces in deep water.
const default_max_steps = 100_000_000

// The search for a cut comes after that one, in the same request.
const default_max_cut_steps = 50_000_000

pub data Found {
  // The first has the fewest pieces, and each of the others has more pieces and a shorter line.
  assemblies: List<SafeAssembly>,

  // It's false if the search gave up, so that it may have missed some.
  is_exhaustive: Bool,
}

pub fn find(site: Site, stock: [Piece], max_steps: Int = default_max_steps) -> Found {
  claim every found in result.assemblies { found.site == site }

  // No piece is made up or altered, so each has the wear that it has in the stock.
  claim every found in result.assemblies {
    every piece in found.pieces { stock.has(piece) }
  }

  claim every found in result.assemblies { rules.has_lightest_anchor(site, stock, found.pieces) }
  claim every found in result.assemblies { rules.has_chain_at_anchor(found.pieces) }
  claim every found in result.assemblies { rules.has_chain_below_rope(found.pieces) }

  usable = stock.filter(piece => assembly.piece_problem(site, piece) is none)
  var assemblies = List<SafeAssembly>()
  anchor = lightest_anchor(site, usable) else return Found { assemblies, is_exhaustive: true }
  lines = Pool(usable.filter(piece => piece.kind is :chain | :rope))
  connectors = Pool(of_kind(usable, :connector))

  var budget = Budget { steps_left: max_steps }
  var goal = bounds_for(site)
  var count = 1, max_count = min(lines.size(), connectors.size() - 1)
  while count <= max_count and goal.min_length <= goal.max_length {
    invariant every found in assemblies {
      every piece in found.pieces { stock.has(piece) }
    }

    chosen = selection.shortest(lines, connectors, count, goal, edit budget) catch OverBudget(_) {
      return Found { assemblies, is_exhaustive: false }
    }

    if chosen is some(ids) {
      rigged = rig(anchor, usable.filter(piece => ids.has(piece.id)))
      if rigged[2].kind != :chain { panic("a selection has no chain") }
      assemblies.push(assembly.approve(site, rigged) catch _ { panic("a selection is unsafe") })
      goal.max_length = assembly.length(rigged) - 0.01
      max_count = min(max_count, count + max_extra_lines)
    }

    count += 1
  }

  Found { assemblies, is_exhaustive: true }
}

// An assembly that has `part_length` of one piece, which is listed with that part's figures.
pub data Proposal { assembly: SafeAssembly, piece_id: Int, part_length: Metres }

// Finds the best assembly with one cut that has fewer pieces than `rival`. The pieces in `held_ids`
// can only be used whole. Fails with OverBudget if it gives up.
pub fn find_with_cut(
  site: Site,
  stock: [Piece],
  held_ids: Set<Int>,
  rival: read SafeAssembly?,
  max_steps: Int = default_max_cut_steps,
) -> Proposal? {
  claim if succeeds and result is some(found) {
    found.assembly.site == site
      and not held_ids.has(found.piece_id)
      and rules.has_one_cut(stock, found.assembly.pieces, found.piece_id, found.part_length)
      and rules.has_chain_at_anchor(found.assembly.pieces)
      and rules.has_lightest_anchor(site, stock, found.assembly.pieces)
      and rules.has_chain_below_rope(found.assembly.pieces)
  }

  usable = stock.filter(piece => assembly.piece_problem(site, piece) is none)
  anchor = try lightest_anchor(site, usable)
  cuttable = usable.filter(piece => piece.kind is :chain | :rope and not held_ids.has(piece.id))

  // An assembly of n lengths has 2n + 2 pieces.
  max_count = if rival is some(whole) { whole.pieces.size / 2 - 2 } else { usable.size }
  var budget = Budget { steps_left: max_steps }
  choice = try cut_selection.best(usable, cuttable, max_count, bounds_for(site), edit budget)

  if not cuttable.has(choice.piece) { panic("a piece can't be cut") }
  Proposal {
    assembly: approve_choice(site, stock, anchor, choice),
    piece_id: choice.piece.id,
    part_length: choice.part_length,
  }
}

// The selection isn't proved, so this checks what it chose.
fn approve_choice(site: Site, stock: [Piece], anchor: Piece, choice: Choice) -> SafeAssembly {
  proved require anchor.kind == :anchor and stock.has(anchor)
  proved require choice.piece.kind is :chain | :rope and stock.has(choice.piece)
  claim result.site == site
    and result.pieces[0] == anchor
    and rules.has_chain_at_anchor(result.pieces)
  claim rules.has_one_cut(stock, result.pieces, choice.piece.id, choice.part_length)
  claim rules.has_chain_below_rope(result.pieces)

  part = (cut.split(choice.piece, choice.part_length) else panic("a cut would be refused")).first
  rigged = rig(anchor, stock.filter(piece => choice.whole_ids.has(piece.id)) + [part])
  if part.length_m < shortest_part or not rigged.has(part) or rigged[2].kind != :chain {
    panic("a selection breaks a rule for proposals")
  }

  assembly.approve(site, rigged) catch _ { panic("a selection is unsafe") }
}

fn bounds_for(site: Site) -> Bounds {
  Bounds {
    min_length: site.min_length(),
    max_length: site.max_length(),
    max_weight: site.buoy_allowed_load_kg,
  }
}

// Heavier anchors are kept for the sites that need them.
fn lightest_anchor(site: Site, usable: [Piece]) -> Piece? {
  of_kind(usable, :anchor)
    .filter(anchor => anchor.weight_kg >= site.min_anchor_weight_kg)
    .min_by(anchor => anchor.weight_kg)
}

// Puts the pieces in order. Chain goes below rope, which would chafe on the bottom.
fn rig(anchor: Piece, others: [Piece]) -> List<Piece> {
  claim result.first() == anchor
  claim every piece in result { piece == anchor or others.has(piece) }
  claim if anchor.kind == :anchor { rules.has_chain_below_rope(result) }

  connectors = of_kind(others, :connector)
  var rigged = List<Piece>()
  joined = [anchor] + of_kind(others, :chain) + of_kind(others, :rope)
  for at, piece in joined {
    invariant rigged.size == 2 * at and at <= connectors.size
    invariant every i in 0..rigged.size {
      rigged[i] == if i % 2 == 0 { joined[i / 2] } else { connectors[i / 2] }
    }

    rigged.push(piece)
    rigged.push(connectors[at])
  }

  rigged
}

fn of_kind(pieces: [Piece], kind: Kind) -> List<Piece> {
  pieces.filter(piece => piece.kind == kind)
}
