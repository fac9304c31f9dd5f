// What makes a mooring safe, in exact arithmetic. Only claims use this, and it shares no function
// with the code that it judges. Pieces are listed from anchor to buoy.
import ./assembly { Fault, Problem }
import ./piece { Piece }
import ./site { Site, square }
import ./units { Kilonewtons, Metres }

pub spec fn is_safe(site: Site, pieces: [Piece]) -> Bool {
  is_rigged(pieces)
    and has_no_repeats(pieces)
    and (every piece in pieces { piece.place == :aboard and is_strong_enough(site, piece) })
    and has_heavy_anchor(site, pieces)
    and reaches(site, pieces)
    and keeps_to_circle(site, pieces)
    and can_be_carried(site, pieces)
}

// An anchor and then chain or rope, with a connector at each joint, including the one at the buoy.
pub spec fn is_rigged(pieces: [Piece]) -> Bool {
  pieces.size >= 4
    and pieces.size % 2 == 0
    and pieces[0].kind == :anchor
    and every at in 1..pieces.size {
      if at % 2 == 1 { pieces[at].kind == :connector } else { pieces[at].kind is :chain | :rope }
    }
}

pub spec fn has_no_repeats(pieces: [Piece]) -> Bool {
  every at in 0..pieces.size {
    every below in 0..at { pieces[below].id != pieces[at].id }
  }
}

pub spec fn is_strong_enough(site: Site, piece: Piece) -> Bool {
  piece.bears(site.design_load_kn.units * site.safety_factor.units * 100)
}

spec fn has_heavy_anchor(site: Site, pieces: [Piece]) -> Bool {
  pieces.size > 0 and pieces[0].weight_kg >= site.min_anchor_weight_kg
}

spec fn reaches(site: Site, pieces: [Piece]) -> Bool {
  line_length(pieces) >= site.high_tide_depth_m.units + site.reach_margin_m.units
}

pub spec fn keeps_to_circle(site: Site, pieces: [Piece]) -> Bool {
  square(line_length(pieces))
    <= square(site.swing_radius_m.units) + square(site.low_tide_depth_m.units)
}

spec fn can_be_carried(site: Site, pieces: [Piece]) -> Bool {
  line_weight(pieces) <= site.buoy_allowed_load_kg.units
}

// The line is everything above the anchor.
pub spec fn line_length(pieces: [Piece]) -> Int {
  pieces.sum(piece => if piece.kind == :anchor { 0 } else { piece.length_m.units })
}

pub spec fn line_weight(pieces: [Piece]) -> Int {
  pieces.sum(piece => if piece.kind == :anchor { 0 } else { piece.weight_kg.units })
}

// ## The faults that are shown

// Every fault of pieces that should be aboard, in the order that they're shown.
pub spec fn faults_on_deck(site: Site, pieces: [Piece]) -> [Fault] {
  if not is_rigged(pieces) { return [Fault { problem: :out_of_order }] }
  if not has_no_repeats(pieces) { return [Fault { problem: :repeated }] }
  piece_faults_on_deck(site, pieces) + faults_of_the_whole(site, pieces)
}

// The same for a deployed mooring, whose pieces have rightly left the deck.
pub spec fn faults_in_the_sea(site: Site, pieces: [Piece]) -> [Fault] {
  if not is_rigged(pieces) { return [Fault { problem: :out_of_order }] }
  if not has_no_repeats(pieces) { return [Fault { problem: :repeated }] }
  weak_pieces(site, pieces) + faults_of_the_whole(site, pieces)
}

// A piece that has left the deck is named once, even if it's also too weak.
pub spec fn piece_faults_on_deck(site: Site, pieces: [Piece]) -> [Fault] {
  pieces
    .filter(piece => piece.place != :aboard or not is_strong_enough(site, piece))
    .map(piece => Fault {
      problem: if piece.place == :aboard { :too_weak } else { :not_aboard },
      piece_id: piece.id,
    })
}

pub spec fn weak_pieces(site: Site, pieces: [Piece]) -> [Fault] {
  pieces
    .filter(piece => not is_strong_enough(site, piece))
    .map(piece => Fault { problem: :too_weak, piece_id: piece.id })
}

// Judging pieces as if they were aboard leaves just their weakness to be named.
pub proof fn only_weakness_is_left(site: Site, pieces: [Piece], aboard: [Piece]) {
  require aboard == pieces.map(piece => Piece { ..piece, place: :aboard })
  claim piece_faults_on_deck(site, aboard) == weak_pieces(site, pieces)

  if pieces.size > 0 {
    only_weakness_is_left(site, pieces[..pieces.size - 1], aboard[..pieces.size - 1])
  }
}

pub spec fn faults_of_the_whole(site: Site, pieces: [Piece]) -> [Fault] {
  unless(has_heavy_anchor(site, pieces), :anchor_too_light)
    + unless(reaches(site, pieces), :too_short)
    + unless(keeps_to_circle(site, pieces), :swings_too_far)
    + unless(can_be_carried(site, pieces), :too_heavy)
}

spec fn unless(holds: Bool, problem: Problem) -> [Fault] {
  if holds { [] } else { [Fault { problem }] }
}

// ## The figures that are shown

// Whether `shown` is the most that the piece bears, in hundredths of a kilonewton.
pub spec fn is_strength_rounded_down(piece: Piece, shown: Kilonewtons) -> Bool {
  piece.bears(shown.units * 10_000) and not piece.bears((shown.units + 1) * 10_000)
}

// Whether no piece is weaker than `named`, and all those nearer the anchor are stronger.
pub spec fn is_first_weakest(pieces: [Piece], named: Piece) -> Bool {
  any at in 0..pieces.size {
    pieces[at] == named
      and (every piece in pieces { strength_left(piece) >= strength_left(named) })
      and every below in 0..at { strength_left(pieces[below]) > strength_left(named) }
  }
}

spec fn strength_left(piece: Piece) -> Int {
  piece.rated_strength_kn.units * square(1000 - piece.wear_percent.units)
}

// Whether `shown` is the least hundredth of a kilonewton that covers the load with its margin.
pub spec fn is_required_strength_rounded_up(site: Site, shown: Kilonewtons) -> Bool {
  (shown.units - 1) * 100
    < site.design_load_kn.units * site.safety_factor.units
    <= shown.units * 100
}

// Whether `shown` is the radius of the smallest circle, in whole centimetres, that the buoy can't
// leave on this line.
pub spec fn is_swing_rounded_up(site: Site, line_cm: Int, shown: Metres) -> Bool {
  shown >= 0
    and stays_within(site, line_cm, shown.units)
    and (shown == 0 or not stays_within(site, line_cm, shown.units - 1))
}

spec fn stays_within(site: Site, line_cm: Int, radius_cm: Int) -> Bool {
  square(line_cm) <= square(radius_cm) + square(site.low_tide_depth_m.units)
}

// ## What the search prefers

// Whether the stock has no lighter anchor that would do.
pub spec fn has_lightest_anchor(site: Site, stock: [Piece], pieces: [Piece]) -> Bool {
  pieces.size > 0 and every other in stock {
    if other.kind == :anchor
        and other.place == :aboard
        and is_strong_enough(site, other)
        and other.weight_kg >= site.min_anchor_weight_kg {
      other.weight_kg >= pieces[0].weight_kg
    }
  }
}

// Rope there would chafe through on the bottom.
pub spec fn has_chain_at_anchor(pieces: [Piece]) -> Bool {
  pieces.size > 2 and pieces[2].kind == :chain
}

pub spec fn has_chain_below_rope(pieces: [Piece]) -> Bool {
  every at in 0..pieces.size {
    every below in 0..at {
      not (pieces[below].kind == :rope and pieces[at].kind == :chain)
    }
  }
}

// ## Cuts

// Whether a cut at `length` leaves both parts some length, and at least 0.01 kg.
pub spec fn leaves_two_parts(piece: Piece, length: Metres) -> Bool {
  0 < length < piece.length_m
    and piece.weight_kg.units * (piece.length_m.units - length.units) >= piece.length_m.units
}

// Whether `part` is `length` of the piece, with its share of the weight rounded up.
pub spec fn is_first_part(piece: Piece, length: Metres, part: Piece) -> Bool {
  is_same_gear(piece, part)
    and part.length_m == length
    and (part.weight_kg.units - 1) * piece.length_m.units
      < piece.weight_kg.units * length.units
      <= part.weight_kg.units * piece.length_m.units
}

// Whether the parts are, between them, exactly the piece.
pub spec fn adds_up(piece: Piece, first: Piece, rest: Piece) -> Bool {
  first.length_m + rest.length_m == piece.length_m
    and first.weight_kg + rest.weight_kg == piece.weight_kg
    and every part in [first, rest] {
      part.length_m > 0 and part.weight_kg > 0 and is_same_gear(piece, part)
    }
}

// Whether the pieces are from the stock as it is, but for one that's `length` of piece `id`. That
// has to be a cut that would be accepted, of at least a metre.
pub spec fn has_one_cut(stock: [Piece], pieces: [Piece], id: Int, length: Metres) -> Bool {
  length >= 1 and any original in stock {
    original.id == id
      and original.kind is :chain | :rope
      and leaves_two_parts(original, length)
      and (any piece in pieces { piece.id == id })
      and every piece in pieces {
        if piece.id == id { is_first_part(original, length, piece) } else { stock.has(piece) }
      }
  }
}

// Whether they differ only in length and weight, and so have one kind, rating and wear.
spec fn is_same_gear(piece: Piece, part: Piece) -> Bool {
  Piece { ..part, length_m: piece.length_m, weight_kg: piece.weight_kg } == piece
}

// ## The harms that these rules prevent

pub proof fn nothing_parts(site: Site, pieces: [Piece], pull_millinewtons: Int) {
  require is_safe(site, pieces), pull_millinewtons <= site.design_load_kn.units * 10_000

  claim every piece in pieces { piece.bears(pull_millinewtons) }
}

// At any tide the buoy can float, and no spot that the line lets it reach is outside the circle.
pub proof fn buoy_stays_on_station(site: Site, pieces: [Piece], depth_cm: Int, drift_cm: Int) {
  require is_safe(site, pieces)
  require site.low_tide_depth_m.units <= depth_cm <= site.high_tide_depth_m.units

  claim line_length(pieces) >= depth_cm
  claim if square(drift_cm) + square(depth_cm) <= square(line_length(pieces)) {
    drift_cm <= site.swing_radius_m.units
  }
}

// However many pieces lie on the bottom, the buoy can carry the rest.
pub proof fn buoy_is_not_overloaded(site: Site, pieces: [Piece], on_bottom: Int) {
  require is_safe(site, pieces), 1 <= on_bottom <= pieces.size

  claim pieces[on_bottom..].sum(piece => piece.weight_kg.units) <= site.buoy_allowed_load_kg.units
}

// Whether rigged pieces have this fault at the site's figures, wherever those pieces are.
spec fn has_fault_at(site: Site, pieces: [Piece], fault: Fault) -> Bool {
  match fault.problem {
    :too_weak => any piece in pieces {
      fault.piece_id == piece.id and not is_strong_enough(site, piece)
    }
    :anchor_too_light => fault.piece_id is none and not has_heavy_anchor(site, pieces)
    :too_short => fault.piece_id is none and not reaches(site, pieces)
    :swings_too_far => fault.piece_id is none and not keeps_to_circle(site, pieces)
    :too_heavy => fault.piece_id is none and not can_be_carried(site, pieces)
    :out_of_order | :repeated | :not_aboard => false
  }
}

// A mooring shows every rule that it breaks, and no other, whether it's in the sea or all aboard.
pub proof fn no_fault_is_hidden(site: Site, pieces: [Piece], fault: Fault) {
  require is_rigged(pieces), has_no_repeats(pieces)

  claim faults_in_the_sea(site, pieces).has(fault) == has_fault_at(site, pieces, fault)
  claim if (every piece in pieces { piece.place == :aboard }) {
    faults_on_deck(site, pieces).has(fault) == has_fault_at(site, pieces, fault)
  }
}

// A part that was proposed under its original's id is just as safe once it's a piece of its own.
pub proof fn saving_a_part_keeps_it_safe(
  site: Site,
  proposed: [Piece],
  saved: [Piece],
  original_id: Int,
  part_id: Int,
  tag: Text,
) {
  require is_safe(site, proposed), every piece in proposed { piece.id != part_id }
  require saved == proposed.map(piece => {
    if piece.id == original_id {
      Piece { ..piece, id: part_id, tag, cut_from: original_id }
    } else {
      piece
    }
  })

  claim is_safe(site, saved)
  claim line_length(saved) == line_length(proposed) and line_weight(saved) == line_weight(proposed)
}
