// Judges a list of pieces, from anchor to buoy, as a mooring for a site.
import json { Json }
import ./piece { Kind, Piece }
import ./rules
import ./site { Site }
import ./units { Kilograms, Metres }

pub table Problem  | words: Literal {
  out_of_order     | "list an anchor and then chain or rope, each followed by a connector"
  repeated         | "a piece is listed twice"
  not_aboard       | "is no longer aboard"
  too_weak         | "is too weak at its latest wear"
  anchor_too_light | "the anchor is too light for the site"
  too_short        | "the line doesn't reach at high tide, with its margin"
  swings_too_far   | "the line lets the buoy leave its circle"
  too_heavy        | "the line weighs more than the buoy may carry"
}

pub Problem is Json

// `piece_id` is none for a fault of the assembly as a whole.
pub data Fault is Json { problem: Problem, piece_id: Int? = none }

// An assembly that's safe for its site. Only these are offered, reserved or deployed.
pub type SafeAssembly { pub readonly site: Site, pub readonly pieces: List<Piece> }
  claim rules.is_safe(@site, @pieces)

// Fails with the first fault, if there's one.
pub fn approve(site: Site, pieces: [Piece]) -> SafeAssembly {
  claim succeeds == rules.is_safe(site, pieces)
  claim if succeeds { result.site == site and result.pieces == pieces }
  claim if fails Fault(fault) { rules.faults_on_deck(site, pieces).first() == fault }

  if faults_on_deck(site, pieces).first() is some(fault) { fail fault }
  SafeAssembly { site, pieces }
}

pub fn faults_on_deck(site: Site, pieces: [Piece]) -> List<Fault> {
  claim result == rules.faults_on_deck(site, pieces)
  claim result.is_empty() == rules.is_safe(site, pieces)

  if not is_in_order(pieces) { return [Fault { problem: :out_of_order }] }
  if has_repeats(pieces) { return [Fault { problem: :repeated }] }

  var found = piece_faults(site, pieces)
  if pieces[0].weight_kg < site.min_anchor_weight_kg {
    found.push(Fault { problem: :anchor_too_light })
  }

  if length(pieces) < site.min_length() { found.push(Fault { problem: :too_short }) }
  if length(pieces) > site.max_length() { found.push(Fault { problem: :swings_too_far }) }
  if suspended_weight(pieces) > site.buoy_allowed_load_kg {
    found.push(Fault { problem: :too_heavy })
  }

  found
}

// A deployed mooring's pieces are where they belong, so they're judged as if they were aboard.
pub fn faults_in_the_sea(site: Site, pieces: [Piece]) -> List<Fault> {
  claim result == rules.faults_in_the_sea(site, pieces)

  aboard = pieces.map(piece => Piece { ..piece, place: :aboard })
  prove rules.is_rigged(aboard) == rules.is_rigged(pieces)
  prove rules.has_no_repeats(aboard) == rules.has_no_repeats(pieces)
  prove rules.line_length(aboard) == rules.line_length(pieces)
  prove rules.line_weight(aboard) == rules.line_weight(pieces)
  prove rules.faults_of_the_whole(site, aboard) == rules.faults_of_the_whole(site, pieces)
  proof rules.only_weakness_is_left(site, pieces, aboard)
  faults_on_deck(site, aboard)
}

// Why this piece can't be in any mooring at the site, if it can't.
pub fn piece_problem(site: Site, piece: Piece) -> Problem? {
  claim (result is none) == (piece.place == :aboard and rules.is_strong_enough(site, piece))

  if piece.place != :aboard { return :not_aboard }
  if piece.strength_millinewtons() < site.required_millinewtons() { :too_weak } else { none }
}

fn piece_faults(site: Site, pieces: [Piece]) -> List<Fault> {
  pieces.filter_map(piece => Fault { problem: try piece_problem(site, piece), piece_id: piece.id })
}

fn is_in_order(pieces: [Piece]) -> Bool {
  claim result == rules.is_rigged(pieces)

  for at, piece in pieces {
    if not belongs_at(piece.kind, at) { return false }
  }

  pieces.size >= 4 and pieces.size % 2 == 0
}

fn belongs_at(kind: Kind, position: Int) -> Bool {
  match kind {
    :anchor => position == 0
    :connector => position % 2 == 1
    :chain | :rope => position > 0 and position % 2 == 0
  }
}

fn has_repeats(pieces: [Piece]) -> Bool {
  claim result == not rules.has_no_repeats(pieces)

  for at, piece in pieces {
    if pieces[..at].any(below => below.id == piece.id) { return true }
  }

  false
}

pub fn length(pieces: [Piece]) -> Metres {
  claim result.units == rules.line_length(pieces)

  pieces.sum(piece => if piece.kind == :anchor { Metres(0) } else { piece.length_m })
}

// A hard pull lifts the whole line off the bottom, so only the anchor is left out.
pub fn suspended_weight(pieces: [Piece]) -> Kilograms {
  claim result.units == rules.line_weight(pieces)

  pieces.sum(piece => if piece.kind == :anchor { Kilograms(0) } else { piece.weight_kg })
}
