// What the crew may do in a drawn run. There are few pieces and sites, so that calls often clash.
import random
import ./model { Call, Deck, Figures, Gear, Hundredths, When }

fn new_gear(tag: Str, kind: Str, length_cm: Int, weight_kg: Int, rating_kn: Int) -> Gear {
  Gear {
    tag,
    kind,
    length_m: Hundredths.units(length_cm),
    weight_kg: Hundredths(weight_kg),
    rated_strength_kn: Hundredths(rating_kn),
  }
}

pub const gear: List<Gear> = [
  new_gear("A1", "anchor", 100, 1000, 120),
  new_gear("A2", "anchor", 100, 1500, 100),
  new_gear("A3", "anchor", 0, 2000, 150),
  new_gear("S1", "connector", 20, 2, 100),
  new_gear("S2", "connector", 20, 3, 150),
  new_gear("S3", "connector", 30, 2, 120),
  new_gear("S4", "connector", 15, 4, 100),
  new_gear("S5", "connector", 25, 5, 120),
  new_gear("C1", "chain", 3600, 350, 150),
  new_gear("R1", "rope", 4200, 20, 100),
  new_gear("C2", "chain", 2000, 200, 120),
  new_gear("R2", "rope", 1500, 10, 120),
]

// The first needs 81 kN, and a line of 35 m to 50 m. Each of the others makes some assemblies
// unfit.
pub const site_figures: List<Figures> = [
  Figures {},
  Figures { reach_margin_m: 3, min_anchor_weight_kg: 1500 },
  Figures { high_tide_depth_m: 36 },
  Figures { design_load_kn: 30, safety_factor: 4 },
  Figures { low_tide_depth_m: 25, swing_radius_m: 30 },
  Figures { buoy_allowed_load_kg: 300 },
]

// Each of these counts round the things that there are to choose from.
type Turn = Int where 0 <= it < 60
type OneOrTwo = Int where 1 <= it <= 2

// A 100 kN piece has exactly the strength that the first site needs at 10% of wear.
const wears = [0, 10, 11, 5, 30]

const cut_lengths: List<Hundredths> = [0.01, 1.37, 14.99, 19.5, 35.03, 36]

// How a rig is spoiled, if it is.
type Slip = no_slip | repeated_connector | upside_down

pub type Action =
  | reserve(voyage_id: OneOrTwo, site_id: OneOrTwo, rig: Rig)
  | take_offer(voyage_id: OneOrTwo, site_id: OneOrTwo, offer: Turn)
  | deploy(mooring: Turn)
  | release(mooring: Turn)
  | measure(piece: Turn, wear: Turn, when: When)
  | revise(site_id: OneOrTwo, figures: Turn)
  | discard(piece: Turn)
  | cut(piece: Turn, length: Turn, tags: Turn)
  | discard_part(part: Turn)
  | restore(piece: Turn)
  | record(piece: Turn, spelling: Turn)

data Rig { anchor: Turn, connector: Turn, line: Turn, slip: Slip }

pub type Actions = List<Action> where it.size <= 24

fn pick<T: Copy>(choices: [T], turn: Int) -> T { choices[turn % choices.size] }

// The piece aboard with this tag, or else the last that was recorded with it.
fn id_of(deck: Deck, tag: Str) -> Int {
  if deck.aboard_with(tag) is some(id) { return id }
  deck.pieces.keys().last_where(id => model.is_same_tag(deck.pieces[id].gear.tag, tag))
    else panic("it was loaded")
}

// The same gear, as another hand might type its tag.
fn respelled(piece: Gear, turn: Turn) -> Gear {
  (tag, small) = (piece.tag, piece.tag.lower_ascii())
  spellings: List<Text> = [tag, small, "{tag} ", "{tag[..1]}\u{a0}{tag[1..]}", "\t{small}\r\n"]
  Gear { ..piece, tag: pick(spellings, turn) }
}

// It's usually an undeployed mooring. Otherwise it's the last one deployed, or there's no such id.
fn mooring_id(deck: Deck, turn: Turn) -> Int {
  ids = deck.moorings.keys()
  last_deployed = ids.last_where(id => deck.moorings[id].is_deployed) else 9999
  pick(ids.filter(id => not deck.moorings[id].is_deployed) + [last_deployed], turn)
}

fn Rig.tags(self) -> List<Text> {
  lines: List<List<Text>> = [["C1"], ["R1"], ["C2", "R2"], ["R2", "C2"], ["C1", "R2"], ["C2"]]
  var tags: List<Text> = ["A{@anchor % 3 + 1}", "S{@connector % 5 + 1}"]
  for at, line in pick(lines, @line) { tags += [line, "S{(@connector + at + 1) % 5 + 1}"] }
  match @slip {
    :no_slip => {}
    :repeated_connector => tags[3] = tags[1]
    :upside_down => tags.reverse()
  }

  tags
}

// `offers` gives the assemblies that are offered on a voyage for a site.
pub fn Action.call_for(self, deck: Deck, offers: fn(Int, Int) -> List<List<Int>>) -> Call {
  match self {
    :reserve(voyage_id, site_id, rig) =>
      :reserve(voyage_id, site_id, rig.tags().map(tag => id_of(deck, tag)))
    :take_offer(voyage_id, site_id, turn) => {
      offered = offers(voyage_id, site_id)
      :reserve(voyage_id, site_id, if offered.is_empty() { [] } else { pick(offered, turn) })
    }
    :deploy(turn) => :deploy(mooring_id(deck, turn))
    :release(turn) => :release(mooring_id(deck, turn))
    :measure(piece, wear, when) =>
      :measure(id_of(deck, pick(gear, piece).tag), pick(wears, wear), when)
    :revise(site_id, turn) => :revise(site_id, pick(site_figures, turn))
    :discard(turn) => :discard(id_of(deck, pick(gear, turn).tag))
    :discard_part(turn) => {
      parts = deck.pieces.keys().filter(id => deck.pieces[id].cut_from is not none)
      aboard = parts.filter(id => deck.pieces[id].place == "aboard")
      :discard(pick(if aboard.is_empty() { [1] + parts } else { aboard }, turn))
    }
    :restore(turn) => {
      ids = deck.pieces.keys()
      place = pick(["discarded", "discarded", "aboard", "deployed", "cut"], turn)
      there = ids.filter(id => deck.pieces[id].place == place)
      :restore(pick(if there.is_empty() { ids[..] } else { there.last_items(3) }, turn))
    }
    :cut(turn, length, tags) => {
      // One part has the original's tag and the other has X, so the deck stays small.
      tag = pick(["C1", "R1", "C2", "R2", "S1"], turn)
      (first, rest) = pick([(tag, "X"), (tag, "x "), ("X", tag), (tag, tag)], tags)
      :cut(id_of(deck, tag), pick(cut_lengths, length), first, rest)
    }
    :record(turn, spelling) => {
      missing = gear.filter(each => deck.pieces[id_of(deck, each.tag)].place != "aboard")
      :record(respelled(pick(missing + [pick(gear, turn)], turn), spelling))
    }
  }
}

pub fn Action.verb(self) -> Text { "{self}".cut('(').0 }

// Draws an action, in proportions that keep the deck stocked and the moorings changing.
pub fn draw(edit rng: random.Rng) -> Action {
  (a, b, c) = (rng.below(60), rng.below(60), rng.below(60))
  slip = if rng.below(10) == 0 { pick(Slip.all, rng.below(3)) } else { Slip.no_slip }
  rig = Rig { anchor: a, connector: b, line: c, slip }
  match rng.below(54) {
    0..=9 => :reserve(1 + rng.below(2), 1 + rng.below(2), rig)
    10..=13 => :take_offer(1 + rng.below(2), 1 + rng.below(2), a)
    14..=16 => :deploy(a)
    17..=19 => :release(a)
    20..=25 => :measure(a, if rng.below(2) == 0 { 0 } else { b }, pick(When.all, c))
    26..=30 => :revise(1 + rng.below(2), if b < 30 { 0 } else { a })
    31 => :discard(a)
    32..=36 => :cut(a, b, c)
    37..=38 => :discard_part(a)
    39..=44 => :restore(a)
    else => :record(a, b)
  }
}
