// A plain model of the deck, written from README.md and NOTES.md. It uses none of the service's
// code, so a slip there isn't repeated here. scenes/helpers/beside_model.tests compares the two.
import format
import json { Json }

pub type Hundredths = Decimal(2)
pub type Tenths = Decimal(1)

// ## What's sent

pub data Gear is Json {
  tag: Text,
  kind: Text,
  length_m: Hundredths,
  weight_kg: Hundredths,
  rated_strength_kn: Hundredths,
}

pub data Figures is Json {
  name: Text = "Shoal",
  low_tide_depth_m: Int = 30,
  high_tide_depth_m: Int = 33,
  swing_radius_m: Int = 40,
  design_load_kn: Int = 27,
  buoy_allowed_load_kg: Int = 400,
  min_anchor_weight_kg: Int = 1000,
  safety_factor: Int = 3,
  reach_margin_m: Int = 2,
}

// These are in order of time. A piece is first measured at eight, and it's now after nine.
pub type When = at_seven | at_eight | at_nine | now | next_year

pub type Call =
  | record(Gear)
  | measure(piece_id: Int, wear_percent: Int, when: When)
  | discard(piece_id: Int)
  | restore(piece_id: Int)
  | cut(piece_id: Int, length_m: Hundredths, tag: Text, rest_tag: Text)
  | revise(site_id: Int, figures: Figures)
  | reserve(voyage_id: Int, site_id: Int, piece_ids: List<Int>)
  | release(mooring_id: Int)
  | deploy(mooring_id: Int)

// ## What's shown

pub data ShownPiece is Json {
  id: Int,
  gear: format.Flat<Gear>,
  wear_percent: Tenths,
  place: Text,
  cut_from: Int?,
  strength_kn: Hundredths,
}

pub data ShownFault is Json { problem: Text, piece_id: Int? = none }

pub data ShownSheet is Json {
  pieces: List<ShownPiece>,
  weakest: ShownPiece,
  required_strength_kn: Hundredths,
  length_m: Hundredths,
  swing_m: Hundredths,
  suspended_weight_kg: Hundredths,
}

pub data ShownMooring is Json {
  id: Int,
  site_id: Int,
  status: Text,
  faults: List<ShownFault>,
  sheet: format.Flat<ShownSheet>,
}

// The pieces by place and then id, and the moorings of voyages 1 and 2.
pub data Listings { pieces: List<ShownPiece>, moorings: List<List<ShownMooring>> }

// ## The deck

data Reading { wear_percent: Int, when: When }
pub data Item { gear: Gear, place: Text, readings: List<Reading>, cut_from: Int? = none }
pub data Held { voyage_id: Int, site_id: Int, piece_ids: List<Int>, is_deployed: Bool }

pub data Deck {
  pieces: Map<Int, Item> = Map(),
  sites: Map<Int, Figures> = Map(),
  moorings: Map<Int, Held> = Map(),
}

// Returns the reply's status, and a conflict's code. `new_ids` are for anything that's added.
pub fn Deck.apply(edit self, call: Call, new_ids: [Int]) -> Text {
  match call {
    :record(gear) => {
      if marks(gear.tag) == [] { return "400" }
      if @aboard_with(gear.tag) is not none { return "409 tag_taken" }
      first = Reading { wear_percent: 0, when: :at_eight }
      @pieces[new_ids[0]] = Item { gear, place: "aboard", readings: [first] }
      "201"
    }
    :measure(id, wear_percent, when) => {
      if @pieces[id].place != "aboard" { return "409 not_aboard" }
      if when == :next_year { return "400" }
      @pieces[id].readings.push(Reading { wear_percent, when })
      "201"
    }
    :discard(id) => {
      if @pieces[id].place != "aboard" { return "409 not_aboard" }
      @pieces[id].place = "discarded"
      "204"
    }
    :restore(id) => {
      if @pieces[id].place != "discarded" { return "409 not_discarded" }
      if @aboard_with(@pieces[id].gear.tag) is not none { return "409 tag_taken" }
      if @last_with(@pieces[id].gear.tag) != id { return "409 tag_reused" }
      @pieces[id].place = "aboard"
      "204"
    }
    :cut(id, length_m, tag, rest_tag) => {
      if marks(tag) == [] or marks(rest_tag) == [] { return "400" }
      if @cut_refusal(id, length_m) is some(refusal) { return refusal }
      if is_same_tag(tag, rest_tag) { return "400" }
      if [tag, rest_tag].any(new => (@aboard_with(new) else id) != id) { return "409 tag_taken" }

      original = @pieces[id]
      first = Gear { ..original.gear.first_part(length_m), tag }
      rest = Gear {
        ..original.gear,
        tag: rest_tag,
        length_m: original.gear.length_m - first.length_m,
        weight_kg: original.gear.weight_kg - first.weight_kg,
      }

      @pieces[new_ids[0]] = Item { ..original, gear: first, cut_from: id }
      @pieces[new_ids[1]] = Item { ..original, gear: rest, cut_from: id }
      @pieces[id].place = "cut"
      "201"
    }
    :revise(id, figures) => {
      @sites[id] = figures
      "204"
    }
    :reserve(voyage_id, site_id, piece_ids) => {
      held = Held { voyage_id, site_id, piece_ids, is_deployed: false }
      if @faults(held).first() is some(fault) { return "409 {fault.problem}" }
      if piece_ids.any(id => @is_reserved(voyage_id, id)) { return "409 already_reserved" }
      @moorings[new_ids[0]] = held
      "201"
    }
    :release(id) => {
      held = @moorings.get(id) else return "404"
      if held.is_deployed { return "409 already_deployed" }
      @moorings.retain((other, _) => other != id)
      "204"
    }
    :deploy(id) => {
      held = @moorings.get(id) else return "404"
      if held.is_deployed { return "409 already_deployed" }
      if @faults(held).first() is some(fault) { return "409 {fault.problem}" }
      for piece_id in held.piece_ids { @pieces[piece_id].place = "deployed" }
      @moorings[id].is_deployed = true
      "204"
    }
  }
}

// Why the piece can't be cut at this length, whatever the tags.
pub fn Deck.cut_refusal(self, id: Int, length_m: Hundredths) -> Text? {
  gear = @pieces[id].gear
  if @pieces[id].place != "aboard" { return "409 not_aboard" }
  if gear.kind == "anchor" or gear.kind == "connector" { return "409 not_cuttable" }
  if @moorings.any((_, held) => held.piece_ids.has(id)) { return "409 already_reserved" }
  if length_m == 0 or length_m >= gear.length_m { return "400" }
  if gear.first_part(length_m).weight_kg == gear.weight_kg { "400" } else { none }
}

fn Gear.first_part(self, length_m: Hundredths) -> Gear {
  weight_kg = @weight_kg.mul_div_decimal(length_m, @length_m, :up) else panic("it has a length")
  Gear { ..self, length_m, weight_kg }
}

// The characters that tell one tag from another.
fn marks(tag: Str) -> List<Char> {
  tag.char_list().filter(c => not " \u{a0}\t\r\n".char_list().has(c)).map(c => c.lower_ascii())
}

pub fn is_same_tag(a: Str, b: Str) -> Bool { marks(a) == marks(b) }

// The lowest id of a piece aboard that has this tag.
pub fn Deck.aboard_with(self, tag: Str) -> Int? {
  @pieces.keys()
    .filter(id => @pieces[id].place == "aboard" and is_same_tag(@pieces[id].gear.tag, tag))
    .min()
}

// The highest id of a piece that has this tag, wherever it is.
pub fn Deck.last_with(self, tag: Str) -> Int? {
  @pieces.keys().filter(id => is_same_tag(@pieces[id].gear.tag, tag)).max()
}

fn Deck.is_reserved(self, voyage_id: Int, piece_id: Int) -> Bool {
  @moorings.any((_, held) => held.voyage_id == voyage_id and held.piece_ids.has(piece_id))
}

fn Item.wear_percent(self) -> Int {
  @readings.sorted_by(reading => Int(reading.when))[@readings.size - 1].wear_percent
}

fn Item.strength_millinewtons(self) -> Int {
  @gear.rated_strength_kn.units * (100 - @wear_percent()).pow(2)
}

fn Item.is_weak(self, site: Figures) -> Bool {
  @strength_millinewtons() < site.design_load_kn * site.safety_factor * 1_000_000
}

fn Figures.line_problems(self, length: Hundredths, weight: Hundredths) -> List<Text> {
  var problems = List<Text>()
  if length < Hundredths(@high_tide_depth_m + @reach_margin_m) { problems.push("too_short") }
  if @swing(length) > Hundredths(@swing_radius_m) { problems.push("swings_too_far") }
  if weight > Hundredths(@buoy_allowed_load_kg) { problems.push("too_heavy") }
  problems
}

fn Figures.swing(self, length: Hundredths) -> Hundredths {
  squared = max(length.units.pow(2) - (@low_tide_depth_m * 100).pow(2), 0)
  Hundredths.units(F64(squared).sqrt().ceil().to_int() else panic("it's a small number"))
}

pub fn Deck.faults(self, held: Held) -> List<ShownFault> {
  (site, ids) = (@sites[held.site_id], held.piece_ids)
  kinds = ids.map(id => @pieces[id].gear.kind).join(" ").replace("rope", "chain")
  if ids.size < 4 or kinds != "anchor connector" + " chain connector".repeat(ids.size / 2 - 1) {
    return [ShownFault { problem: "out_of_order" }]
  }

  if Set.of(ids).size < ids.size { return [ShownFault { problem: "repeated" }] }

  var faults = List<ShownFault>()
  for id in ids {
    if @pieces[id].place != "aboard" and not held.is_deployed {
      faults.push(ShownFault { problem: "not_aboard", piece_id: id })
    } else if @pieces[id].is_weak(site) {
      faults.push(ShownFault { problem: "too_weak", piece_id: id })
    }
  }

  if @pieces[ids[0]].gear.weight_kg < Hundredths(site.min_anchor_weight_kg) {
    faults.push(ShownFault { problem: "anchor_too_light" })
  }

  sheet = @sheet(held.site_id, ids)
  problems = site.line_problems(sheet.length_m, sheet.suspended_weight_kg)
  faults + problems.map(problem => ShownFault { problem })
}

fn Deck.piece(self, id: Int) -> ShownPiece {
  item = @pieces[id]
  ShownPiece {
    id,
    gear: format.Flat(item.gear),
    wear_percent: Tenths(item.wear_percent()),
    place: item.place,
    cut_from: item.cut_from,
    strength_kn: Hundredths.units(item.strength_millinewtons() / 10_000),
  }
}

pub fn Deck.sheet(self, site_id: Int, ids: [Int]) -> ShownSheet {
  site = @sites[site_id]
  length_m = ids[1..].sum(id => @pieces[id].gear.length_m)
  ShownSheet {
    pieces: ids.map(id => @piece(id)),
    weakest: @piece(ids.sorted_by(id => @pieces[id].strength_millinewtons())[0]),
    required_strength_kn: Hundredths(site.design_load_kn * site.safety_factor),
    length_m,
    swing_m: site.swing(length_m),
    suspended_weight_kg: ids[1..].sum(id => @pieces[id].gear.weight_kg),
  }
}

pub fn Deck.moorings_of(self, voyage_id: Int) -> List<ShownMooring> {
  @moorings.keys().sorted().filter(id => @moorings[id].voyage_id == voyage_id).map(id => {
    held = @moorings[id]
    faults = @faults(held)
    ShownMooring {
      id,
      site_id: held.site_id,
      status: if held.is_deployed { "deployed" } else if faults == [] { "ready" } else { "unfit" },
      faults,
      sheet: format.Flat(@sheet(held.site_id, held.piece_ids)),
    }
  })
}

pub fn Deck.listings(self) -> Listings {
  Listings {
    pieces: @pieces.keys().map(id => @piece(id)).sorted_by(piece => (piece.place[..], piece.id)),
    moorings: [@moorings_of(1), @moorings_of(2)],
  }
}

// ## Offers

pub data Totals { pieces: Int, length_m: Hundredths, weight_kg: Hundredths }

pub fn Deck.is_free(self, voyage_id: Int, piece_id: Int) -> Bool {
  @pieces[piece_id].place == "aboard" and not @is_reserved(voyage_id, piece_id)
}

// The totals of what should be offered, found by trying every subset of the free pieces.
pub fn Deck.offers(self, voyage_id: Int, site_id: Int) -> List<Totals> {
  site = @sites[site_id]
  usable = @pieces.filter_map((id, item) => {
    if @is_free(voyage_id, id) and not item.is_weak(site) { item.gear } else { none }
  })

  min_anchor = Hundredths(site.min_anchor_weight_kg)
  if not usable.any(gear => gear.kind == "anchor" and gear.weight_kg >= min_anchor) { return [] }

  var safe = List<Totals>()
  for joints in subsets(usable.filter(gear => gear.kind == "connector")) {
    for chains in subsets(usable.filter(gear => gear.kind == "chain")) {
      for ropes in subsets(usable.filter(gear => gear.kind == "rope")) {
        if chains.pieces == 0 or joints.pieces != chains.pieces + ropes.pieces + 1 { continue }
        length_m = [chains, ropes, joints].sum(totals => totals.length_m)
        weight_kg = [chains, ropes, joints].sum(totals => totals.weight_kg)
        if site.line_problems(length_m, weight_kg) != [] { continue }
        safe.push(Totals { pieces: 2 * joints.pieces, length_m, weight_kg })
      }
    }
  }

  safe.sort_by(totals => (totals.pieces, totals.length_m, totals.weight_kg))
  var offered = List<Totals>()
  for totals in safe {
    is_shorter = offered.all(earlier => totals.length_m < earlier.length_m)
    if is_shorter and totals.pieces <= safe[0].pieces + 4 { offered.push(totals) }
  }

  offered
}

fn subsets(pool: [Gear]) -> List<Totals> {
  var all: List<Totals> = [Totals { pieces: 0, length_m: 0, weight_kg: 0 }]
  for gear in pool {
    all += all.map(without => Totals {
      pieces: without.pieces + 1,
      length_m: without.length_m + gear.length_m,
      weight_kg: without.weight_kg + gear.weight_kg,
    })
  }

  all
}

// ## Proposed cuts

pub data ShownCut is Json { piece_id: Int, length_m: Hundredths }
pub data ShownProposal is Json { sheet: format.Flat<ShownSheet>, cut: ShownCut }

pub data CutTotals { line: Totals, piece_id: Int }

// What should be proposed, found by trying each piece with every subset of the others.
pub fn Deck.proposal(self, voyage_id: Int, site_id: Int) -> CutTotals? {
  site = @sites[site_id]
  ids = @pieces.keys()
    .sorted()
    .filter(id => @is_free(voyage_id, id) and not @pieces[id].is_weak(site))
  min_anchor = Hundredths(site.min_anchor_weight_kg)
  if not @gear_of(ids, "anchor").any(gear => gear.weight_kg >= min_anchor) { return none }

  to_beat = @offers(voyage_id, site_id).first()?.pieces else 99
  var safe = List<CutTotals>()
  for id in ids.filter(id => @cut_refusal(id, 1) is none) {
    (gear, others) = (@pieces[id].gear, ids.filter(other => other != id))
    for chains in subsets(@gear_of(others, "chain")) {
      if chains.pieces == 0 and gear.kind != "chain" { continue }
      for ropes in subsets(@gear_of(others, "rope")) {
        for joints in subsets(@gear_of(others, "connector")) {
          if joints.pieces != chains.pieces + ropes.pieces + 2 { continue }
          whole_m = [chains, ropes, joints].sum(totals => totals.length_m)
          part_m = max(Hundredths(site.high_tide_depth_m + site.reach_margin_m) - whole_m, 1)
          if @cut_refusal(id, part_m) is not none { continue }
          whole_kg = [chains, ropes, joints].sum(totals => totals.weight_kg)
          line = Totals {
            pieces: 2 * joints.pieces,
            length_m: whole_m + part_m,
            weight_kg: whole_kg + gear.first_part(part_m).weight_kg,
          }

          if line.pieces < to_beat and site.line_problems(line.length_m, line.weight_kg) == [] {
            safe.push(CutTotals { line, piece_id: id })
          }
        }
      }
    }
  }

  safe.min_by(each => {
    (
      each.line.pieces,
      each.line.length_m,
      @pieces[each.piece_id].gear.length_m,
      each.line.weight_kg,
    )
  })
}

fn Deck.gear_of(self, ids: [Int], kind: Str) -> List<Gear> {
  ids.map(id => @pieces[id].gear).filter(gear => gear.kind == kind)
}

// The deck as a proposal shows it, where the piece has the figures of its first part.
pub fn Deck.as_if_cut(self, cut: ShownCut) -> Deck {
  var deck = copy self
  deck.pieces[cut.piece_id].gear = @pieces[cut.piece_id].gear.first_part(cut.length_m)
  deck
}
