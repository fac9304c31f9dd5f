// Makes the same calls of the service and of the model in model.tests, and compares the two.
import json
import /src/actions { Action }
import /src/model {
  Call, CutTotals, Deck, Gear, Held, Listings, ShownMooring, ShownPiece, ShownProposal, ShownSheet,
  Tenths, Totals, When,
}
import ./calls {
  add_voyage, cut, deploy, measure, record, release, reserve, restore, search, try_discard,
}
import ./replies { ids_at }
import ./samples { NewPiece }
import ./server { admin }

// ## Calls

// Sends the call, and returns its outcome in the model's words, with the ids of anything it added.
pub fn send(call: Call) -> (Text, List<Int>) {
  reply = match call {
    :record(gear) => record(NewPiece {
      tag: gear.tag,
      kind: gear.kind,
      length_m: gear.length_m,
      weight_kg: gear.weight_kg,
      rated_strength_kn: gear.rated_strength_kn,
      measured_at: time_of(:at_eight),
    })
    :measure(id, wear_percent, when) => measure(id, Tenths(wear_percent), time_of(when))
    :discard(id) => try_discard(id)
    :restore(id) => restore(id)
    :cut(id, length_m, tag, rest_tag) => cut(id, "{length_m}", tag, rest_tag)
    :revise(id, figures) => admin().put("/sites/{id}", json.encode(figures))
    :reserve(voyage_id, site_id, piece_ids) => reserve(piece_ids, voyage_id, site_id)
    :release(id) => release(id)
    :deploy(id) => deploy(id)
  }

  // A refused call has ids too, since the model may accept it while it tries another order.
  match reply.status() {
    201 if call is :cut(_, _, _, _) => ("201", ids_at(reply, "parts"))
    201 => ("201", [reply.int_at("id")])
    409 => ("409 {reply.text_at("code")}", [0, 0])
    else => ("{reply.status()}", [0, 0])
  }
}

table time_of(when: When) -> Str? {
  :at_seven  => "2027-03-01T07:00:00Z"
  :at_eight  => "2027-03-01T08:00:00Z"
  :at_nine   => "2027-03-01T09:00:00Z"
  :now       => none
  :next_year => "2028-03-01T09:00:00Z"
}

// Makes the call of both the service and the model, and returns the outcome that they agree on.
pub fn call_both(edit deck: Deck, call: Call) -> Text {
  (outcome, new_ids) = send(call)
  expect deck.apply(call, new_ids) == outcome
  outcome
}

pub fn record_both(edit deck: Deck, tag: Str) {
  _ = call_both(edit deck, :record(Gear { ..actions.gear[3], tag }))
}

// Returns the outcome, as in "deploy 409 too_weak".
pub fn act(edit deck: Deck, action: Action) -> Text {
  call = action.call_for(deck, (voyage_id, site_id) => checked_offers(deck, voyage_id, site_id))
  "{action.verb()} {call_both(edit deck, call)}"
}

// Adds voyages 1 and 2, sites 1 and 2, and the gear as pieces 1 to 12.
pub fn load_deck() -> Deck {
  var deck = Deck {}
  for id in 1..=2 {
    deck.sites[id] = actions.site_figures[id - 1]
    expect admin().post("/sites", json.encode(deck.sites[id])).int_at("id") == id
    expect add_voyage() == id
  }

  for gear in actions.gear { expect call_both(edit deck, :record(gear)) == "201" }
  deck
}

// ## What's shown

pub fn read_listings() -> Listings {
  pieces = ["aboard", "cut", "deployed", "discarded"].flat_map(place => {
    json.decode<List<ShownPiece>>(admin().get("/pieces?place={place}").json_at("items"))
  })

  moorings = [1, 2].map(voyage_id => {
    json.decode<List<ShownMooring>>(admin().get("/voyages/{voyage_id}/moorings").json_at("items"))
  })

  Listings { pieces, moorings }
}

// Returns each offer's pieces. The model leaves open which of two equal pieces is taken.
pub fn checked_offers(deck: Deck, voyage_id: Int, site_id: Int) -> List<List<Int>> {
  reply = search(voyage_id, site_id)
  sheets = json.decode<List<ShownSheet>>(reply.json_at("assemblies"))
  expect deck.offers(voyage_id, site_id) == sheets.map(totals_of)

  proposal = json.decode<ShownProposal?>(reply.json_at("with_cut"))
  expect deck.proposal(voyage_id, site_id) == proposal.map(shown => CutTotals {
    line: totals_of(shown.sheet.value),
    piece_id: shown.cut.piece_id,
  })

  if proposal is some(shown) {
    _ = checked_sheet(deck.as_if_cut(shown.cut), voyage_id, site_id, shown.sheet.value)
  }

  sheets.map(sheet => checked_sheet(deck, voyage_id, site_id, sheet))
}

fn totals_of(sheet: ShownSheet) -> Totals {
  Totals {
    pieces: sheet.pieces.size,
    length_m: sheet.length_m,
    weight_kg: sheet.suspended_weight_kg,
  }
}

fn checked_sheet(deck: Deck, voyage_id: Int, site_id: Int, sheet: ShownSheet) -> List<Int> {
  piece_ids = sheet.pieces.map(piece => piece.id)
  expect piece_ids.all(id => deck.is_free(voyage_id, id))
  expect sheet.pieces[2].gear.value.kind == "chain"
  expect deck.faults(Held { voyage_id, site_id, piece_ids, is_deployed: false }) == []
  expect sheet == deck.sheet(site_id, piece_ids)
  piece_ids
}
