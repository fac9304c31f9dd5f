// Offers the assemblies that can be made for a site, from what a voyage hasn't yet reserved.
import format { Flat }
import json { Json }
import server/db
import server/http
import server/verbs { Verbs }
import ./access { Crew }
import ./moorings
import ./rigging/knapsack { OverBudget }
import ./rigging/piece { Piece }
import ./rigging/rules
import ./rigging/search
import ./rigging/sheet { Sheet }
import ./rigging/site { Site }
import ./rigging/units { Metres }
import ./sites
import ./voyages

pub fn add_routes(edit router: http.Router<access.Token>) {
  // The search has its own limit on work, so it may run past a request's usual CPU time.
  router.with(http.Options { slow: :finish }, group => {
    group.read("GET /voyages/:voyage_id/sites/:site_id/assemblies", offer)
  })
}

data ProposedCut { piece_id: Int, length_m: Metres }
data WithCut { sheet: Flat<Sheet>, cut: ProposedCut }
data Offers { assemblies: List<Sheet>, with_cut: WithCut?, is_exhaustive: Bool }
Offers is Json { writes_null = true }

// Whether the sheet is that of a safe assembly for the site, rigged from free pieces as
// README.md says.
spec fn is_offer(site: Site, free: [Piece], sheet: Sheet) -> Bool {
  pieces = sheet.pieces.map(rated => rated.piece.value)
  rules.is_safe(site, pieces)
    and sheet.describes(site, pieces)
    and rules.has_lightest_anchor(site, free, pieces)
    and rules.has_chain_at_anchor(pieces)
    and rules.has_chain_below_rope(pieces)
    and every piece in pieces { free.has(piece) }
}

// The same for an offer with one cut, of a piece that no mooring holds.
spec fn is_proposal(site: Site, free: [Piece], held_ids: [Int], shown: WithCut) -> Bool {
  pieces = shown.sheet.value.pieces.map(rated => rated.piece.value)
  rules.is_safe(site, pieces)
    and shown.sheet.value.describes(site, pieces)
    and rules.has_lightest_anchor(site, free, pieces)
    and rules.has_chain_at_anchor(pieces)
    and rules.has_chain_below_rope(pieces)
    and rules.has_one_cut(free, pieces, shown.cut.piece_id, shown.cut.length_m)
    and not held_ids.has(shown.cut.piece_id)
}

fn find_offers(site: Site, free: [Piece], held_ids: [Int]) -> Offers {
  claim every sheet in result.assemblies { is_offer(site, free, sheet) }
  claim if result.with_cut is some(shown) { is_proposal(site, free, held_ids, shown) }

  found = search.find(site, free)
  assemblies = found.assemblies.map(safe => Sheet(safe.site, safe.pieces))
  proposal = search.find_with_cut(
    site,
    free,
    Set.of(held_ids),
    found.assemblies.first(),
  ) catch OverBudget(_) {
    return Offers { assemblies, with_cut: none, is_exhaustive: false }
  }

  with_cut = proposal.map(best => WithCut {
    sheet: Flat(Sheet(best.assembly.site, best.assembly.pieces)),
    cut: ProposedCut { piece_id: best.piece_id, length_m: best.part_length },
  })

  Offers { assemblies, with_cut, is_exhaustive: found.is_exhaustive }
}

fn offer(crew: Crew, request: http.Request, voyage_id: Int, site_id: Int) -> Offers {
  // The reply is made from this site, and from this voyage's free pieces.
  claim before find_offers(site, free, held_ids) {
    sites.find(_, _, site_id) returned site
      and moorings.free_pieces(_, _, voyage_id) returned free
      and moorings.held_ids returned held_ids
  }

  claim if succeeds { find_offers returned result }

  (site, free, held_ids) = db.snapshot(tx => {
    voyages.check_exists(crew, edit tx, voyage_id)
    (
      sites.find(crew, edit tx, site_id),
      moorings.free_pieces(crew, edit tx, voyage_id),
      moorings.held_ids(crew, edit tx),
    )
  })

  // A search can take seconds, so it holds neither a connection nor the core.
  request.compute(() => find_offers(site, free, held_ids))
}
