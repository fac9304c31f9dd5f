// Offers the assemblies that can be made for a site, from what a voyage hasn't yet reserved.
import json { Json }
import server/db
import server/http
import server/verbs { Verbs }
import ./access { Crew }
import ./moorings
import ./rigging/piece { Piece }
import ./rigging/rules
import ./rigging/search
import ./rigging/sheet { Sheet }
import ./rigging/site { Site }
import ./sites
import ./voyages

pub fn add_routes(edit router: http.Router<access.Token>) {
  // The search has its own limit on work, so it may run past a request's usual CPU time.
  router.with(http.Options { slow: :finish }, group => {
    group.read("GET /voyages/:voyage_id/sites/:site_id/assemblies", offer)
  })
}

data Offers is Json { assemblies: List<Sheet>, is_exhaustive: Bool }

// Whether the sheet is that of a safe assembly for the site, rigged from free pieces as
// NOTES.md says.
spec fn is_offer(site: Site, free: [Piece], sheet: Sheet) -> Bool {
  pieces = sheet.pieces.map(rated => rated.piece.value)
  rules.is_safe(site, pieces)
    and sheet.describes(site, pieces)
    and rules.has_lightest_anchor(site, free, pieces)
    and rules.has_chain_below_rope(pieces)
    and every piece in pieces { free.has(piece) }
}

fn find_offers(site: Site, free: [Piece]) -> Offers {
  claim every sheet in result.assemblies { is_offer(site, free, sheet) }

  found = search.find(site, free)
  Offers {
    assemblies: found.assemblies.map(safe => Sheet(safe.site, safe.pieces)),
    is_exhaustive: found.is_exhaustive,
  }
}

fn offer(crew: Crew, request: http.Request, voyage_id: Int, site_id: Int) -> Offers {
  // The reply is made from this site, and from this voyage's free pieces.
  claim before find_offers(site, free) {
    sites.find(_, _, site_id) returned site and moorings.free_pieces(_, _, voyage_id) returned free
  }

  claim if succeeds { find_offers returned result }

  (site, free) = db.snapshot(tx => {
    voyages.check_exists(crew, edit tx, voyage_id)
    (sites.find(crew, edit tx, site_id), moorings.free_pieces(crew, edit tx, voyage_id))
  })

  // A search can take seconds, so it holds neither a connection nor the core.
  request.compute(() => find_offers(site, free))
}
