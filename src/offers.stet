// Offers the assemblies that can be made for a site, from what a voyage hasn't yet reserved.
import json { Json }
import server/db
import server/http
import server/verbs { Verbs }
import ./access { Crew }
import ./moorings
import ./rigging/search
import ./rigging/sheet { Sheet }
import ./sites
import ./voyages

pub fn add_routes(edit router: http.Router<Text>) {
  // The search has its own limit on work, so it may run past a request's usual CPU time.
  router.with(http.Options { slow: :finish }, group => {
    group.read("GET /voyages/:voyage_id/sites/:site_id/assemblies", offer)
  })
}

data Offers is Json { assemblies: List<Sheet>, is_exhaustive: Bool }

fn offer(crew: Crew, request: http.Request, voyage_id: Int, site_id: Int) -> Offers {
  (site, free) = db.snapshot(tx => {
    voyages.check_exists(crew, edit tx, voyage_id)
    (sites.find(crew, edit tx, site_id), moorings.free_pieces(crew, edit tx, voyage_id))
  })

  // A search can take seconds, so it holds neither a connection nor the core.
  found = request.compute(() => search.find(site, free))
  Offers {
    assemblies: found.assemblies.map(safe => Sheet(safe.site, safe.pieces)),
    is_exhaustive: found.is_exhaustive,
  }
}
