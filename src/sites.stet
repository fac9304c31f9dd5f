// Engineers enter each site's depths, loads and safety margins.
import error
import format { Flat }
import json { Json }
import sql { Row }
import server/db { Page, Tx }
import server/http { Created }
import server/row
import server/verbs { Verbs }
import ./access { Crew, Engineer }
import ./api { Name, Paging, Saved }
import ./rigging/site { Site }

pub fn add_routes(edit router: http.Router<access.Token>) {
  router.change_then("POST /sites", add_site, created_site)
  router.read("GET /sites", list_sites)
  router.query("GET /sites/:id", show_site)
  router.change("PUT /sites/:id", replace_site)
}

data NewSite is Json { name: Name, figures: Flat<Site> }
data SiteRow is Json, Row { id: Int, name: Text, figures: Flat<Site> }

fn add_site(engineer: Engineer, edit tx: Tx, new: NewSite) -> Saved {
  figures = new.figures.value
  api.saved(row.required(tx.execute_one<Int>("""
    insert into {access.sites_to_edit(engineer)} (
      name, low_tide_depth_m, high_tide_depth_m, swing_radius_m, design_load_kn,
      buoy_allowed_load_kg, min_anchor_weight_kg, safety_factor, reach_margin_m)
    values (
      {new.name}, {figures.low_tide_depth_m}, {figures.high_tide_depth_m},
      {figures.swing_radius_m}, {figures.design_load_kn}, {figures.buoy_allowed_load_kg},
      {figures.min_anchor_weight_kg}, {figures.safety_factor}, {figures.reach_margin_m})
    returning id
    """)))
}

fn created_site(engineer: Engineer, edit tx: Tx, id: Int) -> Created<SiteRow>? {
  Created(show_site(engineer.crew, edit tx, id))
}

fn show_site(crew: Crew, edit tx: Tx, id: Int) -> SiteRow {
  tx.find<SiteRow>(access.sites(crew), id) else fail error.new(404, "there's no site {id}")
}

pub fn find(crew: Crew, edit tx: Tx, id: Int) -> Site {
  claim if succeeds {
    any show_site(_, _, found_id) returned found {
      found_id == id and found.figures.value == result
    }
  }

  show_site(crew, edit tx, id).figures.value
}

fn list_sites(crew: Crew, paging: Paging) -> Page<SiteRow> {
  db.page<SiteRow>(access.sites(crew), "id", paging.page())
}

fn replace_site(engineer: Engineer, edit tx: Tx, id: Int, new: NewSite) {
  before = show_site(engineer.crew, edit tx, id)
  tx.save(access.sites_to_edit(engineer), before, SiteRow {
    id,
    name: new.name,
    figures: new.figures,
  })
}
