// A mooring is an assembly that the crew has reserved for a site, on one voyage.
import error
import format { Flat }
import json { Json }
import sql { Row }
import server/db { Page, Tx }
import server/http { Created }
import server/row
import server/verbs { Verbs }
import ./access { Crew }
import ./api { Paging, Saved }
import ./rigging/assembly { Fault, Problem, SafeAssembly }
import ./rigging/piece { Piece, Place }
import ./rigging/rules
import ./rigging/sheet { Sheet }
import ./rigging/site { Site }
import ./sites
import ./stock
import ./voyages

pub fn add_routes(edit router: http.Router<access.Token>) {
  router.change_then("POST /voyages/:voyage_id/moorings", reserve, created_mooring)
  router.query("GET /voyages/:voyage_id/moorings", list_moorings)
  router.query("GET /moorings/:id", show_mooring)
  router.change("DELETE /moorings/:id", release)
  router.change("POST /moorings/:id/deploy", deploy)
}

data Mooring is Json, Row { id: Int, voyage_id: Int, site_id: Int, deployed_at: Moment? }

// A piece's place in a mooring. The anchor's position is 0.
data Reservation is Row { mooring_id: Int, position: Int, voyage_id: Int, piece_id: Int }

fn try_find(crew: Crew, edit tx: Tx, id: Int) -> Mooring? {
  tx.find<Mooring>(access.moorings(crew), id)
}

fn find(crew: Crew, edit tx: Tx, id: Int) -> Mooring { error.found(try_find(crew, edit tx, id)) }

fn find_undeployed(crew: Crew, edit tx: Tx, id: Int) -> Mooring {
  claim if succeeds {
    find(_, _, id) returned result and result.deployed_at is none
  }

  mooring = find(crew, edit tx, id)
  if mooring.deployed_at is not none {
    fail error.conflict("mooring {id} is already deployed", code: "already_deployed")
  }

  mooring
}

fn pieces_of(crew: Crew, edit tx: Tx, mooring: Mooring) -> List<Piece> {
  tx.all<Piece>("""
    select measured.* from {access.reservations(crew)}
    join {stock.pieces(crew)} measured on measured.id = reservation.piece_id
    where reservation.mooring_id = {mooring.id} order by reservation.position
    """)
}

// Whether these are the site and the pieces that were read for the mooring.
spec fn were_loaded(mooring: Mooring, site: Site, pieces: [Piece]) -> Bool {
  sites.find(_, _, mooring.site_id) returned site and pieces_of(_, _, mooring) returned pieces
}

// The pieces aboard that no mooring of this voyage has reserved.
pub fn free_pieces(crew: Crew, edit tx: Tx, voyage_id: Int) -> List<Piece> {
  tx.all<Piece>("""
    select * from {stock.pieces(crew)} measured
    where place = {Place.aboard} and not exists (
      select 1 from {access.reservations(crew)}
      where reservation.voyage_id = {voyage_id} and reservation.piece_id = measured.id)
    order by id
    """)
}

// The ids of the pieces aboard that a mooring holds, on any voyage.
pub fn held_ids(crew: Crew, edit tx: Tx) -> List<Int> {
  tx.all<Int>("""
    select id from {access.pieces(crew)}
    where place = {Place.aboard} and exists (
      select 1 from {access.reservations(crew)} where reservation.piece_id = piece.id)
    """)
}

// The lowest id of a mooring that holds the piece, on any voyage.
pub fn holder_of(crew: Crew, edit tx: Tx, piece_id: Int) -> Int? {
  tx.one<Int>("""
    select mooring_id from {access.reservations(crew)} where piece_id = {piece_id}
    order by mooring_id limit 1
    """)
}

// ## Reserving

data NewMooring is Json { site_id: Int, piece_ids: List<Int> }

fn reserve(crew: Crew, edit tx: Tx, voyage_id: Int, new: NewMooring) -> Saved {
  // What's saved is what was approved: the requested pieces, at the requested site.
  claim before save_reserved(_, _, voyage, site_id, safe) {
    voyage == voyage_id
      and site_id == new.site_id
      and safe.pieces.map(piece => piece.id) == new.piece_ids
      and sites.find(_, _, site_id) returned safe.site
      and stock.find_each(_, _, new.piece_ids) returned safe.pieces
  }

  claim if succeeds { save_reserved returned result.reply }
  claim every approve failed refusal { fails error.Error(sent) and sent == refusal }

  voyages.check_exists(crew, edit tx, voyage_id)
  site = sites.find(crew, edit tx, new.site_id)
  safe = approve(site, stock.find_each(crew, edit tx, new.piece_ids))

  // The key `reserved_once_per_voyage` enforces this. Looking first tells the crew which piece it
  // is.
  taken = tx.one<Reservation>("""
    select * from {access.reservations(crew)}
    where voyage_id = {voyage_id} and piece_id = any({new.piece_ids}) order by piece_id limit 1
    """)
  if taken is some(other) {
    fail error.conflict(
      "piece {other.piece_id} is reserved for mooring {other.mooring_id}",
      code: "already_reserved",
    )
  }

  api.saved(save_reserved(crew, edit tx, voyage_id, new.site_id, safe))
}

fn approve(site: Site, pieces: [Piece]) -> SafeAssembly {
  claim succeeds == rules.is_safe(site, pieces)
  claim if succeeds { result.site == site and result.pieces == pieces }
  claim if fails error.Error(refusal) {
    refusal.status == 409
      and rules.faults_on_deck(site, pieces).first() is some(first)
      and refusal.code == first.problem.name
  }

  assembly.approve(site, pieces) catch fault { fail refusal_for(fault) }
}

fn refusal_for(fault: Fault) -> error.Error {
  claim result.status == 409 and result.code == fault.problem.name

  (words, code) = (fault.problem.words, code_for(fault.problem))
  match fault.piece_id {
    some(id) => error.conflict("piece {id} {words}", code: code)
    none => error.conflict("{words}", code: code)
  }
}

// These are spelled out because a proof can't see the text of a case that's put in a message.
table code_for(problem: Problem) -> error.Sentence {
  :out_of_order     => "out_of_order"
  :repeated         => "repeated"
  :not_aboard       => "not_aboard"
  :too_weak         => "too_weak"
  :anchor_too_light => "anchor_too_light"
  :too_short        => "too_short"
  :swings_too_far   => "swings_too_far"
  :too_heavy        => "too_heavy"
}

fn save_reserved(crew: Crew, edit tx: Tx, voyage_id: Int, site_id: Int, safe: SafeAssembly) -> Int {
  claim before Tx.insert_all<access.Reservations, sql.Everyone, Reservation>(_, _, items) {
    items.size == safe.pieces.size and every position, item in items {
      item.position == position
        and item.piece_id == safe.pieces[position].id
        and item.voyage_id == voyage_id
    }
  }

  claim if succeeds { Tx.insert_all returned _ }

  mooring_id = row.required(tx.execute_one<Int>("""
    insert into {access.moorings(crew)} (voyage_id, site_id) values ({voyage_id}, {site_id})
    returning id
    """))

  reservations = List.filled_by(safe.pieces.size, position => {
    Reservation { mooring_id, position, voyage_id, piece_id: safe.pieces[position].id }
  })

  _ = tx.insert_all(access.reservations(crew), reservations)
  mooring_id
}

// The mooring's reservations are deleted with it.
fn release(crew: Crew, edit tx: Tx, id: Int, body: http.Body) {
  claim before Tx.delete<access.Moorings, sql.Everyone, Mooring>(_, _, released) {
    find_undeployed(_, _, id) returned released
  }

  claim if succeeds {
    find_undeployed(_, _, id) returned _ and Tx.delete returned _
  }

  api.check_no_figures(body)
  tx.delete(access.moorings(crew), find_undeployed(crew, edit tx, id))
}

// ## Deploying

// Clears the mooring to go over the side. Wear or the site may have changed since it was reserved.
fn deploy(crew: Crew, edit tx: Tx, id: Int, body: http.Body) {
  // What's deployed is what was approved: this mooring's own pieces, at its own site.
  claim before save_deployed(_, _, deployed_id, safe) {
    deployed_id == id and any find_undeployed(_, _, found_id) returned mooring {
      found_id == id and were_loaded(mooring, safe.site, safe.pieces)
    }
  }

  claim if succeeds { save_deployed returned _ }
  claim every approve failed refusal { fails error.Error(sent) and sent == refusal }

  api.check_no_figures(body)
  mooring = find_undeployed(crew, edit tx, id)
  site = sites.find(crew, edit tx, mooring.site_id)
  safe = approve(site, pieces_of(crew, edit tx, mooring))
  save_deployed(crew, edit tx, id, safe)
}

fn save_deployed(crew: Crew, edit tx: Tx, id: Int, safe: SafeAssembly) {
  claim if succeeds { stock.mark_deployed(_, _, safe) returned _ }

  stock.mark_deployed(crew, edit tx, safe)
  tx.must_change("update {access.moorings(crew)} set deployed_at = now() where id = {id}")
}

// ## Showing

type Status = ready | unfit | deployed

data MooringView is Json {
  mooring: Flat<Mooring>,
  status: Status,
  faults: List<Fault>,
  sheet: Flat<Sheet>,
}

// The status isn't stored, so it always follows the latest wear and the site's current figures.
fn Mooring.view(self, site: Site, pieces: [Piece]) -> MooringView {
  claim (result.status == :ready) == (@deployed_at is none and rules.is_safe(site, pieces))
  claim (result.status == :deployed) == (@deployed_at is not none)
  claim result.mooring.value == self and result.sheet.value.describes(site, pieces)
  claim result.faults
    == if @deployed_at is none {
      rules.faults_on_deck(site, pieces)
    } else {
      rules.faults_in_the_sea(site, pieces)
    }

  is_deployed = @deployed_at is not none
  faults = if is_deployed {
    assembly.faults_in_the_sea(site, pieces)
  } else {
    assembly.faults_on_deck(site, pieces)
  }

  status: Status = if is_deployed { :deployed } else if faults.is_empty() { :ready } else { :unfit }
  MooringView { mooring: Flat(self), status, faults, sheet: Flat(Sheet(site, pieces)) }
}

fn load_view(crew: Crew, edit tx: Tx, mooring: Mooring) -> MooringView {
  claim before Mooring.view(shown, site, pieces) {
    shown == mooring and were_loaded(mooring, site, pieces)
  }

  claim if succeeds { Mooring.view returned result }

  site = sites.find(crew, edit tx, mooring.site_id)
  mooring.view(site, pieces_of(crew, edit tx, mooring))
}

fn show_mooring(crew: Crew, edit tx: Tx, id: Int) -> MooringView {
  claim if succeeds {
    any load_view(_, _, shown) returned view { view == result and find(_, _, id) returned shown }
  }

  mooring = find(crew, edit tx, id)
  load_view(crew, edit tx, mooring)
}

fn created_mooring(crew: Crew, edit tx: Tx, id: Int) -> Created<MooringView>? {
  claim if succeeds and result is some(created) {
    any load_view(_, _, shown) returned view {
      view == created.value and try_find(_, _, id) returned some(shown)
    }
  }

  mooring = try try_find(crew, edit tx, id)
  Created(load_view(crew, edit tx, mooring))
}

fn list_moorings(crew: Crew, edit tx: Tx, voyage_id: Int, paging: Paging) -> Page<MooringView> {
  claim if succeeds {
    every view in result.items { load_view returned view }
  }

  voyages.check_exists(crew, edit tx, voyage_id)
  moorings = access.moorings(crew).where("voyage_id = {voyage_id}")
  page = tx.page<Mooring>(moorings, "id", paging.page())
  Page { items: page.items.map(mooring => load_view(crew, edit tx, mooring)), next: page.next }
}
