// Deckhands record the pieces on deck, list them and discard them.
import error
import json { Json }
import sql
import server/db { Page, Tx }
import server/http { Created }
import server/row
import server/verbs { Verbs }
import ./access { Crew }
import ./api { Paging, Saved }
import ./readings { Reading }
import ./rigging/assembly { SafeAssembly }
import ./rigging/cut
import ./rigging/piece { Kind, Piece, Place }
import ./rigging/sheet { RatedPiece }
import ./rigging/units { Force, Length, Wear, Weight }
import ./tags { NewTag }

pub fn add_routes(edit router: http.Router<access.Token>) {
  router.change_then("POST /pieces", add_piece, created_piece)
  router.read("GET /pieces", list_pieces)
  router.query("GET /pieces/:id", show_piece)
  router.change("POST /pieces/:id/discard", discard)
}

// Every piece, at its latest measured wear. That isn't stored with the piece, so it can't go stale.
pub fn pieces(crew: Crew) -> sql.Rows<Piece> {
  """
    select piece.*, latest.wear_percent from {access.pieces(crew)}
    cross join lateral (
      select wear_percent from {access.measurements(crew)} where measurement.piece_id = piece.id
      order by measurement.measured_at desc, measurement.id desc limit 1) latest
    """
}

pub fn find(crew: Crew, edit tx: Tx, id: Int) -> Piece {
  error.found(tx.find<Piece>(pieces(crew), id))
}

// Returns the pieces in the order of `ids`.
pub fn find_each(crew: Crew, edit tx: Tx, ids: [Int]) -> List<Piece> {
  claim if succeeds { result.map(piece => piece.id) == ids }
  claim if succeeds {
    any Tx.all<Piece> returned rows {
      every piece in result { rows.has(piece) }
    }
  }

  found = tx.all<Piece>("select * from {pieces(crew)} measured where id = any({ids})")
  by_id = Map.of(found, piece => (piece.id, piece))
  ids.map(id => by_id.get(id) else fail error.new(404, "there's no piece {id}"))
}

data NewPiece is Json {
  tag: NewTag,
  kind: Kind,
  length_m: Length,
  weight_kg: Weight,
  rated_strength_kn: Force,
  wear_percent: Wear,
  measured_at: Moment? = none,
}

fn add_piece(crew: Crew, edit tx: Tx, new: NewPiece) -> Saved {
  // Nothing is saved until the tag has been looked up, and found to be free.
  claim before Tx.execute_one<Int> { tags.find_aboard(_, _, new.tag) returned none }
  claim before readings.record_wear { tags.find_aboard(_, _, new.tag) returned none }
  claim every tags.find_aboard returned found {
    found is none or (fails error.Error(sent) and sent.status == 409 and sent.code == "tag_taken")
  }

  error.check(new.weight_kg > 0, "a piece needs a weight")
  error.check(new.length_m > 0 or new.kind is :anchor | :connector, "chain or rope needs a length")
  tags.check_free(crew, edit tx, new.tag)

  id = insert(crew, edit tx, new.tag, new.kind, new.length_m, new.weight_kg, new.rated_strength_kn)
  readings.record_wear(crew, edit tx, id, Reading {
    wear_percent: new.wear_percent,
    measured_at: new.measured_at,
  })

  api.saved(id)
}

// Puts a piece aboard, and returns its id. The caller has to check its tag first, and to give it a
// reading afterward.
pub fn insert(
  crew: Crew,
  edit tx: Tx,
  tag: Str,
  kind: Kind,
  length_m: Length,
  weight_kg: Weight,
  rated_strength_kn: Force,
  cut_from: Int? = none,
) -> Int {
  // If a request at the same moment takes the tag, this transaction is run again, and finds that
  // piece. `on conflict` has that happen in place of an error from the key `tag_once_aboard`.
  row.required(tx.execute_one<Int>("""
    insert into {access.pieces(crew)} (tag, kind, length_m, weight_kg, rated_strength_kn, cut_from)
    values ({tag}, {kind}, {length_m}, {weight_kg}, {rated_strength_kn}, {cut_from})
    on conflict do nothing returning id
    """))
}

fn show_piece(crew: Crew, edit tx: Tx, id: Int) -> RatedPiece {
  RatedPiece(find(crew, edit tx, id))
}

pub fn created_piece(crew: Crew, edit tx: Tx, id: Int) -> Created<RatedPiece>? {
  Created(show_piece(crew, edit tx, id))
}

data Filter is http.Query { place: Place = :aboard }

fn list_pieces(crew: Crew, filter: Filter, paging: Paging) -> Page<RatedPiece> {
  page = db.page<Piece>(pieces(crew).where("place = {filter.place}"), "id", paging.page())
  Page { items: page.items.map(piece => RatedPiece(piece)), next: page.next }
}

fn discard(crew: Crew, edit tx: Tx, id: Int, body: http.Body) {
  api.check_no_figures(body)
  _ = find_aboard(crew, edit tx, id)
  tx.must_change("update {access.pieces(crew)} set place = {Place.discarded} where id = {id}")
}

pub fn mark_deployed(crew: Crew, edit tx: Tx, safe: SafeAssembly) {
  ids = safe.pieces.map(piece => piece.id)
  tx.execute("update {access.pieces(crew)} set place = {Place.deployed} where id = any({ids})")
}

pub fn find_aboard(crew: Crew, edit tx: Tx, id: Int) -> Piece {
  claim if succeeds { find(_, _, id) returned result and result.place == :aboard }

  piece = find(crew, edit tx, id)
  if piece.place != :aboard {
    fail error.conflict("piece {id} is no longer aboard", code: "not_aboard")
  }

  piece
}
