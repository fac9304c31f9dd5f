// Deckhands measure a piece's wear. Every reading is kept, and `stock.pieces` goes by the latest.
import error
import json { Json }
import sql { Row }
import server/db { Page, Tx }
import server/http
import server/row
import server/verbs { Verbs }
import ./access { Crew }
import ./api { Paging, Saved }
import ./rigging/units { Wear }
import ./stock

pub fn add_routes(edit router: http.Router<access.Token>) {
  router.change_then("POST /pieces/:id/measurements", measure, stock.created_piece)
  router.query("GET /pieces/:id/measurements", list_measurements)
}

pub data Reading is Json { wear_percent: Wear, measured_at: Moment? = none }
data Measurement is Json, Row { id: Int, wear_percent: Wear, measured_at: Moment }

// A reading is a fact, so it's kept even if it makes a reserved mooring unfit.
fn measure(crew: Crew, edit tx: Tx, id: Int, reading: Reading) -> Saved {
  _ = stock.find_aboard(crew, edit tx, id)
  record_wear(crew, edit tx, id, reading)
  api.saved(id)
}

pub fn record_wear(crew: Crew, edit tx: Tx, piece_id: Int, reading: Reading) {
  now = row.required(tx.one<Moment>("select now()"))

  // A date in the future would hide real measurements until then.
  if reading.measured_at is some(given) {
    error.check(given <= now, "measured_at is in the future")
  }

  // A reading that's taken now is the latest, even if the clock has been put back since the last.
  latest = tx.one<Moment>("""
    select measured_at from {access.measurements(crew)} where piece_id = {piece_id}
    order by measured_at desc limit 1
    """)
  measured_at = reading.measured_at else max(now, latest else now)
  tx.execute("""
    insert into {access.measurements(crew)} (piece_id, wear_percent, measured_at)
    values ({piece_id}, {reading.wear_percent}, {measured_at})
    """)
}

// Gives a part of a cut all of its original's readings.
pub fn copy_to_part(crew: Crew, edit tx: Tx, original_id: Int, part_id: Int) {
  // Ids settle which of two readings at one time is the later, so the copies get theirs in order.
  tx.execute("""
    insert into {access.measurements(crew)} (piece_id, wear_percent, measured_at)
    select {part_id}, wear_percent, measured_at from {access.measurements(crew)}
    where piece_id = {original_id} order by id
    """)
}

fn list_measurements(crew: Crew, edit tx: Tx, id: Int, paging: Paging) -> Page<Measurement> {
  piece = stock.find(crew, edit tx, id)
  measurements = access.measurements(crew).where("piece_id = {piece.id}")
  tx.page<Measurement>(measurements, "measured_at desc, id desc", paging.page())
}
