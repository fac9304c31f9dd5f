// The requests that scenes make. Each is the first admin's, unless it's sent `by` someone else.
import json
import server/scenarios { Reply, TestClient }
import ./samples { NewPiece }
import ./server { admin }

// ## Pieces

pub fn record(piece: NewPiece, by: TestClient = admin()) -> Reply {
  by.post("/pieces", json.encode(piece))
}

// Records a piece that has to be accepted, and returns its id.
pub fn add_piece(piece: NewPiece, by: TestClient = admin()) -> Int {
  reply = record(piece, by)
  expect reply.status() == 201
  reply.int_at("id")
}
