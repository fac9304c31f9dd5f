// The requests that scenes make. Each is the first admin's, unless it's sent `by` someone else.
import json
import server/scenarios { Reply, TestClient }
import ./samples { NewPiece, NewSite }
import ./server { admin, with_token }

// ## Accounts, voyages and sites

// Returns a client that's signed in to the new account.
pub fn add_account(name: Str, role: Str) -> TestClient {
  body = json.object().text("name", name).text("role", role).finish()
  id = admin().post("/accounts", body).int_at("id")
  with_token(name, admin().post("/accounts/{id}/token", "").text_at("token"))
}

pub fn add_voyage(by: TestClient = admin()) -> Int {
  by.post("/voyages", `{"name":"Spring round"}`).int_at("id")
}

pub fn add_site(site: NewSite, by: TestClient = admin()) -> Int {
  by.post("/sites", json.encode(site)).int_at("id")
}

// Gives site 1 these figures.
pub fn revise_site(site: NewSite) {
  expect admin().put("/sites/1", json.encode(site)).status() == 204
}

// ## Pieces

pub fn record(piece: NewPiece, by: TestClient = admin()) -> Reply {
  by.post("/pieces", json.encode(piece))
}

// Records a piece that has to be accepted, and returns its id.
pub fn add_piece(piece: NewPiece, by: TestClient = admin()) -> Int {
  reply = record(piece, by)
  expect reply.status() == 201
  reply.int_at("id")
}

// ## Moorings

pub fn reserve(
  piece_ids: [Int],
  voyage_id: Int = 1,
  site_id: Int = 1,
  by: TestClient = admin(),
) -> Reply {
  body = json.object().int("site_id", site_id).put("piece_ids", piece_ids).finish()
  by.post("/voyages/{voyage_id}/moorings", body)
}
