// The requests that scenes make. Each is the first admin's, unless it's sent `by` someone else.
import json
import tasks
import server/scenarios { Reply, TestClient, wait }
import /src/model { Tenths }
import ./samples { NewPiece, NewSite }
import ./server { admin, with_token }

// ## Accounts, voyages and sites

// Returns a client that's signed in to the new account.
pub fn add_account(name: Str, role: Str, by: TestClient = admin()) -> TestClient {
  body = json.object().text("name", name).text("role", role).finish()
  id = by.post("/accounts", body).int_at("id")
  with_token(name, by.post("/accounts/{id}/token", "").text_at("token"))
}

// Sends the request with a slow body, and replaces account 2's token before that has all arrived.
// Returns the reply and the new token.
pub fn replace_token_during(client: TestClient, request: fn(TestClient) -> Reply) -> (Reply, Text) {
  tasks.all(
    () => request(client.with_slow_body(1s)),
    () => {
      wait(500ms)
      admin().post("/accounts/2/token", "").text_at("token")
    },
  )
}

pub fn add_voyage(by: TestClient = admin()) -> Int {
  by.post("/voyages", `{"name":"Spring round"}`).int_at("id")
}

pub fn add_site(site: NewSite, by: TestClient = admin()) -> Int {
  by.post("/sites", json.encode(site)).int_at("id")
}

// Gives site 1 these figures.
pub fn revise_site(site: NewSite) {
  expect admin().put("/sites/1", json.encode(site)).status() == 204
}

// ## Pieces

pub fn record(piece: NewPiece, by: TestClient = admin()) -> Reply {
  by.post("/pieces", json.encode(piece))
}

// Records a piece that has to be accepted, and returns its id.
pub fn add_piece(piece: NewPiece, by: TestClient = admin()) -> Int {
  reply = record(piece, by)
  expect reply.status() == 201
  reply.int_at("id")
}

pub fn measure(
  piece_id: Int,
  wear_percent: Tenths,
  at: Str? = none,
  by: TestClient = admin(),
) -> Reply {
  var body = json.object().put("wear_percent", wear_percent)
  if at is some(time) { body = body.text("measured_at", time) }
  by.post("/pieces/{piece_id}/measurements", body.finish())
}

pub fn try_discard(id: Int, by: TestClient = admin()) -> Reply {
  by.post("/pieces/{id}/discard", "")
}

pub fn discard(id: Int, by: TestClient = admin()) { expect try_discard(id, by).status() == 204 }

pub fn restore(id: Int, by: TestClient = admin()) -> Reply { by.post("/pieces/{id}/restore", "") }

// The length is JSON, so that it can be one that the service refuses to read.
pub fn cut_body(length_m: Str, tag: Str, rest_tag: Str) -> Text {
  """
    \{"length_m":{length_m},"tag":{json.quote(tag)},"rest_tag":{json.quote(rest_tag)}}
    """
}

pub fn cut(
  id: Int,
  length_m: Str,
  tag: Str = "X1",
  rest_tag: Str = "X2",
  by: TestClient = admin(),
) -> Reply {
  by.post("/pieces/{id}/cut", cut_body(length_m, tag, rest_tag))
}

// ## Moorings

// The search has to be exhaustive.
pub fn search(voyage_id: Int = 1, site_id: Int = 1, by: TestClient = admin()) -> Reply {
  reply = by.get("/voyages/{voyage_id}/sites/{site_id}/assemblies")
  expect reply.json_at("is_exhaustive") == "true"
  reply
}

pub fn reserve(
  piece_ids: [Int],
  voyage_id: Int = 1,
  site_id: Int = 1,
  by: TestClient = admin(),
) -> Reply {
  body = json.object().int("site_id", site_id).put("piece_ids", piece_ids).finish()
  by.post("/voyages/{voyage_id}/moorings", body)
}

pub fn release(id: Int, by: TestClient = admin()) -> Reply { by.delete("/moorings/{id}") }

pub fn deploy(id: Int, by: TestClient = admin()) -> Reply { by.post("/moorings/{id}/deploy", "") }
