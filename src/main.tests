// These tests run the real server beside an empty database, on a simulated network and clock.
import json
import keys { FakeKeys }
import tasks
import server/db { Schema }
import server/scenarios {
  Reply, TestClient, anonymous, as_user, becomes_true, day, kill, start, wait,
}
import server/test_db

with scenarios

const admin_token: Str = "the admin's token for tests"

// The test database accepts any client, so its password is empty.
with Keys, KeyChecks =
  FakeKeys.with_keys([("DATABASE_URL", "".bytes), ("ADMIN_TOKEN", admin_token.bytes)])

fn with_server(scene: fn()) { test_db.run(main, database.Migrations.steps, scene) }

fn with_token(name: Str, token: Str) -> TestClient {
  as_user(name).with_header("authorization", "Bearer {token}")
}

fn admin() -> TestClient { with_token("admin", admin_token) }

fn add_account(name: Str, role: Str) -> TestClient {
  body = json.object().text("name", name).text("role", role).finish()
  id = admin().post("/accounts", body).int_at("id")
  with_token(name, admin().post("/accounts/{id}/token", "").text_at("token"))
}

fn add_voyage(client: TestClient) -> Int {
  client.post("/voyages", `{"name":"Spring round"}`).int_at("id")
}

test "only an admin hands out tokens, and a new token ends the last one" {
  with_server(() => {
    ann = add_account("ann", "engineer")
    expect ann.get("/voyages").status() == 200 and anonymous().get("/voyages").status() == 401
    expect ann.post("/accounts/2/token", "").status() == 403
    expect admin().post("/accounts/2/token", "").status() == 201
    expect ann.get("/voyages").status() == 401
  })
}

test "the whole crew sees a voyage" {
  with_server(() => {
    id = add_voyage(add_account("ann", "deckhand"))
    listed = add_account("bo", "deckhand").get("/voyages")
    expect listed.int_at("items.0.id") == id and listed.text_at("items.0.name") == "Spring round"
  })
}

// ## Stock

fn piece_body(tag: Str, kind: Str, length_m: Str, weight_kg: Str, wear_percent: Str = "0") -> Text {
  """
    \{"tag":"{tag}","kind":"{kind}","length_m":{length_m},"weight_kg":{weight_kg},
    "rated_strength_kn":100,"wear_percent":{wear_percent}}
    """
}

fn add_piece(client: TestClient, tag: Str, kind: Str, length_m: Str, weight_kg: Str) -> Int {
  client.post("/pieces", piece_body(tag, kind, length_m, weight_kg)).int_at("id")
}

fn measure(client: TestClient, piece_id: Int, wear_percent: Int, at: Str? = none) -> Reply {
  var body = json.object().int("wear_percent", wear_percent)
  if at is some(time) { body = body.text("measured_at", time) }
  client.post("/pieces/{piece_id}/measurements", body.finish())
}

// The clock starts on 2027-03-01, just after 09:00.
test "the latest measurement counts, whenever it was entered" {
  with_server(() => {
    ann = add_account("ann", "deckhand")
    id = add_piece(ann, "C1", "chain", "27.5", "300")
    wait(3h)
    expect measure(ann, id, 20, "2027-03-01T11:00:00Z").json_at("strength_kn") == "64.00"
    expect measure(ann, id, 5, "2027-03-01T10:00:00Z").json_at("strength_kn") == "64.00"

    // A second reading for the same moment corrects the first.
    expect measure(ann, id, 10, "2027-03-01T11:00:00Z").json_at("strength_kn") == "81.00"
    expect measure(ann, id, 0, "2072-03-01T11:00:00Z").status() == 400
    expect measure(ann, id, 50).status() == 201
    expect ann.get("/pieces/{id}").json_at("strength_kn") == "25.00"

    history = ann.get("/pieces/{id}/measurements")
    expect history.int_at("items.size") == 5 and history.json_at("items.0.wear_percent") == "50.0"
    expect measure(ann, 99, 5).status() == 404
      and ann.get("/pieces/99/measurements").status() == 404
  })
}

test "a piece with an impossible figure is refused" {
  with_server(() => {
    for body in [
      piece_body("", "chain", "10", "100"),
      piece_body("C1", "wire", "10", "100"),
      piece_body("C1", "chain", "0", "100"),
      piece_body("C1", "anchor", "-1", "100"),
      piece_body("C1", "chain", "10.001", "100"),
      piece_body("C1", "chain", "1e30", "100"),
      piece_body("C1", "chain", "10", "0"),
      piece_body("C1", "chain", "10", "100", "100.1"),
      piece_body("C1", "chain", "10", "100", "null"),
    ] {
      expect admin().post("/pieces", body).status() == 400
    }

    expect admin().get("/pieces").int_at("items.size") == 0
  })
}

test "a discarded piece leaves the deck, and frees its tag" {
  with_server(() => {
    body = piece_body("S1", "connector", "0.2", "2")
    id = admin().post("/pieces", body).int_at("id")
    expect admin().post("/pieces", body).text_at("code") == "tag_taken"
    expect admin().post("/pieces/{id}/discard", "").status() == 204
    expect admin().get("/pieces").int_at("items.size") == 0
    expect admin().get("/pieces?place=discarded").int_at("items.0.id") == id
    expect measure(admin(), id, 5).text_at("code") == "not_aboard"
    expect admin().post("/pieces", body).status() == 201
  })
}

// ## Sites

// It needs 81 kN, and a line of 35 m to 50 m.
const shoal: Str = """
  \{"name":"Shoal","low_tide_depth_m":30,"high_tide_depth_m":33,"swing_radius_m":40,
  "design_load_kn":27,"buoy_allowed_load_kg":400,"min_anchor_weight_kg":1000,
  "safety_factor":3,"reach_margin_m":2}
  """

test "only an engineer enters or changes a site" {
  with_server(() => {
    (eve, dan) = (add_account("eve", "engineer"), add_account("dan", "deckhand"))
    expect dan.post("/sites", shoal).status() == 403
    id = eve.post("/sites", shoal).int_at("id")
    expect dan.get("/sites").json_at("items.0").replace(".00", "")
      == shoal.replace("\n", "").replace(`"name"`, `"id":1,"name"`)

    deeper = shoal.replace(":33", ":34.5")
    expect dan.put("/sites/{id}", deeper).status() == 403
    expect eve.put("/sites/{id}", deeper).status() == 204
    expect dan.get("/sites/{id}").json_at("high_tide_depth_m") == "34.50"
    expect eve.put("/sites/99", deeper).status() == 404
  })
}

test "a site with an impossible or a missing figure is refused" {
  with_server(() => {
    for body in [
      shoal.replace(":33", ":29.99"),
      shoal.replace(":27", ":0"),
      shoal.replace(`"safety_factor":3`, `"safety_factor":0.99`),
      shoal.replace(`"safety_factor":3,`, ""),
      shoal.replace(`"reach_margin_m":2`, `"reach_margin_m":-2`),
      shoal.replace(`"name"`, `"wave_margin_m":2,"name"`),
    ] {
      expect admin().post("/sites", body).status() == 400
    }
  })
}
