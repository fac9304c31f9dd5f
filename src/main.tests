// Tests of what every route has in common, including those that are added later. Each file in
// scenes/ tests one subject, and scenes/helpers/ has what they share.
import json
import server/access_test { Customer }
import server/request_search
import server/scenarios { anonymous }
import server/test_db
import ./scenes/helpers/calls {
  add_account, add_piece, add_site, add_voyage, cut_body, deploy, discard, measure, release,
  replace_token_during, reserve, restore,
}
import ./scenes/helpers/decks { add_shoal_pieces, load_north_shoal, put_to_sea, rig_north_shoal }
import ./scenes/helpers/replies { history_of, ids_at, place_of }
import ./scenes/helpers/samples { rope, shoal }
import ./scenes/helpers/server { admin, stored_deck, with_server, with_token }

with scenarios

// These succeed in turn, once account 2 is added, the crew has put to sea and mooring 1 is
// reserved.
fn sample_requests() -> List<(Literal, Literal, Text)> {
  [
    ("POST", "/accounts", `{"name":"mal","role":"admin"}`),
    ("POST", "/accounts/3/token", `{}`),
    ("POST", "/voyages", `{"name":"Autumn round"}`),
    ("POST", "/sites", json.encode(shoal)),
    ("PUT", "/sites/1", json.encode(shoal)),
    ("POST", "/pieces", json.encode(rope("R", 40, 20))),
    ("POST", "/pieces/1/measurements", `{"wear_percent":5}`),
    ("POST", "/pieces/9/cut", cut_body("10", "X1", "X2")),
    ("POST", "/moorings/1/deploy", `{}`),
    ("POST", "/voyages/1/moorings", `{"site_id":1,"piece_ids":[5,6,7,8]}`),
    ("DELETE", "/moorings/2", `{}`),
    ("POST", "/pieces/5/discard", `{}`),
    ("POST", "/pieces/5/restore", `{}`),
    ("GET", "/pieces", `{}`),
    ("GET", "/moorings/1", `{}`),
    ("GET", "/voyages/1/sites/1/assemblies", `{}`),
  ]
}

// ## Callers

test "the health check needs no token" {
  with_server(() => { expect anonymous().get("/healthz").status() == 200 })
}

test "a request is refused if its token is replaced while it arrives" {
  set_time_limit(2m)
  with_server(() => {
    var ada = add_account("ada", "admin")
    expect reserve([1, 2, 3, 4], by: put_to_sea()).status() == 201
    for (method, path, body) in sample_requests() {
      (reply, token) = replace_token_during(ada, slow => slow.call(method, path, body))
      expect reply.status() == 401

      ada = with_token("ada", token)
      expect ada.call(method, path, body).status() is 200..=204
    }
  })
}

// Each name gets its own people and gear, though they all share the deck.
fn set_up_crew(name: Str) -> Customer {
  (ada, eve) = (add_account("{name}-ada", "admin"), add_account("{name}-eve", "engineer"))
  dan = add_account("{name}-dan", "deckhand", by: ada)
  (voyage_id, site_id) = (add_voyage(by: dan), add_site(shoal, by: eve))
  moorings = [1, 2, 3].map(n => {
    piece_ids = add_shoal_pieces("{n} {name}", 36, by: dan)
    reserve(piece_ids, voyage_id, site_id, by: dan).int_at("id")
  })

  rope_id = add_piece(rope("{name} R", 40, 20), by: dan)
  expect measure(rope_id, 5, by: dan).status() == 201
  discard(rope_id, by: dan)
  expect restore(rope_id, by: dan).status() == 204
  coil_id = add_piece(rope("{name} coil", 200, 100), by: dan)
  expect dan.post("/pieces/{coil_id}/cut", cut_body("80", "{name} X", "{name} Y")).status() == 201
  expect deploy(moorings[0], by: dan).status() == 204
  expect release(moorings[1], by: dan).status() == 204
  for list in ["/pieces/{rope_id}/measurements", "/voyages/{voyage_id}/moorings"] {
    next = dan.get("{list}?limit=1").text_at("next")
    expect dan.get("{list}?after={next}").int_at("items.size") == 1
  }

  Customer {
    people: [ada, eve, dan],
    refused: [(eve, "/accounts/*"), (dan, "/accounts/*"), (dan, "POST PUT DELETE /sites/*")],
    never_changes: [
      ([dan], "select site::text from site"),
      ([eve, dan], "select account::text from account"),
    ],
    never_sees: [([ada, eve, dan], "select encode(token_hash, 'hex') from account")],
  }
}

test "no route lets a role do more than it may" {
  set_time_limit(5m)
  access_test.run(with_server, set_up_crew, [:shared("/*")], read_rows: test_db.rows)
}

test "no request gets a 500, or breaks one of the database's rules" (seed: request_search.Seed) {
  set_time_limit(5m)
  request_search.run(with_server, seed, set_up_crew, requests: 150)
}

// ## Figures that a write doesn't take

fn is_path_of(pattern: Str, path: Str) -> Bool {
  pattern.split('/').map(part => if part.starts_with(":") { "#" } else { part }).join("/")
    == path.split('/').map(part => if part.to_int() is none { part } else { "#" }).join("/")
}

// The body with a figure that no route takes, in each place where one could hide.
fn with_stray_figures(body: Str) -> List<Text> {
  (stray, fields) = (`"depth_m":7`, body.trim_prefix("\{").trim_suffix("}"))
  beside = if fields == "" { "" } else { ",{fields}" }
  ["\{{stray}{beside}}", "{body}\{{stray}}", "[\{{stray}}]", "7", "depth_m=7"]
}

test "no write is accepted with a figure that it would drop" {
  set_time_limit(2m)
  with_server(() => {
    ada = add_account("ada", "admin")
    expect reserve([1, 2, 3, 4], by: put_to_sea()).status() == 201
    writes = sample_requests().filter(((method, _, _)) => method != "GET")
    for (method, pattern) in scenarios.served_routes() {
      expect method == "GET"
        or writes.any(write => write.0 == method and is_path_of(pattern, write.1))
    }

    for (method, path, body) in writes {
      stored = stored_deck()
      for spoiled in with_stray_figures(body) {
        expect ada.call(method, path, spoiled).status() == 400
      }

      expect stored_deck() == stored and ada.call(method, path, body).status() is 200..=204
    }
  })
}

const half_worn: Str = `{"wear_percent": 50}`

test "wear that's sent with a discard, a restore, a deployment or a release is refused" {
  with_server(() => {
    rig_north_shoal()
    stored = stored_deck()
    expect admin().post("/pieces/2/discard", half_worn).status() == 400
    expect admin().post("/moorings/1/deploy", half_worn).status() == 400
    expect admin().call("DELETE", "/moorings/1", half_worn).status() == 400
    refusal = admin().post("/pieces/2/discard", "worn")
    expect refusal.status() == 400 and refusal.text_at("error").contains("takes no figures")
    expect stored_deck() == stored and admin().get("/moorings/1").text_at("status") == "ready"

    expect admin().post("/pieces/2/discard", `{}`).status() == 204
    expect admin().post("/pieces/2/restore", half_worn).status() == 400
    expect place_of(2) == "discarded" and history_of(2).size == 1

    expect admin().post("/pieces/999/discard", half_worn).status() == 400
    expect anonymous().post("/pieces/2/discard", half_worn).status() == 401
    expect restore(2).status() == 204
  })
}

test "a write that takes no figures accepts just an empty body or object, of any content type" {
  with_server(() => {
    load_north_shoal()
    for body_type in [scenarios.BodyType.json, :form, :text, :bytes] {
      for body in [" ", "null", "[]", `""`, `{`, `{}{}`, `{"wear_percent":null}`] {
        expect admin().post("/pieces/2/discard", body, body_type).status() == 400
      }

      for body in ["", `{}`, " \{\r\n}\n"] {
        expect admin().post("/pieces/2/discard", body, body_type).status() == 204
        expect admin().post("/pieces/2/restore", body, body_type).status() == 204
      }
    }
  })
}

test "a role that's sent with a request for a token is refused, and the last token still works" {
  with_server(() => {
    dan = add_account("dan", "deckhand")
    for id in [2, 1, 999] {
      expect admin().post("/accounts/{id}/token", `{"role": "admin"}`).status() == 400
    }

    expect dan.post("/accounts/2/token", `{"role": "admin"}`).status() == 403
    expect dan.get("/voyages").status() == 200
  })
}

test "a query parameter that a route doesn't know is ignored" {
  with_server(() => {
    load_north_shoal()
    expect admin().post("/pieces/2/discard?wear_percent=50", "").status() == 204
    expect history_of(2).size == 1
    expect ids_at(admin().get("/pieces?colour=red"), "items") == [1, 3, 4]
  })
}
