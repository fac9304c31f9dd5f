// Recording, listing and discarding pieces.
import json
import server/scenarios
import ./helpers/calls { add_piece, discard, measure, record }
import ./helpers/decks { load_north_shoal }
import ./helpers/replies { ids_at, is_bad_field, is_conflict, is_taken_by, tags_aboard }
import ./helpers/samples { anchor, chain, connector, with_field }
import ./helpers/server { admin, with_server }

with scenarios

test "a piece with an impossible figure is refused" {
  sound = json.encode(chain("C1", 10, 100))
  with_server(() => {
    for body in [
      with_field(sound, "tag", `""`),
      with_field(sound, "kind", `"wire"`),
      with_field(sound, "length_m", "0"),
      with_field(json.encode(anchor("A1", 100)), "length_m", "-1"),
      with_field(sound, "length_m", "10.001"),
      with_field(sound, "length_m", "1e30"),
      with_field(sound, "weight_kg", "0"),
      with_field(sound, "wear_percent", "100.1"),
      with_field(sound, "wear_percent", "null"),
    ] {
      expect admin().post("/pieces", body).status() == 400
    }

    expect admin().get("/pieces").int_at("items.size") == 0
    expect admin().post("/pieces", with_field(sound, "wear_percent", "100")).status() == 201
  })
}

test "a discarded piece leaves the deck, and frees its tag" {
  with_server(() => {
    id = add_piece(connector("S1"))
    expect is_conflict(record(connector("S1")), "tag_taken")
    discard(id)
    expect admin().get("/pieces").int_at("items.size") == 0
    expect admin().get("/pieces?place=discarded").int_at("items.0.id") == id
    expect is_conflict(measure(id, 5), "not_aboard")
    expect record(connector("S1")).status() == 201
  })
}

test "a piece whose first reading is in the future isn't recorded, and a taken tag is named first" {
  future = "2099-01-01T00:00:00Z"
  with_server(() => {
    load_north_shoal()
    expect record(connector("S3").worn(0, at: future)).status() == 400 and tags_aboard().size == 4
    expect is_taken_by(record(connector("S1").worn(0, at: future)), 2, "S1")
    expect record(connector("S3")).status() == 201
  })
}

test "pieces are listed a page at a time" {
  with_server(() => {
    load_north_shoal()
    first = admin().get("/pieces?limit=3")
    last = admin().get("/pieces?limit=3&after={first.text_at("next")}")
    expect ids_at(first, "items") == [1, 2, 3]
    expect ids_at(last, "items") == [4] and not last.body.contains("next")

    for limit in [0, 101] {
      expect is_bad_field(admin().get("/pieces?limit={limit}"), "limit")
    }

    expect is_bad_field(admin().get("/pieces?place=lost"), "place")
  })
}
