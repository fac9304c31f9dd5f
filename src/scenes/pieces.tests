// Recording, listing and discarding pieces.
import json
import server/scenarios
import ./helpers/calls { add_piece, discard, measure, record }
import ./helpers/replies { is_conflict }
import ./helpers/samples { anchor, chain, connector, with_field }
import ./helpers/server { admin, with_server }

with scenarios

test "a piece with an impossible figure is refused" {
  sound = json.encode(chain("C1", 10, 100))
  with_server(() => {
    for body in [
      with_field(sound, "tag", `""`),
      with_field(sound, "kind", `"wire"`),
      with_field(sound, "length_m", "0"),
      with_field(json.encode(anchor("A1", 100)), "length_m", "-1"),
      with_field(sound, "length_m", "10.001"),
      with_field(sound, "length_m", "1e30"),
      with_field(sound, "weight_kg", "0"),
      with_field(sound, "wear_percent", "100.1"),
      with_field(sound, "wear_percent", "null"),
    ] {
      expect admin().post("/pieces", body).status() == 400
    }

    expect admin().get("/pieces").int_at("items.size") == 0
    expect admin().post("/pieces", with_field(sound, "wear_percent", "100")).status() == 201
  })
}

test "a discarded piece leaves the deck, and frees its tag" {
  with_server(() => {
    id = add_piece(connector("S1"))
    expect is_conflict(record(connector("S1")), "tag_taken")
    discard(id)
    expect admin().get("/pieces").int_at("items.size") == 0
    expect admin().get("/pieces?place=discarded").int_at("items.0.id") == id
    expect is_conflict(measure(id, 5), "not_aboard")
    expect record(connector("S1")).status() == 201
  })
}
