// Entering sites and voyages.
import json
import server/scenarios
import ./helpers/calls { add_account, add_site, add_voyage }
import ./helpers/samples { NewSite, shoal, with_field }
import ./helpers/server { admin, with_server }

with scenarios

test "only an engineer enters or changes a site" {
  with_server(() => {
    (eve, dan) = (add_account("eve", "engineer"), add_account("dan", "deckhand"))
    expect dan.post("/sites", json.encode(shoal)).status() == 403
    id = add_site(shoal, by: eve)
    expect dan.get("/sites").json_at("items.0") == `{"id":1,` + json.encode(shoal).trim_prefix(`{`)

    deeper = json.encode(NewSite { ..shoal, high_tide_depth_m: 34.5 })
    expect dan.put("/sites/{id}", deeper).status() == 403
    expect eve.put("/sites/{id}", deeper).status() == 204
    expect dan.get("/sites/{id}").json_at("high_tide_depth_m") == "34.50"
    expect eve.put("/sites/99", deeper).status() == 404
  })
}

test "a site with an impossible or a missing figure is refused" {
  sound = json.encode(shoal)
  with_server(() => {
    for body in [
      with_field(sound, "high_tide_depth_m", "29.99"),
      with_field(sound, "design_load_kn", "0"),
      with_field(sound, "safety_factor", "0.99"),
      with_field(sound, "safety_factor", none),
      with_field(sound, "reach_margin_m", "-2"),
      with_field(sound, "wave_margin_m", "2"),
    ] {
      expect admin().post("/sites", body).status() == 400
    }

    expect admin().post("/sites", with_field(sound, "safety_factor", "1")).status() == 201
  })
}

test "the whole crew sees a voyage" {
  with_server(() => {
    id = add_voyage(by: add_account("ann", "deckhand"))
    listed = add_account("bo", "deckhand").get("/voyages")
    expect listed.int_at("items.0.id") == id and listed.text_at("items.0.name") == "Spring round"
  })
}
