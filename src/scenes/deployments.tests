// Deploying a mooring, and what it shows once it's in the sea.
import tasks
import server/scenarios { move_clock }
import ./helpers/beside_model { read_listings }
import ./helpers/calls { add_voyage, deploy, measure, release, reserve, revise_site, search }
import ./helpers/decks { put_to_sea, rig_north_shoal }
import ./helpers/races { load_contested_deck }
import ./helpers/replies { faults_of, ids_at, is_conflict, offers_in }
import ./helpers/samples { NewSite, north_shoal, shoal }
import ./helpers/server { admin, with_key, with_server }

with scenarios

test "a deployed mooring's pieces are gone for every voyage" {
  with_server(() => {
    dan = put_to_sea()
    _ = reserve([1, 2, 3, 4], by: dan)
    expect deploy(1, by: dan).status() == 204
    deployed = dan.get("/moorings/1")
    expect deployed.text_at("status") == "deployed" and deployed.json_at("faults") == "[]"
    expect is_conflict(deploy(1, by: dan), "already_deployed")
    expect is_conflict(release(1, by: dan), "already_deployed")

    next_voyage = add_voyage(by: dan)
    expect ids_at(dan.get("/pieces"), "items") == [5, 6, 7, 8]
    expect offers_in(search(next_voyage, by: dan)) == [[5, 6, 7, 8]]
    expect is_conflict(reserve([5, 6, 7, 4], next_voyage, by: dan), "not_aboard")

    revise_site(NewSite { ..shoal, high_tide_depth_m: 35 })
    expect dan.get("/moorings/1").json_at("faults") == `[{"problem":"too_short"}]`
  })
}

test "a mooring that has become unfit isn't deployed" {
  with_server(() => {
    dan = put_to_sea()
    _ = reserve([1, 2, 3, 4], by: dan)
    revise_site(NewSite { ..shoal, high_tide_depth_m: 35 })
    expect is_conflict(deploy(1, by: dan), "too_short")
    revise_site(shoal)
    _ = measure(2, 11, by: dan)
    expect is_conflict(deploy(1, by: dan), "too_weak")
    expect dan.get("/pieces").int_at("items.size") == 8
  })
}

test "a shackle that's found worn after the clock is put back isn't deployed" {
  with_server(() => {
    dan = put_to_sea()
    _ = reserve([1, 2, 3, 4], by: dan)
    move_clock(-1h)
    expect measure(2, 50, by: dan).status() == 201
    expect deploy(1, by: dan).status() == 409
  })
}

// ## Moorings in the sea

// Returns mooring 1's faults, once its own page and its voyage's list agree.
fn faults_in_the_sea() -> List<Text> {
  shown = admin().get("/moorings/1")
  expect shown.text_at("status") == "deployed" and shown.text_at("pieces.0.place") == "deployed"
  expect admin().get("/voyages/1/moorings").json_at("items.0") == shown.body
  faults_of(shown)
}

test "a deployed mooring shows each piece that's too weak for its site's current figures" {
  with_server(() => {
    rig_north_shoal()
    expect deploy(1).status() == 204

    revise_site(NewSite { ..north_shoal, design_load_kn: 50 })
    expect faults_in_the_sea() == ["too_weak 2"]
    revise_site(NewSite { ..north_shoal, design_load_kn: 30 })
    expect faults_in_the_sea() == []

    revise_site(NewSite { ..north_shoal, design_load_kn: 32, safety_factor: 4 })
    expect faults_in_the_sea() == []
    revise_site(NewSite { ..north_shoal, design_load_kn: 32.01, safety_factor: 4 })
    expect faults_in_the_sea() == ["too_weak 2"]
  })
}

test "a deployed mooring lists its weak pieces from the anchor up, and then its other faults" {
  with_server(() => {
    rig_north_shoal()
    expect deploy(1).status() == 204

    revise_site(NewSite {
      ..north_shoal,
      design_load_kn: 65,
      high_tide_depth_m: 24,
      buoy_allowed_load_kg: 400,
    })

    expect faults_in_the_sea() == ["too_weak 2", "too_weak 3", "too_short", "too_heavy"]

    revise_site(NewSite { ..north_shoal, design_load_kn: 100, min_anchor_weight_kg: 2500 })
    expect faults_in_the_sea()
      == ["too_weak 1", "too_weak 2", "too_weak 3", "too_weak 4", "anchor_too_light"]
  })
}

test "a weak piece that another voyage deployed is named only as not aboard" {
  with_server(() => {
    rig_north_shoal()
    expect reserve([1, 2, 3, 4], add_voyage()).int_at("id") == 2
    expect deploy(1).status() == 204
    revise_site(NewSite { ..north_shoal, design_load_kn: 50 })

    other = admin().get("/moorings/2")
    expect other.text_at("status") == "unfit"
    expect faults_of(other) == ["not_aboard 1", "not_aboard 2", "not_aboard 3", "not_aboard 4"]
    expect faults_in_the_sea() == ["too_weak 2"]
  })
}

// ## Calls at once, and retries

test "when two voyages deploy one shackle at once, only one does" {
  with_server(() => {
    dan = put_to_sea()
    _ = reserve([1, 2, 3, 4], by: dan)
    _ = reserve([5, 6, 7, 4], add_voyage(by: dan), by: dan)
    expect tasks.map_index(2, i => deploy(i + 1, by: dan).status()).sorted() == [204, 409]
    statuses = [1, 2].map(id => dan.get("/moorings/{id}").text_at("status"))
    expect statuses.sorted() == ["deployed", "unfit"]
  })
}

test "a deployment and a bad reading that arrive at once don't both succeed" {
  first = each(0, 1)
  with_server(() => {
    dan = put_to_sea()
    _ = reserve([1, 2, 3, 4], by: dan)
    replies =
      tasks.map_index(2, i => if i == first { deploy(1, by: dan) } else { measure(2, 50, by: dan) })
    statuses = (replies[first].status(), replies[1 - first].status())
    expect statuses == (204, 409) or statuses == (409, 201)
  })
}

test "whatever goes wrong, a deployment is saved whole or not at all, and a retry completes it" {
  set_time_limit(5m)
  with_server(() => {
    before = load_contested_deck()
    var after = copy before
    expect after.apply(:deploy(1), []) == "204"

    client = with_key("k")
    reply = simulate(() => deploy(1, by: client))
    listed = read_listings()
    expect listed == after.listings()
      or (listed == before.listings() and reply.end is not :status(204))
    expect deploy(1, by: client).status() == 204 and read_listings() == after.listings()
  })
}
