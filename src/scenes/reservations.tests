// Reserving a mooring's pieces, and releasing them.
import error
import sql
import tasks
import server/db
import server/scenarios { kill, start, wait }
import server/test_db
import /src/model { Tenths }
import ./helpers/calls {
  add_account, add_piece, add_voyage, deploy, discard, measure, release, reserve, revise_site,
}
import ./helpers/decks { put_to_sea, rig_north_shoal }
import ./helpers/replies { ids_at, is_conflict }
import ./helpers/samples { NewSite, chain, north_shoal, rope, shoal }
import ./helpers/server { admin, refusal_of, with_key, with_server, with_upgraded_server }

with scenarios

test "a piece is reserved for one mooring on a voyage, until that's released" {
  with_server(() => {
    dan = put_to_sea()
    first = reserve([5, 4, 3, 2], by: dan)
    expect first.status() == 201 and ids_at(first, "pieces") == [5, 4, 3, 2]
    expect reserve([1, 6, 7, 4], by: dan).text_at("error") == "piece 4 is reserved for mooring 1"
    expect reserve([1, 6, 7, 4], add_voyage(by: dan), by: dan).status() == 201
    expect ids_at(dan.get("/voyages/1/moorings"), "items") == [1]

    expect release(1, by: dan).status() == 204 and dan.get("/moorings/1").status() == 404
    expect reserve([1, 6, 7, 4], by: dan).status() == 201
  })
}

test "an unsafe assembly is refused, with the reason" {
  with_server(() => {
    dan = put_to_sea()
    expect is_conflict(reserve([], by: dan), "out_of_order")
    expect is_conflict(reserve([1, 2, 3, 2], by: dan), "repeated")
    expect is_conflict(reserve([1, 2, 3, 4, 7, 8], by: dan), "swings_too_far")
    short = add_piece(rope("R", 34, 9), by: dan)
    expect is_conflict(reserve([1, 2, short, 4], by: dan), "too_short")
    heavy = add_piece(chain("H", 36, 397), by: dan)
    expect is_conflict(reserve([1, 2, heavy, 4], by: dan), "too_heavy")

    expect reserve([1, 2, 3, 99], by: dan).text_at("error") == "there's no piece 99"
    expect reserve([1, 2, 3, 4], voyage_id: 9, by: dan).text_at("error") == "there's no voyage 9"
    expect reserve([1, 2, 3, 4], site_id: 9, by: dan).text_at("error") == "there's no site 9"

    _ = measure(4, 11, by: dan)
    expect reserve([1, 2, 3, 4], by: dan).text_at("error")
      == "piece 4 is too weak at its latest wear"
    expect dan.get("/voyages/1/moorings").int_at("items.size") == 0
  })
}

test "a reserved mooring is judged by the latest wear, site and stock" {
  with_server(() => {
    dan = put_to_sea()
    expect reserve([1, 2, 3, 4], by: dan).text_at("status") == "ready"

    expect measure(4, 11, by: dan).status() == 201
    worn = dan.get("/moorings/1")
    expect worn.text_at("status") == "unfit" and worn.int_at("weakest.id") == 4
    expect worn.json_at("faults") == `[{"problem":"too_weak","piece_id":4}]`
    expect dan.get("/voyages/1/moorings").text_at("items.0.status") == "unfit"
    _ = measure(4, 10, by: dan)
    expect dan.get("/moorings/1").text_at("status") == "ready"

    revise_site(NewSite { ..shoal, buoy_allowed_load_kg: 353 })
    discard(2, by: dan)
    expect dan.get("/moorings/1").json_at("faults")
      == `[{"problem":"not_aboard","piece_id":2},{"problem":"too_heavy"}]`
  })
}

// ## Calls at once, and retries

test "when two hands reserve one shackle at once, only one gets it" {
  with_server(() => {
    hands = [put_to_sea(), add_account("bo", "deckhand")]
    wanted = [[1, 2, 3, 4], [5, 6, 7, 4]]
    replies = tasks.map_index(2, i => reserve(wanted[i], by: hands[i]))
    expect replies.map(reply => reply.status()).sorted() == [201, 409]
    expect replies.any(reply => is_conflict(reply, "already_reserved"))
    expect admin().get("/voyages/1/moorings").int_at("items.size") == 1
  })
}

test "a retry reserves once, whatever went wrong the first time" {
  set_time_limit(5m)
  with_server(() => {
    dan = with_key("k", put_to_sea())
    _ = simulate(() => reserve([1, 2, 3, 4], by: dan))
    expect ids_at(reserve([1, 2, 3, 4], by: dan), "pieces") == [1, 2, 3, 4]
    expect dan.get("/voyages/1/moorings").int_at("items.size") == 1
  })
}

test "a retry after a restart doesn't repeat a status that's out of date" {
  with_server(() => {
    dan = with_key("k", put_to_sea())
    expect reserve([1, 2, 3, 4], by: dan).text_at("status") == "ready"
    _ = measure(3, 40)
    kill()
    start([])
    expect reserve([1, 2, 3, 4], by: dan).text_at("status") == "unfit"
  })
}

// ## The database's own checks

test "the database itself refuses a second reservation of a piece" {
  with_server(() => {
    dan = put_to_sea()
    _ = reserve([1, 2, 3, 4], by: dan)
    _ = reserve([5, 6, 7, 8], by: dan)
    with db.Pool = db.new_pool(), db.Db = test_db.of_scene() {
      expect db.transaction(
        tx => tx.execute("update reservation set piece_id = 4 where piece_id = 8")
      ) fails error.Error { cause: :duplicate("reserved_once_per_voyage"), .. }
    }
  })
}

// Tries what a route with a bug might: to deploy mooring 1, and to copy it to a new voyage.
fn expect_database_to_refuse_mooring() {
  expect refusal_of(["update mooring set deployed_at = now() where id = 1"])
    == "it broke the rule deployed_mooring_is_safe"

  expect refusal_of([
    "insert into voyage values (99, 'Autumn round')",
    "insert into mooring (id, voyage_id, site_id) values (99, 99, 1)",
    "insert into reservation select 99, position, 99, piece_id from reservation",
  ]) == "it broke the rule reserved_mooring_is_safe"
}

test "the database itself refuses a mooring that's just past a limit, and takes one that's on it" {
  // With these, the limits of strength and of swing are whole hundredths.
  site = NewSite { ..north_shoal, safety_factor: 4, low_tide_depth_m: 16.68 }
  (past_limit, on_limit) = each(
    (NewSite { ..site, design_load_kn: 32.01 }, NewSite { ..site, design_load_kn: 32 }),
    (
      NewSite { ..site, buoy_allowed_load_kg: 406.99 },
      NewSite { ..site, buoy_allowed_load_kg: 407 },
    ),
    (NewSite { ..site, high_tide_depth_m: 23.81 }, NewSite { ..site, high_tide_depth_m: 23.8 }),
    (NewSite { ..site, swing_radius_m: 22.23 }, NewSite { ..site, swing_radius_m: 22.24 }),
  )

  with_server(() => {
    rig_north_shoal()
    revise_site(past_limit)
    expect_database_to_refuse_mooring()

    revise_site(on_limit)
    expect reserve([1, 2, 3, 4], add_voyage()).status() == 201
    expect deploy(1).status() == 204
  })
}

test "the database goes by the latest wear of every piece" {
  piece_id = each(1..=4)
  with_server(() => {
    rig_north_shoal()
    wait(3h)
    for (wear_percent, hour) in [(0, 11), (60, 11), (0, 10)] {
      expect measure(piece_id, Tenths(wear_percent), "2027-03-01T{hour}:00:00Z").status() == 201
    }

    expect_database_to_refuse_mooring()
  })
}

test "an unfit mooring from an older build doesn't stop the upgrade, and can be released" {
  rows: List<Sql> = [
    "insert into voyage (name) values ('Spring round')",
    "insert into site values (1, 'Shoal', 30, 33, 40, 27, 400, 1000, 3, 2)",
    """
      insert into piece (tag, kind, length_m, weight_kg, rated_strength_kn) values
      ('A1', 'anchor', 0, 1000, 100), ('S1', 'connector', 0.2, 2, 100),
      ('C1', 'chain', 36, 350, 100), ('S2', 'connector', 0.2, 2, 100)
      """,
    "insert into measurement (piece_id, wear_percent, measured_at) select id, 50, now() from piece",
    "insert into mooring (voyage_id, site_id) values (1, 1)",
    "insert into reservation select 1, id - 1, 1, id from piece",
  ]

  with_upgraded_server(:before_database_rules, rows, () => {
    expect admin().get("/moorings/1").text_at("status") == "unfit"
    expect_database_to_refuse_mooring()
    expect release(1).status() == 204
  })
}
