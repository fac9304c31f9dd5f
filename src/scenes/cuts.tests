// Cutting chain or rope. offers.tests has the cuts that a search proposes.
import sql
import tasks
import server/scenarios
import server/test_db
import /src/actions
import /src/model { Call, Gear }
import ./helpers/beside_model { load_deck, read_listings }
import ./helpers/calls {
  add_account, add_piece, add_site, add_voyage, cut, cut_body, discard, measure, release, reserve,
  try_discard,
}
import ./helpers/decks { load_long_chain, rig_north_shoal, with_twins_aboard }
import ./helpers/races { load_contested_deck, race_each }
import ./helpers/replies {
  fields_at, history_of, ids_at, is_bad_field, is_conflict, is_taken_by, tags_aboard,
}
import ./helpers/samples { deeper_site, long_chain, rope }
import ./helpers/server { admin, refusal_of, with_key, with_server }

with scenarios

test "a deckhand cuts a chain into two pieces, and either may keep its tag" {
  (tag, rest_tag) = each(("C1a", "C1"), ("c 1", "C1b"))
  with_server(() => {
    load_long_chain()
    expect admin().get("/pieces/5").json_at("cut_from") == "null"

    made = add_account("dan", "deckhand").post("/pieces/5/cut", cut_body("25.7", tag, rest_tag))
    expect made.status() == 201 and ids_at(made, "parts") == [6, 7]
    names = ["kind", "length_m", "weight_kg", "strength_kn", "place", "cut_from"]
    expect fields_at(made, "parts.0", names) == `"chain" 25.70 373.82 191.40 "aboard" 5`
    expect fields_at(made, "parts.1", names) == `"chain" 29.30 426.18 191.40 "aboard" 5`
    expect tags_aboard() == ["A1", "S1", "S2", "S3", tag, rest_tag]

    expect fields_at(cut(7, "10"), "parts.1", names) == `"chain" 19.30 280.72 191.40 "aboard" 7`
  })
}

test "both parts of a cut have the original's readings, and the original is never used again" {
  with_server(() => {
    load_long_chain(long_chain.worn(5, at: "2026-03-01T00:00:00Z"))
    expect measure(5, 20, "2026-09-01T00:00:00Z").status() == 201
    expect measure(5, 12.5, "2026-09-01T00:00:00Z").status() == 201
    expect measure(5, 30, "2026-06-01T00:00:00Z").status() == 201

    history = history_of(5)
    expect history.map(reading => reading.wear_percent) == [12.5, 20, 30, 5]
    made = cut(5, "20")
    expect ids_at(made, "parts") == [6, 7] and history_of(6) == history and history_of(7) == history
    for path in ["parts.0", "parts.1"] {
      expect fields_at(made, path, ["wear_percent", "strength_kn"]) == "12.5 191.40"
    }

    expect measure(6, 45).json_at("strength_kn") == "75.62"
    expect admin().get("/pieces/7").json_at("strength_kn") == "191.40"

    listed = ["aboard", "deployed", "discarded", "cut"].map(place => {
      ids_at(admin().get("/pieces?place={place}"), "items")
    })

    expect listed == [[1, 2, 3, 4, 6, 7], [], [], [5]]
    expect admin().get("/pieces/5").json_at("length_m") == "55.00" and history_of(5) == history
    expect is_conflict(measure(5, 10), "not_aboard")
    expect is_conflict(try_discard(5), "not_aboard")
    expect is_conflict(cut(5, "10", "Y1", "Y2"), "not_aboard")
    expect is_conflict(reserve([1, 2, 5, 3]), "not_aboard")
  })
}

// ## Refusals

test "a cut that's refused changes nothing" {
  with_server(() => {
    load_long_chain()
    rope = add_piece(rope("R1", 100, 10))
    before = test_db.rows("select piece::text from piece order by id")

    for id in [1, 2] { expect is_conflict(cut(id, "0.1"), "not_cuttable") }
    for length_m in ["0", "55", "60", "-1", "20.001"] {
      expect is_bad_field(cut(5, length_m), "length_m")
    }

    expect is_bad_field(cut(rope, "99.91"), "length_m")
    expect is_bad_field(cut(5, "20", "X1", "x 1"), "rest_tag")
    expect is_bad_field(cut(5, "20", "X1", " "), "rest_tag")
    expect is_bad_field(cut(5, "20", " ", "X1"), "tag")
    expect is_taken_by(cut(5, "20", "X1", "s2"), 3, "S2")
    expect test_db.rows("select piece::text from piece order by id") == before

    expect fields_at(cut(rope, "99.9"), "parts.1", ["length_m", "weight_kg"]) == "0.10 0.01"
  })
}

test "of several reasons to refuse a cut, the first is given" {
  with_server(() => {
    load_long_chain()
    site_id = add_site(deeper_site)
    for voyage_id in [add_voyage(), 1] {
      expect reserve([1, 2, 5, 3], voyage_id, site_id).status() == 201
    }

    discard(3)  // Both moorings are now unfit.

    expect is_bad_field(cut(99, "0", " ", "S1"), "tag")
    expect cut(99, "0", "S1", "S1").status() == 404
    expect is_conflict(cut(3, "0", "S1", "S1"), "not_aboard")
    expect is_conflict(cut(2, "0", "S1", "S1"), "not_cuttable")
    for id in [1, 2] {
      refusal = cut(5, "0", "S1", "S1")
      expect is_conflict(refusal, "already_reserved")
      expect refusal.text_at("error") == "piece 5 is reserved for mooring {id}"
      expect release(id).status() == 204
    }

    expect is_bad_field(cut(5, "0", "S1", "S1"), "length_m")
    expect is_bad_field(cut(5, "20", "S1", "S1"), "rest_tag")
    expect is_taken_by(cut(5, "20", "S3", "S1"), 4, "S3")
  })
}

test "an older build's chain can be cut, but not under a tag that its twin has" {
  with_twins_aboard(() => {
    expect refusal_of(["update piece set tag = 'c 1' where id = 6"]) is none
    expect release(1).status() == 204
    expect is_taken_by(cut(3, "10", "X1", "C1"), 6, "c 1")
    expect fields_at(cut(3, "10"), "parts.0", ["wear_percent", "cut_from"]) == "12.5 3"
  })
}

// ## Calls at once, and retries

test "when five hands cut one chain at once, just one does, and a retry cuts nothing" {
  set_time_limit(2m)
  with_server(() => {
    load_long_chain()
    replies = simulate(
      only: [],
      () => tasks.map_index(5, hand => cut(5, "20", "X{hand}", "Y{hand}", by: with_key("k{hand}"))),
    )
    expect replies.count(reply => is_conflict(reply, "not_aboard")) == 4
    winner = replies.find_where(reply => reply.status() == 201) else panic("no cut was made")
    expect ids_at(cut(5, "20", "X{winner}", "Y{winner}", by: with_key("k{winner}")), "parts")
      == ids_at(replies[winner], "parts")
    expect test_db.rows("select place, length_m::text from piece where id >= 5 order by id")
      == [["cut", "55.00"], ["aboard", "20.00"], ["aboard", "35.00"]]
  })
}

test "of a cut and a reservation of one chain at once, exactly one is accepted" {
  set_time_limit(2m)
  first = each(0, 1)
  with_server(() => {
    load_long_chain()
    (voyage_id, site_id) = (add_voyage(), add_site(deeper_site))
    replies = simulate(only: [], () => tasks.map_index(2, at => {
      if at == first { cut(5, "20") } else { reserve([1, 2, 5, 3], voyage_id, site_id) }
    }))

    (cutting, reserving) = (replies[first], replies[1 - first])
    expect (cutting.status() == 201 and is_conflict(reserving, "not_aboard"))
      or (reserving.status() == 201 and is_conflict(cutting, "already_reserved"))
  })
}

// Each of these wants chain 11, or one of the tags of its parts.
const rivals_for_a_cut: List<Call> = [
  :cut(11, 5, "X", "Y"),
  :cut(12, 5, "y", "Z"),
  :record(Gear { ..actions.gear[3], tag: "X" }),
  :record(Gear { ..actions.gear[3], tag: "y " }),
  :measure(11, 30, :now),
  :discard(11),
  :reserve(1, 1, [3, 6, 11, 7, 12, 8]),
]

test "a cut and another call at once end as they would one after the other" {
  set_time_limit(5m)
  race_each(rivals_for_a_cut[0], rivals_for_a_cut, load_contested_deck)
}

test "whatever goes wrong, a cut is saved whole or not at all, and a retry completes it" {
  set_time_limit(5m)
  with_server(() => {
    before = load_deck()
    _ = simulate(() => cut(9, "20", "X1", "Y1", by: with_key("k1")))
    listed = read_listings()

    var after = copy before
    parts = ids_at(cut(9, "20", "X1", "Y1", by: with_key("k1")), "parts")
    expect after.apply(:cut(9, 20, "X1", "Y1"), parts) == "201"
    expect listed == before.listings() or listed == after.listings()
    expect read_listings() == after.listings()
  })
}

// ## The database's own check

// Cuts README.md's chain as a route with a bug might, with one more statement for the bug.
fn refusal_of_cut(slip: sql.Statement) -> Text? {
  refusal_of([
    "update piece set place = 'cut' where id = 3",
    """
      insert into piece (id, tag, kind, length_m, weight_kg, rated_strength_kn, cut_from)
      values (5, 'X1', 'chain', 11, 160, 250, 3), (6, 'X2', 'chain', 16.5, 240, 250, 3)
      """,
    """
      insert into measurement (piece_id, wear_percent, measured_at)
      select part, wear_percent, measured_at from measurement, generate_series(5, 6) part
      where piece_id = 3
      """,
    slip,
  ])
}

test "the database itself refuses to cut a reserved piece, or to change gear or wear by a cut" {
  broken = "it broke the rule cut_is_sound"
  with_server(() => {
    rig_north_shoal()
    expect refusal_of_cut("select 1") == broken
    expect release(1).status() == 204

    slips: List<sql.Statement> = [
      "update piece set length_m = 11.01 where id = 5",
      "update piece set weight_kg = 239.99 where id = 6",
      "update piece set rated_strength_kn = 251 where id = 5",
      "update piece set kind = 'rope' where id = 6",
      "update measurement set wear_percent = 0 where piece_id = 6",
      "delete from measurement where piece_id = 5",
      "update piece set cut_from = null",
    ]
    for slip in slips { expect refusal_of_cut(slip) == broken }

    expect refusal_of_cut("select 1") is none
    expect refusal_of(["update piece set place = 'aboard' where id = 3"]) == broken
  })
}
