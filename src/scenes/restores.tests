// Putting a discarded piece back aboard.
import sql
import tasks
import server/db
import server/scenarios { Reply, anonymous, day, move_clock, wait }
import server/test_db
import /src/actions { Actions }
import /src/model { Call, Gear }
import ./helpers/beside_model { act, call_both, load_deck, record_both }
import ./helpers/calls {
  add_account, add_piece, cut, deploy, discard, measure, record, reserve, restore, search,
}
import ./helpers/decks { load_north_shoal, rig_north_shoal, with_twins_aboard }
import ./helpers/races { load_contested_deck, race_each }
import ./helpers/replies {
  faults_of, fields_at, history_of, ids_at, is_conflict, is_taken_by, offers_in, place_of,
  tags_aboard,
}
import ./helpers/samples { chain, connector }
import ./helpers/server {
  admin, refusal_of, stored_deck, with_key, with_server, with_upgraded_server,
}

with scenarios

test "a deckhand restores a discarded piece, which is shown and offered as before" {
  with_server(() => {
    load_north_shoal()
    shown = admin().get("/pieces/3").body
    discard(3)
    expect offers_in(search()) == []

    expect restore(3, by: add_account("dan", "deckhand")).status() == 204
    expect admin().get("/pieces/3").body == shown and tags_aboard() == ["A1", "S1", "C1", "S2"]
    expect admin().get("/pieces?place=discarded").int_at("items.size") == 0
    expect offers_in(search()) == [[1, 2, 3, 4]]
    expect fields_at(search(), "assemblies.0", ["length_m", "suspended_weight_kg"])
      == "27.80 407.00"
  })
}

test "a piece that's restored years later has the readings that it had, and is used again" {
  with_server(() => {
    load_north_shoal()
    expect measure(3, 20).status() == 201
    (readings, stored) = (admin().get("/pieces/3/measurements").body, stored_deck())
    discard(3)
    move_clock(day * 1000)

    expect restore(3).status() == 204 and stored_deck() == stored
    shown = admin().get("/pieces/3")
    expect shown.json_at("wear_percent") == "20.0" and shown.json_at("strength_kn") == "160.00"
    expect history_of(3).map(reading => reading.wear_percent) == [20, 12.5]
    expect admin().get("/pieces/3/measurements").body == readings

    expect measure(3, 25).status() == 201 and cut(3, "26").status() == 201
  })
}

test "a mooring is ready again once its piece is restored, and a deployed piece isn't restored" {
  with_server(() => {
    rig_north_shoal()
    discard(2)
    unfit = admin().get("/moorings/1")
    expect unfit.text_at("status") == "unfit" and faults_of(unfit) == ["not_aboard 2"]

    expect restore(2).status() == 204
    ready = admin().get("/moorings/1")
    expect ready.text_at("status") == "ready" and faults_of(ready) == []
    expect deploy(1).status() == 204
    expect is_conflict(restore(2), "not_discarded") and place_of(2) == "deployed"
  })
}

test "a piece that was too weak for its mooring still is when it's restored" {
  with_server(() => {
    rig_north_shoal()
    expect measure(2, 40).status() == 201
    discard(2)
    expect restore(2).status() == 204

    shown = admin().get("/moorings/1")
    expect shown.text_at("status") == "unfit" and faults_of(shown) == ["too_weak 2"]
    expect shown.json_at("pieces.1.strength_kn") == "72.00"
    expect shown.json_at("required_strength_kn") == "90.00"
  })
}

test "a part of a cut is restored, and the original isn't" {
  with_server(() => {
    load_north_shoal()
    expect ids_at(cut(3, "26", "C1a", "C1b"), "parts") == [5, 6]
    expect is_conflict(restore(3), "not_discarded") and place_of(3) == "cut"

    discard(6)
    expect restore(6).status() == 204
    names = ["id", "place", "length_m", "weight_kg", "cut_from"]
    expect fields_at(admin().get("/pieces"), "items.4", names) == `6 "aboard" 1.50 21.81 3`
  })
}

test "a restore that's refused changes nothing" {
  with_server(() => {
    load_north_shoal()
    discard(4)
    stored = stored_deck()
    expect is_conflict(restore(1), "not_discarded")
    expect restore(999).status() == 404 and restore(4, by: anonymous()).status() == 401
    expect stored_deck() == stored
  })
}

test "after drawn calls, discarding any piece and restoring it leaves every row as it was" (
  drawn: Actions,
) {
  set_time_limit(5m)
  with_server(() => {
    var deck = load_deck()
    for action in drawn { _ = act(edit deck, action) }

    stored = stored_deck()
    for id, item in deck.pieces {
      if item.place != "aboard" { continue }
      discard(id)
      expect restore(id).status() == 204 and stored_deck() == stored
    }
  })
}

// ## Tags that were used again

fn is_reused_by(reply: Reply, id: Int) -> Bool {
  is_conflict(reply, "tag_reused") and reply.text_at("error") == "piece {id} has since had that tag"
}

test "a shackle that was recorded again isn't restored while its new id is aboard" {
  tag = each("S1", "s 1")
  with_server(() => {
    rig_north_shoal()
    discard(2)
    expect record(connector(tag)).int_at("id") == 5
    stored = stored_deck()
    expect is_taken_by(restore(2, by: with_key("k1")), 5, tag) and stored_deck() == stored

    discard(5)
    expect is_reused_by(restore(2, by: with_key("k1")), 5)
    expect restore(5, by: with_key("k1")).status() == 204
      and tags_aboard() == ["A1", "C1", "S2", tag]
  })
}

test "a shackle that was found worn under a new id isn't restored under its old one" {
  with_server(() => {
    rig_north_shoal()
    discard(2)
    expect record(connector("S1")).int_at("id") == 5 and measure(5, 50).status() == 201
    expect is_taken_by(restore(2), 5, "S1")

    discard(5)
    stored = stored_deck()
    expect is_reused_by(restore(2), 5) and stored_deck() == stored
    shown = admin().get("/moorings/1")
    expect shown.text_at("status") == "unfit" and faults_of(shown) == ["not_aboard 2"]
    expect is_conflict(deploy(1), "not_aboard")

    expect restore(5).status() == 204
    expect admin().get("/pieces/5").json_at("strength_kn") == "50.00"
  })
}

test "a shackle that was deployed under a new id isn't restored under its old one" {
  with_server(() => {
    load_north_shoal()
    discard(2)
    expect record(connector("s 1")).int_at("id") == 5
    expect reserve([1, 5, 3, 4]).status() == 201 and deploy(1).status() == 204
    expect is_reused_by(restore(2), 5)
    expect is_conflict(restore(5), "not_discarded")
  })
}

test "a chain that was cut under a new id isn't restored beside its parts" {
  with_server(() => {
    load_north_shoal()
    discard(3)
    expect add_piece(chain("C1", 27.5, 400)) == 5 and cut(5, "10", "C1a", "C1b").status() == 201
    expect is_reused_by(restore(3), 5)
    expect test_db.rows(
      "select sum(length_m)::text from piece where kind = 'chain' and place = 'aboard'"
    ) == [["27.50"]]
  })
}

// Piece 3 was cut, and its rest, piece 6, kept its tag. Pieces 4, 7 and 8 were each S2 in turn. All
// but piece 3 are discarded.
fn expect_only_the_last_of_each_tag_to_be_restored() {
  expect restore(6).status() == 204
  for id in [4, 7] { expect is_reused_by(restore(id), 8) }
  expect restore(8).status() == 204
}

test "only the last piece that had a tag is restored, and a refusal names it" {
  with_server(() => {
    load_north_shoal()
    expect ids_at(cut(3, "20", "C1a", "C1"), "parts") == [5, 6]
    for id in [6, 4] { discard(id) }
    for _ in 0..2 { discard(record(connector("S2")).int_at("id")) }
    expect_only_the_last_of_each_tag_to_be_restored()
  })
}

// ## What an older build left

test "a tag that was used again before an upgrade still stops a restore" {
  rows: List<Sql> = [
    """
      insert into piece (tag, kind, length_m, weight_kg, rated_strength_kn, place, cut_from) values
      ('A1', 'anchor', 0, 2000, 300, 'aboard', null),
      ('S1', 'connector', 0.15, 3.5, 200, 'aboard', null),
      ('C1', 'chain', 27.5, 400, 250, 'cut', null),
      ('S2', 'connector', 0.15, 3.5, 200, 'discarded', null),
      ('C1a', 'chain', 20, 290.91, 250, 'aboard', 3),
      ('C1', 'chain', 7.5, 109.09, 250, 'discarded', 3),
      ('S2', 'connector', 0.15, 3.5, 200, 'discarded', null),
      ('S2', 'connector', 0.15, 3.5, 200, 'discarded', null)
      """,
    "insert into measurement (piece_id, wear_percent, measured_at) select id, 0, now() from piece",
  ]

  with_upgraded_server(:before_reused_tags, rows, expect_only_the_last_of_each_tag_to_be_restored)
}

test "what an older build discarded is restored, even with a blank tag, but not beside its twin" {
  rows: List<Sql> = [
    """
      insert into piece (tag, kind, length_m, weight_kg, rated_strength_kn, place)
      select tag, 'connector', 0.15, 3.5, 200, 'discarded'
      from unnest(array['S1', 's1 ', ' ', '  ']) tag
      """,
    "insert into measurement (piece_id, wear_percent, measured_at) select id, 20, now() from piece",
  ]

  with_upgraded_server(:before_tag_spellings, rows, () => {
    for (id, tag) in [(2, "s1 "), (4, "  ")] {
      expect is_reused_by(restore(id - 1), id)
      shown = admin().get("/pieces/{id}").body
      expect restore(id).status() == 204
      expect admin().get("/pieces/{id}").body == shown.replace("discarded", "aboard")
      expect is_taken_by(restore(id - 1), id, tag)
    }
  })
}

test "an older build's twin is restored once the lower id has left the deck, and not before" {
  with_twins_aboard(() => {
    discard(5)
    expect is_taken_by(restore(5), 2, "S1")
    expect deploy(1).status() == 204 and restore(5).status() == 204
  })
}

// ## Calls at once, and retries

test "when five hands restore one piece at once, just one does, and a retry restores nothing" {
  set_time_limit(2m)
  with_server(() => {
    load_north_shoal()
    discard(4)
    replies =
      simulate(only: [], () => tasks.map_index(5, hand => restore(4, by: with_key("k{hand}"))))
    expect replies.count(reply => is_conflict(reply, "not_discarded")) == 4
    winner = replies.find_where(reply => reply.status() == 204) else panic("it wasn't restored")

    discard(4)
    expect restore(4, by: with_key("k{winner}")).status() == 204 and place_of(4) == "discarded"
  })
}

test "a restore gets tag_taken if its tag is taken between its lookup and its write" {
  with_server(() => {
    load_north_shoal()
    discard(2)
    (_, reply) = tasks.all(
      () => {
        with db.Pool = db.new_pool(), db.Db = test_db.of_scene() {
          db.transaction_no_retry(tx => {
            _ = tx.execute_and_count("insert into piece values (5, 'S1', 'connector', 0, 1, 200)")
            wait(1s)
          })
        }
      },
      () => {
        wait(500ms)
        restore(2)
      },
    )

    expect is_conflict(reply, "tag_taken") and place_of(2) == "discarded"
    expect is_taken_by(restore(2), 5, "S1")
  })
}

// Each of these wants piece 14, or its tag. Pieces 5 and 13 were discarded with that tag before it.
const rivals_for_a_restore: List<Call> = [
  :restore(14),
  :restore(13),
  :restore(5),
  :record(actions.gear[4]),
  :record(Gear { ..actions.gear[4], tag: "s 2" }),
  :cut(11, 5, "X", "S2"),
  :cut(11, 5, "s 2", "X"),
  :measure(14, 30, :now),
  :discard(14),
  :deploy(3),
]

test "a restore and another call at once end as they would one after the other" {
  set_time_limit(5m)
  race_each(:restore(14), rivals_for_a_restore, () => {
    var deck = load_contested_deck()
    for (id, tag) in [(5, "s 2"), (13, "S2")] {
      expect call_both(edit deck, :discard(id)) == "204"
      record_both(edit deck, tag)
    }

    expect call_both(edit deck, :reserve(1, 1, [3, 14, 10, 7])) == "201"
    expect call_both(edit deck, :discard(14)) == "204"
    deck
  })
}

test "whatever goes wrong, a restore that's answered is saved, and a retry completes it" {
  set_time_limit(5m)
  with_server(() => {
    rig_north_shoal()
    stored = stored_deck()
    discard(2)
    reply = simulate(() => restore(2, by: with_key("k1")))
    expect place_of(2) == "aboard" or reply.end is not :status(204)
    expect restore(2, by: with_key("k1")).status() == 204 and stored_deck() == stored
  })
}

// ## The database's own check

test "the database itself refuses to bring a piece back once a later one has had its tag" {
  place = each("aboard", "discarded", "deployed")
  with_server(() => {
    load_north_shoal()
    discard(2)
    expect record(connector("s 1")).int_at("id") == 5
    expect refusal_of(["update piece set place = {place} where id = 5"]) is none
    expect refusal_of(["update piece set place = 'aboard' where id = 2"])
      == "it broke the rule restored_is_last_with_tag"
    expect refusal_of(["update piece set place = 'aboard' where id = 5"]) is none
  })
}
