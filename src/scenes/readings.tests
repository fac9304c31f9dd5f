// Measuring wear, and which reading counts as the latest.
import server/scenarios { move_clock, wait }
import /src/model { Tenths }
import ./helpers/calls { add_account, add_piece, measure, reserve }
import ./helpers/decks { load_north_shoal }
import ./helpers/samples { a1, c1, chain, s1, s2 }
import ./helpers/server { admin, with_key, with_server }

with scenarios

// The clock starts on 2027-03-01, just after 09:00.
test "the latest measurement counts, whenever it was entered" {
  with_server(() => {
    ann = add_account("ann", "deckhand")
    id = add_piece(chain("C1", 27.5, 300).rated(100), by: ann)
    wait(3h)
    expect measure(id, 20, "2027-03-01T11:00:00Z", by: ann).json_at("strength_kn") == "64.00"
    expect measure(id, 5, "2027-03-01T10:00:00Z", by: ann).json_at("strength_kn") == "64.00"

    // A second reading for the same moment corrects the first.
    expect measure(id, 10, "2027-03-01T11:00:00Z", by: ann).json_at("strength_kn") == "81.00"
    expect measure(id, 0, "2072-03-01T11:00:00Z", by: ann).status() == 400
    expect measure(id, 50, by: ann).status() == 201
    expect ann.get("/pieces/{id}").json_at("strength_kn") == "25.00"

    history = ann.get("/pieces/{id}/measurements")
    expect history.int_at("items.size") == 5 and history.json_at("items.0.wear_percent") == "50.0"
    expect measure(99, 5, by: ann).status() == 404
      and ann.get("/pieces/99/measurements").status() == 404
  })
}

type Hour = Int where 0 <= it <= 23
type LogStep = set_clock(Hour) | measure_now | measure_at(Hour)
type LogSteps = List<LogStep> where it.size <= 12

test "a reading that's taken now counts, whatever the clock has done" (steps: LogSteps) {
  with_server(() => {
    id = add_piece(chain("C1", 27.5, 300).rated(100))
    var clock_hour = 9
    for at, step in steps {
      wear_percent = Tenths(at + 1)
      match step {
        :set_clock(hour) => {
          move_clock(1h * (hour - clock_hour))
          clock_hour = hour
        }
        :measure_at(hour) => {
          reply = measure(id, wear_percent, "2027-03-01T{hour.zero_pad(2)}:00:00Z")
          expect reply.status() == if hour <= clock_hour { 201 } else { 400 }
        }
        :measure_now => {
          expect measure(id, wear_percent).json_at("wear_percent") == "{wear_percent}"
          history = admin().get("/pieces/{id}/measurements")
          expect history.json_at("items.0.wear_percent") == "{wear_percent}"
        }
      }
    }
  })
}

// ## Late retries

test "a key lasts a day, and then an undated reading is saved again as the latest" {
  with_server(() => {
    load_north_shoal()
    expect measure(2, 22, by: with_key("k")).status() == 201 and measure(2, 50).status() == 201
    move_clock(23h)
    expect measure(2, 22, by: with_key("k")).json_at("strength_kn") == "50.00"
    move_clock(2h)
    expect measure(2, 22, by: with_key("k")).json_at("strength_kn") == "121.68"
  })
}

test "a dated reading doesn't count over a later one, however late it's retried" {
  dated = "2026-09-01T00:00:00Z"
  with_server(() => {
    load_north_shoal([a1, s1.worn(20, at: "2026-03-01T00:00:00Z"), c1, s2])
    expect reserve([1, 2, 3, 4]).status() == 201
    expect measure(2, 22, dated, by: with_key("k")).json_at("strength_kn") == "121.68"
    expect measure(2, 50).status() == 201

    move_clock(25h)
    for key in ["k", "a new key"] {
      retry = measure(2, 22, dated, by: with_key(key))
      expect retry.status() == 201 and retry.json_at("strength_kn") == "50.00"
      expect admin().get("/moorings/1").text_at("status") == "unfit"
    }
  })
}
