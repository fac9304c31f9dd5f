// Runs the real server beside a database of its own, on a simulated network and clock. The clock
// starts on 2027-03-01, just after 09:00.
import sql
import server/db
import server/scenarios { TestClient, as_user }
import server/test_db
import /src/database { Migrations }
import /src/main

pub const admin_token: Str = "the admin's token for tests"
const settings: [Str] = ["ADMIN_TOKEN={admin_token}"]

pub fn with_server(scene: fn()) {
  test_db.run(main.main, Migrations.steps, settings: settings, scene)
}

// The builds that a crew may be upgrading from, and how many of the migrations each had. A step's
// name can't be read, but steps are only ever added at the end, so these counts stay true.
pub table OlderBuild       | step_count: Size {
  before_fixed_admin_token | 8   // up to add_deployed_at
  before_database_rules    | 9   // up to first_admin_has_no_token
  before_tag_spellings     | 11  // up to deployed_mooring_is_safe
  before_reused_tags       | 16  // up to cut_is_sound
}

// Starts the server on the rows that an older build left.
pub fn with_upgraded_server(older: OlderBuild, rows: [Sql], scene: fn()) {
  steps = Migrations.steps[..older.step_count]
  test_db.run(main.main, steps, settings: settings, inserts: rows, scene)
}

pub fn with_token(name: Str, token: Str) -> TestClient {
  as_user(name).with_header("authorization", "Bearer {token}")
}

pub fn admin() -> TestClient { with_token("admin", admin_token) }

pub fn with_key(key: Str, client: TestClient = admin()) -> TestClient {
  client.with_header("idempotency-key", key)
}

// ## Reaching past the routes

// Every column of every piece, reading, mooring and reservation.
pub fn stored_deck() -> List<List<Text?>> {
  test_db.rows("""
    select piece::text from piece union all select measurement::text from measurement
    union all select mooring::text from mooring union all select reservation::text from reservation
    order by 1
    """)
}

// Sends the statements as one transaction, and returns why the database refused it.
pub fn refusal_of(statements: [sql.Statement]) -> Text? {
  with db.Pool = db.new_pool(), db.Db = test_db.of_scene() {
    db.transaction(tx => for statement in statements { tx.execute(statement) }) catch e {
      return "{e.reason}"
    }
  }

  none
}
