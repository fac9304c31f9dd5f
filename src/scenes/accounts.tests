// Accounts, and the tokens that sign them in.
import error
import json
import sql
import tasks
import server/db
import server/scenarios { anonymous, kill, start }
import server/test_db
import /src/access { Role }
import ./helpers/calls { add_account, replace_token_during }
import ./helpers/replies { is_conflict }
import ./helpers/server { admin, admin_token, with_server, with_token, with_upgraded_server }

with scenarios

// The role that a token signs in with, going by which routes get as far as reading an empty body.
fn role_of(token: Str) -> Role? {
  client = with_token("account", token)
  match ["/voyages", "/sites", "/accounts"].map(path => client.post(path, "\{}").status()) {
    [401, 401, 401] => none
    [400, 403, 403] => :deckhand
    [400, 400, 403] => :engineer
    [400, 400, 400] => :admin
    else => panic("the token is neither accepted nor refused")
  }
}

// ## Replacing a token

test "only an admin hands out tokens, and a new token ends the last one" {
  with_server(() => {
    ann = add_account("ann", "engineer")
    expect ann.get("/voyages").status() == 200 and anonymous().get("/voyages").status() == 401
    expect ann.post("/accounts/2/token", "").status() == 403
    expect admin().post("/accounts/2/token", "").status() == 201
    expect ann.get("/voyages").status() == 401
  })
}

test "a second admin replaces their own token" {
  with_server(() => {
    ada = add_account("ada", "admin")
    renewed = with_token("ada", ada.post("/accounts/2/token", "").text_at("token"))
    expect renewed.post("/accounts", `{"name":"bo","role":"deckhand"}`).status() == 201
    expect ada.get("/voyages").status() == 401
  })
}

// An account's role, the token that it has now, and those that it had before.
data Account { role: Role, token: Text?, replaced: List<Text> = [] }

// `replace_token` counts round the accounts that there are.
type AccountAction = add(Role) | replace_token(u8)
type AccountActions = List<AccountAction> where it.size <= 8

test "a token that's handed out signs its owner in, and those that it replaced don't" (
  actions: AccountActions,
) {
  with_server(() => {
    var expected: List<Account> = [Account { role: :admin, token: admin_token }]
    for action in actions {
      match action {
        :add(role) => {
          body = json.object().text("name", "ann").text("role", role.name).finish()
          expect admin().post("/accounts", body).int_at("id") == expected.size + 1
          expected.push(Account { role, token: none })
        }
        :replace_token(turn) => {
          at = Int(turn) % expected.size
          reply = admin().post("/accounts/{at + 1}/token", "")
          edit account = expected[at]
          if reply.status() == 201 {
            if account.token is some(last) { account.replaced.push(last) }
            account.token = reply.text_at("token")
          } else {
            expect account.token == admin_token and reply.status() == 409
          }
        }
      }
    }

    for account in expected {
      for token in account.replaced { expect role_of(token) is none }
      if account.token is some(token) { expect role_of(token) == account.role }
    }
  })
}

// ## The first admin

test "the first admin's token is a setting, which no call replaces" {
  with_server(() => {
    (ada, eve) = (add_account("ada", "admin"), add_account("eve", "engineer"))
    accounts_before = test_db.rows("select account::text from account order by id")
    for client in [admin(), ada] {
      refusal = client.post("/accounts/1/token", "")
      expect is_conflict(refusal, "token_is_a_setting")
      expect refusal.text_at("error").contains("change ADMIN_TOKEN and restart")
    }

    expect eve.post("/accounts/1/token", "").status() == 403
    expect admin().get("/voyages").status() == 200
    expect test_db.rows("select account::text from account order by id") == accounts_before
  })
}

test "changing ADMIN_TOKEN and restarting ends the first admin's last token" {
  with_server(() => {
    kill()
    start(["ADMIN_TOKEN=the admin's next token"])
    expect role_of("the admin's next token") == :admin and role_of(admin_token) is none
  })
}

test "the database itself refuses a token for the first admin" {
  with_server(() => {
    with db.Pool = db.new_pool(), db.Db = test_db.of_scene() {
      expect db.transaction(
        tx => tx.execute("update account set token_hash = sha256('a token') where id = 1")
      ) fails error.Error { cause: :constraint("first_admin_has_no_token"), .. }
    }
  })
}

test "a token that an older build gave the first admin is unknown, and other tokens are kept" {
  rows: List<Sql> = [
    "update account set token_hash = sha256('the first token') where id = 1",
    "insert into account (name, role, token_hash) values ('ada', 'admin', sha256('the second token'))",
  ]

  with_upgraded_server(:before_fixed_admin_token, rows, () => {
    expect with_token("ada", "the second token").get("/voyages").status() == 200
    expect with_token("first", "the first token").get("/voyages").status() == 401
    expect admin().get("/voyages").status() == 200
  })
}

// ## Calls at once

test "when an account's token is replaced twice at once, just one new token works" {
  with_server(() => {
    ann = add_account("ann", "engineer")
    tokens = tasks.map_index(2, _ => admin().post("/accounts/2/token", "").text_at("token"))
    statuses = tokens.map(token => with_token("ann", token).get("/voyages").status())
    expect statuses.sorted() == [200, 401] and ann.get("/voyages").status() == 401
  })
}

test "when two admins replace each other's tokens at once, only one of them does" {
  with_server(() => {
    admins = [add_account("ada", "admin"), add_account("bo", "admin")]
    statuses = simulate(only: [], () => {
      tasks.map_index(2, i => admins[i].post("/accounts/{3 - i}/token", "").status())
    })

    expect statuses.sorted() == [201, 401]
  })
}

test "a leaked token can't take its account back, by a request that began before it was replaced" {
  with_server(() => {
    thief = add_account("ada", "admin")
    (reply, token) = replace_token_during(thief, slow => slow.post("/accounts/2/token", "\{}"))
    expect reply.status() == 401 and role_of(token) == :admin
  })
}
