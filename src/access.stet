// Who is calling, and which rows they may reach. The service belongs to one crew, so everyone who
// is signed in sees the same deck. A statement takes each table from one of these functions.

import error
import json { Json }
import keys
import sql { Row }
import server/auth
import server/db { Tx }
import server/http { SignedIn, Staff }
import server/row_ids
import server/tables
import server/verbs

// ## Callers

// In order of rank, since the library knows a role by its number.
pub type Role = deckhand | engineer | admin
pub Role is Json
pub Role is Row

// The first migration adds this account. Its token is the ADMIN_TOKEN setting alone.
pub const first_admin_id = 1

// What a request signed in with. Every token but the first admin's is stored, as its hash.
pub type Token = setting | stored(account_id: Int, hash: [u8; 32])

fn Token.account_id(self) -> Text {
  match self {
    :setting => "{first_admin_id}"
    :stored(id, _) => "{id}"
  }
}

data TokenOwner is Row { id: Int, role: Role }

pub fn sign_in(request: http.SignInRequest, admin_token: keys.Key) -> auth.SignIn<Token> {
  proof = auth.verify_key("ADMIN_TOKEN", request.bearer(), admin_token) catch e {
    return auth.key_unavailable(e)
  }

  if proof is not none {
    return auth.by_proof_lookup_with_id(
      proof,
      _ => :found(Token.setting, Int(Role.admin)),
      Token.account_id,
    )
  }

  auth.by_hash_with_id(request.bearer(), find_owner, Token.account_id)
}

fn find_owner(take hash: [u8; 32]) -> auth.LookupResult<Token> {
  owner = Accounts.whole().find_by_token<TokenOwner>("token_hash", hash) else return :unknown
  :found(:stored(owner.id, hash), Int(owner.role))
}

// A token can be replaced after `sign_in` has run. So each caller below is admitted by this, which
// for a change is in the change's own transaction.
fn check_token(edit tx: Tx, by: SignedIn<Token>) {
  :stored(_, hash) = by.id else return
  if tx.one<Int>("select id from {Accounts.readable(by.owner())} where token_hash = {hash}")
      is none {
    fail error.new(401, "that token has been replaced")
  }
}

// Anyone who is signed in, whatever their role.
pub check Crew {}

pub Crew is verbs.Caller<Token> {
  checks = ["token"]
  fn admit(take by: SignedIn<Token>, _: (), edit tx: Tx) -> Crew {
    check_token(edit tx, by)
    Crew {}
  }
}

// An engineer or an admin.
pub check Engineer { pub crew: Crew }

pub Engineer is verbs.Caller<Token> {
  checks = ["token"]
  role = Int(Role.engineer)
  fn admit(take by: SignedIn<Token>, _: (), edit tx: Tx) -> Engineer {
    Engineer { crew: Crew.admit(by, (), edit tx) }
  }
}

pub check Admin { staff: Staff<Token> }

pub Admin is verbs.Caller<Token> {
  checks = ["token"]
  fn admit(take by: Staff<Token>, _: (), edit tx: Tx) -> Admin {
    check_token(edit tx, http.caller_of_staff(by))
    Admin { staff: by }
  }
}

// ## Tables

pub type Accounts {}

Accounts is tables.OfMember {
  name = "account"
  member_column = "id"
}

pub fn accounts(admin: Admin) -> sql.Writable<Accounts, sql.Everyone> {
  Accounts.whole().for_staff(admin.staff)
}

pub type Voyages {}
Voyages is tables.Shared { name = "voyage" }

pub Voyages is row_ids.Table {
  Key = Int
  fn column() -> row_ids.Column { Voyages.whole().ids_in("id") }
}

pub fn voyages(_: Crew) -> sql.Writable<Voyages, sql.Everyone> { Voyages.rows() }

pub type Pieces {}
Pieces is tables.Shared { name = "piece" }

pub fn pieces(_: Crew) -> sql.Writable<Pieces, sql.Everyone> { Pieces.rows() }

pub type Measurements {}
Measurements is tables.Shared { name = "measurement" }

pub fn measurements(_: Crew) -> sql.Writable<Measurements, sql.Everyone> { Measurements.rows() }

pub type Sites {}
Sites is tables.Shared { name = "site" }

pub fn sites(_: Crew) -> sql.Rows<Sites> { Sites.rows().read_only() }
pub fn sites_to_edit(_: Engineer) -> sql.Writable<Sites, sql.Everyone> { Sites.rows() }

pub type Moorings {}
Moorings is tables.Shared { name = "mooring" }

pub fn moorings(_: Crew) -> sql.Writable<Moorings, sql.Everyone> { Moorings.rows() }

pub type Reservations {}
Reservations is tables.Shared { name = "reservation" }

pub fn reservations(_: Crew) -> sql.Writable<Reservations, sql.Everyone> { Reservations.rows() }
