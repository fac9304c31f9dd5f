// Who is calling, and which rows they may reach. The service belongs to one crew, so everyone who
// is signed in sees the same deck. A statement takes each table from one of these functions.

import json { Json }
import keys
import sql { Row }
import server/auth
import server/http { SignedIn, Staff }
import server/row_ids
import server/tables
import server/verbs

// ## Callers

// In order of rank, since the library knows a role by its number.
pub type Role = deckhand | engineer | admin
pub Role is Json
pub Role is Row

// Anyone who is signed in, whatever their role.
pub type Crew = SignedIn<Text>

// An engineer or an admin.
pub type Engineer = verbs.HasRole<Text, engineer_rank>
const engineer_rank = 1
expect engineer_rank == Int(Role.engineer)

// The first migration adds this account. Its token is the ADMIN_TOKEN setting alone.
pub const first_admin_id = 1

data TokenOwner is Row { id: Int, role: Role }

// The first admin's token is a setting. Every other is stored, as its hash.
pub fn sign_in(request: http.SignInRequest, admin_token: keys.Key) -> auth.SignIn<Text> {
  proof = auth.verify_key("ADMIN_TOKEN", request.bearer(), admin_token) catch e {
    return auth.key_unavailable(e)
  }

  if proof is not none {
    return auth.by_proof_lookup(proof, _ => :found("{first_admin_id}", Int(Role.admin)))
  }

  auth.by_hash(request.bearer(), hash => {
    owner = Accounts.whole().find_by_token<TokenOwner>("token_hash", hash) else return :unknown
    :found("{owner.id}", Int(owner.role))
  })
}

// ## Tables

pub type Accounts {}

Accounts is tables.OfMember {
  name = "account"
  member_column = "id"
}

pub fn accounts(admin: Staff<Text>) -> sql.Writable<Accounts, sql.Everyone> {
  Accounts.whole().for_staff(admin)
}

pub type Voyages {}
Voyages is tables.Shared { name = "voyage" }

pub Voyages is row_ids.Table {
  Key = Int
  fn column() -> row_ids.Column { Voyages.whole().ids_in("id") }
}

pub fn voyages(_: Crew) -> sql.Writable<Voyages, sql.Everyone> { Voyages.rows() }

pub type Pieces {}
Pieces is tables.Shared { name = "piece" }

pub fn pieces(_: Crew) -> sql.Writable<Pieces, sql.Everyone> { Pieces.rows() }

pub type Measurements {}
Measurements is tables.Shared { name = "measurement" }

pub fn measurements(_: Crew) -> sql.Writable<Measurements, sql.Everyone> { Measurements.rows() }

pub type Sites {}
Sites is tables.Shared { name = "site" }

pub fn sites(_: Crew) -> sql.Rows<Sites> { Sites.rows().read_only() }
pub fn sites_to_edit(_: Engineer) -> sql.Writable<Sites, sql.Everyone> { Sites.rows() }

pub type Moorings {}
Moorings is tables.Shared { name = "mooring" }

pub fn moorings(_: Crew) -> sql.Writable<Moorings, sql.Everyone> { Moorings.rows() }

pub type Reservations {}
Reservations is tables.Shared { name = "reservation" }

pub fn reservations(_: Crew) -> sql.Writable<Reservations, sql.Everyone> { Reservations.rows() }
