// Who is calling, and which tables they may reach.

import json { Json }
import keys
import sql { Row }
import server/auth
import server/http { SignedIn }
import server/row_ids { Id }
import server/tables
import server/verbs

// ## Callers

// In order of rank, since the library knows a role by its number. Each may do what the one before
// it may.
pub type Role = staff | engineer | admin
pub Role is Json
pub Role is Row

// A handler's first parameter is one of these.
pub type Staff = SignedIn<Text>
pub type Engineer = verbs.HasRole<Text, 1>
pub type Admin = http.Staff<Text>

expect Int(Role.engineer) == 1

// The first migration adds this account, which is an admin. Its only token is ADMIN_TOKEN.
pub const first_admin_id = 1

data TokenOwner is Row { id: Int, role: Role }

// The admin's token is a setting. Every other is stored, as its hash.
pub fn sign_in(request: http.SignInRequest, admin_token: keys.Key) -> auth.SignIn<Text> {
  proof = auth.verify_key("ADMIN_TOKEN", request.bearer(), admin_token) catch e {
    return auth.key_unavailable(e)
  }

  if proof is not none {
    return auth.by_proof_lookup(proof, _ => :found("{first_admin_id}", Int(Role.admin)))
  }

  auth.by_hash(request.bearer(), hash => {
    owner = Accounts.whole().find_by_token<TokenOwner>("token_hash", hash) else return :unknown
    :found("{owner.id}", Int(owner.role))
  })
}

// ## Tables

pub type Accounts {}

Accounts is tables.OfMember {
  name = "account"
  member_column = "id"
}

pub fn accounts(admin: Admin) -> sql.Writable<Accounts, sql.Everyone> {
  Accounts.whole().for_staff(admin)
}

// The archive has no owners: all staff see all of it.

pub type Specs {}
Specs is tables.Shared { name = "spec" }

pub Specs is row_ids.Table {
  Key = Int
  fn column() -> row_ids.Column { Specs.whole().ids_in("id") }
}

pub fn specs() -> sql.Writable<Specs, sql.Everyone> { Specs.rows() }

pub type Items {}
Items is tables.Shared { name = "item" }
pub fn items() -> sql.Writable<Items, sql.Everyone> { Items.rows() }

// `lock table` and `analyze` need a table's own name.
pub const plain_tables = tables.plain(["item", "ruling"])

// An item has a ruling for each spec that has been in force since it was added.
pub type Rulings {}
Rulings is tables.Shared { name = "ruling" }
pub fn rulings() -> sql.Writable<Rulings, sql.Everyone> { Rulings.rows() }

// An item's reading just before a change of spec queued it (src/steady_order.stet).
pub type Snapshots {}
Snapshots is tables.Shared { name = "snapshot" }
pub fn snapshots() -> sql.Writable<Snapshots, sql.Everyone> { Snapshots.rows() }
