// Who is calling, and which tables they may reach. A statement takes each table from one of these
// functions, so a handler can't reach one without the caller that it asks for.

import error
import json { Json }
import keys
import sql { Row }
import server/auth
import server/http { SignedIn, Staff }
import server/row_ids
import server/tables
import server/verbs

// ## Callers

// The library knows a role by its number, and counts the last as its Staff. An admin only manages
// accounts.
pub type Role = agent | underwriter | admin
pub Role is Json
pub Role is Row

// The first migration adds this account.
pub const first_admin_id = 1

data TokenOwner is Row { id: Int, role: Role }

// The first admin's token is a setting. Every other is stored, as its hash.
pub fn sign_in(request: http.SignInRequest, admin_token: keys.Key) -> auth.SignIn<Text> {
  proof = auth.verify_key("ADMIN_TOKEN", request.bearer(), admin_token) catch e {
    return auth.key_unavailable(e)
  }

  if proof is not none {
    return auth.by_proof_lookup(proof, _ => :found("{first_admin_id}", Int(Role.admin)))
  }

  auth.by_hash(request.bearer(), hash => {
    owner = Accounts.whole().find_by_token<TokenOwner>("token_hash", hash) else return :unknown
    :found("{owner.id}", Int(owner.role))
  })
}

fn account_id(caller: SignedIn<Text>) -> Int {
  caller.id.to_int() else panic("sign_in writes each id as a number")
}

// Someone who works on policies: an agent or an underwriter.
pub check Employee { pub readonly id: Int }

pub Employee is verbs.Caller<Text> {
  checks = ["agent or underwriter"]
  fn admit(take by: SignedIn<Text>, _given: (), edit _tx: verbs.NoDatabase) -> Employee {
    if by.role != Int(Role.agent) and by.role != Int(Role.underwriter) { fail error.forbidden() }
    Employee { id: account_id(by) }
  }
}

// Only an underwriter settles a conflict.
pub check Underwriter { pub readonly employee: Employee }

pub Underwriter is verbs.Caller<Text> {
  checks = ["underwriter"]
  fn admit(take by: SignedIn<Text>, _given: (), edit _tx: verbs.NoDatabase) -> Underwriter {
    if by.role != Int(Role.underwriter) { fail error.forbidden() }
    Underwriter { employee: Employee { id: account_id(by) } }
  }
}

// ## Tables

pub type Accounts {}

Accounts is tables.OfMember {
  name = "account"
  member_column = "id"
}

pub fn accounts_for_admin(admin: Staff<Text>) -> sql.Writable<Accounts, sql.Everyone> {
  Accounts.whole().for_staff(admin)
}

pub type Policies {}

Policies is tables.Shared {
  name = "policy"
  fixed = ["starts_on", "ends_on", "opening", "rates"]
}

pub Policies is row_ids.Table {
  Key = Int
  fn column() -> row_ids.Column { Policies.whole().ids_in("id") }
}

pub fn policies(_: Employee) -> sql.Writable<Policies, sql.Everyone> { Policies.rows() }

pub type Ledger {}
Ledger is tables.Shared { name = "ledger_entry" }

pub fn ledger(_: Employee) -> sql.Writable<Ledger, sql.Everyone> { Ledger.rows() }

pub type Changes {}

Changes is tables.Shared {
  name = "policy_change"
  fixed = ["policy_id", "effective_on", "action"]
}

pub Changes is row_ids.Table {
  Key = Int
  fn column() -> row_ids.Column { Changes.whole().ids_in("id") }
}

pub fn changes(_: Employee) -> sql.Writable<Changes, sql.Everyone> { Changes.rows() }

pub type Conflicts {}

Conflicts is tables.Shared {
  name = "conflict"
  fixed = ["policy_id", "change_id", "blocked_id", "reason"]
}

pub Conflicts is row_ids.Table {
  Key = Int
  fn column() -> row_ids.Column { Conflicts.whole().ids_in("id") }
}

pub fn conflicts(_: Employee) -> sql.Writable<Conflicts, sql.Everyone> { Conflicts.rows() }
