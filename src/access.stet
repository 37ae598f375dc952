// Who is calling, and which tables they may reach. A statement takes each table from one of these
// functions, so a handler can't reach one without the caller that it asks for.

import error
import json { Json }
import keys
import sql { Row }
import server/auth
import server/db { Tx }
import server/http { SignedIn, Staff }
import server/row_ids
import server/tables
import server/verbs

// ## Callers

// The library knows a role by its number, and counts the last as its Staff. An admin only manages
// accounts.
pub type Role = agent | underwriter | admin
pub Role is Json
pub Role is Row

// The first migration adds this account.
pub const first_admin_id = 1

// An account, and the hash of the token that it called with, unless that was ADMIN_TOKEN.
pub type Bearer { account: Int, token_hash: [u8; 32]? }

data TokenOwner is Row { id: Int, role: Role }

// The first admin's token is a setting. Every other is stored, as its hash.
pub fn sign_in(request: http.SignInRequest, admin_token: keys.Key) -> auth.SignIn<Bearer> {
  proof = auth.verify_key("ADMIN_TOKEN", request.bearer(), admin_token) catch e {
    return auth.key_unavailable(e)
  }

  if proof is not none {
    first_admin = Bearer { account: first_admin_id, token_hash: none }
    return auth.by_proof_lookup_with_id(
      proof,
      _ => :found(first_admin, Int(Role.admin)),
      account_id,
    )
  }

  auth.by_hash_with_id(request.bearer(), find_bearer, account_id)
}

fn find_bearer(take hash: [u8; 32]) -> auth.LookupResult<Bearer> {
  owner = Accounts.whole().find_by_token<TokenOwner>("token_hash", hash) else return :unknown
  :found(Bearer { account: owner.id, token_hash: hash }, Int(owner.role))
}

fn account_id(bearer: Bearer) -> Text { "{bearer.account}" }

// Someone who works on policies: an agent or an underwriter.
pub check Employee { pub readonly id: Int, caller: SignedIn<Bearer> }

pub Employee is verbs.Caller<Bearer> {
  checks = ["agent or underwriter"]
  fn admit(take by: SignedIn<Bearer>, _given: (), edit _tx: verbs.NoDatabase) -> Employee {
    if by.role != Int(Role.agent) and by.role != Int(Role.underwriter) { fail error.forbidden() }
    Employee { id: by.id.account, caller: by }
  }
}

// Only an underwriter settles a conflict.
pub check Underwriter { pub readonly employee: Employee }

pub Underwriter is verbs.Caller<Bearer> {
  checks = ["underwriter"]
  fn admit(take by: SignedIn<Bearer>, _given: (), edit _tx: verbs.NoDatabase) -> Underwriter {
    if by.role != Int(Role.underwriter) { fail error.forbidden() }
    Underwriter { employee: Employee { id: by.id.account, caller: by } }
  }
}

// ## Keeping a token good until a write commits
// A caller is signed in before their request's body arrives, so a write checks the token again,
// under a lock that a change of token waits for. It isn't a row's lock, because a steady stream of
// writes could keep one of those shared for ever.

// A lock's key is the hash of this name and an account's id.
const token_lock: Sql = "current_schema() || ' token'"

fn check_token(edit tx: Tx, caller: SignedIn<Bearer>) {
  hash = caller.id.token_hash else return
  _ = tx.one<Int>("select id from {Accounts.readable(caller.owner())} where token_hash = {hash}")
    else fail error.new(401, "sign in to do this")
}

// Fails with 401 if the employee's token has ended. Otherwise it lasts until the commit.
pub fn hold_token(edit tx: Tx, employee: Employee) {
  tx.execute("select pg_advisory_xact_lock_shared(hashtextextended({token_lock}, {employee.id}))")
  check_token(edit tx, employee.caller)
}

// Waits for the writes that hold an account's token, and keeps others out until the commit.
pub fn lock_token(edit tx: Tx, account: Int) {
  tx.execute("select pg_advisory_xact_lock(hashtextextended({token_lock}, {account}))")
}

// ## Tables

pub type Accounts {}

Accounts is tables.OfMember {
  name = "account"
  member_column = "id"
}

pub fn accounts_for_admin(admin: Staff<Bearer>) -> sql.Rows<Accounts> {
  Accounts.whole().for_staff(admin).read_only()
}

// Admins' writes all take turns, by the first admin's lock, so no token changes during one.
pub fn lock_accounts(edit tx: Tx, admin: Staff<Bearer>) -> sql.Writable<Accounts, sql.Everyone> {
  lock_token(edit tx, first_admin_id)
  check_token(edit tx, http.caller_of_staff(admin))
  Accounts.whole().for_staff(admin)
}

pub type Policies {}

Policies is tables.Shared {
  name = "policy"
  fixed = ["starts_on", "ends_on", "opening", "rates"]
}

pub Policies is row_ids.Table {
  Key = Int
  fn column() -> row_ids.Column { Policies.whole().ids_in("id") }
}

pub fn policies(_: Employee) -> sql.Writable<Policies, sql.Everyone> { Policies.rows() }

pub type Ledger {}
Ledger is tables.Shared { name = "ledger_entry" }

pub fn ledger(_: Employee) -> sql.Writable<Ledger, sql.Everyone> { Ledger.rows() }

pub type Changes {}

Changes is tables.Shared {
  name = "policy_change"
  fixed = ["policy_id", "effective_on", "action", "replaces", "first_id"]
}

pub Changes is row_ids.Table {
  Key = Int
  fn column() -> row_ids.Column { Changes.whole().ids_in("id") }
}

pub fn changes(_: Employee) -> sql.Writable<Changes, sql.Everyone> { Changes.rows() }

pub type Conflicts {}

Conflicts is tables.Shared {
  name = "conflict"
  fixed = ["policy_id", "change_id", "blocked_id", "reason"]
}

pub Conflicts is row_ids.Table {
  Key = Int
  fn column() -> row_ids.Column { Conflicts.whole().ids_in("id") }
}

pub fn conflicts(_: Employee) -> sql.Writable<Conflicts, sql.Everyone> { Conflicts.rows() }
