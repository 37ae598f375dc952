// An admin adds and lists accounts, and hands out and ends their tokens.
import error
import json { Json }
import sql { Row }
import server/auth
import server/db { Page, Tx }
import server/http { Created, Staff }
import server/owned
import server/row
import server/verbs { Verbs }
import ./access { Bearer, Role }
import ./names { NewAccountName }

pub fn add_routes(edit router: http.Router<Bearer>) {
  router.change("POST /accounts", add_account)
  router.read("GET /accounts", list)

  // A token is never stored, so a retry can't be sent the same one. It gets a new one.
  router.change("POST /accounts/:id/token", replace_token, key: :ignored)
  router.change("DELETE /accounts/:id/token", end_token)
}

data NewAccount is Json { name: NewAccountName, role: Role }
data Added is Json, Row { id: Int }

fn add_account(admin: Staff<Bearer>, edit tx: Tx, new: NewAccount) -> Created<Added> {
  accounts = access.lock_accounts(edit tx, admin)
  Created(
    row.required(
      tx.execute_one<Added>(
        "insert into {accounts} (name, role) values ({new.name}, {new.role}) returning *"
      )
    )
  )
}

data Summary is Json, Row { id: Int, name: Text, role: Role, has_token: Bool }

// The first admin's token isn't stored, but there always is one.
fn list(admin: Staff<Bearer>, paging: owned.Wanted<100>) -> Page<Summary> {
  summaries: sql.Rows<Summary> = """
    select id, name, role, id = {access.first_admin_id} or token_hash is not null as has_token
    from {access.accounts_for_admin(admin)}
    """
  db.page<Summary>(summaries, "id", paging.page())
}

fn replace_token(admin: Staff<Bearer>, edit tx: Tx, id: Int) -> http.Response {
  token = auth.new_token()
  set_token(edit tx, admin, id, token.hash)
  http.json_with_token(201, "token", token)
}

fn end_token(admin: Staff<Bearer>, edit tx: Tx, id: Int) { set_token(edit tx, admin, id, none) }

// The account's last token stops working, even for a write that's already on its way.
fn set_token(edit tx: Tx, admin: Staff<Bearer>, id: Int, hash: [u8; 32]?) {
  if id == access.first_admin_id {
    fail error.conflict(
      "That account's token is ADMIN_TOKEN. To replace it, change that setting and restart.",
      code: "token_is_a_setting",
    )
  }

  accounts = access.lock_accounts(edit tx, admin)
  access.lock_token(edit tx, id)
  tx.must_change("update {accounts} set token_hash = {hash} where id = {id}")
}
