// These tests run the real server beside an empty database, on a simulated network and clock.
import json
import keys { FakeKeys }
import server/db { Schema }
import server/scenarios { Reply, TestClient, anonymous, as_user }
import server/test_db

with scenarios

const admin_token: Str = "the admin's token for tests"

// The test database accepts any client, so its password is empty.
with Keys, KeyChecks =
  FakeKeys.with_keys([("DATABASE_URL", "".bytes), ("ADMIN_TOKEN", admin_token.bytes)])

fn with_server(scene: fn()) { test_db.run(main, database.Migrations.steps, scene) }

fn with_token(name: Str, token: Str) -> TestClient {
  as_user(name).with_header("authorization", "Bearer {token}")
}

fn admin() -> TestClient { with_token("admin", admin_token) }

fn hire(name: Str, role: Role) -> TestClient {
  id = admin()
    .post("/accounts", json.object().put("name", name).put("role", role).finish())
    .int_at("id")
  with_token(name, admin().post("/accounts/{id}/token", "").text_at("token"))
}

// ## Accounts and policies

const new_policy: Str = `{"holder": "Maria Diaz", "starts_on": "2027-01-01"}`

test "only an admin hands out tokens, and a new token ends the last one" {
  with_server(() => {
    ann = hire("ann", :agent)
    expect ann.post("/accounts/2/token", "").status() == 403
    expect hire("uma", :underwriter).post("/accounts/2/token", "").status() == 403
    expect ann.post("/policies", new_policy).status() == 201
    expect admin().post("/accounts/2/token", "").status() == 201
    expect ann.post("/policies", new_policy).status() == 401
  })
}

test "an agent issues a policy for a year, and an admin or a stranger can't" {
  with_server(() => {
    ann = hire("ann", :agent)
    expect ann.post("/policies", new_policy).text_at("ends_on") == "2028-01-01"
    expect ann.post("/policies", new_policy.replace("2027", "9999")).status() == 400
    expect admin().post("/policies", new_policy).status() == 403
    expect anonymous().post("/policies", new_policy).status() == 401
  })
}
