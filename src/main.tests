// These tests run the real server beside an empty database, on a simulated network and clock.
import json
import keys { FakeKeys }
import server/db { Schema }
import server/scenarios { Reply, TestClient, anonymous, as_user }
import server/test_db
import ./coverage { Coverage }
import ./samples { car, opening }

with scenarios

const admin_token: Str = "the admin's token for tests"

// The test database accepts any client, so its password is empty.
with Keys, KeyChecks =
  FakeKeys.with_keys([("DATABASE_URL", "".bytes), ("ADMIN_TOKEN", admin_token.bytes)])

fn with_server(scene: fn()) { test_db.run(main, database.Migrations.steps, scene) }

fn with_token(name: Str, token: Str) -> TestClient {
  as_user(name).with_header("authorization", "Bearer {token}")
}

fn admin() -> TestClient { with_token("admin", admin_token) }

fn hire(name: Str, role: Role) -> TestClient {
  id = admin()
    .post("/accounts", json.object().put("name", name).put("role", role).finish())
    .int_at("id")
  with_token(name, admin().post("/accounts/{id}/token", "").text_at("token"))
}

// ## Accounts and policies

fn new_policy(coverage: Coverage = opening()) -> Text {
  json.object()
    .put("holder", "Maria Diaz")
    .put("starts_on", "2027-01-01")
    .put("coverage", coverage)
    .finish()
}

fn issue(agent: TestClient) -> Int { agent.post("/policies", new_policy()).int_at("id") }

fn ledger(client: TestClient, policy: Int) -> List<Text> {
  reply = client.get("/policies/{policy}/ledger")
  List.filled_by(reply.int_at("entries.size"), at => reply.json_at("entries.{at}.amount"))
}

test "only an admin hands out tokens, and a new token ends the last one" {
  with_server(() => {
    ann = hire("ann", :agent)
    expect ann.post("/accounts/2/token", "").status() == 403
    expect hire("uma", :underwriter).post("/accounts/2/token", "").status() == 403
    expect ann.post("/policies", new_policy()).status() == 201
    expect admin().post("/accounts/2/token", "").status() == 201
    expect ann.post("/policies", new_policy()).status() == 401
  })
}

test "an agent issues a policy for a year, and an admin or a stranger can't" {
  with_server(() => {
    ann = hire("ann", :agent)
    expect ann.post("/policies", new_policy()).text_at("ends_on") == "2028-01-01"
    expect ann.post("/policies", new_policy().replace("2027", "9999")).status() == 400
    expect admin().post("/policies", new_policy()).status() == 403
    expect anonymous().post("/policies", new_policy()).status() == 401
  })
}

test "a new policy has one period, and is charged its annual premium" {
  with_server(() => {
    ann = hire("ann", :agent)
    issued = ann.post("/policies", new_policy())
    expect issued.json_at("premium") == "2450.00" and issued.int_at("timeline.size") == 1
    expect issued.json_at("timeline.0.coverage") == json.encode(opening())
    expect ann.get("/policies/1").body == issued.body
    expect ann.get("/policies").json_at("items.0.premium") == "2450.00"
    expect ledger(ann, 1) == ["2450.00"]
    expect ann.get("/policies/2").status() == 404 and ann.get("/policies/2/ledger").status() == 404
  })
}

test "a policy is issued with up to 100 vehicles" {
  with_server(() => {
    ann = hire("ann", :agent)
    var fleet = opening()
    for number in 0..98 { fleet.vehicles["F{number}"] = car }
    expect ann.post("/policies", new_policy(fleet)).status() == 201
    fleet.vehicles["F98"] = car
    expect ann.post("/policies", new_policy(fleet)).status() == 400
  })
}

test "the database refuses a ledger that doesn't add up, or that's rewritten" {
  with_server(() => {
    ann = hire("ann", :agent)
    policy = issue(ann)
    with db.Pool = db.new_pool(), db.Db = test_db.of_scene() {
      db.transaction(tx => tx.execute("insert into ledger_entry (policy_id, amount) values (1, 0)"))
      expect db.transaction(tx => tx.execute("update policy set premium = premium + 0.01")) fails _
      expect db.transaction(tx => {
        tx.execute("insert into ledger_entry (policy_id, amount) values (1, -0.01)")
      }) fails _

      expect db.transaction(tx => tx.execute("update ledger_entry set amount = 1225")) fails _
      expect db.transaction(tx => tx.execute("delete from ledger_entry where amount = 0")) fails _
    }

    expect ledger(ann, policy) == ["2450.00", "0.00"]
  })
}
