// Accounts, their tokens and their roles.
import keys { KeyChecks }
import sql
import tasks
import server/access_test { Customer }
import server/scenarios { Reply, TestClient, anonymous, start, wait }
import /src/access { Role }
import /src/coverage { Driver }
import /src/main { admin_token, commit, fake_keys, with_server, with_upgrade_from }
import /src/samples { opening, remove_vehicle, set_points }
import ./requests {
  add_account, admin, change_json, enter, hire, new_policy, new_token, settle, statuses, with_token,
}
import ./stories { sale_beneath_two_conflicts, with_every_status }

with scenarios
with Keys, KeyChecks = fake_keys()

// ## Accounts and tokens

test "an admin lists every account, and sees which have a token" {
  with_server(() => {
    (ann, eve) = (hire("Ann", :agent), hire("Eve", :admin))
    _ = admin().post("/accounts", `{"name":"Uma","role":"underwriter"}`)
    listed = [
      `{"id":1,"name":"admin","role":"admin","has_token":true}`,
      `{"id":2,"name":"Ann","role":"agent","has_token":true}`,
      `{"id":3,"name":"Eve","role":"admin","has_token":true}`,
      `{"id":4,"name":"Uma","role":"underwriter","has_token":false}`,
    ]
    for reader in [admin(), eve] {
      expect reader.get("/accounts").json_at("items") == "[{listed.join(",")}]"
    }

    expect ann.get("/accounts").status() == 403 and anonymous().get("/accounts").status() == 401
  })
}

test "accounts are listed in pages of 100, by rising id" {
  with_server(() => {
    commit(["insert into account (name, role) select 'Al', 'agent' from generate_series(2, 101)"])
    _ = admin().post("/accounts/2/token", "")  // This moves its row to the table's end.
    first = admin().get("/accounts")
    expect first.int_at("items.size") == 100
    for at in 0..100 { expect first.int_at("items.{at}.id") == at + 1 }

    last = admin().get("/accounts?after={first.text_at("next")}")
    expect last.int_at("items.size") == 1 and last.int_at("items.0.id") == 101
    expect not last.body.contains("next")
  })
}

test "only an admin hands out tokens, and a new token ends the last one" {
  with_server(() => {
    ann = hire("ann", :agent)
    expect ann.post("/accounts/2/token", "").status() == 403
    expect hire("uma", :underwriter).post("/accounts/2/token", "").status() == 403
    expect ann.post("/policies", new_policy()).status() == 201
    expect admin().post("/accounts/2/token", "").status() == 201
    expect ann.post("/policies", new_policy()).status() == 401
  })
}

test "an admin shuts an account out, and a new token lets it in again" {
  with_server(() => {
    (ann, eve, uma) = (hire("Ann", :agent), hire("Eve", :admin), hire("Uma", :underwriter))
    for other in [ann, uma] { expect other.delete("/accounts/3/token").status() == 403 }
    expect anonymous().delete("/accounts/3/token").status() == 401
    expect eve.get("/accounts").status() == 200

    for _ in 0..2 { expect admin().delete("/accounts/3/token").status() == 204 }
    expect eve.get("/accounts").status() == 401
    expect admin().get("/accounts").json_at("items.2.has_token") == "false"

    again = with_token("Eve", new_token(3))
    expect again.get("/accounts").status() == 200 and eve.get("/accounts").status() == 401

    refusal = admin().delete("/accounts/1/token")
    expect refusal.status() == 409 and refusal.text_at("code") == "token_is_a_setting"
    expect admin().delete("/accounts/99/token").status() == 404

    expect again.delete("/accounts/3/token").status() == 204
    expect again.get("/accounts").status() == 401
  })
}

test "what an account entered or settled stays when it's shut out" {
  with_every_status(() => {
    bo = hire("bo", :agent)
    paths = ["/policies/1", "/policies/1/changes", "/policies/1/ledger", "/conflicts?state=settled"]
    before = paths.map(path => bo.get(path).body)
    for id in [2, 3] {
      expect admin().delete("/accounts/{id}/token").status() == 204
    }

    expect paths.map(path => bo.get(path).body) == before
  })
}

test "a retry of a request to end a token leaves a later token alone" {
  with_server(() => {
    (ann, retrying) = (hire("ann", :agent), admin().with_header("idempotency-key", "k"))
    expect retrying.delete("/accounts/2/token").status() == 204
    later = new_token(2)
    expect retrying.delete("/accounts/2/token").status() == 204
    expect signs_in(later) and ann.get("/policies").status() == 401
  })
}

// `GET /policies` refuses an admin with 403, so only 401 says that the token is unknown.
fn signs_in(token: Str) -> Bool { with_token("anyone", token).get("/policies").status() != 401 }

fn restart_with_admin_token(token: Str) {
  Keys.put("ADMIN_TOKEN", token.bytes)
  start([])
}

test "the first admin's token is only replaced by setting ADMIN_TOKEN" {
  with_server(() => {
    refusal = admin().post("/accounts/1/token", "")
    expect refusal.status() == 409 and refusal.text_at("code") == "token_is_a_setting"
    expect signs_in(admin_token)

    restart_with_admin_token("the admin's next token")
    expect signs_in("the admin's next token") and not signs_in(admin_token)
  })
}

test "an upgrade ends a token that was stored for the first admin, and no other" {
  stored: List<Sql> = [
    "update account set token_hash = sha256('first') where id = 1",
    "insert into account (name, role, token_hash) values ('Al', 'admin', sha256('second'))",
  ]
  with_upgrade_from(:stored_admin_token, stored, () => {
    expect signs_in("second") and signs_in(admin_token)
    expect not signs_in("first")
  })
}

test "README.md's steps for after a restore end every earlier token" {
  with_server(() => {
    earlier = Role.all.map(role => new_token(add_account(role.name, role)))
    commit(["update account set token_hash = null"])
    restart_with_admin_token("the admin's next token")
    for token in earlier + [copy admin_token] { expect not signs_in(token) }

    handed_out = with_token("admin", "the admin's next token").post("/accounts/2/token", "")
    expect signs_in(handed_out.text_at("token")) and not signs_in(earlier[0])
  })
}

type AccountId = Int where 1 <= it <= 4
type TokenStep = ask_for_token(AccountId) | end_token(AccountId) | set_admin_token
type TokenSteps = List<TokenStep> where it.size <= 8

test "however tokens are ended or replaced, just the latest of each account's works" (
  steps: TokenSteps,
) {
  set_time_limit(120s)
  with_server(() => {
    var latest: Map<Int, Text> = Map.of_pairs([(1, copy admin_token)])
    for role in Role.all {
      id = add_account(role.name, role)
      latest[id] = new_token(id)
    }

    var every_token = latest.values()
    for at, step in steps {
      match step {
        :ask_for_token(id) => {
          reply = with_token("admin", latest[1]).post("/accounts/{id}/token", "")
          if id != 1 { expect reply.status() == 201 }
          if reply.status() == 201 { latest[id] = reply.text_at("token") }
        }
        :end_token(id) => {
          reply = with_token("admin", latest[1]).delete("/accounts/{id}/token")
          expect reply.status() == if id == 1 { 409 } else { 204 }
          if id != 1 { _ = latest.swap_remove(id) }
        }
        :set_admin_token => {
          latest[1] = "the admin's token from step {at}"
          restart_with_admin_token(latest[1])
        }
      }

      for _, token in latest { every_token.push_unique(token) }
      for token in every_token { expect signs_in(token) == latest.values().has(token) }
      listed = with_token("admin", latest[1]).get("/accounts")
      for id in 1..=4 {
        expect listed.json_at("items.{id - 1}.has_token") == "{latest.has(id)}"
      }
    }
  })
}

// ## Shutting out a caller who is at work

// Sends a request whose body takes a second to arrive, and does `meanwhile` in that time.
fn while_on_its_way(
  sender: TestClient,
  method: Str,
  path: Str,
  body: Str,
  meanwhile: concurrent fn() -> Reply,
) -> (Reply, Reply) {
  replies = tasks.map_index(2, at => match at {
    0 => sender.with_slow_body(1s).call(method, path, body)
    else => {
      wait(300ms)
      meanwhile()
    }
  })

  (replies[0], replies[1])
}

test "an admin who's shut out can't get back in by a request that was on its way" {
  with_server(() => {
    eve = hire("eve", :admin)
    (late, ending) = while_on_its_way(
      eve,
      "POST",
      "/accounts/2/token",
      "\{    \}",
      () => admin().delete("/accounts/2/token"),
    )
    expect ending.status() == 204 and late.status() == 401
    expect admin().get("/accounts").json_at("items.1.has_token") == "false"
  })
}

test "no write saves anything if its token was ended or replaced while it was on its way" {
  sale = change_json("2027-03-15", remove_vehicle("CAR1"))
  points = change_json("2027-03-15", set_points("D100", 1))
  writes: List<(Role, Text, Text, Text)> = [
    (:admin, "POST", "/accounts", `{"name":"Al","role":"admin"}`),
    (:admin, "POST", "/accounts/2/token", "\{    \}"),
    (:admin, "DELETE", "/accounts/2/token", "\{    \}"),
    (:agent, "POST", "/policies", new_policy()),
    (:agent, "POST", "/policies/1/changes", sale),
    (:agent, "POST", "/changes/2/correction", points),
    (:agent, "POST", "/changes/2/withdrawal", "\{    \}"),
    (:underwriter, "POST", "/conflicts/1/settlement", `{"decision":"reject"}`),
  ]
  (role, method, path, body) = writes[each(0..writes.size)]
  ending_method = each("DELETE", "POST")
  with_server(() => {
    (ann, leaver) = (hire("ann", :agent), hire("leaver", role))
    _ = sale_beneath_two_conflicts(ann)
    (late, ending) = while_on_its_way(leaver, method, path, body, () => {
      admin().call(ending_method, "/accounts/3/token", "")
    })

    expect ending.status() == if ending_method == "POST" { 201 } else { 204 }
    expect late.status() == 401
    expect admin().get("/accounts").int_at("items.size") == 3
    expect ann.get("/policies").int_at("items.size") == 1
    expect statuses(ann, 1) == ["applied", "applied", "applied", "held"]
  })
}

test "an admin who asks for a new token while being shut out ends up with none" {
  with_server(() => {
    eve = hire("eve", :admin)
    answers = simulate(only: [], () => tasks.map_index(2, at => match at {
      0 => eve.post("/accounts/2/token", "").status()
      else => admin().delete("/accounts/2/token").status()
    }))

    expect answers[0] is 201 | 401 and answers[1] == 204
    expect admin().get("/accounts").json_at("items.1.has_token") == "false"
  })
}

test "when two admins shut each other out at once, one of them stays" {
  with_server(() => {
    admins = [hire("eve", :admin), hire("al", :admin)]
    answers = simulate(only: [], () => {
      tasks.map_index(2, at => admins[at].delete("/accounts/{3 - at}/token").status())
    })

    expect answers.sorted() == [204, 401]
    for at in 0..2 {
      expect (admins[at].get("/accounts").status() == 200) == (answers[at] == 204)
    }
  })
}

// ## Roles

fn set_up_office(name: Str) -> Customer {
  (agent, underwriter) = (hire("{name}-agent", :agent), hire("{name}-underwriter", :underwriter))
  var family = opening()
  family.drivers["D200"] = Driver { name, points: 0 }
  policy = agent.post("/policies", new_policy(family)).int_at("id")
  _ = settle(underwriter, enter(agent, policy, "03-15", remove_vehicle("CAR9")), :retry)
  Customer {
    people: [underwriter, agent],
    staff: [admin()],
    staff_only: ["/accounts/*"],
    refused: [(agent, "POST /conflicts/*"), (admin(), "/* except /accounts/* /healthz")],
  }
}

// This finds each route by itself, including any that's added later.
test "each route refuses the roles that it isn't for" {
  set_time_limit(5m)
  access_test.run(with_server, set_up_office, [
    :shared("/policies/*"),
    :shared("/changes/*"),
    :shared("/conflicts/*"),
  ])
}
