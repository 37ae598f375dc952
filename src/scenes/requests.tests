// The requests that scenes send, and what they read from the replies.
import json
import time { Date }
import server/scenarios { Reply, TestClient, as_user }
import /src/access { Role }
import /src/coverage { Action, Coverage }
import /src/main { admin_token }
import /src/rating { Usd }
import /src/records { Decision }
import /src/samples { adjust_points, opening }

// ## Accounts

pub fn with_token(name: Str, token: Str) -> TestClient {
  as_user(name).with_header("authorization", "Bearer {token}")
}

pub fn admin() -> TestClient { with_token("admin", admin_token) }

pub fn add_account(name: Str, role: Role) -> Int {
  admin().post("/accounts", json.object().put("name", name).put("role", role).finish()).int_at("id")
}

pub fn new_token(id: Int) -> Text { admin().post("/accounts/{id}/token", "").text_at("token") }

pub fn hire(name: Str, role: Role) -> TestClient {
  with_token(name, new_token(add_account(name, role)))
}

// ## Writing to a policy

pub fn new_policy(coverage: Coverage = opening()) -> Text {
  json.object()
    .put("holder", "Maria Diaz")
    .put("starts_on", "2027-01-01")
    .put("coverage", coverage)
    .finish()
}

pub fn issue(agent: TestClient) -> Int { agent.post("/policies", new_policy()).int_at("id") }

// The body of a new change or a correction. The date is text, so it needn't be one that's allowed.
pub fn change_json(effective_on: Str, action: Action) -> Text {
  json.object().put("effective_on", effective_on).put("action", action).finish()
}

// `day` is a month and a day in 2027, as in "03-15".
pub fn enter(agent: TestClient, policy: Int, day: Str, action: Action) -> Reply {
  agent.post("/policies/{policy}/changes", change_json("2027-{day}", action))
}

pub fn adjust(agent: TestClient, policy: Int, day: Str, by: Int) -> Reply {
  enter(agent, policy, day, adjust_points("D100", by))
}

pub fn correct(agent: TestClient, change: Int, day: Str, action: Action) -> Reply {
  agent.post("/changes/{change}/correction", change_json("2027-{day}", action))
}

pub fn withdraw(agent: TestClient, change: Int) -> Reply {
  agent.post("/changes/{change}/withdrawal", "\{\}")
}

// Settles the conflict that `held`, an earlier reply, stopped at.
pub fn settle(underwriter: TestClient, held: Reply, decision: Decision) -> Reply {
  body = json.object().put("decision", decision).finish()
  underwriter.post("/conflicts/{held.int_at("conflict.id")}/settlement", body)
}

// ## Reading a policy

pub data ShownPeriod is json.Json {
  starts_on: Date,
  ends_on: Date,
  annual_premium: Usd,
  premium: Usd,
  coverage: Coverage,
}

pub data ShownPolicy is json.Json { ends_on: Date, premium: Usd, timeline: List<ShownPeriod> }

pub fn ledger(client: TestClient, policy: Int) -> List<Text> {
  reply = client.get("/policies/{policy}/ledger")
  List.filled_by(reply.int_at("entries.size"), at => reply.json_at("entries.{at}.amount"))
}

pub fn statuses(client: TestClient, policy: Int) -> List<Text> {
  reply = client.get("/policies/{policy}/changes")
  List.filled_by(reply.int_at("items.size"), at => reply.text_at("items.{at}.status"))
}

// D100's points in each period.
pub fn points_by_period(client: TestClient, policy: Int) -> List<Int> {
  shown = client.get("/policies/{policy}")
  List.filled_by(
    shown.int_at("timeline.size"),
    at => shown.int_at("timeline.{at}.coverage.drivers.D100.points"),
  )
}

// The days on which policy 1's van goes off and comes on again, in turn.
pub fn days_van_moves(client: TestClient) -> List<Text> {
  var days = List<Text>(), was_on = true
  for period in json.decode<ShownPolicy>(client.get("/policies/1").body).timeline {
    is_on = period.coverage.vehicles.has("VAN1")
    if is_on != was_on { days.push("{period.starts_on}".trim_prefix("2027-")) }
    was_on = is_on
  }

  days
}

// ## Checking a reply

pub fn expect_reply(reply: Reply, status: Int, adjustment: Str) {
  expect reply.status() == status and reply.json_at("adjustment") == adjustment
}

pub fn expect_bad_field(reply: Reply, field: Str) {
  expect reply.status() == 400 and reply.text_at("field") == field
}

pub fn expect_not_in_force(reply: Reply) {
  expect reply.status() == 409 and reply.text_at("code") == "not_in_force"
}

pub fn expect_too_many(refusal: Reply) {
  expect refusal.status() == 409 and refusal.text_at("code") == "too_many_changes"
}
