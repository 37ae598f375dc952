// A policy on the server beside its model, so that each reply can be compared with the model's.
import json
import time { Date }
import server/scenarios { Reply, TestClient }
import /src/coverage { Action, Coverage }
import /src/main { commit }
import /src/model { Model }
import /src/rating { Usd }
import /src/records { Decision }
import /src/samples { Draft, Thing, date, remove_vehicle, set_deductible, set_limit, set_value }
import ./requests {
  ShownPolicy, change_json, expect_not_in_force, expect_too_many, ledger, new_policy, statuses,
  withdraw,
}

// In the second, the generated changes' third day is February 29.
pub table Year | starts_on: Str | ends_on: Str | days: Int {
  calendar     | "2027-01-01"   | "2028-01-01" | 365
  over_leap    | "2027-12-17"   | "2028-12-17" | 366
  from_leap    | "2028-02-29"   | "2029-02-28" | 365
  after_leap   | "2028-03-01"   | "2029-03-01" | 365
  long_ago     | "1999-07-01"   | "2000-07-01" | 366
}

// A policy on the server, and its model. `change_ids` has the id of each of the model's entries.
pub data Twin { id: Int, year: Year, model: Model, change_ids: List<Int> = [] }

pub fn issue_twin(agent: TestClient, year: Year, coverage: Coverage) -> Twin {
  body = new_policy(coverage).replace("2027-01-01", year.starts_on)
  id = agent.post("/policies", body).int_at("id")
  Twin { id, year, model: Model { opening: coverage, days: year.days } }
}

fn Twin.day(self, number: Int) -> Date {
  date(@year.starts_on).plus_days(number) else panic("each Year is an ordinary one")
}

pub fn Twin.enter(edit self, agent: TestClient, day: Int, action: Action) {
  reply = agent.post("/policies/{@id}/changes", change_json("{@day(day)}", action))
  expect (reply.status() != 409) == @model.has_room_for(action)
  if reply.status() == 409 {
    expect reply.text_at("code") == "too_many_changes"
    return
  }

  before = copy @model
  @change_ids.push(reply.int_at("change.id"))
  @model.enter(day, action)
  expect reply.status() == if @model.open.size > before.open.size { 202 } else { 201 }
  @expect_outcome(agent, reply, before)
}

fn Twin.day_of(self, draft: Draft) -> Int {
  if draft.day == :last { @year.days - 1 } else { draft.day.number }
}

pub fn Twin.enter_draft(edit self, agent: TestClient, draft: Draft) {
  @enter(agent, @day_of(draft), draft.action())
}

// Corrects the model's entry at `original`, or with no draft, withdraws it.
pub fn Twin.replace(edit self, agent: TestClient, original: Int, draft: Draft?) {
  before = copy @model
  (id, entry) = (@change_ids[original], before.entries[original])
  day = draft.map(each => @day_of(each)) else entry.day
  action = draft.map(each => each.action_like(entry.action else filler))
  reply = if action is some(sent) {
    agent.post("/changes/{id}/correction", change_json("{@day(day)}", sent))
  } else {
    withdraw(agent, id)
  }

  if not before.is_in_force(original) { return expect_not_in_force(reply) }
  @model.replace(original, day, action)
  if @model.room() < 0 {
    @model = before
    return expect_too_many(reply)
  }

  @change_ids.push(reply.int_at("change.id"))
  expect reply.status() == if @model.open.size > before.open.size { 202 } else { 201 }
  expect reply.int_at("change.replaces") == id
  @expect_outcome(agent, reply, before)
}

// `which` is a place among the policy's open conflicts.
fn Twin.settle(edit self, underwriter: TestClient, which: Int, decision: Decision) {
  id = underwriter.get("/conflicts?policy_id={@id}").int_at("items.{which}.id")
  body = json.object().put("decision", decision).finish()
  reply = underwriter.post("/conflicts/{id}/settlement", body)
  before = copy @model
  @model.settle(which, decision)
  if @model.room() < 0 {
    @model = before
    return expect_too_many(reply)
  }

  expect reply.status() == 200
  @expect_outcome(underwriter, reply, before)
}

fn Twin.expect_outcome(self, client: TestClient, reply: Reply, before: Model) {
  expect json.decode<Usd>(reply.json_at("adjustment")).units
    == @model.cents_for(@year.days) - before.cents_for(@year.days)
  expect reply.json_at("policy") == client.get("/policies/{@id}").body

  var dropped = List<Int>()
  for at, entry in before.entries {
    if entry.status == :applied and @model.entries[at].status == :dropped {
      dropped.push(@change_ids[at])
    }
  }

  expect json.decode<List<Int>>(reply.json_at("dropped")).sorted() == dropped

  held = @change_ids.find(reply.int_at("change.id")) else panic("the model has each change")
  left_out = if @model.entries[held].status == :applied { @model.dropped_before(held) } else { [] }
  var restored = List<Int>(), still_dropped = List<Int>()
  for day in 0..@year.days {
    for at in before.on_day(day) {
      if before.entries[at].status == :dropped and @model.entries[at].status == :applied {
        restored.push(@change_ids[at])
      }

      if left_out.has(at) { still_dropped.push(@change_ids[at]) }
    }
  }

  expect reply.json_at("restored") == json.encode(restored)
  expect reply.json_at("still_dropped") == json.encode(still_dropped)
}

pub fn Twin.expect_same(self, client: TestClient) {
  shown = json.decode<ShownPolicy>(client.get("/policies/{@id}").body)
  var days = List<Coverage>()
  for period in shown.timeline {
    first = days.size
    days.grow_by(time.days_between(period.starts_on, period.ends_on), period.coverage)
    expect period.starts_on == @day(first)
    expect period.annual_premium.units == model.annual_cents(period.coverage)
    expect period.premium.units == @model.cents_for(days.size) - @model.cents_for(first)
  }

  expect days == @model.each_day() and shown.ends_on == date(@year.ends_on)
  expect shown.premium.units == @model.cents_for(@year.days)
  expect shown.timeline.sum(period => period.premium) == shown.premium
  expect ledger(client, @id).sum(amount => json.decode<Usd>(amount)) == shown.premium
  expect statuses(client, @id) == @model.entries.map(entry => copy entry.status.name)

  open = client.get("/conflicts?policy_id={@id}")
  expect open.int_at("items.size") == @model.open.size
  for at, stop in @model.open {
    expect open.int_at("items.{at}.change.id") == @change_ids[stop.held]
    expect open.int_at("items.{at}.blocked.id") == @change_ids[stop.blocked]
    expect (open.text_at("items.{at}.reason") == "not_in_force") == stop.is_original_gone
  }
}

pub type Step =
  | enter(Draft)
  | settle(which: u8, decision: Decision)
  | replace(which: u8, correction: Draft?)

pub fn Twin.take_step(edit self, agent: TestClient, underwriter: TestClient, step: Step) {
  match step {
    :enter(draft) => @enter_draft(agent, draft)
    :settle(which, decision) => if not @model.open.is_empty() {
      @settle(underwriter, Int(which) % @model.open.size, decision)
    }
    // It counts back from the latest, so that small numbers pick corrections of corrections.
    :replace(which, correction) => if not @change_ids.is_empty() {
      @replace(agent, @change_ids.size - 1 - Int(which) % @change_ids.size, correction)
    }
  }
}

pub fn Twin.drop_at_every_conflict(edit self, underwriter: TestClient) {
  while not @model.open.is_empty() { @settle(underwriter, 0, :drop) }
}

// Enters two edits to the van, and a sale that drops them.
pub fn Twin.sell_beneath_edits(edit self, agent: TestClient, underwriter: TestClient) {
  @enter(agent, 74, set_deductible("VAN1", 500))
  @enter(agent, 292, set_value("VAN1", 26_000))
  @enter(agent, 73, remove_vehicle("VAN1"))
  @drop_at_every_conflict(underwriter)
}

// The same step, with any draft made one for `thing`, so that drops and restorations are common.
pub fn Step.on(self, thing: Thing) -> Step {
  match self {
    :enter(draft) => :enter(Draft { ..draft, thing })
    :replace(which, some(draft)) => :replace(which, Draft { ..draft, thing })
    else => self
  }
}

// A filler takes up a place, and leaves the policy as it was issued.
pub const filler = set_limit(:medical, 5_000)

// Saves fillers straight to the database, which is much quicker than entering them.
pub fn Twin.fill(edit self, count: Int) {
  @model.fillers += count
  commit([
    """
      insert into policy_change (policy_id, effective_on, action, status, entered_by)
      select id, starts_on, {json.AsText(filler)}, 'held', issued_by
      from policy, generate_series(1, {count}) where id = {@id}
      """,
    """
      with applied as (update policy_change set status = 'applied' where policy_id = {@id} returning *)
      insert into ledger_entry (policy_id, change_id, amount) select policy_id, id, 0 from applied
      """,
  ])
}
