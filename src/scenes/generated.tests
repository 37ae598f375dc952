// Generated runs of changes and settlements, which are checked against the model or another run.
import keys { KeyChecks }
import server/scenarios { TestClient }
import /src/coverage { Coverage, Vehicle }
import /src/main { fake_keys, with_server }
import /src/samples {
  Day, Draft, Thing, Verb, adjust_points, opening, remove_vehicle, set_deductible, set_points,
  set_value,
}
import ./requests { enter, hire, settle, statuses, withdraw }
import ./twins { Step, Twin, Year, issue_twin }

with scenarios
with Keys, KeyChecks = fake_keys()

// ## Any changes, on one policy or two

// Takes each step on the policy that it names, and after each compares every policy with its model.
fn compare_with_models(policies: [(Year, Coverage)], steps: [(Int, Step)]) {
  with_server(() => {
    (ann, uma) = (hire("ann", :agent), hire("uma", :underwriter))
    var twins = policies.map(((year, coverage)) => issue_twin(ann, year, coverage))

    // Starting with later changes on file makes conflicts common.
    for (day, action) in [
      (146, set_deductible("VAN1", 500)),
      (219, set_points("D100", 2)),
      (292, set_value("VAN1", 26_000)),
      (73, remove_vehicle("VAN1")),
    ] {
      for edit twin in twins { twin.enter(ann, day, action) }
    }

    for (policy, step) in steps {
      twins[policy].take_step(ann, uma, step)
      for each_twin in twins { each_twin.expect_same(ann) }
      expect ann.get("/conflicts").int_at("items.size") == twins.sum(each => each.model.open.size)
    }

    for edit twin in twins { twin.drop_at_every_conflict(uma) }

    for twin in twins { twin.expect_same(ann) }
  })
}

type Steps = List<Step> where it.size <= 24

test "the server agrees with a policy that's worked out a day at a time" (steps: Steps) {
  set_time_limit(5m)
  compare_with_models([(:calendar, opening())], steps.map(step => (0, step)))
}

type StepsOnTwo = List<(Bool, Step)> where it.size <= 16

test "two policies in any years each agree with their own model" (
  one: Year,
  other: Year,
  steps: StepsOnTwo,
) {
  set_time_limit(5m)

  // They share a van and a driver, so that a change which reached the wrong one would fit.
  var second = opening()
  second.vehicles["CAR2"] = Vehicle { kind: :truck, value: 77_777, deductible: 250 }
  second.limits.property_damage = 33_333
  compare_with_models(
    [(one, opening()), (other, second)],
    steps.map(((is_second, step)) => (if is_second { 1 } else { 0 }, step)),
  )
}

test "in each kind of year, changes on its first, last and leap days agree with the model" {
  drafts = Day.all.map(day => Draft { day, thing: :maria, verb: :edit_one, amount: day.number + 1 })
  compare_with_models([(each(Year.all), opening())], drafts.map(draft => (0, Step.enter(draft))))
}

// ## Changes to one thing, which often drop each other

// Each step says whether an underwriter then drops whatever is in the way.
pub type StepsWithDrops = List<(Step, Bool)> where it.size <= 16

// Takes each step on `thing`, and after each compares the policy with its model.
fn Twin.take_steps(
  edit self,
  agent: TestClient,
  underwriter: TestClient,
  steps: StepsWithDrops,
  thing: Thing,
) {
  for (step, drops_all) in steps {
    @take_step(agent, underwriter, step.on(thing))
    if drops_all { @drop_at_every_conflict(underwriter) }
    @expect_same(agent)
  }
}

test "the server agrees with the model as changes are dropped and come back" (
  steps: StepsWithDrops,
) {
  set_time_limit(5m)
  with_server(() => {
    (ann, uma) = (hire("ann", :agent), hire("uma", :underwriter))
    var twin = issue_twin(ann, :calendar, opening())
    twin.sell_beneath_edits(ann, uma)
    twin.take_steps(ann, uma, steps, :owned_van)
  })
}

test "the server agrees with the model as a sale that dropped another is corrected" (
  steps: StepsWithDrops,
  last: Draft?,
) {
  set_time_limit(5m)
  with_server(() => {
    (ann, uma) = (hire("ann", :agent), hire("uma", :underwriter))
    var twin = issue_twin(ann, :calendar, opening())
    twin.enter(ann, 146, set_deductible("VAN1", 500))
    for day in [212, 73] { twin.enter(ann, day, remove_vehicle("VAN1")) }
    twin.drop_at_every_conflict(uma)
    twin.take_steps(ann, uma, steps, :owned_van)

    // That's March's sale, which the steps may have left alone.
    twin.replace(ann, 2, last.map(draft => Draft { ..draft, thing: :owned_van }))
    twin.drop_at_every_conflict(uma)
    twin.expect_same(ann)
  })
}

test "the server agrees with the model as a driver's points are set and adjusted" (
  steps: StepsWithDrops,
) {
  set_time_limit(5m)
  with_server(() => {
    (ann, uma) = (hire("ann", :agent), hire("uma", :underwriter))
    var twin = issue_twin(ann, :calendar, opening())

    // Small changes beneath these take them past each end, or back from it.
    for (day, by) in [(74, -2), (146, 99), (292, -3)] {
      twin.enter(ann, day, adjust_points("D100", by))
    }

    twin.take_steps(ann, uma, steps, :maria)
  })
}

// The model only follows the steps that come first. The undoing is judged without it.
test "whatever came before, withdrawing a change that's just been applied undoes it" (
  steps: StepsWithDrops,
  draft: Draft,
) {
  set_time_limit(5m)
  with_server(() => {
    (ann, uma) = (hire("ann", :agent), hire("uma", :underwriter))
    var twin = issue_twin(ann, :calendar, opening())
    twin.sell_beneath_edits(ann, uma)
    twin.take_steps(ann, uma, steps, :owned_van)

    before = ann.get("/policies/1").body
    for verb in Verb.all {
      var reply = enter(ann, 1, draft.day.text, Draft { ..draft, thing: :owned_van, verb }.action())
      while reply.text_at("change.status") == "held" { reply = settle(uma, reply, :drop) }
      if reply.text_at("change.status") == "rejected" { continue }

      undone = withdraw(ann, reply.int_at("change.id"))
      expect undone.status() == 201 and undone.json_at("policy") == before
      expect undone.json_at("restored") == reply.json_at("dropped")
    }
  })
}

// ## Order of arrival

type Drafts = List<Draft> where it.size <= 12

test "independent changes that arrive in another order give the very same reply" (
  year: Year,
  drafts: Drafts,
) {
  set_time_limit(5m)
  with_server(() => {
    ann = hire("ann", :agent)
    var one = issue_twin(ann, year, opening()), other = issue_twin(ann, year, opening())
    for draft in drafts { one.enter_draft(ann, draft) }

    // The sort is stable, so a thing's changes keep their order. A limit's are all edits, so only
    // those on one day have to.
    for draft in drafts.sorted_by(
      each => (-Int(each.thing), if each.thing == :limits { -each.day.number } else { 0 })
    ) {
      other.enter_draft(ann, draft)
    }

    for field in ["timeline", "premium"] {
      expect ann.get("/policies/1").json_at(field) == ann.get("/policies/2").json_at(field)
    }

    expect ann.get("/policies/1/ledger").json_at("total")
      == ann.get("/policies/2/ledger").json_at("total")
    expect statuses(ann, 1).sorted() == statuses(ann, 2).sorted()
  })
}
