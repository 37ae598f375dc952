// The policies that scenes in several files start from.
import server/scenarios { Reply, TestClient }
import /src/main { with_server }
import /src/samples { remove_driver, remove_vehicle, set_deductible, set_points, set_value }
import ./requests {
  correct, days_van_moves, enter, expect_not_in_force, expect_reply, hire, issue, ledger, settle,
  statuses, withdraw,
}

// Makes a policy as README.md's example does. Change 1 is the points, 2 is the deductible, and 3 is
// the sale that dropped it. Returns the policy as it was before the sale.
pub fn example(agent: TestClient, underwriter: TestClient) -> Text {
  policy = issue(agent)
  _ = enter(agent, policy, "04-10", set_points("D100", 2))
  before = enter(agent, policy, "05-27", set_deductible("VAN1", 500)).json_at("policy")
  sold = settle(underwriter, enter(agent, policy, "03-15", remove_vehicle("VAN1")), :drop)
  expect sold.json_at("policy.premium") == "1455.59"
  before
}

// Makes policy 1, with two changes to the van and one to the driver. Returns the reply to a sale of
// the van before them all.
pub fn sale_beneath_two_conflicts(agent: TestClient) -> Reply {
  policy = issue(agent)
  _ = enter(agent, policy, "05-27", set_deductible("VAN1", 500))
  _ = enter(agent, policy, "08-08", set_points("D100", 2))
  _ = enter(agent, policy, "10-20", set_value("VAN1", 26_000))
  enter(agent, policy, "03-15", remove_vehicle("VAN1"))
}

pub const ledger_before_sale: List<Text> = ["2450.00", "6.00", "36.00", "-20.00"]

// Makes policy 1, whose changes are dropped, applied, dropped, applied, rejected and held. Its
// first three conflicts are settled and the fourth is open. Ann is account 2, and Uma is 3.
pub fn with_every_status(scene: fn()) {
  with_server(() => {
    (ann, uma) = (hire("ann", :agent), hire("uma", :underwriter))
    _ = settle(uma, settle(uma, sale_beneath_two_conflicts(ann), :drop), :drop)
    _ = settle(uma, enter(ann, 1, "06-01", set_value("VAN1", 1)), :reject)
    _ = enter(ann, 1, "02-01", remove_driver("D100"))
    expect statuses(ann, 1) == ["dropped", "applied", "dropped", "applied", "rejected", "held"]
    scene()
  })
}

// ## Endings that are also tried on what an earlier release saved

// Withdraws the example's sale, and returns the policy that's left.
pub fn undo_the_sale(agent: TestClient) -> Text {
  retrying = agent.with_header("idempotency-key", "k")
  undone = withdraw(retrying, 3)
  expect_reply(undone, 201, "1066.00")
  expect undone.json_at("restored") == "[2]" and undone.json_at("policy.premium") == "2521.59"

  repeat = withdraw(retrying, 3)
  expect repeat.status() == 201 and repeat.body == undone.body
  for id in [3, 4] {
    expect_not_in_force(withdraw(agent, id))
    expect_not_in_force(correct(agent, id, "06-15", remove_vehicle("VAN1")))
  }

  expect statuses(agent, 1) == ["applied", "applied", "withdrawn", "applied"]
  expect ledger(agent, 1) == ["2450.00", "65.59", "6.00", "-1066.00", "1066.00"]
  undone.json_at("policy")
}

// The van was sold twice, and then bought back in June.
pub fn move_the_sale_by_a_day(agent: TestClient) {
  expect agent.get("/policies/1").json_at("premium") == "2166.85"
  for (id, day, adjustment) in [(2, "03-15", "0.00"), (4, "03-16", "3.63")] {
    corrected = correct(agent, id, day, remove_vehicle("VAN1"))
    expect_reply(corrected, 201, adjustment)
    expect corrected.json_at("restored") == "[]" and corrected.json_at("still_dropped") == "[1]"
    expect days_van_moves(agent) == [day, "06-01"]
  }

  expect agent.get("/policies/1").json_at("premium") == "2170.48"
}
