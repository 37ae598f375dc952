// These tests run the real server beside an empty database, on a simulated network and clock.
import json
import keys { FakeKeys }
import sql
import tasks
import server/db { Schema }
import server/scenarios { TestClient }
import server/test_db
import ./rating { Usd }
import ./records { Decision }
import ./samples {
  Draft, add_driver, add_vehicle, adjust_points, opening, remove_driver, remove_vehicle,
  set_deductible, set_limit, set_points, set_value, van,
}
import ./scenes/requests {
  ShownPolicy, adjust, change_json, correct, enter, expect_bad_field, expect_not_in_force,
  expect_reply, hire, issue, ledger, new_policy, new_token, points_by_period, settle, statuses,
  with_token, withdraw,
}
import ./scenes/stories {
  example, ledger_before_sale, sale_beneath_two_conflicts, with_every_status,
}
import ./scenes/twins { issue_twin }

with scenarios
with Keys, KeyChecks = fake_keys()

pub const admin_token: Str = "the admin's token for tests"

// The test database accepts any client, so its password is empty.
pub fn fake_keys() -> FakeKeys {
  FakeKeys.with_keys([("DATABASE_URL", "".bytes), ("ADMIN_TOKEN", admin_token.bytes)])
}

// Earlier releases, and how many migration steps each ran.
pub table Release    | steps: Int {
  // The last that could store a token for account 1. "store_no_token_for_first_admin" came next.
  stored_admin_token | 27

  // The last that had no corrections or withdrawals. "add_dropped_for" came next.
  before_corrections | 28
}

pub fn with_server(scene: fn()) { with_saved_rows([], scene) }

// The statements add their rows before the server starts.
pub fn with_saved_rows(saved: [Sql], scene: fn()) {
  test_db.run(main, database.Migrations.steps, inserts: saved, scene)
}

// The server starts on a database that an earlier release left, and upgrades it.
pub fn with_upgrade_from(release: Release, saved: [Sql], scene: fn()) {
  test_db.run(main, database.Migrations.steps[..release.steps], inserts: saved, scene)
}

// Sends the statements to the scene's database, in one transaction.
pub fn commit(statements: [sql.Statement]) {
  with db.Pool = db.new_pool(), db.Db = test_db.of_scene() {
    db.transaction(tx => for statement in statements { tx.execute(statement) })
  }
}

// ## What a mistake dropped

test "a sale is corrected twice, and the deductible that it dropped comes back once it fits" {
  with_server(() => {
    (ann, uma) = (hire("ann", :agent), hire("uma", :underwriter))
    _ = example(ann, uma)
    april = correct(ann, 3, "04-15", remove_vehicle("VAN1"))
    expect_reply(april, 201, "112.53")
    expect april.json_at("restored") == "[]" and april.json_at("dropped") == "[]"
    expect april.json_at("still_dropped") == "[2]"
    expect statuses(ann, 1) == ["applied", "dropped", "corrected", "applied"]
    expect ann.get("/conflicts").int_at("items.size") == 0

    june = correct(ann, 4, "06-15", remove_vehicle("VAN1"))
    expect_reply(june, 201, "221.96")
    expect june.json_at("restored") == "[2]" and june.int_at("change.replaces") == 4
    expect june.json_at("still_dropped") == "[]"
    expect june.text_at("policy.timeline.2.starts_on") == "2027-05-27"
    expect june.text_at("policy.timeline.2.ends_on") == "2027-06-15"
    expect june.int_at("policy.timeline.2.coverage.vehicles.VAN1.deductible") == 500
    expect not june.json_at("policy.timeline.3").contains("VAN1")
    expect statuses(ann, 1) == ["applied", "applied", "corrected", "corrected", "applied"]
    expect ledger(ann, 1) == ["2450.00", "65.59", "6.00", "-1066.00", "112.53", "221.96"]
    expect june.json_at("policy.premium") == "1790.08"
  })
}

// Withdraws the example's sale, and returns the policy that's left.
fn undo_the_sale(agent: TestClient) -> Text {
  retrying = agent.with_header("idempotency-key", "k")
  undone = withdraw(retrying, 3)
  expect_reply(undone, 201, "1066.00")
  expect undone.json_at("restored") == "[2]" and undone.json_at("policy.premium") == "2521.59"

  repeat = withdraw(retrying, 3)
  expect repeat.status() == 201 and repeat.body == undone.body
  for id in [3, 4] {
    expect_not_in_force(withdraw(agent, id))
    expect_not_in_force(correct(agent, id, "06-15", remove_vehicle("VAN1")))
  }

  expect statuses(agent, 1) == ["applied", "applied", "withdrawn", "applied"]
  expect ledger(agent, 1) == ["2450.00", "65.59", "6.00", "-1066.00", "1066.00"]
  undone.json_at("policy")
}

test "withdrawing a sale puts the policy back as it was" {
  with_server(() => {
    (ann, uma) = (hire("ann", :agent), hire("uma", :underwriter))
    before = example(ann, uma)
    expect undo_the_sale(ann) == before
  })
}

test "a dropped sale isn't tried once the van has been bought back before it" {
  with_server(() => {
    (ann, uma) = (hire("ann", :agent), hire("uma", :underwriter))
    _ = enter(ann, issue(ann), "06-15", remove_vehicle("VAN1"))
    _ = settle(uma, enter(ann, 1, "03-15", remove_vehicle("VAN1")), :drop)
    _ = enter(ann, 1, "04-01", add_vehicle("VAN1", van))
    _ = enter(ann, 1, "10-20", set_value("VAN1", 1))
    earlier = correct(ann, 2, "03-01", remove_vehicle("VAN1"))
    expect earlier.status() == 201 and earlier.json_at("restored") == "[]"
  })
}

test "a change that comes back can leave a later one in conflict" {
  with_server(() => {
    (ann, uma) = (hire("ann", :agent), hire("uma", :underwriter))
    _ = enter(ann, issue(ann), "02-01", add_vehicle("VAN2", van))
    _ = enter(ann, 1, "06-15", remove_vehicle("VAN2"))
    _ = settle(uma, correct(ann, 1, "07-01", add_vehicle("VAN2", van)), :drop)
    _ = enter(ann, 1, "10-20", set_value("VAN2", 1))

    earlier = correct(ann, 3, "03-01", add_vehicle("VAN2", van))
    expect earlier.int_at("conflict.blocked.id") == 4
    done = settle(uma, earlier, :drop)
    expect done.json_at("restored") == "[2]" and done.json_at("dropped") == "[4]"
  })
}

test "a change only comes back for the one that it was last dropped for" {
  with_server(() => {
    (ann, uma) = (hire("ann", :agent), hire("uma", :underwriter))
    _ = example(ann, uma)
    expect correct(ann, 3, "06-15", remove_vehicle("VAN1")).json_at("restored") == "[2]"

    // May's sale drops the deductible again, and June's sale too.
    may = settle(uma, settle(uma, enter(ann, 1, "05-01", remove_vehicle("VAN1")), :drop), :drop)
    expect may.json_at("dropped") == "[2,4]"
    expect_not_in_force(withdraw(ann, 4))
    expect withdraw(ann, 1).json_at("restored") == "[]"
    expect withdraw(ann, 5).json_at("restored") == "[2,4]"
  })
}

test "a held correction goes on if its original was dropped and has come back" {
  with_server(() => {
    (ann, uma) = (hire("ann", :agent), hire("uma", :underwriter))
    _ = enter(ann, issue(ann), "05-27", set_deductible("VAN1", 500))
    held = correct(ann, 1, "05-27", set_deductible("VAN2", 500))
    _ = settle(uma, enter(ann, 1, "03-15", remove_vehicle("VAN1")), :drop)
    stale = settle(uma, held, :retry)
    expect stale.text_at("conflict.reason") == "not_in_force"

    _ = withdraw(ann, 3)
    _ = enter(ann, 1, "03-01", add_vehicle("VAN2", van))
    expect settle(uma, stale, :retry).text_at("change.status") == "applied"
    expect statuses(ann, 1) == ["corrected", "applied", "withdrawn", "applied", "applied"]
  })
}

// The days on which policy 1's van goes off and comes on again, in turn.
fn days_van_moves(client: TestClient) -> List<Text> {
  var days = List<Text>(), was_on = true
  for period in json.decode<ShownPolicy>(client.get("/policies/1").body).timeline {
    is_on = period.coverage.vehicles.has("VAN1")
    if is_on != was_on { days.push("{period.starts_on}".trim_prefix("2027-")) }
    was_on = is_on
  }

  days
}

// Makes policy 1. Change 1 is a sale in August, and 2 is the one in March that dropped it.
fn sell_twice(agent: TestClient, underwriter: TestClient) {
  _ = enter(agent, issue(agent), "08-01", remove_vehicle("VAN1"))
  expect settle(underwriter, enter(agent, 1, "03-15", remove_vehicle("VAN1")), :drop)
      .json_at("dropped")
    == "[1]"
}

// The van was sold twice, and then bought back in June.
fn move_the_sale_by_a_day(agent: TestClient) {
  expect agent.get("/policies/1").json_at("premium") == "2166.85"
  for (id, day, adjustment) in [(2, "03-15", "0.00"), (4, "03-16", "3.63")] {
    corrected = correct(agent, id, day, remove_vehicle("VAN1"))
    expect_reply(corrected, 201, adjustment)
    expect corrected.json_at("restored") == "[]" and corrected.json_at("still_dropped") == "[1]"
    expect days_van_moves(agent) == [day, "06-01"]
  }

  expect agent.get("/policies/1").json_at("premium") == "2170.48"
}

test "correcting a sale by a day alters only that day, though the van was bought back" {
  with_server(() => {
    ann = hire("ann", :agent)
    sell_twice(ann, hire("uma", :underwriter))
    _ = enter(ann, 1, "06-01", add_vehicle("VAN1", van))
    move_the_sale_by_a_day(ann)
  })
}

test "a notice that was dropped and entered again counts once" {
  with_server(() => {
    (ann, uma) = (hire("ann", :agent), hire("uma", :underwriter))
    _ = adjust(ann, issue(ann), "04-10", 2)
    _ = settle(uma, enter(ann, 1, "03-01", remove_driver("D100")), :drop)
    _ = enter(ann, 1, "03-01", add_driver("D100"))
    _ = adjust(ann, 1, "04-10", 2)
    held = withdraw(ann, 2)
    expect held.status() == 202 and held.int_at("conflict.blocked.id") == 3
    expect held.json_at("still_dropped") == "[]"

    done = settle(uma, held, :drop)
    expect_reply(done, 200, "0.00")
    expect done.json_at("dropped") == "[3]" and done.json_at("restored") == "[]"
    expect done.json_at("still_dropped") == "[1]"
    expect points_by_period(ann, 1) == [0, 2] and done.json_at("policy.premium") == "2515.59"
    expect done.text_at("policy.timeline.1.starts_on") == "2027-04-10"
  })
}

test "whether a dropped change is tried is judged again when a held correction is settled" {
  with_server(() => {
    (ann, uma) = (hire("ann", :agent), hire("uma", :underwriter))
    _ = example(ann, uma)
    _ = enter(ann, 1, "04-01", add_vehicle("VAN1", van))
    held = correct(ann, 3, "06-15", remove_vehicle("VAN1"))
    expect held.int_at("conflict.blocked.id") == 4

    // While the van is bought back, the deductible fits without the correction.
    is_still_bought_back = each(true, false)
    if not is_still_bought_back { _ = withdraw(ann, 4) }
    done = settle(uma, held, :drop)
    expect done.text_at("change.status") == "applied"
    expect done.json_at("restored") == if is_still_bought_back { "[]" } else { "[2]" }
  })
}

test "a sale is corrected to a day after one that it dropped" {
  with_server(() => {
    ann = hire("ann", :agent)
    sell_twice(ann, hire("uma", :underwriter))
    expect_reply(correct(ann, 2, "09-01", remove_vehicle("VAN1")), 201, "617.12")
    expect statuses(ann, 1) == ["dropped", "corrected", "applied"]
    expect days_van_moves(ann) == ["09-01"]
  })
}

test "an edit comes back for a correction, though the sale that would block it doesn't" {
  with_server(() => {
    (ann, uma) = (hire("ann", :agent), hire("uma", :underwriter))
    _ = enter(ann, issue(ann), "05-27", set_deductible("VAN1", 500))
    _ = enter(ann, 1, "08-01", remove_vehicle("VAN1"))
    sold = settle(uma, settle(uma, enter(ann, 1, "03-15", remove_vehicle("VAN1")), :drop), :drop)
    expect sold.json_at("policy.premium") == "1390.00"

    moved = correct(ann, 3, "09-01", remove_vehicle("VAN1"))
    expect_reply(moved, 201, "619.78")
    expect moved.json_at("restored") == "[1]" and moved.json_at("policy.premium") == "2009.78"
    expect moved.json_at("still_dropped") == "[2]" and days_van_moves(ann) == ["09-01"]

    undone = withdraw(ann, 4)
    expect_reply(undone, 201, "446.22")
    expect undone.json_at("still_dropped") == "[2]"
      and undone.json_at("policy.premium") == "2456.00"
  })
}

test "a dropped sale comes back beneath a correction if the van is bought back in between" {
  with_server(() => {
    ann = hire("ann", :agent)
    sell_twice(ann, hire("uma", :underwriter))
    _ = enter(ann, 1, "08-15", add_vehicle("VAN1", van))
    moved = correct(ann, 2, "09-01", remove_vehicle("VAN1"))
    expect_reply(moved, 201, "61.71")
    expect moved.json_at("restored") == "[1]" and moved.json_at("policy.premium") == "1956.30"
    expect moved.json_at("still_dropped") == "[]"
    expect days_van_moves(ann) == ["08-01", "08-15", "09-01"]
  })
}

test "a driver's addition is corrected to a day after one that it dropped" {
  with_server(() => {
    (ann, uma) = (hire("ann", :agent), hire("uma", :underwriter))
    _ = enter(ann, issue(ann), "08-01", add_driver("D200"))
    _ = settle(uma, enter(ann, 1, "03-15", add_driver("D200")), :drop)
    moved = correct(ann, 2, "09-01", add_driver("D200"))
    expect moved.status() == 201 and moved.text_at("policy.timeline.1.starts_on") == "2027-09-01"
    expect statuses(ann, 1) == ["dropped", "corrected", "applied"]
  })
}

test "a withdrawal says that a notice stayed dropped, so that it can be entered again" {
  with_server(() => {
    (ann, uma) = (hire("ann", :agent), hire("uma", :underwriter))
    _ = adjust(ann, issue(ann), "05-01", 3)
    _ = settle(uma, enter(ann, 1, "03-01", remove_driver("D100")), :drop)
    _ = enter(ann, 1, "03-10", add_driver("D100"))
    _ = enter(ann, 1, "04-01", remove_driver("D100"))
    held = withdraw(ann, 2)
    expect held.status() == 202

    first = settle(uma, held, :drop)
    expect_reply(first, 200, "2.96")
    expect first.json_at("dropped") == "[3]" and first.json_at("still_dropped") == "[1]"
    second = withdraw(ann, 4)
    expect_reply(second, 201, "90.41")
    expect second.json_at("still_dropped") == "[]"

    again = adjust(ann, 1, "05-01", 3)
    expect_reply(again, 201, "90.62")
    expect again.json_at("policy.premium") == "2540.62" and again.json_at("still_dropped") == "[]"
  })
}

test "what a correction has just dropped isn't also still dropped, and comes back with the next" {
  with_server(() => {
    (ann, uma) = (hire("ann", :agent), hire("uma", :underwriter))
    _ = enter(ann, issue(ann), "03-15", remove_vehicle("VAN1"))
    _ = enter(ann, 1, "06-01", add_vehicle("VAN1", van))
    edited = enter(ann, 1, "07-01", set_deductible("VAN1", 500))
    expect edited.json_at("policy.premium") == "2171.89"

    june = settle(uma, settle(uma, correct(ann, 1, "06-15", remove_vehicle("VAN1")), :drop), :drop)
    expect_reply(june, 200, "-447.92")
    expect june.json_at("dropped") == "[2,3]" and june.json_at("still_dropped") == "[]"
    march = correct(ann, 4, "03-15", remove_vehicle("VAN1"))
    expect_reply(march, 201, "447.92")
    expect march.json_at("restored") == "[2,3]" and march.json_at("still_dropped") == "[]"
  })
}

test "what stays dropped is listed in the order of the replay, whether it was tried or not" {
  with_server(() => {
    (ann, uma) = (hire("ann", :agent), hire("uma", :underwriter))
    _ = enter(ann, issue(ann), "10-20", set_value("VAN1", 1))
    _ = enter(ann, 1, "05-27", set_deductible("VAN1", 500))
    _ = settle(uma, settle(uma, enter(ann, 1, "03-15", remove_vehicle("VAN1")), :drop), :drop)
    _ = enter(ann, 1, "06-01", add_vehicle("VAN1", van))
    expect correct(ann, 3, "03-16", remove_vehicle("VAN1")).json_at("still_dropped") == "[2,1]"

    // Only a correction that's applied lists them.
    held = correct(ann, 5, "06-15", remove_vehicle("VAN1"))
    expect held.status() == 202 and held.json_at("still_dropped") == "[]"
    expect settle(uma, held, :reject).json_at("still_dropped") == "[]"
  })
}

// ## Adjusting points

test "adjustments add up, and are listed as they were entered" {
  with_server(() => {
    ann = hire("ann", :agent)
    expect_reply(adjust(ann, issue(ann), "04-10", 2), 201, "65.59")
    expect_reply(adjust(ann, 1, "07-01", 3), 201, "68.05")
    expect_reply(adjust(ann, 1, "10-01", -2), 201, "-22.68")
    expect points_by_period(ann, 1) == [0, 2, 5, 3]
      and ann.get("/policies/1").json_at("premium") == "2560.96"

    listed = ann.get("/policies/1/changes")
    expect List.filled_by(listed.int_at("items.size"), at => listed.json_at("items.{at}.action"))
      == [
        `{"type":"adjust_points","license":"D100","by":2}`,
        `{"type":"adjust_points","license":"D100","by":3}`,
        `{"type":"adjust_points","license":"D100","by":-2}`,
      ]
  })
}

test "an adjustment adds to a total that was set on its day, and a later total takes over" {
  with_server(() => {
    ann = hire("ann", :agent)
    expect_reply(enter(ann, issue(ann), "03-01", set_points("D100", 4)), 201, "150.90")
    expect_reply(adjust(ann, 1, "03-01", 1), 201, "37.73")
    expect points_by_period(ann, 1) == [0, 5]
    expect_reply(enter(ann, 1, "09-01", set_points("D100", 1)), 201, "-60.16")
    expect points_by_period(ann, 1) == [0, 5, 1]
      and ann.get("/policies/1").json_at("premium") == "2578.47"
  })
}

test "a backdated change carries through later adjustments, even one that had stopped at 0" {
  with_server(() => {
    ann = hire("ann", :agent)
    course = adjust(ann, issue(ann), "07-01", -2)
    expect_reply(course, 201, "0.00")
    expect course.int_at("change.action.by") == -2 and points_by_period(ann, 1) == [0]

    expect_reply(adjust(ann, 1, "04-10", 3), 201, "53.01")
    expect points_by_period(ann, 1) == [0, 3, 1]
    expect enter(ann, 1, "03-01", set_points("D100", 99)).status() == 201
    expect points_by_period(ann, 1) == [0, 99, 100, 98]
    expect withdraw(ann, 3).status() == 201 and withdraw(ann, 2).status() == 201
    expect points_by_period(ann, 1) == [0]
    expect ann.get("/policies/1/ledger").json_at("total") == "2450.00"
  })
}

test "an adjustment to a driver who isn't on the policy blocks itself" {
  with_server(() => {
    ann = hire("ann", :agent)
    held = enter(ann, issue(ann), "04-10", adjust_points("D999", 2))
    expect_reply(held, 202, "0.00")
    expect held.text_at("conflict.reason") == "driver_not_on_policy"
    expect held.json_at("conflict.blocked") == held.json_at("change")
  })
}

test "an adjustment is dropped for its driver's removal, and comes back when that's withdrawn" {
  with_server(() => {
    (ann, uma) = (hire("ann", :agent), hire("uma", :underwriter))
    adjusted = adjust(ann, issue(ann), "04-10", 2)
    held = enter(ann, 1, "03-01", remove_driver("D100"))
    expect held.status() == 202 and held.text_at("conflict.reason") == "driver_not_on_policy"
    expect held.json_at("conflict.blocked") == adjusted.json_at("change")
    expect_reply(settle(uma, held, :drop), 200, "-166.19")

    undone = withdraw(ann, 2)
    expect_reply(undone, 201, "166.19")
    expect undone.json_at("restored") == "[1]" and points_by_period(ann, 1) == [0, 2]
  })
}

test "an adjustment is corrected by another, and then withdrawn" {
  with_server(() => {
    ann = hire("ann", :agent)
    _ = adjust(ann, issue(ann), "04-10", 2)
    expect_bad_field(correct(ann, 1, "04-10", set_points("D100", 3)), "action.type")
    expect_reply(correct(ann, 1, "04-10", adjust_points("D100", 3)), 201, "32.79")
    undone = withdraw(ann, 2)
    expect_reply(undone, 201, "-98.38")
    expect undone.json_at("policy.premium") == "2450.00"
  })
}

test "an adjustment has to be a whole number from -100 to 100, other than 0" {
  with_server(() => {
    ann = hire("ann", :agent)
    expect adjust(ann, issue(ann), "04-10", 100).status() == 201
    expect adjust(ann, 1, "07-01", -100).status() == 201
    before = test_db.read_rows()
    bad = ["0", "-0", "101", "-101", "1.5", "99999999999999999999", `"3"`, "null", "true"]
    for rest in bad.map(by => ",\"by\":{by}") + [""] {
      body = change_json("2027-04-10", adjust_points("D100", 2)).replace(`,"by":2`, rest)
      for path in ["/policies/1/changes", "/changes/1/correction"] {
        expect_bad_field(ann.post(path, body), "action.by")
      }
    }

    expect test_db.read_rows() == before
  })
}

// ## Writes that no route should make

// It names the rule or the constraint, so that one can't hide the loss of another.
fn expect_refused(rule: Str, statements: [sql.Statement]) {
  commit(statements) catch e {
    expect "{e.detail()}".trim_suffix(")").words().last() == rule
    return
  }

  panic("the database committed it")
}

// The statements that settle conflict 4, which holds change 6 at change 2, and put 6 in force.
fn settling_and_applying(decision: Decision, amount: Usd = 0) -> List<sql.Statement> {
  [
    "update conflict set decision = {decision}, settled_by = 3, settled_at = now() where id = 4",
    "update policy_change set status = 'applied' where id = 6",
    "insert into ledger_entry (policy_id, change_id, amount) values (1, 6, {amount})",
  ]
}

test "the database refuses a ledger that doesn't add up, or that's rewritten" {
  with_every_status(() => {
    free = enter(hire("bo", :agent), 1, "01-01", set_points("D100", 0))
    expect free.json_at("adjustment") == "0.00"
    expect_refused("ledger_adds_up", ["update policy set premium = premium + 0.01"])
    expect_refused("ledger_adds_up", settling_and_applying(:drop, amount: -0.01))
    expect_refused("ledger_is_never_edited", [
      "update ledger_entry set amount = 21 where change_id in (1, 2)",  // They were 6 and 36.
    ])
    expect_refused("ledger_is_never_erased", [
      """
        with erased as (delete from ledger_entry where amount = 0 returning *)
        insert into ledger_entry (policy_id, change_id, amount)
        select policy_id, change_id, amount from erased
        """,
    ])
  })
}

test "the database bills an applied change once, a new policy once, and nothing else" {
  with_every_status(() => {
    for (change_id, rule) in [
      (some(1), "billed_once"),
      (some(2), "billed_once"),
      (some(5), "billed_if_ever_applied"),
      (some(6), "billed_if_ever_applied"),
      (none, "first_premium_once"),
    ] {
      expect_refused(rule, [
        "insert into ledger_entry (policy_id, change_id, amount) values (1, {change_id}, 1)",
        "update policy set premium = premium + 1",
      ])
    }

    expect_refused("billed_if_ever_applied", settling_and_applying(:drop)[..2])
  })
}

test "the database stores no token for the first admin" {
  with_server(() => {
    expect_refused("token_is_a_setting", ["update account set token_hash = 'x' where id = 1"])
  })
}

test "the database keeps a policy as it was issued" {
  with_every_status(() => {
    expect_refused("policy_stays_as_issued", ["update policy set starts_on = starts_on - 1"])
    expect_refused("policy_stays_as_issued", ["update policy set ends_on = ends_on + 1"])
    expect_refused("policy_stays_as_issued", ["update policy set opening = opening - 'drivers'"])
    expect_refused("policy_stays_as_issued", ["update policy set rates = rates - 'point'"])
  })
}

test "the database doesn't let an entry or a conflict name another policy's change" {
  with_every_status(() => {
    bo = hire("bo", :agent)
    expect enter(bo, issue(bo), "03-15", remove_vehicle("VAN1")).int_at("change.id") == 7
    expect_refused(
      "bills_its_own_policy",
      settling_and_applying(:drop)[..2]
        + ["insert into ledger_entry (policy_id, change_id, amount) values (2, 6, 0)"],
    )
    for (policy, rule) in [(1, "blocks_its_own_policy"), (2, "holds_its_own_policy")] {
      expect_refused(rule, [
        "update conflict set decision = 'retry', settled_by = 3, settled_at = now() where id = 4",
        """
          insert into conflict (policy_id, change_id, blocked_id, reason)
          values ({policy}, 6, 7, 'driver_not_on_policy')
          """,
      ])
    }
  })
}

test "the database only lets a change's status move in order" {
  with_every_status(() => {
    for (id, status) in [(1, "withdrawn"), (2, "applied"), (5, "rejected"), (6, "held")] {
      expect_refused("change_moves_in_order", [
        "update policy_change set status = {status}, dropped_for = null where id = {id}",
      ])
    }

    // These two break an older rule as well, which would be named first.
    commit(["drop trigger st_rule_rejected_only_by_decision_1 on policy_change"])
    expect_refused("change_moves_in_order", [
      "update policy_change set status = 'applied' where id = 5",
      "insert into ledger_entry (policy_id, change_id, amount) values (1, 5, 0)",
    ])

    expect_refused("change_moves_in_order", [
      "update policy_change set status = 'held' where id = 5",
      """
        insert into conflict (policy_id, change_id, blocked_id, reason)
        values (1, 5, 5, 'vehicle_not_on_policy')
        """,
    ])
    expect_refused("change_begins_held", [
      """
        insert into policy_change (id, policy_id, effective_on, action, status, entered_by)
        select 7, 1, effective_on, action, 'applied', 2 from policy_change where id = 1
        """,
      "insert into ledger_entry (policy_id, change_id, amount) values (1, 7, 0)",
    ])
  })
}

test "the database doesn't let a change be edited or erased" {
  with_every_status(() => {
    expect_refused("change_stays_as_entered", [
      "update conflict set decision = 'reject', settled_by = 3, settled_at = now() where id = 4",
      "update policy_change set status = 'rejected', effective_on = '2027-02-02' where id = 6",
    ])
    expect_refused("change_stays_as_entered", [
      "update conflict set decision = 'reject', settled_by = 3, settled_at = now() where id = 4",
      "update policy_change set status = 'rejected', action = action - 'license' where id = 6",
    ])
    expect_refused("change_is_never_erased", [
      """
        with erased as (delete from conflict where change_id = 5)
        delete from policy_change where id = 5
        """,
    ])
  })
}

test "the database lets only an underwriter settle a conflict, and keeps what was decided" {
  with_every_status(() => {
    expect_refused("conflict_is_settled_once", [
      "update conflict set decision = 'retry' where id = 1",
    ])
    expect_refused("conflict_is_settled_once", ["update conflict set blocked_id = 1 where id = 4"])
    expect_refused("conflict_is_never_erased", ["delete from conflict where id = 1"])
    expect_refused("conflict_begins_open", [
      """
        insert into conflict
          (policy_id, change_id, blocked_id, reason, decision, settled_by, settled_at)
        values (1, 6, 2, 'driver_not_on_policy', 'drop', 3, now())
        """,
    ])

    for admin_or_agent in [1, 2] {
      expect_refused("settled_by_an_underwriter", [
        """
          update conflict set decision = 'drop', settled_by = {admin_or_agent}, settled_at = now()
          where id = 4
          """,
        """
          insert into conflict (policy_id, change_id, blocked_id, reason)
          values (1, 6, 2, 'driver_not_on_policy')
          """,
      ])
    }
  })
}

fn dropping(id: Int, for_id: Int? = 6) -> List<sql.Statement> {
  ["update policy_change set status = 'dropped', dropped_for = {for_id} where id = {id}"]
}

test "the database only drops the change that an underwriter dropped" {
  with_every_status(() => {
    expect_refused("dropped_as_decided", dropping(2))
    expect_refused("dropped_as_decided", settling_and_applying(:retry) + dropping(2))
    expect_refused("dropped_as_decided", settling_and_applying(:drop) + dropping(4))
  })
}

test "the database keeps what a change was dropped for" {
  with_every_status(() => {
    expect_refused("dropped_as_decided", settling_and_applying(:drop) + dropping(2, for_id: 4))
    expect_refused("dropped_for_a_change", settling_and_applying(:drop) + dropping(2, for_id: none))
    bo = hire("bo", :agent)
    expect enter(bo, issue(bo), "03-15", remove_vehicle("VAN1")).int_at("change.id") == 7
    expect_refused("dropped_for_its_own_policy", dropping(2, for_id: 7))
  })
}

test "the database only restores a change as the one that it made way for is replaced" {
  with_every_status(() => {
    restoring: List<sql.Statement> = [
      "update policy_change set status = 'applied', dropped_for = null where id = 1",
    ]
    expect_refused("restored_by_a_replacement", restoring)
    expect_refused("restored_by_a_replacement", settling_and_applying(:drop) + restoring)

    // An earlier correction doesn't count.
    expect correct(hire("bo", :agent), 4, "03-16", remove_vehicle("VAN1")).json_at("restored")
      == "[]"
    expect_refused("restored_by_a_replacement", restoring)
  })
}

test "a decision to drop a change doesn't count before the held one is applied" {
  with_server(() => {
    _ = settle(hire("uma", :underwriter), sale_beneath_two_conflicts(hire("ann", :agent)), :drop)
    expect_refused("dropped_as_decided", dropping(1, for_id: 4))
  })
}

test "a decision to drop a change doesn't count once the held one has been applied" {
  with_every_status(() => {
    commit(settling_and_applying(:drop))
    expect_refused("dropped_as_decided", dropping(2))
  })
}

test "the database rejects a change just when an underwriter did" {
  with_every_status(() => {
    expect_refused("rejected_only_by_decision", settling_and_applying(:reject))
    for decision in [Decision.drop, :retry] {
      expect_refused("rejected_only_by_decision", [
        "update conflict set decision = {decision}, settled_by = 3, settled_at = now() where id = 4",
        "update policy_change set status = 'rejected' where id = 6",
      ])
    }
  })
}

test "the database keeps one open conflict for each held change, and none for any other" {
  with_every_status(() => {
    expect_refused("held_by_one_conflict", [
      "update conflict set decision = 'retry', settled_by = 3, settled_at = now() where id = 4",
    ])
    for change_id in [4, 6] {
      expect_refused("held_by_one_conflict", [
        """
          insert into conflict (policy_id, change_id, blocked_id, reason)
          values (1, {change_id}, 2, 'driver_not_on_policy')
          """,
      ])
    }
  })
}

// The statements that save change 9, as policy 1's correction or withdrawal of `original`, and
// apply it.
fn replacing(original: Int, first_id: Int?, is_withdrawal: Bool = false) -> List<sql.Statement> {
  [
    """
      insert into policy_change
        (id, policy_id, effective_on, action, replaces, first_id, status, entered_by)
      select 9, 1, effective_on, case when not {is_withdrawal} then action end, {original},
        {first_id}, 'held', 2
      from policy_change where id = {original}
      """,
    "update policy_change set status = 'applied' where id = 9",
    "insert into ledger_entry (policy_id, change_id, amount) values (1, 9, 0)",
  ]
}

fn marking(id: Int, status: Str) -> List<sql.Statement> {
  ["update policy_change set status = {status} where id = {id}"]
}

test "the database never has two versions of a change in force, and a replaced one stays so" {
  with_every_status(() => {
    expect_refused("one_version_in_force", replacing(2, first_id: 2))
    expect_refused("one_version_in_force", replacing(1, first_id: 1))  // It could come back.

    bo = hire("bo", :agent)
    expect correct(bo, 2, "08-09", set_points("D100", 2)).status() == 201
    expect_refused("one_version_in_force", replacing(2, first_id: 2))
    expect withdraw(bo, 7).status() == 201
    expect_refused("one_version_in_force", replacing(7, first_id: 2))
    for id in [2, 7] {
      expect_refused("one_version_in_force", marking(id, "applied"))
      expect_refused("change_moves_in_order", marking(8, "withdrawn") + marking(id, "applied"))
    }
  })
}

test "the database ties a correction to its original's policy, for good" {
  with_every_status(() => {
    bo = hire("bo", :agent)
    expect enter(bo, issue(bo), "03-15", remove_vehicle("VAN1")).int_at("change.id") == 7
    expect_refused("replaces_in_its_own_policy", replacing(7, first_id: 2))
    expect_refused("began_in_its_own_policy", replacing(2, first_id: 7))
    expect_refused("replaces_or_is_new", replacing(2, first_id: none))
    expect_refused("change_stays_as_entered", [
      "update conflict set decision = 'reject', settled_by = 3, settled_at = now() where id = 4",
      "update policy_change set status = 'rejected', replaces = 2, first_id = 2 where id = 6",
    ])
  })
}

fn expect_cannot_be_marked(id: Int) {
  for status in ["withdrawn", "corrected"] {
    expect_refused("replaced_as_billed", marking(id, status))
  }
}

test "a stray write can't mark a sale withdrawn or corrected, even while a correction is held" {
  with_server(() => {
    ann = hire("ann", :agent)
    expect_reply(enter(ann, issue(ann), "03-15", remove_vehicle("VAN1")), 201, "-1060.00")
    expect_cannot_be_marked(1)
    expect correct(ann, 1, "03-15", remove_vehicle("VAN9")).status() == 202
    expect_cannot_be_marked(1)
    expect ann.get("/policies/1").json_at("premium") == "1390.00"

    expect_reply(withdraw(ann, 1), 201, "1060.00")
    expect ledger(ann, 1) == ["2450.00", "-1060.00", "1060.00"]
  })
}

test "the database only marks a change as what its replacement is, and as that's billed" {
  (is_withdrawal, right, wrong) =
    each((true, "withdrawn", "corrected"), (false, "corrected", "withdrawn"))
  with_every_status(() => {
    replacement = replacing(2, first_id: 2, is_withdrawal: is_withdrawal)
    expect_refused("replaced_as_billed", marking(2, wrong) + replacement)
    unbilled = marking(2, right) + replacement[..2]
    expect_refused("billed_if_ever_applied", unbilled)
    expect_refused(
      "replaced_as_billed",
      unbilled + [
        """
          insert into ledger_entry (policy_id, change_id, amount, posted_at)
          values (1, 9, 0, now() - interval '1 second')
          """,
      ],
    )
    commit(marking(2, right) + replacement)
  })
}

test "the database doesn't mark a change for what's billed for another" {
  with_every_status(() => {
    correcting = marking(2, "corrected")
    expect_refused("replaced_as_billed", correcting + settling_and_applying(:drop))
    expect_refused(
      "replaced_as_billed",
      correcting + marking(4, "corrected") + replacing(4, first_id: 4),
    )

    // Each of these names change 2 in just one of its two columns.
    expect_refused("replaced_as_billed", correcting + replacing(4, first_id: 2))
    expect_refused("replaced_as_billed", correcting + replacing(2, first_id: 5))

    // A correction or a withdrawal doesn't stand for one of itself.
    bo = hire("bo", :agent)
    expect correct(bo, 2, "08-09", set_points("D100", 2)).int_at("change.id") == 7
    expect_cannot_be_marked(7)
    expect withdraw(bo, 7).int_at("change.id") == 8
    expect_cannot_be_marked(8)
  })
}

// The trigger stands for a statement of ours that saves something other than it should.
test "a premium isn't committed if what's saved isn't what was priced" {
  with_server(() => {
    (ann, uma) = (hire("ann", :agent), hire("uma", :underwriter))
    held = settle(uma, sale_beneath_two_conflicts(ann), :drop)
    commit([
      "create function skip() returns trigger language plpgsql as 'begin return null; end'",
      """
        create trigger never_drops before update on policy_change
        for each row when (new.status = 'dropped') execute function skip()
        """,
      """
        create function misprice() returns trigger language plpgsql
        as 'begin new.rates = jsonb_set(new.rates, array[''van''], ''1''); return new; end'
        """,
      "create trigger misprices before insert on policy for each row execute function misprice()",
    ])
    expect settle(uma, held, :drop).status() == 500
    expect statuses(ann, 1) == ["applied", "applied", "applied", "held"]
    expect ledger(ann, 1) == ledger_before_sale
    expect ann.post("/policies", new_policy()).status() == 500
    expect ann.get("/policies").int_at("items.size") == 1
  })
}

// ## Several callers at once

test "changes that are entered at once all count" {
  with_server(() => {
    ann = hire("ann", :agent)
    policy = issue(ann)
    actions = [remove_vehicle("VAN1"), set_points("D100", 2), set_limit(:medical, 10_000)]
    replies = simulate(only: [], () => {
      tasks.map_index(3, at => enter(ann, policy, ["03-15", "04-10", "05-27"][at], actions[at]))
    })

    expect replies.all(reply => reply.status() == 201)
    expect ann.get("/policies/{policy}").json_at("premium") == "1473.59"
    expect ann.get("/policies/{policy}/ledger").json_at("total") == "1473.59"
  })
}

test "adjustments that are entered at once all count, whichever arrives first" {
  with_server(() => {
    ann = hire("ann", :agent)
    policy = issue(ann)
    notices = [("04-10", 2), ("07-01", 3), ("10-01", -2)]
    answers = simulate(only: [], () => {
      tasks.map_index(3, at => adjust(ann, policy, notices[at].0, notices[at].1).status())
    })

    expect answers == [201, 201, 201] and points_by_period(ann, policy) == [0, 2, 5, 3]
    expect ann.get("/policies/{policy}/ledger").json_at("total") == "2560.96"
  })
}

test "when a sale races a later change to the van, one of them is held" {
  with_server(() => {
    (ann, bo) = (hire("ann", :agent), hire("bo", :agent))
    policy = issue(ann)
    _ = simulate(only: [], () => tasks.map_index(2, at => match at {
      0 => enter(ann, policy, "03-15", remove_vehicle("VAN1"))
      else => enter(bo, policy, "05-27", set_deductible("VAN1", 500))
    }))

    expect statuses(ann, policy) == ["applied", "held"]
  })
}

test "when two underwriters settle a conflict at once, one decision stands" {
  with_server(() => {
    (ann, underwriters) =
      (hire("ann", :agent), [hire("uma", :underwriter), hire("vic", :underwriter)])
    held = settle(underwriters[0], sale_beneath_two_conflicts(ann), :drop)
    answers = simulate(only: [], () => {
      tasks.map_index(
        2,
        at => settle(underwriters[at], held, [Decision.drop, :reject][at]).status(),
      )
    })

    expect answers.sorted() == [200, 409]
    expect ledger(ann, 1)
      == if answers[0] == 200 { ledger_before_sale + ["-1046.00"] } else { ledger_before_sale }
  })
}

test "when a sale's settlement races a later change to the van, one of them is held" {
  with_server(() => {
    (ann, uma) = (hire("ann", :agent), hire("uma", :underwriter))
    held = settle(uma, sale_beneath_two_conflicts(ann), :drop)
    replies = simulate(only: [], () => tasks.map_index(2, at => match at {
      0 => settle(uma, held, :drop)
      else => enter(ann, 1, "04-01", set_value("VAN1", 1))
    }))

    is_sold = replies[0].text_at("change.status") == "applied"
    expect replies[if is_sold { 1 } else { 0 }].int_at("conflict.blocked.id") == 5
    expect statuses(ann, 1)
      == if is_sold {
        ["dropped", "applied", "dropped", "applied", "held"]
      } else {
        ["applied", "applied", "applied", "held", "applied"]
      }

    expect ann.get("/policies/1").json_at("premium")
      == ann.get("/policies/1/ledger").json_at("total")
  })
}

test "whatever fails, a settlement is done whole, and once" {
  set_time_limit(120s)
  with_server(() => {
    (ann, uma) = (hire("ann", :agent), hire("uma", :underwriter))
    held = settle(uma, sale_beneath_two_conflicts(ann), :drop)
    retrying = uma.with_header("idempotency-key", "k")
    _ = simulate(() => settle(retrying, held, :drop))
    expect settle(retrying, held, :drop).json_at("adjustment") == "-1046.00"
    expect statuses(ann, 1) == ["dropped", "applied", "dropped", "applied"]
    expect ledger(ann, 1) == ledger_before_sale + ["-1046.00"]
  })
}

test "when two agents correct a sale at once, one correction stands" {
  with_server(() => {
    agents = [hire("ann", :agent), hire("bo", :agent)]
    _ = example(agents[0], hire("uma", :underwriter))
    replies = simulate(only: [], () => {
      tasks.map_index(
        2,
        at => correct(agents[at], 3, ["04-15", "06-15"][at], remove_vehicle("VAN1")),
      )
    })

    winner = if replies[0].status() == 201 { 0 } else { 1 }
    expect replies[winner].status() == 201
    expect_not_in_force(replies[1 - winner])
    premium = ["1568.12", "1790.08"][winner]
    expect agents[0].get("/policies/1").json_at("premium") == premium
    expect agents[0].get("/policies/1/ledger").json_at("total") == premium
  })
}

test "when a held correction's settlement races a withdrawal, one of them replaces the sale" {
  with_server(() => {
    (ann, uma) = (hire("ann", :agent), hire("uma", :underwriter))
    _ = enter(ann, issue(ann), "05-27", set_deductible("VAN1", 500))
    _ = enter(ann, 1, "06-15", remove_vehicle("VAN1"))
    march = correct(ann, 2, "03-15", remove_vehicle("VAN1"))
    replies = simulate(only: [], () => tasks.map_index(2, at => match at {
      0 => settle(uma, march, :drop)
      else => withdraw(ann, 2)
    }))

    if replies[1].status() == 201 {
      expect replies[0].text_at("conflict.reason") == "not_in_force"
      expect statuses(ann, 1) == ["applied", "withdrawn", "held", "applied"]
    } else {
      expect_not_in_force(replies[1])
      expect statuses(ann, 1) == ["dropped", "corrected", "applied"]
    }
  })
}

test "whatever fails, a retried correction is done whole, and once" {
  set_time_limit(120s)
  with_server(() => {
    ann = hire("ann", :agent)
    _ = example(ann, hire("uma", :underwriter))
    retrying = ann.with_header("idempotency-key", "k")
    _ = simulate(() => correct(retrying, 3, "06-15", remove_vehicle("VAN1")))
    expect_reply(correct(retrying, 3, "06-15", remove_vehicle("VAN1")), 201, "334.49")
    expect statuses(ann, 1) == ["applied", "applied", "corrected", "applied"]
    expect ledger(ann, 1) == ["2450.00", "65.59", "6.00", "-1066.00", "334.49"]
  })
}

// ## Changes that an older release dropped

// Each dropped change's id, and that of the change which it made way for.
fn drops() -> List<Text> {
  test_db.rows(
    "select id || ' for ' || dropped_for from policy_change where status = 'dropped' order by id"
  ).map(row => row[0] else "unknown")
}

// Forgets what each change was dropped for, and has the upgrade work that out.
fn drops_after_upgrade() -> List<Text> {
  commit([
    "alter table policy_change disable trigger user, drop constraint dropped_for_a_change",
    "update policy_change set dropped_for = null",
    "{database.fill_dropped_for}",
  ])
  drops()
}

// README.md's example, as the release before corrections saved it.
const example_saved_before: List<Sql> = [
  "insert into account (name, role) values ('Ann', 'agent'), ('Uma', 'underwriter')",
  """
    do $$ begin
    insert into policy (holder, starts_on, ends_on, opening, rates, premium, issued_by)
    values ('Maria Diaz', '2027-01-01', '2028-01-01',
      '\{"vehicles": \{"CAR1": \{"kind": "car", "value": 20500, "deductible": 500\},
          "VAN1": \{"kind": "van", "value": 31000, "deductible": 1000\}\},
        "drivers": \{"D100": \{"name": "Maria Diaz", "points": 0\}\},
        "limits": \{"bodily_injury": 100000, "property_damage": 50000, "medical": 5000\}\}',
      '\{"car": 300, "van": 420, "truck": 540, "driver": 120, "point": 45, "damage": 20,
        "bodily_injury": 2, "property_damage": 1.50, "medical": 6\}',
      1455.59, 2);
    insert into policy_change (policy_id, effective_on, action, status, entered_by) values
      (1, '2027-04-10', '\{"type": "set_points", "license": "D100", "points": 2\}', 'held', 2),
      (1, '2027-05-27', '\{"type": "set_deductible", "vin": "VAN1", "deductible": 500\}', 'held', 2),
      (1, '2027-03-15', '\{"type": "remove_vehicle", "vin": "VAN1"\}', 'held', 2);
    insert into conflict (policy_id, change_id, blocked_id, reason)
    values (1, 3, 2, 'vehicle_not_on_policy');
    update conflict set decision = 'drop', settled_by = 3, settled_at = now();
    update policy_change set status = 'applied';
    update policy_change set status = 'dropped' where id = 2;
    insert into ledger_entry (policy_id, change_id, amount)
    values (1, null, 2450), (1, 1, 65.59), (1, 2, 6), (1, 3, -1066);
    end $$
    """,
]

test "withdrawing a sale brings back what an older release dropped for it" {
  with_upgrade_from(:before_corrections, example_saved_before, () => {
    ann = with_token("ann", new_token(2))
    expect ann.get("/policies/1").json_at("premium") == "1455.59"
    undone = undo_the_sale(ann)
    expect undone.replace(`"id":1`, `"id":2`) == example(ann, with_token("uma", new_token(3)))
  })
}

// Two sales of policy 1's van and its buying back, as the release before `still_dropped` saved
// them.
const sales_saved_before: Sql = """
  do $$ begin
  insert into policy_change (policy_id, effective_on, action, status, entered_by) values
    (1, '2027-08-01', '\{"type": "remove_vehicle", "vin": "VAN1"\}', 'held', 2),
    (1, '2027-03-15', '\{"type": "remove_vehicle", "vin": "VAN1"\}', 'held', 2),
    (1, '2027-06-01', '\{"type": "add_vehicle", "vin": "VAN1",
      "vehicle": \{"kind": "van", "value": 31000, "deductible": 1000\}\}', 'held', 2);
  insert into conflict (policy_id, change_id, blocked_id, reason)
  values (1, 2, 1, 'vehicle_not_on_policy');
  update conflict set decision = 'drop', settled_by = 3, settled_at = now();
  update policy_change set status = 'applied';
  update policy_change set status = 'dropped', dropped_for = 2 where id = 1;
  insert into ledger_entry (policy_id, change_id, amount)
  values (1, 1, -555.41), (1, 2, -504.59), (1, 3, 776.85);
  update policy set premium = 2166.85;
  end $$
  """

test "a sale that an older release dropped stays dropped if it would fit already" {
  with_server(() => {
    (ann, _) = (hire("ann", :agent), hire("uma", :underwriter))
    _ = issue(ann)
    commit(["{sales_saved_before}"])
    move_the_sale_by_a_day(ann)
  })
}

test "an upgrade finds which of three sales dropped a change that was waived for them all" {
  with_server(() => {
    (ann, uma) = (hire("ann", :agent), hire("uma", :underwriter))
    _ = enter(ann, issue(ann), "10-20", set_deductible("VAN1", 500))
    _ = enter(ann, 1, "12-31", set_value("VAN1", 1))
    sales = ["02-01", "06-01", "01-15"].map(day => enter(ann, 1, day, remove_vehicle("VAN1")))
    waived_once = sales.map(sale => settle(uma, sale, :drop))

    // Each sale that goes in drops the one before it.
    for at in [1, 0, 2] {
      var reply = waived_once[at]
      while reply.text_at("change.status") == "held" { reply = settle(uma, reply, :drop) }
    }

    expect drops() == ["1 for 4", "2 for 4", "3 for 5", "4 for 3"]
    expect drops_after_upgrade() == ["1 for 4", "2 for 4", "3 for 5", "4 for 3"]
  })
}

// Each enters a change to the van, or else drops at one of the open conflicts.
type Drops = List<(Draft, u8?)> where it.size <= 24

test "an upgrade finds what each change was dropped for, however the drops were mixed" (
  steps: Drops,
) {
  set_time_limit(5m)
  with_server(() => {
    (ann, uma) = (hire("ann", :agent), hire("uma", :underwriter))
    var twin = issue_twin(ann, :calendar, opening())
    for day in [146, 292] { twin.enter(ann, day, set_value("VAN1", 1)) }
    for day in [100, 73] { twin.enter(ann, day, remove_vehicle("VAN1")) }
    for (draft, which) in steps {
      twin.take_step(ann, uma, match which {
        some(at) => :settle(at, :drop)
        none => :enter(Draft { ..draft, thing: :owned_van })
      })
    }

    twin.drop_at_every_conflict(uma)
    saved = drops()
    expect drops_after_upgrade() == saved
  })
}
