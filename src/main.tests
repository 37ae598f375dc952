// These tests run the real server beside an empty database, on a simulated network and clock.
import keys { FakeKeys }
import sql
import tasks
import server/db { Schema }
import server/scenarios
import server/test_db
import ./rating { Usd }
import ./records { Decision }
import ./samples { remove_vehicle, set_deductible, set_limit, set_points, set_value }
import ./scenes/requests {
  adjust, correct, enter, expect_not_in_force, expect_reply, hire, issue, ledger, new_policy,
  points_by_period, settle, statuses, withdraw,
}
import ./scenes/stories {
  example, ledger_before_sale, sale_beneath_two_conflicts, with_every_status,
}

with scenarios
with Keys, KeyChecks = fake_keys()

pub const admin_token: Str = "the admin's token for tests"

// The test database accepts any client, so its password is empty.
pub fn fake_keys() -> FakeKeys {
  FakeKeys.with_keys([("DATABASE_URL", "".bytes), ("ADMIN_TOKEN", admin_token.bytes)])
}

// Earlier releases, and how many migration steps each ran.
pub table Release    | steps: Int {
  // The last that could store a token for account 1. "store_no_token_for_first_admin" came next.
  stored_admin_token | 27

  // The last that had no corrections or withdrawals. "add_dropped_for" came next.
  before_corrections | 28
}

pub fn with_server(scene: fn()) { with_saved_rows([], scene) }

// The statements add their rows before the server starts.
pub fn with_saved_rows(saved: [Sql], scene: fn()) {
  test_db.run(main, database.Migrations.steps, inserts: saved, scene)
}

// The server starts on a database that an earlier release left, and upgrades it.
pub fn with_upgrade_from(release: Release, saved: [Sql], scene: fn()) {
  test_db.run(main, database.Migrations.steps[..release.steps], inserts: saved, scene)
}

// Sends the statements to the scene's database, in one transaction.
pub fn commit(statements: [sql.Statement]) {
  with db.Pool = db.new_pool(), db.Db = test_db.of_scene() {
    db.transaction(tx => for statement in statements { tx.execute(statement) })
  }
}

// ## Writes that no route should make

// It names the rule or the constraint, so that one can't hide the loss of another.
fn expect_refused(rule: Str, statements: [sql.Statement]) {
  commit(statements) catch e {
    expect "{e.detail()}".trim_suffix(")").words().last() == rule
    return
  }

  panic("the database committed it")
}

// The statements that settle conflict 4, which holds change 6 at change 2, and put 6 in force.
fn settling_and_applying(decision: Decision, amount: Usd = 0) -> List<sql.Statement> {
  [
    "update conflict set decision = {decision}, settled_by = 3, settled_at = now() where id = 4",
    "update policy_change set status = 'applied' where id = 6",
    "insert into ledger_entry (policy_id, change_id, amount) values (1, 6, {amount})",
  ]
}

test "the database refuses a ledger that doesn't add up, or that's rewritten" {
  with_every_status(() => {
    free = enter(hire("bo", :agent), 1, "01-01", set_points("D100", 0))
    expect free.json_at("adjustment") == "0.00"
    expect_refused("ledger_adds_up", ["update policy set premium = premium + 0.01"])
    expect_refused("ledger_adds_up", settling_and_applying(:drop, amount: -0.01))
    expect_refused("ledger_is_never_edited", [
      "update ledger_entry set amount = 21 where change_id in (1, 2)",  // They were 6 and 36.
    ])
    expect_refused("ledger_is_never_erased", [
      """
        with erased as (delete from ledger_entry where amount = 0 returning *)
        insert into ledger_entry (policy_id, change_id, amount)
        select policy_id, change_id, amount from erased
        """,
    ])
  })
}

test "the database bills an applied change once, a new policy once, and nothing else" {
  with_every_status(() => {
    for (change_id, rule) in [
      (some(1), "billed_once"),
      (some(2), "billed_once"),
      (some(5), "billed_if_ever_applied"),
      (some(6), "billed_if_ever_applied"),
      (none, "first_premium_once"),
    ] {
      expect_refused(rule, [
        "insert into ledger_entry (policy_id, change_id, amount) values (1, {change_id}, 1)",
        "update policy set premium = premium + 1",
      ])
    }

    expect_refused("billed_if_ever_applied", settling_and_applying(:drop)[..2])
  })
}

test "the database stores no token for the first admin" {
  with_server(() => {
    expect_refused("token_is_a_setting", ["update account set token_hash = 'x' where id = 1"])
  })
}

test "the database keeps a policy as it was issued" {
  with_every_status(() => {
    expect_refused("policy_stays_as_issued", ["update policy set starts_on = starts_on - 1"])
    expect_refused("policy_stays_as_issued", ["update policy set ends_on = ends_on + 1"])
    expect_refused("policy_stays_as_issued", ["update policy set opening = opening - 'drivers'"])
    expect_refused("policy_stays_as_issued", ["update policy set rates = rates - 'point'"])
  })
}

test "the database doesn't let an entry or a conflict name another policy's change" {
  with_every_status(() => {
    bo = hire("bo", :agent)
    expect enter(bo, issue(bo), "03-15", remove_vehicle("VAN1")).int_at("change.id") == 7
    expect_refused(
      "bills_its_own_policy",
      settling_and_applying(:drop)[..2]
        + ["insert into ledger_entry (policy_id, change_id, amount) values (2, 6, 0)"],
    )
    for (policy, rule) in [(1, "blocks_its_own_policy"), (2, "holds_its_own_policy")] {
      expect_refused(rule, [
        "update conflict set decision = 'retry', settled_by = 3, settled_at = now() where id = 4",
        """
          insert into conflict (policy_id, change_id, blocked_id, reason)
          values ({policy}, 6, 7, 'driver_not_on_policy')
          """,
      ])
    }
  })
}

test "the database only lets a change's status move in order" {
  with_every_status(() => {
    for (id, status) in [(1, "withdrawn"), (2, "applied"), (5, "rejected"), (6, "held")] {
      expect_refused("change_moves_in_order", [
        "update policy_change set status = {status}, dropped_for = null where id = {id}",
      ])
    }

    // These two break an older rule as well, which would be named first.
    commit(["drop trigger st_rule_rejected_only_by_decision_1 on policy_change"])
    expect_refused("change_moves_in_order", [
      "update policy_change set status = 'applied' where id = 5",
      "insert into ledger_entry (policy_id, change_id, amount) values (1, 5, 0)",
    ])

    expect_refused("change_moves_in_order", [
      "update policy_change set status = 'held' where id = 5",
      """
        insert into conflict (policy_id, change_id, blocked_id, reason)
        values (1, 5, 5, 'vehicle_not_on_policy')
        """,
    ])
    expect_refused("change_begins_held", [
      """
        insert into policy_change (id, policy_id, effective_on, action, status, entered_by)
        select 7, 1, effective_on, action, 'applied', 2 from policy_change where id = 1
        """,
      "insert into ledger_entry (policy_id, change_id, amount) values (1, 7, 0)",
    ])
  })
}

test "the database doesn't let a change be edited or erased" {
  with_every_status(() => {
    expect_refused("change_stays_as_entered", [
      "update conflict set decision = 'reject', settled_by = 3, settled_at = now() where id = 4",
      "update policy_change set status = 'rejected', effective_on = '2027-02-02' where id = 6",
    ])
    expect_refused("change_stays_as_entered", [
      "update conflict set decision = 'reject', settled_by = 3, settled_at = now() where id = 4",
      "update policy_change set status = 'rejected', action = action - 'license' where id = 6",
    ])
    expect_refused("change_is_never_erased", [
      """
        with erased as (delete from conflict where change_id = 5)
        delete from policy_change where id = 5
        """,
    ])
  })
}

test "the database lets only an underwriter settle a conflict, and keeps what was decided" {
  with_every_status(() => {
    expect_refused("conflict_is_settled_once", [
      "update conflict set decision = 'retry' where id = 1",
    ])
    expect_refused("conflict_is_settled_once", ["update conflict set blocked_id = 1 where id = 4"])
    expect_refused("conflict_is_never_erased", ["delete from conflict where id = 1"])
    expect_refused("conflict_begins_open", [
      """
        insert into conflict
          (policy_id, change_id, blocked_id, reason, decision, settled_by, settled_at)
        values (1, 6, 2, 'driver_not_on_policy', 'drop', 3, now())
        """,
    ])

    for admin_or_agent in [1, 2] {
      expect_refused("settled_by_an_underwriter", [
        """
          update conflict set decision = 'drop', settled_by = {admin_or_agent}, settled_at = now()
          where id = 4
          """,
        """
          insert into conflict (policy_id, change_id, blocked_id, reason)
          values (1, 6, 2, 'driver_not_on_policy')
          """,
      ])
    }
  })
}

fn dropping(id: Int, for_id: Int? = 6) -> List<sql.Statement> {
  ["update policy_change set status = 'dropped', dropped_for = {for_id} where id = {id}"]
}

test "the database only drops the change that an underwriter dropped" {
  with_every_status(() => {
    expect_refused("dropped_as_decided", dropping(2))
    expect_refused("dropped_as_decided", settling_and_applying(:retry) + dropping(2))
    expect_refused("dropped_as_decided", settling_and_applying(:drop) + dropping(4))
  })
}

test "the database keeps what a change was dropped for" {
  with_every_status(() => {
    expect_refused("dropped_as_decided", settling_and_applying(:drop) + dropping(2, for_id: 4))
    expect_refused("dropped_for_a_change", settling_and_applying(:drop) + dropping(2, for_id: none))
    bo = hire("bo", :agent)
    expect enter(bo, issue(bo), "03-15", remove_vehicle("VAN1")).int_at("change.id") == 7
    expect_refused("dropped_for_its_own_policy", dropping(2, for_id: 7))
  })
}

test "the database only restores a change as the one that it made way for is replaced" {
  with_every_status(() => {
    restoring: List<sql.Statement> = [
      "update policy_change set status = 'applied', dropped_for = null where id = 1",
    ]
    expect_refused("restored_by_a_replacement", restoring)
    expect_refused("restored_by_a_replacement", settling_and_applying(:drop) + restoring)

    // An earlier correction doesn't count.
    expect correct(hire("bo", :agent), 4, "03-16", remove_vehicle("VAN1")).json_at("restored")
      == "[]"
    expect_refused("restored_by_a_replacement", restoring)
  })
}

test "a decision to drop a change doesn't count before the held one is applied" {
  with_server(() => {
    _ = settle(hire("uma", :underwriter), sale_beneath_two_conflicts(hire("ann", :agent)), :drop)
    expect_refused("dropped_as_decided", dropping(1, for_id: 4))
  })
}

test "a decision to drop a change doesn't count once the held one has been applied" {
  with_every_status(() => {
    commit(settling_and_applying(:drop))
    expect_refused("dropped_as_decided", dropping(2))
  })
}

test "the database rejects a change just when an underwriter did" {
  with_every_status(() => {
    expect_refused("rejected_only_by_decision", settling_and_applying(:reject))
    for decision in [Decision.drop, :retry] {
      expect_refused("rejected_only_by_decision", [
        "update conflict set decision = {decision}, settled_by = 3, settled_at = now() where id = 4",
        "update policy_change set status = 'rejected' where id = 6",
      ])
    }
  })
}

test "the database keeps one open conflict for each held change, and none for any other" {
  with_every_status(() => {
    expect_refused("held_by_one_conflict", [
      "update conflict set decision = 'retry', settled_by = 3, settled_at = now() where id = 4",
    ])
    for change_id in [4, 6] {
      expect_refused("held_by_one_conflict", [
        """
          insert into conflict (policy_id, change_id, blocked_id, reason)
          values (1, {change_id}, 2, 'driver_not_on_policy')
          """,
      ])
    }
  })
}

// The statements that save change 9, as policy 1's correction or withdrawal of `original`, and
// apply it.
fn replacing(original: Int, first_id: Int?, is_withdrawal: Bool = false) -> List<sql.Statement> {
  [
    """
      insert into policy_change
        (id, policy_id, effective_on, action, replaces, first_id, status, entered_by)
      select 9, 1, effective_on, case when not {is_withdrawal} then action end, {original},
        {first_id}, 'held', 2
      from policy_change where id = {original}
      """,
    "update policy_change set status = 'applied' where id = 9",
    "insert into ledger_entry (policy_id, change_id, amount) values (1, 9, 0)",
  ]
}

fn marking(id: Int, status: Str) -> List<sql.Statement> {
  ["update policy_change set status = {status} where id = {id}"]
}

test "the database never has two versions of a change in force, and a replaced one stays so" {
  with_every_status(() => {
    expect_refused("one_version_in_force", replacing(2, first_id: 2))
    expect_refused("one_version_in_force", replacing(1, first_id: 1))  // It could come back.

    bo = hire("bo", :agent)
    expect correct(bo, 2, "08-09", set_points("D100", 2)).status() == 201
    expect_refused("one_version_in_force", replacing(2, first_id: 2))
    expect withdraw(bo, 7).status() == 201
    expect_refused("one_version_in_force", replacing(7, first_id: 2))
    for id in [2, 7] {
      expect_refused("one_version_in_force", marking(id, "applied"))
      expect_refused("change_moves_in_order", marking(8, "withdrawn") + marking(id, "applied"))
    }
  })
}

test "the database ties a correction to its original's policy, for good" {
  with_every_status(() => {
    bo = hire("bo", :agent)
    expect enter(bo, issue(bo), "03-15", remove_vehicle("VAN1")).int_at("change.id") == 7
    expect_refused("replaces_in_its_own_policy", replacing(7, first_id: 2))
    expect_refused("began_in_its_own_policy", replacing(2, first_id: 7))
    expect_refused("replaces_or_is_new", replacing(2, first_id: none))
    expect_refused("change_stays_as_entered", [
      "update conflict set decision = 'reject', settled_by = 3, settled_at = now() where id = 4",
      "update policy_change set status = 'rejected', replaces = 2, first_id = 2 where id = 6",
    ])
  })
}

fn expect_cannot_be_marked(id: Int) {
  for status in ["withdrawn", "corrected"] {
    expect_refused("replaced_as_billed", marking(id, status))
  }
}

test "a stray write can't mark a sale withdrawn or corrected, even while a correction is held" {
  with_server(() => {
    ann = hire("ann", :agent)
    expect_reply(enter(ann, issue(ann), "03-15", remove_vehicle("VAN1")), 201, "-1060.00")
    expect_cannot_be_marked(1)
    expect correct(ann, 1, "03-15", remove_vehicle("VAN9")).status() == 202
    expect_cannot_be_marked(1)
    expect ann.get("/policies/1").json_at("premium") == "1390.00"

    expect_reply(withdraw(ann, 1), 201, "1060.00")
    expect ledger(ann, 1) == ["2450.00", "-1060.00", "1060.00"]
  })
}

test "the database only marks a change as what its replacement is, and as that's billed" {
  (is_withdrawal, right, wrong) =
    each((true, "withdrawn", "corrected"), (false, "corrected", "withdrawn"))
  with_every_status(() => {
    replacement = replacing(2, first_id: 2, is_withdrawal: is_withdrawal)
    expect_refused("replaced_as_billed", marking(2, wrong) + replacement)
    unbilled = marking(2, right) + replacement[..2]
    expect_refused("billed_if_ever_applied", unbilled)
    expect_refused(
      "replaced_as_billed",
      unbilled + [
        """
          insert into ledger_entry (policy_id, change_id, amount, posted_at)
          values (1, 9, 0, now() - interval '1 second')
          """,
      ],
    )
    commit(marking(2, right) + replacement)
  })
}

test "the database doesn't mark a change for what's billed for another" {
  with_every_status(() => {
    correcting = marking(2, "corrected")
    expect_refused("replaced_as_billed", correcting + settling_and_applying(:drop))
    expect_refused(
      "replaced_as_billed",
      correcting + marking(4, "corrected") + replacing(4, first_id: 4),
    )

    // Each of these names change 2 in just one of its two columns.
    expect_refused("replaced_as_billed", correcting + replacing(4, first_id: 2))
    expect_refused("replaced_as_billed", correcting + replacing(2, first_id: 5))

    // A correction or a withdrawal doesn't stand for one of itself.
    bo = hire("bo", :agent)
    expect correct(bo, 2, "08-09", set_points("D100", 2)).int_at("change.id") == 7
    expect_cannot_be_marked(7)
    expect withdraw(bo, 7).int_at("change.id") == 8
    expect_cannot_be_marked(8)
  })
}

// The trigger stands for a statement of ours that saves something other than it should.
test "a premium isn't committed if what's saved isn't what was priced" {
  with_server(() => {
    (ann, uma) = (hire("ann", :agent), hire("uma", :underwriter))
    held = settle(uma, sale_beneath_two_conflicts(ann), :drop)
    commit([
      "create function skip() returns trigger language plpgsql as 'begin return null; end'",
      """
        create trigger never_drops before update on policy_change
        for each row when (new.status = 'dropped') execute function skip()
        """,
      """
        create function misprice() returns trigger language plpgsql
        as 'begin new.rates = jsonb_set(new.rates, array[''van''], ''1''); return new; end'
        """,
      "create trigger misprices before insert on policy for each row execute function misprice()",
    ])
    expect settle(uma, held, :drop).status() == 500
    expect statuses(ann, 1) == ["applied", "applied", "applied", "held"]
    expect ledger(ann, 1) == ledger_before_sale
    expect ann.post("/policies", new_policy()).status() == 500
    expect ann.get("/policies").int_at("items.size") == 1
  })
}

// ## Several callers at once

test "changes that are entered at once all count" {
  with_server(() => {
    ann = hire("ann", :agent)
    policy = issue(ann)
    actions = [remove_vehicle("VAN1"), set_points("D100", 2), set_limit(:medical, 10_000)]
    replies = simulate(only: [], () => {
      tasks.map_index(3, at => enter(ann, policy, ["03-15", "04-10", "05-27"][at], actions[at]))
    })

    expect replies.all(reply => reply.status() == 201)
    expect ann.get("/policies/{policy}").json_at("premium") == "1473.59"
    expect ann.get("/policies/{policy}/ledger").json_at("total") == "1473.59"
  })
}

test "adjustments that are entered at once all count, whichever arrives first" {
  with_server(() => {
    ann = hire("ann", :agent)
    policy = issue(ann)
    notices = [("04-10", 2), ("07-01", 3), ("10-01", -2)]
    answers = simulate(only: [], () => {
      tasks.map_index(3, at => adjust(ann, policy, notices[at].0, notices[at].1).status())
    })

    expect answers == [201, 201, 201] and points_by_period(ann, policy) == [0, 2, 5, 3]
    expect ann.get("/policies/{policy}/ledger").json_at("total") == "2560.96"
  })
}

test "when a sale races a later change to the van, one of them is held" {
  with_server(() => {
    (ann, bo) = (hire("ann", :agent), hire("bo", :agent))
    policy = issue(ann)
    _ = simulate(only: [], () => tasks.map_index(2, at => match at {
      0 => enter(ann, policy, "03-15", remove_vehicle("VAN1"))
      else => enter(bo, policy, "05-27", set_deductible("VAN1", 500))
    }))

    expect statuses(ann, policy) == ["applied", "held"]
  })
}

test "when two underwriters settle a conflict at once, one decision stands" {
  with_server(() => {
    (ann, underwriters) =
      (hire("ann", :agent), [hire("uma", :underwriter), hire("vic", :underwriter)])
    held = settle(underwriters[0], sale_beneath_two_conflicts(ann), :drop)
    answers = simulate(only: [], () => {
      tasks.map_index(
        2,
        at => settle(underwriters[at], held, [Decision.drop, :reject][at]).status(),
      )
    })

    expect answers.sorted() == [200, 409]
    expect ledger(ann, 1)
      == if answers[0] == 200 { ledger_before_sale + ["-1046.00"] } else { ledger_before_sale }
  })
}

test "when a sale's settlement races a later change to the van, one of them is held" {
  with_server(() => {
    (ann, uma) = (hire("ann", :agent), hire("uma", :underwriter))
    held = settle(uma, sale_beneath_two_conflicts(ann), :drop)
    replies = simulate(only: [], () => tasks.map_index(2, at => match at {
      0 => settle(uma, held, :drop)
      else => enter(ann, 1, "04-01", set_value("VAN1", 1))
    }))

    is_sold = replies[0].text_at("change.status") == "applied"
    expect replies[if is_sold { 1 } else { 0 }].int_at("conflict.blocked.id") == 5
    expect statuses(ann, 1)
      == if is_sold {
        ["dropped", "applied", "dropped", "applied", "held"]
      } else {
        ["applied", "applied", "applied", "held", "applied"]
      }

    expect ann.get("/policies/1").json_at("premium")
      == ann.get("/policies/1/ledger").json_at("total")
  })
}

test "whatever fails, a settlement is done whole, and once" {
  set_time_limit(120s)
  with_server(() => {
    (ann, uma) = (hire("ann", :agent), hire("uma", :underwriter))
    held = settle(uma, sale_beneath_two_conflicts(ann), :drop)
    retrying = uma.with_header("idempotency-key", "k")
    _ = simulate(() => settle(retrying, held, :drop))
    expect settle(retrying, held, :drop).json_at("adjustment") == "-1046.00"
    expect statuses(ann, 1) == ["dropped", "applied", "dropped", "applied"]
    expect ledger(ann, 1) == ledger_before_sale + ["-1046.00"]
  })
}

test "when two agents correct a sale at once, one correction stands" {
  with_server(() => {
    agents = [hire("ann", :agent), hire("bo", :agent)]
    _ = example(agents[0], hire("uma", :underwriter))
    replies = simulate(only: [], () => {
      tasks.map_index(
        2,
        at => correct(agents[at], 3, ["04-15", "06-15"][at], remove_vehicle("VAN1")),
      )
    })

    winner = if replies[0].status() == 201 { 0 } else { 1 }
    expect replies[winner].status() == 201
    expect_not_in_force(replies[1 - winner])
    premium = ["1568.12", "1790.08"][winner]
    expect agents[0].get("/policies/1").json_at("premium") == premium
    expect agents[0].get("/policies/1/ledger").json_at("total") == premium
  })
}

test "when a held correction's settlement races a withdrawal, one of them replaces the sale" {
  with_server(() => {
    (ann, uma) = (hire("ann", :agent), hire("uma", :underwriter))
    _ = enter(ann, issue(ann), "05-27", set_deductible("VAN1", 500))
    _ = enter(ann, 1, "06-15", remove_vehicle("VAN1"))
    march = correct(ann, 2, "03-15", remove_vehicle("VAN1"))
    replies = simulate(only: [], () => tasks.map_index(2, at => match at {
      0 => settle(uma, march, :drop)
      else => withdraw(ann, 2)
    }))

    if replies[1].status() == 201 {
      expect replies[0].text_at("conflict.reason") == "not_in_force"
      expect statuses(ann, 1) == ["applied", "withdrawn", "held", "applied"]
    } else {
      expect_not_in_force(replies[1])
      expect statuses(ann, 1) == ["dropped", "corrected", "applied"]
    }
  })
}

test "whatever fails, a retried correction is done whole, and once" {
  set_time_limit(120s)
  with_server(() => {
    ann = hire("ann", :agent)
    _ = example(ann, hire("uma", :underwriter))
    retrying = ann.with_header("idempotency-key", "k")
    _ = simulate(() => correct(retrying, 3, "06-15", remove_vehicle("VAN1")))
    expect_reply(correct(retrying, 3, "06-15", remove_vehicle("VAN1")), 201, "334.49")
    expect statuses(ann, 1) == ["applied", "applied", "corrected", "applied"]
    expect ledger(ann, 1) == ["2450.00", "65.59", "6.00", "-1066.00", "334.49"]
  })
}
