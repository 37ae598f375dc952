// Writes that no route should make, which the database or the service has to refuse.
import keys { KeyChecks }
import sql
import server/scenarios
import /src/main { commit, fake_keys, with_server }
import /src/rating { Usd }
import /src/records { Decision }
import /src/samples { remove_vehicle, set_points }
import ./requests {
  correct, enter, expect_reply, hire, issue, ledger, new_policy, settle, statuses, withdraw,
}
import ./stories { ledger_before_sale, sale_beneath_two_conflicts, with_every_status }

with scenarios
with Keys, KeyChecks = fake_keys()

// It names the rule or the constraint, so that one can't hide the loss of another.
fn expect_refused(rule: Str, statements: [sql.Statement]) {
  commit(statements) catch e {
    expect "{e.detail()}".trim_suffix(")").words().last() == rule
    return
  }

  panic("the database committed it")
}

// The statements that settle conflict 4, which holds change 6 at change 2, and put 6 in force.
fn settling_and_applying(decision: Decision, amount: Usd = 0) -> List<sql.Statement> {
  [
    "update conflict set decision = {decision}, settled_by = 3, settled_at = now() where id = 4",
    "update policy_change set status = 'applied' where id = 6",
    "insert into ledger_entry (policy_id, change_id, amount) values (1, 6, {amount})",
  ]
}

test "the database refuses a ledger that doesn't add up, or that's rewritten" {
  with_every_status(() => {
    free = enter(hire("bo", :agent), 1, "01-01", set_points("D100", 0))
    expect free.json_at("adjustment") == "0.00"
    expect_refused("ledger_adds_up", ["update policy set premium = premium + 0.01"])
    expect_refused("ledger_adds_up", settling_and_applying(:drop, amount: -0.01))
    expect_refused("ledger_is_never_edited", [
      "update ledger_entry set amount = 21 where change_id in (1, 2)",  // They were 6 and 36.
    ])
    expect_refused("ledger_is_never_erased", [
      """
        with erased as (delete from ledger_entry where amount = 0 returning *)
        insert into ledger_entry (policy_id, change_id, amount)
        select policy_id, change_id, amount from erased
        """,
    ])
  })
}

test "the database bills an applied change once, a new policy once, and nothing else" {
  with_every_status(() => {
    for (change_id, rule) in [
      (some(1), "billed_once"),
      (some(2), "billed_once"),
      (some(5), "billed_if_ever_applied"),
      (some(6), "billed_if_ever_applied"),
      (none, "first_premium_once"),
    ] {
      expect_refused(rule, [
        "insert into ledger_entry (policy_id, change_id, amount) values (1, {change_id}, 1)",
        "update policy set premium = premium + 1",
      ])
    }

    expect_refused("billed_if_ever_applied", settling_and_applying(:drop)[..2])
  })
}

test "the database stores no token for the first admin" {
  with_server(() => {
    expect_refused("token_is_a_setting", ["update account set token_hash = 'x' where id = 1"])
  })
}

test "the database keeps a policy as it was issued" {
  with_every_status(() => {
    expect_refused("policy_stays_as_issued", ["update policy set starts_on = starts_on - 1"])
    expect_refused("policy_stays_as_issued", ["update policy set ends_on = ends_on + 1"])
    expect_refused("policy_stays_as_issued", ["update policy set opening = opening - 'drivers'"])
    expect_refused("policy_stays_as_issued", ["update policy set rates = rates - 'point'"])
  })
}

test "the database doesn't let an entry or a conflict name another policy's change" {
  with_every_status(() => {
    bo = hire("bo", :agent)
    expect enter(bo, issue(bo), "03-15", remove_vehicle("VAN1")).int_at("change.id") == 7
    expect_refused(
      "bills_its_own_policy",
      settling_and_applying(:drop)[..2]
        + ["insert into ledger_entry (policy_id, change_id, amount) values (2, 6, 0)"],
    )
    for (policy, rule) in [(1, "blocks_its_own_policy"), (2, "holds_its_own_policy")] {
      expect_refused(rule, [
        "update conflict set decision = 'retry', settled_by = 3, settled_at = now() where id = 4",
        """
          insert into conflict (policy_id, change_id, blocked_id, reason)
          values ({policy}, 6, 7, 'driver_not_on_policy')
          """,
      ])
    }
  })
}

test "the database only lets a change's status move in order" {
  with_every_status(() => {
    for (id, status) in [(1, "withdrawn"), (2, "applied"), (5, "rejected"), (6, "held")] {
      expect_refused("change_moves_in_order", [
        "update policy_change set status = {status}, dropped_for = null where id = {id}",
      ])
    }

    // These two break an older rule as well, which would be named first.
    commit(["drop trigger st_rule_rejected_only_by_decision_1 on policy_change"])
    expect_refused("change_moves_in_order", [
      "update policy_change set status = 'applied' where id = 5",
      "insert into ledger_entry (policy_id, change_id, amount) values (1, 5, 0)",
    ])

    expect_refused("change_moves_in_order", [
      "update policy_change set status = 'held' where id = 5",
      """
        insert into conflict (policy_id, change_id, blocked_id, reason)
        values (1, 5, 5, 'vehicle_not_on_policy')
        """,
    ])
    expect_refused("change_begins_held", [
      """
        insert into policy_change (id, policy_id, effective_on, action, status, entered_by)
        select 7, 1, effective_on, action, 'applied', 2 from policy_change where id = 1
        """,
      "insert into ledger_entry (policy_id, change_id, amount) values (1, 7, 0)",
    ])
  })
}

test "the database doesn't let a change be edited or erased" {
  with_every_status(() => {
    expect_refused("change_stays_as_entered", [
      "update conflict set decision = 'reject', settled_by = 3, settled_at = now() where id = 4",
      "update policy_change set status = 'rejected', effective_on = '2027-02-02' where id = 6",
    ])
    expect_refused("change_stays_as_entered", [
      "update conflict set decision = 'reject', settled_by = 3, settled_at = now() where id = 4",
      "update policy_change set status = 'rejected', action = action - 'license' where id = 6",
    ])
    expect_refused("change_is_never_erased", [
      """
        with erased as (delete from conflict where change_id = 5)
        delete from policy_change where id = 5
        """,
    ])
  })
}

test "the database lets only an underwriter settle a conflict, and keeps what was decided" {
  with_every_status(() => {
    expect_refused("conflict_is_settled_once", [
      "update conflict set decision = 'retry' where id = 1",
    ])
    expect_refused("conflict_is_settled_once", ["update conflict set blocked_id = 1 where id = 4"])
    expect_refused("conflict_is_never_erased", ["delete from conflict where id = 1"])
    expect_refused("conflict_begins_open", [
      """
        insert into conflict
          (policy_id, change_id, blocked_id, reason, decision, settled_by, settled_at)
        values (1, 6, 2, 'driver_not_on_policy', 'drop', 3, now())
        """,
    ])

    for admin_or_agent in [1, 2] {
      expect_refused("settled_by_an_underwriter", [
        """
          update conflict set decision = 'drop', settled_by = {admin_or_agent}, settled_at = now()
          where id = 4
          """,
        """
          insert into conflict (policy_id, change_id, blocked_id, reason)
          values (1, 6, 2, 'driver_not_on_policy')
          """,
      ])
    }
  })
}

fn dropping(id: Int, for_id: Int? = 6) -> List<sql.Statement> {
  ["update policy_change set status = 'dropped', dropped_for = {for_id} where id = {id}"]
}

test "the database only drops the change that an underwriter dropped" {
  with_every_status(() => {
    expect_refused("dropped_as_decided", dropping(2))
    expect_refused("dropped_as_decided", settling_and_applying(:retry) + dropping(2))
    expect_refused("dropped_as_decided", settling_and_applying(:drop) + dropping(4))
  })
}

test "the database keeps what a change was dropped for" {
  with_every_status(() => {
    expect_refused("dropped_as_decided", settling_and_applying(:drop) + dropping(2, for_id: 4))
    expect_refused("dropped_for_a_change", settling_and_applying(:drop) + dropping(2, for_id: none))
    bo = hire("bo", :agent)
    expect enter(bo, issue(bo), "03-15", remove_vehicle("VAN1")).int_at("change.id") == 7
    expect_refused("dropped_for_its_own_policy", dropping(2, for_id: 7))
  })
}

test "the database only restores a change as the one that it made way for is replaced" {
  with_every_status(() => {
    restoring: List<sql.Statement> = [
      "update policy_change set status = 'applied', dropped_for = null where id = 1",
    ]
    expect_refused("restored_by_a_replacement", restoring)
    expect_refused("restored_by_a_replacement", settling_and_applying(:drop) + restoring)

    // An earlier correction doesn't count.
    expect correct(hire("bo", :agent), 4, "03-16", remove_vehicle("VAN1")).json_at("restored")
      == "[]"
    expect_refused("restored_by_a_replacement", restoring)
  })
}

test "a decision to drop a change doesn't count before the held one is applied" {
  with_server(() => {
    _ = settle(hire("uma", :underwriter), sale_beneath_two_conflicts(hire("ann", :agent)), :drop)
    expect_refused("dropped_as_decided", dropping(1, for_id: 4))
  })
}

test "a decision to drop a change doesn't count once the held one has been applied" {
  with_every_status(() => {
    commit(settling_and_applying(:drop))
    expect_refused("dropped_as_decided", dropping(2))
  })
}

test "the database rejects a change just when an underwriter did" {
  with_every_status(() => {
    expect_refused("rejected_only_by_decision", settling_and_applying(:reject))
    for decision in [Decision.drop, :retry] {
      expect_refused("rejected_only_by_decision", [
        "update conflict set decision = {decision}, settled_by = 3, settled_at = now() where id = 4",
        "update policy_change set status = 'rejected' where id = 6",
      ])
    }
  })
}

test "the database keeps one open conflict for each held change, and none for any other" {
  with_every_status(() => {
    expect_refused("held_by_one_conflict", [
      "update conflict set decision = 'retry', settled_by = 3, settled_at = now() where id = 4",
    ])
    for change_id in [4, 6] {
      expect_refused("held_by_one_conflict", [
        """
          insert into conflict (policy_id, change_id, blocked_id, reason)
          values (1, {change_id}, 2, 'driver_not_on_policy')
          """,
      ])
    }
  })
}

// The statements that save change 9, as policy 1's correction or withdrawal of `original`, and
// apply it.
fn replacing(original: Int, first_id: Int?, is_withdrawal: Bool = false) -> List<sql.Statement> {
  [
    """
      insert into policy_change
        (id, policy_id, effective_on, action, replaces, first_id, status, entered_by)
      select 9, 1, effective_on, case when not {is_withdrawal} then action end, {original},
        {first_id}, 'held', 2
      from policy_change where id = {original}
      """,
    "update policy_change set status = 'applied' where id = 9",
    "insert into ledger_entry (policy_id, change_id, amount) values (1, 9, 0)",
  ]
}

fn marking(id: Int, status: Str) -> List<sql.Statement> {
  ["update policy_change set status = {status} where id = {id}"]
}

test "the database never has two versions of a change in force, and a replaced one stays so" {
  with_every_status(() => {
    expect_refused("one_version_in_force", replacing(2, first_id: 2))
    expect_refused("one_version_in_force", replacing(1, first_id: 1))  // It could come back.

    bo = hire("bo", :agent)
    expect correct(bo, 2, "08-09", set_points("D100", 2)).status() == 201
    expect_refused("one_version_in_force", replacing(2, first_id: 2))
    expect withdraw(bo, 7).status() == 201
    expect_refused("one_version_in_force", replacing(7, first_id: 2))
    for id in [2, 7] {
      expect_refused("one_version_in_force", marking(id, "applied"))
      expect_refused("change_moves_in_order", marking(8, "withdrawn") + marking(id, "applied"))
    }
  })
}

test "the database ties a correction to its original's policy, for good" {
  with_every_status(() => {
    bo = hire("bo", :agent)
    expect enter(bo, issue(bo), "03-15", remove_vehicle("VAN1")).int_at("change.id") == 7
    expect_refused("replaces_in_its_own_policy", replacing(7, first_id: 2))
    expect_refused("began_in_its_own_policy", replacing(2, first_id: 7))
    expect_refused("replaces_or_is_new", replacing(2, first_id: none))
    expect_refused("change_stays_as_entered", [
      "update conflict set decision = 'reject', settled_by = 3, settled_at = now() where id = 4",
      "update policy_change set status = 'rejected', replaces = 2, first_id = 2 where id = 6",
    ])
  })
}

fn expect_cannot_be_marked(id: Int) {
  for status in ["withdrawn", "corrected"] {
    expect_refused("replaced_as_billed", marking(id, status))
  }
}

test "a stray write can't mark a sale withdrawn or corrected, even while a correction is held" {
  with_server(() => {
    ann = hire("ann", :agent)
    expect_reply(enter(ann, issue(ann), "03-15", remove_vehicle("VAN1")), 201, "-1060.00")
    expect_cannot_be_marked(1)
    expect correct(ann, 1, "03-15", remove_vehicle("VAN9")).status() == 202
    expect_cannot_be_marked(1)
    expect ann.get("/policies/1").json_at("premium") == "1390.00"

    expect_reply(withdraw(ann, 1), 201, "1060.00")
    expect ledger(ann, 1) == ["2450.00", "-1060.00", "1060.00"]
  })
}

test "the database only marks a change as what its replacement is, and as that's billed" {
  (is_withdrawal, right, wrong) =
    each((true, "withdrawn", "corrected"), (false, "corrected", "withdrawn"))
  with_every_status(() => {
    replacement = replacing(2, first_id: 2, is_withdrawal: is_withdrawal)
    expect_refused("replaced_as_billed", marking(2, wrong) + replacement)
    unbilled = marking(2, right) + replacement[..2]
    expect_refused("billed_if_ever_applied", unbilled)
    expect_refused(
      "replaced_as_billed",
      unbilled + [
        """
          insert into ledger_entry (policy_id, change_id, amount, posted_at)
          values (1, 9, 0, now() - interval '1 second')
          """,
      ],
    )
    commit(marking(2, right) + replacement)
  })
}

test "the database doesn't mark a change for what's billed for another" {
  with_every_status(() => {
    correcting = marking(2, "corrected")
    expect_refused("replaced_as_billed", correcting + settling_and_applying(:drop))
    expect_refused(
      "replaced_as_billed",
      correcting + marking(4, "corrected") + replacing(4, first_id: 4),
    )

    // Each of these names change 2 in just one of its two columns.
    expect_refused("replaced_as_billed", correcting + replacing(4, first_id: 2))
    expect_refused("replaced_as_billed", correcting + replacing(2, first_id: 5))

    // A correction or a withdrawal doesn't stand for one of itself.
    bo = hire("bo", :agent)
    expect correct(bo, 2, "08-09", set_points("D100", 2)).int_at("change.id") == 7
    expect_cannot_be_marked(7)
    expect withdraw(bo, 7).int_at("change.id") == 8
    expect_cannot_be_marked(8)
  })
}

// The trigger stands for a statement of ours that saves something other than it should.
test "a premium isn't committed if what's saved isn't what was priced" {
  with_server(() => {
    (ann, uma) = (hire("ann", :agent), hire("uma", :underwriter))
    held = settle(uma, sale_beneath_two_conflicts(ann), :drop)
    commit([
      "create function skip() returns trigger language plpgsql as 'begin return null; end'",
      """
        create trigger never_drops before update on policy_change
        for each row when (new.status = 'dropped') execute function skip()
        """,
      """
        create function misprice() returns trigger language plpgsql
        as 'begin new.rates = jsonb_set(new.rates, array[''van''], ''1''); return new; end'
        """,
      "create trigger misprices before insert on policy for each row execute function misprice()",
    ])
    expect settle(uma, held, :drop).status() == 500
    expect statuses(ann, 1) == ["applied", "applied", "applied", "held"]
    expect ledger(ann, 1) == ledger_before_sale
    expect ann.post("/policies", new_policy()).status() == 500
    expect ann.get("/policies").int_at("items.size") == 1
  })
}
