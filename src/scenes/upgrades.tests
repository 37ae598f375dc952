// Changes that an earlier release dropped.
import keys { KeyChecks }
import sql
import server/scenarios
import server/test_db
import /src/database
import /src/main { commit, fake_keys, with_server, with_upgrade_from }
import /src/samples { Draft, opening, remove_vehicle, set_deductible, set_value }
import ./requests { enter, hire, issue, new_token, settle, with_token }
import ./stories { example, move_the_sale_by_a_day, undo_the_sale }
import ./twins { issue_twin }

with scenarios
with Keys, KeyChecks = fake_keys()

// Each dropped change's id, and that of the change which it made way for.
fn drops() -> List<Text> {
  test_db.rows(
    "select id || ' for ' || dropped_for from policy_change where status = 'dropped' order by id"
  ).map(row => row[0] else "unknown")
}

// Forgets what each change was dropped for, and has the upgrade work that out.
fn drops_after_upgrade() -> List<Text> {
  commit([
    "alter table policy_change disable trigger user, drop constraint dropped_for_a_change",
    "update policy_change set dropped_for = null",
    "{database.fill_dropped_for}",
  ])
  drops()
}

// README.md's example, as the release before corrections saved it.
const example_saved_before: List<Sql> = [
  "insert into account (name, role) values ('Ann', 'agent'), ('Uma', 'underwriter')",
  """
    do $$ begin
    insert into policy (holder, starts_on, ends_on, opening, rates, premium, issued_by)
    values ('Maria Diaz', '2027-01-01', '2028-01-01',
      '\{"vehicles": \{"CAR1": \{"kind": "car", "value": 20500, "deductible": 500\},
          "VAN1": \{"kind": "van", "value": 31000, "deductible": 1000\}\},
        "drivers": \{"D100": \{"name": "Maria Diaz", "points": 0\}\},
        "limits": \{"bodily_injury": 100000, "property_damage": 50000, "medical": 5000\}\}',
      '\{"car": 300, "van": 420, "truck": 540, "driver": 120, "point": 45, "damage": 20,
        "bodily_injury": 2, "property_damage": 1.50, "medical": 6\}',
      1455.59, 2);
    insert into policy_change (policy_id, effective_on, action, status, entered_by) values
      (1, '2027-04-10', '\{"type": "set_points", "license": "D100", "points": 2\}', 'held', 2),
      (1, '2027-05-27', '\{"type": "set_deductible", "vin": "VAN1", "deductible": 500\}', 'held', 2),
      (1, '2027-03-15', '\{"type": "remove_vehicle", "vin": "VAN1"\}', 'held', 2);
    insert into conflict (policy_id, change_id, blocked_id, reason)
    values (1, 3, 2, 'vehicle_not_on_policy');
    update conflict set decision = 'drop', settled_by = 3, settled_at = now();
    update policy_change set status = 'applied';
    update policy_change set status = 'dropped' where id = 2;
    insert into ledger_entry (policy_id, change_id, amount)
    values (1, null, 2450), (1, 1, 65.59), (1, 2, 6), (1, 3, -1066);
    end $$
    """,
]

test "withdrawing a sale brings back what an older release dropped for it" {
  with_upgrade_from(:before_corrections, example_saved_before, () => {
    ann = with_token("ann", new_token(2))
    expect ann.get("/policies/1").json_at("premium") == "1455.59"
    undone = undo_the_sale(ann)
    expect undone.replace(`"id":1`, `"id":2`) == example(ann, with_token("uma", new_token(3)))
  })
}

// Two sales of policy 1's van and its buying back, as the release before `still_dropped` saved
// them.
const sales_saved_before: Sql = """
  do $$ begin
  insert into policy_change (policy_id, effective_on, action, status, entered_by) values
    (1, '2027-08-01', '\{"type": "remove_vehicle", "vin": "VAN1"\}', 'held', 2),
    (1, '2027-03-15', '\{"type": "remove_vehicle", "vin": "VAN1"\}', 'held', 2),
    (1, '2027-06-01', '\{"type": "add_vehicle", "vin": "VAN1",
      "vehicle": \{"kind": "van", "value": 31000, "deductible": 1000\}\}', 'held', 2);
  insert into conflict (policy_id, change_id, blocked_id, reason)
  values (1, 2, 1, 'vehicle_not_on_policy');
  update conflict set decision = 'drop', settled_by = 3, settled_at = now();
  update policy_change set status = 'applied';
  update policy_change set status = 'dropped', dropped_for = 2 where id = 1;
  insert into ledger_entry (policy_id, change_id, amount)
  values (1, 1, -555.41), (1, 2, -504.59), (1, 3, 776.85);
  update policy set premium = 2166.85;
  end $$
  """

test "a sale that an older release dropped stays dropped if it would fit already" {
  with_server(() => {
    (ann, _) = (hire("ann", :agent), hire("uma", :underwriter))
    _ = issue(ann)
    commit(["{sales_saved_before}"])
    move_the_sale_by_a_day(ann)
  })
}

test "an upgrade finds which of three sales dropped a change that was waived for them all" {
  with_server(() => {
    (ann, uma) = (hire("ann", :agent), hire("uma", :underwriter))
    _ = enter(ann, issue(ann), "10-20", set_deductible("VAN1", 500))
    _ = enter(ann, 1, "12-31", set_value("VAN1", 1))
    sales = ["02-01", "06-01", "01-15"].map(day => enter(ann, 1, day, remove_vehicle("VAN1")))
    waived_once = sales.map(sale => settle(uma, sale, :drop))

    // Each sale that goes in drops the one before it.
    for at in [1, 0, 2] {
      var reply = waived_once[at]
      while reply.text_at("change.status") == "held" { reply = settle(uma, reply, :drop) }
    }

    expect drops() == ["1 for 4", "2 for 4", "3 for 5", "4 for 3"]
    expect drops_after_upgrade() == ["1 for 4", "2 for 4", "3 for 5", "4 for 3"]
  })
}

// Each enters a change to the van, or else drops at one of the open conflicts.
type Drops = List<(Draft, u8?)> where it.size <= 24

test "an upgrade finds what each change was dropped for, however the drops were mixed" (
  steps: Drops,
) {
  set_time_limit(5m)
  with_server(() => {
    (ann, uma) = (hire("ann", :agent), hire("uma", :underwriter))
    var twin = issue_twin(ann, :calendar, opening())
    for day in [146, 292] { twin.enter(ann, day, set_value("VAN1", 1)) }
    for day in [100, 73] { twin.enter(ann, day, remove_vehicle("VAN1")) }
    for (draft, which) in steps {
      twin.take_step(ann, uma, match which {
        some(at) => :settle(at, :drop)
        none => :enter(Draft { ..draft, thing: :owned_van })
      })
    }

    twin.drop_at_every_conflict(uma)
    saved = drops()
    expect drops_after_upgrade() == saved
  })
}
