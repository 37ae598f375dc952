// Changes that are held, and how underwriters settle them.
import keys { KeyChecks }
import server/scenarios
import /src/coverage { Vehicle }
import /src/main { fake_keys, with_server }
import /src/samples { add_vehicle, remove_vehicle, set_deductible, set_points, set_value, van }
import ./requests { admin, enter, hire, issue, ledger, settle, statuses }
import ./stories { ledger_before_sale, sale_beneath_two_conflicts }

with scenarios
with Keys, KeyChecks = fake_keys()

// ## Conflicts

test "a backdated sale stops at a later change to the van, and alters nothing" {
  with_server(() => {
    ann = hire("ann", :agent)
    policy = issue(ann)
    later = enter(ann, policy, "05-27", set_deductible("VAN1", 500))
    sale = enter(ann, policy, "03-15", remove_vehicle("VAN1"))
    expect sale.status() == 202 and sale.text_at("change.status") == "held"
    expect sale.text_at("conflict.reason") == "vehicle_not_on_policy"
    expect sale.json_at("conflict.blocked") == later.json_at("change")
    expect sale.json_at("adjustment") == "0.00"
      and sale.json_at("policy") == later.json_at("policy")
    expect ann.get("/policies/{policy}").body == later.json_at("policy")
    expect ledger(ann, policy) == ["2450.00", "6.00"]
    expect ann.get("/conflicts/1").body == sale.json_at("conflict")
    expect ann.get("/conflicts/2").status() == 404
  })
}

test "a change to a van that was already reported sold is a conflict too" {
  with_server(() => {
    ann = hire("ann", :agent)
    policy = issue(ann)
    _ = enter(ann, policy, "03-15", remove_vehicle("VAN1"))
    later = enter(ann, policy, "05-27", set_deductible("VAN1", 500))
    expect later.status() == 202 and later.json_at("conflict.blocked") == later.json_at("change")
  })
}

test "an open conflict doesn't hold up other changes, and is listed with its policy" {
  with_server(() => {
    ann = hire("ann", :agent)
    (first, second) = (issue(ann), issue(ann))
    for policy in [first, second] { _ = enter(ann, policy, "03-15", set_value("CAR9", 1)) }
    expect enter(ann, first, "04-01", set_points("D100", 1)).status() == 201
    expect ann.get("/conflicts").int_at("items.size") == 2
    listed = ann.get("/conflicts?policy_id={second}")
    expect listed.int_at("items.size") == 1 and listed.int_at("items.0.policy_id") == second
  })
}

// ## Settlements

test "an underwriter drops each change that no longer fits, and the rest are carried forward" {
  with_server(() => {
    (ann, uma) = (hire("ann", :agent), hire("uma", :underwriter))
    first = sale_beneath_two_conflicts(ann)
    second = settle(uma, first, :drop)
    expect first.int_at("conflict.blocked.id") == 1 and second.int_at("conflict.blocked.id") == 3
    expect statuses(ann, 1) == ["applied", "applied", "applied", "held"]
    expect ledger(ann, 1) == ledger_before_sale

    done = settle(uma, second, :drop)
    expect done.status() == 200 and done.json_at("dropped") == "[1,3]"
    expect done.json_at("adjustment") == "-1046.00" and done.json_at("policy.premium") == "1426.00"
    expect statuses(ann, 1) == ["dropped", "applied", "dropped", "applied"]
    expect ledger(ann, 1) == ledger_before_sale + ["-1046.00"]
    expect uma.get("/conflicts").int_at("items.size") == 0
    expect uma.get("/conflicts?state=settled").int_at("items.1.settled_by") == 3
  })
}

test "rejecting a change keeps the later ones, even those that were to be dropped for it" {
  with_server(() => {
    (ann, uma) = (hire("ann", :agent), hire("uma", :underwriter))
    first = sale_beneath_two_conflicts(ann)
    rejected = settle(uma, settle(uma, first, :drop), :reject)
    expect rejected.text_at("change.status") == "rejected"
    expect rejected.json_at("policy") == first.json_at("policy")
    expect statuses(ann, 1) == ["applied", "applied", "applied", "rejected"]
    expect ledger(ann, 1) == ledger_before_sale

    // Those decisions don't carry over to another report of the sale.
    expect enter(ann, 1, "03-15", remove_vehicle("VAN1")).int_at("conflict.blocked.id") == 1
  })
}

test "a change that arrived before its vehicle goes through on a retry" {
  with_server(() => {
    (ann, uma) = (hire("ann", :agent), hire("uma", :underwriter))
    policy = issue(ann)
    still_held = settle(uma, enter(ann, policy, "05-27", set_deductible("VAN2", 500)), :retry)
    expect still_held.text_at("change.status") == "held"
    _ = enter(ann, policy, "03-15", add_vehicle("VAN2", van))
    expect settle(uma, still_held, :retry).json_at("adjustment") == "6.00"
  })
}

test "a change that arrived before its vehicle, and is on the same day, has to be entered again" {
  with_server(() => {
    (ann, uma) = (hire("ann", :agent), hire("uma", :underwriter))
    policy = issue(ann)
    held = enter(ann, policy, "03-15", set_deductible("VAN2", 500))
    _ = enter(ann, policy, "03-15", add_vehicle("VAN2", van))
    still_held = settle(uma, held, :retry)
    expect still_held.text_at("conflict.reason") == "vehicle_not_on_policy"
    _ = settle(uma, still_held, :reject)
    expect enter(ann, policy, "03-15", set_deductible("VAN2", 500)).json_at("adjustment") == "8.00"
  })
}

test "correcting a vehicle's kind beneath a later edit means entering that edit again" {
  with_server(() => {
    (ann, uma) = (hire("ann", :agent), hire("uma", :underwriter))
    policy = issue(ann)
    _ = enter(ann, policy, "05-27", set_deductible("VAN1", 500))
    removal = enter(ann, policy, "01-01", remove_vehicle("VAN1"))
    addition = enter(ann, policy, "01-01", add_vehicle("VAN1", Vehicle { ..van, kind: :truck }))
    expect settle(uma, settle(uma, removal, :retry), :drop).json_at("dropped") == "[1]"
    expect settle(uma, addition, :retry).json_at("policy.premium") == "2570.00"
    expect enter(ann, policy, "05-27", set_deductible("VAN1", 500)).json_at("adjustment") == "6.00"
  })
}

test "an edit on the day of a sale is only a conflict if it's entered after the sale" {
  with_server(() => {
    ann = hire("ann", :agent)
    (edit_first, sale_first) = (issue(ann), issue(ann))
    actions = [set_deductible("VAN1", 500), remove_vehicle("VAN1")]
    for action in actions { _ = enter(ann, edit_first, "03-15", action) }
    for action in actions.reversed() { _ = enter(ann, sale_first, "03-15", action) }
    expect ledger(ann, edit_first) == ["2450.00", "8.00", "-1068.00"]
    expect statuses(ann, edit_first) == ["applied", "applied"]
    expect statuses(ann, sale_first) == ["applied", "held"]
  })
}

test "dropping a change that's blocked by itself rejects it, even if it would now fit" {
  with_server(() => {
    (ann, uma) = (hire("ann", :agent), hire("uma", :underwriter))
    policy = issue(ann)
    held = enter(ann, policy, "05-27", set_deductible("VAN2", 500))
    _ = enter(ann, policy, "03-15", add_vehicle("VAN2", van))
    expect settle(uma, held, :drop).text_at("change.status") == "rejected"
  })
}

test "a change to the van that's entered while its sale is held is raised too" {
  with_server(() => {
    (ann, uma) = (hire("ann", :agent), hire("uma", :underwriter))
    second = settle(uma, sale_beneath_two_conflicts(ann), :drop)
    meanwhile = enter(ann, 1, "04-01", set_value("VAN1", 1))
    expect settle(uma, second, :drop).json_at("conflict.blocked") == meanwhile.json_at("change")
  })
}

test "only an underwriter settles a conflict, and only once" {
  with_server(() => {
    (ann, uma) = (hire("ann", :agent), hire("uma", :underwriter))
    held = sale_beneath_two_conflicts(ann)
    expect settle(ann, held, :drop).status() == 403 and settle(admin(), held, :drop).status() == 403
    expect settle(uma, held, :reject).status() == 200
    expect settle(uma, held, :drop).text_at("code") == "already_settled"
    expect uma.post("/conflicts/2/settlement", `{"decision":"drop"}`).status() == 404
  })
}
