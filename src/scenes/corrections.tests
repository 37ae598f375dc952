// Correcting and withdrawing a change. restoring.tests has what that brings back.
import json
import keys { KeyChecks }
import server/scenarios
import /src/coverage { Vehicle }
import /src/main { fake_keys, with_server }
import /src/samples {
  add_driver, add_vehicle, remove_vehicle, set_deductible, set_limit, set_points, set_value, van,
}
import ./requests {
  ShownPolicy, admin, change_json, correct, enter, expect_bad_field, expect_not_in_force,
  expect_reply, hire, issue, ledger, new_policy, settle, statuses, withdraw,
}
import ./stories { example }

with scenarios
with Keys, KeyChecks = fake_keys()

test "a withdrawal refunds a change, which stays in the list" {
  with_server(() => {
    (ann, uma) = (hire("ann", :agent), hire("uma", :underwriter))
    issued = ann.post("/policies", new_policy())
    points = enter(ann, 1, "04-10", set_points("D100", 2))
    expect not points.json_at("change").contains("replaces")

    undone = withdraw(each(ann, uma), 1)
    expect_reply(undone, 201, "-65.59")
    expect undone.int_at("change.replaces") == 1 and undone.json_at("policy") == issued.body
    expect undone.text_at("change.effective_on") == "2027-04-10"
    expect not undone.body.contains("action") and not undone.body.contains("first_id")
    expect ann.get("/policies/1/changes").json_at("items.1") == undone.json_at("change")

    for id in [1, 2] { expect_not_in_force(withdraw(ann, id)) }
    expect withdraw(ann, 999_999).status() == 404 and withdraw(admin(), 1).status() == 403
    expect statuses(ann, 1) == ["withdrawn", "applied"]
    expect ledger(ann, 1) == ["2450.00", "65.59", "-65.59"]
  })
}

test "withdrawing a vehicle's addition is held at a later change to it" {
  with_server(() => {
    (ann, uma) = (hire("ann", :agent), hire("uma", :underwriter))
    _ = enter(ann, issue(ann), "03-01", add_vehicle("VAN2", van))
    later = enter(ann, 1, "05-27", set_deductible("VAN2", 500))
    held = withdraw(ann, 1)
    expect_reply(held, 202, "0.00")
    expect held.json_at("conflict.blocked") == later.json_at("change")
    expect held.json_at("policy") == later.json_at("policy")
    expect_not_in_force(withdraw(ann, 3))
    expect statuses(ann, 1) == ["applied", "applied", "held"]

    expect settle(uma, held, :drop).json_at("policy.premium") == "2450.00"
    expect statuses(ann, 1) == ["withdrawn", "dropped", "applied"]
  })
}

test "a van that was entered as a car is corrected beneath an edit on its day, and then withdrawn" {
  with_server(() => {
    (ann, uma) = (hire("ann", :agent), hire("uma", :underwriter))
    as_car = add_vehicle("VAN2", Vehicle { ..van, kind: :car })
    expect_reply(enter(ann, issue(ann), "03-01", as_car), 201, "1010.22")
    expect_reply(enter(ann, 1, "03-01", set_deductible("VAN2", 500)), 201, "8.38")

    as_van = correct(ann, 1, "03-01", add_vehicle("VAN2", van))
    expect_reply(as_van, 201, "100.61")
    expect as_van.int_at("change.replaces") == 1 and as_van.json_at("policy.premium") == "3569.21"
    expect as_van.text_at("policy.timeline.1.starts_on") == "2027-03-01"
    expect as_van.json_at("policy.timeline.1.coverage.vehicles.VAN2")
      == json.encode(Vehicle { ..van, deductible: 500 })
    expect ann.get("/policies/1").body == as_van.json_at("policy")
    expect ann.get("/conflicts").int_at("items.size") == 0

    held = withdraw(ann, 3)
    expect_reply(held, 202, "0.00")
    expect held.text_at("conflict.reason") == "vehicle_not_on_policy"
    expect held.int_at("conflict.blocked.id") == 2
    _ = settle(uma, held, :reject)
    expect statuses(ann, 1) == ["corrected", "applied", "applied", "rejected"]

    again = withdraw(ann, 3)
    expect again.status() == 202
    done = settle(uma, again, :drop)
    expect_reply(done, 200, "-1119.21")
    expect done.json_at("dropped") == "[2]" and done.int_at("policy.timeline.size") == 1
    expect done.json_at("policy.premium") == "2450.00"
    expect statuses(ann, 1) == ["corrected", "dropped", "withdrawn", "rejected", "applied"]
  })
}

test "later changes don't follow a corrected VIN, and have to be entered again" {
  with_server(() => {
    (ann, uma) = (hire("ann", :agent), hire("uma", :underwriter))
    _ = enter(ann, issue(ann), "02-01", add_vehicle("NEW0", van))
    removal = enter(ann, 1, "06-01", remove_vehicle("NEW0"))
    expect removal.json_at("policy.premium") == "2885.62"

    held = correct(ann, 1, "02-01", add_vehicle("NEW1", van))
    expect held.status() == 202 and held.text_at("conflict.reason") == "vehicle_not_on_policy"
    expect held.json_at("conflict.blocked") == removal.json_at("change")

    corrected = settle(uma, held, :drop)
    expect_reply(corrected, 200, "776.85")
    expect corrected.text_at("policy.timeline.1.ends_on") == "2028-01-01"
    expect corrected.json_at("policy.timeline.1.coverage.vehicles.NEW1") == json.encode(van)

    again = enter(ann, 1, "06-01", remove_vehicle("NEW1"))
    expect_reply(again, 201, "-776.85")
    expect again.json_at("policy.premium") == "2885.62"
  })
}

test "a correction can be to another limit, and the first is then as it was issued" {
  with_server(() => {
    ann = hire("ann", :agent)
    expect_reply(enter(ann, issue(ann), "07-01", set_limit(:medical, 10_000)), 201, "30.25")
    corrected = correct(ann, 1, "07-01", set_limit(:bodily_injury, 250_000))
    expect_reply(corrected, 201, "272.22")
    shown = json.decode<ShownPolicy>(corrected.json_at("policy"))
    expect shown.timeline.map(period => period.coverage.limits.medical) == [5_000, 5_000]
    expect shown.premium == 2_752.47
  })
}

test "a held correction blocks itself once its original has been corrected by another" {
  with_server(() => {
    (ann, uma) = (hire("ann", :agent), hire("uma", :underwriter))
    _ = enter(ann, issue(ann), "05-27", set_deductible("VAN1", 500))
    expect enter(ann, 1, "06-15", remove_vehicle("VAN1")).json_at("policy.premium") == "1724.49"
    march = correct(ann, 2, "03-15", remove_vehicle("VAN1"))
    expect march.status() == 202 and march.int_at("conflict.blocked.id") == 1
    expect_reply(correct(ann, 2, "07-01", remove_vehicle("VAN1")), 201, "58.52")

    stale = settle(uma, march, :drop)
    expect stale.text_at("conflict.reason") == "not_in_force"
    expect stale.json_at("conflict.blocked") == march.json_at("change")
    rejected = settle(uma, stale, :drop)
    expect rejected.json_at("policy.premium") == "1783.01"
    expect statuses(ann, 1) == ["applied", "corrected", "rejected", "applied"]
  })
}

test "a drop of one version of a change doesn't drop its correction" {
  with_server(() => {
    (ann, uma) = (hire("ann", :agent), hire("uma", :underwriter))
    _ = enter(ann, issue(ann), "05-27", set_deductible("VAN1", 500))
    sale = enter(ann, 1, "03-15", remove_vehicle("VAN1"))
    corrected = correct(ann, 1, "05-28", set_deductible("VAN1", 500))
    expect settle(uma, sale, :drop).json_at("conflict.blocked") == corrected.json_at("change")
  })
}

test "a correction or a withdrawal that's refused saves nothing" {
  with_server(() => {
    (ann, uma) = (hire("ann", :agent), hire("uma", :underwriter))
    _ = example(ann, uma)
    expect enter(ann, 1, "06-01", set_value("VAN1", 1)).status() == 202
    expect enter(ann, 1, "06-01", add_driver("D200")).int_at("change.id") == 5
    paths = ["/policies/1", "/policies/1/changes", "/policies/1/ledger", "/conflicts"]
    before = paths.map(path => ann.get(path).body)

    expect_bad_field(correct(ann, 3, "03-15", set_value("VAN1", 1)), "action.type")
    next_year = change_json("2028-01-01", remove_vehicle("VAN1"))
    expect_bad_field(ann.post("/changes/3/correction", next_year), "effective_on")
    expect_bad_field(
      ann.post("/changes/3/withdrawal", `{"effective_on":"2027-06-01"}`),
      "effective_on",
    )
    leo = change_json("2027-06-01", add_driver("D200"))
    expect_bad_field(
      ann.post("/changes/5/correction", leo.replace("Leo ", "Leo\u{2028}")),
      "action.driver.name",
    )

    for dropped_or_held in [2, 4] {
      expect_not_in_force(withdraw(ann, dropped_or_held))
      expect_not_in_force(correct(ann, dropped_or_held, "02-01", set_value("VAN1", 1)))
    }

    for (caller, id, status) in [(ann, 999_999, 404), (admin(), 3, 403)] {
      expect withdraw(caller, id).status() == status
      expect correct(caller, id, "04-15", remove_vehicle("VAN1")).status() == status
    }

    expect paths.map(path => ann.get(path).body) == before
  })
}

test "a correction's day is checked before its original, and its type is checked after" {
  with_server(() => {
    ann = hire("ann", :agent)
    _ = enter(ann, issue(ann), "03-15", remove_vehicle("VAN1"))
    expect withdraw(ann, 1).int_at("change.id") == 2
    next_year = change_json("2028-01-01", remove_vehicle("VAN1"))
    for removal_or_withdrawal in [1, 2] {
      path = "/changes/{removal_or_withdrawal}/correction"
      expect_bad_field(ann.post(path, next_year), "effective_on")
      expect_not_in_force(correct(ann, removal_or_withdrawal, "04-01", set_deductible("VAN1", 500)))
    }
  })
}
