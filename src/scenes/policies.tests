// Issuing a policy, and entering changes that fit.
import json
import keys { KeyChecks }
import server/scenarios { anonymous }
import /src/main { commit, fake_keys, with_server }
import /src/samples { car, opening, remove_vehicle, set_limit, set_points }
import ./requests { admin, change_json, enter, hire, issue, ledger, new_policy, statuses }

with scenarios
with Keys, KeyChecks = fake_keys()

// ## New policies

test "an agent issues a policy for a year, and an admin or a stranger can't" {
  with_server(() => {
    ann = hire("ann", :agent)
    expect ann.post("/policies", new_policy()).text_at("ends_on") == "2028-01-01"
    expect ann.post("/policies", new_policy().replace("2027", "9999")).status() == 400
    expect admin().post("/policies", new_policy()).status() == 403
    expect anonymous().post("/policies", new_policy()).status() == 401
  })
}

test "a new policy has one period, and is charged its annual premium" {
  with_server(() => {
    ann = hire("ann", :agent)
    issued = ann.post("/policies", new_policy())
    expect issued.json_at("premium") == "2450.00" and issued.int_at("timeline.size") == 1
    expect issued.json_at("timeline.0.coverage") == json.encode(opening())
    expect ann.get("/policies/1").body == issued.body
    expect ann.get("/policies").json_at("items.0.premium") == "2450.00"
    expect ledger(ann, 1) == ["2450.00"]
    expect ann.get("/policies/2").status() == 404 and ann.get("/policies/2/ledger").status() == 404
  })
}

test "a policy can be in the first or the last year that's allowed" {
  with_server(() => {
    (ann, year) = (hire("ann", :agent), each("0001", "9998"))
    expect ann.post("/policies", new_policy().replace("2027", year)).status() == 201
    sale = change_json("{year}-03-15", remove_vehicle("VAN1"))
    expect ann.post("/policies/1/changes", sale).json_at("adjustment") == "-1060.00"
    expect ann.get("/policies/1").text_at("timeline.1.starts_on") == "{year}-03-15"
  })
}

test "a policy is issued with up to 100 vehicles" {
  with_server(() => {
    ann = hire("ann", :agent)
    var fleet = opening()
    for number in 0..98 { fleet.vehicles["F{number}"] = car }
    expect ann.post("/policies", new_policy(fleet)).status() == 201
    fleet.vehicles["F98"] = car
    expect ann.post("/policies", new_policy(fleet)).status() == 400
  })
}

// ## Changes

test "a van that was sold in March is reported after two later changes" {
  with_server(() => {
    ann = hire("ann", :agent)
    policy = issue(ann)
    expect enter(ann, policy, "04-10", set_points("D100", 2)).json_at("adjustment") == "65.59"
    expect enter(ann, policy, "05-27", set_limit(:medical, 10_000)).json_at("adjustment") == "36.00"

    // The van is 1,325 a year for 292 days, and its half of the higher limit comes back too.
    sale = enter(ann, policy, "03-15", remove_vehicle("VAN1"))
    expect sale.status() == 201 and sale.text_at("change.status") == "applied"
    expect sale.json_at("adjustment") == "-1078.00" and sale.json_at("policy.premium") == "1473.59"

    shown = ann.get("/policies/{policy}")
    expect shown.body == sale.json_at("policy")
    expect List.filled_by(
      shown.int_at("timeline.size"),
      at => shown.text_at("timeline.{at}.ends_on"),
    ) == ["2027-03-15", "2027-04-10", "2027-05-27", "2028-01-01"]
    expect not shown.json_at("timeline.3").contains("VAN1")
    expect shown.int_at("timeline.3.coverage.drivers.D100.points") == 2
    expect shown.int_at("timeline.3.coverage.limits.medical") == 10_000
    expect ledger(ann, policy) == ["2450.00", "65.59", "36.00", "-1078.00"]
    expect ann.get("/policies/{policy}/ledger").json_at("total") == "1473.59"
  })
}

test "a change has to be to a policy, and inside its term" {
  with_server(() => {
    ann = hire("ann", :agent)
    policy = issue(ann)
    for day in ["2026-12-31", "2028-01-01", "9999-12-31", "0000-01-01"] {
      body = change_json(day, remove_vehicle("VAN1"))
      expect ann.post("/policies/{policy}/changes", body).status() == 400
    }

    expect enter(ann, policy + 1, "03-15", remove_vehicle("VAN1")).status() == 404
    expect ann.get("/policies/{policy + 1}/changes").status() == 404
    expect statuses(ann, policy).is_empty()
  })
}

test "a policy keeps the rates that it was issued at" {
  with_server(() => {
    ann = hire("ann", :agent)
    _ = issue(ann)

    // Policy 2 is the same, but it was issued when a point cost 10.
    commit([
      """
        insert into policy (holder, starts_on, ends_on, opening, rates, premium, issued_by)
        select holder, starts_on, ends_on, opening, jsonb_set(rates, array['point'], '10'), premium,
          issued_by
        from policy
        """,
      "insert into ledger_entry (policy_id, amount) values (2, 2450)",
    ])
    expect enter(ann, 2, "01-01", set_points("D100", 1)).json_at("adjustment") == "10.00"
    expect enter(ann, 1, "01-01", set_points("D100", 1)).json_at("adjustment") == "45.00"
  })
}
