// Adding to a driver's points, or taking some off.
import keys { KeyChecks }
import server/scenarios
import server/test_db
import /src/main { fake_keys, with_server }
import /src/samples { add_driver, adjust_points, remove_driver, set_points }
import ./requests {
  adjust, change_json, correct, enter, expect_bad_field, expect_reply, hire, issue,
  points_by_period, settle, withdraw,
}

with scenarios
with Keys, KeyChecks = fake_keys()

test "adjustments add up, and are listed as they were entered" {
  with_server(() => {
    ann = hire("ann", :agent)
    expect_reply(adjust(ann, issue(ann), "04-10", 2), 201, "65.59")
    expect_reply(adjust(ann, 1, "07-01", 3), 201, "68.05")
    expect_reply(adjust(ann, 1, "10-01", -2), 201, "-22.68")
    expect points_by_period(ann, 1) == [0, 2, 5, 3]
      and ann.get("/policies/1").json_at("premium") == "2560.96"

    listed = ann.get("/policies/1/changes")
    expect List.filled_by(listed.int_at("items.size"), at => listed.json_at("items.{at}.action"))
      == [
        `{"type":"adjust_points","license":"D100","by":2}`,
        `{"type":"adjust_points","license":"D100","by":3}`,
        `{"type":"adjust_points","license":"D100","by":-2}`,
      ]
  })
}

test "an adjustment adds to a total that was set on its day, and a later total takes over" {
  with_server(() => {
    ann = hire("ann", :agent)
    expect_reply(enter(ann, issue(ann), "03-01", set_points("D100", 4)), 201, "150.90")
    expect_reply(adjust(ann, 1, "03-01", 1), 201, "37.73")
    expect points_by_period(ann, 1) == [0, 5]
    expect_reply(enter(ann, 1, "09-01", set_points("D100", 1)), 201, "-60.16")
    expect points_by_period(ann, 1) == [0, 5, 1]
      and ann.get("/policies/1").json_at("premium") == "2578.47"
  })
}

test "a backdated change carries through later adjustments, even one that had stopped at 0" {
  with_server(() => {
    ann = hire("ann", :agent)
    course = adjust(ann, issue(ann), "07-01", -2)
    expect_reply(course, 201, "0.00")
    expect course.int_at("change.action.by") == -2 and points_by_period(ann, 1) == [0]

    expect_reply(adjust(ann, 1, "04-10", 3), 201, "53.01")
    expect points_by_period(ann, 1) == [0, 3, 1]
    expect enter(ann, 1, "03-01", set_points("D100", 99)).status() == 201
    expect points_by_period(ann, 1) == [0, 99, 100, 98]
    expect withdraw(ann, 3).status() == 201 and withdraw(ann, 2).status() == 201
    expect points_by_period(ann, 1) == [0]
    expect ann.get("/policies/1/ledger").json_at("total") == "2450.00"
  })
}

test "two adjustments on one day go in the order that they were entered" {
  with_server(() => {
    ann = hire("ann", :agent)
    expect_reply(adjust(ann, issue(ann), "04-10", 3), 201, "98.38")
    expect_reply(adjust(ann, 1, "04-10", -2), 201, "-65.59")
    expect points_by_period(ann, 1) == [0, 1]
      and ann.get("/policies/1").json_at("premium") == "2482.79"

    expect_reply(adjust(ann, issue(ann), "04-10", -2), 201, "0.00")
    expect_reply(adjust(ann, 2, "04-10", 3), 201, "98.38")
    expect points_by_period(ann, 2) == [0, 3]
      and ann.get("/policies/2").json_at("premium") == "2548.38"
  })
}

test "a driver who's added back has the points that were entered with that addition" {
  with_server(() => {
    ann = hire("ann", :agent)
    _ = enter(ann, issue(ann), "03-01", remove_driver("D100"))
    _ = enter(ann, 1, "04-01", add_driver("D100"))
    notice = adjust(ann, 1, "02-01", 6)
    expect_reply(notice, 201, "20.71")
    expect notice.json_at("policy.premium") == "2460.52"
    for (period, from, until, points) in [
      (1, "2027-02-01", "2027-03-01", 6),
      (3, "2027-04-01", "2028-01-01", 0),
    ] {
      expect notice.text_at("policy.timeline.{period}.starts_on") == from
      expect notice.text_at("policy.timeline.{period}.ends_on") == until
      expect notice.int_at("policy.timeline.{period}.coverage.drivers.D100.points") == points
    }
  })
}

test "an adjustment to a driver who isn't on the policy blocks itself" {
  with_server(() => {
    ann = hire("ann", :agent)
    held = enter(ann, issue(ann), "04-10", adjust_points("D999", 2))
    expect_reply(held, 202, "0.00")
    expect held.text_at("conflict.reason") == "driver_not_on_policy"
    expect held.json_at("conflict.blocked") == held.json_at("change")
  })
}

test "an adjustment is dropped for its driver's removal, and comes back when that's withdrawn" {
  with_server(() => {
    (ann, uma) = (hire("ann", :agent), hire("uma", :underwriter))
    adjusted = adjust(ann, issue(ann), "04-10", 2)
    held = enter(ann, 1, "03-01", remove_driver("D100"))
    expect held.status() == 202 and held.text_at("conflict.reason") == "driver_not_on_policy"
    expect held.json_at("conflict.blocked") == adjusted.json_at("change")
    expect_reply(settle(uma, held, :drop), 200, "-166.19")

    undone = withdraw(ann, 2)
    expect_reply(undone, 201, "166.19")
    expect undone.json_at("restored") == "[1]" and points_by_period(ann, 1) == [0, 2]
  })
}

test "an adjustment is corrected by another, and then withdrawn" {
  with_server(() => {
    ann = hire("ann", :agent)
    _ = adjust(ann, issue(ann), "04-10", 2)
    expect_bad_field(correct(ann, 1, "04-10", set_points("D100", 3)), "action.type")
    expect_reply(correct(ann, 1, "04-10", adjust_points("D100", 3)), 201, "32.79")
    undone = withdraw(ann, 2)
    expect_reply(undone, 201, "-98.38")
    expect undone.json_at("policy.premium") == "2450.00"
  })
}

test "an adjustment has to be a whole number from -100 to 100, other than 0" {
  with_server(() => {
    ann = hire("ann", :agent)
    expect adjust(ann, issue(ann), "04-10", 100).status() == 201
    expect adjust(ann, 1, "07-01", -100).status() == 201
    before = test_db.read_rows()
    bad = ["0", "-0", "101", "-101", "1.5", "99999999999999999999", `"3"`, "null", "true"]
    for rest in bad.map(by => ",\"by\":{by}") + [""] {
      body = change_json("2027-04-10", adjust_points("D100", 2)).replace(`,"by":2`, rest)
      for path in ["/policies/1/changes", "/changes/1/correction"] {
        expect_bad_field(ann.post(path, body), "action.by")
      }
    }

    expect test_db.read_rows() == before
  })
}
