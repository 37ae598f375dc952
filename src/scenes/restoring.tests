// Which dropped changes come back when the change that dropped them is corrected or withdrawn.
import keys { KeyChecks }
import server/scenarios { TestClient }
import /src/main { fake_keys, with_server }
import /src/samples {
  add_driver, add_vehicle, remove_driver, remove_vehicle, set_deductible, set_value, van,
}
import ./requests {
  adjust, correct, days_van_moves, enter, expect_not_in_force, expect_reply, hire, issue, ledger,
  points_by_period, settle, statuses, withdraw,
}
import ./stories { example, move_the_sale_by_a_day, undo_the_sale }

with scenarios
with Keys, KeyChecks = fake_keys()

test "a sale is corrected twice, and the deductible that it dropped comes back once it fits" {
  with_server(() => {
    (ann, uma) = (hire("ann", :agent), hire("uma", :underwriter))
    _ = example(ann, uma)
    april = correct(ann, 3, "04-15", remove_vehicle("VAN1"))
    expect_reply(april, 201, "112.53")
    expect april.json_at("restored") == "[]" and april.json_at("dropped") == "[]"
    expect april.json_at("still_dropped") == "[2]"
    expect statuses(ann, 1) == ["applied", "dropped", "corrected", "applied"]
    expect ann.get("/conflicts").int_at("items.size") == 0

    june = correct(ann, 4, "06-15", remove_vehicle("VAN1"))
    expect_reply(june, 201, "221.96")
    expect june.json_at("restored") == "[2]" and june.int_at("change.replaces") == 4
    expect june.json_at("still_dropped") == "[]"
    expect june.text_at("policy.timeline.2.starts_on") == "2027-05-27"
    expect june.text_at("policy.timeline.2.ends_on") == "2027-06-15"
    expect june.int_at("policy.timeline.2.coverage.vehicles.VAN1.deductible") == 500
    expect not june.json_at("policy.timeline.3").contains("VAN1")
    expect statuses(ann, 1) == ["applied", "applied", "corrected", "corrected", "applied"]
    expect ledger(ann, 1) == ["2450.00", "65.59", "6.00", "-1066.00", "112.53", "221.96"]
    expect june.json_at("policy.premium") == "1790.08"
  })
}

test "withdrawing a sale puts the policy back as it was" {
  with_server(() => {
    (ann, uma) = (hire("ann", :agent), hire("uma", :underwriter))
    before = example(ann, uma)
    expect undo_the_sale(ann) == before
  })
}

test "correcting a sale to another vehicle brings back the first one's deductible" {
  with_server(() => {
    (ann, uma) = (hire("ann", :agent), hire("uma", :underwriter))
    _ = enter(ann, issue(ann), "05-27", set_deductible("VAN1", 500))
    sold = settle(uma, enter(ann, 1, "03-15", remove_vehicle("VAN1")), :drop)
    expect sold.json_at("policy.premium") == "1390.00"

    corrected = correct(ann, 2, "03-15", remove_vehicle("CAR1"))
    expect_reply(corrected, 201, "262.00")
    expect corrected.json_at("restored") == "[1]" and corrected.json_at("still_dropped") == "[]"
    expect corrected.json_at("policy.premium") == "1652.00"
  })
}

test "a dropped sale isn't tried once the van has been bought back before it" {
  with_server(() => {
    (ann, uma) = (hire("ann", :agent), hire("uma", :underwriter))
    _ = enter(ann, issue(ann), "06-15", remove_vehicle("VAN1"))
    _ = settle(uma, enter(ann, 1, "03-15", remove_vehicle("VAN1")), :drop)
    _ = enter(ann, 1, "04-01", add_vehicle("VAN1", van))
    _ = enter(ann, 1, "10-20", set_value("VAN1", 1))
    earlier = correct(ann, 2, "03-01", remove_vehicle("VAN1"))
    expect earlier.status() == 201 and earlier.json_at("restored") == "[]"
  })
}

test "a change that comes back can leave a later one in conflict" {
  with_server(() => {
    (ann, uma) = (hire("ann", :agent), hire("uma", :underwriter))
    _ = enter(ann, issue(ann), "02-01", add_vehicle("VAN2", van))
    _ = enter(ann, 1, "06-15", remove_vehicle("VAN2"))
    _ = settle(uma, correct(ann, 1, "07-01", add_vehicle("VAN2", van)), :drop)
    _ = enter(ann, 1, "10-20", set_value("VAN2", 1))

    earlier = correct(ann, 3, "03-01", add_vehicle("VAN2", van))
    expect earlier.int_at("conflict.blocked.id") == 4
    done = settle(uma, earlier, :drop)
    expect done.json_at("restored") == "[2]" and done.json_at("dropped") == "[4]"
  })
}

test "a change only comes back for the one that it was last dropped for" {
  with_server(() => {
    (ann, uma) = (hire("ann", :agent), hire("uma", :underwriter))
    _ = example(ann, uma)
    expect correct(ann, 3, "06-15", remove_vehicle("VAN1")).json_at("restored") == "[2]"

    // May's sale drops the deductible again, and June's sale too.
    may = settle(uma, settle(uma, enter(ann, 1, "05-01", remove_vehicle("VAN1")), :drop), :drop)
    expect may.json_at("dropped") == "[2,4]"
    expect_not_in_force(withdraw(ann, 4))
    expect withdraw(ann, 1).json_at("restored") == "[]"
    expect withdraw(ann, 5).json_at("restored") == "[2,4]"
  })
}

test "a held correction goes on if its original was dropped and has come back" {
  with_server(() => {
    (ann, uma) = (hire("ann", :agent), hire("uma", :underwriter))
    _ = enter(ann, issue(ann), "05-27", set_deductible("VAN1", 500))
    held = correct(ann, 1, "05-27", set_deductible("VAN2", 500))
    _ = settle(uma, enter(ann, 1, "03-15", remove_vehicle("VAN1")), :drop)
    stale = settle(uma, held, :retry)
    expect stale.text_at("conflict.reason") == "not_in_force"

    _ = withdraw(ann, 3)
    _ = enter(ann, 1, "03-01", add_vehicle("VAN2", van))
    expect settle(uma, stale, :retry).text_at("change.status") == "applied"
    expect statuses(ann, 1) == ["corrected", "applied", "withdrawn", "applied", "applied"]
  })
}

// Makes policy 1. Change 1 is a sale in August, and 2 is the one in March that dropped it.
fn sell_twice(agent: TestClient, underwriter: TestClient) {
  _ = enter(agent, issue(agent), "08-01", remove_vehicle("VAN1"))
  expect settle(underwriter, enter(agent, 1, "03-15", remove_vehicle("VAN1")), :drop)
      .json_at("dropped")
    == "[1]"
}

test "correcting a sale by a day alters only that day, though the van was bought back" {
  with_server(() => {
    ann = hire("ann", :agent)
    sell_twice(ann, hire("uma", :underwriter))
    _ = enter(ann, 1, "06-01", add_vehicle("VAN1", van))
    move_the_sale_by_a_day(ann)
  })
}

test "a notice that was dropped and entered again counts once" {
  with_server(() => {
    (ann, uma) = (hire("ann", :agent), hire("uma", :underwriter))
    _ = adjust(ann, issue(ann), "04-10", 2)
    _ = settle(uma, enter(ann, 1, "03-01", remove_driver("D100")), :drop)
    _ = enter(ann, 1, "03-01", add_driver("D100"))
    _ = adjust(ann, 1, "04-10", 2)
    held = withdraw(ann, 2)
    expect held.status() == 202 and held.int_at("conflict.blocked.id") == 3
    expect held.json_at("still_dropped") == "[]"

    done = settle(uma, held, :drop)
    expect_reply(done, 200, "0.00")
    expect done.json_at("dropped") == "[3]" and done.json_at("restored") == "[]"
    expect done.json_at("still_dropped") == "[1]"
    expect points_by_period(ann, 1) == [0, 2] and done.json_at("policy.premium") == "2515.59"
    expect done.text_at("policy.timeline.1.starts_on") == "2027-04-10"
  })
}

test "whether a dropped change is tried is judged again when a held correction is settled" {
  with_server(() => {
    (ann, uma) = (hire("ann", :agent), hire("uma", :underwriter))
    _ = example(ann, uma)
    _ = enter(ann, 1, "04-01", add_vehicle("VAN1", van))
    held = correct(ann, 3, "06-15", remove_vehicle("VAN1"))
    expect held.int_at("conflict.blocked.id") == 4

    // While the van is bought back, the deductible fits without the correction.
    is_still_bought_back = each(true, false)
    if not is_still_bought_back { _ = withdraw(ann, 4) }
    done = settle(uma, held, :drop)
    expect done.text_at("change.status") == "applied"
    expect done.json_at("restored") == if is_still_bought_back { "[]" } else { "[2]" }
  })
}

test "a sale is corrected to a day after one that it dropped" {
  with_server(() => {
    ann = hire("ann", :agent)
    sell_twice(ann, hire("uma", :underwriter))
    expect_reply(correct(ann, 2, "09-01", remove_vehicle("VAN1")), 201, "617.12")
    expect statuses(ann, 1) == ["dropped", "corrected", "applied"]
    expect days_van_moves(ann) == ["09-01"]
  })
}

test "an edit comes back for a correction, though the sale that would block it doesn't" {
  with_server(() => {
    (ann, uma) = (hire("ann", :agent), hire("uma", :underwriter))
    _ = enter(ann, issue(ann), "05-27", set_deductible("VAN1", 500))
    _ = enter(ann, 1, "08-01", remove_vehicle("VAN1"))
    sold = settle(uma, settle(uma, enter(ann, 1, "03-15", remove_vehicle("VAN1")), :drop), :drop)
    expect sold.json_at("policy.premium") == "1390.00"

    moved = correct(ann, 3, "09-01", remove_vehicle("VAN1"))
    expect_reply(moved, 201, "619.78")
    expect moved.json_at("restored") == "[1]" and moved.json_at("policy.premium") == "2009.78"
    expect moved.json_at("still_dropped") == "[2]" and days_van_moves(ann) == ["09-01"]

    undone = withdraw(ann, 4)
    expect_reply(undone, 201, "446.22")
    expect undone.json_at("still_dropped") == "[2]"
      and undone.json_at("policy.premium") == "2456.00"
  })
}

test "a dropped sale comes back beneath a correction if the van is bought back in between" {
  with_server(() => {
    ann = hire("ann", :agent)
    sell_twice(ann, hire("uma", :underwriter))
    _ = enter(ann, 1, "08-15", add_vehicle("VAN1", van))
    moved = correct(ann, 2, "09-01", remove_vehicle("VAN1"))
    expect_reply(moved, 201, "61.71")
    expect moved.json_at("restored") == "[1]" and moved.json_at("policy.premium") == "1956.30"
    expect moved.json_at("still_dropped") == "[]"
    expect days_van_moves(ann) == ["08-01", "08-15", "09-01"]
  })
}

test "a driver's addition is corrected to a day after one that it dropped" {
  with_server(() => {
    (ann, uma) = (hire("ann", :agent), hire("uma", :underwriter))
    _ = enter(ann, issue(ann), "08-01", add_driver("D200"))
    _ = settle(uma, enter(ann, 1, "03-15", add_driver("D200")), :drop)
    moved = correct(ann, 2, "09-01", add_driver("D200"))
    expect moved.status() == 201 and moved.text_at("policy.timeline.1.starts_on") == "2027-09-01"
    expect statuses(ann, 1) == ["dropped", "corrected", "applied"]
  })
}

test "a withdrawal says that a notice stayed dropped, so that it can be entered again" {
  with_server(() => {
    (ann, uma) = (hire("ann", :agent), hire("uma", :underwriter))
    _ = adjust(ann, issue(ann), "05-01", 3)
    _ = settle(uma, enter(ann, 1, "03-01", remove_driver("D100")), :drop)
    _ = enter(ann, 1, "03-10", add_driver("D100"))
    _ = enter(ann, 1, "04-01", remove_driver("D100"))
    held = withdraw(ann, 2)
    expect held.status() == 202

    first = settle(uma, held, :drop)
    expect_reply(first, 200, "2.96")
    expect first.json_at("dropped") == "[3]" and first.json_at("still_dropped") == "[1]"
    second = withdraw(ann, 4)
    expect_reply(second, 201, "90.41")
    expect second.json_at("still_dropped") == "[]"

    again = adjust(ann, 1, "05-01", 3)
    expect_reply(again, 201, "90.62")
    expect again.json_at("policy.premium") == "2540.62" and again.json_at("still_dropped") == "[]"
  })
}

test "what a correction has just dropped isn't also still dropped, and comes back with the next" {
  with_server(() => {
    (ann, uma) = (hire("ann", :agent), hire("uma", :underwriter))
    _ = enter(ann, issue(ann), "03-15", remove_vehicle("VAN1"))
    _ = enter(ann, 1, "06-01", add_vehicle("VAN1", van))
    edited = enter(ann, 1, "07-01", set_deductible("VAN1", 500))
    expect edited.json_at("policy.premium") == "2171.89"

    june = settle(uma, settle(uma, correct(ann, 1, "06-15", remove_vehicle("VAN1")), :drop), :drop)
    expect_reply(june, 200, "-447.92")
    expect june.json_at("dropped") == "[2,3]" and june.json_at("still_dropped") == "[]"
    march = correct(ann, 4, "03-15", remove_vehicle("VAN1"))
    expect_reply(march, 201, "447.92")
    expect march.json_at("restored") == "[2,3]" and march.json_at("still_dropped") == "[]"
  })
}

test "what stays dropped is listed in the order of the replay, whether it was tried or not" {
  with_server(() => {
    (ann, uma) = (hire("ann", :agent), hire("uma", :underwriter))
    _ = enter(ann, issue(ann), "10-20", set_value("VAN1", 1))
    _ = enter(ann, 1, "05-27", set_deductible("VAN1", 500))
    _ = settle(uma, settle(uma, enter(ann, 1, "03-15", remove_vehicle("VAN1")), :drop), :drop)
    _ = enter(ann, 1, "06-01", add_vehicle("VAN1", van))
    expect correct(ann, 3, "03-16", remove_vehicle("VAN1")).json_at("still_dropped") == "[2,1]"

    // Only a correction that's applied lists them.
    held = correct(ann, 5, "06-15", remove_vehicle("VAN1"))
    expect held.status() == 202 and held.json_at("still_dropped") == "[]"
    expect settle(uma, held, :reject).json_at("still_dropped") == "[]"
  })
}
