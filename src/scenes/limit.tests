// The limit of 500 changes on a policy.
import json
import keys { KeyChecks }
import tasks
import server/scenarios { TestClient }
import server/test_db
import /src/main { fake_keys, with_server }
import /src/rating { Usd }
import /src/samples { opening, remove_driver, remove_vehicle, set_deductible, set_points }
import ./requests {
  adjust, correct, enter, expect_reply, expect_too_many, hire, issue, settle, withdraw,
}
import ./stories { example }
import ./twins { Step, filler, issue_twin }

with scenarios
with Keys, KeyChecks = fake_keys()

fn enter_fillers(agent: TestClient, policy: Int, count: Int) {
  for _ in 0..count {
    reply = enter(agent, policy, "01-01", filler)
    expect reply.status() == 201 and reply.json_at("adjustment") == "0.00"
  }
}

fn expect_full(agent: TestClient, policy: Int, premium: Str) {
  expect_too_many(enter(agent, policy, "01-01", filler))
  expect agent.get("/policies/{policy}").json_at("premium") == premium
  expect agent.get("/policies/{policy}/ledger").json_at("total") == premium
}

test "a van and a driver come off a full policy" {
  set_time_limit(120s)
  with_server(() => {
    ann = hire("ann", :agent)
    policy = issue(ann)
    enter_fillers(ann, policy, 500)
    sale = enter(ann, policy, "03-15", remove_vehicle("VAN1"))
    expect sale.status() == 201 and sale.json_at("adjustment") == "-1060.00"
    leaving = enter(ann, policy, "07-01", remove_driver("D100"))
    expect leaving.status() == 201 and leaving.json_at("adjustment") == "-60.49"
    expect_full(ann, policy, premium: "1329.51")
  })
}

test "a sale leaves room for a full policy's other changes" {
  set_time_limit(120s)
  with_server(() => {
    ann = hire("ann", :agent)
    policy = issue(ann)
    expect enter(ann, policy, "03-15", remove_vehicle("VAN1")).status() == 201
    enter_fillers(ann, policy, 500)
    expect_full(ann, policy, premium: "1390.00")
  })
}

test "a sale is held on a full policy, and the edit that's dropped for it frees a place" {
  set_time_limit(120s)
  with_server(() => {
    (ann, uma) = (hire("ann", :agent), hire("uma", :underwriter))
    policy = issue(ann)
    enter_fillers(ann, policy, 499)
    later = enter(ann, policy, "05-27", set_deductible("VAN1", 500))
    expect later.status() == 201 and later.json_at("adjustment") == "6.00"

    sale = enter(ann, policy, "03-15", remove_vehicle("VAN1"))
    expect sale.status() == 202 and sale.text_at("conflict.reason") == "vehicle_not_on_policy"
    expect sale.json_at("conflict.blocked") == later.json_at("change")
    expect settle(uma, sale, :drop).json_at("adjustment") == "-1066.00"

    enter_fillers(ann, policy, 1)
    expect_full(ann, policy, premium: "1390.00")
  })
}

test "when changes race for a policy's last place, one gets it, and a sale needs none" {
  set_time_limit(120s)
  with_server(() => {
    ann = hire("ann", :agent)
    var twin = issue_twin(ann, :calendar, opening())
    twin.fill(499)
    actions = [filler, filler, remove_vehicle("VAN1")]
    answers = simulate(only: [], () => {
      tasks.map_index(3, at => enter(ann, 1, "03-15", actions[at]).status())
    })

    expect answers[..2].sorted() == [201, 409] and answers[2] == 201
    expect_full(ann, 1, premium: "1390.00")
  })
}

test "a full policy takes corrections and withdrawals, unless too much would come back" {
  set_time_limit(120s)
  with_server(() => {
    (ann, uma) = (hire("ann", :agent), hire("uma", :underwriter))
    _ = example(ann, uma)
    enter_fillers(ann, 1, 499)
    expect_full(ann, 1, premium: "1455.59")
    expect_reply(correct(ann, 4, "02-01", filler), 201, "0.00")

    before = test_db.read_rows()
    expect_too_many(withdraw(ann, 3))
    expect_too_many(correct(ann, 3, "06-15", remove_vehicle("VAN1")))
    expect test_db.read_rows() == before

    expect withdraw(ann, 5).status() == 201
    expect_reply(withdraw(ann, 3), 201, "1066.00")
    expect_full(ann, 1, premium: "2521.59")
  })
}

test "a settlement that would bring back too much saves nothing, and can be made later" {
  set_time_limit(120s)
  with_server(() => {
    (ann, uma) = (hire("ann", :agent), hire("uma", :underwriter))
    _ = example(ann, uma)
    _ = enter(ann, 1, "08-08", remove_vehicle("CAR1"))
    held = correct(ann, 3, "03-15", remove_vehicle("CAR1"))

    // These two are held, and neither takes a place.
    expect correct(ann, 1, "04-10", set_points("D200", 2)).status() == 202
    expect held.status() == 202
    enter_fillers(ann, 1, 499)

    before = test_db.read_rows()
    expect_too_many(settle(uma, held, :drop))
    expect test_db.read_rows() == before

    expect withdraw(ann, 7).status() == 201
    done = settle(uma, held, :drop)
    expect done.json_at("restored") == "[2]" and done.json_at("dropped") == "[4]"
  })
}

test "an adjustment takes one of the 500 places, and a full policy refuses the next" {
  set_time_limit(120s)
  with_server(() => {
    ann = hire("ann", :agent)
    var twin = issue_twin(ann, :calendar, opening())
    twin.fill(499)
    expect adjust(ann, 1, "04-10", 2).status() == 201
    before = test_db.read_rows()
    expect_too_many(adjust(ann, 1, "07-01", 1))
    expect test_db.read_rows() == before
  })
}

type Room = Int where 0 <= it <= 3
type FewSteps = List<Step> where it.size <= 12

test "near its limit, a policy takes every removal, and other changes while it has room" (
  room: Room,
  steps: FewSteps,
) {
  set_time_limit(5m)
  with_server(() => {
    (ann, uma) = (hire("ann", :agent), hire("uma", :underwriter))
    var twin = issue_twin(ann, :calendar, opening())
    twin.fill(500 - room)
    for step in steps { twin.take_step(ann, uma, step) }

    // Whatever came before, these can be reported, and the rest of the room can be used.
    for action in [remove_vehicle("VAN1"), remove_driver("D100")] { twin.enter(ann, 73, action) }
    for _ in 0..=room { twin.enter(ann, 0, filler) }
    total = ann.get("/policies/{twin.id}/ledger").json_at("total")
    expect json.decode<Usd>(total).units == twin.model.cents_for(twin.year.days)
    expect_full(ann, twin.id, premium: total)
  })
}

test "near its limit, a policy brings back what was dropped just when it has room" (
  room: Room,
  steps: FewSteps,
) {
  set_time_limit(5m)
  with_server(() => {
    (ann, uma) = (hire("ann", :agent), hire("uma", :underwriter))
    var twin = issue_twin(ann, :calendar, opening())
    twin.fill(497)
    twin.sell_beneath_edits(ann, uma)
    for _ in room..3 { twin.enter(ann, 0, filler) }
    for step in steps { twin.take_step(ann, uma, step.on(:owned_van)) }
    twin.replace(ann, 2, none)  // That's the sale.

    while twin.model.room() > 0 { twin.enter(ann, 0, filler) }
    total = ann.get("/policies/{twin.id}/ledger").json_at("total")
    expect json.decode<Usd>(total).units == twin.model.cents_for(twin.year.days)
    expect_full(ann, twin.id, premium: total)
  })
}
