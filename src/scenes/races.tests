// Several callers at once on one policy, and retries after a crash or a lost message.
import keys { KeyChecks }
import tasks
import server/scenarios
import /src/main { fake_keys, with_server }
import /src/records { Decision }
import /src/samples { remove_vehicle, set_deductible, set_limit, set_points, set_value }
import ./requests {
  adjust, correct, enter, expect_not_in_force, expect_reply, hire, issue, ledger, points_by_period,
  settle, statuses, withdraw,
}
import ./stories { example, ledger_before_sale, sale_beneath_two_conflicts }

with scenarios
with Keys, KeyChecks = fake_keys()

// ## Several callers at once

test "changes that are entered at once all count" {
  with_server(() => {
    ann = hire("ann", :agent)
    policy = issue(ann)
    actions = [remove_vehicle("VAN1"), set_points("D100", 2), set_limit(:medical, 10_000)]
    replies = simulate(only: [], () => {
      tasks.map_index(3, at => enter(ann, policy, ["03-15", "04-10", "05-27"][at], actions[at]))
    })

    expect replies.all(reply => reply.status() == 201)
    expect ann.get("/policies/{policy}").json_at("premium") == "1473.59"
    expect ann.get("/policies/{policy}/ledger").json_at("total") == "1473.59"
  })
}

test "adjustments that are entered at once all count, whichever arrives first" {
  with_server(() => {
    ann = hire("ann", :agent)
    policy = issue(ann)
    notices = [("04-10", 2), ("07-01", 3), ("10-01", -2)]
    answers = simulate(only: [], () => {
      tasks.map_index(3, at => adjust(ann, policy, notices[at].0, notices[at].1).status())
    })

    expect answers == [201, 201, 201] and points_by_period(ann, policy) == [0, 2, 5, 3]
    expect ann.get("/policies/{policy}/ledger").json_at("total") == "2560.96"
  })
}

test "when a sale races a later change to the van, one of them is held" {
  with_server(() => {
    (ann, bo) = (hire("ann", :agent), hire("bo", :agent))
    policy = issue(ann)
    _ = simulate(only: [], () => tasks.map_index(2, at => match at {
      0 => enter(ann, policy, "03-15", remove_vehicle("VAN1"))
      else => enter(bo, policy, "05-27", set_deductible("VAN1", 500))
    }))

    expect statuses(ann, policy) == ["applied", "held"]
  })
}

test "when two underwriters settle a conflict at once, one decision stands" {
  with_server(() => {
    (ann, underwriters) =
      (hire("ann", :agent), [hire("uma", :underwriter), hire("vic", :underwriter)])
    held = settle(underwriters[0], sale_beneath_two_conflicts(ann), :drop)
    answers = simulate(only: [], () => {
      tasks.map_index(
        2,
        at => settle(underwriters[at], held, [Decision.drop, :reject][at]).status(),
      )
    })

    expect answers.sorted() == [200, 409]
    expect ledger(ann, 1)
      == if answers[0] == 200 { ledger_before_sale + ["-1046.00"] } else { ledger_before_sale }
  })
}

test "when a sale's settlement races a later change to the van, one of them is held" {
  with_server(() => {
    (ann, uma) = (hire("ann", :agent), hire("uma", :underwriter))
    held = settle(uma, sale_beneath_two_conflicts(ann), :drop)
    replies = simulate(only: [], () => tasks.map_index(2, at => match at {
      0 => settle(uma, held, :drop)
      else => enter(ann, 1, "04-01", set_value("VAN1", 1))
    }))

    is_sold = replies[0].text_at("change.status") == "applied"
    expect replies[if is_sold { 1 } else { 0 }].int_at("conflict.blocked.id") == 5
    expect statuses(ann, 1)
      == if is_sold {
        ["dropped", "applied", "dropped", "applied", "held"]
      } else {
        ["applied", "applied", "applied", "held", "applied"]
      }

    expect ann.get("/policies/1").json_at("premium")
      == ann.get("/policies/1/ledger").json_at("total")
  })
}

test "when two agents correct a sale at once, one correction stands" {
  with_server(() => {
    agents = [hire("ann", :agent), hire("bo", :agent)]
    _ = example(agents[0], hire("uma", :underwriter))
    replies = simulate(only: [], () => {
      tasks.map_index(
        2,
        at => correct(agents[at], 3, ["04-15", "06-15"][at], remove_vehicle("VAN1")),
      )
    })

    winner = if replies[0].status() == 201 { 0 } else { 1 }
    expect replies[winner].status() == 201
    expect_not_in_force(replies[1 - winner])
    premium = ["1568.12", "1790.08"][winner]
    expect agents[0].get("/policies/1").json_at("premium") == premium
    expect agents[0].get("/policies/1/ledger").json_at("total") == premium
  })
}

test "when a held correction's settlement races a withdrawal, one of them replaces the sale" {
  with_server(() => {
    (ann, uma) = (hire("ann", :agent), hire("uma", :underwriter))
    _ = enter(ann, issue(ann), "05-27", set_deductible("VAN1", 500))
    _ = enter(ann, 1, "06-15", remove_vehicle("VAN1"))
    march = correct(ann, 2, "03-15", remove_vehicle("VAN1"))
    replies = simulate(only: [], () => tasks.map_index(2, at => match at {
      0 => settle(uma, march, :drop)
      else => withdraw(ann, 2)
    }))

    if replies[1].status() == 201 {
      expect replies[0].text_at("conflict.reason") == "not_in_force"
      expect statuses(ann, 1) == ["applied", "withdrawn", "held", "applied"]
    } else {
      expect_not_in_force(replies[1])
      expect statuses(ann, 1) == ["dropped", "corrected", "applied"]
    }
  })
}

// ## Crashes and lost messages

// This runs many times, with a different crash or lost message inside `simulate` each time.
test "whatever fails, a retried change is refunded once" {
  set_time_limit(120s)
  with_server(() => {
    ann = hire("ann", :agent)
    (policy, retrying) = (issue(ann), ann.with_header("idempotency-key", "k"))
    _ = simulate(() => enter(retrying, policy, "03-15", remove_vehicle("VAN1")))
    sale = enter(retrying, policy, "03-15", remove_vehicle("VAN1"))
    expect sale.status() == 201 and sale.json_at("adjustment") == "-1060.00"
    expect ledger(ann, policy) == ["2450.00", "-1060.00"] and statuses(ann, policy) == ["applied"]
  })
}

test "whatever fails, a settlement is done whole, and once" {
  set_time_limit(120s)
  with_server(() => {
    (ann, uma) = (hire("ann", :agent), hire("uma", :underwriter))
    held = settle(uma, sale_beneath_two_conflicts(ann), :drop)
    retrying = uma.with_header("idempotency-key", "k")
    _ = simulate(() => settle(retrying, held, :drop))
    expect settle(retrying, held, :drop).json_at("adjustment") == "-1046.00"
    expect statuses(ann, 1) == ["dropped", "applied", "dropped", "applied"]
    expect ledger(ann, 1) == ledger_before_sale + ["-1046.00"]
  })
}

test "whatever fails, a retried correction is done whole, and once" {
  set_time_limit(120s)
  with_server(() => {
    ann = hire("ann", :agent)
    _ = example(ann, hire("uma", :underwriter))
    retrying = ann.with_header("idempotency-key", "k")
    _ = simulate(() => correct(retrying, 3, "06-15", remove_vehicle("VAN1")))
    expect_reply(correct(retrying, 3, "06-15", remove_vehicle("VAN1")), 201, "334.49")
    expect statuses(ann, 1) == ["applied", "applied", "corrected", "applied"]
    expect ledger(ann, 1) == ["2450.00", "65.59", "6.00", "-1066.00", "334.49"]
  })
}
