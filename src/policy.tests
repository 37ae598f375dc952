import ./samples { change, opening, remove_vehicle, set_deductible, set_points, year_2027 }

fn policy_with(changes: [Change]) -> Policy {
  Policy { term: year_2027(), opening: opening(), rates: rating.current_rates, history: changes }
}

// Both changes have 146 days to run, which is two fifths of the year. They add 90 and -10 a year.
fn changed_twice() -> Policy {
  policy_with([
    change(1, "08-08", set_points("D100", 2)),
    change(2, "08-08", set_deductible("CAR1", 1_000)),
  ])
}

test "a backdated sale is refunded from its own day, beneath the later changes" {
  expect changed_twice().priced().premium == 2_482
  revision = changed_twice().revise(2_482, change(3, "03-15", remove_vehicle("VAN1")), [])
  :revised(revised) = revision else panic("nothing conflicts")
  expect revised.policy.history.map(each => each.id) == [3, 1, 2]
  expect revised.priced.premium == 1_422 and revised.adjustment == -1_060
}

test "a dropped change's refund is taken back" {
  sale = change(3, "03-15", remove_vehicle("CAR1"))
  conflict = Conflict { change_id: 2, misfit: :vehicle_not_on_policy }
  expect changed_twice().revise(2_482, sale, []) == :blocked(conflict)

  :revised(revised) = changed_twice().revise(2_482, sale, [conflict]) else panic("it's waived")
  expect revised.dropped.map(each => each.id) == [2]
  expect revised.adjustment == -804 + 4
}
