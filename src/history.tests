import ./samples {
  add_vehicle, change, opening, remove_driver, remove_vehicle, set_deductible, set_limit,
  set_points, set_value, van,
}

fn sale() -> Change { change(9, "03-15", remove_vehicle("VAN1")) }

fn van_is_gone(change_id: Int) -> Conflict {
  Conflict { change_id, misfit: :vehicle_not_on_policy }
}

test "a change goes beneath later ones, and after those entered before it on its day" {
  history = [(1, "02-01"), (4, "03-15"), (12, "03-15"), (2, "05-01")].map(
    ((id, day)) => change(id, day, set_limit(:medical, 1))
  )
  expect slip_in(history, sale()).map(each => each.id) == [1, 4, 9, 12, 2]
  expect slip_in([], sale()) == [sale()]
}

test "later changes that still fit are carried forward" {
  later = [change(1, "04-01", set_value("CAR1", 1)), change(2, "05-01", set_points("D100", 2))]
  changes = slip_in(later, sale())
  expect replay(opening(), changes, [])
    == :finished(Finished { in_force: copy changes, dropped: [] })
}

test "any later change to a removed vehicle stops the replay, even on the same day" {
  for action in [set_value("VAN1", 1), set_deductible("VAN1", 1_000), remove_vehicle("VAN1")] {
    changes = slip_in([change(10, each("03-15", "12-31"), action)], sale())
    expect replay(opening(), changes, []) == :stopped(van_is_gone(10))
  }
}

test "an earlier change to a removed vehicle is no conflict" {
  changes = slip_in([change(1, "03-14", set_value("VAN1", 1))], sale())
  expect replay(opening(), changes, []) is :finished(_)
}

test "a later change to a removed driver stops the replay" {
  changes = [change(2, "03-01", remove_driver("D100")), change(1, "04-01", set_points("D100", 2))]
  expect replay(opening(), changes, [])
    == :stopped(Conflict { change_id: 1, misfit: :driver_not_on_policy })
}

test "a waived conflict drops its change, and the replay goes on to the next" {
  later = [change(1, "04-01", set_value("VAN1", 1)), change(2, "05-01", remove_vehicle("VAN1"))]
  changes = slip_in(later, sale())
  expect replay(opening(), changes, [van_is_gone(1)]) == :stopped(van_is_gone(2))
  expect replay(opening(), changes, [van_is_gone(1), van_is_gone(2)])
    == :finished(Finished { in_force: [sale()], dropped: copy later })
}

test "a waived change is kept if it fits again" {
  changes = [
    sale(),
    change(10, "03-20", add_vehicle("VAN1", van)),
    change(1, "04-01", set_value("VAN1", 1)),
  ]
  expect replay(opening(), changes, [van_is_gone(1)])
    == :finished(Finished { in_force: copy changes, dropped: [] })
}
