import ./samples {
  Draft, Thing, Verb, add_driver, add_vehicle, adjust_points, car, opening, remove_driver,
  remove_vehicle, set_deductible, set_limit, set_points, set_value, van,
}

fn opening_after(actions: [Action]) -> Coverage {
  var coverage = opening()
  for action in actions { expect coverage.apply(action) is none }
  coverage
}

test "each action changes what it names, and nothing else" {
  changed = opening_after([
    add_vehicle("CAR2", car),
    set_value("CAR1", 18_000),
    set_deductible("CAR2", 250),
    remove_vehicle("VAN1"),
    add_driver("D200"),
    set_points("D200", 3),
    remove_driver("D100"),
    set_limit(:bodily_injury, 3),
    set_limit(:property_damage, 2),
    set_limit(:medical, 1),
  ])

  expect changed == Coverage {
    vehicles: Map.of_pairs([
      ("CAR1", Vehicle { ..car, value: 18_000 }),
      ("CAR2", Vehicle { ..car, deductible: 250 }),
    ]),
    drivers: Map.of_pairs([("D200", Driver { name: "Leo Diaz", points: 3 })]),
    limits: Limits { bodily_injury: 3, property_damage: 2, medical: 1 },
  }
}

fn points_after(start: Points, adjustments: [PointsDelta]) -> Points {
  actions = [set_points("D100", start)] + adjustments.map(by => adjust_points("D100", by))
  opening_after(actions).drivers["D100"].points
}

test "points stop at 0 and at 100, and what's left over isn't carried on" {
  expect points_after(2, [-2]) == 0 and points_after(2, [-3]) == 0 and points_after(0, [-100]) == 0
  expect points_after(98, [2]) == 100 and points_after(98, [3]) == 100
  expect points_after(100, [100]) == 100 and points_after(100, [-100]) == 0
  expect points_after(1, [-2, 3]) == 3 and points_after(99, [2, -3]) == 97
}

fn misfit_of(action: Action) -> Misfit? {
  var coverage = opening()
  misfit = coverage.apply(action)
  expect coverage == opening()
  misfit
}

test "an action that doesn't fit says why, and changes nothing" {
  expect misfit_of(add_vehicle("CAR1", van)) == :vehicle_already_on_policy
  expect misfit_of(set_value("CAR2", 1)) == :vehicle_not_on_policy
  expect misfit_of(set_deductible("CAR2", 1)) == :vehicle_not_on_policy
  expect misfit_of(remove_vehicle("CAR2")) == :vehicle_not_on_policy
  expect misfit_of(add_driver("D100")) == :driver_already_on_policy
  expect misfit_of(set_points("D200", 1)) == :driver_not_on_policy
  expect misfit_of(adjust_points("D200", 1)) == :driver_not_on_policy
  expect misfit_of(remove_driver("D200")) == :driver_not_on_policy
}

test "a sorted coverage lists its vehicles and drivers in order" {
  coverage = opening_after([add_vehicle("BUS1", van), add_driver("A100")])
  expect coverage.sorted() == coverage
  expect coverage.sorted().vehicles.keys() == ["BUS1", "CAR1", "VAN1"]
  expect coverage.sorted().drivers.keys() == ["A100", "D100"]
}

test "a VIN has one spelling" {
  expect json.decode<Action>(`{"type":"remove_vehicle","vin":"VAN1"}`) == remove_vehicle("VAN1")
  for vin in ["van1", "VAN1 ", "VAN-1", "", "A23456789012345678"] {
    expect json.decode<Action>("\{\"type\":\"remove_vehicle\",\"vin\":\"{vin}\"}") fails _
  }
}

test "a coverage can't list a vehicle twice" {
  expect json.decode<Coverage>(json.encode(opening())) == opening()
  expect json.decode<Coverage>(json.encode(opening()).replace("VAN1", "CAR1")) fails _
}

test "two actions have the same type just if their JSON says so" {
  actions = [Thing.owned_van, :new_car, :maria, :limits].flat_map(thing => {
    Verb.all.map(verb => Draft { day: :first, thing, verb, amount: 1 }.action())
  })

  for one in actions {
    for other in actions {
      expect one.has_type_of(other) == (type_in_json(one) == type_in_json(other))
    }
  }
}

fn type_in_json(action: Action) -> Text { json.parse(json.encode(action)).at("type").text() }
