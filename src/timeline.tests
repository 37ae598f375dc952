import ./samples {
  add_vehicle, car, change, opening, remove_vehicle, set_limit, set_value, year_2027,
}

fn outline(changes: [Change]) -> List<Text> {
  periods(year_2027(), opening(), changes).map(period => {
    "{period.starts_on} to {period.ends_on}: {period.coverage.sorted().vehicles.keys().join(" ")}"
  })
}

expect outline([]) == ["2027-01-01 to 2028-01-01: CAR1 VAN1"]

test "a change takes effect as its day begins, and one day's changes share a period" {
  changes = [
    change(1, "03-15", remove_vehicle("VAN1")),
    change(2, "03-15", add_vehicle("CAR2", car)),
    change(3, "12-31", remove_vehicle("CAR1")),
  ]
  expect outline(changes) == [
    "2027-01-01 to 2027-03-15: CAR1 VAN1",
    "2027-03-15 to 2027-12-31: CAR1 CAR2",
    "2027-12-31 to 2028-01-01: CAR2",
  ]
}

test "a change on the first day leaves no empty period" {
  expect outline([change(1, "01-01", remove_vehicle("VAN1"))]) == ["2027-01-01 to 2028-01-01: CAR1"]
}

test "changes that leave the coverage as it was don't divide a period" {
  changes = [
    change(1, "02-01", set_limit(:medical, 5_000)),
    change(2, "03-01", set_value("CAR1", 1)),
    change(3, "03-01", set_value("CAR1", car.value)),
  ]
  expect outline(changes) == outline([])
}
