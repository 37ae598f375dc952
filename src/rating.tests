import ./coverage { Action }
import ./history { Change }
import ./samples {
  add_driver, add_vehicle, change, date, opening, remove_vehicle, set_deductible, set_limit,
  set_points, set_value, year_2027,
}

// The opening's limits cost 200 + 75 + 30 = 305 a vehicle. The car is then 300 + 400 + 305, the van
// is 420 + 600 + 305, and the driver is 120.
expect current_rates.annual_premium(opening()) == 2_450

fn extra_for(action: Action) -> Usd {
  var changed = opening()
  expect changed.apply(action) is none
  current_rates.annual_premium(changed) - 2_450
}

test "each part of the coverage has its price" {
  expect extra_for(remove_vehicle("VAN1")) == -1_325
  expect extra_for(add_vehicle("T1", Vehicle { kind: :truck, value: 0, deductible: 0 })) == 845
  expect extra_for(set_value("CAR1", 21_500)) == 20
  expect extra_for(set_deductible("CAR1", 1_000)) == -10
  expect extra_for(add_driver("D200")) == 120
  expect extra_for(set_points("D100", 3)) == 135
  expect extra_for(set_limit(:bodily_injury, 101_000)) == 4
  expect extra_for(set_limit(:property_damage, 51_000)) == 3
  expect extra_for(set_limit(:medical, 6_000)) == 12
}

test "a deductible above a vehicle's value makes its damage free, and no less" {
  expect extra_for(set_deductible("CAR1", 1_000_000)) == -400
}

test "half a cent goes up" {
  expect extra_for(set_limit(:property_damage, 50_010)) == 0.04  // It's 1.5 cents a vehicle.
}

fn price_of(changes: [Change], term: Term = year_2027()) -> Priced {
  price(current_rates, term, timeline.periods(term, opening(), changes))
}

test "a whole term costs the annual premium, even in a leap year" {
  leap_year = Term { starts_on: date("2028-01-01"), ends_on: date("2029-01-01") }
  expect price_of([]).premium == 2_450 and price_of([], leap_year).premium == 2_450
}

test "a van that's sold after a fifth of the year is paid for until then" {
  priced = price_of([change(1, "03-15", remove_vehicle("VAN1"))])
  expect priced.periods.map(each => each.annual_premium) == [2_450, 1_125]
  expect priced.periods.map(each => each.premium) == [490, 900]
  expect priced.premium == 1_390
}

// Rounded by themselves, these periods would be 6.71, 6.84 and 2,436.58, which is a cent too much.
test "rounding doesn't pile up from one period to the next" {
  priced =
    price_of([change(1, "01-02", set_points("D100", 1)), change(2, "01-03", set_points("D100", 0))])
  expect priced.periods.map(each => each.premium) == [6.71, 6.84, 2_436.57]
  expect priced.premium == 2_450.12
}
