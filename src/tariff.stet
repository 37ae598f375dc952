// What coverage should cost, in exact cents, for claims to use. Nothing here runs, and it calls
// none of the code that it judges.
import time { Date }
import ./coverage { Coverage, Driver, Limits, Vehicle }
import ./rating { Priced, Rates }
import ./term { Term }
import ./timeline { Period }

// The whole number that's nearest to a fraction which isn't negative. A half goes up.
pub spec fn nearest(numerator: Int, denominator: Int) -> Int {
  if denominator <= 0 { 0 } else { (2 * numerator + denominator) / (2 * denominator) }
}

pub spec fn vehicle_cents(rates: Rates, vehicle: Vehicle, limits: Limits) -> Int {
  claim result >= 0

  at_risk = if vehicle.value > vehicle.deductible { vehicle.value - vehicle.deductible } else { 0 }
  (if vehicle.kind == :car { rates.car.units } else { 0 })
    + (if vehicle.kind == :van { rates.van.units } else { 0 })
    + (if vehicle.kind == :truck { rates.truck.units } else { 0 })
    + nearest(rates.damage.units * at_risk, 1_000)
    + nearest(rates.bodily_injury.units * limits.bodily_injury, 1_000)
    + nearest(rates.property_damage.units * limits.property_damage, 1_000)
    + nearest(rates.medical.units * limits.medical, 1_000)
}

pub spec fn driver_cents(rates: Rates, driver: Driver) -> Int {
  claim result >= 0

  rates.driver.units + rates.point.units * driver.points
}

// Each vehicle and each driver is charged for once.
pub spec fn annual_cents(rates: Rates, coverage: Coverage) -> Int {
  claim result >= 0

  coverage.vehicles.values().sum(vehicle => vehicle_cents(rates, vehicle, coverage.limits))
    + coverage.drivers.values().sum(driver => driver_cents(rates, driver))
}

pub spec fn days(from: Date, until: Date) -> Int { until.day_number() - from.day_number() }

// What some periods of a term cost together. Each day costs its share of that day's annual premium.
pub spec fn pro_rata_cents(rates: Rates, term: Term, periods: [Period]) -> Int {
  nearest(cent_days(rates, periods), days(term.starts_on, term.ends_on))
}

pub spec fn cent_days(rates: Rates, periods: [Period]) -> Int {
  periods.sum(each => annual_cents(rates, each.coverage) * days(each.starts_on, each.ends_on))
}

// Whether every amount in `priced` is right. A period's premium is what it adds to those before it.
pub spec fn is_price(priced: Priced, rates: Rates, term: Term) -> Bool {
  periods = priced.periods.map(each => each.period)
  priced.premium.units == pro_rata_cents(rates, term, periods)
    and every at, each in priced.periods {
      each.annual_premium.units == annual_cents(rates, each.period.coverage)
        and each.premium.units
          == pro_rata_cents(rates, term, periods[..at + 1])
            - pro_rata_cents(rates, term, periods[..at])
    }
}
