// What coverage costs: for a whole year, and pro rata over a timeline.
import json { Json }
import ./coverage { Coverage, Dollars, Limits, Vehicle }
import ./tariff
import ./term { Term }
import ./timeline { Period }

pub type Usd = Decimal(2)
pub type Rate = Usd where 0 <= it <= 10_000

// Each is the price of a year.
pub data Rates {
  car: Rate,
  van: Rate,
  truck: Rate,
  driver: Rate,
  point: Rate,

  // These are for each $1,000, on each vehicle. Damage is on its value above the deductible.
  damage: Rate,
  bodily_injury: Rate,
  property_damage: Rate,
  medical: Rate,
}

pub Rates is Json { is_saved = true }

// A policy saves these when it's issued, so editing them doesn't reprice one that's in force.
pub const current_rates = Rates {
  car: 300,
  van: 420,
  truck: 540,
  driver: 120,
  point: 45,
  damage: 20,
  bodily_injury: 2,
  property_damage: 1.50,
  medical: 6,
}

// Returns `amount * part / whole`, to the nearest cent. Half a cent goes up.
fn share(amount: Usd, part: Int, whole: Int) -> Usd {
  claim if amount >= 0 and part >= 0 and whole > 0 {
    result.units == tariff.nearest(amount.units * part, whole)
  }

  amount.mul_div(part, whole, :half_up) else panic("rates and amounts are too small to overflow")
}

fn per_thousand(rate: Rate, amount: Dollars) -> Usd { share(rate, amount, 1_000) }

fn Rates.for_vehicle(self, vehicle: Vehicle, limits: Limits) -> Usd {
  claim result.units == tariff.vehicle_cents(self, vehicle, limits)

  base = match vehicle.kind {
    :car => @car
    :van => @van
    :truck => @truck
  }

  base
    + per_thousand(@damage, max(vehicle.value - vehicle.deductible, 0))
    + per_thousand(@bodily_injury, limits.bodily_injury)
    + per_thousand(@property_damage, limits.property_damage)
    + per_thousand(@medical, limits.medical)
}

pub fn Rates.annual_premium(self, coverage: Coverage) -> Usd {
  claim result.units == tariff.annual_cents(self, coverage)

  // Nobody is paid to be insured, or charged for a policy that covers nothing.
  claim result >= 0
  claim if coverage.vehicles.is_empty() and coverage.drivers.is_empty() { result == 0 }

  var total: Usd = 0
  for _, vehicle in coverage.vehicles { total += @for_vehicle(vehicle, coverage.limits) }
  for _, driver in coverage.drivers { total += @driver + @point * driver.points }
  total
}

// `premium` is the period's part of the policy's premium.
pub data PricedPeriod { period: Period, annual_premium: Usd, premium: Usd }
pub data Priced { periods: List<PricedPeriod>, premium: Usd }

spec fn exact_cent_days(periods: [PricedPeriod]) -> Int {
  periods.sum(each => each.annual_premium.units * each.period.days())
}

spec fn is_near_own_share(priced: PricedPeriod, term: Term) -> Bool {
  own_cent_days =
    priced.annual_premium.units * tariff.days(priced.period.starts_on, priced.period.ends_on)
  term_days = tariff.days(term.starts_on, term.ends_on)
  (priced.premium.units * term_days - own_cent_days).abs() < term_days
}

// Each day costs its share of that day's annual premium. It's the running total that's rounded, so
// the premium doesn't depend on where the periods are divided, and their parts add up to it.
pub fn price(rates: Rates, term: Term, take periods: List<Period>) -> Priced {
  claim identical(result.periods.map(each => each.period), old periods)
  claim every each in result.periods {
    each.annual_premium == rates.annual_premium(each.period.coverage)
  }

  claim tariff.is_price(result, rates, term)
  claim result.periods.sum(each => each.premium) == result.premium

  // It's within half a cent of the exact sum of its days.
  claim 2 * (result.premium.units * term.days() - exact_cent_days(result.periods)).abs()
    <= term.days()

  // No period carries another's cost: each is less than a cent from that of its own days.
  claim every each in result.periods { is_near_own_share(each, term) and each.premium >= 0 }

  var priced = List<PricedPeriod>(), dollar_days: Usd = 0, total: Usd = 0
  for at, period in take periods {
    invariant identical(priced.map(each => each.period), (old periods)[..at])
    invariant priced.sum(each => each.premium) == total
    invariant dollar_days.units == exact_cent_days(priced)
    invariant 2 * (total.units * term.days() - dollar_days.units).abs() <= term.days()
    invariant dollar_days >= 0 and dollar_days.units == tariff.cent_days(rates, (old periods)[..at])
    invariant total.units == tariff.pro_rata_cents(rates, term, (old periods)[..at])
    invariant every i, each in priced {
      each.premium.units
        == tariff.pro_rata_cents(rates, term, (old periods)[..i + 1])
          - tariff.pro_rata_cents(rates, term, (old periods)[..i])
    }

    annual_premium = rates.annual_premium(period.coverage)
    dollar_days += annual_premium * period.days()
    total_so_far = share(dollar_days, 1, term.days())
    next = PricedPeriod { period, annual_premium, premium: total_so_far - total }
    prove is_near_own_share(next, term) and next.premium >= 0
    priced.push(next)
    total = total_so_far
  }

  Priced { periods: priced, premium: total }
}
