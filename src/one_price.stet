// The proof that a timeline and its premiums depend only on what's covered each day, and not on the
// changes that led there. Nothing here runs.
import time { Date }
import ./coverage { Coverage, Subject }
import ./history { Change }
import ./meaning { entry, entry_on }
import ./policy { Policy }
import ./rating { Priced, Rates }
import ./tariff
import ./term { Term }
import ./timeline { Period, is_faithful, neighbors_differ, tile }

pub spec fn cover_alike(opening: Coverage, one: [Change], other: [Change]) -> Bool {
  every day: Date {
    every of: Subject {
      entry_on(opening, one, day, of) == entry_on(opening, other, day, of)
    }
  }
}

pub proof fn same_days_same_price(one: Policy, other: Policy, priced: Priced, again: Priced) {
  require identical(other, Policy { ..one, history: other.history })
  require cover_alike(one.opening, one.history, other.history)
  require one.is_priced_as(priced), other.is_priced_as(again)
  claim priced == again

  periods = priced.periods.map(each => each.period)
  others = again.periods.map(each => each.period)
  same_periods(one.opening, one.history, periods, others, one.term.starts_on, one.term.ends_on)
  same_periods_same_price(one.rates, one.term, priced, again)
}

// ## Steps of the proof

proof fn same_coverage(one: Coverage, other: Coverage) {
  require every of: Subject { entry(one, of) == entry(other, of) }
  claim one == other

  prove every vin, _ in one.vehicles { entry(one, :vehicle(vin)) == entry(other, :vehicle(vin)) }
  prove every vin, _ in other.vehicles { entry(one, :vehicle(vin)) == entry(other, :vehicle(vin)) }
  prove every license, _ in one.drivers {
    entry(one, :driver(license)) == entry(other, :driver(license))
  }

  prove every license, _ in other.drivers {
    entry(one, :driver(license)) == entry(other, :driver(license))
  }

  prove entry(one, :limit(:bodily_injury)) == entry(other, :limit(:bodily_injury))
  prove entry(one, :limit(:property_damage)) == entry(other, :limit(:property_damage))
  prove entry(one, :limit(:medical)) == entry(other, :limit(:medical))
}

proof fn share_a_day(opening: Coverage, changes: [Change], one: Period, other: Period, day: Date) {
  require is_faithful(one, opening, changes), is_faithful(other, opening, changes)
  require one.starts_on <= day < one.ends_on, other.starts_on <= day < other.ends_on
  claim one.coverage == other.coverage

  same_coverage(one.coverage, other.coverage)
}

proof fn tiles_run_forward(periods: [Period], from: Date, until: Date) {
  require tile(periods, from, until)
  claim if periods.size > 0 {
    periods[0].ends_on <= until and tile(periods[1..], periods[0].ends_on, until)
  }

  decreases periods.size

  if periods.size > 1 { tiles_run_forward(periods[1..], periods[0].ends_on, until) }
}

// If one's first period ended sooner than the other's, its second would have the same coverage.
proof fn same_periods(
  opening: Coverage,
  changes: [Change],
  one: [Period],
  other: [Period],
  from: Date,
  until: Date,
) {
  require tile(one, from, until), neighbors_differ(one)
  require tile(other, from, until), neighbors_differ(other)
  require every period in one { is_faithful(period, opening, changes) }
  require every period in other { is_faithful(period, opening, changes) }
  claim one == other
  decreases one.size

  tiles_run_forward(one, from, until)
  tiles_run_forward(other, from, until)
  prove one.is_empty() == other.is_empty()
  if one.size > 0 {
    share_a_day(opening, changes, one[0], other[0], from)
    prove one[0].ends_on == other[0].ends_on by {
      if one[0].ends_on < other[0].ends_on {
        share_a_day(opening, changes, one[1], other[0], one[0].ends_on)
      } else if other[0].ends_on < one[0].ends_on {
        share_a_day(opening, changes, one[0], other[1], other[0].ends_on)
      }
    }

    same_periods(opening, changes, one[1..], other[1..], one[0].ends_on, until)
    same_first_and_rest(one, other)
  }
}

proof fn same_first_and_rest(one: [Period], other: [Period]) {
  require one.size > 0, other.size > 0, one[0] == other[0], one[1..] == other[1..]
  claim one == other
}

proof fn same_annual_cents(rates: Rates, one: Coverage, other: Coverage) {
  require one == other
  claim tariff.annual_cents(rates, one) == tariff.annual_cents(rates, other)

  permutation_of_equal_maps(one.vehicles, other.vehicles)
  permutation_of_equal_maps(one.drivers, other.drivers)
}

proof fn same_cent_days(rates: Rates, one: [Period], other: [Period]) {
  require one == other
  claim tariff.cent_days(rates, one) == tariff.cent_days(rates, other)

  if one.size > 0 {
    last = one.size - 1
    same_cent_days(rates, one[..last], other[..last])
    same_annual_cents(rates, one[last].coverage, other[last].coverage)
  }
}

proof fn same_periods_same_price(rates: Rates, term: Term, one: Priced, other: Priced) {
  require tariff.is_price(one, rates, term), tariff.is_price(other, rates, term)
  require one.periods.map(each => each.period) == other.periods.map(each => each.period)
  claim one == other

  periods = one.periods.map(each => each.period)
  others = other.periods.map(each => each.period)
  same_cent_days(rates, periods, others)
  prove every at in 0..periods.size { one.periods[at] == other.periods[at] } by {
    same_annual_cents(rates, periods[at].coverage, others[at].coverage)
    same_cent_days(rates, periods[..at], others[..at])
    same_cent_days(rates, periods[..at + 1], others[..at + 1])
  }
}
