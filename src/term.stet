// The year that a policy runs for.
import sql { Row }
import time { Date }

// Coverage begins as `starts_on` begins, and is over as `ends_on` begins.
pub data Term { starts_on: Date, ends_on: Date } where starts_on < ends_on
pub Term is Row

// Returns none if the year would run outside the dates that can be stored.
pub fn year_from(starts_on: Date) -> Term? {
  if starts_on.year == 0 { return none }  // Postgres has no year 0.
  Term { starts_on, ends_on: try starts_on.plus_months(12) }
}

pub fn Term.has(self, day: Date) -> Bool { @starts_on <= day < @ends_on }

pub fn Term.days(self) -> Int {
  claim result == @ends_on.day_number() - @starts_on.day_number()

  time.days_between(@starts_on, @ends_on)
}
