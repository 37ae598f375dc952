import ./samples { date }

test "a term has its first day, and not the same day of the next year" {
  term = year_from(date("2027-01-01")) else panic("it's an ordinary year")
  expect term.days() == 365
  expect term.has(date("2027-01-01")) and term.has(date("2027-12-31"))
  expect not term.has(date("2026-12-31")) and not term.has(date("2028-01-01"))
}

expect year_from(date("2027-03-01"))?.days() == 366
expect year_from(date("2028-02-29"))?.ends_on == date("2029-02-28")
expect year_from(date("0000-06-01")) is none and year_from(date("9999-01-01")) is none
