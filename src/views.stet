// How a policy appears in replies.
import json { Json }
import time { Date }
import server/row_ids { Id }
import ./access { Policies }
import ./coverage { Coverage }
import ./rating { Priced, Usd }
import ./records { Record }

pub data PeriodView {
  starts_on: Date,
  ends_on: Date,
  annual_premium: Usd,
  premium: Usd,
  coverage: Coverage,
}

pub data PolicyView is Json {
  id: Id<Policies>,
  holder: Text,
  starts_on: Date,
  ends_on: Date,
  premium: Usd,
  timeline: List<PeriodView>,
}

pub PolicyView is row_ids.Searchable { skip timeline }  // It's part of the policy.

pub fn of_policy(record: Record, priced: Priced) -> PolicyView {
  PolicyView {
    id: record.id,
    holder: record.holder,
    starts_on: record.policy.term.starts_on,
    ends_on: record.policy.term.ends_on,
    premium: priced.premium,
    timeline: priced.periods.map(each => PeriodView {
      starts_on: each.period.starts_on,
      ends_on: each.period.ends_on,
      annual_premium: each.annual_premium,
      premium: each.premium,
      coverage: each.period.coverage.sorted(),
    }),
  }
}
