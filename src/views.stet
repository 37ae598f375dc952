// How policies and conflicts appear in replies.
import json { Json }
import time { Date }
import server/db { Tx }
import server/row_ids { Id }
import ./access { Conflicts, Employee, Policies }
import ./coverage { Coverage, Misfit }
import ./rating { Priced, Usd }
import ./records { ChangeRow, ConflictRow, Decision, Record }

pub data PeriodView {
  starts_on: Date,
  ends_on: Date,
  annual_premium: Usd,
  premium: Usd,
  coverage: Coverage,
}

pub data PolicyView is Json {
  id: Id<Policies>,
  holder: Text,
  starts_on: Date,
  ends_on: Date,
  premium: Usd,
  timeline: List<PeriodView>,
}

pub PolicyView is row_ids.Searchable { skip timeline }  // It's part of the policy.

pub fn of_policy(record: Record, priced: Priced) -> PolicyView {
  PolicyView {
    id: record.id,
    holder: record.holder,
    starts_on: record.policy.term.starts_on,
    ends_on: record.policy.term.ends_on,
    premium: priced.premium,
    timeline: priced.periods.map(each => PeriodView {
      starts_on: each.period.starts_on,
      ends_on: each.period.ends_on,
      annual_premium: each.annual_premium,
      premium: each.premium,
      coverage: each.period.coverage.sorted(),
    }),
  }
}

// The replay for `change` stopped at `blocked`. The last three are left out while it's open.
pub data ConflictView is Json {
  id: Id<Conflicts>,
  policy_id: Id<Policies>,
  reason: Misfit,
  change: ChangeRow,
  blocked: ChangeRow,
  decision: Decision?,
  settled_by: Int?,
  settled_at: Moment?,
}

pub fn of_conflict(edit tx: Tx, employee: Employee, conflict: ConflictRow) -> ConflictView {
  ConflictView {
    id: conflict.id,
    policy_id: conflict.policy_id,
    reason: conflict.reason,
    change: records.change(edit tx, employee, conflict.change_id),
    blocked: records.change(edit tx, employee, conflict.blocked_id),
    decision: conflict.decision,
    settled_by: conflict.settled_by,
    settled_at: conflict.settled_at,
  }
}
