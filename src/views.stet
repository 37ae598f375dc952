// How policies and conflicts appear in replies.
import json { Json }
import time { Date }
import server/db { Tx }
import server/row_ids { Id }
import ./access { Conflicts, Employee, Policies }
import ./coverage { Coverage, Misfit }
import ./rating { Priced, Usd }
import ./records { ChangeRow, ConflictRow, Decision, Record }

pub data PeriodView {
  starts_on: Date,
  ends_on: Date,
  annual_premium: Usd,
  premium: Usd,
  coverage: Coverage,
}

pub data PolicyView is Json {
  id: Id<Policies>,
  holder: Text,
  starts_on: Date,
  ends_on: Date,
  premium: Usd,
  timeline: List<PeriodView>,
}

pub PolicyView is row_ids.Searchable { skip timeline }  // It's part of the policy.

// Whether a reply has every period, with its own days, coverage and amounts.
pub spec fn shows(view: PolicyView, priced: Priced) -> Bool {
  view.premium == priced.premium
    and view.timeline.size == priced.periods.size
    and every at, shown in view.timeline {
      each = priced.periods[at]
      shown.starts_on == each.period.starts_on
        and shown.ends_on == each.period.ends_on
        and shown.coverage == each.period.coverage
        and shown.annual_premium == each.annual_premium
        and shown.premium == each.premium
    }
}

pub fn of_policy(record: Record, priced: Priced) -> PolicyView {
  proved require record.policy.is_priced_as(priced)
  claim shows(result, priced)
  claim result.id == record.id and result.holder == record.holder
  claim result.starts_on == record.policy.term.starts_on
    and result.ends_on == record.policy.term.ends_on

  // Vehicles and drivers are listed in order, whatever order they were added in.
  claim every shown in result.timeline {
    shown.coverage.vehicles.keys().is_sorted() and shown.coverage.drivers.keys().is_sorted()
  }

  PolicyView {
    id: record.id,
    holder: record.holder,
    starts_on: record.policy.term.starts_on,
    ends_on: record.policy.term.ends_on,
    premium: priced.premium,
    timeline: priced.periods.map(each => PeriodView {
      starts_on: each.period.starts_on,
      ends_on: each.period.ends_on,
      annual_premium: each.annual_premium,
      premium: each.premium,
      coverage: each.period.coverage.sorted(),
    }),
  }
}

// The replay for `change` stopped at `blocked`. The last three are left out while it's open.
pub data ConflictView is Json {
  id: Id<Conflicts>,
  policy_id: Id<Policies>,
  reason: Misfit,
  change: ChangeRow,
  blocked: ChangeRow,
  decision: Decision?,
  settled_by: Int?,
  settled_at: Moment?,
}

pub fn of_conflict(edit tx: Tx, employee: Employee, conflict: ConflictRow) -> ConflictView {
  ConflictView {
    id: conflict.id,
    policy_id: conflict.policy_id,
    reason: conflict.reason,
    change: records.change(edit tx, employee, conflict.change_id),
    blocked: records.change(edit tx, employee, conflict.blocked_id),
    decision: conflict.decision,
    settled_by: conflict.settled_by,
    settled_at: conflict.settled_at,
  }
}
