// Taking a held change as far as it can go, and what its agent or underwriter is then told.
import json { Json }
import server/db { Tx }
import ./meaning
import ./rating { Usd }
import ./records { ChangeRow, Locked }
import ./views { ConflictView, PolicyView }

pub data Outcome is Json {
  change: ChangeRow,
  conflict: ConflictView?,   // What the change is held by, if it is.
  dropped: List<Int>,        // The ids of later changes that have just left the policy.
  restored: List<Int>,       // The ids of dropped changes that have just come back.
  still_dropped: List<Int>,  // The ids of those that were dropped for what it replaces, and didn't.
  adjustment: Usd,           // The premium to collect, or to refund if it's negative.
  policy: PolicyView,
}

// Replays the policy with a held change in it. Either that finishes and the change is put in force,
// or it stops and a conflict is raised.
pub fn advance(edit tx: Tx, take locked: Locked, held: ChangeRow) -> Outcome {
  // The adjustment that's reported takes the bill to the premium that's shown. If a conflict is
  // reported, it has been raised, and nothing was applied or billed.
  claim if succeeds {
    if result.conflict is none {
      (old locked).record.billed + result.adjustment == result.policy.premium
        and records.apply.calls.size == 1
    } else {
      result.adjustment == 0
        and result.dropped.is_empty()
        and result.restored.is_empty()
        and result.still_dropped.is_empty()
        and records.raise.calls.size == 1
        and records.apply never called
    }
  }

  // It does what the replay says, given just the waivers and the dropped changes that were looked
  // up for this change.
  claim if succeeds {
    before = (old locked).record
    any records.waived_for(change_id: id) returned waivers {
      any records.dropped_for_original(held: asking) returned found {
        id == held.id
          and asking == held
          and match before.policy.revise(before.billed, held.amendment(found), waivers) {
            :blocked(stop) => result.conflict is not none
              and records.raise(change_id: held.id, conflict: stop) called
              and views.shows(result.policy, before.policy.priced())
            :revised(revision) => result.conflict is none
              and records.apply(held: held.amendment(found), revised: revision) called
              and result.dropped == revision.dropped.map(change => change.id)
              and result.restored == revision.restored.map(change => change.id)
              and result.still_dropped == revision.still_dropped.map(change => change.id)
              and views.shows(result.policy, revision.priced)
          }
      }
    }
  }

  // Nobody waits for an underwriter over a change that leaves everything fitting.
  claim if succeeds {
    policy = (old locked).record.policy
    any records.dropped_for_original(_, _, _) returned found {
      not meaning.has_original(policy.history, held.amendment(found))
        or not meaning.all_fit(
          policy.opening,
          meaning.lined_up(policy.opening, policy.history, held.amendment(found)),
        )
        or result.conflict is none
    }
  }

  waived = records.waived_for(edit tx, locked, held.id)
  amendment = held.amendment(records.dropped_for_original(edit tx, locked, held))
  match locked.record.policy.revise(locked.record.billed, amendment, waived) {
    :blocked(conflict) => {
      raised = records.raise(edit tx, locked, held.id, conflict)
      unchanged(locked, held, views.of_conflict(edit tx, locked.by, raised))
    }
    :revised(revised) => {
      record = records.apply(edit tx, locked, amendment, revised)
      Outcome {
        change: ChangeRow { ..held, status: :applied },
        conflict: none,
        dropped: revised.dropped.map(change => change.id),
        restored: revised.restored.map(change => change.id),
        still_dropped: revised.still_dropped.map(change => change.id),
        adjustment: revised.adjustment,
        policy: views.of_policy(record, revised.priced),
      }
    }
  }
}

// No later change is dropped for a rejected one, whatever was decided about its earlier conflicts.
pub fn reject(edit tx: Tx, locked: Locked, held: ChangeRow) -> Outcome {
  records.reject(edit tx, locked, held.id)
  unchanged(locked, ChangeRow { ..held, status: :rejected }, none)
}

fn unchanged(locked: Locked, change: ChangeRow, take conflict: ConflictView?) -> Outcome {
  policy = views.of_policy(locked.record, locked.record.policy.priced())
  Outcome { change, conflict, dropped: [], restored: [], still_dropped: [], adjustment: 0, policy }
}
