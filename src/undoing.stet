// The proof that withdrawing a change straight after it's applied puts the policy back as it was.
// Nothing here runs.
import ./coverage { Coverage }
import ./history { Amendment, Change, Conflict }
import ./meaning {
  fits_among, fitting, in_order, is_later, lined_up, makes_sense, slipped, without_original,
}
import ./policy { Policy, Revised }
import ./rating { Usd }
import ./replaying
import ./slipping { new_change_is_slipped, one_order, slipping_adds_one, slipping_all_in }

// Whether a policy's history makes sense, has one version of each change, and doesn't have `new`.
spec fn is_ready_for(policy: Policy, new: Change) -> Bool {
  makes_sense(policy.opening, policy.history)
    and policy.history.all_distinct(change => change.first_id)
    and every change in policy.history { change.id != new.id }
}

// Whether it withdraws `new`, and is given what that dropped, in any order.
spec fn withdraws(withdrawal: Amendment, new: Change, applied: Revised) -> Bool {
  applied.policy.history.has(new)
    and withdrawal.kind == :withdrawal(new.id)
    and is_permutation(withdrawal.already_dropped, applied.dropped)
}

// It needs no underwriter, and the history, the timeline, its premiums and the bill are as before.
pub proof fn withdrawal_undoes(
  policy: Policy,
  billed: Usd,
  new: Change,
  waived: [Conflict],
  withdrawal: Amendment,
) {
  require is_ready_for(policy, new)
  claim if policy.priced() returns before
      and policy.revise(billed, Amendment.of(new), waived) returns first
      and first is :revised(applied)
      and withdraws(withdrawal, new, applied)
      and applied.policy.revise(applied.priced.premium, withdrawal, []) returns second {
    second is :revised(undone)
      and identical(undone.policy, policy)
      and undone.priced == before
      and billed + applied.adjustment + undone.adjustment == before.premium
  }

  if policy.revise(billed, Amendment.of(new), waived) returns first
      and first is :revised(applied)
      and withdraws(withdrawal, new, applied) {
    nothing_is_lost(policy, billed, new, applied)
    all_is_offered_again(policy.history, new, applied.policy.history, applied.dropped, withdrawal)
    all_is_tried_again(policy, new, applied, withdrawal)
    lines_up_as_before(policy, applied.policy.history, withdrawal)
  }
}

// ## Steps of the proof

proof fn nothing_is_lost(policy: Policy, billed: Usd, new: Change, applied: Revised) {
  require applied.follows(policy, billed, Amendment.of(new))
  claim is_permutation(applied.policy.history + applied.dropped, policy.history + [new])
  claim applied.policy.history == fitting(policy.opening, slipped(policy.history, new), true)
  claim applied.dropped == fitting(policy.opening, slipped(policy.history, new), false)

  changes = slipped(policy.history, new)
  new_change_is_slipped(policy.opening, policy.history, new)
  slipping_adds_one(policy.history, new)
  replaying.fitting_divides(policy.opening, changes)
  prove applied.dropped == meaning.newly_dropped(policy.opening, changes, [])
}

proof fn all_is_offered_again(
  history: [Change],
  new: Change,
  kept: [Change],
  dropped: [Change],
  withdrawal: Amendment,
) {
  require is_permutation(kept + dropped, history + [new]), kept.has(new)
  require every change in history { change.id != new.id }
  require withdrawal.kind == :withdrawal(new.id)
  require is_permutation(withdrawal.already_dropped, dropped)
  claim is_permutation(without_original(kept, withdrawal) + withdrawal.already_dropped, history)

  prove not dropped.has(new)
}

// What the new change dropped doesn't fit while that's in force.
proof fn dropped_does_not_fit(opening: Coverage, history: [Change], new: Change, gone: Change) {
  require makes_sense(opening, history), history.all_distinct(change => change.first_id)
  require gone != new, fitting(opening, slipped(history, new), false).has(gone)
  claim not fits_among(opening, fitting(opening, slipped(history, new), true), gone)

  if history.last() is some(last) and is_later(last, new) {
    earlier = history[..history.size - 1]
    changes = slipped(earlier, new)
    kept = fitting(opening, changes, true)
    slipping_adds_one(earlier, new)
    replaying.fitting_divides(opening, changes)
    if fitting(opening, changes, false).has(gone) {
      dropped_does_not_fit(opening, earlier, new, gone)
      prove earlier.has(gone)
    } else {
      prove gone == last  // So all that was kept is beneath it, just as in the replay.
      replaying.fitting_fits(opening, changes)
      prove every change in kept { not is_later(change, last) }
      prove meaning.beneath(kept, last) == kept
    }
  } else {
    replaying.all_fit_if_no_conflict(opening, history)
  }
}

proof fn all_is_tried_again(policy: Policy, new: Change, applied: Revised, withdrawal: Amendment) {
  require is_ready_for(policy, new), withdraws(withdrawal, new, applied)
  require is_permutation(applied.policy.history + applied.dropped, policy.history + [new])
  require applied.policy.history == fitting(policy.opening, slipped(policy.history, new), true)
  require applied.dropped == fitting(policy.opening, slipped(policy.history, new), false)
  claim meaning.tried(policy.opening, applied.policy.history, withdrawal)
    == withdrawal.already_dropped

  prove not applied.dropped.has(new)
  prove every gone in withdrawal.already_dropped {
    not fits_among(policy.opening, applied.policy.history, gone)
  } by {
    dropped_does_not_fit(policy.opening, policy.history, new, gone)
  }
}

proof fn lines_up_as_before(policy: Policy, kept: [Change], withdrawal: Amendment) {
  require in_order(policy.history), policy.history.all_distinct(change => change.first_id)
  require in_order(kept), withdrawal.kind is :withdrawal(_)
  require meaning.tried(policy.opening, kept, withdrawal) == withdrawal.already_dropped
  require is_permutation(
    without_original(kept, withdrawal) + withdrawal.already_dropped,
    policy.history,
  )
  claim lined_up(policy.opening, kept, withdrawal) == policy.history

  slipping_all_in(without_original(kept, withdrawal), withdrawal.already_dropped)
  one_order(lined_up(policy.opening, kept, withdrawal), policy.history)
}
