// The proofs that what was dropped for a change can't spoil its correction. Nothing here runs.
import ./coverage { Coverage, Subject }
import ./history { Amendment, Change, Conflict }
import ./meaning {
  adds_or_removes, all_fit, all_slipped, beneath, entry_after, fits_among, fitting, gets_past,
  in_order, is_later, lined_up, makes_sense, new_change, original_id, slipped, subject, tried,
  without_original,
}
import ./one_price
import ./policy { Policy }
import ./rating { Usd }
import ./replaying
import ./slipping { one_order, slipping_all_in }

// Whether no change in one list is a version of one in the other.
spec fn are_apart(one: [Change], other: [Change]) -> Bool {
  every change in one {
    every another in other { change.first_id != another.first_id }
  }
}

// Whether it corrects `original` to just what that says, on a policy whose history makes sense.
// Among the changes in force and those that were dropped, there's one version of each.
spec fn repeats(correction: Amendment, original: Change, policy: Policy) -> Bool {
  makes_sense(policy.opening, policy.history)
    and policy.history.has(original)
    and (every change in policy.history { change == original or change.id != original.id })
    and policy.history.all_distinct(change => change.first_id)
    and are_apart(policy.history, correction.already_dropped)
    and correction.kind == :correction(original.id, Change { ..original, id: correction.id })
}

// It needs no underwriter, nothing leaves or comes back, and the timeline and the bill stay.
pub proof fn repeating_alters_nothing(
  policy: Policy,
  original: Change,
  correction: Amendment,
  waived: [Conflict],
) {
  require repeats(correction, original, policy)
  claim if policy.priced() returns before
      and policy.revise(before.premium, correction, waived) returns revision {
    revision is :revised(revised)
      and revised.dropped.is_empty()
      and revised.restored.is_empty()
      and revised.priced == before
      and revised.adjustment == 0
  }

  kept = renamed(policy.history, original, correction.id)
  replay_keeps_the_rest(policy, original, correction)
  if policy.priced() returns before
      and policy.revise(before.premium, correction, waived) returns revision
      and revision is :revised(revised) {
    prove revised.follows(policy, before.premium, correction)
    prove revised.policy.history == kept
    prove revised.dropped.is_empty()
    prove revised.restored.is_empty()
    ids_cover_nothing(policy.opening, policy.history, original, correction.id)
    one_price.same_days_same_price(policy, revised.policy, before, revised.priced)
    prove revised.priced == before
  }
}

// If a correction would fit with nothing brought back, the replay never stops at it.
pub proof fn nothing_dropped_blocks_it(
  policy: Policy,
  billed: Usd,
  correction: Amendment,
  new: Change,
  waived: [Conflict],
) {
  require new_change(correction) == new, meaning.has_original(policy.history, correction)
  require in_order(policy.history)
  require every other in policy.history + correction.already_dropped { other.id != new.id }
  require fits_among(policy.opening, without_original(policy.history, correction), new)
  claim if policy.revise(billed, correction, waived) returns revision
      and revision is :blocked(conflict) {
    conflict.change_id != new.id
  }

  staying = without_original(policy.history, correction)
  trying = tried(policy.opening, policy.history, correction)
  fits_among_tried(policy.opening, policy.history, correction, new)
  slipping_all_in(staying, trying)
  prove every other in all_slipped(staying, trying) { other.id != new.id }
  fits_where_slipped(policy.opening, all_slipped(staying, trying), new)
}

// ## Steps of `repeating_alters_nothing`

// The same changes, with another id for `original`.
spec fn renamed(changes: [Change], original: Change, id: Int) -> [Change] {
  changes.map(change => if change == original { Change { ..original, id } } else { change })
}

proof fn ids_cover_nothing(opening: Coverage, changes: [Change], original: Change, id: Int) {
  claim one_price.cover_alike(opening, changes, renamed(changes, original, id))
  claim every of: Subject {
    entry_after(opening, renamed(changes, original, id), of) == entry_after(opening, changes, of)
  }

  claim all_fit(opening, renamed(changes, original, id)) == all_fit(opening, changes)

  if changes.size > 0 {
    ids_cover_nothing(opening, changes[..changes.size - 1], original, id)
  }
}

proof fn ids_fit_nothing(
  opening: Coverage,
  changes: [Change],
  original: Change,
  id: Int,
  other: Change,
) {
  claim entry_after(opening, beneath(renamed(changes, original, id), other), subject(other.action))
    == entry_after(opening, beneath(changes, other), subject(other.action))

  if changes.size > 0 {
    ids_fit_nothing(opening, changes[..changes.size - 1], original, id, other)
  }
}

spec fn apart_from(changes: [Change], dropped: [Change]) -> [Change] {
  changes.filter(change => not dropped.has(change))
}

// If none of the dropped changes fits among the others, a replay passes over just those.
proof fn passes_over(opening: Coverage, changes: [Change], dropped: [Change]) {
  require in_order(changes), are_apart(apart_from(changes, dropped), dropped)
  require all_fit(opening, apart_from(changes, dropped))
  require every change in changes {
    not dropped.has(change) or not fits_among(opening, apart_from(changes, dropped), change)
  }

  claim fitting(opening, changes, true) == apart_from(changes, dropped)
  claim every change in fitting(opening, changes, false) { dropped.has(change) }
  claim every at in 0..changes.size { gets_past(opening, changes, at, [], dropped) }

  if changes.last() is some(last) {
    earlier = changes[..changes.size - 1]
    kept = apart_from(earlier, dropped)
    prove every change in earlier {
      dropped.has(last) or not dropped.has(change) or is_later(last, change)
    }

    prove every change in earlier {
      not dropped.has(change)
        or beneath(apart_from(changes, dropped), change) == beneath(kept, change)
    }

    passes_over(opening, earlier, dropped)
    replaying.fitting_fits(opening, earlier)
    prove beneath(kept, last) == kept
    prove (meaning.misfit_after(opening, earlier, last.action) is none) == not dropped.has(last)
  }
}

proof fn renaming_swaps_one(history: [Change], original: Change, correction: Amendment) {
  require history.all_distinct(change => change.first_id), original_id(correction) == original.id
  require every change in history { change == original or change.id != original.id }
  claim is_permutation(
    renamed(history, original, correction.id),
    without_original(history, correction)
      + if history.has(original) { [Change { ..original, id: correction.id }] } else { [] },
  )

  if history.last() is some(last) {
    earlier = history[..history.size - 1]
    renaming_swaps_one(earlier, original, correction)
    if last == original {
      prove renamed(history, original, correction.id)
        == renamed(earlier, original, correction.id) + [Change { ..original, id: correction.id }]
    } else {
      prove history.has(original) == earlier.has(original)
      prove without_original(history, correction) == without_original(earlier, correction) + [last]
      prove renamed(history, original, correction.id)
        == renamed(earlier, original, correction.id) + [last]
    }
  }
}

proof fn lines_up_the_same(policy: Policy, original: Change, correction: Amendment) {
  require repeats(correction, original, policy)

  spec changes = lined_up(policy.opening, policy.history, correction)
  spec kept = renamed(policy.history, original, correction.id)
  claim in_order(changes) and are_apart(kept, correction.already_dropped)
  claim apart_from(changes, correction.already_dropped) == kept
  claim is_permutation(changes, kept + tried(policy.opening, policy.history, correction))

  new = Change { ..original, id: correction.id }
  staying = without_original(policy.history, correction)
  trying = tried(policy.opening, policy.history, correction)
  slipping_all_in(staying, trying)
  slipping_all_in(all_slipped(staying, trying), [new])
  renaming_swaps_one(policy.history, original, correction)
  prove is_permutation(changes, kept + trying)
  prove kept.all_distinct(change => change.first_id) and in_order(kept)
  prove every change in kept { not correction.already_dropped.has(change) }
  prove apart_from(kept + trying, correction.already_dropped) == kept
  one_order(apart_from(changes, correction.already_dropped), kept)
}

proof fn replay_keeps_the_rest(policy: Policy, original: Change, correction: Amendment) {
  require repeats(correction, original, policy)

  spec changes = lined_up(policy.opening, policy.history, correction)
  spec kept = renamed(policy.history, original, correction.id)
  claim fitting(policy.opening, changes, true) == kept
  claim every change in kept { not correction.already_dropped.has(change) }
  claim every change in fitting(policy.opening, changes, false) {
    correction.already_dropped.has(change)
  }

  claim every at in 0..changes.size {
    gets_past(policy.opening, changes, at, [], correction.already_dropped)
  }

  lines_up_the_same(policy, original, correction)
  ids_cover_nothing(policy.opening, policy.history, original, correction.id)
  prove every change in tried(policy.opening, policy.history, correction) {
    not fits_among(policy.opening, kept, change)
  } by {
    ids_fit_nothing(policy.opening, policy.history, original, correction.id, change)
  }

  passes_over(policy.opening, changes, correction.already_dropped)
}

// ## Steps of `nothing_dropped_blocks_it`

spec fn is_absent_before(opening: Coverage, changes: [Change], new: Change) -> Bool {
  entry_after(opening, beneath(changes, new), subject(new.action)) is :absent
}

// Only an addition or a removal decides whether a vehicle or a driver is on the policy.
proof fn one_moves_nothing(opening: Coverage, changes: [Change], other: Change, new: Change) {
  require new.action is not :set_limit(_), not adds_or_removes(other.action, subject(new.action))
  claim is_absent_before(opening, slipped(changes, other), new)
    == is_absent_before(opening, changes, new)

  if changes.size > 0 {
    one_moves_nothing(opening, changes[..changes.size - 1], other, new)
  }
}

proof fn all_move_nothing(opening: Coverage, changes: [Change], others: [Change], new: Change) {
  require new.action is not :set_limit(_)
  require every other in others { not adds_or_removes(other.action, subject(new.action)) }
  claim is_absent_before(opening, all_slipped(changes, others), new)
    == is_absent_before(opening, changes, new)

  if others.last() is some(last) {
    earlier = others[..others.size - 1]
    all_move_nothing(opening, changes, earlier, new)
    one_moves_nothing(opening, all_slipped(changes, earlier), last, new)
  }
}

proof fn fits_among_tried(
  opening: Coverage,
  history: [Change],
  correction: Amendment,
  new: Change,
) {
  require new_change(correction) == new,
    fits_among(opening, without_original(history, correction), new)
  claim fits_among(
    opening,
    all_slipped(without_original(history, correction), tried(opening, history, correction)),
    new,
  )

  trying = tried(opening, history, correction)
  if new.action is not :set_limit(_)
      and every other in trying { not adds_or_removes(other.action, subject(new.action)) } {
    all_move_nothing(opening, without_original(history, correction), trying, new)
  }
}

proof fn fits_where_slipped(opening: Coverage, changes: [Change], new: Change) {
  require in_order(changes), fits_among(opening, changes, new)
  require every other in changes { other.id != new.id }
  claim every at in 0..slipped(changes, new).size {
    meaning.conflict_at(opening, slipped(changes, new), at)?.change_id != new.id
  }

  if changes.last() is some(last) and is_later(last, new) {
    fits_where_slipped(opening, changes[..changes.size - 1], new)
  }
}
