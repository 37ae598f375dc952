// The proofs that what was dropped for a change can't spoil its correction. Nothing here runs.
import ./coverage { Coverage }
import ./history { Amendment, Change, Conflict }
import ./meaning {
  Subject, adds_or_removes, all_slipped, beneath, entry_after, fits_among, in_order, is_later,
  slipped, subject, tried, without_original,
}
import ./policy { Policy }
import ./rating { Usd }
import ./undoing

// If a correction would fit with nothing brought back, the replay never stops at it.
pub proof fn nothing_dropped_blocks_it(
  policy: Policy,
  billed: Usd,
  correction: Amendment,
  new: Change,
  waived: [Conflict],
) {
  require correction.change == new, meaning.has_original(policy.history, correction)
  require in_order(policy.history)
  require every other in policy.history + correction.restorable { other.id != new.id }
  require fits_among(policy.opening, without_original(policy.history, correction), new)
  claim if policy.revise(billed, correction, waived) returns revision
      and revision is :blocked(conflict) {
    conflict.change_id != new.id
  }

  staying = without_original(policy.history, correction)
  trying = tried(policy.opening, policy.history, correction)
  fits_among_tried(policy.opening, policy.history, correction, new)
  undoing.slipping_all_in(staying, trying)
  prove every other in all_slipped(staying, trying) { other.id != new.id }
  fits_where_slipped(policy.opening, all_slipped(staying, trying), new)
}

// ## Steps of the proof

spec fn is_absent_before(opening: Coverage, changes: [Change], new: Change) -> Bool {
  entry_after(opening, beneath(changes, new), subject(new.action)) is :absent
}

// Only an addition or a removal decides whether a vehicle or a driver is on the policy.
proof fn one_moves_nothing(opening: Coverage, changes: [Change], other: Change, new: Change) {
  require new.action is not :set_limit(_), not adds_or_removes(other.action, subject(new.action))
  claim is_absent_before(opening, slipped(changes, other), new)
    == is_absent_before(opening, changes, new)

  if changes.size > 0 {
    one_moves_nothing(opening, changes[..changes.size - 1], other, new)
  }
}

proof fn all_move_nothing(opening: Coverage, changes: [Change], others: [Change], new: Change) {
  require new.action is not :set_limit(_)
  require every other in others { not adds_or_removes(other.action, subject(new.action)) }
  claim is_absent_before(opening, all_slipped(changes, others), new)
    == is_absent_before(opening, changes, new)

  if others.last() is some(last) {
    earlier = others[..others.size - 1]
    all_move_nothing(opening, changes, earlier, new)
    one_moves_nothing(opening, all_slipped(changes, earlier), last, new)
  }
}

proof fn fits_among_tried(
  opening: Coverage,
  history: [Change],
  correction: Amendment,
  new: Change,
) {
  require correction.change == new, fits_among(opening, without_original(history, correction), new)
  claim fits_among(
    opening,
    all_slipped(without_original(history, correction), tried(opening, history, correction)),
    new,
  )

  trying = tried(opening, history, correction)
  if new.action is not :set_limit(_)
      and every other in trying { not adds_or_removes(other.action, subject(new.action)) } {
    all_move_nothing(opening, without_original(history, correction), trying, new)
  }
}

proof fn fits_where_slipped(opening: Coverage, changes: [Change], new: Change) {
  require in_order(changes), fits_among(opening, changes, new)
  require every other in changes { other.id != new.id }
  claim every at in 0..slipped(changes, new).size {
    meaning.conflict_at(opening, slipped(changes, new), at)?.change_id != new.id
  }

  if changes.last() is some(last) and is_later(last, new) {
    fits_where_slipped(opening, changes[..changes.size - 1], new)
  } else {
    prove beneath(changes, new) == changes
  }
}
