// Lemmas about slipping changes into a history, which several proofs share. Nothing here runs.
import ./coverage { Coverage }
import ./history { Amendment, Change }
import ./meaning { all_slipped, in_order, is_later, lined_up, slipped }

pub proof fn new_change_is_slipped(opening: Coverage, history: [Change], new: Change) {
  claim lined_up(opening, history, Amendment.of(new)) == slipped(history, new)
}

pub proof fn slipping_keeps_order(changes: [Change], new: Change) {
  require in_order(changes)
  claim in_order(slipped(changes, new))
  claim every change in slipped(changes, new) { change == new or changes.has(change) }

  if changes.size > 0 { slipping_keeps_order(changes[..changes.size - 1], new) }
}

pub proof fn slipping_adds_one(history: [Change], new: Change) {
  claim is_permutation(slipped(history, new), history + [new])

  if history.size > 0 { slipping_adds_one(history[..history.size - 1], new) }
}

pub proof fn slipping_all_in(history: [Change], others: [Change]) {
  require in_order(history)
  claim in_order(all_slipped(history, others))
  claim is_permutation(all_slipped(history, others), history + others)

  if others.last() is some(last) {
    earlier = others[..others.size - 1]
    slipping_all_in(history, earlier)
    slipping_keeps_order(all_slipped(history, earlier), last)
    slipping_adds_one(all_slipped(history, earlier), last)
  }
}

pub proof fn days_commute(changes: [Change], one: Change, other: Change) {
  require one.effective_on != other.effective_on
  claim slipped(slipped(changes, one), other) == slipped(slipped(changes, other), one)

  if changes.size > 0 { days_commute(changes[..changes.size - 1], one, other) }
}

// No two changes tie, so they can only be put in order in one way.
pub proof fn one_order(one: [Change], other: [Change]) {
  require is_permutation(one, other), in_order(one), in_order(other)
  require other.all_distinct(change => change.first_id)
  claim one == other

  permutation_sorted(one, other, (a, b) => is_later(b, a))
}
