// Lemmas about what fits as changes are replayed, which several proofs share. Nothing here runs.
import time { Date }
import ./coverage { Coverage, Subject, Vin }
import ./history { Change, Conflict }
import ./meaning {
  adds, all_fit, alters_removed_vehicle, conflict_at, entry_after, entry_on, fitting, gets_past,
  in_order,
}

pub proof fn day_divides(opening: Coverage, changes: [Change], at: Int, day: Date, of: Subject) {
  require 0 <= at <= changes.size
  require every i in 0..changes.size { (changes[i].effective_on <= day) == (i < at) }
  claim entry_on(opening, changes, day, of) == entry_after(opening, changes[..at], of)
  decreases changes.size

  if changes.size > 0 {
    day_divides(opening, changes[..changes.size - 1], min(at, changes.size - 1), day, of)
  }
}

pub proof fn all_fit_if_no_conflict(opening: Coverage, changes: [Change]) {
  claim all_fit(opening, changes)
    == every at in 0..changes.size { conflict_at(opening, changes, at) is none }
  claim if all_fit(opening, changes) { fitting(opening, changes, true) == changes }

  if changes.size > 0 { all_fit_if_no_conflict(opening, changes[..changes.size - 1]) }
}

pub proof fn fitting_divides(opening: Coverage, changes: [Change]) {
  claim is_permutation(fitting(opening, changes, true) + fitting(opening, changes, false), changes)

  if changes.size > 0 { fitting_divides(opening, changes[..changes.size - 1]) }
}

// A change that doesn't fit does nothing, so leaving it out can't spoil a later one.
pub proof fn fitting_fits(opening: Coverage, changes: [Change]) {
  claim all_fit(opening, fitting(opening, changes, true))
  claim every of: Subject {
    entry_after(opening, fitting(opening, changes, true), of) == entry_after(opening, changes, of)
  }

  if changes.size > 0 { fitting_fits(opening, changes[..changes.size - 1]) }
}

pub proof fn misfits_are_waived(
  opening: Coverage,
  changes: [Change],
  waived: [Conflict],
  already_dropped: [Change],
) {
  require every at in 0..changes.size { gets_past(opening, changes, at, waived, already_dropped) }
  claim every gone in fitting(opening, changes, false) {
    already_dropped.has(gone) or any conflict in waived { conflict.change_id == gone.id }
  }

  if changes.size > 0 {
    misfits_are_waived(opening, changes[..changes.size - 1], waived, already_dropped)
  }
}

// ## Removed vehicles

proof fn stays_off(opening: Coverage, changes: [Change], removed_at: Int, until: Int, vin: Vin) {
  require 0 <= removed_at < until <= changes.size
  require changes[removed_at].action is :remove_vehicle(sold) and sold.vin == vin
  require every at in removed_at..until { not adds(changes[at], vin) }
  claim entry_after(opening, changes[..until], :vehicle(vin)) is :absent
  decreases until

  if until > removed_at + 1 { stays_off(opening, changes, removed_at, until - 1, vin) }
}

// `changes` is `entered`, put in order.
pub proof fn removed_vehicle_is_waived(
  opening: Coverage,
  entered: [Change],
  changes: [Change],
  waived: [Conflict],
  already_dropped: [Change],
  removal: Change,
  later: Change,
) {
  require is_permutation(changes, entered), in_order(changes)
  require every at in 0..changes.size { gets_past(opening, changes, at, waived, already_dropped) }
  require entered.has(removal), entered.has(later), alters_removed_vehicle(entered, removal, later)
  claim already_dropped.has(later)
    or waived.has(Conflict { change_id: later.id, misfit: :vehicle_not_on_policy })

  if changes.find(removal) is some(i)
      and changes.find(later) is some(j)
      and removal.action is :remove_vehicle(sold) {
    prove i < j  // The removal is replayed first, and nothing between them adds the vehicle back.
    stays_off(opening, changes, i, j, sold.vin)
  }
}
