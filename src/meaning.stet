// What changes mean, for claims to use. It follows one vehicle, driver or limit at a time, where
// the code edits a whole coverage. Nothing here runs, and it calls none of the code that it judges.
// The lemmas about it are in slipping.stet and replaying.stet.
import time { Date }
import ./coverage { Action, Coverage, Dollars, Driver, Misfit, Points, Subject, Vehicle, Vin }
import ./history { Amendment, Change, Conflict }

// ## Actions

// What a coverage says of one subject.
pub type Entry = absent | vehicle(Vehicle) | driver(Driver) | amount(Dollars)

pub spec fn subject(action: Action) -> Subject {
  match action {
    :add_vehicle(add) => :vehicle(add.vin)
    :set_value(set) => :vehicle(set.vin)
    :set_deductible(set) => :vehicle(set.vin)
    :remove_vehicle(remove) => :vehicle(remove.vin)
    :add_driver(add) => :driver(add.license)
    :set_points(set) => :driver(set.license)
    :remove_driver(remove) => :driver(remove.license)
    :set_limit(set) => :limit(set.limit)
    :adjust_points(adjust) => :driver(adjust.license)
  }
}

pub spec fn entry(coverage: Coverage, of: Subject) -> Entry {
  match of {
    :vehicle(vin) => if coverage.vehicles.get(vin) is some(found) {
      :vehicle(found)
    } else {
      :absent
    }
    :driver(license) => if coverage.drivers.get(license) is some(found) {
      :driver(found)
    } else {
      :absent
    }
    :limit(:bodily_injury) => :amount(coverage.limits.bodily_injury)
    :limit(:property_damage) => :amount(coverage.limits.property_damage)
    :limit(:medical) => :amount(coverage.limits.medical)
  }
}

// `before` is the entry for the action's own subject.
pub spec fn misfit(before: Entry, action: Action) -> Misfit? {
  match (action, before is :absent) {
    (:add_vehicle(_), false) => :vehicle_already_on_policy
    (:set_value(_) | :set_deductible(_) | :remove_vehicle(_), true) => :vehicle_not_on_policy
    (:add_driver(_), false) => :driver_already_on_policy
    (:set_points(_) | :adjust_points(_) | :remove_driver(_), true) => :driver_not_on_policy
    else => none
  }
}

pub spec fn nearest_points(sum: Int) -> Points {
  if sum < 0 { 0 } else if sum > 100 { 100 } else { sum }
}

// What an action makes of the entry for `of`. It's left alone unless the action is about it and
// fits.
pub spec fn step(before: Entry, of: Subject, action: Action) -> Entry {
  if subject(action) != of { return before }
  match (action, before) {
    (:add_vehicle(add), :absent) => :vehicle(add.vehicle)
    (:set_value(set), :vehicle(was)) => :vehicle(Vehicle { ..was, value: set.value })
    (:set_deductible(set), :vehicle(was)) => :vehicle(Vehicle { ..was, deductible: set.deductible })
    (:add_driver(add), :absent) => :driver(add.driver)
    (:set_points(set), :driver(was)) => :driver(Driver { ..was, points: set.points })
    (:adjust_points(adjust), :driver(was)) =>
      :driver(Driver { ..was, points: nearest_points(was.points + adjust.by) })
    (:remove_vehicle(_) | :remove_driver(_), _) => :absent
    (:set_limit(set), _) => :amount(set.amount)
    else => before
  }
}

// ## The order of changes

pub spec fn is_later(one: Change, other: Change) -> Bool {
  one.effective_on > other.effective_on
    or (one.effective_on == other.effective_on and one.first_id > other.first_id)
}

pub spec fn in_order(changes: [Change]) -> Bool {
  every i in 0..changes.size {
    every j in i + 1..changes.size { not is_later(changes[i], changes[j]) }
  }
}

pub spec fn slipped(history: [Change], new: Change) -> [Change] {
  last = history.last() else return [new]
  if is_later(last, new) {
    slipped(history[..history.size - 1], new) + [last]
  } else {
    history + [new]
  }
}

pub spec fn all_slipped(history: [Change], others: [Change]) -> [Change] {
  last = others.last() else return history
  slipped(all_slipped(history, others[..others.size - 1]), last)
}

// ## Replaying changes

pub spec fn entry_after(opening: Coverage, changes: [Change], of: Subject) -> Entry {
  last = changes.last() else return entry(opening, of)
  step(entry_after(opening, changes[..changes.size - 1], of), of, last.action)
}

// The same on one day, which only the changes up to that day affect.
pub spec fn entry_on(opening: Coverage, changes: [Change], day: Date, of: Subject) -> Entry {
  last = changes.last() else return entry(opening, of)
  before = entry_on(opening, changes[..changes.size - 1], day, of)
  if last.effective_on <= day { step(before, of, last.action) } else { before }
}

pub spec fn misfit_after(opening: Coverage, earlier: [Change], action: Action) -> Misfit? {
  misfit(entry_after(opening, earlier, subject(action)), action)
}

pub spec fn conflict_at(opening: Coverage, changes: [Change], at: Int) -> Conflict? {
  change = try changes.get(at)
  Conflict { change_id: change.id, misfit: try misfit_after(opening, changes[..at], change.action) }
}

pub spec fn gets_past(
  opening: Coverage,
  changes: [Change],
  at: Int,
  waived: [Conflict],
  already_dropped: [Change],
) -> Bool {
  conflict = conflict_at(opening, changes, at) else return true
  waived.has(conflict) or already_dropped.has(changes[at])
}

// The changes that fit where they stand, or with `fits` false, those that don't.
pub spec fn fitting(opening: Coverage, changes: [Change], fits: Bool) -> [Change] {
  last = changes.last() else return []
  earlier = changes[..changes.size - 1]
  fitting(opening, earlier, fits)
    + if (misfit_after(opening, earlier, last.action) is none) == fits { [last] } else { [] }
}

// Those that don't fit, and hadn't been dropped already.
pub spec fn newly_dropped(
  opening: Coverage,
  changes: [Change],
  already_dropped: [Change],
) -> [Change] {
  fitting(opening, changes, false).filter(change => not already_dropped.has(change))
}

pub spec fn all_fit(opening: Coverage, changes: [Change]) -> Bool {
  last = changes.last() else return true
  earlier = changes[..changes.size - 1]
  all_fit(opening, earlier) and misfit_after(opening, earlier, last.action) is none
}

// Whether a history is in order, and each of its changes fits where it stands.
pub spec fn makes_sense(opening: Coverage, history: [Change]) -> Bool {
  in_order(history) and all_fit(opening, history)
}

// ## Amendments

pub spec fn new_change(amendment: Amendment) -> Change? {
  match amendment.kind {
    :new(change) => change
    :correction(_, corrected) => corrected
    :withdrawal(_) => none
  }
}

pub spec fn original_id(amendment: Amendment) -> Int? {
  match amendment.kind {
    :new(_) => none
    :correction(id, _) => id
    :withdrawal(id) => id
  }
}

// Whether an amendment is a new change, or what it replaces is still in force.
pub spec fn has_original(history: [Change], amendment: Amendment) -> Bool {
  id = original_id(amendment) else return true
  any change in history { change.id == id }
}

pub spec fn without_original(history: [Change], amendment: Amendment) -> [Change] {
  history.filter(change => original_id(amendment) != change.id)
}

// The changes that `new` would come after, if it were slipped in among them.
pub spec fn beneath(changes: [Change], new: Change) -> [Change] {
  changes.filter(change => not is_later(change, new))
}

pub spec fn fits_among(opening: Coverage, changes: [Change], new: Change) -> Bool {
  misfit_after(opening, beneath(changes, new), new.action) is none
}

pub spec fn adds_or_removes(action: Action, of: Subject) -> Bool {
  subject(action) == of
    and action is :add_vehicle(_) | :remove_vehicle(_) | :add_driver(_) | :remove_driver(_)
}

// The dropped changes that an amendment's replay tries. It leaves out those that would already fit.
// If a correction wouldn't fit among the rest, it leaves out any that adds or removes its subject.
pub spec fn tried(opening: Coverage, history: [Change], amendment: Amendment) -> [Change] {
  claim every change in result { amendment.already_dropped.has(change) }

  rest = amendment.already_dropped.filter(dropped => not fits_among(opening, history, dropped))
  new = new_change(amendment) else return rest
  if fits_among(opening, all_slipped(without_original(history, amendment), rest), new) {
    rest
  } else {
    rest.filter(dropped => not adds_or_removes(dropped.action, subject(new.action)))
  }
}

// The changes that an amendment's replay goes through, in no order.
pub spec fn offered(opening: Coverage, history: [Change], amendment: Amendment) -> [Change] {
  others = without_original(history, amendment) + tried(opening, history, amendment)
  if new_change(amendment) is some(new) { others + [new] } else { others }
}

// The same, in order.
pub spec fn lined_up(opening: Coverage, history: [Change], amendment: Amendment) -> [Change] {
  others = all_slipped(without_original(history, amendment), tried(opening, history, amendment))
  if new_change(amendment) is some(new) { slipped(others, new) } else { others }
}

// ## Removed vehicles
// These say the rule in the spec's words, without asking what fits.

pub spec fn adds(change: Change, vin: Vin) -> Bool {
  change.action is :add_vehicle(add) and add.vin == vin
}

pub spec fn alters(change: Change, vin: Vin) -> Bool {
  subject(change.action) == :vehicle(vin) and not adds(change, vin)
}

// Whether `later` alters a vehicle that `removal` took off, and that wasn't added back in between.
pub spec fn alters_removed_vehicle(changes: [Change], removal: Change, later: Change) -> Bool {
  removal.action is :remove_vehicle(sold)
    and is_later(later, removal)
    and alters(later, sold.vin)
    and every other in changes {
      not adds(other, sold.vin) or is_later(removal, other) or is_later(other, later)
    }
}
