// A policy's dated changes: the order that they go in, and replaying them to find conflicts.
import time { Date }
import ./coverage { Action, Coverage, Misfit, Subject }
import ./meaning

// Ids rise in the order that a policy's changes are entered. `first_id` is that of a change's first
// version, which is its own unless it's a correction.
pub data Change { id: Int, first_id: Int, effective_on: Date, action: Action }

// What the held change with this id asks for. `already_dropped` has all the changes that were
// dropped for any version of its original. Only those that `to_try` picks can come back.
pub data Amendment { id: Int, kind: AmendmentKind, already_dropped: List<Change> = [] }

pub type AmendmentKind =
  | new(Change)
  | correction(original_id: Int, corrected: Change)
  | withdrawal(original_id: Int)

pub fn Amendment.of(change: Change) -> Amendment { Amendment { id: change.id, kind: :new(change) } }

// The change that it puts on the policy.
fn Amendment.change(self) -> Change? {
  claim result == meaning.new_change(self)

  match @kind {
    :new(change) | :correction(_, change) => change
    :withdrawal(_) => none
  }
}

// The id of the change that it takes off.
pub fn Amendment.original_id(self) -> Int? {
  claim result == meaning.original_id(self)

  match @kind {
    :new(_) => none
    :correction(id, _) | :withdrawal(id) => id
  }
}

// A change that makes no sense where it stands.
pub data Conflict { change_id: Int, misfit: Misfit }

pub type Replay = stopped(Conflict) | finished(Finished)

// `in_force` is the history from now on, and `dropped` has the changes that left it.
pub data Finished { in_force: List<Change>, dropped: List<Change> }

// Changes go by date, and those on one day go in the order that they were first entered.
fn Change.is_after(self, other: Change) -> Bool {
  claim result == meaning.is_later(self, other)

  if @effective_on == other.effective_on {
    @first_id > other.first_id
  } else {
    @effective_on > other.effective_on
  }
}

pub fn is_in_order(changes: [Change]) -> Bool {
  claim result == meaning.in_order(changes)

  for at in 1..changes.size {
    if changes[at - 1].is_after(changes[at]) { return false }
  }

  true
}

// Returns the history with `new` beneath every change that comes after it.
pub fn slip_in(take history: List<Change>, new: Change) -> List<Change> {
  require is_in_order(history)
  claim is_permutation(result, history + [new])
  claim meaning.in_order(result)
  claim result == meaning.slipped(history, new)

  var at = history.size
  while at > 0 and history[at - 1].is_after(new) {
    invariant every later in history[at..] { meaning.is_later(later, new) }

    invariant meaning.slipped(history, new) == meaning.slipped(history[..at], new) + history[at..]

    at -= 1
  }

  var changes = history
  changes.insert(at, new)
  changes
}

fn slip_all_in(take history: List<Change>, others: [Change]) -> List<Change> {
  require is_in_order(history)
  claim result == meaning.all_slipped(history, others)
  claim is_permutation(result, history + others) and meaning.in_order(result)

  var changes = history
  for at, other in others {
    invariant changes == meaning.all_slipped(old history, others[..at])
    invariant is_permutation(changes, old history + others[..at])

    changes = slip_in(changes, other)
  }

  changes
}

// Whether `new` would fit, if it were slipped in among the changes.
fn would_fit(opening: Coverage, changes: [Change], new: Change) -> Bool {
  claim result == meaning.fits_among(opening, changes, new)

  var coverage = copy opening
  for at, change in changes {
    invariant every subject: Subject {
      meaning.entry(coverage, subject)
        == meaning.entry_after(opening, meaning.beneath(changes[..at], new), subject)
    }

    if not change.is_after(new) { _ = coverage.apply(change.action) }
  }

  coverage.apply(new.action) is none
}

fn without_original(history: [Change], amendment: Amendment) -> List<Change> {
  history.filter(change => amendment.original_id() != change.id)
}

// Returns the dropped changes that an amendment's replay tries.
fn to_try(opening: Coverage, history: [Change], amendment: Amendment) -> List<Change> {
  require is_in_order(history)
  claim result == meaning.tried(opening, history, amendment)

  // If one would fit already, it isn't the original that stands in its way.
  not_fitting =
    amendment.already_dropped.filter(dropped => not would_fit(opening, history, dropped))
  if not_fitting.is_empty() { return not_fitting }

  // A correction goes ahead of any that could block it.
  new = amendment.change() else return not_fitting
  all_back = slip_all_in(without_original(history, amendment), not_fitting)
  if would_fit(opening, all_back, new) { return not_fitting }
  not_fitting.filter(dropped => not dropped.action.adds_or_removes(new.action.subject()))
}

// Returns the changes that an amendment's replay goes through, in order.
pub fn line_up(opening: Coverage, history: [Change], amendment: Amendment) -> List<Change> {
  require is_in_order(history)
  claim result == meaning.lined_up(opening, history, amendment)
  claim is_permutation(result, meaning.offered(opening, history, amendment))
  claim meaning.in_order(result)

  changes = slip_all_in(without_original(history, amendment), to_try(opening, history, amendment))
  if amendment.change() is some(new) { slip_in(changes, new) } else { changes }
}

// Applies each change in turn, and stops at the first that doesn't fit. If that very conflict is in
// `waived`, it drops the change and goes on. A change that fits stays even so, since the policy may
// have been corrected since an underwriter gave up on it.
//
// A change that's in `already_dropped` and doesn't fit is just passed over. That list may also have
// those that `line_up` left out, since it's only asked about a change that's in `changes`, and
// nothing is ever taken from it.
pub fn replay(
  opening: Coverage,
  changes: [Change],
  waived: [Conflict],
  already_dropped: [Change] = [],
) -> Replay {
  // It stops at the first change that doesn't fit and isn't waived or dropped already, and
  // nowhere else.
  claim if result is :stopped(conflict) {
    not waived.has(conflict) and any at in 0..changes.size {
      meaning.conflict_at(opening, changes, at) == conflict
        and not already_dropped.has(changes[at])
        and every before in 0..at {
          meaning.gets_past(opening, changes, before, waived, already_dropped)
        }
    }
  }

  claim if result is :finished(_) {
    every at in 0..changes.size {
      meaning.gets_past(opening, changes, at, waived, already_dropped)
    }
  }

  // Each change that fits is carried forward, in order, and the others that were in force are
  // reported as dropped.
  claim if result is :finished(finished) {
    finished.in_force == meaning.fitting(opening, changes, true)
      and finished.dropped == meaning.newly_dropped(opening, changes, already_dropped)
  }

  var coverage = copy opening, in_force = List<Change>(), dropped = List<Change>()
  for at, change in changes {
    invariant every subject: Subject {
      meaning.entry(coverage, subject) == meaning.entry_after(opening, changes[..at], subject)
    }

    invariant every before in 0..at {
      meaning.gets_past(opening, changes, before, waived, already_dropped)
    }

    if coverage.apply(change.action) is some(misfit) {
      if already_dropped.has(change) { continue }
      conflict = Conflict { change_id: change.id, misfit }
      if not waived.has(conflict) { return :stopped(conflict) }
      dropped.push(change)
    } else {
      in_force.push(change)
    }
  }

  :finished(Finished { in_force, dropped })
}
