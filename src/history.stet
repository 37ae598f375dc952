// A policy's dated changes: the order that they go in, and replaying them to find conflicts.
import time { Date }
import ./coverage { Action, Coverage, Misfit }

// Ids rise in the order that a policy's changes are entered.
pub data Change { id: Int, effective_on: Date, action: Action }

// A change that makes no sense where it stands.
pub data Conflict { change_id: Int, misfit: Misfit }

pub type Replay = stopped(Conflict) | finished(Finished)

// `kept` is the history from now on, and `dropped` has the changes that left it.
pub data Finished { kept: List<Change>, dropped: List<Change> }

// Returns the history with `new` in its place. Changes go by date, and those on one day go in the
// order that they were entered.
pub fn slip_in(history: [Change], new: Change) -> List<Change> {
  var changes = copy history
  changes.push(new)
  changes.sort_by(change => (change.effective_on.day_number(), change.id))
  changes
}

// Applies each change in turn, and stops at the first that doesn't fit. If that very conflict is in
// `waived`, it drops the change and goes on. A change that fits is kept even so, since the policy
// may have been corrected since an underwriter gave up on it.
pub fn replay(opening: Coverage, changes: [Change], waived: [Conflict]) -> Replay {
  var coverage = copy opening, kept = List<Change>(), dropped = List<Change>()
  for change in changes {
    if coverage.apply(change.action) is some(misfit) {
      conflict = Conflict { change_id: change.id, misfit }
      if not waived.has(conflict) { return :stopped(conflict) }
      dropped.push(change)
    } else {
      kept.push(change)
    }
  }

  :finished(Finished { kept, dropped })
}
