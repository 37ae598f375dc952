// The routes that enter a policy's changes, correct or withdraw them, and list them.
import error
import json { Json }
import time { Date }
import server/db { Page, Tx }
import server/http { Accepted, Created, Reply }
import server/owned
import server/row_ids { Id }
import server/verbs { Verbs }
import ./access { Bearer, Changes, Employee, Policies }
import ./coverage { Action }
import ./history { Change }
import ./names
import ./outcomes { Outcome }
import ./records { ChangeRow, Locked }
import ./term { Term }

pub fn add_routes(edit router: http.Router<Bearer>) {
  router.change("POST /policies/:id/changes", enter)
  router.query("GET /policies/:id/changes", list)
  router.change("POST /changes/:id/correction", correct)
  router.change("POST /changes/:id/withdrawal", withdraw)
}

data NewChange is Json { effective_on: Date, action: Action }

fn NewChange.check_name(self) {
  if @action is :add_driver(add) { names.check_new("action.driver.name", add.driver.name) }
}

fn NewChange.check_day(self, term: Term) {
  if not term.has(@effective_on) {
    fail error.with_field(error.bad_request("must be within the policy's term"), "effective_on")
  }
}

fn enter(employee: Employee, edit tx: Tx, id: Id<Policies>, new: NewChange) -> Entered {
  new.check_name()
  locked = records.lock(edit tx, employee, id)
  new.check_day(locked.record.policy.term)
  held = records.add_change(edit tx, locked, new.effective_on, new.action)
  Entered { outcome: outcomes.advance(edit tx, locked, held) }
}

fn correct(employee: Employee, edit tx: Tx, id: Id<Changes>, new: NewChange) -> Entered {
  new.check_name()
  locked = records.lock_by_change(edit tx, employee, id)
  new.check_day(locked.record.policy.term)
  original = in_force(locked, id)
  if not new.action.has_type_of(original.action) {
    fail error.with_field(error.bad_request("must be the same as the original's"), "action.type")
  }

  held = records.add_replacement(edit tx, locked, original, new.effective_on, new.action)
  Entered { outcome: outcomes.advance(edit tx, locked, held) }
}

data Withdrawal is Json {}

fn withdraw(employee: Employee, edit tx: Tx, id: Id<Changes>, _: Withdrawal) -> Entered {
  locked = records.lock_by_change(edit tx, employee, id)
  original = in_force(locked, id)
  held = records.add_replacement(edit tx, locked, original, original.effective_on, none)
  Entered { outcome: outcomes.advance(edit tx, locked, held) }
}

// The history has just the changes that are applied and aren't withdrawals.
fn in_force(locked: Locked, id: Id<Changes>) -> Change {
  locked.record.policy.history.first_where(change => change.id == id.value)
    else fail error.conflict("That change isn't in force.", code: "not_in_force")
}

// It's 201 if the change is in force, and 202 if it's held.
data Entered { outcome: Outcome }

Entered is Reply {
  fn respond(take self) -> http.Response {
    if @outcome.conflict is none {
      Created(@outcome).respond()
    } else {
      Accepted(@outcome).respond()
    }
  }
}

fn list(
  employee: Employee,
  edit tx: Tx,
  id: Id<Policies>,
  paging: owned.Wanted<100>,
) -> Page<ChangeRow> {
  records.check_exists(edit tx, employee, id)
  tx.page<ChangeRow>(access.changes(employee).where("policy_id = {id}"), "id", paging.page())
}
