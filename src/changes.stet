// The routes that enter a policy's changes and list them.
import error
import json { Json }
import time { Date }
import server/db { Page, Tx }
import server/http { Created }
import server/owned
import server/row_ids { Id }
import server/verbs { Verbs }
import ./access { Employee, Policies }
import ./coverage { Action }
import ./rating { Usd }
import ./records { ChangeRow }
import ./views { PolicyView }

pub fn add_routes(edit router: http.Router<Text>) {
  router.change("POST /policies/:id/changes", enter)
  router.query("GET /policies/:id/changes", list)
}

data NewChange is Json { effective_on: Date, action: Action }

// `adjustment` is the premium to collect, or to refund if it's negative.
data Outcome is Json { change: ChangeRow, adjustment: Usd, policy: PolicyView }

fn enter(employee: Employee, edit tx: Tx, id: Id<Policies>, new: NewChange) -> Created<Outcome> {
  locked = records.lock(edit tx, employee, id)
  if not locked.record.policy.term.has(new.effective_on) {
    fail error.with_field(error.bad_request("must be within the policy's term"), "effective_on")
  }

  held = records.add_change(edit tx, locked, new.effective_on, new.action)
  :revised(revised) = locked.record.policy.revise(locked.record.billed, held.change(), [])
    else fail error.conflict("The change conflicts with the policy.")

  record = records.apply(edit tx, locked, held.id, revised)
  Created(Outcome {
    change: ChangeRow { ..held, status: :applied },
    adjustment: revised.adjustment,
    policy: views.of_policy(record, revised.priced),
  })
}

fn list(
  employee: Employee,
  edit tx: Tx,
  id: Id<Policies>,
  paging: owned.Wanted<100>,
) -> Page<ChangeRow> {
  records.check_exists(edit tx, employee, id)
  tx.page<ChangeRow>(access.changes(employee).where("policy_id = {id}"), "id", paging.page())
}
