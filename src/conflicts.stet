// The routes that show conflicts and settle them.
import error
import json { Json }
import server/db { Page, Tx }
import server/http
import server/owned
import server/row_ids { Id }
import server/verbs { Verbs }
import ./access { Bearer, Conflicts, Employee, Underwriter }
import ./outcomes { Outcome }
import ./records { ConflictRow, Decision }
import ./views { ConflictView }

pub fn add_routes(edit router: http.Router<Bearer>) {
  router.query("GET /conflicts", list)
  router.query("GET /conflicts/:id", show)
  router.change("POST /conflicts/:id/settlement", settle)
}

type State = open | settled
data Filter is http.Query { state: State = :open, policy_id: Int? = none }

fn list(
  employee: Employee,
  edit tx: Tx,
  filter: Filter,
  paging: owned.Wanted<100>,
) -> Page<ConflictView> {
  var rows = access.conflicts(employee).where(match filter.state {
    :open => "decision is null"
    :settled => "decision is not null"
  })

  if filter.policy_id is some(policy_id) { rows = rows.where("policy_id = {policy_id}") }
  page = tx.page<ConflictRow>(rows, "id", paging.page())
  Page {
    items: page.items.map(conflict => views.of_conflict(edit tx, employee, conflict)),
    next: page.next,
  }
}

fn show(employee: Employee, edit tx: Tx, id: Id<Conflicts>) -> ConflictView {
  conflict = error.found(tx.find<ConflictRow>(access.conflicts(employee), id))
  views.of_conflict(edit tx, employee, conflict)
}

data Settlement is Json { decision: Decision }

// The policy may have changed since the conflict was raised, so the replay starts over.
fn settle(
  underwriter: Underwriter,
  edit tx: Tx,
  id: Id<Conflicts>,
  settlement: Settlement,
) -> Outcome {
  conflict = error.found(tx.find<ConflictRow>(access.conflicts(underwriter.employee), id))
  locked = records.lock(edit tx, underwriter.employee, conflict.policy_id)
  records.settle(edit tx, locked, underwriter, id, settlement.decision)

  held = records.change(edit tx, underwriter.employee, conflict.change_id)
  match settlement.decision {
    :reject => outcomes.reject(edit tx, locked, held)
    :drop if conflict.blocked_id == held.id => outcomes.reject(edit tx, locked, held)
    :drop | :retry => outcomes.advance(edit tx, locked, held)
  }
}
