// The routes that show conflicts.
import error
import server/db { Page, Tx }
import server/http
import server/owned
import server/row_ids { Id }
import server/verbs { Verbs }
import ./access { Conflicts, Employee }
import ./records { ConflictRow }
import ./views { ConflictView }

pub fn add_routes(edit router: http.Router<Text>) {
  router.query("GET /conflicts", list)
  router.query("GET /conflicts/:id", show)
}

type State = open | settled
data Filter is http.Query { state: State = :open, policy_id: Int? = none }

fn list(
  employee: Employee,
  edit tx: Tx,
  filter: Filter,
  paging: owned.Wanted<100>,
) -> Page<ConflictView> {
  var rows = access.conflicts(employee).where(match filter.state {
    :open => "decision is null"
    :settled => "decision is not null"
  })

  if filter.policy_id is some(policy_id) { rows = rows.where("policy_id = {policy_id}") }
  page = tx.page<ConflictRow>(rows, "id", paging.page())
  Page {
    items: page.items.map(conflict => views.of_conflict(edit tx, employee, conflict)),
    next: page.next,
  }
}

fn show(employee: Employee, edit tx: Tx, id: Id<Conflicts>) -> ConflictView {
  conflict = error.found(tx.find<ConflictRow>(access.conflicts(employee), id))
  views.of_conflict(edit tx, employee, conflict)
}
