// The routes that issue policies and show them.
import error
import json { Json }
import sql { Row }
import time { Date }
import server/db { Page, Tx }
import server/http { Created }
import server/owned
import server/row_ids { Id }
import server/verbs { Verbs }
import ./access { Bearer, Employee, Policies }
import ./coverage { Coverage }
import ./names { PersonName }
import ./rating { Usd }
import ./records
import ./term
import ./views { PolicyView }

pub fn add_routes(edit router: http.Router<Bearer>) {
  router.change("POST /policies", issue)
  router.read("GET /policies", list)
  router.query("GET /policies/:id", show)
  router.query("GET /policies/:id/ledger", show_ledger)
}

// Each period of a timeline repeats these, so this limits the size of a reply.
type Opening = Coverage
  where it.vehicles.size <= 100 and it.drivers.size <= 100,
    "may have up to 100 vehicles and 100 drivers"

data NewPolicy is Json { holder: PersonName, starts_on: Date, coverage: Opening }

fn issue(employee: Employee, edit tx: Tx, new: NewPolicy) -> Created<PolicyView> {
  names.check_new("holder", new.holder)
  for license, driver in new.coverage.drivers {
    names.check_new("coverage.drivers.{license}.name", driver.name)
  }

  year = error.check_field("starts_on", term.year_from(new.starts_on), "is out of range")
  record = records.issue(edit tx, employee, new.holder, year, new.coverage)
  Created(views.of_policy(record, record.policy.priced()))
}

data Summary is Json, Row { id: Int, holder: Text, starts_on: Date, ends_on: Date, premium: Usd }

fn list(employee: Employee, paging: owned.Wanted<100>) -> Page<Summary> {
  db.page<Summary>(access.policies(employee), "id", paging.page())
}

fn show(employee: Employee, edit tx: Tx, id: Id<Policies>) -> PolicyView {
  record = records.load(edit tx, employee, id)
  views.of_policy(record, record.policy.priced())
}

data Entry is Json, Row { id: Int, change_id: Int?, amount: Usd, posted_at: Moment }
data Statement is Json { entries: List<Entry>, total: Usd }

fn show_ledger(employee: Employee, edit tx: Tx, id: Id<Policies>) -> Statement {
  records.check_exists(edit tx, employee, id)
  entries =
    tx.all<Entry>("select * from {access.ledger(employee)} where policy_id = {id} order by id")

  Statement { total: entries.sum(entry => entry.amount), entries }
}
