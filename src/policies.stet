// The routes that issue policies and show them.
import error
import json { Json }
import sql { Row }
import time { Date }
import server/db { Tx }
import server/http { Created }
import server/row
import server/row_ids { Id }
import server/verbs { Verbs }
import ./access { Employee, Policies }
import ./term

pub fn add_routes(edit router: http.Router<Text>) { router.change("POST /policies", issue) }

type Holder = Text where 1 <= it.char_count() <= 100

data NewPolicy is Json { holder: Holder, starts_on: Date }
data Summary is Json, Row { id: Id<Policies>, holder: Text, starts_on: Date, ends_on: Date }

fn issue(employee: Employee, edit tx: Tx, new: NewPolicy) -> Created<Summary> {
  year = error.check_field("starts_on", term.year_from(new.starts_on), "is out of range")
  Created(row.required(tx.execute_one<Summary>("""
    insert into {access.policies(employee)} (holder, starts_on, ends_on, issued_by)
    values ({new.holder}, {year.starts_on}, {year.ends_on}, {employee.id})
    returning *
    """)))
}
