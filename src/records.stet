// Loading and saving a policy, along with its ledger.
import error
import json
import sql { Row }
import server/db { Tx }
import server/row
import server/row_ids { Id }
import ./access { Employee, Policies }
import ./coverage { Coverage }
import ./policy { Policy }
import ./rating { Rates, Usd }
import ./term { Term }

// `billed` is the total of its charges and refunds.
pub data Record { id: Id<Policies>, holder: Text, policy: Policy, billed: Usd }

data PolicyRow is Row {
  id: Id<Policies>,
  holder: Text,
  term: Term,
  opening: json.AsText<Coverage>,
  rates: json.AsText<Rates>,
  premium: Usd,
}

// Saves a new policy, and charges its premium.
pub fn issue(
  edit tx: Tx,
  employee: Employee,
  holder: Str,
  term: Term,
  opening: Coverage,
) -> Record {
  policy = Policy { term, opening, rates: rating.current_rates, history: [] }
  premium = policy.priced().premium
  id = row.required(tx.execute_one<Id<Policies>>("""
    insert into {access.policies(employee)}
      (holder, starts_on, ends_on, opening, rates, premium, issued_by)
    values ({holder}, {term.starts_on}, {term.ends_on}, {json.AsText(opening)},
      {json.AsText(policy.rates)}, {premium}, {employee.id})
    returning id
    """))
  tx.execute("insert into {access.ledger(employee)} (policy_id, amount) values ({id}, {premium})")
  Record { id, holder, policy, billed: premium }
}

pub fn load(edit tx: Tx, employee: Employee, id: Id<Policies>) -> Record {
  found = error.found(tx.find<PolicyRow>(access.policies(employee), id))
  policy = Policy {
    term: found.term,
    opening: found.opening.value,
    rates: found.rates.value,
    history: [],
  }

  Record { id, holder: found.holder, policy, billed: found.premium }
}
