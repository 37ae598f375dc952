// Loading and saving a policy, along with its changes, its conflicts and its ledger.
import error
import json { Json }
import sql { Row }
import time { Date }
import server/db { Tx }
import server/row
import server/row_ids { Id }
import ./access { Changes, Conflicts, Employee, Policies, Underwriter }
import ./coverage { Action, Coverage, Misfit }
import ./history { Amendment, AmendmentKind, Change, Conflict }
import ./policy { Policy, Revised }
import ./rating { Rates, Usd }
import ./term { Term }

// `billed` is the total of its charges and refunds.
pub data Record { id: Id<Policies>, holder: Text, policy: Policy, billed: Usd }

data PolicyRow is Row {
  id: Id<Policies>,
  holder: Text,
  term: Term,
  opening: json.AsText<Coverage>,
  rates: json.AsText<Rates>,
  premium: Usd,
}

fn PolicyRow.policy(self, take history: List<Change>) -> Policy {
  Policy { term: @term, opening: @opening.value, rates: @rates.value, history }
}

// A held change waits for an underwriter. A dropped one was in force until a backdated change left
// it making no sense, and a rejected one never was. A corrected or withdrawn one has been replaced
// for good.
pub type Status = held | applied | dropped | rejected | corrected | withdrawn
pub Status is Row

// A withdrawal has no `action`. Only a correction or a withdrawal has `replaces` and `first_id`.
pub data ChangeRow is Row {
  id: Id<Changes>,
  effective_on: Date,
  action: json.AsText<Action>?,
  replaces: Id<Changes>?,
  first_id: Int?,
  status: Status,
  entered_by: Int,
  entered_at: Moment,
}

pub ChangeRow is Json { skip first_id }
pub ChangeRow is row_ids.Searchable { skip action }  // It's part of the row.

// Returns none for a withdrawal, which is never part of a history.
fn ChangeRow.change(self) -> Change? {
  action = try @action
  first_id = @first_id else @id.value
  Change { id: @id.value, first_id, effective_on: @effective_on, action: action.value }
}

pub fn ChangeRow.amendment(self, take already_dropped: List<Change>) -> Amendment {
  kind: AmendmentKind = match (@replaces, @change()) {
    (none, some(change)) => :new(change)
    (some(original), some(change)) => :correction(original.value, change)
    (some(original), none) => :withdrawal(original.value)
    (none, none) => panic("the constraint replaces_or_is_new refuses such a row")
  }

  Amendment { id: @id.value, kind, already_dropped }
}

// An underwriter may drop the change that the replay stopped at, reject the held change, or retry
// the replay once the policy has been put right in another way.
pub type Decision = drop | reject | retry
pub Decision is Json
pub Decision is Row

pub data ConflictRow is Row {
  id: Id<Conflicts>,
  policy_id: Id<Policies>,
  change_id: Id<Changes>,
  blocked_id: Id<Changes>,
  reason: Misfit,
  decision: Decision?,
  settled_by: Int?,
  settled_at: Moment?,
}

// Saves a new policy, and charges its premium.
pub fn issue(
  edit tx: Tx,
  employee: Employee,
  holder: Str,
  term: Term,
  opening: Coverage,
) -> Record {
  access.hold_token(edit tx, employee)
  policy = Policy { term, opening, rates: rating.current_rates, history: [] }
  premium = policy.priced().premium
  saved = row.required(tx.execute_one<PolicyRow>("""
    insert into {access.policies(employee)}
      (holder, starts_on, ends_on, opening, rates, premium, issued_by)
    values ({holder}, {term.starts_on}, {term.ends_on}, {json.AsText(opening)},
      {json.AsText(policy.rates)}, {premium}, {employee.id})
    returning *
    """))
  check_saved(saved.policy([]) == policy and saved.premium == premium)
  tx.execute(
    "insert into {access.ledger(employee)} (policy_id, amount) values ({saved.id}, {premium})"
  )
  Record { id: saved.id, holder, policy, billed: premium }
}

// No proof can see what a statement does. So a premium is only committed once what it was worked
// out from has been read back.
fn check_saved(is_as_priced: Bool) {
  if not is_as_priced {
    fail error.other("the saved policy isn't the one that was priced")
  }
}

pub fn check_exists(edit tx: Tx, employee: Employee, id: Id<Policies>) {
  _ = error.found(tx.one<Int>("select id from {access.policies(employee)} where id = {id}"))
}

// For a `query`, whose statements all see the same moment.
pub fn load(edit tx: Tx, employee: Employee, id: Id<Policies>) -> Record {
  found = error.found(tx.find<PolicyRow>(access.policies(employee), id))
  with_history(edit tx, employee, found)
}

// A policy that nobody else can change until this transaction ends. Each write asks for one.
pub check Locked { pub readonly record: Record, pub readonly by: Employee }

pub fn lock(edit tx: Tx, employee: Employee, id: Id<Policies>) -> Locked {
  access.hold_token(edit tx, employee)
  found = error.found(tx.find_for_update<PolicyRow>(access.policies(employee), id))
  Locked { record: with_history(edit tx, employee, found), by: employee }
}

// Locks the policy that a change is to.
pub fn lock_by_change(edit tx: Tx, employee: Employee, id: Id<Changes>) -> Locked {
  policy_id =
    tx.one<Id<Policies>>("select policy_id from {access.changes(employee)} where id = {id}")
  lock(edit tx, employee, error.found(policy_id))
}

const replay_order: Sql = "effective_on, coalesce(first_id, id)"

fn with_history(edit tx: Tx, employee: Employee, found: PolicyRow) -> Record {
  applied = tx.all<ChangeRow>("""
    select * from {access.changes(employee)}
    where policy_id = {found.id} and status = 'applied' order by {replay_order}
    """)
  policy = found.policy(applied.filter_map(each => each.change()))
  Record { id: found.id, holder: found.holder, policy, billed: found.premium }
}

// Every change replays the whole history, and may add to each period of the reply.
const max_changes = 500

// Removals needn't count, since each that's in force takes off something that was issued or added.
// These two say so of a new action and of a saved one, and records.tests checks that they agree.
fn action_counts(action: Action) -> Bool { action is not :remove_vehicle(_) | :remove_driver(_) }

const saved_action_counts: Sql = "action ->> 'type' not in ('remove_vehicle', 'remove_driver')"

// Fails unless the policy would be within its limit with `more` changes. A held correction doesn't
// count, since its original does, and a withdrawal has no action to count.
fn check_has_room(edit tx: Tx, locked: Locked, more: Int) {
  live = row.required(tx.one<Int>("""
    select count(*) from {access.changes(locked.by)}
    where policy_id = {locked.record.id}
      and (status = 'applied' or (status = 'held' and replaces is null))
      and {saved_action_counts}
    """))
  if live + more > max_changes {
    fail error.conflict("A policy may have up to {max_changes} changes.", code: "too_many_changes")
  }
}

// Saves a change as held. It gets its id under the lock, so a policy's ids are in order of arrival.
pub fn add_change(edit tx: Tx, locked: Locked, effective_on: Date, action: Action) -> ChangeRow {
  if action_counts(action) { check_has_room(edit tx, locked, more: 1) }
  row.required(tx.execute_one<ChangeRow>("""
    insert into {access.changes(locked.by)} (policy_id, effective_on, action, status, entered_by)
    values ({locked.record.id}, {effective_on}, {json.AsText(action)}, 'held', {locked.by.id})
    returning *
    """))
}

// Saves a correction as held, or with no `action`, a withdrawal.
pub fn add_replacement(
  edit tx: Tx,
  locked: Locked,
  original: Change,
  effective_on: Date,
  action: Action?,
) -> ChangeRow {
  row.required(tx.execute_one<ChangeRow>("""
    insert into {access.changes(locked.by)}
      (policy_id, effective_on, action, replaces, first_id, status, entered_by)
    values ({locked.record.id}, {effective_on}, {action.map(each => json.AsText(each))},
      {original.id}, {original.first_id}, 'held', {locked.by.id})
    returning *
    """))
}

// Puts a held change in force, and charges or refunds the difference. Returns the policy as it is
// now.
pub fn apply(edit tx: Tx, take locked: Locked, held: Amendment, revised: Revised) -> Record {
  proved require revised.follows(locked.record.policy, locked.record.billed, held)

  move_statuses(edit tx, locked, held, revised)

  // Only what comes back can take the policy past its limit. A failure undoes the whole request.
  if not revised.restored.is_empty() { check_has_room(edit tx, locked, more: 0) }

  bill(edit tx, locked, held.id, revised)

  // Ids are enough, since the database lets nobody edit a change or a policy's terms.
  check_saved(ids_in_force(edit tx, locked) == revised.policy.history.map(change => change.id))
  Record { ..locked.record, policy: revised.policy, billed: revised.priced.premium }
}

// The original goes first, since the database allows only one version of a change in force.
fn move_statuses(edit tx: Tx, locked: Locked, held: Amendment, revised: Revised) {
  changes = access.changes(locked.by)
  match held.kind {
    :new(_) => {}
    :correction(original, _) =>
      tx.must_change("update {changes} set status = 'corrected' where id = {original}")
    :withdrawal(original) =>
      tx.must_change("update {changes} set status = 'withdrawn' where id = {original}")
  }

  tx.must_change("update {changes} set status = 'applied' where id = {held.id}")
  dropped = revised.dropped.map(change => change.id)
  tx.execute(
    "update {changes} set status = 'dropped', dropped_for = {held.id} where id = any({dropped})"
  )
  if not revised.restored.is_empty() {
    restored = revised.restored.map(change => change.id)
    tx.execute(
      "update {changes} set status = 'applied', dropped_for = null where id = any({restored})"
    )
  }
}

// Saves the new premium, along with the ledger entry that takes the total there.
fn bill(edit tx: Tx, locked: Locked, change_id: Int, revised: Revised) {
  (id, premium) = (locked.record.id, revised.priced.premium)
  tx.must_change("update {access.policies(locked.by)} set premium = {premium} where id = {id}")
  tx.execute("""
    insert into {access.ledger(locked.by)} (policy_id, change_id, amount)
    values ({id}, {change_id}, {revised.adjustment})
    """)
}

// Reads back the policy's history, in the order of the replay.
fn ids_in_force(edit tx: Tx, locked: Locked) -> List<Int> {
  tx.all<Int>("""
    select id from {access.changes(locked.by)}
    where policy_id = {locked.record.id} and status = 'applied' and action is not null
    order by {replay_order}
    """)
}

pub fn raise(
  edit tx: Tx,
  locked: Locked,
  change_id: Id<Changes>,
  conflict: Conflict,
) -> ConflictRow {
  row.required(tx.execute_one<ConflictRow>("""
    insert into {access.conflicts(locked.by)} (policy_id, change_id, blocked_id, reason)
    values ({locked.record.id}, {change_id}, {conflict.change_id}, {conflict.misfit})
    returning *
    """))
}

// Records an underwriter's decision, unless someone has already made one.
pub fn settle(
  edit tx: Tx,
  locked: Locked,
  underwriter: Underwriter,
  id: Id<Conflicts>,
  decision: Decision,
) {
  _ = tx.execute_one<Int>("""
    update {access.conflicts(underwriter.employee)}
    set decision = {decision}, settled_by = {underwriter.employee.id}, settled_at = now()
    where id = {id} and policy_id = {locked.record.id} and decision is null
    returning id
    """)
    else fail error.conflict("That conflict has been settled.", code: "already_settled")
}

// Returns the conflicts at which underwriters have agreed to drop a change for this held one.
pub fn waived_for(edit tx: Tx, locked: Locked, change_id: Id<Changes>) -> List<Conflict> {
  tx.all<ConflictRow>(
    "select * from {access.conflicts(locked.by)} where change_id = {change_id} and decision = 'drop'"
  ).map(conflict => Conflict { change_id: conflict.blocked_id.value, misfit: conflict.reason })
}

// Returns the changes that were last dropped for any version of what this held one replaces.
pub fn dropped_for_original(edit tx: Tx, locked: Locked, held: ChangeRow) -> List<Change> {
  first_id = held.first_id else return []
  changes = access.changes(locked.by)
  tx.all<ChangeRow>("""
    select * from {changes} where policy_id = {locked.record.id} and dropped_for in (
      select id from {changes} where id = {first_id} or first_id = {first_id})
    order by {replay_order}
    """)
    .filter_map(each => each.change())
}

pub fn reject(edit tx: Tx, locked: Locked, change_id: Id<Changes>) {
  tx.must_change(
    "update {access.changes(locked.by)} set status = 'rejected' where id = {change_id}"
  )
}

pub fn change(edit tx: Tx, employee: Employee, id: Id<Changes>) -> ChangeRow {
  row.required(tx.find<ChangeRow>(access.changes(employee), id))
}
