// The tables, and the rules that the database keeps whichever route writes to them.
//
// The steps below are a history, and later ones replace a few of the earlier rules. These are the
// named rules and constraints that hold today. README.md puts them in words, and
// scenes/storage.tests has a write that each refuses.
//
// - An account: token_is_a_setting.
// - A policy: ledger_adds_up and policy_stays_as_issued.
// - A ledger entry: ledger_is_never_edited, ledger_is_never_erased, billed_once, first_premium_once
//   and bills_its_own_policy.
// - What a change says: change_stays_as_entered, change_is_never_erased, replaces_or_is_new,
//   replaces_in_its_own_policy and began_in_its_own_policy.
// - A change's status: change_begins_held, change_moves_in_order, billed_if_ever_applied,
//   held_by_one_conflict, rejected_only_by_decision, dropped_as_decided, dropped_for_a_change,
//   dropped_for_its_own_policy, restored_by_a_replacement, replaced_as_billed and
//   one_version_in_force.
// - A conflict: conflict_begins_open, conflict_is_settled_once, settled_by_an_underwriter,
//   conflict_is_never_erased, holds_its_own_policy and blocks_its_own_policy.
import sql
import server/db
import server/db_rules
import server/idempotency_sql

pub type Migrations {}

// At startup the server runs any of these that it hasn't run before. To change a table, add a step
// at the end, and never edit one that has run. If it replaces a rule, say so beside the old one,
// and mend the list above.
pub Migrations is db.Schema {
  steps = [
    // Another app has another id, so neither starts on the other's database.
    db.app_id("08190f550a629c51"),
    idempotency_sql.create_table,
    db.step(
      "create_account",
      """
        create table account (
          id bigserial primary key,
          name text not null,
          role text not null,
          token_hash bytea unique);
        insert into account (name, role) values ('admin', 'admin')
        """,
    ),
    db.step(
      "create_policy",
      """
        create table policy (
          id bigserial primary key,
          holder text not null,
          starts_on date not null,
          ends_on date not null check (ends_on > starts_on),
          opening jsonb not null,
          rates jsonb not null,
          premium numeric(18, 2) not null check (premium >= 0),
          issued_by bigint not null references account)
        """,
    ),
    // A positive amount is a charge, and a negative one is a refund.
    db.step(
      "create_ledger_entry",
      """
        create table ledger_entry (
          id bigserial primary key,
          policy_id bigint not null references policy,
          amount numeric(18, 2) not null,
          posted_at timestamptz not null default now());
        create index ledger_by_policy on ledger_entry (policy_id, id)
        """,
    ),
    db_rules.always(
      "ledger_adds_up",
      "policy",
      "premium = (select coalesce(sum(amount), 0) from ledger_entry where policy_id = policy.id)",
    ),
    db_rules.on_update("ledger_is_never_edited", "ledger_entry", "false"),
    db_rules.on_delete("ledger_is_never_erased", "ledger_entry", "false"),
    // The entry that has no change is a policy's first premium. "add_replaces" later allows two
    // more statuses, and a change with no action.
    db.step(
      "create_policy_change",
      """
        create table policy_change (
          id bigserial primary key,
          policy_id bigint not null references policy,
          effective_on date not null,
          action jsonb not null,
          status text not null check (status in ('held', 'applied', 'dropped', 'rejected')),
          entered_by bigint not null references account,
          entered_at timestamptz not null default now());
        create index change_by_policy on policy_change (policy_id, id);
        alter table ledger_entry add change_id bigint references policy_change,
          add constraint billed_once unique (change_id)
        """,
    ),
    // No longer in force: "billed_if_ever_applied" replaces it.
    db_rules.always(
      "billed_when_applied",
      "policy_change",
      """
        (status in ('applied', 'dropped'))
          = exists (select 1 from ledger_entry where change_id = policy_change.id)
        """,
    ),
    // The replay for `change_id` stopped at `blocked_id`, which may be that change itself.
    db.step(
      "create_conflict",
      """
        create table conflict (
          id bigserial primary key,
          policy_id bigint not null references policy,
          change_id bigint not null references policy_change,
          blocked_id bigint not null references policy_change,
          reason text not null,
          decision text check (decision in ('drop', 'reject', 'retry')),
          settled_by bigint references account,
          settled_at timestamptz,
          check (num_nulls(decision, settled_by, settled_at) in (0, 3)));
        create index conflict_by_change on conflict (change_id);
        create index conflict_by_policy on conflict (policy_id, id);
        create index open_conflicts on conflict (id) where decision is null
        """,
    ),
    db_rules.always(
      "held_by_one_conflict",
      "policy_change",
      """
        (status = 'held')::int
          = (select count(*) from conflict where change_id = policy_change.id and decision is null)
        """,
    ),
    // A change is saved as held.
    db_rules.on_insert("change_begins_held", "policy_change", "new.status = 'held'"),
    // No longer in force: "change_moves_in_order" replaces it.
    db_rules.on_update(
      "change_only_goes_forward",
      "policy_change",
      """
        old.status || ' to ' || new.status
          in ('held to applied', 'held to rejected', 'applied to dropped')
        """,
    ),
    // No longer in force: "change_stays_as_entered" replaces it.
    db_rules.on_update(
      "change_is_never_edited",
      "policy_change",
      """
        (new.id, new.policy_id, new.effective_on, new.action, new.entered_by, new.entered_at)
          = (old.id, old.policy_id, old.effective_on, old.action, old.entered_by, old.entered_at)
        """,
    ),
    db_rules.on_delete("change_is_never_erased", "policy_change", "false"),
    // A conflict is raised as open, and an underwriter settles it once.
    db_rules.on_insert("conflict_begins_open", "conflict", "new.decision is null"),
    db_rules.on_update(
      "conflict_is_settled_once",
      "conflict",
      """
        old.decision is null
          and (new.id, new.policy_id, new.change_id, new.blocked_id, new.reason)
            = (old.id, old.policy_id, old.change_id, old.blocked_id, old.reason)
        """,
    ),
    db_rules.on_update(
      "settled_by_an_underwriter",
      "conflict",
      "exists (select 1 from account where id = new.settled_by and role = 'underwriter')",
    ),
    db_rules.on_delete("conflict_is_never_erased", "conflict", "false"),
    // No longer in force: "dropped_as_decided" replaces it.
    db_rules.on_update(
      "dropped_only_by_decision",
      "policy_change",
      """
        new.status <> 'dropped' or exists (
          select 1 from conflict join ledger_entry on ledger_entry.change_id = conflict.change_id
          where conflict.policy_id = new.policy_id and ledger_entry.policy_id = new.policy_id
            and conflict.blocked_id = new.id and conflict.change_id <> new.id
            and conflict.decision = 'drop' and ledger_entry.posted_at = now())
        """,
    ),
    // Dropping a change that's blocked by itself rejects it.
    db_rules.on_update(
      "rejected_only_by_decision",
      "policy_change",
      """
        (new.status = 'rejected') = exists (
          select 1 from conflict where change_id = new.id
            and (decision = 'reject' or (decision = 'drop' and blocked_id = change_id)))
        """,
    ),
    // A ledger entry's change, and both of a conflict's, are of that row's own policy.
    db.step(
      "key_changes_by_policy",
      """
        alter table policy_change add constraint change_of_policy unique (policy_id, id);
        drop index change_by_policy
        """,
    ),
    db.step(
      "tie_entries_to_their_policy",
      """
        alter table ledger_entry add constraint bills_its_own_policy
          foreign key (policy_id, change_id) references policy_change (policy_id, id)
        """,
    ),
    db.step(
      "tie_conflicts_to_their_policy",
      """
        alter table conflict
          add constraint holds_its_own_policy
            foreign key (policy_id, change_id) references policy_change (policy_id, id),
          add constraint blocks_its_own_policy
            foreign key (policy_id, blocked_id) references policy_change (policy_id, id)
        """,
    ),
    // So after a policy is issued, its premium only moves when a change is applied, and nothing
    // else moves what it's worked out from.
    db.step(
      "charge_first_premium_once",
      "create unique index first_premium_once on ledger_entry (policy_id) where change_id is null",
    ),
    db_rules.on_update(
      "policy_stays_as_issued",
      "policy",
      """
        (new.starts_on, new.ends_on, new.opening, new.rates)
          = (old.starts_on, old.ends_on, old.opening, old.rates)
        """,
    ),
    // The first admin's token is ADMIN_TOKEN. A stored one would outlast a change of that setting.
    db.step(
      "store_no_token_for_first_admin",
      """
        update account set token_hash = null where id = 1;
        alter table account add constraint token_is_a_setting check (id <> 1 or token_hash is null)
        """,
    ).ignorable(),
    // A dropped change says which change it made way for. An older build wouldn't save that.
    db.step(
      "add_dropped_for",
      """
        alter table policy_change add dropped_for bigint,
          add constraint dropped_for_its_own_policy
            foreign key (policy_id, dropped_for) references policy_change (policy_id, id),
          add constraint dropped_for_a_change
            check ((status = 'dropped') = (dropped_for is not null)) not valid;
        create index dropped_changes on policy_change (dropped_for) where dropped_for is not null
        """,
    ).block_rollback(),
    // These two would refuse the fill, so their replacements are added after it.
    db_rules.drop("change_only_goes_forward"),
    db_rules.drop("dropped_only_by_decision"),
    db.step("fill_dropped_for", fill_dropped_for),
    db.step(
      "check_dropped_for",
      "alter table policy_change validate constraint dropped_for_a_change",
    ),
    // A dropped change can come back. A rejected, corrected or withdrawn one stays so.
    db_rules.on_update(
      "change_moves_in_order",
      "policy_change",
      """
        old.status || ' to ' || new.status in ('held to applied', 'held to rejected',
          'applied to dropped', 'dropped to applied', 'applied to corrected', 'applied to withdrawn')
        """,
    ),
    // A change is only dropped by an underwriter's decision, and then in the very transaction that
    // bills the change which it made way for. An older decision doesn't count. Both tables are tied
    // to the policy, or else every policy's writes would take turns.
    db_rules.on_update(
      "dropped_as_decided",
      "policy_change",
      """
        new.status <> 'dropped' or exists (
          select 1 from conflict join ledger_entry on ledger_entry.change_id = conflict.change_id
          where conflict.policy_id = new.policy_id and ledger_entry.policy_id = new.policy_id
            and conflict.blocked_id = new.id and conflict.change_id <> new.id
            and conflict.change_id = new.dropped_for
            and conflict.decision = 'drop' and ledger_entry.posted_at = now())
        """,
    ),
    // A correction or a withdrawal has the id of the change that it `replaces`, and of that one's
    // first version. A withdrawal has no action. An older build would misread both.
    db.step(
      "add_replaces",
      """
        alter table policy_change add replaces bigint, add first_id bigint,
          alter action drop not null,
          drop constraint policy_change_status_check,
          add constraint policy_change_status_check
            check (status in ('held', 'applied', 'dropped', 'rejected', 'corrected', 'withdrawn')),
          add constraint replaces_or_is_new
            check ((replaces is null and first_id is null and action is not null)
              or (replaces is not null and first_id is not null))
        """,
    ).block_rollback(),
    // A change keeps its ledger entry once it has been dropped, corrected or withdrawn.
    db_rules.always(
      "billed_if_ever_applied",
      "policy_change",
      """
        (status not in ('held', 'rejected'))
          = exists (select 1 from ledger_entry where change_id = policy_change.id)
        """,
    ),
    db_rules.drop("billed_when_applied"),
    // What a change says is never edited.
    db_rules.on_update(
      "change_stays_as_entered",
      "policy_change",
      """
        (new.id, new.policy_id, new.effective_on, new.action, new.replaces, new.first_id,
            new.entered_by, new.entered_at)
          is not distinct from (old.id, old.policy_id, old.effective_on, old.action, old.replaces,
            old.first_id, old.entered_by, old.entered_at)
        """,
    ),
    db_rules.drop("change_is_never_edited"),
    db.step(
      "index_later_versions",
      "create index later_versions on policy_change (first_id) where first_id is not null",
    ),
    // A dropped change only comes back in the transaction that bills a later version of the change
    // which it made way for, or its withdrawal.
    db_rules.on_update(
      "restored_by_a_replacement",
      "policy_change",
      """
        old.status <> 'dropped' or exists (
          select 1 from policy_change mistake, policy_change replacement, ledger_entry
          where mistake.policy_id = new.policy_id and replacement.policy_id = new.policy_id
            and ledger_entry.policy_id = new.policy_id and mistake.id = old.dropped_for
            and replacement.first_id = coalesce(mistake.first_id, mistake.id)
            and replacement.id > mistake.id
            and ledger_entry.change_id = replacement.id and ledger_entry.posted_at = now())
        """,
    ),
    // Only one version of a change is in force, or can come back after a drop. An applied
    // withdrawal keeps that place for good.
    db.step(
      "keep_one_version",
      """
        create unique index one_version_in_force on policy_change ((coalesce(first_id, id)))
          where status in ('applied', 'dropped');
        alter table policy_change
          add constraint replaces_in_its_own_policy
            foreign key (policy_id, replaces) references policy_change (policy_id, id),
          add constraint began_in_its_own_policy
            foreign key (policy_id, first_id) references policy_change (policy_id, id)
        """,
    ),
    // A change is only corrected or withdrawn in the transaction that applies and bills its own
    // correction or withdrawal, whichever its status says.
    db_rules.on_update(
      "replaced_as_billed",
      "policy_change",
      """
        new.status not in ('corrected', 'withdrawn') or exists (
          select 1 from policy_change replacement, ledger_entry
          where replacement.policy_id = new.policy_id and ledger_entry.policy_id = new.policy_id
            and replacement.replaces = new.id
            and replacement.first_id = coalesce(new.first_id, new.id)
            and (replacement.action is null) = (new.status = 'withdrawn')
            and replacement.status = 'applied'
            and ledger_entry.change_id = replacement.id and ledger_entry.posted_at = now())
        """,
    ),
  ]
}

// Works out what each change was dropped for, from before that was saved. It may have been waived
// for several changes, and it was the first of those to be billed. It can't have fitted again by
// then: that takes an addition or a removal just beneath it, which would have dropped it sooner.
pub const fill_dropped_for: Sql = """
  update policy_change set dropped_for = (
    select conflict.change_id
    from conflict join ledger_entry on ledger_entry.change_id = conflict.change_id
    where conflict.policy_id = policy_change.policy_id and conflict.blocked_id = policy_change.id
      and conflict.decision = 'drop'
    order by ledger_entry.id limit 1)
  where status = 'dropped'
  """
