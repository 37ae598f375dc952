// The proof that `Policy.revise` gives the same policy whatever order independent changes arrive
// in. Only tests run anything here.
import time
import ./coverage { Subject }
import ./fit { is_ready }
import ./history { Amendment, Change }
import ./independence { with_id }
import ./meaning
import ./one_price
import ./policy { Policy }
import ./rating { Priced, Usd }
import ./reordering { Office, is_reordering, tell_alike }
import ./slipping

// `billed` is the total of the first premium and every adjustment.
pub data Run { policy: Policy, priced: Priced, billed: Usd, held: List<Change> }

// Enters each change in turn, as the service does while nobody settles a conflict. They're given
// new ids as they arrive, starting at `next_id`.
pub fn enter_all(policy: Policy, next_id: Int, arrivals: [Change]) -> Run {
  proved require is_ready(policy.opening, policy.history, next_id)

  // However many changes there are, the charges and refunds add up to the last timeline's premium.
  claim result.policy.is_priced_as(result.priced) and result.billed == result.priced.premium
  claim result.is_like(policy, office_after(policy, arrivals))

  priced = policy.priced()
  var run = Run { policy, billed: priced.premium, priced, held: [] }
  proof office_is_ready(policy, next_id)
  for at, change in arrivals {
    // After each change, what's been billed is the timeline's premium.
    invariant run.policy.is_priced_as(run.priced) and run.billed == run.priced.premium
    invariant run.is_like(policy, office_after(policy, arrivals[..at]))

    // The history goes on making sense, and the next id is above all of its own.
    invariant is_ready(policy.opening, run.policy.history, next_id + at)

    new = Change { ..change, id: next_id + at, first_id: next_id + at }
    proof {
      reordering.stays_ready(policy.opening, office_after(policy, []), arrivals[..at])
      reordering.slip_alike(
        policy.opening,
        run.policy.history,
        office_after(policy, arrivals[..at]).history,
        new,
      )
      slipping.new_change_is_slipped(policy.opening, run.policy.history, new)
    }

    match run.policy.revise(run.billed, Amendment.of(new), []) {
      :blocked(_) => run.held.push(change)
      :revised(revised) => {
        run.policy = revised.policy
        run.priced = revised.priced
        run.billed += revised.adjustment
      }
    }
  }

  run
}

// The same changes are held, and the timeline, each of its premiums and the bill are the same.
pub proof fn independent_changes_commute(
  policy: Policy,
  next_id: Int,
  one: [Change],
  other: [Change],
) {
  require is_ready(policy.opening, policy.history, next_id), is_reordering(one, other)
  claim if enter_all(policy, next_id, one) returns first
      and enter_all(policy, next_id, other) returns second {
    first.priced == second.priced
      and first.billed == second.billed
      and is_permutation(first.held, second.held)
  }

  office_is_ready(policy, next_id)
  reordering.reordering_is_harmless(policy.opening, office_after(policy, []), one, other)
  if enter_all(policy, next_id, one) returns first
      and enter_all(policy, next_id, other) returns second {
    alike_runs_agree(policy, first, second, office_after(policy, one), office_after(policy, other))
  }
}

// ## Steps of the proof

pub spec fn office_after(policy: Policy, arrivals: [Change]) -> Office {
  Office { history: without_ids(policy.history), held: [] }.receive_all(policy.opening, arrivals)
}

pub spec fn Run.is_like(self, start: Policy, office: Office) -> Bool {
  identical(@policy, Policy { ..start, history: @policy.history })
    and tell_alike(@policy.history, office.history)
    and @held == office.held
}

spec fn without_ids(changes: [Change]) -> [Change] { changes.map(change => with_id(change, 0)) }

proof fn ids_tell_nothing(changes: [Change]) {
  claim tell_alike(changes, without_ids(changes))

  if changes.size > 0 { ids_tell_nothing(changes[..changes.size - 1]) }
}

proof fn office_is_ready(policy: Policy, next_id: Int) {
  require is_ready(policy.opening, policy.history, next_id)
  claim is_ready(policy.opening, without_ids(policy.history), 0)
  claim tell_alike(policy.history, without_ids(policy.history))

  ids_tell_nothing(policy.history)
  fit.stories_fit(policy.opening, policy.history)
  fit.stories_fit(policy.opening, without_ids(policy.history))
}

proof fn alike_runs_agree(start: Policy, one: Run, other: Run, office: Office, twin: Office) {
  require one.is_like(start, office), other.is_like(start, twin), office.is_like(twin)
  require one.policy.is_priced_as(one.priced), other.policy.is_priced_as(other.priced)
  claim one.priced == other.priced and is_permutation(one.held, other.held)

  (opening, first, second) = (one.policy.opening, one.policy.history, other.policy.history)
  prove every day: time.Date {
    every of: Subject {
      meaning.entry_on(opening, first, day, of) == meaning.entry_on(opening, second, day, of)
    }
  } by {
    independence.stories_tell_all(opening, first, second, day, of)
  }

  one_price.same_days_same_price(one.policy, other.policy, one.priced, other.priced)
}
