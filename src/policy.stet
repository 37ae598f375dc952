// A policy as a plain value, with no database.
import ./arrivals    // It has the proof that `revise` can take changes in any order.
import ./correcting  // It has the proofs that dropped changes do a correction no harm.
import ./coverage { Coverage }
import ./history { Amendment, Change, Conflict }
import ./meaning
import ./rating { Priced, Rates, Usd }
import ./replaying
import ./tariff
import ./term { Term }
import ./timeline
import ./undoing  // It has the proof that a withdrawal undoes a change.

// `opening` is the coverage that it was issued with, and `history` has the changes that are in
// force, in order.
pub data Policy { term: Term, opening: Coverage, rates: Rates, history: List<Change> }

// Whether `priced` has each day of the term once, with what the history says of it, at its price.
pub spec fn Policy.is_priced_as(self, priced: Priced) -> Bool {
  periods = priced.periods.map(each => each.period)
  timeline.tile(periods, @term.starts_on, @term.ends_on)
    and timeline.neighbors_differ(periods)
    and (every period in periods { timeline.is_faithful(period, @opening, @history) })
    and tariff.is_price(priced, @rates, @term)
}

pub fn Policy.priced(self) -> Priced {
  claim @is_priced_as(result)
  claim result == rating.price(@rates, @term, result.periods.map(each => each.period))

  rating.price(@rates, @term, timeline.periods(@term, @opening, @history))
}

pub type Revision = blocked(Conflict) | revised(Revised)

// `restored` and `still_dropped` divide the amendment's `already_dropped` between them.
// `adjustment` is the premium to collect, or to refund if it's negative.
pub data Revised {
  policy: Policy,
  dropped: List<Change>,
  restored: List<Change>,
  still_dropped: List<Change>,
  priced: Priced,
  adjustment: Usd,
}

// Whether this is what comes of applying an amendment, to a policy that's been billed `billed`.
pub spec fn Revised.follows(self, before: Policy, billed: Usd, amendment: Amendment) -> Bool {
  changes = meaning.lined_up(before.opening, before.history, amendment)
  meaning.has_original(before.history, amendment)
    and identical(@policy, Policy { ..before, history: @policy.history })
    and @policy.history == meaning.fitting(before.opening, changes, true)
    and @dropped == meaning.newly_dropped(before.opening, changes, amendment.already_dropped)
    and @restored == @policy.history.filter(change => amendment.already_dropped.has(change))
    and @still_dropped
      == amendment.already_dropped.filter(change => not @policy.history.has(change))
    and @policy.is_priced_as(@priced)
    and billed + @adjustment == @priced.premium
}

// Takes out what the amendment replaces, slips its change beneath later ones, and replays them over
// the corrected policy. `billed` is the total of the charges and refunds so far. The whole term is
// priced afresh, and not just the difference, so rounding can't pile up from one change to the
// next.
pub fn Policy.revise(self, billed: Usd, amendment: Amendment, waived: [Conflict]) -> Revision {
  // It's blocked by itself if its original is gone, and otherwise just where the replay stops.
  claim if meaning.has_original(@history, amendment) {
    match history.replay(
      @opening,
      history.line_up(@opening, @history, amendment),
      waived,
      amendment.already_dropped,
    ) {
      :stopped(conflict) => result == :blocked(conflict)
      :finished(_) => result is :revised(_)
    }
  } else {
    result == :blocked(Conflict { change_id: amendment.id, misfit: :not_in_force })
  }

  // A change that leaves everything fitting always goes in, and any other needs a waiver.
  claim if meaning.has_original(@history, amendment)
      and meaning.all_fit(@opening, meaning.lined_up(@opening, @history, amendment)) {
    result is :revised(revised)
      and revised.policy.history == meaning.lined_up(@opening, @history, amendment)
  } else {
    result is :blocked(_) or not waived.is_empty() or not amendment.already_dropped.is_empty()
  }

  // With the adjustment, all that's been billed is the premium of the new timeline.
  claim if result is :revised(revised) {
    revised.priced == revised.policy.priced()
      and billed + revised.adjustment == revised.priced.premium
      and billed + revised.adjustment == revised.priced.periods.sum(each => each.premium)
  }

  // Only the history changes. It has every change that fits, and `dropped` has those that left it.
  claim if result is :revised(revised) { revised.follows(self, billed, amendment) }

  // No change is lost, doubled or made up, and none is dropped unless its conflict was waived.
  claim if result is :revised(revised) {
    passed_over = meaning.fitting(@opening, meaning.lined_up(@opening, @history, amendment), false)
      .filter(change => amendment.already_dropped.has(change))
    is_permutation(
      revised.policy.history + revised.dropped + passed_over,
      meaning.offered(@opening, @history, amendment),
    )
      and every gone in revised.dropped {
        any conflict in waived { conflict.change_id == gone.id }
      }
  }

  // What was replaced is out, and nothing is in but the new change and those that may come back.
  claim if result is :revised(revised) {
    every change in revised.policy.history {
      meaning.new_change(amendment) == change
        or amendment.already_dropped.has(change)
        or (@history.has(change) and meaning.original_id(amendment) != change.id)
    }
  }

  // What's left in force makes sense from first to last.
  claim if result is :revised(revised) { meaning.makes_sense(@opening, revised.policy.history) }

  // A later change to a removed vehicle blocks the revision, unless that conflict was waived, or
  // the change had been dropped already.
  claim if result is :revised(_) {
    every removal in meaning.offered(@opening, @history, amendment) {
      every later in meaning.offered(@opening, @history, amendment) {
        if meaning.alters_removed_vehicle(
          meaning.offered(@opening, @history, amendment),
          removal,
          later,
        ) {
          amendment.already_dropped.has(later)
            or waived.has(Conflict { change_id: later.id, misfit: :vehicle_not_on_policy })
        }
      }
    }
  }

  if amendment.original_id() is some(id) and not @history.any(change => change.id == id) {
    return :blocked(Conflict { change_id: amendment.id, misfit: :not_in_force })
  }

  changes = history.line_up(@opening, @history, amendment)
  proof replaying.all_fit_if_no_conflict(@opening, changes)
  match history.replay(@opening, changes, waived, amendment.already_dropped) {
    :stopped(conflict) => :blocked(conflict)
    :finished(finished) => {
      spec entered = meaning.offered(@opening, @history, amendment)
      prove every removal in entered {
        every later in entered {
          if meaning.alters_removed_vehicle(entered, removal, later) {
            amendment.already_dropped.has(later)
              or waived.has(Conflict { change_id: later.id, misfit: :vehicle_not_on_policy })
          }
        }
      } by {
        replaying.removed_vehicle_is_waived(
          @opening, entered, changes, waived, amendment.already_dropped, removal, later,
        )
      }

      proof replaying.fitting_divides(@opening, changes)
      proof replaying.fitting_fits(@opening, changes)
      proof replaying.misfits_are_waived(@opening, changes, waived, amendment.already_dropped)

      policy = Policy { ..self, history: finished.in_force }
      restored = policy.history.filter(change => amendment.already_dropped.has(change))
      still_dropped = amendment.already_dropped.filter(change => not policy.history.has(change))
      priced = policy.priced()
      adjustment = priced.premium - billed
      :revised(Revised {
        policy,
        dropped: finished.dropped,
        restored,
        still_dropped,
        priced,
        adjustment,
      })
    }
  }
}
