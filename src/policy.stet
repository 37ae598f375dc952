// A policy as a plain value, with no database.
import ./coverage { Coverage }
import ./history { Change, Conflict }
import ./meaning
import ./rating { Priced, Rates, Usd }
import ./tariff
import ./term { Term }
import ./timeline

// `opening` is the coverage that it was issued with, and `history` has the changes that are in
// force, in order.
pub data Policy { term: Term, opening: Coverage, rates: Rates, history: List<Change> }

pub fn Policy.priced(self) -> Priced {
  claim timeline.tile(result.periods.map(each => each.period), @term.starts_on, @term.ends_on)
  claim every period in result.periods.map(each => each.period) {
    timeline.is_faithful(period, @opening, @history)
  }

  claim result == rating.price(@rates, @term, result.periods.map(each => each.period))
  claim tariff.is_price(result, @rates, @term)

  rating.price(@rates, @term, timeline.periods(@term, @opening, @history))
}

pub type Revision = blocked(Conflict) | revised(Revised)

// `adjustment` is the premium to collect, or to refund if it's negative.
pub data Revised { policy: Policy, dropped: List<Change>, priced: Priced, adjustment: Usd }

// Slips `change` beneath later ones, and replays them over the corrected policy. `billed` is the
// total of the charges and refunds so far. The whole term is priced afresh, and not just the
// difference, so rounding can't pile up from one change to the next.
pub fn Policy.revise(self, billed: Usd, change: Change, waived: [Conflict]) -> Revision {
  // It's blocked just where the replay stops.
  claim match history.replay(@opening, history.slip_in(@history, change), waived) {
    :stopped(conflict) => result == :blocked(conflict)
    :finished(_) => result is :revised(_)
  }

  // With the adjustment, all that's been billed is the premium of the new timeline.
  claim if result is :revised(revised) {
    revised.priced == revised.policy.priced()
      and billed + revised.adjustment == revised.priced.premium
      and billed + revised.adjustment == revised.priced.periods.sum(each => each.premium)
  }

  // Only the history changes. It has every change that fits, and `dropped` has the others.
  claim if result is :revised(revised) {
    revised.policy == Policy { ..self, history: revised.policy.history }
      and revised.policy.history
        == meaning.fitting(@opening, history.slip_in(@history, change), true)
      and revised.dropped == meaning.fitting(@opening, history.slip_in(@history, change), false)
  }

  // No change is lost, doubled or made up, and none is dropped unless its conflict was waived.
  claim if result is :revised(revised) {
    is_permutation(revised.policy.history + revised.dropped, @history + [change])
      and every gone in revised.dropped {
        any conflict in waived { conflict.change_id == gone.id }
      }
  }

  // What's left in force makes sense from first to last.
  claim if result is :revised(revised) {
    meaning.in_order(revised.policy.history) and meaning.all_fit(@opening, revised.policy.history)
  }

  // A later change to a removed vehicle blocks the revision, unless that conflict was waived.
  claim if result is :revised(_) {
    every removal in @history + [change] {
      every later in @history + [change] {
        if meaning.alters_removed_vehicle(@history + [change], removal, later) {
          waived.has(Conflict { change_id: later.id, misfit: :vehicle_not_on_policy })
        }
      }
    }
  }

  changes = history.slip_in(@history, change)
  match history.replay(@opening, changes, waived) {
    :stopped(conflict) => :blocked(conflict)
    :finished(finished) => {
      spec entered = @history + [change]
      prove every removal in entered {
        every later in entered {
          if meaning.alters_removed_vehicle(entered, removal, later) {
            waived.has(Conflict { change_id: later.id, misfit: :vehicle_not_on_policy })
          }
        }
      } by {
        meaning.removed_vehicle_is_waived(@opening, entered, changes, waived, removal, later)
      }

      proof meaning.fitting_divides(@opening, changes)
      proof meaning.fitting_fits(@opening, changes)
      proof meaning.misfits_are_waived(@opening, changes, waived)

      policy = Policy { ..self, history: finished.kept }
      priced = policy.priced()
      adjustment = priced.premium - billed
      :revised(Revised { policy, dropped: finished.dropped, priced, adjustment })
    }
  }
}
