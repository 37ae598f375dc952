import ./samples {
  Day, Draft, Verb, change, opening, remove_vehicle, set_deductible, set_points, year_2027,
}

fn policy_with(changes: [Change]) -> Policy {
  Policy { term: year_2027(), opening: opening(), rates: rating.current_rates, history: changes }
}

// Both changes have 146 days to run, which is two fifths of the year. They add 90 and -10 a year.
fn changed_twice() -> Policy {
  policy_with([
    change(1, "08-08", set_points("D100", 2)),
    change(2, "08-08", set_deductible("CAR1", 1_000)),
  ])
}

test "a backdated sale is refunded from its own day, beneath the later changes" {
  expect changed_twice().priced().premium == 2_482
  revision =
    changed_twice().revise(2_482, Amendment.of(change(3, "03-15", remove_vehicle("VAN1"))), [])
  :revised(revised) = revision else panic("nothing conflicts")
  expect revised.policy.history.map(each => each.id) == [3, 1, 2]
  expect revised.priced.premium == 1_422 and revised.adjustment == -1_060
}

test "a dropped change's refund is taken back" {
  sale = Amendment.of(change(3, "03-15", remove_vehicle("CAR1")))
  conflict = Conflict { change_id: 2, misfit: :vehicle_not_on_policy }
  expect changed_twice().revise(2_482, sale, []) == :blocked(conflict)

  :revised(revised) = changed_twice().revise(2_482, sale, [conflict]) else panic("it's waived")
  expect revised.dropped.map(each => each.id) == [2]
  expect revised.adjustment == -804 + 4
}

test "a withdrawn change's premium is refunded" {
  revision = changed_twice().revise(2_482, Amendment { id: 3, kind: :withdrawal(1) }, [])
  :revised(revised) = revision else panic("nothing conflicts")
  expect revised.policy.history.map(each => each.id) == [2] and revised.dropped.is_empty()
  expect revised.adjustment == -36
}

test "a correction takes its first version's place on its day" {
  correction = Change { ..change(3, "08-08", set_points("D100", 3)), first_id: 1 }
  revision =
    changed_twice().revise(2_482, Amendment { id: 3, kind: :correction(1, correction) }, [])
  :revised(revised) = revision else panic("nothing conflicts")
  expect revised.policy.history.map(each => each.id) == [3, 2] and revised.adjustment == 18
}

test "an amendment blocks itself if its original isn't in force, even if that was waived" {
  conflict = Conflict { change_id: 4, misfit: :not_in_force }
  expect changed_twice().revise(2_482, Amendment { id: 4, kind: :withdrawal(3) }, [conflict])
    == :blocked(conflict)
}

// Enters the drafts in turn, and drops whatever conflicts. Returns the policy and all that's
// billed.
fn after_arrivals(drafts: [Draft]) -> (Priced, Usd) {
  var policy = policy_with([])
  var billed = policy.priced().premium
  for id, draft in drafts {
    var waived = List<Conflict>()
    loop {
      match policy.revise(
        billed,
        Amendment.of(change(id, draft.day.text, draft.action())),
        waived,
      ) {
        :blocked(conflict) => waived.push(conflict)
        :revised(revised) => {
          policy = revised.policy
          billed += revised.adjustment
          break
        }
      }
    }
  }

  (policy.priced(), billed)
}

test "changes to different things can arrive in any order" (drafts: List<Draft>) {
  // The sort is stable, so the changes to each thing still arrive in the order that they did.
  (priced, billed) = after_arrivals(drafts)
  expect after_arrivals(drafts.sorted_by(draft => Int(draft.thing))) == (copy priced, billed)
  expect billed == priced.premium
}

test "edits on different days, or to different fields, can arrive in any order" (
  drafts: List<Draft>,
) {
  var edits = List<Draft>()
  for draft in drafts {
    edit_of_van = Draft { ..draft, thing: :owned_van }
    if draft.verb is :edit_one | :edit_another
        and not edits.any(other => other.day == draft.day and other.verb == draft.verb) {
      edits.push(edit_of_van)
    }
  }

  expect after_arrivals(edits) == after_arrivals(edits.reversed())
}

test "points that are set and adjusted on different days can arrive in any order" (
  drafts: List<Draft>,
) {
  var edits = List<Draft>()
  for draft in drafts {
    if not edits.any(other => other.day == draft.day) {
      verb: Verb = if draft.verb == :edit_one { :edit_one } else { :edit_another }
      edits.push(Draft { ..draft, thing: :maria, verb })
    }
  }

  expect after_arrivals(edits) == after_arrivals(edits.reversed())
}

test "a run holds the same changes in either order, and bills the same" {
  changes = [
    change(1, "10-20", set_deductible("VAN1", 500)),
    change(2, "05-27", set_deductible("VAN1", 0)),
    change(3, "04-01", set_points("D200", 1)),
    change(4, "03-15", remove_vehicle("VAN1")),
  ]
  one = arrivals.enter_all(changed_twice(), 3, changes)
  other = arrivals.enter_all(changed_twice(), 3, [1, 0, 3, 2].map(at => changes[at]))
  expect one.held.map(each => each.id) == [3, 4] and other.held.map(each => each.id) == [4, 3]
  expect one.priced == other.priced and one.billed == 2_492 and other.billed == 2_492
}

// Makes a change to the van or to Maria of each draft. Returns a policy with those that are marked
// and fit, and the rest as changes that were dropped.
fn with_some_dropped(drafts: [(Draft, Bool)]) -> (Policy, List<Change>) {
  var policy = policy_with([]), dropped = List<Change>()
  for id, (draft, is_in_force) in drafts {
    action =
      Draft { ..draft, thing: if draft.thing == :maria { :maria } else { :owned_van } }.action()
    new = change(id, draft.day.text, action)
    if is_in_force and policy.revise(0, Amendment.of(new), []) is :revised(revised) {
      policy = revised.policy
    } else {
      dropped = history.slip_in(dropped, new)
    }
  }

  (policy, dropped)
}

fn correction_of(original: Change, take new: Change, take dropped: List<Change>) -> Amendment {
  change = Change { ..new, id: -1, first_id: original.first_id }
  Amendment { id: change.id, kind: :correction(original.id, change), already_dropped: dropped }
}

test "whatever it dropped, correcting a change to what it says alters nothing" (
  drafts: List<(Draft, Bool)>,
) {
  (policy, dropped) = with_some_dropped(drafts)
  before = policy.priced()
  for original in policy.history {
    revision = policy.revise(before.premium, correction_of(original, original, dropped), [])
    expect revision is :revised(revised)
      and revised.priced == before
      and revised.adjustment == 0
      and revised.restored.is_empty()
  }
}

// Whether the replay stops at the amendment itself, once all that's in its way has been dropped.
fn blocks_itself(policy: Policy, amendment: Amendment) -> Bool {
  var waived = List<Conflict>()
  while policy.revise(0, amendment, waived) is :blocked(conflict) {
    if conflict.change_id == amendment.id { return true }
    waived.push(conflict)
  }

  false
}

test "a correction only blocks itself if it would with nothing to bring back" (
  drafts: List<(Draft, Bool)>,
) {
  (policy, dropped) = with_some_dropped(drafts)
  for original in policy.history {
    for day in Day.all {
      moved = change(0, day.text, original.action)
      if blocks_itself(policy, correction_of(original, moved, dropped)) {
        expect blocks_itself(policy, correction_of(original, moved, []))
      }
    }
  }
}
