// The proof that a field of a vehicle, a driver or a limit depends only on its own changes. Nothing
// here runs.
//
// Slipping in a change to one field leaves the order of the changes to any other as it was. So each
// field's story in the history depends only on how its own changes arrived, and what a day covers
// depends only on those stories.
import time { Date }
import ./coverage { Action, Coverage, Subject, Vehicle }
import ./history { Change }
import ./meaning { Entry, all_slipped, entry_on, in_order, slipped, subject }
import ./slipping { slipping_keeps_order }

// Only a vehicle has two fields that can be edited.
pub type Field = deductible | any_other

// Adding or removing something touches both of its fields.
pub spec fn touches(action: Action, of: Subject, field: Field) -> Bool {
  subject(action) == of and match action {
    :set_deductible(_) => field == :deductible
    :set_value(_) => field == :any_other
    else => true
  }
}

pub spec fn with_id(change: Change, id: Int) -> Change { Change { ..change, id, first_id: id } }

// The changes that touch one field, without their ids, which only say when they arrived.
pub spec fn story(changes: [Change], of: Subject, field: Field) -> [Change] {
  claim every change in result { change.id == 0 and change.first_id == 0 }

  last = changes.last() else return []
  before = story(changes[..changes.size - 1], of, field)
  if touches(last.action, of, field) { before + [with_id(last, 0)] } else { before }
}

pub spec fn ids_rise(arrivals: [Change]) -> Bool {
  every i in 0..arrivals.size {
    every j in i + 1..arrivals.size { arrivals[i].first_id < arrivals[j].first_id }
  }
}

pub spec fn same_stories(one: [Change], other: [Change], of: Subject) -> Bool {
  story(one, of, :deductible) == story(other, of, :deductible)
    and story(one, of, :any_other) == story(other, of, :any_other)
}

// If two runs have the same changes to each field of a vehicle, a driver or a limit, it's the same
// on every day. `arrivals.independent_changes_commute` only compares runs of the very same changes,
// and this adds that the changes to other things may differ altogether. It's about slipping every
// change in, with none held. No other proof uses it.
pub proof fn arrival_order_is_irrelevant(
  opening: Coverage,
  one: [Change],
  other: [Change],
  day: Date,
  of: Subject,
) {
  require ids_rise(one), ids_rise(other), same_stories(one, other, of)
  claim entry_on(opening, all_slipped([], one), day, of)
    == entry_on(opening, all_slipped([], other), day, of)

  history_sorts_story(one, of, :deductible)
  history_sorts_story(one, of, :any_other)
  history_sorts_story(other, of, :deductible)
  history_sorts_story(other, of, :any_other)
  stories_tell_all(opening, all_slipped([], one), all_slipped([], other), day, of)
}

// ## Steps of the proof

// An entry with all but one field blanked.
pub spec fn only(field: Field, entry: Entry) -> Entry {
  :vehicle(vehicle) = entry else return entry
  match field {
    :deductible => :vehicle(Vehicle { ..vehicle, value: 0 })
    :any_other => :vehicle(Vehicle { ..vehicle, deductible: 0 })
  }
}

proof fn story_tells_field(
  opening: Coverage,
  changes: [Change],
  day: Date,
  of: Subject,
  field: Field,
) {
  claim only(field, entry_on(opening, changes, day, of))
    == only(field, entry_on(opening, story(changes, of, field), day, of))

  if changes.size > 0 {
    story_tells_field(opening, changes[..changes.size - 1], day, of, field)
  }
}

pub proof fn stories_tell_all(
  opening: Coverage,
  one: [Change],
  other: [Change],
  day: Date,
  of: Subject,
) {
  require same_stories(one, other, of)
  claim entry_on(opening, one, day, of) == entry_on(opening, other, day, of)

  story_tells_field(opening, one, day, of, :deductible)
  story_tells_field(opening, one, day, of, :any_other)
  story_tells_field(opening, other, day, of, :deductible)
  story_tells_field(opening, other, day, of, :any_other)
}

proof fn story_ends_by(changes: [Change], day: Date, of: Subject, field: Field) {
  require every change in changes { change.effective_on <= day }
  claim every change in story(changes, of, field) { change.effective_on <= day }

  if changes.size > 0 { story_ends_by(changes[..changes.size - 1], day, of, field) }
}

pub proof fn slipping_places_in_story(changes: [Change], new: Change, of: Subject, field: Field) {
  require in_order(changes), every change in changes { change.first_id <= new.first_id }
  claim story(slipped(changes, new), of, field)
    == if touches(new.action, of, field) {
      slipped(story(changes, of, field), with_id(new, 0))
    } else {
      story(changes, of, field)
    }

  if changes.last() is some(last) {
    if last.effective_on > new.effective_on {
      slipping_places_in_story(changes[..changes.size - 1], new, of, field)
    } else {
      story_ends_by(changes, new.effective_on, of, field)
    }
  }
}

proof fn history_sorts_story(arrivals: [Change], of: Subject, field: Field) {
  require ids_rise(arrivals)
  claim in_order(all_slipped([], arrivals))
  claim every change in all_slipped([], arrivals) { arrivals.has(change) }
  claim story(all_slipped([], arrivals), of, field) == all_slipped([], story(arrivals, of, field))

  if arrivals.last() is some(last) {
    earlier = arrivals[..arrivals.size - 1]
    history_sorts_story(earlier, of, field)
    slipping_keeps_order(all_slipped([], earlier), last)
    slipping_places_in_story(all_slipped([], earlier), last, of, field)
  }
}
