// The proof that whether a change fits doesn't depend on the changes that it's independent of.
// Nothing here runs.
import time { Date }
import ./coverage { Action, Coverage, Subject }
import ./history { Change }
import ./independence { Field, only, slipping_places_in_story, story, touches, with_id }
import ./meaning { all_fit, entry_after, entry_on, makes_sense, misfit, slipped, subject }
import ./replaying
import ./slipping { slipping_keeps_order }

pub spec fn is_edit(action: Action) -> Bool {
  action is :set_value(_) | :set_deductible(_) | :set_points(_) | :adjust_points(_) | :set_limit(_)
}

// They're to different things, or they edit one thing on different days or in different fields.
pub spec fn are_independent(one: Change, other: Change) -> Bool {
  subject(one.action) != subject(other.action)
    or (is_edit(one.action)
      and is_edit(other.action)
      and (one.effective_on != other.effective_on
        or (one.action is :set_value(_)) != (other.action is :set_value(_))))
}

// Whether a history makes sense, and a change with this id would be the latest to be entered.
pub spec fn is_ready(opening: Coverage, history: [Change], next_id: Int) -> Bool {
  makes_sense(opening, history) and every change in history { change.first_id <= next_id }
}

pub spec fn goes_in(opening: Coverage, history: [Change], new: Change) -> Bool {
  all_fit(opening, slipped(history, new))
}

pub proof fn fit_is_independent(
  opening: Coverage,
  history: [Change],
  first: Change,
  second: Change,
) {
  require is_ready(opening, history, first.first_id), first.first_id <= second.first_id
  require are_independent(first, second), goes_in(opening, history, first)
  claim goes_in(opening, slipped(history, first), second) == goes_in(opening, history, second)

  with_first = slipped(history, first)
  slipping_keeps_order(history, first)
  if subject(first.action) == subject(second.action) {
    edit_goes_in(opening, history, second)
    edit_goes_in(opening, with_first, second)
    edit_keeps_presence(opening, history, first, second.effective_on, subject(second.action))
  } else {
    stories_fit(opening, history)
    stories_fit(opening, with_first)
    stories_fit(opening, slipped(history, second))
    stories_fit(opening, slipped(with_first, second))
    prove every of: Subject {
      every field: Field {
        if of == subject(second.action) {
          story(slipped(with_first, second), of, field)
            == story(slipped(history, second), of, field)
        } else {
          story(slipped(with_first, second), of, field) == story(with_first, of, field)
            and story(slipped(history, second), of, field) == story(history, of, field)
        }
      }
    } by {
      slipping_places_in_story(history, first, of, field)
      slipping_places_in_story(history, second, of, field)
      slipping_places_in_story(with_first, second, of, field)
    }
  }
}

// ## Steps of the proof

proof fn story_leaves_field(opening: Coverage, changes: [Change], of: Subject, field: Field) {
  claim only(field, entry_after(opening, changes, of))
    == only(field, entry_after(opening, story(changes, of, field), of))

  if changes.size > 0 {
    story_leaves_field(opening, changes[..changes.size - 1], of, field)
  }
}

// A history makes sense just if each field's story does.
pub proof fn stories_fit(opening: Coverage, changes: [Change]) {
  claim all_fit(opening, changes) == every of: Subject {
    every field: Field { all_fit(opening, story(changes, of, field)) }
  }

  if changes.last() is some(last) {
    earlier = changes[..changes.size - 1]
    stories_fit(opening, earlier)
    fits = meaning.misfit_after(opening, earlier, last.action) is none
    prove every of: Subject {
      every field: Field {
        all_fit(opening, story(changes, of, field))
          == (all_fit(opening, story(earlier, of, field))
            and (fits or not touches(last.action, of, field)))
      }
    } by {
      story_leaves_field(opening, earlier, of, field)
    }
  }
}

// An edit neither adds nor removes anything, so no other change's fit depends on it.
proof fn edit_keeps_presence(
  opening: Coverage,
  history: [Change],
  new: Change,
  day: Date,
  of: Subject,
) {
  require is_edit(new.action)
  claim of is :limit(_)
    or (entry_on(opening, slipped(history, new), day, of) is :absent)
      == (entry_on(opening, history, day, of) is :absent)
  claim of is :limit(_)
    or (entry_after(opening, slipped(history, new), of) is :absent)
      == (entry_after(opening, history, of) is :absent)

  if history.size > 0 {
    edit_keeps_presence(opening, history[..history.size - 1], new, day, of)
  }
}

proof fn edit_goes_in(opening: Coverage, history: [Change], new: Change) {
  require is_edit(new.action), is_ready(opening, history, new.first_id)
  claim goes_in(opening, history, new)
    == (misfit(entry_on(opening, history, new.effective_on, subject(new.action)), new.action)
      is none)

  if history.last() is some(last) {
    earlier = history[..history.size - 1]
    if last.effective_on > new.effective_on {
      edit_goes_in(opening, earlier, new)
      edit_keeps_presence(opening, earlier, new, new.effective_on, subject(last.action))
    } else {
      replaying.day_divides(opening, history, history.size, new.effective_on, subject(new.action))
    }
  }
}
