// The proof that independent changes can arrive in any order. Nothing here runs.
//
// Slipping in a change to one thing leaves the order of the changes to any other as it was. So each
// thing's story in the history depends only on how its own changes arrived, and what a day covers
// depends only on those stories.
import time { Date }
import ./coverage { Action, Coverage }
import ./history { Change }
import ./meaning { Entry, Subject, entry, entry_on, in_order, slipped, step, subject }

// A change without its id, which only says when it arrived.
pub data Dated { day: Date, action: Action }

// The changes that are about one vehicle, driver or limit.
pub spec fn story(changes: [Change], of: Subject) -> [Dated] {
  last = changes.last() else return []
  before = story(changes[..changes.size - 1], of)
  if subject(last.action) == of {
    before + [Dated { day: last.effective_on, action: last.action }]
  } else {
    before
  }
}

// The history that comes of slipping in each change as it arrives.
pub spec fn history_of(arrivals: [Change]) -> [Change] {
  last = arrivals.last() else return []
  slipped(history_of(arrivals[..arrivals.size - 1]), last)
}

pub spec fn ids_rise(arrivals: [Change]) -> Bool {
  every i in 0..arrivals.size {
    every j in i + 1..arrivals.size { arrivals[i].id < arrivals[j].id }
  }
}

// However the changes to other things are mixed in among its own, a vehicle, a driver or a limit is
// the same on every day.
pub proof fn arrival_order_is_irrelevant(
  opening: Coverage,
  one: [Change],
  other: [Change],
  day: Date,
  of: Subject,
) {
  require ids_rise(one), ids_rise(other), story(one, of) == story(other, of)
  claim entry_on(opening, history_of(one), day, of) == entry_on(opening, history_of(other), day, of)

  // The two histories have the same story.
  history_sorts_story(one, of)
  history_sorts_story(other, of)

  // In each, the story is all that matters.
  story_tells_all(opening, history_of(one), day, of)
  story_tells_all(opening, history_of(other), day, of)  // This mirrors the line above.
}

// ## Steps of the proof

spec fn placed(events: [Dated], new: Dated) -> [Dated] {
  last = events.last() else return [new]
  if last.day > new.day { placed(events[..events.size - 1], new) + [last] } else { events + [new] }
}

spec fn by_day(events: [Dated]) -> [Dated] {
  last = events.last() else return []
  placed(by_day(events[..events.size - 1]), last)
}

spec fn told(start: Entry, events: [Dated], day: Date, of: Subject) -> Entry {
  last = events.last() else return start
  before = told(start, events[..events.size - 1], day, of)
  if last.day <= day { step(before, of, last.action) } else { before }
}

proof fn story_tells_all(opening: Coverage, changes: [Change], day: Date, of: Subject) {
  claim entry_on(opening, changes, day, of) == told(entry(opening, of), story(changes, of), day, of)

  if changes.size > 0 {
    story_tells_all(opening, changes[..changes.size - 1], day, of)
  }
}

proof fn story_ends_by(changes: [Change], day: Date, of: Subject) {
  require every change in changes { change.effective_on <= day }
  claim every event in story(changes, of) { event.day <= day }

  if changes.size > 0 { story_ends_by(changes[..changes.size - 1], day, of) }
}

proof fn slipping_keeps_order(changes: [Change], new: Change) {
  require in_order(changes)
  claim in_order(slipped(changes, new))
  claim every change in slipped(changes, new) { change == new or changes.has(change) }

  if changes.size > 0 { slipping_keeps_order(changes[..changes.size - 1], new) }
}

proof fn slipping_places_in_story(changes: [Change], new: Change, of: Subject) {
  require in_order(changes), every change in changes { change.id < new.id }
  claim story(slipped(changes, new), of)
    == if subject(new.action) == of {
      placed(story(changes, of), Dated { day: new.effective_on, action: new.action })
    } else {
      story(changes, of)
    }

  if changes.last() is some(last) {
    if last.effective_on > new.effective_on {
      slipping_places_in_story(changes[..changes.size - 1], new, of)
    } else {
      story_ends_by(changes, new.effective_on, of)
    }
  }
}

proof fn history_sorts_story(arrivals: [Change], of: Subject) {
  require ids_rise(arrivals)
  claim in_order(history_of(arrivals))
  claim every change in history_of(arrivals) { arrivals.has(change) }
  claim story(history_of(arrivals), of) == by_day(story(arrivals, of))

  if arrivals.last() is some(last) {
    earlier = arrivals[..arrivals.size - 1]
    history_sorts_story(earlier, of)
    slipping_keeps_order(history_of(earlier), last)
    slipping_places_in_story(history_of(earlier), last, of)
  }
}
