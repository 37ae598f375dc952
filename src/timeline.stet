// What a policy covers on each day of its term.
import time { Date }
import ./coverage { Coverage, Subject }
import ./history { Change }
import ./meaning
import ./replaying
import ./term { Term }

// Some days that have the same coverage. As in a Term, `ends_on` isn't one of them.
pub data Period { starts_on: Date, ends_on: Date, coverage: Coverage } where starts_on < ends_on

pub fn Period.days(self) -> Int {
  claim result == @ends_on.day_number() - @starts_on.day_number()

  time.days_between(@starts_on, @ends_on)
}

// Whether the periods run from one day to another, with no gap or overlap.
pub spec fn tile(periods: [Period], from: Date, until: Date) -> Bool {
  last = periods.last() else return from == until
  periods[0].starts_on == from
    and last.ends_on == until
    and every at in 1..periods.size { periods[at - 1].ends_on == periods[at].starts_on }
}

// Whether, on each of its days, a period covers just what the changes up to that day say.
pub spec fn is_faithful(period: Period, opening: Coverage, changes: [Change]) -> Bool {
  every day: Date {
    every subject: Subject {
      if period.starts_on <= day < period.ends_on {
        meaning.entry(period.coverage, subject) == meaning.entry_on(opening, changes, day, subject)
      }
    }
  }
}

// Whether a new period only begins where the coverage changes.
pub spec fn neighbors_differ(periods: [Period]) -> Bool {
  every at in 1..periods.size { periods[at - 1].coverage != periods[at].coverage }
}

// Divides the term wherever the coverage changes. `changes` is what a replay kept, so each of them
// fits.
pub fn periods(term: Term, opening: Coverage, changes: [Change]) -> List<Period> {
  require history.is_in_order(changes), changes.all(change => term.has(change.effective_on))
  claim tile(result, term.starts_on, term.ends_on) and neighbors_differ(result)
  claim every period in result { is_faithful(period, opening, changes) }

  var found = List<Period>(), coverage = copy opening, since = term.starts_on
  for at, change in changes {
    invariant since == if at == 0 { term.starts_on } else { changes[at - 1].effective_on }
    invariant tile(found, term.starts_on, since) and neighbors_differ(found)
    invariant every period in found { is_faithful(period, opening, changes) }
    invariant every subject: Subject {
      meaning.entry(coverage, subject) == meaning.entry_after(opening, changes[..at], subject)
    }

    if change.effective_on > since {
      next = Period { starts_on: since, ends_on: change.effective_on, coverage }
      proof between_changes(next, opening, changes, at)
      extend(edit found, next)
      since = change.effective_on
    }

    if coverage.apply(change.action) is not none { panic("a change that was kept fits") }
  }

  last = Period { starts_on: since, ends_on: term.ends_on, coverage }
  proof between_changes(last, opening, changes, changes.size)
  extend(edit found, last)
  found
}

// Changes may leave the coverage as it was, and then the last period just goes on.
fn extend(edit found: List<Period>, take next: Period) {
  // It keeps the periods faithful to whatever history they and `next` were faithful to.
  claim every opening: Coverage {
    every changes: List<Change> {
      if (every period in old found { is_faithful(period, opening, changes) })
          and is_faithful(next, opening, changes)
          and ((old found).is_empty()
            or (old found)[(old found).size - 1].ends_on == next.starts_on) {
        every period in found { is_faithful(period, opening, changes) }
      }
    }
  }

  if edit found.last() is some(last) and last.coverage == next.coverage {
    last.ends_on = next.ends_on
  } else {
    found.push(next)
  }
}

// A period is faithful if it lies between two changes, and has the coverage that the first left.
proof fn between_changes(period: Period, opening: Coverage, changes: [Change], at: Int) {
  require meaning.in_order(changes), 0 <= at <= changes.size
  require at == 0 or changes[at - 1].effective_on <= period.starts_on
  require at == changes.size or period.ends_on <= changes[at].effective_on
  require every subject: Subject {
    meaning.entry(period.coverage, subject) == meaning.entry_after(opening, changes[..at], subject)
  }

  claim is_faithful(period, opening, changes)

  prove every day: Date {
    every subject: Subject {
      if period.starts_on <= day < period.ends_on {
        meaning.entry(period.coverage, subject) == meaning.entry_on(opening, changes, day, subject)
      }
    }
  } by {
    replaying.day_divides(opening, changes, at, day, subject)
  }
}
