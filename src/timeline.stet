// What a policy covers on each day of its term.
import time { Date }
import ./coverage { Coverage }
import ./history { Change }
import ./term { Term }

// Some days that have the same coverage. As in a Term, `ends_on` isn't one of them.
pub data Period { starts_on: Date, ends_on: Date, coverage: Coverage } where starts_on < ends_on

pub fn Period.days(self) -> Int { time.days_between(@starts_on, @ends_on) }

// Divides the term wherever the coverage changes. `changes` is what a replay kept, so they're in
// order and each of them fits.
pub fn periods(term: Term, opening: Coverage, changes: [Change]) -> List<Period> {
  require changes.all(change => term.has(change.effective_on))

  var found = List<Period>(), coverage = copy opening, since = term.starts_on
  for change in changes {
    if change.effective_on > since {
      extend(edit found, Period { starts_on: since, ends_on: change.effective_on, coverage })
      since = change.effective_on
    }

    if coverage.apply(change.action) is not none { panic("a change that was kept fits") }
  }

  extend(edit found, Period { starts_on: since, ends_on: term.ends_on, coverage })
  found
}

// Changes may leave the coverage as it was, and then the last period just goes on.
fn extend(edit found: List<Period>, take next: Period) {
  if edit found.last() is some(last) and last.coverage == next.coverage {
    last.ends_on = next.ends_on
  } else {
    found.push(next)
  }
}
