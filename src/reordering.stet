// The proof that independent changes can arrive in any order, at an office that applies a change if
// everything then fits, and otherwise holds it. Nothing here runs.
//
// Two independent changes can swap places without altering any field's story, or whether either is
// held. Any reordering is a series of such swaps.
import ./coverage { Coverage, Subject }
import ./fit { are_independent, fit_is_independent, goes_in, is_ready, stories_fit }
import ./history { Change }
import ./independence { Field, ids_rise, slipping_places_in_story, story, touches, with_id }
import ./meaning { slipped }
import ./slipping { days_commute, slipping_keeps_order }

// Whether `other` has the same changes as `one`, and each only overtakes those that it's
// independent of. Here `first_id` just gives a change's place in `one`.
pub spec fn is_reordering(one: [Change], other: [Change]) -> Bool {
  ids_rise(one) and is_permutation(one, other) and every i in 0..other.size {
    every j in i + 1..other.size {
      other[i].first_id < other[j].first_id or are_independent(other[i], other[j])
    }
  }
}

// Every change in `history` has the id 0, so a new one goes after any others on its day.
pub spec data Office { history: [Change], held: [Change] }

pub spec fn Office.receive(self, opening: Coverage, new: Change) -> Office {
  if goes_in(opening, @history, with_id(new, 0)) {
    Office { history: slipped(@history, with_id(new, 0)), held: @held }
  } else {
    Office { history: @history, held: @held + [new] }
  }
}

pub spec fn Office.receive_all(self, opening: Coverage, arrivals: [Change]) -> Office {
  last = arrivals.last() else return self
  @receive_all(opening, arrivals[..arrivals.size - 1]).receive(opening, last)
}

pub spec fn tell_alike(one: [Change], other: [Change]) -> Bool {
  every of: Subject {
    every field: Field { story(one, of, field) == story(other, of, field) }
  }
}

pub spec fn Office.is_like(self, other: Office) -> Bool {
  tell_alike(@history, other.history) and is_permutation(@held, other.held)
}

pub proof fn reordering_is_harmless(
  opening: Coverage,
  office: Office,
  one: [Change],
  other: [Change],
) {
  require is_ready(opening, office.history, 0), is_reordering(one, other)
  claim office.receive_all(opening, one).is_like(office.receive_all(opening, other))
  decreases other.size

  if other.last() is some(last) and one.find(last) is some(at) {
    earlier = other[..other.size - 1]
    overtakes_only_independent(one, other, at)
    moving_last_is_harmless(opening, office, one, at)
    reordering_is_harmless(opening, office, one.without(at), earlier)
    stays_ready(opening, office, one.without(at))
    receive_alike(
      opening,
      office.receive_all(opening, one.without(at)),
      office.receive_all(opening, earlier),
      last,
    )
  }
}

// ## Steps of the proof

pub proof fn stays_ready(opening: Coverage, office: Office, arrivals: [Change]) {
  require is_ready(opening, office.history, 0)
  claim is_ready(opening, office.receive_all(opening, arrivals).history, 0)

  if arrivals.last() is some(last) {
    earlier = arrivals[..arrivals.size - 1]
    stays_ready(opening, office, earlier)
    is_ready_again(opening, office.receive_all(opening, earlier), last)
  }
}

proof fn is_ready_again(opening: Coverage, office: Office, new: Change) {
  require is_ready(opening, office.history, 0)
  claim is_ready(opening, office.receive(opening, new).history, 0)

  slipping_keeps_order(office.history, with_id(new, 0))
}

// Histories with the same stories take a change in the same way, whatever their ids are.
pub proof fn slip_alike(opening: Coverage, one: [Change], other: [Change], new: Change) {
  require is_ready(opening, one, new.first_id), is_ready(opening, other, 0), tell_alike(one, other)
  claim tell_alike(slipped(one, new), slipped(other, with_id(new, 0)))
  claim goes_in(opening, one, new) == goes_in(opening, other, with_id(new, 0))

  prove every of: Subject {
    every field: Field {
      story(slipped(one, new), of, field) == story(slipped(other, with_id(new, 0)), of, field)
    }
  } by {
    slipping_places_in_story(one, new, of, field)
    slipping_places_in_story(other, with_id(new, 0), of, field)
  }

  stories_fit(opening, slipped(one, new))  // The stories alone decide whether each of these fits.
  stories_fit(opening, slipped(other, with_id(new, 0)))
}

proof fn receive_alike(opening: Coverage, one: Office, other: Office, new: Change) {
  require is_ready(opening, one.history, 0), is_ready(opening, other.history, 0), one.is_like(other)
  claim one.receive(opening, new).is_like(other.receive(opening, new))

  slip_alike(opening, one.history, other.history, with_id(new, 0))
}

proof fn slips_commute(history: [Change], one: Change, other: Change) {
  require meaning.in_order(history), every change in history { change.first_id <= 0 }
  require one == with_id(one, 0), other == with_id(other, 0), are_independent(one, other)
  claim tell_alike(slipped(slipped(history, one), other), slipped(slipped(history, other), one))

  slipping_keeps_order(history, one)
  slipping_keeps_order(history, other)
  prove every of: Subject {
    every field: Field {
      story(slipped(slipped(history, one), other), of, field)
        == story(slipped(slipped(history, other), one), of, field)
    }
  } by {
    slipping_places_in_story(history, one, of, field)
    slipping_places_in_story(history, other, of, field)
    slipping_places_in_story(slipped(history, one), other, of, field)
    slipping_places_in_story(slipped(history, other), one, of, field)
    if touches(one.action, of, field) and touches(other.action, of, field) {
      days_commute(story(history, of, field), one, other)
    }
  }
}

proof fn swapping_is_harmless(opening: Coverage, office: Office, one: Change, other: Change) {
  require is_ready(opening, office.history, 0), are_independent(one, other)
  claim office
    .receive(opening, one)
    .receive(opening, other)
    .is_like(office.receive(opening, other).receive(opening, one))

  (first, second) = (with_id(one, 0), with_id(other, 0))
  if goes_in(opening, office.history, first) {
    // Whichever goes in first doesn't alter whether the other does.
    fit_is_independent(opening, office.history, first, second)
  }

  if goes_in(opening, office.history, second) {
    fit_is_independent(opening, office.history, second, first)
  }

  slips_commute(office.history, first, second)
}

proof fn moving_last_is_harmless(opening: Coverage, office: Office, arrivals: [Change], at: Int) {
  require is_ready(opening, office.history, 0), 0 <= at < arrivals.size
  require every later in at + 1..arrivals.size { are_independent(arrivals[at], arrivals[later]) }
  claim office.receive_all(opening, arrivals)
    .is_like(office.receive_all(opening, arrivals.without(at)).receive(opening, arrivals[at]))

  earlier = arrivals[..arrivals.size - 1]
  if at < earlier.size {
    last = arrivals[earlier.size]
    rest = office.receive_all(opening, earlier.without(at))
    moving_last_is_harmless(opening, office, earlier, at)
    stays_ready(opening, office, earlier)
    is_ready_again(opening, rest, arrivals[at])
    receive_alike(
      opening,
      office.receive_all(opening, earlier),
      rest.receive(opening, arrivals[at]),
      last,
    )
    swapping_is_harmless(opening, rest, arrivals[at], last)
    prove arrivals.without(at) == earlier.without(at) + [last]
  }
}

// The last change of `other`, which is at `at` in `one`, was overtaken by all that follow it there.
proof fn overtakes_only_independent(one: [Change], other: [Change], at: Int) {
  require is_reordering(one, other), 0 <= at < one.size, other.last() == some(one[at])
  claim every later in at + 1..one.size { are_independent(one[at], one[later]) }
  claim is_reordering(one.without(at), other[..other.size - 1])
}
