// A policy as a plain value, with no database.
import ./coverage { Coverage }
import ./history { Change }
import ./rating { Priced, Rates }
import ./term { Term }
import ./timeline

// `opening` is the coverage that it was issued with, and `history` has the changes that are in
// force, in order.
pub data Policy { term: Term, opening: Coverage, rates: Rates, history: List<Change> }

pub fn Policy.priced(self) -> Priced {
  rating.price(@rates, @term, timeline.periods(@term, @opening, @history))
}
