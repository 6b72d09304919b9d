// Builds elections that are as close to a boundary of the rules as whole votes allow.
import ./allocation { allocate }
import ./boundary { Boundary }
import ./boundary_elections { elections_around }
import ./boundary_totals { close_totals }
import ./election { Party }
import ./election_rules { Rules }
import ./invention { Scale }
import ./totals { Totals }

// Two or three elections, each of which moves one more vote from P2 to P1.
pub data NearTie { boundary: Boundary, elections: List<Totals> }

pub fn build(rules: Rules, scale: Scale) -> List<NearTie> {
  claim every near_tie in result { near_tie.boundary.is_crossed_by(near_tie.elections, rules) }

  var near_ties = List<NearTie>()
  for boundary in Boundary.up_to(scale.seats) {
    for total in close_totals(boundary, rules, scale.votes) {
      elections = elections_around(boundary, rules, total)
      if decides_a_seat(boundary, rules, elections) {
        near_ties.push(NearTie { boundary, elections })
      }
    }
  }

  near_ties
}

// Another rule may hide the boundary, as a threshold does when P1 is below it on both sides. A
// refused election decides nothing, unless it's refused because P1 is short of this very boundary.
fn decides_a_seat(boundary: Boundary, rules: Rules, elections: [Totals]) -> Bool {
  claim if result { elections.size >= 2 }

  past = winners(rules, elections[elections.size - 1]) else return false
  short = winners(rules, elections[0]) else return boundary is :compensation_threshold(_)
  short != past
}

// Returns who wins each round's seats, whatever the order, or none if the election is refused.
fn winners(rules: Rules, totals: Totals) -> List<List<Party>>? {
  allocation = allocate(rules, totals) catch _ { return none }
  allocation.round_ids().map(id => allocation.round(id).winners().sorted())
}
