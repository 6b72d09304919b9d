// Builds elections that are as close to a boundary of the rules as whole votes allow.
import ./allocation { allocate }
import ./boundary { Boundary }
import ./election { Party }
import ./election_rules { Rules }
import ./invention { Scale }
import ./totals { Totals }

// Two or three elections, each of which moves one more vote from P2 to P1.
pub data NearTie { boundary: Boundary, elections: List<Totals> }

pub fn build(rules: Rules, scale: Scale) -> List<NearTie> {
  var near_ties = List<NearTie>()
  for boundary in Boundary.up_to(scale.seats) {
    for total in boundary.close_totals(rules, scale.votes) {
      elections = boundary.elections(rules, total)

      // Another rule may hide the boundary, as a threshold does when P1 is below it on both sides.
      if winners(rules, elections[0]) != winners(rules, elections[elections.size - 1]) {
        near_ties.push(NearTie { boundary, elections })
      }
    }
  }

  near_ties
}

// Returns who wins each round's seats, whatever the order, or none if the election is refused.
fn winners(rules: Rules, totals: Totals) -> List<List<Party>>? {
  allocation = allocate(rules, totals) catch _ { return none }
  (allocation.districts + [allocation.compensation]).map(
    round => round.awards.map(award => award.winner.party).sorted()
  )
}
