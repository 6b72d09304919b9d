// Rules and totals that several modules' tests use.
import random
import ./allocation { hold_rounds }
import ./decisions { Decision, Decisions }
import ./election { Party, Seats, Votes }
import ./election_rules { Divisors, QuotaFormula, Rules, Thresholds }
import ./fraction { Fraction }
import ./round { Waiting }
import ./totals { DistrictTotals, Totals }

const estonia_json: Str = embed "../examples/estonia.json"

pub fn estonia() -> Rules { Rules.parse(estonia_json) }

// Each district is its seats and its votes. The parties are named A, B, C and so on.
pub fn totals_of(council_seats: Seats, districts: [(Seats, List<Votes>)]) -> Totals {
  Totals {
    council_seats,
    parties: List.filled_by(districts[0].1.size, party => "{Char(u8(65 + party))}"),
    districts: List.filled_by(districts.size, at => {
      DistrictTotals { name: "{at + 1}", seats: districts[at].0, votes: districts[at].1 }
    }),
  }
}

// An election for tests to generate. Its numbers are so small that ties are common.
pub data SmallElection {
  districts: [(Few, [Handful; 4]); 2],
  extra_seats: Few,
  threshold_tenths: (Few, Few),
  quota: QuotaFormula,
  remainder_quarters: OneToFour,
  first_divisor_fifths: OneToFour,
  step_halves: OneToFour,
  power: Power,
}

pub type Few = Int where 0 <= it <= 4
pub type OneToFour = Int where 1 <= it <= 4
pub type Handful = Int where 0 <= it <= 12

pub table Power | top: Int | bottom: Int {
  plain         | 1        | 1
  root          | 1        | 2
  estonian      | 9        | 10
}

pub fn SmallElection.rules(self) -> Rules {
  Rules {
    thresholds: Thresholds {
      district: Fraction.reduced(@threshold_tenths.0, 10),
      compensation: Fraction.reduced(@threshold_tenths.1, 10),
    },
    quota: @quota,
    remainder: Fraction.reduced(@remainder_quarters, 4),
    divisors: Divisors {
      first: [Fraction.reduced(@first_divisor_fifths, 5), Fraction.whole(1)],
      step: Fraction.reduced(@step_halves, 2),
      power: Fraction { top: @power.top, bottom: @power.bottom },
    },
  }
}

pub fn SmallElection.totals(self) -> Totals {
  totals_of(
    @districts.sum(district => district.0) + @extra_seats,
    @districts.map(((seats, votes)) => (Seats(seats), votes.map(each => Votes(each)))),
  )
}

// Parties are written as one word of their letters, as in `decision("ABC", "B")`.
pub fn letters(word: Str) -> List<Text> { word.char_list().map(letter => "{letter}") }

pub fn decision(tied: Str, winners: Str) -> Decision {
  Decision { tied: letters(tied), winners: letters(winners) }
}

// Decides the ties one at a time, in any order, until none is left. Returns the decisions as they
// stand at each step, starting with none.
pub fn draw_lots(rules: Rules, totals: Totals, seed: Int) -> List<Decisions> {
  var rng = random.new(seed), decisions = Decisions {}, steps = List<Decisions>()
  loop {
    steps.push(decisions)
    allocation = hold_rounds(rules, totals, decisions)
    open = allocation.round_ids().filter(id => {
      allocation.round(id).ending is :waiting(Waiting { cause: :tie, .. })
    })

    id = rng.choice(open) else return steps
    :waiting(tie) = allocation.round(id).ending else panic("the round has a tie")
    var tied = tie.leaders.map(leader => "{totals.parties[leader.party]}")
    rng.shuffle(edit tied)
    drawn = Decision { tied, winners: tied[..tie.seats] }
    match id {
      :district(at) => decisions.districts[totals.districts[at].name] = drawn
      :compensation => decisions.compensation = drawn
    }
  }
}

// Draws some of a small election's four parties. Returns them in order, and then their names.
pub fn draw_order(listed: Few, seed: Int) -> (List<Party>, List<Text>) {
  var order: List<Party> = [0, 1, 2, 3], rng = random.new(seed)
  rng.shuffle(edit order)
  order.truncate(listed)
  (order, order.map(party => letters("ABCD")[party]))
}

// Makes ties commoner still, by giving some parties the same votes as A.
pub fn SmallElection.level_totals(self, copies: OneToFour) -> Totals {
  var totals = @totals()
  for edit district in totals.districts {
    for party in 1..copies { district.votes[party] = district.votes[0] }
  }

  totals
}
