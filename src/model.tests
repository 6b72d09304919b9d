// A slow, plain allocation, written from the rules' words. It lists every bid that a party could
// make, and counts the bids above each one. It shares no arithmetic with the program.
import ./election { Party }
import ./election_rules { Rules }
import ./fraction { Fraction }
import ./totals { DistrictTotals, Totals }

pub data Bid { party: Party, top: i128, bottom: i128 }

pub fn Bid.exceeds(self, other: Bid) -> Bool { @top * other.bottom > other.top * @bottom }

// `won` has each winner with the number of bids above its own, sorted by that and then by party.
pub data Outcome { won: List<(Int, Party)>, tied: List<Party>, tied_seats: Int }

// The winners of a tie get its seats together, after all of the round's other seats.
pub fn Outcome.decided_for(self, winners: [Party]) -> Outcome {
  won = @won + winners.sorted().map(party => (Int(@won.size), party))
  Outcome { won, tied: [], tied_seats: 0 }
}

// Lists every choice of a tie's winners in which no loser comes before a winner in the drawn order.
pub fn allowed_winners(tied: [Party], seats: Int, order: [Party]) -> List<List<Party>> {
  var allowed = List<List<Party>>()
  for chosen in 0..(1 << tied.size) {
    var winners = List<Party>(), losers = List<Party>()
    for bit, party in tied {
      if ((chosen >> bit) & 1) == 1 { winners.push(party) } else { losers.push(party) }
    }

    is_unfair = winners.any(winner => {
      earlier = order[..order.find(winner) else order.size]
      losers.any(loser => earlier.has(loser))
    })

    if winners.size == seats and not is_unfair { allowed.push(winners.sorted()) }
  }

  allowed
}

// A drawn order decides a tie if it leaves no choice.
pub fn Outcome.after_order(self, order: [Party]) -> Outcome {
  allowed = allowed_winners(@tied, @tied_seats, order)
  if allowed.size == 1 { @decided_for(allowed[0]) } else { self }
}

fn contest(bids: [Bid], seats: Int) -> Outcome {
  var outcome = Outcome { won: [], tied: [], tied_seats: 0 }
  for bid in bids {
    above = bids.count(other => other.exceeds(bid))
    level = bids.count(other => other.top * bid.bottom == bid.top * other.bottom)
    if above + level <= seats {
      outcome.won.push((above, bid.party))
    } else if above < seats {
      outcome.tied.push(bid.party)
      outcome.tied_seats = seats - above
    }
  }

  outcome.won.sort()
  outcome
}

fn national(totals: Totals, party: Party) -> Int { totals.districts.sum(each => each.votes[party]) }

pub fn takes_part(totals: Totals, party: Party, threshold: Fraction) -> Bool {
  cast = totals.districts.sum(each => each.votes.sum())
  votes = national(totals, party)
  votes > 0 and votes * threshold.bottom >= cast * threshold.top
}

// Returns none if what the party has left of its quotas is less than the remainder.
pub fn district_bid(rules: Rules, here: DistrictTotals, party: Party, held: Int) -> Bid? {
  cast = here.votes.sum()
  (quota_top, quota_bottom) = match rules.quota {
    :hare => (cast, Int(here.seats))
    :hagenbach_bischoff => (cast, here.seats + 1)
    :droop => (cast / (here.seats + 1) + 1, 1)
  }

  left = here.votes[party] * quota_bottom - held * quota_top
  if left * rules.remainder.bottom < quota_top * rules.remainder.top { return none }
  Bid { party, top: left, bottom: 1 }
}

pub fn district(rules: Rules, totals: Totals, at: Size) -> Outcome {
  here = totals.districts[at]
  var bids = List<Bid>()
  for party, votes in here.votes {
    if votes == 0 or not takes_part(totals, party, rules.thresholds.district) { continue }
    for held in 0..here.seats {
      if district_bid(rules, here, party, held) is some(bid) { bids.push(bid) }
    }
  }

  contest(bids, here.seats)
}

pub fn compensation_bid(rules: Rules, totals: Totals, party: Party, held: Int) -> Bid {
  var divisors: List<Fraction> = rules.divisors.first.map(divisor => Fraction { ..divisor })
  while divisors.size <= held {
    last = divisors[divisors.size - 1]
    step = rules.divisors.step
    divisors.push(
      Fraction.reduced(last.top * step.bottom + step.top * last.bottom, last.bottom * step.bottom)
    )
  }

  (divisor, power) = (divisors[held], rules.divisors.power)
  top = raised(national(totals, party), power.bottom) * raised(divisor.bottom, power.top)
  Bid { party, top, bottom: raised(divisor.top, power.top) }
}

// `held` is each party's district seats, after any ties have been decided.
pub fn compensation(rules: Rules, totals: Totals, held: [Int]) -> Outcome {
  seats = totals.council_seats - held.sum()
  var bids = List<Bid>()
  for party, skipped in held {
    if not takes_part(totals, party, rules.thresholds.compensation) { continue }
    for more in 0..seats {
      bids.push(compensation_bid(rules, totals, party, skipped + more))
    }
  }

  contest(bids, seats)
}

fn raised(base: Int, exponent: Int) -> i128 {
  var product: i128 = 1
  for _ in 0..exponent { product *= base }
  product
}
