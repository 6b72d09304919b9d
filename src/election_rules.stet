// The rules of an election, as the user supplies them in a JSON file.
import json { Json }
import ./fraction { Fraction, PositiveFraction, Share }

pub data Rules {
  thresholds: Thresholds,
  quota: QuotaFormula,
  remainder: Remainder,  // the part of a quota that's enough for one more district seat
  divisors: Divisors,
}

pub Rules is Json

// The shares of all votes that a party needs in order to take part in each round.
pub data Thresholds { district: Share, compensation: Share }

pub type Remainder = Fraction where 0 < it.top <= it.bottom, "must be above 0 and at most 1"

pub type QuotaFormula = hare | hagenbach_bischoff | droop

// The divisors begin with `first`, go on by adding `step`, and are each raised to `power`. They
// have to rise, so that a party's figure falls with each seat that it wins.
pub data Divisors { first: RisingList, step: PositiveFraction, power: Power }

pub type RisingList = List<PositiveFraction>
  where it.size > 0 and every at in 1..it.size { it[at - 1].is_below(it[at]) },
    "must have one or more divisors, each above the one before"

// Comparing figures exactly raises them to these terms, so huge ones would never finish.
pub type Power = Fraction
  where 1 <= it.top <= 1000 and it.bottom <= 1000,
    "must be above 0, and equal to a fraction whose terms are at most 1000"

pub fn Rules.parse(source: [u8]) -> Rules { json.decode_strict<Rules>(source) }
