// Finds the ways of splitting votes between two parties that come closest to a boundary.
//
// A boundary is given as a function, `side`, which returns a negative number if the first party
// falls short of it, 0 if it's exactly on it, and a positive number if it's past it. So a boundary
// needn't be a ratio, and with a power such as 0.9 it seldom is.
import ./fraction { Positive, Whole }

// The first party has `votes`, and the second has the rest of `total`.
pub data Split { votes: Whole, total: Positive } where votes <= total

pub fn Split.pair(self) -> List<Whole> { [@votes, @total - @votes] }

// Returns the splits of this total that are just short of the boundary, on it and just past it, as
// far as they exist. Each has one more vote than the one before.
pub fn around(total: Positive, side: fn(Split) -> Int) -> List<Split> {
  claim result.size > 0
  claim every at, split in result { split.total == total and split.votes == result[0].votes + at }
  claim result[0].votes == 0 or side(result[0]) < 0
  claim if result.size > 1 { side(result[1]) >= 0 }

  var votes = last_where(0, total, each => side(Split { votes: each, total }) < 0)
  var splits: List<Split> = [Split { votes, total }]
  while votes < total and side(Split { votes, total }) <= 0 {
    votes += 1
    splits.push(Split { votes, total })
  }

  splits
}

// Returns the one split in lowest terms that's on the boundary, if its total is within the limit.
// Otherwise it returns the closest share on each side. The boundary has to depend only on the
// share.
//
// This walks the Stern-Brocot tree: no share between `short` and `past` has a smaller total than
// their two totals added together.
pub fn closest(limit: Positive, side: fn(Split) -> Int) -> List<Split> {
  var short = Split { votes: 0, total: 1 }, past = Split { votes: 1, total: 1 }
  while short.total <= limit - past.total {
    between = short.plus(past, 1)
    found = side(between)
    if found == 0 { return [between] }
    if found < 0 {
      short = short.toward(past, limit, split => side(split) < 0)
    } else {
      past = past.toward(short, limit, split => side(split) > 0)
    }
  }

  [short, past]
}

fn Split.plus(self, other: Split, times: Whole) -> Split {
  Split { votes: @votes + other.votes * times, total: @total + other.total * times }
}

// Adds the other split as many times as the limit and `is_allowed` permit.
fn Split.toward(self, other: Split, limit: Positive, is_allowed: fn(Split) -> Bool) -> Split {
  most = (limit - @total) / other.total
  @plus(other, last_where(0, most, times => is_allowed(@plus(other, times))))
}

// Returns the last number up to `high` that passes the test, or `low` if none after it does. Once
// a number fails the test, all higher ones have to.
fn last_where(low: Whole, high: Whole, passes: fn(Whole) -> Bool) -> Whole {
  claim result == low or (low < result <= high and passes(result))
  claim if result < high { not passes(result + 1) }

  var last = low, most = high
  while last < most {
    invariant last == low or (low < last <= most and passes(last))
    invariant most <= high and (most == high or (last <= most and not passes(most + 1)))

    middle = most - (most - last) / 2
    if passes(middle) { last = middle } else { most = middle - 1 }
  }

  last
}
