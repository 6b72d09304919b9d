import ./election_rules { Divisors }
import ./fraction { Fraction }

fn d_hondt() -> Method {
  one = Fraction.whole(1)
  :divisors(Divisors { first: [one], step: one, power: one })
}

fn fill(seats: Seats, votes: [Votes], method: Method, undecided: [Party] = []) -> Round {
  entrants = List.filled_by(votes.size, party => Entrant { party, votes: votes[party], held: 0 })
  Round.fill(Contest { seats, entrants, method, undecided })
}

test "each seat goes to the highest figure" {
  round = fill(8, [100_000, 80_000, 30_000, 20_000], d_hondt())
  expect round.winners() == [0, 1, 0, 1, 0, 2, 1, 0] and round.ending is :complete
}

test "equal figures win together if there's a seat for each" {
  round = fill(3, [200, 100], d_hondt())
  expect round.winners() == [0, 0, 1] and round.ending is :complete
  expect round.all_awards().map(award => award.rank) == [0, 1, 1]
}

test "three parties that tie for two seats get neither" {
  round = fill(3, [100, 200, 100, 99], d_hondt())
  expect round.winners() == [1] and round.ending is :waiting(Waiting { seats: 2, cause: :tie, .. })
  expect [0, 1, 2, 3].map(party => round.keeps_waiting(party)) == [true, true, true, false]
}

test "a district keeps the seats that nobody has the quota for" {
  method = Method.quotas(Fraction.whole(100), Fraction { top: 3, bottom: 4 })
  round = fill(4, [175, 174, 51], method)
  expect round.winners() == [0, 1, 0] and round.ending is :complete
}

test "awards stop when a party in an earlier tie takes the lead" {
  round = fill(5, [500, 200], d_hondt(), undecided: [1])
  expect round.winners() == [0, 0]
  expect round.ending is :waiting(Waiting { seats: 3, cause: :earlier_tie, .. })
  expect round.keeps_waiting(1) and not round.keeps_waiting(0)
}

test "a decision's winners get the tied seats together, and the tie is kept" {
  tied = fill(3, [100, 200, 100, 99], d_hondt())
  :waiting(tie) = tied.ending else panic("three parties tie for two seats")
  winners = tie.leaders.filter(leader => leader.party != 0)
  round = tied.decided_for(winners)
  expect round.winners() == [1, 1, 2] and round.all_awards().map(award => award.rank) == [0, 1, 1]
  expect round.seats_waiting() == 0 and round.seats_decided() == 2
  expect round.ending == :decided(DecidedTie { leaders: tie.leaders, winners })
  expect round.earned == tied.earned and not round.keeps_waiting(0)
}
