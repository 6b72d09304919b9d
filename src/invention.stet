// Invents elections. The same seed and number always give the same one.
import random { Rng }
import ./election { District, Election, Name, Seats, Votes }
import ./fraction { Positive }

// The largest council to make, and about the most votes.
pub data Scale { seats: CouncilSize, votes: Positive }

pub type CouncilSize = Int where 1 <= it <= Size.max_items()

pub fn invent(scale: Scale, seed: Int, number: Positive) -> Election {
  var rng = random.stream(seed, number)
  council_seats = rng.between(1, scale.seats)
  parties = party_names(rng.between(2, 8))
  district_count = rng.between(1, 6)
  station_count = rng.between(1, 4)

  // Small electorates tie more often, and weak parties land near the threshold.
  electorate = scale.votes >> rng.below(8)
  most_at_station = electorate / (parties.size * district_count * station_count)
  ceilings = parties.map(_ => max(most_at_station / rng.between(1, 8), 1))

  var districts = List<District>()
  most_seats = council_seats / district_count
  for at in 0..district_count {
    seats = rng.between(most_seats / 2, most_seats)
    stations = List.filled_by(station_count, _ => station(edit rng, parties, ceilings))
    districts.push(District { name: "D{at + 1}", seats, stations })
  }

  Election { council_seats, parties, districts }
}

pub fn party_names(count: Size) -> List<Name> { List.filled_by(count, at => "P{at + 1}") }

fn station(edit rng: Rng, parties: [Name], ceilings: [Int]) -> Map<Text, Votes> {
  var votes = Map<Text, Votes>()
  for at, party in parties { votes[party] = rng.between(0, ceilings[at]) }
  votes
}
