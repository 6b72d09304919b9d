// Each district's vote totals. The older module adds them up, and both allocations start from them.
import ./election { District, Election, Name, OwnQuota, Party, Seats, Votes }
import ./older { BadAnswer, Older, catch_crash }

pub data Totals { council_seats: Seats, parties: List<Name>, districts: List<DistrictTotals> }
  where districts.sum(district => district.seats) <= council_seats,
    every district in districts { district.votes.size == parties.size }

pub data DistrictTotals {
  name: Name,
  seats: Seats,
  quota: OwnQuota? = none,
  votes: List<Votes>,  // for each party
}

// Takes the older module's totals, as long as no party has lost or gained votes in them.
pub fn Totals.from_older_module(election: Election) -> Totals {
  // Each party has just the votes that its polling stations report.
  claim if succeeds {
    result.districts.size == election.districts.size and every at, district in election.districts {
      every party, name in election.parties {
        result.districts[at].votes.get(party)
          == district.stations.sum(station => station.get(name) else 0)
      }
    }
  }

  rows = catch_crash(() => Older.total(election))
  if rows.size != election.districts.size { fail BadAnswer.wrong_totals }

  var districts = List<DistrictTotals>()
  for at, district in election.districts {
    votes = rows[at]
    if votes.size != election.parties.size { fail BadAnswer.wrong_totals }
    for party, name in election.parties {
      if votes[party] != district.votes_for(name) { fail BadAnswer.wrong_totals }
    }

    districts.push(DistrictTotals {
      name: district.name,
      seats: district.seats,
      quota: district.quota,
      votes,
    })
  }

  Totals { council_seats: election.council_seats, parties: election.parties, districts }
}

// Returns an election with these totals, in which each district has one polling station.
pub fn Totals.as_election(self) -> Election {
  districts = @districts.map(district => {
    var station = Map<Text, Votes>()
    for party, name in @parties { station[name] = district.votes[party] }
    District {
      name: district.name,
      seats: district.seats,
      quota: district.quota,
      stations: [station],
    }
  })

  Election { council_seats: @council_seats, parties: @parties, districts }
}

pub fn Totals.votes_for(self, party: Party) -> Votes {
  require party < @parties.size

  @districts.sum(district => district.votes[party])
}

pub fn Totals.all_votes(self) -> Votes { @districts.sum(district => district.votes.sum()) }
