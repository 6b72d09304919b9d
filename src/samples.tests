// Rules and totals that several modules' tests use.
import ./election { Seats, Votes }
import ./election_rules { Rules }
import ./totals { DistrictTotals, Totals }

const estonia_json: Str = embed "../examples/estonia.json"

pub fn estonia() -> Rules { Rules.parse(estonia_json) }

// Each district is its seats and its votes. The parties are named A, B, C and so on.
pub fn totals_of(council_seats: Seats, districts: [(Seats, List<Votes>)]) -> Totals {
  Totals {
    council_seats,
    parties: List.filled_by(districts[0].1.size, party => "{Char(u8(65 + party))}"),
    districts: List.filled_by(districts.size, at => {
      DistrictTotals { name: "District {at + 1}", seats: districts[at].0, votes: districts[at].1 }
    }),
  }
}
