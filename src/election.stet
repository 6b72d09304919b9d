// An election as it comes in: the council, its parties, and each polling station's result.
import json { Json }
import unicode
import ./fraction { Fraction, Whole }

pub type Name = Text where is_printable(it), "can't be blank, or have control characters"
pub type Votes = Whole
pub type Seats = Size

// A party's position in the election's list of parties.
pub type Party = Size

pub data Election { council_seats: Seats, parties: List<Name>, districts: List<District> }

pub Election is Json

pub data District {
  name: Name,
  seats: Seats,
  quota: OwnQuota? = none,  // takes the place of the rules' formula
  stations: List<Map<Text, Votes>>,
}

// A district's own quota is a number of votes. It has a reader of its own because a Fraction
// doesn't remember that it was written as a percentage.
pub data OwnQuota { votes: Fraction } where votes.top >= votes.bottom

pub OwnQuota is Shown {
  fn text(self) -> Text { "{@votes}" }
}

pub OwnQuota is FromText {
  is_number = true

  misfit = "must be a number of votes, not a share or a percentage: "
    + "1 or more, such as 128.8 or \"2024/7\", of at most 18 digits"

  fn read(text: Str) -> OwnQuota? {
    votes = try Fraction.read(text)
    if text.ends_with("%") or votes.top < votes.bottom { none } else { OwnQuota { votes } }
  }
}

pub type Mistake =
  | no_seats
  | too_many_district_seats
  | too_many_votes
  | repeated_name(Text)
  | unknown_party(district: Text, party: Text)

pub Mistake is Shown {
  fn text(self) -> LogLine {
    match self {
      :no_seats => "the council has no seats"
      :too_many_district_seats => "the districts have more seats than the council"
      :too_many_votes => "the votes add up to more than {Int.max_value()}"
      :repeated_name(name) => "the name {name} is used twice"
      :unknown_party(district, party) =>
        "{district} has votes for {party}, which isn't in \"parties\""
    }
  }
}

pub fn Election.parse(source: [u8]) -> Election {
  election = json.decode_strict<Election>(source)
  if election.council_seats == 0 { fail Mistake.no_seats }
  if election.districts.sum(district => i128(district.seats)) > election.council_seats {
    fail Mistake.too_many_district_seats
  }

  if election.districts.sum(district => district.votes_cast()) > Int.max_value() {
    fail Mistake.too_many_votes
  }

  check_distinct(election.parties)
  check_distinct(election.districts.map(district => district.name))
  check_parties_are_listed(election)
  election
}

pub fn District.votes_cast(self) -> i128 {
  var total: i128 = 0
  for station in @stations {
    for _, votes in station { total += votes }
  }

  total
}

pub fn District.votes_for(self, party: Str) -> i128 {
  @stations.sum(station => i128(station.get(party) else 0))
}

pub fn is_printable(name: Str) -> Bool {
  not name.is_blank() and not name.char_list().any(char => char.is_unsafe_to_print())
}

// Names that look the same would be confused in a report.
fn check_distinct(names: [Name]) {
  var seen = Set<Text>()
  for name in names {
    if not seen.add(appearance(name)) { fail Mistake.repeated_name(name) }
  }
}

// Leaves out case, invisible characters, and the kind and number of spaces. The invisible ones go
// first, since one may stand between two spaces, or between a letter and its accent.
fn appearance(name: Str) -> Text {
  var visible = ""
  for char in name.chars {
    if not unicode.is_default_ignorable(char) { visible.push_char(char) }
  }

  unicode.name_key(unicode.words(visible).join(" "))
}

fn check_parties_are_listed(election: Election) {
  listed = Set<Text>.of(election.parties)
  for district in election.districts {
    for station in district.stations {
      for party, _ in station {
        if not listed.has(party) { fail Mistake.unknown_party(district.name, party) }
      }
    }
  }
}
