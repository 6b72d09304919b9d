import ./fraction { Fraction }
import ./totals { Totals }

const town: Str = embed "../examples/town.json"

test "an election is read" {
  election = Election.parse(town)
  expect election.council_seats == 13 and election.parties == ["Pine", "Birch", "Oak", "Rowan"]
  expect election.districts.map(district => district.votes_cast()) == [2283, 1966]
}

test "the districts may have all of the council's seats, but no more" {
  expect Election.parse(town.replace("13", "11")).council_seats == 11
  expect Election.parse(town.replace("13", "10")) fails Mistake.too_many_district_seats
  expect Election.parse(town.replace("13", "0")) fails Mistake.no_seats
}

test "names have to be distinct and known" {
  expect Election.parse(town.replace(`"Rowan"]`, `"Rowan", "oak "]`)) fails Mistake.repeated_name(
    "oak "
  )
  expect Election.parse(town.replace("Old Town", "Harbour")) fails Mistake.repeated_name("Harbour")
  expect Election.parse(town.replace(`"Oak": 231`, `"Ash": 231`)) fails Mistake.unknown_party(
    "Old Town",
    "Ash",
  )
}

test "votes are whole numbers, given once, whose total fits" {
  bad = each("-1", "1.5", `1, "Pine": 2`)
  expect Election.parse(town.replace("610", bad)) fails json.Error { .. }
  expect Election.parse(town.replace("610", "{Int.max_value()}")) fails Mistake.too_many_votes
}

test "a name that could hide or forge a line of a report is refused" {
  bad = each(" ", `a\nb`, `\u001b[2J`)
  expect Election.parse(town.replace("Harbour", bad)) fails json.Error {
    path: "districts[0].name",
    ..,
  }
}

// Returns the quota that the count is given for Harbour, or none if the file is refused for it.
fn quota_read_from(written: Str) -> Text? {
  source = town.replace(`"Harbour"`, `"Harbour", "quota": ` + written)
  election = Election.parse(source) catch json.Error { path: "districts[0].quota", .. } {
    return none
  }

  quota = Totals.from_older_module(election).districts[0].quota else panic("it has a quota")
  "{quota}"
}

fn expect_only_votes_accepted(hundredths: Whole) {
  decimal = "{hundredths / 100}.{(hundredths % 100).zero_pad(2)}"
  votes: Text? = if hundredths >= 100 { "{Fraction.reduced(hundredths, 100)}" } else { none }
  expect quota_read_from(decimal) == votes
  expect quota_read_from(json.quote(decimal)) == votes
  expect quota_read_from(json.quote("{hundredths}/100")) == votes
  expect quota_read_from(json.quote("{hundredths}%")) is none
  expect quota_read_from(json.quote("{decimal}%")) is none
}

test "in any notation, a district's quota is accepted just if it's one vote or more" (
  hundredths: Whole,
) {
  expect_only_votes_accepted(hundredths)
}

test "the same holds on each side of one vote" {
  expect_only_votes_accepted(each(1, 99, 100, 101, 12_880))
  expect quota_read_from("0.99999999999999999") is none
}
