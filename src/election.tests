import random { Rng }
import ./fraction { Fraction }
import ./totals { Totals }

const town: Str = embed "../examples/town.json"

test "an election is read" {
  election = Election.parse(town)
  expect election.council_seats == 13 and election.parties == ["Pine", "Birch", "Oak", "Rowan"]
  expect election.districts.map(district => district.votes_cast()) == [2283, 1966]
}

test "the districts may have all of the council's seats, but no more" {
  expect Election.parse(town.replace("13", "11")).council_seats == 11
  expect Election.parse(town.replace("13", "10")) fails Mistake.too_many_district_seats
  expect Election.parse(town.replace("13", "0")) fails Mistake.no_seats
}

test "names have to be distinct and known" {
  expect Election.parse(town.replace(`"Rowan"]`, `"Rowan", "oak "]`)) fails Mistake.repeated_name(
    "oak "
  )
  expect Election.parse(town.replace("Old Town", "Harbour")) fails Mistake.repeated_name("Harbour")
  expect Election.parse(town.replace(`"Oak": 231`, `"Ash": 231`)) fails Mistake.unknown_party(
    "Old Town",
    "Ash",
  )
}

test "votes are whole numbers, given once, whose total fits" {
  bad = each("-1", "1.5", `1, "Pine": 2`)
  expect Election.parse(town.replace("610", bad)) fails json.Error { .. }
  expect Election.parse(town.replace("610", "{Int.max_value()}")) fails Mistake.too_many_votes
}

test "a name that could hide or forge a line of a report is refused" {
  bad = each(" ", `a\nb`, `\u001b[2J`)
  expect Election.parse(town.replace("Harbour", bad)) fails json.Error {
    path: "districts[0].name",
    ..,
  }
}

// Returns the quota that the count is given for Harbour, or none if the file is refused for it.
fn quota_read_from(written: Str) -> Text? {
  source = town.replace(`"Harbour"`, `"Harbour", "quota": ` + written)
  election = Election.parse(source) catch json.Error { path: "districts[0].quota", .. } {
    return none
  }

  quota = Totals.from_older_module(election).districts[0].quota else panic("it has a quota")
  "{quota}"
}

fn expect_only_votes_accepted(hundredths: Whole) {
  decimal = "{hundredths / 100}.{(hundredths % 100).zero_pad(2)}"
  votes: Text? = if hundredths >= 100 { "{Fraction.reduced(hundredths, 100)}" } else { none }
  expect quota_read_from(decimal) == votes
  expect quota_read_from(json.quote(decimal)) == votes
  expect quota_read_from(json.quote("{hundredths}/100")) == votes
  expect quota_read_from(json.quote("{hundredths}%")) is none
  expect quota_read_from(json.quote("{decimal}%")) is none
}

test "in any notation, a district's quota is accepted just if it's one vote or more" (
  hundredths: Whole,
) {
  expect_only_votes_accepted(hundredths)
}

test "the same holds on each side of one vote" {
  expect_only_votes_accepted(each(1, 99, 100, 101, 12_880))
  expect quota_read_from("0.99999999999999999") is none
}

// Returns the characters with this property that a name may have.
fn allowed_chars(has_property: fn(Char) -> Bool) -> List<Char> {
  var chars = List<Char>()
  for code in 0..=0x10ffff {
    char = Char.of(u32(code)) else continue
    if has_property(char) and not char.is_unsafe_to_print() { chars.push(char) }
  }

  chars
}

const invisibles: List<Char> = allowed_chars(char => unicode.is_default_ignorable(char))
const spaces: List<Char> = allowed_chars(char => char.is_space())

fn some_of(edit rng: Rng, chars: [Char], fewest: Int) -> Text {
  List.filled_by(rng.between(fewest, 2), _ => "{chars[rng.below(chars.size)]}").join("")
}

// Types the name in another way that a reader would take for the same.
fn retyped(edit rng: Rng, name: Str) -> Text {
  spaced = some_of(edit rng, spaces, 0)
    + name.replace(" ", some_of(edit rng, spaces, 1))
    + some_of(edit rng, spaces, 0)
  cased = if rng.below(2) == 0 { unicode.upper(spaced) } else { spaced }
  accented = if rng.below(2) == 0 { unicode.nfd(cased) } else { cased }
  var typed = some_of(edit rng, invisibles, 0)
  for char in accented.chars { typed.add("{char}{some_of(edit rng, invisibles, 0)}") }
  typed
}

// No two of these are the same name. The last begins with a Cyrillic letter.
const plain_names: List<Text> = ["Põld 200", "Põld200", "Põ ld 200", "Pold 200", "\u{420}old 200"]

test "however they're typed, two names are refused just if they're the same name" (seed: Int) {
  var rng = random.new(seed)
  for first in plain_names {
    for second in plain_names {
      (one, other) = (retyped(edit rng, first), retyped(edit rng, second))
      parties = town.replace("Pine", one).replace("Oak", other)
      districts = town.replace("Harbour", one).replace("Old Town", other)
      if first == second {
        expect Election.parse(parties) fails Mistake.repeated_name(_)
        expect Election.parse(districts) fails Mistake.repeated_name(_)
      } else {
        expect Election.parse(parties).parties == [one, "Birch", other, "Rowan"]
        expect Election.parse(districts).districts.map(district => district.name) == [one, other]
      }
    }
  }
}

test "no invisible character or kind of space makes a new name" {
  for char in invisibles + spaces {
    twin = "Old {char} Town"
    expect Election.parse(town.replace("Harbour", twin)) fails Mistake.repeated_name("Old Town")
  }
}
