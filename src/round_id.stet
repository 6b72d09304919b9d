// Says which of an election's rounds is meant.
import ./totals { Totals }

// A district is given by its position in the election's list of districts.
pub type RoundId = district(Size) | compensation

// Returns what reports and messages call the round.
pub fn RoundId.label(self, totals: Totals) -> Text {
  match self {
    :district(at) => district_label(totals.districts[at].name)
    :compensation => "compensation"
  }
}

pub fn district_label(name: Str) -> Text { "district {name}" }
