// The phrases that the allocation's report and the comparison's report share.
import ./round { Entrant, Round }
import ./totals { Totals }

// The two differ only if one party's name begins another's. Reports sort a decided tie by name, to
// match its list of winners, and every other list by the whole entry.
pub type SortKey =
  | name         // "Oak (5 / 1), Oak & Ash (5 / 1)"
  | whole_entry  // "Oak & Ash (5 / 1), Oak (5 / 1)", since "&" comes before "("

pub fn seat_count(seats: Int) -> Text {
  if seats == 1 { "1 seat" } else { "{seats} seats" }
}

pub fn name_list(entrants: [Entrant], totals: Totals) -> Text {
  entrants.map(entrant => totals.parties[entrant.party]).sorted().join(", ")
}

// Lists parties with their figures, as in "Oak (491 / 2^0.9)".
pub fn entrant_list(
  entrants: [Entrant],
  round: Round,
  totals: Totals,
  sort_key: SortKey = :whole_entry,
) -> Text {
  entries = match sort_key {
    :name => entrants
      .sorted_by(entrant => totals.parties[entrant.party][..])
      .map(entrant => with_figure(entrant, round, totals))
    :whole_entry => entrants.map(entrant => with_figure(entrant, round, totals)).sorted()
  }

  entries.join(", ")
}

fn with_figure(entrant: Entrant, round: Round, totals: Totals) -> Text {
  "{totals.parties[entrant.party]} ({round.contest.method.formula(entrant.votes, entrant.held)})"
}
