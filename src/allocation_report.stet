// Writes an exact allocation for people to read.
import unicode { Align }
import ./allocation { Allocation }
import ./figure { Figure }
import ./round { Round }
import ./totals { Totals }
import ./wording { entrant_list, name_list, seat_count }

pub fn write(allocation: Allocation, totals: Totals) -> Text {
  var sections = List<Text>()
  for at, district in totals.districts {
    round = allocation.districts[at]
    quota = if round.contest.method is :quotas(size, _) { ", quota {Figure.of(size)}" } else { "" }
    heading = "District {district.name}: {seat_count(district.seats)}{quota}"
    sections.push("{heading}\n{round_lines(round, totals)}")
  }

  last = allocation.compensation
  heading = "Compensation: {seat_count(last.seats_awarded() + last.seats_waiting())}"
  sections.push("{heading}\n{round_lines(last, totals)}")
  sections.push(party_table(allocation, totals))
  decided = allocation.seats_decided()
  by_decision = if decided > 0 { " ({decided} by tie decision)" } else { "" }
  sections.push(
    "{seat_count(totals.council_seats)}: {allocation.seats_awarded()} awarded{by_decision}, "
      + "{allocation.seats_waiting()} awaiting a tie decision\n"
  )

  sections.join("\n")
}

// Parties that win together share a line, since neither comes before the other.
fn round_lines(round: Round, totals: Totals) -> Text {
  var lines = ""
  for awards in round.earned.chunks_by(award => award.rank) {
    winners = entrant_list(awards.map(award => award.winner), round, totals)
    lines.add("  {seat_numbers(awards[0].rank, awards.size)}: {winners}\n")
  }

  match round.ending {
    :complete => {}
    :waiting(waiting) => {
      cause = match waiting.cause {
        :tie => "TIE between"
        :earlier_tie => "WAITING for a district tie, with the lead held by"
      }

      leaders = entrant_list(waiting.leaders, round, totals)
      lines.add("  {seat_numbers(round.earned.size, waiting.seats)}: {cause} {leaders}\n")
    }
    :decided(tie) => {
      tied = entrant_list(tie.leaders, round, totals, sort_key: :name)
      seats = seat_numbers(round.earned.size, tie.winners.size)
      lines.add(
        "  {seats}: DECIDED for {name_list(tie.winners, totals)}, in a tie between {tied}\n"
      )
    }
  }

  lines
}

fn seat_numbers(before: Int, count: Int) -> Text {
  if count == 1 { "{before + 1}" } else { "{before + 1}-{before + count}" }
}

fn party_table(allocation: Allocation, totals: Totals) -> Text {
  var rows: List<List<Text>> = [["Party", "Votes", "District", "Compensation", "Seats"]]
  for party, name in totals.parties {
    district = allocation.district_seats_won(party)
    compensation = allocation.compensation.seats_won(party)
    votes = totals.votes_for(party)
    rows.push([name, "{votes}", "{district}", "{compensation}", "{district + compensation}"])
  }

  unicode.format_table(rows, [Align.left, :right, :right, :right, :right])
}
