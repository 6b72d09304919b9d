// Lemmas about the rounds in round.stet.
part of round

// Whether the lists that `fill` keeps say how each entrant stands after these awards.
spec fn is_current(
  contest: Contest,
  standing: [Entrant],
  figures: [Figure?],
  awards: [Award],
) -> Bool {
  standing.size == contest.entrants.size
    and figures.size == contest.entrants.size
    and (every at, entrant in contest.entrants { standing[at].is_standing_of(entrant, awards) })
    and every at, entrant in standing {
      if figures[at] is some(figure) {
        contest.method.exact_figure(entrant.votes, entrant.held) == figure.value()
      } else {
        contest.method.exact_figure(entrant.votes, entrant.held) is none
      }
    }
}

proof fn highest_are_leaders(
  contest: Contest,
  standing: [Entrant],
  figures: [Figure?],
  awards: [Award],
  positions: [Size],
  leaders: [Entrant],
) {
  require contest.entrants.all_distinct(entrant => entrant.party)
  require is_current(contest, standing, figures, awards)
  require positions.size > 0,
    positions.all_distinct(at => at),
    every at in positions { at < figures.size }
  require every at, figure in figures { positions.has(at) == is_highest(figure, figures) }
  require leaders.size == positions.size,
    every each, at in positions { leaders[each] == standing[at] }
  claim contest.has_leaders(leaders, awards)

  prove every at, entrant in contest.entrants {
    is_highest(figures[at], figures) == contest.is_led_by(entrant, awards)
  }

  prove leaders.all_distinct(leader => leader.party)
}

proof fn rank_is_earned(contest: Contest, awards: [Award], earlier: [Award], leaders: [Entrant]) {
  require contest.has_earned(earlier), contest.has_leaders(leaders, earlier)
  require awards.size == earlier.size + leaders.size, awards[..earlier.size] == earlier
  require every at, leader in leaders {
    awards[earlier.size + at].rank == earlier.size
      and awards[earlier.size + at].winner == leader
      and not contest.undecided.has(leader.party)
  }

  claim contest.has_earned(awards)

  prove leaders.size > 0
  prove awards[earlier.size..].map(award => award.winner) == leaders
}
