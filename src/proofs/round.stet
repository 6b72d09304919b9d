// Lemmas about the rounds in round.stet.
part of round

// Whether the lists that `fill` keeps say how each entrant stands after these awards.
spec fn is_current(
  contest: Contest,
  standing: [Entrant],
  figures: [Figure?],
  awards: [Award],
) -> Bool {
  standing.size == contest.entrants.size
    and figures.size == contest.entrants.size
    and (every at, entrant in contest.entrants { standing[at].is_standing_of(entrant, awards) })
    and every at, entrant in standing {
      if figures[at] is some(figure) {
        contest.method.exact_figure(entrant.votes, entrant.held) == figure.value()
      } else {
        contest.method.exact_figure(entrant.votes, entrant.held) is none
      }
    }
}

proof fn highest_are_leaders(
  contest: Contest,
  standing: [Entrant],
  figures: [Figure?],
  awards: [Award],
  positions: [Size],
  leaders: [Entrant],
) {
  require contest.entrants.all_distinct(entrant => entrant.party)
  require is_current(contest, standing, figures, awards)
  require positions.size > 0,
    positions.all_distinct(at => at),
    every at in positions { at < figures.size }
  require every at, figure in figures { positions.has(at) == is_highest(figure, figures) }
  require leaders.size == positions.size,
    every each, at in positions { leaders[each] == standing[at] }
  claim contest.has_leaders(leaders, awards)

  prove every at, entrant in contest.entrants {
    is_highest(figures[at], figures) == contest.is_led_by(entrant, awards)
  }
}

proof fn rank_is_earned(contest: Contest, awards: [Award], earlier: [Award], leaders: [Entrant]) {
  require contest.has_earned(earlier), contest.has_leaders(leaders, earlier)
  require awards.size == earlier.size + leaders.size, awards[..earlier.size] == earlier
  require every at, leader in leaders {
    awards[earlier.size + at].rank == earlier.size
      and awards[earlier.size + at].winner == leader
      and not contest.undecided.has(leader.party)
  }

  claim contest.has_earned(awards)
}

// A rank gives one seat to each party that leads, and none to any other.
proof fn last_rank_adds(contest: Contest, awards: [Award], rank: Int, entrant: Entrant) {
  require contest.entrants.all_distinct(each => each.party), contest.entrants.has(entrant)
  require 0 <= rank <= awards.size
  require contest.has_leaders(awards[rank..].map(award => award.winner), awards[..rank])
  claim entrant.held_after(awards)
    == entrant.held_after(awards[..rank]) + Int(contest.is_led_by(entrant, awards[..rank]))

  leaders = awards[rank..].map(award => award.winner)
  counts_once(leaders, entrant.party)
}

pub proof fn counts_once(entrants: [Entrant], party: Party) {
  require entrants.all_distinct(entrant => entrant.party)
  claim entrants.count(entrant => entrant.party == party)
    == Int(entrants.any(entrant => entrant.party == party))

  if entrants.size > 0 { counts_once(entrants[..entrants.size - 1], party) }
}

proof fn winners_beat(contest: Contest, awards: [Award], entrant: Entrant) {
  require contest.entrants.all_distinct(each => each.party), contest.has_earned(awards)
  require contest.entrants.has(entrant), entrant.votes > 0
  decreases awards.size
  claim every award in awards { contest.beats(award, entrant, awards) }

  if awards.size > 0 {
    rank = awards[awards.size - 1].rank
    earlier = awards[..rank]
    winners_beat(contest, earlier, entrant)
    last_rank_adds(contest, awards, rank, entrant)
    prove every award in earlier { contest.beats(award, entrant, awards) } by {
      still_beats(contest, award, entrant, earlier, awards)
    }

    prove every at in rank..awards.size { contest.beats(awards[at], entrant, awards) } by {
      prove every winner in contest.entrants {
        if awards[at].winner.is_standing_of(winner, earlier)
            and contest.is_led_by(winner, earlier) {
          contest.beats(awards[at], entrant, awards)
        }
      } by {
        leader_beats(contest, awards[at], winner, entrant, earlier, awards)
      }
    }
  }
}

proof fn still_beats(
  contest: Contest,
  award: Award,
  entrant: Entrant,
  earlier: [Award],
  awards: [Award],
) {
  require entrant.votes > 0, contest.beats(award, entrant, earlier)
  require 0 <= entrant.held_after(awards) - entrant.held_after(earlier) <= 1
  claim contest.beats(award, entrant, awards)

  figure_falls(contest.method, entrant.votes, entrant.held_after(earlier))
  if contest.method.exact_figure(award.winner.votes, award.winner.held) is some(winning)
      and contest.figure_after(entrant, earlier) is some(now)
      and contest.figure_after(entrant, awards) is some(next) {
    exceeds_is_transitive(winning, now, next)
  }
}

proof fn leader_beats(
  contest: Contest,
  award: Award,
  winner: Entrant,
  entrant: Entrant,
  earlier: [Award],
  awards: [Award],
) {
  require contest.entrants.has(entrant), entrant.votes > 0
  require award.winner.is_standing_of(winner, earlier), contest.is_led_by(winner, earlier)
  require entrant.held_after(awards)
    == entrant.held_after(earlier) + Int(contest.is_led_by(entrant, earlier))
  claim contest.beats(award, entrant, awards)

  figure_falls(contest.method, entrant.votes, entrant.held_after(earlier))
  if contest.figure_after(winner, earlier) is some(winning)
      and contest.figure_after(entrant, earlier) is some(now)
      and contest.figure_after(entrant, awards) is some(next) {
    exceeds_is_transitive(winning, now, next)
    prove every rival in contest.entrants {
      if contest.figure_after(rival, earlier) is some(other) and other.exceeds(now) {
        winning.exceeds(now)
      }
    }
  }
}

proof fn earned_ranks_never_fall(contest: Contest, awards: [Award]) {
  require contest.has_earned(awards)
  decreases awards.size
  claim every at, award in awards {
    award.rank <= at and every earlier in 0..at { awards[earlier].rank <= award.rank }
  }

  if awards.last() is some(last) { earned_ranks_never_fall(contest, awards[..last.rank]) }
}

proof fn winners_are_entrants(contest: Contest, awards: [Award]) {
  require contest.has_earned(awards)
  decreases awards.size
  claim every award in awards {
    any entrant in contest.entrants { entrant.party == award.winner.party }
  }

  if awards.last() is some(last) { winners_are_entrants(contest, awards[..last.rank]) }
}
