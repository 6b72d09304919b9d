// Lemmas that show that deciding an earlier tie takes back none of a round's awards. It only lowers
// the figures of parties that hadn't yet led, so each rank that was awarded has the same leaders.
part of round

// Whether every entrant has won as many seats in one list of awards as in the other.
spec fn Contest.gives_alike(self, in_a: [Award], in_b: [Award]) -> Bool {
  in_a.size == in_b.size
    and every entrant in @entrants { entrant.held_after(in_a) == entrant.held_after(in_b) }
}

// Whether the second figure is no higher than the first. A none is the lowest of all.
spec fn is_at_least(high: Ratio?, low: Ratio?) -> Bool {
  below = low else return true
  high is some(above) and not below.exceeds(above)
}

proof fn figure_never_rises(method: Method, votes: Int, held: Int, later: Int) {
  require votes > 0, 0 <= held <= later
  decreases later
  claim is_at_least(method.exact_figure(votes, held), method.exact_figure(votes, later))

  if held < later {
    figure_never_rises(method, votes, held, later - 1)
    figure_falls(method, votes, later - 1)
  }
}

proof fn figures_only_fall(a: Contest, b: Contest, in_a: [Award], in_b: [Award]) {
  require a.may_become(b), a.gives_alike(in_a, in_b)
  claim every one in a.entrants {
    every twin in b.entrants {
      if one.party == twin.party {
        is_at_least(a.figure_after(one, in_a), b.figure_after(twin, in_b))
          and (a.undecided.has(one.party) or one.held_after(in_a) == twin.held_after(in_b))
      }
    }
  } by {
    figure_never_rises(a.method, one.votes, one.held_after(in_a), twin.held_after(in_b))
  }
}

proof fn at_least_is_transitive(high: Ratio?, middle: Ratio?, low: Ratio?) {
  require if high is some(figure) { figure.bottom > 0 }
  require if middle is some(figure) { figure.bottom > 0 }
  require if low is some(figure) { figure.bottom > 0 }
  claim if is_at_least(high, middle) and is_at_least(middle, low) { is_at_least(high, low) }
}

proof fn still_leads(
  a: Contest,
  b: Contest,
  in_a: [Award],
  in_b: [Award],
  one: Entrant,
  twin: Entrant,
) {
  require a.may_become(b), a.gives_alike(in_a, in_b)
  require a.entrants.has(one), b.entrants.has(twin), one.party == twin.party
  require a.is_led_by(one, in_a), not a.undecided.has(one.party)
  claim b.is_led_by(twin, in_b) and one.held_after(in_a) == twin.held_after(in_b)

  figures_only_fall(a, b, in_a, in_b)
}

// A party that has drawn level with a leader was level with it before.
proof fn led_before(
  a: Contest,
  b: Contest,
  in_a: [Award],
  in_b: [Award],
  one: Entrant,
  twin: Entrant,
  leader: Entrant,
) {
  require a.may_become(b), a.gives_alike(in_a, in_b)
  require a.entrants.has(one),
    b.entrants.has(twin),
    one.party == twin.party,
    b.is_led_by(twin, in_b)
  require a.entrants.has(leader), a.is_led_by(leader, in_a), not a.undecided.has(leader.party)
  claim a.is_led_by(one, in_a)

  figures_only_fall(a, b, in_a, in_b)
  (top, own) = (a.figure_after(leader, in_a), a.figure_after(one, in_a))
  prove any rival in b.entrants {
    rival.party == leader.party and b.figure_after(rival, in_b) == top
  }

  at_least_is_transitive(own, b.figure_after(twin, in_b), top)
}

proof fn same_leaders(a: Contest, b: Contest, in_a: [Award], in_b: [Award], leaders: [Entrant]) {
  require a.may_become(b), a.gives_alike(in_a, in_b), a.has_leaders(leaders, in_a)
  require every leader in leaders { not a.undecided.has(leader.party) }
  claim b.has_leaders(leaders, in_b)
  claim every leader in leaders { not b.undecided.has(leader.party) }

  prove every one in a.entrants {
    every twin in b.entrants {
      if one.party == twin.party and a.is_led_by(one, in_a) {
        b.is_led_by(twin, in_b) and one.held_after(in_a) == twin.held_after(in_b)
      }
    }
  } by {
    still_leads(a, b, in_a, in_b, one, twin)
  }

  prove any leader in a.entrants { a.is_led_by(leader, in_a) }
  prove every leader in a.entrants {
    every one in a.entrants {
      every twin in b.entrants {
        if a.is_led_by(leader, in_a) and one.party == twin.party and b.is_led_by(twin, in_b) {
          a.is_led_by(one, in_a)
        }
      }
    }
  } by {
    led_before(a, b, in_a, in_b, one, twin, leader)
  }
}

// Two lists of a contest's leaders have the same parties.
proof fn leaders_agree(contest: Contest, awards: [Award], some_of: [Entrant], others: [Entrant]) {
  require contest.entrants.all_distinct(entrant => entrant.party)
  require contest.has_leaders(some_of, awards), contest.has_leaders(others, awards)
  claim some_of.size == others.size
  claim every party: Party {
    some_of.any(each => each.party == party) == others.any(each => each.party == party)
  }

  leaders_are_counted(contest, some_of, awards)
  leaders_are_counted(contest, others, awards)
}

// A round doesn't stop while there's a seat for each leader, and none is in an open tie.
proof fn serves_leaders(round: Round, from: Int, leaders: [Entrant]) {
  require 0 <= from <= round.earned.size, from + leaders.size <= round.contest.seats
  require round.contest.has_earned(round.earned[..from])
  require round.contest.has_leaders(leaders, round.earned[..from])
  require every leader in leaders { not round.contest.undecided.has(leader.party) }
  claim round.contest.has_rank(round.earned, from, from + leaders.size)

  leaders_are_counted(round.contest, leaders, round.earned[..from])
  if from < round.earned.size {
    next_rank(round.contest, round.earned, from)
  } else if round.unearned() is some(last) {
    leaders_agree(round.contest, round.earned, leaders, last.leaders)
  }
}

// It does stop where they outnumber the seats that are left.
proof fn stops_at_tie(round: Round, from: Int, leaders: [Entrant]) {
  require 0 <= from <= round.earned.size, 0 < round.contest.seats - from < leaders.size
  require round.contest.has_earned(round.earned[..from])
  require round.contest.has_leaders(leaders, round.earned[..from])
  require every leader in leaders { not round.contest.undecided.has(leader.party) }
  claim round.unearned() is some(tie)
    and tie.cause == :tie
    and tie.seats == round.contest.seats - from
  claim every party: Party {
    round.is_last_leader(party) == leaders.any(leader => leader.party == party)
  }

  leaders_are_counted(round.contest, leaders, round.earned[..from])
  if from < round.earned.size { next_rank(round.contest, round.earned, from) }
}

proof fn rank_gives_alike(
  contest: Contest,
  in_a: [Award],
  in_b: [Award],
  from: Int,
  later: Contest,
) {
  require 0 <= from <= in_a.size == in_b.size, contest.gives_alike(in_a[..from], in_b[..from])
  require later.entrants.all_distinct(entrant => entrant.party)
  require later.has_leaders(in_a[from..].map(award => award.winner), in_b[..from])
  require later.has_leaders(in_b[from..].map(award => award.winner), in_b[..from])
  claim contest.gives_alike(in_a, in_b)

  (of_a, of_b) = (in_a[from..].map(award => award.winner), in_b[from..].map(award => award.winner))
  leaders_agree(later, in_b[..from], of_a, of_b)
  prove every one in contest.entrants { one.held_after(in_a) == one.held_after(in_b) } by {
    counts_once(of_a, one.party)
    counts_once(of_b, one.party)
  }
}

proof fn ranks_stand(contest: Contest, awards: [Award], later: Round) {
  require contest.may_become(later.contest),
    contest.has_earned(awards),
    awards.size <= contest.seats
  decreases awards.size
  claim awards.size <= later.earned.size
    and later.contest.has_earned(later.earned[..awards.size])
    and contest.gives_alike(awards, later.earned[..awards.size])

  if awards.last() is some(last) {
    (from, leaders) = (last.rank, awards[last.rank..].map(award => award.winner))
    ranks_stand(contest, awards[..from], later)
    same_leaders(contest, later.contest, awards[..from], later.earned[..from], leaders)
    serves_leaders(later, from, leaders)
    rank_gives_alike(contest, awards, later.earned[..awards.size], from, later.contest)
  }
}
