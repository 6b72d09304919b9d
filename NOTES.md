# Notes

## Open questions about the spec
- **Are there candidates?** The spec speaks only of parties, in a district round and a compensation
  round. So there are no personal mandates, and an independent is entered as a party.
- **Does the threshold apply in the districts?** The spec only ties it to compensation seats. The
  rules file gives one threshold for each round, and either may be 0.
- **What if a district's parties earn more seats than it has?** The seats go to those with the most
  quotas left, and equal claims on the last seats are a tie.
- **What does a district tie do to the compensation round?** Its winner moves on to a later divisor.
  So compensation seats are awarded only until a party in such a tie has the highest figure, and the
  rest await the decision too, even those that every decision would give to the same party. The
  decision itself is made outside this program.
- **What if seats remain, and no party reaches the threshold?** No allocation could keep both rule 1
  and rule 3 below, so the election is refused. The older module is still compared with the rounds
  as far as they go, and a difference is reported in place of the refusal.
- **Is a refused election one side of a near tie?** Only at the compensation threshold, where one vote
  decides whether anybody qualifies. Anywhere else, both sides have to be allocated.
- **Should a tie count as the older module's fault?** It does, so `near-ties`, which builds exact ties,
  exits with 1 for almost any rules. Its table tells ties apart from rounding errors.
- **Which near ties are wanted?** They're at one boundary each. None has a district's own quota, two
  parties level on different numbers of quotas, or divisors that are skipped for district seats.

## Rules that must always hold
1. Awarded seats plus seats awaiting a tie decision equal the council's size.
2. An exact tie is reported, and is never settled by the order of the input.
3. A party below the threshold gets no compensation seat.
4. No seat is won or lost by rounding.
5. The audit never says that the older module agrees when one of its awards differs, and the award
   that it reports is the first that does.
6. A near tie that the audit builds really is one: its closest totals fall on different sides of a
   decision.

## Other rules
- A party exactly on a threshold passes it. A party with no votes never wins a seat.
- A district's quota counts all of its votes, including those for parties below the threshold.
- A district may have no seats. One with no votes passes its seats to the compensation round.
- Parties with equal figures win together if there's a seat for each. That isn't a tie to decide,
  and the older module may award those seats in any order.
- The older module gives a tied seat to the party that's listed first, so every tie is a difference.
- A comparison that differs also lists every seat that's waiting or can't be filled.
- If the older module fails on one election, `invent` and `near-ties` stop with no report.
- `invent` and `near-ties` count the refused elections that have no difference, and fail if that's
  all of them.
- A party that a polling station leaves out has no votes there. A party that isn't listed is refused,
  as are unknown or repeated fields, names with control characters, and names that differ only in case.
- An election's votes have to add up to less than 2^63, and a number in the rules may have 18 digits,
  or 17 as a percentage.
- The divisors have to rise. Their power has to equal a fraction whose terms are at most 1000, since
  an exact comparison raises the votes to those terms.
- `near-ties` tries both thresholds in a council of any size. It leaves out a boundary that another
  rule hides, such as a quota or a divisor at which P1 is below the threshold. It may also leave out
  a threshold or a remainder that's only a few of the `--votes`, or that would take over 1000 parties
  to try, which means one of about 0.2% or less.
