# Notes

## Rules that must always hold
1. Whatever is decided, awarded seats plus seats awaiting a tie decision equal the council's size.
2. Unless the count is refused, every exact tie is reported, decided or not. A tie is never settled by
   the order of the input, even among parties that a drawn order leaves out.
3. A party below the threshold gets no compensation seat, even by a tie decision, and wherever it
   stands in a drawn order.
4. No seat is won or lost by rounding.
5. The audit never says that the older module agrees when one of its awards differs, and the award
   that it reports is the first that does.
6. A near tie that the audit builds really is one: its closest totals fall on different sides of a
   decision.
7. A tie decision only chooses among the parties that are exactly tied for those seats. It never takes
   back a seat that was awarded without it. The same goes for a drawn order, so a count with no tie is
   the same under any order.
8. Nothing that's given on the command line is silently dropped.

## Other rules
- There are no candidates or personal mandates. An independent is entered as a party.
- Each round has its own threshold, and either may be 0.
- A party exactly on a threshold passes it. A party with no votes never wins a seat.
- A district's quota counts all of its votes, including those for parties below the threshold.
- A district may have no seats. One with no votes passes its seats to the compensation round.
- If a district's parties earn more seats than it has, the seats go to those with the most quotas
  left, and equal claims on the last seats are a tie.
- Parties with equal figures win together if there's a seat for each. That isn't a tie to decide,
  and the older module may award those seats in any order.
- While a district tie is open, compensation seats are awarded only until a party in it has the highest
  figure. The rest wait too, even those that every decision would give to the same party.
- The committee's decisions are entered with `--decisions`, and any tie may be left open. A decided
  seat is an award like any other, so in a district it makes its winner skip a divisor.
- A decision has to name all of the parties in its round's tie, and one winner for each tied seat. One
  that doesn't fit refuses the whole count, as does one for a round that has no tie of its own.
- A decided tie's parties and winners are listed by name, in Unicode's order, so "Oak" comes before
  "ash" and "Ärni".
- A tie in compensation can be decided while a district tie is open, if none of its parties is in that.
- A drawn order decides a tie if it lists at least as many of the tie's parties as there are tied
  seats. They go to those that come first. Such a tie is a decided tie like any other.
- A tie that the order can't fill stays open for all of its seats, even one that a listed party is sure
  of. One decision settles it.
- A decision goes against the order if one of its losers comes before one of its winners, and then it
  refuses the whole count. It may choose freely among the parties that the order leaves out.
- An order that names a party twice, or one that isn't in the election, refuses the whole count, even
  if there's no tie. Names are spelled exactly as in the election. An empty order is the same as none.
- If seats remain and no party reaches the threshold, the election is refused with no report, so its
  ties aren't listed. The older module is still compared with the rounds as far as they go, and a
  difference is reported in place of the refusal.
- The older module never reports a tie, so every open tie is a difference. It gives a tied seat to the
  party whose float is highest, and to the one that's listed first only if their floats are equal too.
  `near-ties` builds exact ties, so it exits with 1 for almost any rules. Its table tells ties apart
  from rounding errors.
- The older module isn't told the decisions or the drawn order. It agrees with a decided tie if it gives
  the winners those seats, in any order, and goes against it only if it gives such a seat to a party
  that lost the tie.
- `compare` stops at the first difference, even if that's a tie, so a later rounding error can go
  unreported.
- A comparison lists every decided tie. One that differs also lists every seat that's waiting or can't
  be filled.
- If the older module fails on one election, `invent` and `near-ties` stop with no report.
- `invent` and `near-ties` count the refused elections that have no difference, and fail if that's
  all of them.
- A party that a polling station leaves out has no votes there. A party that isn't listed is refused,
  as are unknown or repeated fields, and names with control characters or with marks that change the
  direction of text.
- An election's votes have to add up to less than 2^63, and a number in the rules may have 18 digits,
  or 17 as a percentage.
- The divisors have to rise. Their power has to equal a fraction whose terms are at most 1000, since
  an exact comparison raises the votes to those terms.
- `near-ties` tries both thresholds in a council of any size. It leaves out a boundary that another
  rule hides, such as a quota or a divisor at which P1 is below the threshold. It may also leave out
  a threshold or a remainder that's only a few of the `--votes`, or that would take over 1000 parties
  to try, which means one of about 0.2% or less.
- `near-ties` doesn't try a district's own quota.
- A near tie is at one boundary. None has two parties level on different numbers of quotas, or divisors
  that are skipped for district seats.
- A refused election is one side of a near tie only at the compensation threshold, where one vote
  decides whether anybody qualifies. Anywhere else, both sides have to be allocated.
