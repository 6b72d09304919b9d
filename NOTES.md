# Notes

## Rules that must always hold
1. Whatever is decided, awarded seats plus seats awaiting a tie decision equal the council's size.
2. Unless the count is refused, every exact tie is reported, decided or not. A tie is never settled by
   the order of the input, even among parties that a drawn order leaves out.
3. A party below the threshold gets no compensation seat, even by a tie decision, and wherever it
   stands in a drawn order.
4. No seat is won or lost by rounding.
5. The audit never says that the older module agrees when one of its awards differs, and the award
   that it reports is the first that does.
6. A near tie that the audit builds really is one: its closest totals fall on different sides of a
   decision.
7. A tie decision only chooses among the parties that are exactly tied for those seats. It never takes
   back a seat that was awarded without it. The same goes for a drawn order, so a count with no tie is
   the same under any order.
8. Nothing that's given on the command line is silently dropped.

## Other rules

### Input
- An option that's given twice is refused, even with the same value. So is an unknown or repeated field.
- There are no candidates or personal mandates. An independent is entered as a party.
- A party that a polling station leaves out has no votes there. Stations, decisions and the drawn order
  have to spell each name exactly as the election lists it.
- Two names count as the same if they differ only in case, white space at either end, the kind or length
  of a run of white space, how an accent is encoded, or Unicode's default-ignorable characters.
  Look-alike letters from different alphabets stay different.
- A name with a control character, or a mark that changes the direction of text, is refused.
- An election's votes have to add up to less than 2^63, and a number in the rules may have 18 digits,
  or 17 as a percentage.
- The divisors have to rise, and their power has to equal a fraction whose terms are at most 1000.

### The count
- A threshold may be 0, and a party exactly on one passes it. A party with no votes never wins a seat.
- A quota from the rules' formula counts all of the district's votes, including those for parties below
  the threshold, and may be below 1.
- A district may have no seats. One with no votes passes its seats to compensation.
- While a district tie is open, compensation seats are awarded only until a party in it has the highest
  figure. The rest wait too, even those that every decision would give to the same party. A compensation
  tie among other parties can still be decided.
- If seats remain and no party reaches the threshold, the election is refused with no report. The older
  module is still compared with the rounds as far as they go, and a difference is reported in place of
  the refusal.
- A decision goes against the drawn order only if one of its losers comes before one of its winners, so
  it may choose freely among the parties that the order leaves out.
- Parties on one line are in Unicode's order, so "Oak" comes before "ash" and "Ärni". A decided tie is
  sorted by name alone, which puts "Oak" before "Oak & Ash". Other lists are sorted with their figures,
  which puts it after.

### The comparison
- The older module may award the seats of parties that win together, or of a tie's winners, in any order.
- It never reports a tie, and isn't told the decisions or the drawn order. It gives a tied seat to the
  party whose float is highest, and to the one that's listed first only if their floats are equal too.
  It goes against a decision only if it gives a decided seat to a party that lost that tie.
- `compare` stops at the first difference, even if that's a tie, so a later rounding error can go
  unreported. It still lists every decided tie, and every seat that's waiting or can't be filled.
- While a tie is open, the seats are never said to come out the same. They're said to differ only if the
  older module gives a party fewer than it has already won.
- If the older module fails on any election, or gives a wrong total, the command stops with no report.
  If its process dies during a call, Stet's runtime logs a stack trace first. If it dies between calls,
  it's started again and the run goes on.

### The searches
- `invent` and `near-ties` count the refused elections that have no difference, and fail if that's all
  of them.
- `near-ties` builds exact ties, so it exits with 1 for almost any rules.
- In districts of up to 15 seats, it tries each quota at fifty sizes: 2%, 4% and so on to 100% of
  `--votes`, rounded down, skipping 0. Larger districts, and pairs of divisors, get the full size alone.
  At each size it takes the one or two largest totals that come closest, and it tries each total once.
- It tries both thresholds in a council of any size, but never a district's own quota. It leaves out a
  boundary that another rule hides, such as a quota at which P1 is below the threshold. It may also
  leave out a threshold or a remainder that's only a few of the `--votes`, or that would take over 1000
  parties to try, which means one of about 0.2% or less.
- A near tie is at one boundary. None has two parties level on different numbers of quotas, or divisors
  that are skipped for district seats.
- A refused election is one side of a near tie only at the compensation threshold, where one vote
  decides whether anybody qualifies.
