# Notes

## Open questions about the spec
- **Are there candidates?** The spec speaks only of parties, in a district round and a compensation
  round. So there are no personal mandates, and an independent is entered as a party.
- **Does the threshold apply in the districts?** The spec only ties it to compensation seats. The
  rules file gives one threshold for each round, and either may be 0.
- **What if a district's parties earn more seats than it has?** The seats go to those with the most
  quotas left, and equal claims on the last seats are a tie.
- **What does a district tie do to the compensation round?** Its winner moves on to a later divisor.
  So compensation seats are awarded only until a party in such a tie has the highest figure, and the
  rest await the decision too. The decision itself is made outside this program.
- **What if seats remain, and no party reaches the threshold?** No allocation could keep both rule 1
  and rule 3 below, so the election is refused.

## Rules that must always hold
1. Awarded seats plus seats awaiting a tie decision equal the council's size.
2. An exact tie is reported, and is never settled by the order of the input.
3. A party below the threshold gets no compensation seat.
4. No seat is won or lost by rounding.
5. The audit never says that the older module agrees when one of its awards differs, and the award
   that it reports is the first that does.
6. A near tie that the audit builds really is one: its closest totals fall on different sides of a
   decision.
