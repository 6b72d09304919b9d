# Reviews

## 2027-01-07, at db0a99b

No bug was found.

### What was tried
- 10,000 random elections full of ties, with full and partial orders and with good and bad decisions.
  `allocate` and `compare` matched a separate model in Python's exact fractions on every award, tie,
  refusal, first difference and exit code.
- About 2,200 runs of `near-ties` and `invent`, with extreme rules and from 1 to 2^63 - 1 votes. None
  panicked, and each example that they reported came out the same through `--show` and `compare`.
- Files that are cut short, doubled, swapped, linked, piped, or in another encoding; repeated fields;
  odd numbers; Estonian and look-alike names; a full disk; a stray seat_count.py on Python's path.
- Size: `compare` takes 5 s on 80,000 polling stations and 2,012 parties. `near-ties` takes 17 s with
  `--seats 101`, and 87 s with `--seats 200`.

### For the owner to decide
None of these is counted as a bug, but each could mislead a user. The worst is first.

1. **Should a second `--decisions` be refused?** Only the last file is read, as is usual for a repeated
   option, and nothing says so. Put this in pine.json:

       { "districts": { "Harbour": { "tied": ["Pine", "Birch"], "winners": ["Pine"] } } }

   Then `allocate examples/d-hondt.json examples/harbour.json --decisions pine.json --decisions
   examples/order.json` prints "DECIDED for Birch" and exits with 0, so the seat goes to the party that
   the committee decided against. In one file, the same decision and order are refused with exit code 2.

2. **Should `near-ties` try each quota at more than one size of electorate?** Whether a float errs
   depends on the total, so a 0 in its table doesn't clear the older module.
   `near-ties examples/estonia.json --seats 7` prints "0  the parties end up with different seats", as
   it does with 9 and 11 seats. Yet examples/lost-seat.json loses a seat in a council of 7, at a quota
   that this run tries. `--votes 2024` finds it. The boundaries that NOTES.md says are left out can
   only add to this.

3. **Should `compare` go on past a tie that the older module gives to the wrong party?** It's never told
   the order, so it will often go against one, and that hides any rounding error after it. With
   examples/estonia.json, `{ "order": ["Birch"] }` and this election:

       { "council_seats": 8, "parties": ["Pine", "Birch", "Oak"], "districts": [
         { "name": "Village", "seats": 1, "quota": 5, "stations": [{ "Pine": 5, "Birch": 5 }] },
         { "name": "Parish", "seats": 7, "stations": [{ "Pine": 506, "Birch": 1000, "Oak": 518 }] }] }

   it reports only the tie in Village. Pine's lost seat in Parish shows once Birch is listed first in
   `parties`. That can't always be done: NOTES.md says that the older module gives a tied seat to the
   party that's listed first, but rounding may choose another. With examples/d-hondt.json, 2 seats, a
   quota of 5, and B listed first with 3 votes to A's 8, it gives the tied seat to A.

4. **Should a listed party get the seat that it's sure of?** This is the open question in NOTES.md. With
   examples/d-hondt.json, `{ "order": ["Oak"] }`, and 100 votes each for Oak, Birch and Pine in a
   district of 2 seats, both seats stay open and Oak has none, though the ticket puts it ahead of the
   others. The tie is reported and the exit code is 1, so no seat goes astray.
