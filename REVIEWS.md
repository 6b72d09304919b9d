# Reviews

## 2027-01-07, at db0a99b

No bug was found.

### What was tried
- 10,000 random elections full of ties, with full and partial orders and with good and bad decisions.
  `allocate` and `compare` matched a separate model in Python's exact fractions on every award, tie,
  refusal, first difference and exit code.
- About 2,200 runs of `near-ties` and `invent`, with extreme rules and from 1 to 2^63 - 1 votes. None
  panicked, and each example that they reported came out the same through `--show` and `compare`.
- Files that are cut short, doubled, swapped, linked, piped, or in another encoding; repeated fields;
  odd numbers; Estonian and look-alike names; a full disk; a stray seat_count.py on Python's path.
- Size: `compare` takes 5 s on 80,000 polling stations and 2,012 parties. `near-ties` takes 17 s with
  `--seats 101`, and 87 s with `--seats 200`.

### For the owner to decide
None of these is counted as a bug, but each could mislead a user. The worst is first.

1. **Should a second `--decisions` be refused?** Only the last file is read, as is usual for a repeated
   option, and nothing says so. Put this in pine.json:

       { "districts": { "Harbour": { "tied": ["Pine", "Birch"], "winners": ["Pine"] } } }

   Then `allocate examples/d-hondt.json examples/harbour.json --decisions pine.json --decisions
   examples/order.json` prints "DECIDED for Birch" and exits with 0, so the seat goes to the party that
   the committee decided against. In one file, the same decision and order are refused with exit code 2.

2. **Should `near-ties` try each quota at more than one size of electorate?** Whether a float errs
   depends on the total, so a 0 in its table doesn't clear the older module.
   `near-ties examples/estonia.json --seats 7` prints "0  the parties end up with different seats", as
   it does with 9 and 11 seats. Yet examples/lost-seat.json loses a seat in a council of 7, at a quota
   that this run tries. `--votes 2024` finds it. The boundaries that NOTES.md says are left out can
   only add to this.

3. **Should `compare` go on past a tie that the older module gives to the wrong party?** It's never told
   the order, so it will often go against one, and that hides any rounding error after it. With
   examples/estonia.json, `{ "order": ["Birch"] }` and this election:

       { "council_seats": 8, "parties": ["Pine", "Birch", "Oak"], "districts": [
         { "name": "Village", "seats": 1, "quota": 5, "stations": [{ "Pine": 5, "Birch": 5 }] },
         { "name": "Parish", "seats": 7, "stations": [{ "Pine": 506, "Birch": 1000, "Oak": 518 }] }] }

   it reports only the tie in Village. Pine's lost seat in Parish shows once Birch is listed first in
   `parties`. That can't always be done: NOTES.md says that the older module gives a tied seat to the
   party that's listed first, but rounding may choose another. With examples/d-hondt.json, 2 seats, a
   quota of 5, and B listed first with 3 votes to A's 8, it gives the tied seat to A.

4. **Should a listed party get the seat that it's sure of?** This is the open question in NOTES.md. With
   examples/d-hondt.json, `{ "order": ["Oak"] }`, and 100 votes each for Oak, Birch and Pine in a
   district of 2 seats, both seats stay open and Oak has none, though the ticket puts it ahead of the
   others. The tie is reported and the exit code is 1, so no seat goes astray.

## 2027-01-07, second review, at b2dbf3b

One small bug was found, in an exit code. No seat, tie or comparison was wrong.

### What was tried
This review looked where the one above didn't. Its four points still stand.
- 5,000 elections with totals a vote or two from a boundary, at up to about 10^18 votes, many with a
  district's own quota. A separate exact model and direct calls of the older module confirmed every
  award, the parties' table, the first difference, its effect and its printed float. The printed sums
  were worked out again, and rank the parties as the report does.
- All 112,619 elections of 300 `near-ties` runs, under ordinary rules with up to 17 seats, listed by a
  scratch copy of the program. The committed program's tables and example numbers matched the model.
  No threshold, quota or pair of divisors was missing, beyond those that NOTES.md allows.
- The release build: through a link, with an empty or misleading environment, with closed streams, and
  16 runs at once. The Python process was killed, and paused for 75 s. The command was interrupted.
- Votes and quotas in other notations, nulls, repeated keys in a station or in the decisions, and
  misplaced or empty options.
- Time: `near-ties --seats 101` takes 6 s with a power of 0.9, but about 95 s with 0.913 or 0.999.

### Bugs
1. **If the older module's process dies during a call, the command panics and exits with 101.** This
   needs a kill or a crash, as when a machine runs out of memory. No input file was found to cause it.
   Kill the python3 process under a running command:

       tmp/main invent examples/estonia.json --count 100000 & p=$!
       sleep 1; kill -9 $(pgrep -P $(pgrep -P $p)); wait $p; echo $?

   It should say that the older module failed and exit with 3, since README.md gives "3 if the older
   module fails" and has no code 101. In 3 of 6 tries it printed "stopped: Panic at
   std/foreign.stet:193" with a stack trace, and exited with 101. The release build does that too. In
   the other tries it printed a warning, started a new process and finished its report.

### For the owner to decide
1. **Should a district's own quota be refused if it's written as a percentage?** It's read as that part
   of one vote, though a threshold's percentage is a share of the votes. Add `"quota": "14%"` to Parish
   in examples/lost-seat.json. With examples/estonia.json, `allocate` gives Birch all 7 seats on 49% of
   the votes and exits with 0, and `compare` says "Every award agrees". The only sign is "quota 0.14"
   in `allocate`'s heading and sums. README.md does say that this quota is a number of votes.

2. **Should `near-ties` try a district's own quota?** NOTES.md says that it doesn't, and that can hide a
   lost seat. With examples/estonia.json changed to `"quota": "droop"`, its table shows no rounding
   error, at the default `--votes` and at four others from 1,000 to 1,000,000. Yet under those rules,
   `compare` finds that floats cost Pine a seat here:

       { "council_seats": 8, "parties": ["Pine", "Birch"], "districts": [
         { "name": "Parish", "seats": 8, "quota": 128.8, "stations": [{ "Pine": 483, "Birch": 600 }] }] }
