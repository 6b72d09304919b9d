// Each command in turn, and then failures of the older module. The other tests of the commands are
// in main_input.tests and main_decisions.tests.
import sim
import server/scenarios { CommandResult, run_command, write_file }
import ./commands { refusal, text_of, with_tool }
import ./election { Votes }
import ./older { Older, OlderAllocation }

// Checks that each election which a survey reports differs in the same way on its own.
fn expect_repeatable(command: Str) {
  survey = run_command(command)
  expect survey.exit_code == 1
  examples = survey.stdout.split_text("\nElection ").list()[1..]
  expect not examples.is_empty()
  for example in examples {
    write_file("shown", run_command("{command} --show {example.cut(':').0}").stdout)
    expect run_command("compare estonia.json shown")
      == CommandResult { exit_code: 1, stdout: example.cut('\n').1 else "" }
  }
}

// Passes calls on to the real module, until one panics as it would if the module's process died.
type Dying { fatal_call: Int }

fn Dying.is_due(self) -> Bool {
  Older.total.calls.size + Older.allocate.calls.size + 1 == @fatal_call
}

Dying is Older {
  fn total(self, election: Election) -> List<List<Votes>> {
    if @is_due() { panic("the process ended") }
    Older.total(election)
  }

  fn allocate(self, rules: Rules, totals: Totals) -> OlderAllocation {
    if @is_due() { panic("the process ended") }
    Older.allocate(rules, totals)
  }
}

test "allocate prints every award, and exits with 1 if there's a tie" with scenarios {
  with_tool(() => {
    expect run_command("allocate estonia.json town.json")
      == CommandResult { stdout: text_of("town-seats.txt") }

    tied = run_command("allocate estonia.json tie.json")
    expect tied.exit_code == 1
      and tied.stdout.contains("1: TIE between A (5 / 1^0.9), B (5 / 1^0.9)")
  })
}

test "allocate follows a Droop quota and modified Sainte-Laguë divisors" with scenarios {
  with_tool(() => {
    counted = run_command("allocate sainte-lague.json on-threshold.json")
    expect counted.exit_code == 0 and counted.stdout == """
      District Parish: 9 seats, quota 101
        1: Pine (560 / 101 - 0)
        2: Pine (560 / 101 - 1)
        3: Pine (560 / 101 - 2)
        4: Birch (341 / 101 - 0)
        5: Pine (560 / 101 - 3)
        6: Birch (341 / 101 - 1)
        7: Pine (560 / 101 - 4)
        8: Birch (341 / 101 - 2)

      Compensation: 7 seats
        1: Pine (560 / 11)
        2: Birch (341 / 7)
        3: Pine (560 / 13)
        4: Birch (341 / 9)
        5: Pine (560 / 15)
        6: Oak (50 / 1.4)
        7: Pine (560 / 17)

      Party  Votes  District  Compensation  Seats
      Pine     560         5             4      9
      Birch    341         3             2      5
      Oak       50         0             1      1
      Rowan     49         0             0      0

      15 seats: 15 awarded, 0 awaiting a tie decision

      """
  })
}

test "allocate prints no district's awards if nobody may have the remaining seats" with scenarios {
  with_tool(() => {
    write_file(
      "strict",
      text_of("estonia.json").replace(`"compensation": "5%"`, `"compensation": "60%"`),
    )
    expect run_command("allocate strict nobody-has-60.json")
      == refusal("seats remain for compensation, but no party with votes reaches the threshold")
  })
}

test "compare exits with 0 if every award agrees, and with 1 if not" with scenarios {
  with_tool(() => {
    expect run_command("compare estonia.json town.json")
      == CommandResult { stdout: "Every award agrees, for 13 seats.\n" }

    tied = run_command("compare estonia.json tie.json")
    expect tied.exit_code == 1 and tied.stdout.contains("older:  B (float 5)")
  })
}

test "compare finds a seat that's lost at a district's own quota" with scenarios {
  with_tool(() => {
    write_file("droop", text_of("estonia.json").replace("hare", "droop"))
    compared = run_command("compare droop own-quota.json")
    expect compared.exit_code == 1 and compared.stdout == """
      The first award that differs is seat 8 in district Parish.
        older:  no award
        exact:  Pine (483 / 128.8 - 3)
        effect: the parties end up with different seats
          Pine: older 3, exact 4
          Birch: older 5, exact 4

      """
  })
}

test "the older module's rounding can give a tied seat to the second party" with scenarios {
  with_tool(() => {
    compared = run_command("compare d-hondt.json uneven-floats.json")
    expect compared.exit_code == 1 and compared.stdout == """
      The first award that differs is seat 2 in district Parish.
        older:  Pine (float 0.6000000000000001)
        exact:  a tie for 1 seat between Birch (3 / 5 - 0), Pine (8 / 5 - 1)
        effect: the older module settles an exact tie
          Pine: older 2, exact 1

      """
  })
}

test "seats that the older module gives when nobody qualifies are a difference" with scenarios {
  with_tool(() => {
    // Each party has half of the votes, and as a float this threshold is a half too.
    write_file("majority", text_of("estonia.json").replace("5%", "0.500000000000000001"))
    compared = run_command("compare majority tie.json")
    expect compared.exit_code == 1 and compared.stdout == """
      The first award that differs is seat 1 in compensation.
        older:  B (float 5)
        exact:  no award
        effect: the parties end up with different seats
          B: older 1, exact 0
        also:   1 seat can't be filled, as no party reaches the compensation threshold

      """
  })
}

test "an invented election that differs can be shown, and compared again" with scenarios {
  with_tool(() => expect_repeatable("invent estonia.json --count 50 --votes 500 --seed 7"))
}

test "invent shows the same election whatever the count is" with scenarios {
  with_tool(() => {
    expect run_command("invent estonia.json --count {each(2, 10)} --show 10")
      == CommandResult { stdout: text_of("tenth-invented.json") }
  })
}

test "invent exits with 0 only if it compared some elections, and all agreed" with scenarios {
  with_tool(() => {
    agreed = run_command("invent estonia.json --count 20 --votes 1000000000")
    expect agreed.exit_code == 0
      and agreed.stdout.starts_with("20  elections\n20  every award agrees\n")

    write_file("strict", text_of("estonia.json").replace("5%", "100%"))
    expect run_command("invent strict --count 20 --votes 1000000000")
      == refusal("these rules and options give no election that can be allocated")
  })
}

test "near-ties counts each verdict, and reports the first difference of each kind" with scenarios {
  with_tool(() => {
    survey = run_command("near-ties estonia.json --seats 7")
    expect survey.exit_code == 1 and survey.stdout == """
      4449  elections
      4408  every award agrees
         5  the parties end up with different seats
         5  the awards differ, but the seats come out the same
        11  the older module settles an exact tie
         0  the awards differ, and the final seats await a tie decision
        20  both leave seats unfilled, as no party reaches the threshold

      The first election with each kind of difference follows. --show N prints its votes.

      Election 272: 2 parties close to level, in a district of 1
      The first award that differs is seat 1 in compensation.
        older:  P1 (float 50000)
        exact:  a tie for 1 seat between P1 (50000 / 1^0.9), P2 (50000 / 1^0.9)
        effect: the older module settles an exact tie
          P1: older 1, exact 0

      Election 2894: P1 at the quota for its seat 4, in a district of 6
      The first award that differs is seat 6 in district D1.
        older:  no award
        exact:  P1 (62500 / (50000/3) - 3)
        effect: the awards differ, but the seats come out the same

      Election 3551: P1 at the quota for its seat 2, in a district of 7
      The first award that differs is seat 7 in district D1.
        older:  no award
        exact:  P1 (20000 / (80000/7) - 1)
        effect: the parties end up with different seats
          P1: older 1, exact 2
          P2: older 6, exact 5

      """
  })
}

test "a near tie that differs can be shown, and compared again" with scenarios {
  with_tool(() => {
    expect_repeatable("near-ties estonia.json --seats 7")
    expect run_command("near-ties estonia.json --seats 1 --show 1000")
      == refusal("--show is past the last of the 276 elections")
  })
}

test "near ties find a lost seat in a small council" with scenarios {
  with_tool(() => {
    survey = run_command("near-ties estonia.json --seats {each(7, 9, 11)}")
    expect survey.stdout.contains("effect: the parties end up with different seats")
  })
}

test "a failure of the older module exits with 3" with scenarios {
  with_tool(() => {
    write_file("steep", text_of("estonia.json").replace("0.9", "1000"))
    failed = run_command("compare steep town.json")
    expect failed.exit_code == 3
      and failed.stderr.starts_with("seat-audit: the older module failed: ")
  })
}

test "any command exits with 3 and no report, whichever call the older module dies in"
    with scenarios {
  (command, calls) = each(
    ("allocate estonia.json town.json", 1),
    ("compare estonia.json town.json", 2),
    ("invent estonia.json --count 3", 6),
    ("near-ties estonia.json --seats 1 --votes 1", 4),
  )

  sim.allow_panics(1)
  with Older = Dying { fatal_call: each(1..=calls) } {
    with_tool(() => {
      failed = run_command(command)
      expect failed.exit_code == 3 and failed.stdout == ""
      expect failed.stderr.contains("seat-audit: the older module failed: ")
    })
  }
}
