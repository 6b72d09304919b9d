// Each command in turn, and then failures of the older module. The other tests of the commands are
// in main_input.tests and main_decisions.tests.
import sim
import server/scenarios { CommandResult, run_command, write_file }
import ./commands { refusal, text_of, with_tool }
import ./election { Votes }
import ./older { Older, OlderAllocation }

// Checks that each election which a survey reports differs in the same way on its own.
fn expect_repeatable(command: Str) {
  survey = run_command(command)
  expect survey.exit_code == 1
  examples = survey.stdout.split_text("\nElection ").list()[1..]
  expect not examples.is_empty()
  for example in examples {
    write_file("shown", run_command("{command} --show {example.cut(':').0}").stdout)
    expect run_command("compare estonia.json shown")
      == CommandResult { exit_code: 1, stdout: example.cut('\n').1 else "" }
  }
}

// Passes calls on to the real module, until one panics as it would if the module's process died.
type Dying { fatal_call: Int }

fn Dying.is_due(self) -> Bool {
  Older.total.calls.size + Older.allocate.calls.size + 1 == @fatal_call
}

Dying is Older {
  fn total(self, election: Election) -> List<List<Votes>> {
    if @is_due() { panic("the process ended") }
    Older.total(election)
  }

  fn allocate(self, rules: Rules, totals: Totals) -> OlderAllocation {
    if @is_due() { panic("the process ended") }
    Older.allocate(rules, totals)
  }
}

test "allocate prints every award, and exits with 1 if there's a tie" with scenarios {
  with_tool(() => {
    expect run_command("allocate estonia.json town.json")
      == CommandResult { stdout: text_of("town-seats.txt") }

    tied = run_command("allocate estonia.json tie.json")
    expect tied.exit_code == 1
      and tied.stdout.contains("1: TIE between A (5 / 1^0.9), B (5 / 1^0.9)")
  })
}

test "compare exits with 0 if every award agrees, and with 1 if not" with scenarios {
  with_tool(() => {
    expect run_command("compare estonia.json town.json")
      == CommandResult { stdout: "Every award agrees, for 13 seats.\n" }

    tied = run_command("compare estonia.json tie.json")
    expect tied.exit_code == 1 and tied.stdout.contains("older:  B (float 5)")
  })
}

test "seats that the older module gives when nobody qualifies are a difference" with scenarios {
  with_tool(() => {
    // Each party has half of the votes, and as a float this threshold is a half too.
    write_file("majority", text_of("estonia.json").replace("5%", "0.500000000000000001"))
    compared = run_command("compare majority tie.json")
    expect compared.exit_code == 1 and compared.stdout == """
      The first award that differs is seat 1 in compensation.
        older:  B (float 5)
        exact:  no award
        effect: the parties end up with different seats
          B: older 1, exact 0
        also:   1 seat can't be filled, as no party reaches the compensation threshold

      """
  })
}

test "an invented election that differs can be shown, and compared again" with scenarios {
  with_tool(() => expect_repeatable("invent estonia.json --count 50 --votes 500 --seed 7"))
}

test "invent exits with 0 only if it compared some elections, and all agreed" with scenarios {
  with_tool(() => {
    agreed = run_command("invent estonia.json --count 20 --votes 1000000000")
    expect agreed.exit_code == 0
      and agreed.stdout.starts_with("20  elections\n20  every award agrees\n")

    write_file("strict", text_of("estonia.json").replace("5%", "100%"))
    expect run_command("invent strict --count 20 --votes 1000000000")
      == refusal("these rules and options give no election that can be allocated")
  })
}

test "a near tie that differs can be shown, and compared again" with scenarios {
  with_tool(() => {
    expect_repeatable("near-ties estonia.json --seats 7")
    expect run_command("near-ties estonia.json --seats 1 --show 1000")
      == refusal("--show is past the last of the 276 elections")
  })
}

test "near ties find a lost seat in a small council" with scenarios {
  with_tool(() => {
    survey = run_command("near-ties estonia.json --seats {each(7, 9, 11)}")
    expect survey.stdout.contains("effect: the parties end up with different seats")
  })
}

test "a failure of the older module exits with 3" with scenarios {
  with_tool(() => {
    write_file("steep", text_of("estonia.json").replace("0.9", "1000"))
    failed = run_command("compare steep town.json")
    expect failed.exit_code == 3
      and failed.stderr.starts_with("seat-audit: the older module failed: ")
  })
}

test "any command exits with 3 and no report, whichever call the older module dies in"
    with scenarios {
  (command, calls) = each(
    ("allocate estonia.json town.json", 1),
    ("compare estonia.json town.json", 2),
    ("invent estonia.json --count 3", 6),
    ("near-ties estonia.json --seats 1 --votes 1", 4),
  )

  sim.allow_panics(1)
  with Older = Dying { fatal_call: each(1..=calls) } {
    with_tool(() => {
      failed = run_command(command)
      expect failed.exit_code == 3 and failed.stdout == ""
      expect failed.stderr.contains("seat-audit: the older module failed: ")
    })
  }
}
