// These tests run the real main, and the real Python, on a simulated machine.
import sim
import server/scenarios { CommandResult, run_command, write_file }
import ./commands { refusal, run_decided, text_of, with_tool }
import ./election { Votes }
import ./older { Older, OlderAllocation }

test "allocate prints every award, and exits with 1 if there's a tie" with scenarios {
  with_tool(() => {
    expect run_command("allocate estonia.json town.json")
      == CommandResult { stdout: text_of("town-seats.txt") }

    tied = run_command("allocate estonia.json tie.json")
    expect tied.exit_code == 1
      and tied.stdout.contains("1: TIE between A (5 / 1^0.9), B (5 / 1^0.9)")
  })
}

test "input that can't be used is refused, with the reason" with scenarios {
  with_tool(() => {
    expect run_command("allocate estonia.json lost") == refusal(`"lost": no such file or folder`)

    write_file("bad", text_of("estonia.json").replace("0.75", "2"))
    expect run_command("allocate bad town.json")
      == refusal(`bad: "remainder": must be above 0 and at most 1`)

    write_file("bad", text_of("town.json").replace("13", "3"))
    expect run_command("allocate estonia.json bad")
      == refusal("bad: the districts have more seats than the council")

    write_file("bad", text_of("estonia.json").replace("5%", "50%"))
    expect run_command("allocate bad town.json")
      == refusal("seats remain for compensation, but no party with votes reaches the threshold")
  })
}

test "compare exits with 0 if every award agrees, and with 1 if not" with scenarios {
  with_tool(() => {
    expect run_command("compare estonia.json town.json")
      == CommandResult { stdout: "Every award agrees, for 13 seats.\n" }

    tied = run_command("compare estonia.json tie.json")
    expect tied.exit_code == 1 and tied.stdout.contains("older:  B (float 5)")
  })
}

test "seats that the older module gives when nobody qualifies are a difference" with scenarios {
  with_tool(() => {
    // Each party has half of the votes, and as a float this threshold is a half too.
    write_file("majority", text_of("estonia.json").replace("5%", "0.500000000000000001"))
    compared = run_command("compare majority tie.json")
    expect compared.exit_code == 1 and compared.stdout == """
      The first award that differs is seat 1 in compensation.
        older:  B (float 5)
        exact:  no award
        effect: the parties end up with different seats
          B: older 1, exact 0
        also:   1 seat can't be filled, as no party reaches the compensation threshold

      """
  })
}

test "a failure of the older module exits with 3" with scenarios {
  with_tool(() => {
    write_file("steep", text_of("estonia.json").replace("0.9", "1000"))
    failed = run_command("compare steep town.json")
    expect failed.exit_code == 3
      and failed.stderr.starts_with("seat-audit: the older module failed: ")
  })
}

// Checks that each election which a survey reports differs in the same way on its own.
fn expect_repeatable(command: Str) {
  survey = run_command(command)
  expect survey.exit_code == 1
  examples = survey.stdout.split_text("\nElection ").list()[1..]
  expect not examples.is_empty()
  for example in examples {
    write_file("shown", run_command("{command} --show {example.cut(':').0}").stdout)
    expect run_command("compare estonia.json shown")
      == CommandResult { exit_code: 1, stdout: example.cut('\n').1 else "" }
  }
}

test "an invented election that differs can be shown, and compared again" with scenarios {
  with_tool(() => expect_repeatable("invent estonia.json --count 50 --votes 500 --seed 7"))
}

test "invent exits with 0 only if it compared some elections, and all agreed" with scenarios {
  with_tool(() => {
    agreed = run_command("invent estonia.json --count 20 --votes 1000000000")
    expect agreed.exit_code == 0
      and agreed.stdout.starts_with("20  elections\n20  every award agrees\n")

    write_file("strict", text_of("estonia.json").replace("5%", "100%"))
    expect run_command("invent strict --count 20 --votes 1000000000")
      == refusal("these rules and options give no election that can be allocated")
  })
}

test "a near tie that differs can be shown, and compared again" with scenarios {
  with_tool(() => {
    expect_repeatable("near-ties estonia.json --seats 7")
    expect run_command("near-ties estonia.json --seats 1 --show 1000")
      == refusal("--show is past the last of the 276 elections")
  })
}

test "near ties find a lost seat in a small council" with scenarios {
  with_tool(() => {
    survey = run_command("near-ties estonia.json --seats {each(7, 9, 11)}")
    expect survey.stdout.contains("effect: the parties end up with different seats")
  })
}

test "a district's decision lets compensation go on, to a tie of its own" with scenarios {
  with_tool(() => {
    decisions = `{"districts": {"Harbour": {"tied": ["Pine", "Birch"], "winners": ["Birch"]}}}`
    counted = run_decided("allocate d-hondt.json harbour.json", decisions)
    expect counted.exit_code == 1 and counted.stdout == """
      District Harbour: 3 seats, quota 200
        1-2: Birch (300 / 200 - 0), Pine (300 / 200 - 0)
        3: DECIDED for Birch, in a tie between Birch (300 / 200 - 1), Pine (300 / 200 - 1)

      District Hill: 2 seats, quota 200
        1: Oak (240 / 200 - 0)
        2: Pine (100 / 200 - 0)

      Compensation: 2 seats
        1: Pine (400 / 3)
        2: TIE between Birch (360 / 3), Oak (240 / 2)

      Party  Votes  District  Compensation  Seats
      Pine     400         2             1      3
      Birch    360         2             0      2
      Oak      240         1             0      1

      7 seats: 6 awarded (1 by tie decision), 1 awaiting a tie decision

      """
  })
}

test "allocate exits with 0 once every tie is decided" with scenarios {
  with_tool(() => {
    counted = run_command("allocate d-hondt.json harbour.json --decisions lots.json")
    expect counted.exit_code == 0 and counted.stdout == """
      District Harbour: 3 seats, quota 200
        1-2: Birch (300 / 200 - 0), Pine (300 / 200 - 0)
        3: DECIDED for Birch, in a tie between Birch (300 / 200 - 1), Pine (300 / 200 - 1)

      District Hill: 2 seats, quota 200
        1: Oak (240 / 200 - 0)
        2: Pine (100 / 200 - 0)

      Compensation: 2 seats
        1: Pine (400 / 3)
        2: DECIDED for Oak, in a tie between Birch (360 / 3), Oak (240 / 2)

      Party  Votes  District  Compensation  Seats
      Pine     400         2             1      3
      Birch    360         2             0      2
      Oak      240         1             1      2

      7 seats: 7 awarded (2 by tie decision), 0 awaiting a tie decision

      """
  })
}

test "a decision's seats share a line, and another district's tie may stay open" with scenarios {
  with_tool(() => {
    counted =
      run_command("allocate d-hondt.json two-district-ties.json --decisions pine-loses.json")
    expect counted.exit_code == 1 and counted.stdout == """
      District Harbour: 3 seats, quota 1000
        1-3: DECIDED for Birch, Oak, Rowan, in a tie between Birch (750 / 1000 - 0), Oak (750 / 1000 - 0), Pine (750 / 1000 - 0), Rowan (750 / 1000 - 0)

      District Hill: 3 seats, quota 300
        1-2: Birch (450 / 300 - 0), Pine (450 / 300 - 0)
        3: TIE between Birch (450 / 300 - 1), Pine (450 / 300 - 1)

      Compensation: 3 seats
        1-3: WAITING for a district tie, with the lead held by Pine (1200 / 2)

      Party  Votes  District  Compensation  Seats
      Pine    1200         1             0      1
      Birch   1200         2             0      2
      Oak      750         1             0      1
      Rowan    750         1             0      1

      9 seats: 5 awarded (3 by tie decision), 4 awaiting a tie decision

      """
  })
}

test "a decision that can't be used is refused, with its round and the reason" with scenarios {
  with_tool(() => {
    command = each("allocate d-hondt.json harbour.json", "compare d-hondt.json harbour.json")
    for (part, bad, place, reason) in [
      ("Harbour", "harbour", "district harbour", "the election has no such district"),
      ("Harbour", "Hill", "district Hill", "that round has no tie"),
      (
        `"Pine", `,
        "",
        "district Harbour",
        `"tied" must name these parties, once each: Birch, Pine`,
      ),
      (`["Birch"]`, "[]", "district Harbour", "it has 0 winners for 1 seat"),
      (`["Birch"]`, `["Oak"]`, "district Harbour", "the winner Oak isn't in the tie"),
      (`["Oak"]`, `["Oak", "Birch"]`, "compensation", "it has 2 winners for 1 seat"),
    ] {
      expect run_decided(command, text_of("lots.json").replace(part, bad))
        == refusal("the decision for {place} can't be used: {reason}")
    }

    expect run_decided(command, `{"compensation": {"tied": ["Birch", "Oak"], "winners": ["Oak"]}}`)
      == refusal(
        "the decision for compensation can't be used: that round is only waiting for a district tie"
      )
    expect run_decided(command, `{"district": {}}`)
      == refusal("decisions: line 1: district isn't allowed here. Did you mean districts?")
    expect run_command("{command} --decisions lost") == refusal(`"lost": no such file or folder`)
  })
}

test "compare agrees with decisions that went the older module's way, and lists them"
    with scenarios {
  with_tool(() => {
    compared = run_command("compare d-hondt.json harbour.json --decisions other-lots.json")
    expect compared.exit_code == 0 and compared.stdout == """
      Every award agrees, for 7 seats.
        also:   in district Harbour, a tie for 1 seat between Birch (300 / 200 - 1), Pine (300 / 200 - 1), decided for Pine
        also:   in compensation, a tie for 1 seat between Birch (360 / 3), Oak (240 / 2), decided for Birch

      """
  })
}

test "compare says when the older module goes against a decision" with scenarios {
  with_tool(() => {
    compared = run_command("compare d-hondt.json harbour.json --decisions lots.json")
    expect compared.exit_code == 1 and compared.stdout == """
      The first award that differs is seat 3 in district Harbour.
        older:  Pine (float 0.5)
        exact:  Birch (300 / 200 - 1)
        effect: the older module goes against a tie decision
          Birch: older 3, exact 2
          Oak: older 1, exact 2
        also:   in district Harbour, a tie for 1 seat between Birch (300 / 200 - 1), Pine (300 / 200 - 1), decided for Birch
        also:   in compensation, a tie for 1 seat between Birch (360 / 3), Oak (240 / 2), decided for Oak

      """
  })
}

test "compare goes on past a decided tie, and finds the rounding error after it" with scenarios {
  with_tool(() => {
    decisions = text_of("rowan-loses.json")
    compared = run_decided("compare estonia.json tie-then-lost-seat.json", decisions)
    expect compared.exit_code == 1 and compared.stdout == """
      The first award that differs is seat 7 in district Parish.
        older:  no award
        exact:  Pine (506 / (2024/7) - 1)
        effect: the parties end up with different seats
          Pine: older 2, exact 3
          Rowan: older 1, exact 0
        also:   in district Harbour, a tie for 3 seats between Birch (750 / 1000 - 0), Oak (750 / 1000 - 0), Pine (750 / 1000 - 0), Rowan (750 / 1000 - 0), decided for Birch, Oak, Pine

      """

    expect run_decided(
      "compare estonia.json tie-then-lost-seat.json",
      decisions.replace(`, "Rowan"`, ""),
    )
      == refusal(
        "the decision for district Harbour can't be used: "
          + `"tied" must name these parties, once each: Birch, Oak, Pine, Rowan`
      )
  })
}

test "a drawn order finishes the count in one run, just as its decisions would" with scenarios {
  with_tool(() => {
    command = each("allocate d-hondt.json harbour.json", "compare d-hondt.json harbour.json")
    expect run_command("{command} --decisions order.json")
      == run_command("{command} --decisions lots.json")
  })
}

test "a party that the order leaves out loses to those that it lists" with scenarios {
  with_tool(() => {
    counted = run_decided("allocate d-hondt.json harbour.json", `{"order": ["Pine", "Oak"]}`)
    expect counted.exit_code == 0 and counted.stdout == """
      District Harbour: 3 seats, quota 200
        1-2: Birch (300 / 200 - 0), Pine (300 / 200 - 0)
        3: DECIDED for Pine, in a tie between Birch (300 / 200 - 1), Pine (300 / 200 - 1)

      District Hill: 2 seats, quota 200
        1: Oak (240 / 200 - 0)
        2: Pine (100 / 200 - 0)

      Compensation: 2 seats
        1: Birch (360 / 2)
        2: DECIDED for Oak, in a tie between Birch (360 / 3), Oak (240 / 2)

      Party  Votes  District  Compensation  Seats
      Pine     400         3             0      3
      Birch    360         1             1      2
      Oak      240         1             1      2

      7 seats: 7 awarded (2 by tie decision), 0 awaiting a tie decision

      """
  })
}

test "a tie between parties that the order leaves out stays open" with scenarios {
  with_tool(() => {
    command = each("allocate d-hondt.json harbour.json", "compare d-hondt.json harbour.json")
    counted = run_decided(command, each(`{"order": ["Oak"]}`, `{"order": []}`))
    expect counted.exit_code == 1 and counted == run_command(command)
  })
}

test "a party below the threshold gets no seat by coming first in the order" with scenarios {
  with_tool(() => {
    counted = run_decided(
      "allocate d-hondt.json below-threshold.json",
      `{"order": ["Elm", "Oak", "Pine", "Birch"]}`,
    )
    expect counted.exit_code == 0 and counted.stdout == """
      District Parish: 3 seats, quota (1000/3)
        1-3: Birch (320 / (1000/3) - 0), Oak (320 / (1000/3) - 0), Pine (320 / (1000/3) - 0)

      Compensation: 2 seats
        1-2: DECIDED for Oak, Pine, in a tie between Birch (320 / 2), Oak (320 / 2), Pine (320 / 2)

      Party  Votes  District  Compensation  Seats
      Pine     320         1             1      2
      Birch    320         1             0      1
      Oak      320         1             1      2
      Elm       40         0             0      0

      5 seats: 5 awarded (2 by tie decision), 0 awaiting a tie decision

      """
  })
}

test "an order that isn't needed is accepted, and changes nothing" with scenarios {
  with_tool(() => {
    counted = run_decided("allocate d-hondt.json no-tie.json", `{"order": ["Pine", "Birch"]}`)
    expect counted.exit_code == 0 and counted.stdout == """
      District Harbour: 3 seats, quota (601/3)
        1: Birch (301 / (601/3) - 0)
        2: Pine (300 / (601/3) - 0)
        3: Birch (301 / (601/3) - 1)

      Compensation: 0 seats

      Party  Votes  District  Compensation  Seats
      Pine     300         1             0      1
      Birch    301         2             0      2

      3 seats: 3 awarded, 0 awaiting a tie decision

      """
  })
}

test "an order with a repeated or unknown party is refused, even with no tie" with scenarios {
  with_tool(() => {
    command = each("allocate d-hondt.json no-tie.json", "compare d-hondt.json no-tie.json")
    expect run_decided(command, `{"order": ["Birch", "Rowan", "Pine"]}`)
      == refusal("the order can't be used: the election has no party Rowan")
    expect run_decided(command, `{"order": ["Birch", "Pine", "Birch"]}`)
      == refusal("the order can't be used: Birch is named twice")
  })
}

test "compare agrees with an order that goes the older module's way" with scenarios {
  with_tool(() => {
    compared =
      run_decided("compare d-hondt.json harbour.json", `{"order": ["Pine", "Birch", "Oak"]}`)
    expect compared.exit_code == 0 and compared.stdout == """
      Every award agrees, for 7 seats.
        also:   in district Harbour, a tie for 1 seat between Birch (300 / 200 - 1), Pine (300 / 200 - 1), decided for Pine
        also:   in compensation, a tie for 1 seat between Birch (360 / 3), Oak (240 / 2), decided for Birch

      """
  })
}

test "a decision may stand beside an order that agrees with it" with scenarios {
  with_tool(() => {
    decisions = text_of("order-and-lot.json")
    compared = run_decided("compare d-hondt.json harbour.json", decisions)
    expect compared.exit_code == 1 and compared.stdout == """
      The first award that differs is seat 3 in district Harbour.
        older:  Pine (float 0.5)
        exact:  Birch (300 / 200 - 1)
        effect: the older module goes against a tie decision
        also:   in district Harbour, a tie for 1 seat between Birch (300 / 200 - 1), Pine (300 / 200 - 1), decided for Birch
        also:   in compensation, a tie for 1 seat between Birch (360 / 3), Oak (240 / 2), decided for Birch

      """
  })
}

test "a decision that goes against the order is refused, with its round" with scenarios {
  with_tool(() => {
    command = each("allocate d-hondt.json harbour.json", "compare d-hondt.json harbour.json")
    pine_first =
      text_of("order-and-lot.json").replace(`"Birch", "Oak", "Pine"`, `"Pine", "Birch", "Oak"`)
    expect run_decided(command, pine_first) == refusal(
      "the decision for district Harbour can't be used: the order puts Pine before the winner Birch"
    )
    expect run_decided(
      command,
      text_of("lots.json").replace(`"districts"`, `"order": ["Birch"], "districts"`),
    )
      == refusal(
        "the decision for compensation can't be used: the order puts Birch before the winner Oak"
      )
  })
}

test "a decision that doesn't fit is refused, even if the order could do without it"
    with scenarios {
  with_tool(() => {
    decisions = text_of("order-and-lot.json")
    expect run_decided("allocate d-hondt.json harbour.json", decisions.replace("Harbour", "Hill"))
      == refusal("the decision for district Hill can't be used: that round has no tie")
    expect run_decided("allocate d-hondt.json harbour.json", decisions.replace(`["Birch"]`, "[]"))
      == refusal("the decision for district Harbour can't be used: it has 0 winners for 1 seat")
  })
}

test "a second file of decisions is refused, and doesn't replace the first" with scenarios {
  with_tool(() => {
    write_file(
      "pine",
      `{"districts": {"Harbour": {"tied": ["Pine", "Birch"], "winners": ["Pine"]}}}`,
    )
    command = each("allocate", "compare")
    expect_repeat_refused(
      "{command} d-hondt.json harbour.json --decisions pine --decisions order.json",
      "decisions",
    )
  })
}

test "any option that's given twice is refused, even with the same value" with scenarios {
  with_tool(() => {
    for (command, option, value) in [
      ("allocate d-hondt.json harbour.json", "decisions", "lots.json"),
      ("compare d-hondt.json harbour.json", "decisions", "lots.json"),
      ("invent estonia.json", "count", "5"),
      ("invent estonia.json", "seed", "1"),
      ("invent estonia.json", "seats", "3"),
      ("invent estonia.json", "votes", "90"),
      ("invent estonia.json", "show", "1"),
      ("near-ties estonia.json", "seats", "3"),
      ("near-ties estonia.json", "votes", "90"),
      ("near-ties estonia.json", "show", "1"),
    ] {
      expect_repeat_refused("{command} --{option} {value} --{option} {value}", option)
      expect_repeat_refused("{command} --{option}={value} --{option} {value}", option)
    }

    expect_repeat_refused("invent estonia.json --seed 2 --count 5 --seed 2", "seed")
    expect_repeat_refused("invent --seed 2 estonia.json --seed 3", "seed")
  })
}

fn expect_repeat_refused(command: Str, option: Str) {
  refused = run_command(command)
  expect refused.exit_code == 2 and refused.stdout == ""
  expect refused.stderr.contains("--{option} was given twice")
}

test "a district's quota that's written as a share is refused, with its place" with scenarios {
  with_tool(() => {
    command = each("allocate", "compare")
    for share in [`"14%"`, "0.14", `"1/7"`, `"100%"`, `"28900%"`, "0"] {
      write_file(
        "bad",
        text_of("lost-seat.json").replace(`"stations"`, `"quota": ` + share + `, "stations"`),
      )
      expect run_command("{command} estonia.json bad") == refusal(
        `bad: "districts[0].quota": must be a number of votes, not a share or a percentage: `
          + `1 or more, such as 128.8 or "2024/7", of at most 18 digits`
      )
    }
  })
}

test "a district's own quota may be 1 or a fraction, and the rules' may be below 1" with scenarios {
  with_tool(() => {
    counted = run_command("allocate estonia.json islands.json")
    expect counted.exit_code == 0 and counted.stdout == """
      District Parish: 7 seats, quota (2024/7)
        1: Birch (1000 / (2024/7) - 0)
        2: Birch (1000 / (2024/7) - 1)
        3: Oak (518 / (2024/7) - 0)
        4: Pine (506 / (2024/7) - 0)
        5: Birch (1000 / (2024/7) - 2)
        6: Oak (518 / (2024/7) - 1)
        7: Pine (506 / (2024/7) - 1)

      District Islet: 2 seats, quota 1
        1-2: Oak (1 / 1 - 0), Pine (1 / 1 - 0)

      District Reef: 3 seats, quota (2/3)
        1: Birch (2 / (2/3) - 0)
        2: Birch (2 / (2/3) - 1)
        3: Birch (2 / (2/3) - 2)

      Compensation: 0 seats

      Party  Votes  District  Compensation  Seats
      Pine     507         3             0      3
      Birch   1002         6             0      6
      Oak      519         3             0      3

      12 seats: 12 awarded, 0 awaiting a tie decision

      """
  })
}

test "names that look the same are refused" with scenarios {
  with_tool(() => {
    write_file(
      "twins",
      text_of("town.json").replace("Pine", "Eesti 200").replace("Oak", "Eesti\u{a0}200"),
    )
    file = each("twin-parties.json", "twin-districts.json", "twins")
    refused = run_command("{each("allocate", "compare")} estonia.json {file}")
    expect refused.exit_code == 2 and refused.stdout == ""
    expect refused.stderr.ends_with(" is used twice\n")
  })
}

test "an odd space or an invisible character is accepted in a name with no twin" with scenarios {
  with_tool(() => {
    expect run_command("compare estonia.json odd-names.json")
      == CommandResult { stdout: "Every award agrees, for 10 seats.\n" }
  })
}

test "stations, decisions and the order have to spell such a name exactly" with scenarios {
  with_tool(() => {
    write_file("odd", text_of("harbour.json").replace(`"Birch",`, `"Birch\u200b",`))
    expect run_command("allocate d-hondt.json odd")
      == refusal(`odd: "Harbour" has votes for Birch, which isn't in "parties"`)

    for (name, file) in [
      ("Birch", "lots.json"),
      ("Birch", "order.json"),
      ("Harbour", "lots.json"),
    ] {
      decisions = text_of(file)
      odd = "{name}\u{200b}"
      write_file("odd", text_of("harbour.json").replace(name, odd))
      expect run_decided("allocate d-hondt.json odd", decisions).exit_code == 2
      expect run_decided("allocate d-hondt.json odd", decisions.replace(name, odd)).exit_code == 0
    }
  })
}

// Passes calls on to the real module, until one panics as it would if the module's process died.
type Dying { fatal_call: Int }

fn Dying.is_due(self) -> Bool {
  Older.total.calls.size + Older.allocate.calls.size + 1 == @fatal_call
}

Dying is Older {
  fn total(self, election: Election) -> List<List<Votes>> {
    if @is_due() { panic("the process ended") }
    Older.total(election)
  }

  fn allocate(self, rules: Rules, totals: Totals) -> OlderAllocation {
    if @is_due() { panic("the process ended") }
    Older.allocate(rules, totals)
  }
}

test "any command exits with 3 and no report, whichever call the older module dies in"
    with scenarios {
  (command, calls) = each(
    ("allocate estonia.json town.json", 1),
    ("compare estonia.json town.json", 2),
    ("invent estonia.json --count 3", 6),
    ("near-ties estonia.json --seats 1 --votes 1", 4),
  )

  sim.allow_panics(1)
  with Older = Dying { fatal_call: each(1..=calls) } {
    with_tool(() => {
      failed = run_command(command)
      expect failed.exit_code == 3 and failed.stdout == ""
      expect failed.stderr.contains("seat-audit: the older module failed: ")
    })
  }
}
