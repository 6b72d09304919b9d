// The commands with --decisions: first the committee's decisions, then a drawn order, then both.
import server/scenarios { run_command }
import ./commands { refusal, run_decided, text_of, with_tool }

// Returns the report of harbour.json as lots.json decides it, with some of its parts replaced.
fn harbour_report_with(changes: [(Str, Str)]) -> Text {
  var report = text_of("harbour-seats.txt")
  for (part, replacement) in changes {
    expect report.count(part) == 1
    report = report.replace(part, replacement)
  }

  report
}

test "allocate exits with 0 once every tie is decided" with scenarios {
  with_tool(() => {
    counted = run_command("allocate d-hondt.json harbour.json --decisions lots.json")
    expect counted.exit_code == 0 and counted.stdout == text_of("harbour-seats.txt")
  })
}

test "a district's decision lets compensation go on, to a tie of its own" with scenarios {
  with_tool(() => {
    decisions = `{"districts": {"Harbour": {"tied": ["Pine", "Birch"], "winners": ["Birch"]}}}`
    counted = run_decided("allocate d-hondt.json harbour.json", decisions)
    expected = harbour_report_with([
      ("DECIDED for Oak, in a tie between", "TIE between"),
      (
        "Oak      240         1             1      2",
        "Oak      240         1             0      1",
      ),
      ("7 awarded (2 by tie decision), 0 awaiting", "6 awarded (1 by tie decision), 1 awaiting"),
    ])

    expect counted.exit_code == 1 and counted.stdout == expected
  })
}

test "a decision's seats share a line, and another district's tie may stay open" with scenarios {
  with_tool(() => {
    counted =
      run_command("allocate d-hondt.json two-district-ties.json --decisions pine-loses.json")
    expect counted.exit_code == 1 and counted.stdout == """
      District Harbour: 3 seats, quota 1000
        1-3: DECIDED for Birch, Oak, Rowan, in a tie between Birch (750 / 1000 - 0), Oak (750 / 1000 - 0), Pine (750 / 1000 - 0), Rowan (750 / 1000 - 0)

      District Hill: 3 seats, quota 300
        1-2: Birch (450 / 300 - 0), Pine (450 / 300 - 0)
        3: TIE between Birch (450 / 300 - 1), Pine (450 / 300 - 1)

      Compensation: 3 seats
        1-3: WAITING for a district tie, with the lead held by Pine (1200 / 2)

      Party  Votes  District  Compensation  Seats
      Pine    1200         1             0      1
      Birch   1200         2             0      2
      Oak      750         1             0      1
      Rowan    750         1             0      1

      9 seats: 5 awarded (3 by tie decision), 4 awaiting a tie decision

      """
  })
}

test "Oak comes before Oak & Ash in a decided tie, and after it in other lists" with scenarios {
  with_tool(() => {
    decisions = `{"districts": {"Harbour": {"tied": ["Oak & Ash", "Oak"], "winners": ["Oak"]}}}`
    counted = run_decided("allocate d-hondt.json oak-and-ash.json", decisions)
    expect counted.exit_code == 1 and counted.stdout == """
      District Harbour: 3 seats, quota 200
        1-2: Oak & Ash (300 / 200 - 0), Oak (300 / 200 - 0)
        3: DECIDED for Oak, in a tie between Oak (300 / 200 - 1), Oak & Ash (300 / 200 - 1)

      District Hill: 3 seats, quota 100
        1-2: Oak & Ash (150 / 100 - 0), Oak (150 / 100 - 0)
        3: TIE between Oak & Ash (150 / 100 - 1), Oak (150 / 100 - 1)

      Compensation: 1 seat
        1: WAITING for a district tie, with the lead held by Oak & Ash (450 / 3)

      Party      Votes  District  Compensation  Seats
      Oak          450         3             0      3
      Oak & Ash    450         2             0      2

      7 seats: 5 awarded (1 by tie decision), 2 awaiting a tie decision

      """
  })
}

test "a decision that can't be used is refused, with its round and the reason" with scenarios {
  with_tool(() => {
    command = each("allocate d-hondt.json harbour.json", "compare d-hondt.json harbour.json")
    for (part, bad, place, reason) in [
      ("Harbour", "harbour", "district harbour", "the election has no such district"),
      ("Harbour", "Hill", "district Hill", "that round has no tie"),
      (
        `"Pine", `,
        "",
        "district Harbour",
        `"tied" must name these parties, once each: Birch, Pine`,
      ),
      (`["Birch"]`, "[]", "district Harbour", "it has 0 winners for 1 seat"),
      (`["Birch"]`, `["Oak"]`, "district Harbour", "the winner Oak isn't in the tie"),
      (`["Oak"]`, `["Oak", "Birch"]`, "compensation", "it has 2 winners for 1 seat"),
    ] {
      expect run_decided(command, text_of("lots.json").replace(part, bad))
        == refusal("the decision for {place} can't be used: {reason}")
    }

    expect run_decided(command, `{"compensation": {"tied": ["Birch", "Oak"], "winners": ["Oak"]}}`)
      == refusal(
        "the decision for compensation can't be used: that round is only waiting for a district tie"
      )
    expect run_decided(command, `{"district": {}}`)
      == refusal("decisions: line 1: district isn't allowed here. Did you mean districts?")
    expect run_command("{command} --decisions lost") == refusal(`"lost": no such file or folder`)
  })
}

test "compare agrees with decisions that went the older module's way, and lists them"
    with scenarios {
  with_tool(() => {
    compared = run_command("compare d-hondt.json harbour.json --decisions other-lots.json")
    expect compared.exit_code == 0 and compared.stdout == """
      Every award agrees, for 7 seats.
        also:   in district Harbour, a tie for 1 seat between Birch (300 / 200 - 1), Pine (300 / 200 - 1), decided for Pine
        also:   in compensation, a tie for 1 seat between Birch (360 / 3), Oak (240 / 2), decided for Birch

      """
  })
}

test "compare says when the older module goes against a decision" with scenarios {
  with_tool(() => {
    compared = run_command("compare d-hondt.json harbour.json --decisions lots.json")
    expect compared.exit_code == 1 and compared.stdout == """
      The first award that differs is seat 3 in district Harbour.
        older:  Pine (float 0.5)
        exact:  Birch (300 / 200 - 1)
        effect: the older module goes against a tie decision
          Birch: older 3, exact 2
          Oak: older 1, exact 2
        also:   in district Harbour, a tie for 1 seat between Birch (300 / 200 - 1), Pine (300 / 200 - 1), decided for Birch
        also:   in compensation, a tie for 1 seat between Birch (360 / 3), Oak (240 / 2), decided for Oak

      """
  })
}

test "compare goes on past a decided tie, and finds the rounding error after it" with scenarios {
  with_tool(() => {
    decisions = text_of("rowan-loses.json")
    compared = run_decided("compare estonia.json tie-then-lost-seat.json", decisions)
    expect compared.exit_code == 1 and compared.stdout == """
      The first award that differs is seat 7 in district Parish.
        older:  no award
        exact:  Pine (506 / (2024/7) - 1)
        effect: the parties end up with different seats
          Pine: older 2, exact 3
          Rowan: older 1, exact 0
        also:   in district Harbour, a tie for 3 seats between Birch (750 / 1000 - 0), Oak (750 / 1000 - 0), Pine (750 / 1000 - 0), Rowan (750 / 1000 - 0), decided for Birch, Oak, Pine

      """

    expect run_decided(
      "compare estonia.json tie-then-lost-seat.json",
      decisions.replace(`, "Rowan"`, ""),
    )
      == refusal(
        "the decision for district Harbour can't be used: "
          + `"tied" must name these parties, once each: Birch, Oak, Pine, Rowan`
      )
  })
}

test "a drawn order finishes the count in one run, just as its decisions would" with scenarios {
  with_tool(() => {
    command = each("allocate d-hondt.json harbour.json", "compare d-hondt.json harbour.json")
    expect run_command("{command} --decisions order.json")
      == run_command("{command} --decisions lots.json")
  })
}

test "a party that the order leaves out loses to those that it lists" with scenarios {
  with_tool(() => {
    counted = run_decided("allocate d-hondt.json harbour.json", `{"order": ["Pine", "Oak"]}`)
    expected = harbour_report_with([
      ("DECIDED for Birch", "DECIDED for Pine"),
      ("1: Pine (400 / 3)", "1: Birch (360 / 2)"),
      (
        "Pine     400         2             1      3",
        "Pine     400         3             0      3",
      ),
      (
        "Birch    360         2             0      2",
        "Birch    360         1             1      2",
      ),
    ])

    expect counted.exit_code == 0 and counted.stdout == expected
  })
}

test "a tie between parties that the order leaves out stays open" with scenarios {
  with_tool(() => {
    command = each("allocate d-hondt.json harbour.json", "compare d-hondt.json harbour.json")
    counted = run_decided(command, each(`{"order": ["Oak"]}`, `{"order": []}`))
    expect counted.exit_code == 1 and counted == run_command(command)
  })
}

test "a tie that the order can't fill stays open even for the party that it lists" with scenarios {
  with_tool(() => {
    counted = run_decided("allocate d-hondt.json three-way-tie.json", `{"order": ["Oak"]}`)
    expect counted.exit_code == 1 and counted.stdout == """
      District Parish: 2 seats, quota 150
        1-2: TIE between Birch (100 / 150 - 0), Oak (100 / 150 - 0), Pine (100 / 150 - 0)

      Compensation: 0 seats

      Party  Votes  District  Compensation  Seats
      Pine     100         0             0      0
      Birch    100         0             0      0
      Oak      100         0             0      0

      2 seats: 0 awarded, 2 awaiting a tie decision

      """
  })
}

test "a party below the threshold gets no seat by coming first in the order" with scenarios {
  with_tool(() => {
    counted = run_decided(
      "allocate d-hondt.json below-threshold.json",
      `{"order": ["Elm", "Oak", "Pine", "Birch"]}`,
    )
    expect counted.exit_code == 0 and counted.stdout == """
      District Parish: 3 seats, quota (1000/3)
        1-3: Birch (320 / (1000/3) - 0), Oak (320 / (1000/3) - 0), Pine (320 / (1000/3) - 0)

      Compensation: 2 seats
        1-2: DECIDED for Oak, Pine, in a tie between Birch (320 / 2), Oak (320 / 2), Pine (320 / 2)

      Party  Votes  District  Compensation  Seats
      Pine     320         1             1      2
      Birch    320         1             0      1
      Oak      320         1             1      2
      Elm       40         0             0      0

      5 seats: 5 awarded (2 by tie decision), 0 awaiting a tie decision

      """
  })
}

test "an order that isn't needed is accepted, and changes nothing" with scenarios {
  with_tool(() => {
    counted = run_decided("allocate d-hondt.json no-tie.json", `{"order": ["Pine", "Birch"]}`)
    expect counted.exit_code == 0 and counted.stdout == """
      District Harbour: 3 seats, quota (601/3)
        1: Birch (301 / (601/3) - 0)
        2: Pine (300 / (601/3) - 0)
        3: Birch (301 / (601/3) - 1)

      Compensation: 0 seats

      Party  Votes  District  Compensation  Seats
      Pine     300         1             0      1
      Birch    301         2             0      2

      3 seats: 3 awarded, 0 awaiting a tie decision

      """
  })
}

test "an order with a repeated or unknown party is refused, even with no tie" with scenarios {
  with_tool(() => {
    command = each("allocate d-hondt.json no-tie.json", "compare d-hondt.json no-tie.json")
    expect run_decided(command, `{"order": ["Birch", "Rowan", "Pine"]}`)
      == refusal("the order can't be used: the election has no party Rowan")
    expect run_decided(command, `{"order": ["Birch", "Pine", "Birch"]}`)
      == refusal("the order can't be used: Birch is named twice")
  })
}

test "compare agrees with an order that goes the older module's way" with scenarios {
  with_tool(() => {
    compared =
      run_decided("compare d-hondt.json harbour.json", `{"order": ["Pine", "Birch", "Oak"]}`)
    expect compared.exit_code == 0 and compared.stdout == """
      Every award agrees, for 7 seats.
        also:   in district Harbour, a tie for 1 seat between Birch (300 / 200 - 1), Pine (300 / 200 - 1), decided for Pine
        also:   in compensation, a tie for 1 seat between Birch (360 / 3), Oak (240 / 2), decided for Birch

      """
  })
}

test "a decision may stand beside an order that agrees with it" with scenarios {
  with_tool(() => {
    decisions = text_of("order-and-lot.json")
    compared = run_decided("compare d-hondt.json harbour.json", decisions)
    expect compared.exit_code == 1 and compared.stdout == """
      The first award that differs is seat 3 in district Harbour.
        older:  Pine (float 0.5)
        exact:  Birch (300 / 200 - 1)
        effect: the older module goes against a tie decision
        also:   in district Harbour, a tie for 1 seat between Birch (300 / 200 - 1), Pine (300 / 200 - 1), decided for Birch
        also:   in compensation, a tie for 1 seat between Birch (360 / 3), Oak (240 / 2), decided for Birch

      """
  })
}

test "a decision that goes against the order is refused, with its round" with scenarios {
  with_tool(() => {
    command = each("allocate d-hondt.json harbour.json", "compare d-hondt.json harbour.json")
    pine_first =
      text_of("order-and-lot.json").replace(`"Birch", "Oak", "Pine"`, `"Pine", "Birch", "Oak"`)
    expect run_decided(command, pine_first) == refusal(
      "the decision for district Harbour can't be used: the order puts Pine before the winner Birch"
    )
    expect run_decided(
      command,
      text_of("lots.json").replace(`"districts"`, `"order": ["Birch"], "districts"`),
    )
      == refusal(
        "the decision for compensation can't be used: the order puts Birch before the winner Oak"
      )
  })
}

test "a decision that doesn't fit is refused, even if the order could do without it"
    with scenarios {
  with_tool(() => {
    decisions = text_of("order-and-lot.json")
    expect run_decided("allocate d-hondt.json harbour.json", decisions.replace("Harbour", "Hill"))
      == refusal("the decision for district Hill can't be used: that round has no tie")
    expect run_decided("allocate d-hondt.json harbour.json", decisions.replace(`["Birch"]`, "[]"))
      == refusal("the decision for district Harbour can't be used: it has 0 winners for 1 seat")
  })
}
