// What the commands accept and refuse, on the command line and in rules and elections.
import server/scenarios { CommandResult, run_command, write_file }
import ./commands { refusal, run_decided, text_of, with_tool }

fn expect_repeat_refused(command: Str, option: Str) {
  refused = run_command(command)
  expect refused.exit_code == 2 and refused.stdout == ""
  expect refused.stderr.contains("--{option} was given twice")
}

test "input that can't be used is refused, with the reason" with scenarios {
  with_tool(() => {
    expect run_command("allocate estonia.json lost") == refusal(`"lost": no such file or folder`)

    write_file("bad", text_of("estonia.json").replace("0.75", "2"))
    expect run_command("allocate bad town.json")
      == refusal(`bad: "remainder": must be above 0 and at most 1`)

    write_file("bad", text_of("town.json").replace("13", "3"))
    expect run_command("allocate estonia.json bad")
      == refusal("bad: the districts have more seats than the council")

    write_file("bad", text_of("estonia.json").replace("5%", "50%"))
    expect run_command("allocate bad town.json")
      == refusal("seats remain for compensation, but no party with votes reaches the threshold")
  })
}

test "any option that's given twice is refused, even with the same value" with scenarios {
  with_tool(() => {
    for (command, option, value) in [
      ("allocate d-hondt.json harbour.json", "decisions", "lots.json"),
      ("compare d-hondt.json harbour.json", "decisions", "lots.json"),
      ("invent estonia.json", "count", "5"),
      ("invent estonia.json", "seed", "1"),
      ("invent estonia.json", "seats", "3"),
      ("invent estonia.json", "votes", "90"),
      ("invent estonia.json", "show", "1"),
      ("near-ties estonia.json", "seats", "3"),
      ("near-ties estonia.json", "votes", "90"),
      ("near-ties estonia.json", "show", "1"),
    ] {
      expect_repeat_refused("{command} --{option} {value} --{option} {value}", option)
      expect_repeat_refused("{command} --{option}={value} --{option} {value}", option)
    }

    expect_repeat_refused("invent estonia.json --seed 2 --count 5 --seed 2", "seed")
    expect_repeat_refused("invent --seed 2 estonia.json --seed 3", "seed")
  })
}

test "a second file of decisions is refused, and doesn't replace the first" with scenarios {
  with_tool(() => {
    write_file(
      "pine",
      `{"districts": {"Harbour": {"tied": ["Pine", "Birch"], "winners": ["Pine"]}}}`,
    )
    command = each("allocate", "compare")
    expect_repeat_refused(
      "{command} d-hondt.json harbour.json --decisions pine --decisions order.json",
      "decisions",
    )
  })
}

test "a district's quota that's written as a share is refused, with its place" with scenarios {
  with_tool(() => {
    command = each("allocate", "compare")
    for share in [`"14%"`, "0.14", `"1/7"`, `"100%"`, `"28900%"`, "0"] {
      write_file("bad", text_of("own-quota.json").replace("128.8", share))
      expect run_command("{command} estonia.json bad") == refusal(
        `bad: "districts[0].quota": must be a number of votes, not a share or a percentage: `
          + `1 or more, such as 128.8 or "2024/7", of at most 18 digits`
      )
    }
  })
}

test "a district's own quota may be 1 or a fraction, and the rules' may be below 1" with scenarios {
  with_tool(() => {
    counted = run_command("allocate estonia.json islands.json")
    expect counted.exit_code == 0 and counted.stdout == """
      District Parish: 7 seats, quota (2024/7)
        1: Birch (1000 / (2024/7) - 0)
        2: Birch (1000 / (2024/7) - 1)
        3: Oak (518 / (2024/7) - 0)
        4: Pine (506 / (2024/7) - 0)
        5: Birch (1000 / (2024/7) - 2)
        6: Oak (518 / (2024/7) - 1)
        7: Pine (506 / (2024/7) - 1)

      District Islet: 2 seats, quota 1
        1-2: Oak (1 / 1 - 0), Pine (1 / 1 - 0)

      District Reef: 3 seats, quota (2/3)
        1: Birch (2 / (2/3) - 0)
        2: Birch (2 / (2/3) - 1)
        3: Birch (2 / (2/3) - 2)

      Compensation: 0 seats

      Party  Votes  District  Compensation  Seats
      Pine     507         3             0      3
      Birch   1002         6             0      6
      Oak      519         3             0      3

      12 seats: 12 awarded, 0 awaiting a tie decision

      """
  })
}

test "names that look the same are refused" with scenarios {
  with_tool(() => {
    write_file(
      "twins",
      text_of("town.json").replace("Pine", "Eesti 200").replace("Oak", "Eesti\u{a0}200"),
    )
    file = each("twin-parties.json", "twin-districts.json", "twins")
    refused = run_command("{each("allocate", "compare")} estonia.json {file}")
    expect refused.exit_code == 2 and refused.stdout == ""
    expect refused.stderr.ends_with(" is used twice\n")
  })
}

test "an odd space or an invisible character is accepted in a name with no twin" with scenarios {
  with_tool(() => {
    expect run_command("compare estonia.json odd-names.json")
      == CommandResult { stdout: "Every award agrees, for 10 seats.\n" }
  })
}

test "stations, decisions and the order have to spell such a name exactly" with scenarios {
  with_tool(() => {
    write_file("odd", text_of("harbour.json").replace(`"Birch",`, `"Birch\u200b",`))
    expect run_command("allocate d-hondt.json odd")
      == refusal(`odd: "Harbour" has votes for Birch, which isn't in "parties"`)

    for (name, file) in [
      ("Birch", "lots.json"),
      ("Birch", "order.json"),
      ("Harbour", "lots.json"),
    ] {
      decisions = text_of(file)
      odd = "{name}\u{200b}"
      write_file("odd", text_of("harbour.json").replace(name, odd))
      expect run_decided("allocate d-hondt.json odd", decisions).exit_code == 2
      expect run_decided("allocate d-hondt.json odd", decisions.replace(name, odd)).exit_code == 0
    }
  })
}
