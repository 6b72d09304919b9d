// seat-audit: reads the command line and its files, runs a command and prints its report.
import cli
import glue
import io
import json
import system
import ./allocation { NobodyQualifies, allocate }
import ./allocation_report
import ./audit { Audit }
import ./decisions { BadDecision, Decisions }
import ./drawn_order { BadOrder }
import ./election { Election }
import ./election_rules { Rules }
import ./fraction { Positive }
import ./invention { CouncilSize, Scale, invent }
import ./near_ties
import ./older { BadAnswer, Older, catch_crash }
import ./survey { Survey }
import ./totals { Totals }

// Checks the step that turns vote totals into council seats.
type Command =
  | allocate(rules: cli.File, election: cli.File, CountOptions)  // award the seats exactly
  | compare(rules: cli.File, election: cli.File, CountOptions)  // check the older module's awards
  | invent(rules: cli.File, InventOptions)  // compare them on invented elections
  | near_ties(rules: cli.File, NearTieOptions)  // compare them on totals that are built to be close

Command is cli.Cli

data CountOptions {
  decisions: cli.File?,  // the committee's tie decisions
}

CountOptions is cli.Cli { decisions as "--decisions FILE" }

data InventOptions {
  count: Positive = 1000,     // how many elections
  seed: Int = 1,              // chooses the elections
  seats: CouncilSize = 31,    // the largest council
  votes: Positive = 100_000,  // about the most votes in an election
  show: Positive?,            // print this election as JSON, and compare nothing
}

data NearTieOptions {
  seats: CouncilSize = 31,    // the largest council
  votes: Positive = 100_000,  // the most votes in an election
  show: Positive?,            // print this election as JSON, and compare nothing
}

// A report needs attention if it has a tie or a difference in it.
data Report { text: Text, needs_attention: Bool }

data BadInput { message: Text }

fn read_rules(file: cli.File) -> Rules {
  source = io.read(file.path())
  Rules.parse(source) catch e { fail BadInput { message: "{file}: {e}" } }
}

fn read_totals(file: cli.File) -> Totals {
  source = io.read(file.path())
  election = Election.parse(source) catch e { fail BadInput { message: "{file}: {e}" } }
  Totals.from_older_module(election)
}

fn read_decisions(options: CountOptions) -> Decisions {
  file = options.decisions else return Decisions {}
  source = io.read(file.path())
  Decisions.parse(source) catch e { fail BadInput { message: "{file}: {e}" } }
}

fn allocate_seats(rules: Rules, totals: Totals, decisions: Decisions) -> Report {
  allocation = allocate(rules, totals, decisions)
  Report {
    text: allocation_report.write(allocation, totals),
    needs_attention: allocation.seats_waiting() > 0,
  }
}

fn compare(rules: Rules, totals: Totals, decisions: Decisions) -> Report {
  claim if succeeds {
    any Audit.of returned audit {
      audit.exact.follows(rules, totals)
        and audit.exact.obeys(decisions, totals)
        and result.needs_attention == not audit.agrees()
        and result.text.starts_with("Every award agrees") == audit.agrees()
    }
  }

  audit = Audit.of(rules, totals, decisions)
  Report { text: audit.report(), needs_attention: audit.verdict() != :agrees }
}

fn show(election: Election) -> Report {
  Report { text: "{json.pretty(json.encode(election))}\n", needs_attention: false }
}

// A survey that allocated nothing mustn't look like one that found nothing.
fn summarize(survey: Survey) -> Report {
  if not survey.has_allocated_any() {
    fail BadInput { message: "these rules and options give no election that can be allocated" }
  }

  Report { text: survey.report(), needs_attention: survey.has_difference() }
}

fn survey_invented(rules: Rules, options: InventOptions) -> Report {
  claim if succeeds {
    result.needs_attention == any Audit.of returned audit { not audit.agrees() }
  }

  scale = Scale { seats: options.seats, votes: options.votes }
  if options.show is some(number) { return show(invent(scale, options.seed, number)) }

  var survey = Survey.new()
  for number in 1..=options.count {
    survey.add(rules, invent(scale, options.seed, number), "invented from seed {options.seed}")
  }

  summarize(survey)
}

fn survey_near_ties(rules: Rules, options: NearTieOptions) -> Report {
  claim if succeeds {
    result.needs_attention == any Audit.of returned audit { not audit.agrees() }
  }

  built = near_ties.build(rules, Scale { seats: options.seats, votes: options.votes })
  if options.show is some(number) {
    elections = built.flat_map(near_tie => near_tie.elections)
    totals = elections.get(number - 1)
      else fail BadInput { message: "--show is past the last of the {elections.size} elections" }
    return show(totals.as_election())
  }

  var survey = Survey.new()
  for near_tie in built {
    invariant survey.has_difference() == any Audit.of returned audit { not audit.agrees() }

    for totals in near_tie.elections {
      survey.add(rules, totals.as_election(), near_tie.boundary.description())
    }
  }

  summarize(survey)
}

fn run(command: Command) -> Report {
  match command {
    :allocate(rules, election, options) =>
      allocate_seats(read_rules(rules), read_totals(election), read_decisions(options))
    :compare(rules, election, options) =>
      compare(read_rules(rules), read_totals(election), read_decisions(options))
    :invent(rules, options) => survey_invented(read_rules(rules), options)
    :near_ties(rules, options) => survey_near_ties(read_rules(rules), options)
  }
}

fn report_error(exit_code: u8, message: Str) -> u8 {
  io.report(exit_code, "seat-audit: {system.unquoted_line(message)}")
}

// The older module is only called where its crash would be caught.
claim before Older.total inside catch_crash { true }
claim before Older.allocate inside catch_crash { true }

fn main() -> u8 {
  claim every run returned report {
    if report.needs_attention { result != 0 }
  }

  command = cli.read<Command>("seat-audit", reject_repeats: true) catch e { return cli.report(e) }
  report = run(command) catch e {
    return match e {
      io.Error(error) => report_error(2, "{error}")
      BadInput(bad) => report_error(2, bad.message)
      BadDecision(bad) => report_error(2, "{bad}")
      BadOrder(bad) => report_error(2, "{bad}")
      NobodyQualifies(refusal) => report_error(2, "{refusal}")
      BadAnswer(wrong) => report_error(3, "the older module failed: {wrong}")
      glue.LibraryError(error) => report_error(3, "the older module failed: {error.message}")
    }
  }

  io.write_stdout(report.text) catch e { return report_error(3, "the output is incomplete: {e}") }
  if report.needs_attention { 1 } else { 0 }
}
