// Audits many elections, and keeps a count of each verdict and the first example of each
// difference.
import unicode { Align }
import ./allocation { NobodyQualifies }
import ./audit { Audit, Verdict }
import ./election { Election }
import ./election_rules { Rules }
import ./older { Older }
import ./totals { Totals }

pub type Survey {
  elections: Int = 0,
  refused: Int = 0,
  counts: Map<Verdict, Int> = Map(),
  examples: List<Text> = [],
}
  // Only the first difference of each kind is kept, so one that's been counted has its example.
  claim every verdict: Verdict {
    if verdict != :agrees and @counts.has(verdict) { not @examples.is_empty() }
  }

pub fn Survey.new() -> Survey {
  claim not result.has_difference()

  Survey {}
}

// Elections are numbered from 1, in the order that they're added.
pub fn Survey.add(edit self, rules: Rules, election: Election, description: Str) {
  // No election is passed over without asking the older module.
  claim if succeeds { Older.allocate returned _ }

  // A survey has a difference just when one of its audits does.
  claim if succeeds {
    @has_difference()
      == ((old self).has_difference() or any Audit.of returned audit { not audit.agrees() })
  }

  @elections += 1
  audit = Audit.of(rules, Totals.from_older_module(election)) catch NobodyQualifies(_) {
    @refused += 1
    return
  }

  verdict = audit.verdict()
  if verdict != :agrees and not @counts.has(verdict) {
    @examples.push("Election {@elections}: {description}\n{audit.report()}")
  }

  @counts.increment(verdict)
}

pub fn Survey.has_difference(self) -> Bool { not @examples.is_empty() }

pub fn Survey.has_allocated_any(self) -> Bool { not @counts.is_empty() }

pub fn Survey.report(self) -> Text {
  var rows: List<List<Text>> = [["{@elections}", "elections"]]
  for verdict in Verdict.all {
    if verdict == :against_decision { continue }  // A survey's elections have no decisions.
    rows.push(["{@counts.get(verdict) else 0}", verdict.description])
  }

  if @refused > 0 {
    rows.push(["{@refused}", "both leave seats unfilled, as no party reaches the threshold"])
  }

  var text = unicode.format_table(rows, [Align.right])
  if @has_difference() {
    text.add(
      "\nThe first election with each kind of difference follows. --show N prints its votes.\n"
    )
  }

  for example in @examples { text.add("\n{example}") }
  text
}
