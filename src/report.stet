// Writes a comparison for a person to read.
import ./blame { Cause }
import ./comparison { Comparison, Finding }
import ./expectations { Rule }
import ./pairing { PairId, Pairing }
import ./path
import ./printable { Printable, join }
import ./redact
import ./secrets { Secrets }
import ./side { Side }
import ./verdict { Verdict }

type Writer { pairing: read Pairing, secrets: read Secrets, output: Printable = "" }

fn Writer.line(edit self, text: Printable) { @output.add("{text}\n") }

fn Writer.show(self, text: Str) -> Printable { printable.quote(text, @secrets.redactor) }

fn Writer.key(self, pair: PairId) -> Printable { @show(path.format(@pairing.steps(pair))) }

fn Writer.value(self, pair: PairId, side: Side) -> Printable {
  resolved = @pairing.resolved(pair, side) else return "not set"
  if @secrets.has(pair) { return redact.hidden }
  "\"{@show(resolved.value.text)}\""
}

fn Writer.rule(self, rule: Rule) -> Printable { "{@show(rule.written)} ({rule.line})" }

fn Writer.origin(self, pair: PairId, side: Side) -> Printable {
  if @pairing.resolved(pair, side) is some(resolved) { return " ({resolved.line})" }
  removal = @pairing.removal(pair, side) else return ""
  " (removed by {removal})"
}

fn Writer.inputs(self, finding: Finding) -> Printable {
  join(finding.inputs.map(input => @key(input)), ", ")
}

table label(side: Side) -> Literal {
  :staging    => "staging     "
  :production => "production  "
}

fn Writer.surprise(edit self, finding: Finding) {
  is_identical = verdict.are_same(comparison.values_of(@pairing, finding.pair))
  remark: Printable = if is_identical {
    ", the same in both"
  } else if finding.inputs.is_empty() {
    ""
  } else {
    ", built from {@inputs(finding)}"
  }

  @line("    {@key(finding.pair)}{remark}")
  for side in Side.all {
    @line("      {label(side)}{@value(finding.pair, side)}{@origin(finding.pair, side)}")
  }

  if finding.verdict is :broken {
    for rule in finding.rules { @line("      breaks      {@rule(rule)}") }
  }
}

// A finding with several causes is listed under each of them.
fn Writer.surprises(edit self, title: Printable, findings: [Finding], wanted: Verdict) {
  var groups = Map<Cause, List<Size>>()
  for index, finding in findings {
    if finding.verdict != wanted { continue }
    for cause in finding.headings() { groups.get_or_insert(cause, []).push(index) }
  }

  if groups.is_empty() { return }
  @line(title)
  for cause in groups.keys().sorted_by(cause => cause.lines) {
    lines: List<Printable> = cause.lines.map(line => "{line}")
    @line("  {join(lines, " and ")}")

    // The setting that's written on these lines comes before those that are built from it.
    for index in groups[cause].sorted_by(index => not findings[index].inputs.is_empty()) {
      @surprise(findings[index])
    }
  }

  @line("")
}

fn Writer.expected(edit self, findings: [Finding]) {
  if findings.all(finding => finding.verdict is not :expected) { return }
  @line("Expected differences")
  for finding in findings {
    if finding.verdict is not :expected { continue }
    values = join(Side.all.map(side => @value(finding.pair, side)), " -> ")
    reason: Printable = if finding.rules.first() is some(rule) {
      "{rule.line}"
    } else {
      "built from {@inputs(finding)}"
    }

    @line("  {@key(finding.pair)}: {values} ({reason})")
  }

  @line("")
}

fn Writer.unused_rules(edit self, rules: [Rule]) {
  if rules.is_empty() { return }
  @line("Rules that match no setting")
  for rule in rules { @line("  {@rule(rule)}") }
  @line("")
}

fn summary(compared: Comparison) -> Printable {
  var parts = List<Printable>()
  for each in Verdict.all {
    count = compared.findings.count(found => found.verdict == each)
    word: Literal = if each is :drift { "drifted" } else { each.name }
    if count > 0 or each is :drift { parts.push("{count} {word}") }
  }

  unmet = compared.unused_rules.count(rule => rule.expectation.is_demand())
  if unmet > 0 {
    parts.push("{printable.counted(unmet, "rule")} with nothing to check")
  }

  join(parts, ", ")
}

pub fn write(
  pairing: Pairing,
  compared: Comparison,
  secrets: Secrets,
  lists_expected: Bool,
) -> Printable {
  var writer = Writer { pairing, secrets }
  writer.surprises("Drift", compared.findings, :drift)
  writer.surprises("Broken expectations", compared.findings, :broken)
  writer.surprises("Unresolved references", compared.findings, :unresolved)
  writer.unused_rules(compared.unused_rules)
  if lists_expected { writer.expected(compared.findings) }
  writer.line(summary(compared))
  writer.output
}
