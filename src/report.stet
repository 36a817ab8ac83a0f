// Writes a comparison for a person to read.
import ./blame { Cause }
import ./comparison { Comparison, Finding }
import ./expectations { Rule }
import ./pairing { PairId, Pairing }
import ./path
import ./redact
import ./secrets { Secrets }
import ./side { Side }
import ./verdict { Verdict }

type Writer { pairing: read Pairing, secrets: read Secrets, text: Text = "" }

fn Writer.line(edit self, text: Str) { @text.add("{text}\n") }

// All text that comes from the files has to go through this.
fn Writer.show(self, text: Str) -> Text { @secrets.redactor.show(text) }

fn Writer.key(self, pair: PairId) -> Text { @show(path.format(@pairing.steps(pair))) }

fn Writer.value(self, pair: PairId, side: Side) -> Text {
  resolved = @pairing.resolved(pair, side) else return "not set"
  if @secrets.has(pair) { return redact.hidden }
  "\"{@show(resolved.value.text)}\""
}

fn Writer.rule(self, rule: Rule) -> Text { "{@show(rule.written)} ({rule.line.label()})" }

fn Writer.origin(self, pair: PairId, side: Side) -> Text {
  if @pairing.resolved(pair, side) is some(resolved) { return " ({resolved.line.label()})" }
  removal = @pairing.setting(pair, side)?.removed_at else return ""
  " (removed by {removal.label()})"
}

fn Writer.inputs(self, finding: Finding) -> Text {
  finding.inputs.map(input => @key(input)).join(", ")
}

fn Writer.surprise(edit self, finding: Finding) {
  is_identical = verdict.are_same(comparison.values_of(@pairing, finding.pair))
  through = if finding.inputs.is_empty() { "" } else { ", built from {@inputs(finding)}" }
  @line("    {@key(finding.pair)}{if is_identical { ", the same in both" } else { through }}")
  for side in Side.all {
    @line("      {side.name.pad_end(12)}{@value(finding.pair, side)}{@origin(finding.pair, side)}")
  }

  if finding.verdict is :broken {
    for rule in finding.rules { @line("      {"breaks".pad_end(12)}{@rule(rule)}") }
  }
}

// A finding with several causes is listed under each of them.
fn Writer.surprises(edit self, title: Str, findings: [Finding], wanted: Verdict) {
  var groups = Map<Cause, List<Size>>()
  for index, finding in findings {
    if finding.verdict != wanted { continue }
    for cause in finding.causes { groups.get_or_insert(cause, []).push(index) }
  }

  if groups.is_empty() { return }
  @line(title)
  for cause in groups.keys().sorted_by(cause => cause.lines) {
    @line("  {cause.lines.map(line => line.label()).join(" and ")}")

    // The setting that's written on these lines comes before those that are built from it.
    for index in groups[cause].sorted_by(index => not findings[index].inputs.is_empty()) {
      @surprise(findings[index])
    }
  }

  @line("")
}

fn Writer.expected(edit self, findings: [Finding]) {
  if findings.all(finding => finding.verdict is not :expected) { return }
  @line("Expected differences")
  for finding in findings {
    if finding.verdict is not :expected { continue }
    values = Side.all.map(side => @value(finding.pair, side)).join(" -> ")
    reason = if finding.rules.first() is some(rule) {
      rule.line.label()
    } else {
      "built from {@inputs(finding)}"
    }

    @line("  {@key(finding.pair)}: {values} ({reason})")
  }

  @line("")
}

fn Writer.unused_rules(edit self, rules: [Rule]) {
  if rules.is_empty() { return }
  @line("Rules that match no setting")
  for rule in rules { @line("  {@rule(rule)}") }
  @line("")
}

fn summary(compared: Comparison) -> Text {
  counts = Verdict.all.map(each => (each, compared.findings.count(found => found.verdict == each)))
  var parts = counts.filter(((each, count)) => count > 0 or each is :drift).map(((each, count)) => {
    "{count} {if each is :drift { "drifted" } else { each.name }}"
  })

  unmet = compared.unused_rules.count(rule => rule.expectation.is_demand())
  if unmet > 0 {
    parts.push("{unmet.with_noun("rule", "rules")} with nothing to check")
  }

  parts.join(", ")
}

pub fn write(
  pairing: Pairing,
  compared: Comparison,
  secrets: Secrets,
  lists_expected: Bool,
) -> Text {
  var writer = Writer { pairing, secrets }
  writer.surprises("Drift", compared.findings, :drift)
  writer.surprises("Broken expectations", compared.findings, :broken)
  writer.surprises("Unresolved references", compared.findings, :unresolved)
  writer.unused_rules(compared.unused_rules)
  if lists_expected { writer.expected(compared.findings) }
  writer.line(summary(compared))
  writer.text
}
