// The rules that say how a list's entries are told apart.
import ./expectations { Rule }
import ./pairing { Pairing }
import ./path { Step }
import ./source

// The steps from an entry to the setting that names it.
pub type Field = List<Text>

pub type Kind = pair_by(Field) | unordered | assignments

pub const usual_field: Field = ["name"]

pub fn field_of(kind: Kind?) -> read Field {
  if kind is some(:pair_by(field)) { field } else { usual_field }
}

// `fields` has each one that names the entries of some list.
pub type ListRules { rules: List<Rule>, pub readonly fields: Frozen<List<Field>> }

// Keeps those of the team's rules that are about lists.
pub fn ListRules.new(rules: [Rule] = []) -> ListRules {
  kept = rules.filter(rule => rule.expectation is :list(_))
  var fields: List<Field> = [usual_field]
  for rule in kept { fields.push_unique(field_of(kind_of(rule))) }
  ListRules { rules: kept, fields: Frozen.of(fields) }
}

pub fn ListRules.is_empty(self) -> Bool { @rules.is_empty() }

fn kind_of(rule: Rule) -> Kind {
  :list(kind) = rule.expectation else panic("it's a rule about lists")
  kind
}

// Returns what the first rule that names this path would ask of a list there.
pub fn ListRules.at(self, steps: [Step]) -> Kind? {
  kind_of(try @rules.first_where(rule => rule.pattern.names(steps)))
}

// Returns whether a rule names this path as a list of single values.
pub fn ListRules.expects_values(self, steps: [Step]) -> Bool {
  @rules.any(rule => kind_of(rule) is not :pair_by(_) and rule.pattern.names(steps))
}

// Returns what the rules ask of a list that goes by these paths. Fails if they disagree.
pub fn ListRules.of_list(self, paths: [List<Step>]) -> Kind? {
  naming = @rules.filter(rule => paths.any(steps => rule.pattern.names(steps)))
  first = try naming.first()
  if naming.first_where(rule => rule.expectation != first.expectation) is some(later) {
    message = "this rule and the one at {first.line.label()} read one list in different ways"
    fail source.Problem { line: later.line, message }
  }

  kind_of(first)
}

// Fails if a rule with no wildcard names no setting. A misspelled one could print a secret, which
// another rule only finds by the name that this one would have given it.
pub fn ListRules.check_spelling(self, pairing: Pairing) {
  var unseen = @rules.filter(rule => not rule.pattern.has_wildcard())
  for pair in 0..pairing.pairs.size {
    if unseen.is_empty() { return }
    for steps in pairing.written_paths(pair) {
      unseen.retain(rule => not rule.pattern.names(steps))
    }
  }

  if unseen.first() is some(rule) {
    message = "this rule names no setting, so nothing is printed in case it's misspelled"
    fail source.Problem { line: rule.line, message }
  }
}
