// The rules that say how a list's entries are told apart.
import ./expectations { Rule }
import ./path { Step }

// The steps from an entry to the setting that names it.
pub type Field = List<Text>

pub type Kind = pair_by(Field)

pub const usual_field: Field = ["name"]

pub fn field_of(kind: Kind?) -> Field {
  if kind is some(:pair_by(field)) { field } else { usual_field }
}

pub type ListRules { rules: List<Rule> }

// Keeps those of the team's rules that are about lists.
pub fn ListRules.new(rules: [Rule] = []) -> ListRules {
  ListRules { rules: rules.filter(rule => rule.expectation is :list(_)) }
}

pub fn ListRules.is_empty(self) -> Bool { @rules.is_empty() }

fn kind_of(rule: Rule) -> Kind {
  :list(kind) = rule.expectation else panic("it's a rule about lists")
  kind
}

// Returns each field that names the entries of some list.
pub fn ListRules.fields(self) -> List<Field> {
  var fields: List<Field> = [usual_field]
  for rule in @rules { fields.push_unique(field_of(kind_of(rule))) }
  fields
}

// Returns what the rules ask of a list at this path.
pub fn ListRules.at(self, steps: [Step]) -> Kind? {
  kind_of(try @rules.first_where(rule => rule.pattern.names(steps)))
}
