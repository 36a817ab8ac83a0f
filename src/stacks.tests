// Takes two stacks of files through the steps that main does, for tests that look at what one of
// those steps gives.
import ./comparison { Comparison }
import ./document { Node }
import ./expectations { Rule }
import ./formats
import ./layering { ListOverride, Stack }
import ./list_rules { ListRules }
import ./pairing { Pairing }
import ./path { Step }
import ./report
import ./resolve
import ./secrets { Secrets }
import ./side { Both, both }
import ./yaml

// Makes each `;` a line break, so that a test can write a file on one line.
pub fn lines(text: Str) -> Text { text.replace(";", "\n") }

pub data File { name: Text, top: Node }

// Reads a file in the format that its name gives.
pub fn file(name: Str, text: Str) -> File { File { name, top: formats.read(name, text) } }

// Two stacks that have been layered, resolved and paired under these rules.
pub data Run { pairing: Pairing, rules: List<Rule> }

// Each `;` in the rules is a line break.
pub fn of_files(
  files: Both<List<File>>,
  rules_text: Str = "",
  lists: ListOverride = :merge,
) -> Run {
  rules = expectations.parse("rules", lines(rules_text))
  sides = both(side => {
    var stack = Stack(lists, ListRules(rules))
    for each in files.on(side) { stack.apply(each.name, each.top) }
    resolve.resolve(stack.into_environment())
  })

  Run { pairing: Pairing(sides, rules), rules }
}

// Pairs a stack with itself.
pub fn of_one_stack(files: [File], rules_text: Str = "", lists: ListOverride = :merge) -> Run {
  of_files(both(_ => copy files), rules_text, lists)
}

fn yaml_file(name: Str, text: Str) -> File { File { name, top: yaml.read(name, lines(text)) } }

// The files are named base, staging and production, and each `;` in them is a line break.
pub fn of_yaml(base: Str, staging: Str, production: Str, rules_text: Str = "") -> Run {
  own = Both { staging, production }
  of_files(both(side => [yaml_file("base", base), yaml_file(side.name, own.on(side))]), rules_text)
}

// One of staging's settings, with its resolved value and the number of its line.
pub data Listed { steps: List<Step>, value: Text, line: Int }

pub fn Listed.text(self) -> Text { "{path.format(@steps)}={@value}" }

pub fn Listed.text_and_line(self) -> Text { "{@text()}@{@line}" }

// Lists each of staging's settings that has a value, in the report's order.
pub fn Run.settings(self) -> List<Listed> {
  var listed = List<Listed>()
  for pair in 0..@pairing.pairs.size {
    found = @pairing.resolved(pair, :staging) else continue
    listed.push(Listed {
      steps: @pairing.steps(pair),
      value: found.value.text,
      line: found.line.number,
    })
  }

  listed
}

pub fn Run.secrets(self) -> Secrets { secrets.find(@pairing, @rules) }

pub fn Run.compared(self) -> Comparison {
  comparison.compare(@pairing, @rules, @secrets().rules_in_use)
}

pub fn Run.report(self) -> Text {
  hidden = @secrets()
  compared = comparison.compare(@pairing, @rules, hidden.rules_in_use)
  report.write(@pairing, compared, hidden, lists_expected: true).text
}
