// The team's expectations file, which has one rule on each line.
import json
import scan
import ./list_rules
import ./path
import ./pattern { Pattern }
import ./quantity { Amount }
import ./side { Side }
import ./source { Line }

pub type Expectation =
  | may_differ
  | must_differ
  | same
  | scale(Amount)                  // Production's value is staging's times this.
  | replace(from: Text, to: Text)  // Production's value is staging's with this change.
  | only_in(Side)
  | ignore
  | secret
  | not_secret             // Secret rules that have a wildcard pass over the value.
  | list(list_rules.Kind)  // How the list's entries are told apart.

pub data Rule { pattern: Pattern, expectation: Expectation, line: Line, written: Text }

// A rule that demands something is a surprise if it matches no setting, since a misspelled name
// would turn the check off.
pub fn Expectation.is_demand(self) -> Bool {
  match self {
    :must_differ | :same | :scale(_) | :replace(_, _) => true
    :may_differ | :only_in(_) | :ignore | :secret | :not_secret | :list(_) => false
  }
}

const blanks = ascii_set(" \t")

// A word in double quotes may have spaces and JSON's escapes. Returns none if one is malformed.
fn split_words(line: Str) -> List<Text>? {
  var input = scan.new(line, scan.Comments { line: "#" }), words = List<Text>()
  while input.skip_to_token() is not none {
    start = input.offset()
    if input.eat("\"") {
      while not input.eat("\"") {
        _ = input.eat("\\")
        _ = try input.next()
      }

      words.push(try json.unquote(input.text_since(start)))
    } else {
      words.push(input.eat_until_one_of(blanks))
    }
  }

  words
}

fn parse_expectation(keyword: Str, arguments: [Text]) -> Expectation? {
  match (keyword, arguments) {
    ("may-differ", []) => :may_differ
    ("must-differ", []) => :must_differ
    ("same", []) => :same
    ("scale", [factor]) => :scale(try quantity.parse_factor(factor))
    ("replace", [from, to]) if not from.is_empty() => :replace(from, to)
    ("only-in-staging", []) => :only_in(:staging)
    ("only-in-production", []) => :only_in(:production)
    ("ignore", []) => :ignore
    ("secret", []) => :secret
    ("not-secret", []) => :not_secret
    ("pair-by", [field]) if not field.is_empty() => :list(:pair_by(path.names(path.of_key(field))))
    ("unordered", []) => :list(:unordered)
    ("assignments", []) => :list(:assignments)
    else => none
  }
}

fn usage(keyword: Str) -> Text {
  match keyword {
    "scale" => "expected scale PATTERN FACTOR, with a factor such as 3, 1.5 or 1/3"
    "replace" => "expected replace PATTERN FROM TO"
    "pair-by" => "expected pair-by PATTERN FIELD"
    else => "expected one pattern after may-differ, must-differ, same, only-in-staging, "
      + "only-in-production, ignore, secret, not-secret, unordered or assignments"
  }
}

pub fn parse(file: Str, text: Str) -> List<Rule> {
  var rules = List<Rule>()
  for index, content in text.lines() {
    line = Line { file, number: index + 1 }
    words = split_words(content)
      else fail source.Problem { line, message: "a quoted word is malformed" }
    keyword = words.first() else continue
    malformed = source.Problem { line, message: usage(keyword) }
    wanted = words.get(1) else fail malformed
    parsed = if keyword == "secret" { pattern.parse_secret(wanted) } else { pattern.parse(wanted) }
    chosen = parsed
      else fail source.Problem { line, message: "expected a pattern such as servers[*].host" }
    expectation = parse_expectation(keyword, words[2..]) else fail malformed
    rules.push(Rule { pattern: chosen, expectation, line, written: words.join(" ") })
  }

  rules
}
