// Reads the files that the command line names, and prints the report.
import cli
import io
import system
import ./comparison
import ./document
import ./expectations { Rule }
import ./formats
import ./layering { Stack }
import ./list_rules { ListRules }
import ./pairing { Pairing }
import ./report
import ./resolve { Resolution }
import ./secrets
import ./side { Side, both }
import ./source

// Compares staging's settings with production's, and traces each surprise to its line.
// Repeat an option to stack files, with later ones overriding earlier ones.
// Exits with 0 if there are no surprises, 1 if there are, and 2 if it couldn't compare them.
data Options {
  base: List<cli.File>,  // a settings file at the bottom of both stacks
  staging: List<cli.File>,  // a settings file in staging's stack
  production: List<cli.File>,  // a settings file in production's stack
  rules: List<cli.File>,  // a file of expectations
  replace_lists: Bool,  // have a later list replace an earlier one, even if its entries have names
  quiet: Bool,  // don't list the expected differences
} where not (staging.is_empty() and production.is_empty()), "give --staging and --production files"

Options is cli.Cli {
  base as "-b --base",
  staging as "-s --staging",
  production as "-p --production",
  rules as "-e --expect",
  quiet as "-q --quiet"
}

const no_surprises: u8 = 0
const surprises: u8 = 1
const trouble: u8 = 2

// A file that both stacks have is read once, since it may be a pipe.
fn load(
  options: Options,
  rules: [Rule],
  side: Side,
  edit documents: Map<Text, document.Node>,
) -> Resolution {
  var stack = Stack(if options.replace_lists { :replace } else { :merge }, ListRules(rules))
  own = if side is :staging { options.staging } else { options.production }
  for file in options.base + own {
    name = file.text()
    if not documents.has(name) {
      documents[name] = formats.read(name, io.read_text(file.path()))
    }

    stack.apply(name, documents[name])
  }

  resolve.resolve(stack.into_environment())
}

fn load_both(options: Options, rules: [Rule]) -> Pairing {
  var documents = Map<Text, document.Node>()
  Pairing(both(side => load(options, rules, side, edit documents)), rules)
}

fn run(options: Options) -> u8 {
  // It exits with 1 if the comparison has a surprise, and otherwise with 0.
  claim if succeeds {
    any comparison.compare(_, _, _) returned found {
      result == if found.has_surprises() { 1 } else { 0 }
    }
  }

  // There's only one comparison for that to mean, and neither code is given if the report was lost.
  claim comparison.compare.calls.size <= 1
  claim if succeeds { io.with_stdout returned _ }

  rules = options.rules.flat_map(file => {
    expectations.parse(file.text(), formats.normalized(io.read_text(file.path())))
  })

  paired = load_both(options, rules)
  hidden = secrets.find(paired, rules)
  compared = comparison.compare(paired, rules, hidden.rules_in_use)
  written = report.write(paired, compared, hidden, lists_expected: not options.quiet)
  io.with_stdout(print => print(written.text))
  if compared.has_surprises() { surprises } else { no_surprises }
}

fn main() -> u8 {
  // The process exits with that code.
  claim after run(_) returned code { result == code }

  options = cli.read<Options>("drift") catch e { return cli.report(e) }
  run(options) catch failure {
    message = match failure {
      source.Problem(problem) => "{problem.line.label()}: {problem.message}"
      io.Error(error) => "{error}"
    }

    io.report(trouble, "drift: {system.unquoted_line(message)}")
  }
}
