// Runs the command on the stacks that worlds.tests draws, and checks it against model.tests.
import random
import server/scenarios { CommandResult, run_command }
import ./main { with_files }
import ./model
import ./worlds { Key, World }

fn run_world(world: World, more_rules: Str = "", options: Str = "") -> CommandResult {
  for (name, text) in world.texts() { scenarios.write_file("./{name}", text) }
  run_files(world, more_rules, options)
}

// The world's files have been written.
fn run_files(world: World, more_rules: Str, options: Str = "") -> CommandResult {
  scenarios.write_file("./more", more_rules)
  lists = if world.replaces_lists { " --replace-lists" } else { "" }
  run_command("-b base.yaml -s staging.yaml -p production.yaml -e rules -e more{lists}{options}")
}

test "the report and the exit code agree with the model" (seed: u64) with scenarios {
  set_time_limit(120s)
  with_files([], () => {
    var rng = random.new(seed)
    for _ in 0..20 {
      world = worlds.draw(edit rng)
      result = run_world(world)

      // The files are compared too, so that a failure shows them.
      expect (model.observed(result.stdout, result.exit_code), world.texts())
        == (model.predict(world), world.texts())
    }
  })
}

test "--quiet leaves out the expected differences, and nothing else" (seed: u64) with scenarios {
  set_time_limit(120s)
  with_files([], () => {
    var rng = random.new(seed)
    for _ in 0..10 {
      world = worlds.draw(edit rng)
      result = run_world(world, options: " --quiet")
      var predicted = model.predict(world)
      predicted.items.retain(item => not item.starts_with("Expected differences"))
      expect (model.observed(result.stdout, result.exit_code), world.texts())
        == (predicted, world.texts())
    }
  })
}

test "under pair-by, the field does all that name does" (seed: u64) with scenarios {
  set_time_limit(120s)
  with_files([], () => {
    var rng = random.new(seed)
    for _ in 0..10 {
      world = worlds.draw(edit rng)
      for (name, text) in world.texts() {
        scenarios.write_file("./{name}", text.replace("name", "id"))
      }

      result = run_files(world, more_rules: "pair-by job* id")
      var observed = model.observed(result.stdout.replace("].id", "].name"), result.exit_code)
      observed.items.retain(item => not item.contains("pair-by"))
      expect (observed, world.texts()) == (model.predict(world), world.texts())
    }
  })
}

// Returns the file with the section db as a list of assignments, unless it removes one of them.
fn with_assignments(text: Str) -> Text {
  if text.contains("host: null") or text.contains("pool: null") { return text }
  listed = text.replace("  host: ", "  - host=").replace("  pool: ", "  - pool=")
  listed.replace(`=""`, "=")
}

test "a list of assignments does all that a section does" (seed: u64) with scenarios {
  set_time_limit(120s)
  with_files([], () => {
    var rng = random.new(seed)
    for _ in 0..10 {
      world = worlds.draw(edit rng)
      for (name, text) in world.texts() {
        scenarios.write_file(
          "./{name}",
          if rng.below(3) == 0 { text } else { with_assignments(text) },
        )
      }

      result = run_files(world, more_rules: "assignments d*")
      var observed = model.observed(result.stdout, result.exit_code)
      observed.items.retain(item => not item.contains("assignments"))
      expect (observed, world.texts()) == (model.predict(world), world.texts())
    }
  })
}

test "a secret changes no verdict, no word of it is printed, and it's only listed if it has none" (
  seed: u64,
) with scenarios {
  set_time_limit(120s)
  with_files([], () => {
    var rng = random.new(seed)
    for _ in 0..20 {
      world = worlds.draw(edit rng)
      secret = worlds.Key.all[rng.below(worlds.Key.all.size)]
      result = run_world(world, more_rules: "secret **.{secret.path}")
      predicted = model.predict(world)
      expect result.exit_code == predicted.exit_code
      expect result.stdout.lines().last() == predicted.summary

      // A word of one character may be a line's number or a count.
      leaks =
        world.secret_words(secret).filter(word => word.size > 1 and result.stdout.contains(word))
      expect (leaks, secret, world.texts()) == ([], secret, world.texts())
      expect (result.stdout.contains("(more:1)"), secret, world.texts())
        == (not model.has_text(world, secret), secret, world.texts())
    }
  })
}

// Each pattern, and the keys that it stands for.
const wide_secrets: List<(Text, List<Key>)> = [
  ("**", copy Key.all),
  ("d?", [:host, :pool]),
  ("*PORT*", [:first_port, :second_port]),
  ("jobs[*]", [:mail, :mail_size, :scan, :scan_size]),
  ("*o*e", [:zone]),
]

const exemptions: List<(Text, List<Key>)> = [
  ("*", [:zone, :wait, :url]),
  ("db", []),
  ("db.*", [:host, :pool]),
  ("ports[*]", [:first_port, :second_port]),
  ("jobs[mail]", []),
  ("**.name", [:mail, :scan]),
] + Key.all.map(key => (key.path.text(), [key]))

// Returns the section and the lines that each surprise is under, which hold nothing secret.
fn headings(outcome: model.Outcome) -> List<Text> {
  surprises = outcome.items.filter(item => item.contains(" | production  "))
  surprises.map(item => item.split_text(" | ").list()[..2].join(" | ")).sorted()
}

fn without_secret_rules(result: CommandResult) -> List<Text> {
  model.observed(result.stdout, result.exit_code).items.filter(item => not item.contains("(more:"))
}

test "not-secret changes no surprise or line, and hides as naming each other secret does" (
  seed: u64,
) with scenarios {
  set_time_limit(120s)
  with_files([], () => {
    var rng = random.new(seed)
    for _ in 0..10 {
      world = worlds.draw(edit rng)
      wide = wide_secrets.filter(_ => rng.below(3) == 0)
      freed = exemptions.filter(_ => rng.below(4) == 0)
      exact = Key.all.filter(
        key => rng.below(6) == 0
          and world.file(:base).any(line => line is :set(own, _) and own == key)
      )
      var rules = wide.map(each => "secret {each.0}")
        + freed.map(each => "not-secret {each.0}")
        + exact.map(key => "secret {key.path}")
      rng.shuffle(edit rules)
      context = (rules, world.texts())

      result = run_world(world, more_rules: rules.join("\n"))
      (observed, predicted) =
        (model.observed(result.stdout, result.exit_code), model.predict(world))
      expect (observed.exit_code, observed.summary, headings(observed), context)
        == (predicted.exit_code, predicted.summary, headings(predicted), context)

      secret = model.marked(world, wide.flat_map(each => each.1), exact, freed.map(each => each.1))
      one_by_one = run_files(world, secret.map(key => "secret **.{key.path}").join("\n"))
      expect (without_secret_rules(result), context) == (without_secret_rules(one_by_one), context)

      // A word of one character may be a line's number or a count.
      words = secret.flat_map(key => world.secret_words(key))
      leaks = words.filter(word => word.size > 1 and result.stdout.contains(word))
      expect (leaks, context) == ([], context)
    }
  })
}
