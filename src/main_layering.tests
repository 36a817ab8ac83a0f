// Runs the command on what overrides what: defaults, a setting's spellings and keys with dots.
import server/scenarios { CommandResult, run_command }
import ./main { refusal, with_files }

test "a default that << brought in loses to a key that's spelled another way" with scenarios {
  files = [
    (
      "s.yaml",
      """
        defaults: &d
          db.pool: 5
          db.host: x
        app:
          <<: *d
          db:
            pool: 50
        """,
    ),
    (
      "p.yaml",
      """
        defaults: &d
          db.pool: 5
          db.host: x
        app:
          <<: *d
          db:
            pool: 10
        """,
    ),
  ]
  with_files(files, () => {
    expect run_command("-s s.yaml -p p.yaml") == CommandResult {
      exit_code: 1,
      stdout: """
        Drift
          s.yaml:7 and p.yaml:7
            app.db.pool
              staging     "50" (s.yaml:7)
              production  "10" (p.yaml:7)

        3 same, 1 drifted

        """,
    }
  })
}

test "a setting that's given twice, in two spellings, is refused" with scenarios {
  files = [
    ("s.yaml", "db.pool: 5\ndb:\n  host: x\n  pool: 50\n"),
    ("p.yaml", "db.pool: 5\ndb:\n  host: x\n  pool: 10\n"),
  ]
  with_files(files, () => {
    expect run_command("-s s.yaml -p p.yaml")
      == refusal("s.yaml:4: this setting is also given on line 1")
  })
}

test "keys that set different things in one section merge" with scenarios {
  files = [
    ("s.yaml", "db.pool: 5\ndb:\n  host: x\n"),
    ("p.json", "\{\"db\": \{\"pool\": 5}, \"db.host\": \"x\"}\n"),
  ]
  with_files(files, () => {
    expect run_command("-s s.yaml -p p.json") == CommandResult { stdout: "2 same, 0 drifted\n" }
  })
}

test "a key isn't erased by a shorter one further down its file" with scenarios {
  sites = `{"shop.com.au": ["a"], "shop.com": ["c"]}`
  with_files([("s.json", sites), ("p.json", sites.replace(`"a"`, `"b"`))], () => {
    expect run_command("-s s.json -p p.json").stdout.lines().last() == "1 same, 1 drifted"
  })
}

test "a later list leaves a longer YAML key alone" with scenarios {
  files = [
    ("base.yaml", "allow:\n  example.com: [x, y]"),
    ("s.yaml", "allow:\n  example.com.au: [b]"),
    ("p.yaml", "allow:\n  example.com.au: [c]"),
    ("last.yaml", "allow:\n  example.com: [z]"),
    ("team.rules", "must-differ allow.example.com.au"),
  ]
  with_files(files, () => {
    expect run_command(
      "-q -b base.yaml -s s.yaml -s last.yaml -p p.yaml -p last.yaml -e team.rules"
    ) == CommandResult { exit_code: 0, stdout: "1 same, 1 expected, 0 drifted\n" }
  })
}

test "a later null leaves a longer YAML key alone, but not a section's or another format's"
    with scenarios {
  files = [
    ("base.yaml", "labels:\n  app: shop\n  app.kubernetes.io/version: v1\nold:\n  a.b: 1"),
    ("p.yaml", "labels:\n  app.kubernetes.io/version: v2\nold:\n  a.b: 2"),
    ("p.properties", "cache.host=x"),
    ("last.yaml", "labels:\n  app: null\nold: null\ncache: null"),
  ]
  with_files(files, () => {
    expect run_command("-b base.yaml -s last.yaml -p p.yaml -p p.properties -p last.yaml")
      == CommandResult {
        exit_code: 1,
        stdout: """
          Drift
            p.yaml:2
              labels.app.kubernetes.io/version
                staging     "v1" (base.yaml:3)
                production  "v2" (p.yaml:2)

          1 drifted

          """,
      }
  })
}
