// These tests run the real main on a simulated machine, and check its report and its exit codes.
// The main_*.tests files do so for one subject each, with the helpers here.
import server/scenarios { CommandResult, run_command, start_command }

const example: [(Str, [u8])] = embed "../example/"
const example_report: Str = embed "../test/example.out"
const readme: Str = embed "../README.md"
const example_command = "-b base.yaml -s staging.yaml -s staging.env -p production.yaml -p production.env -e expected.rules"

pub fn with_files(files: [(Str, Str)], scene: fn()) {
  scenarios.run(main, autostart: false, files: files.map(x => (x.0, x.1.bytes)), scene)
}

pub fn refusal(message: Str) -> CommandResult {
  CommandResult { exit_code: 2, stderr: "drift: {message}\n" }
}

test "the example in the README" with scenarios {
  with_files([], () => {
    for (name, contents) in example { scenarios.write_file("./{name}", contents) }
    expect run_command(example_command) == CommandResult { exit_code: 1, stdout: example_report }
    expect not run_command("{example_command} --quiet").stdout.contains("Expected")
  })
}

test "the README shows the example's files, command and report as they are" {
  shown = readme.replace("\n    ", "\n").replace("\\\n  ", "")
  expect shown.contains("drift {example_command}\n") and shown.contains(example_report)

  // It only describes the two files that hold passwords.
  for (name, contents) in example {
    expect (name, shown.bytes.contains(contents)) == (name, not name.ends_with(".env"))
  }
}

test "a value with two causes is listed under each, and counted once" with scenarios {
  files = [
    ("base.env", "HOST=db\nPORT=5432\nURL=$\{HOST}:$\{PORT}\n"),
    ("s.env", "HOST=db2\n"),
    ("p.env", "PORT=6432\n"),
  ]
  with_files(files, () => {
    expect run_command("-b base.env -s s.env -p p.env") == CommandResult {
      exit_code: 1,
      stdout: """
        Drift
          p.env:1
            PORT
              staging     "5432" (base.env:2)
              production  "6432" (p.env:1)
            URL, built from HOST, PORT
              staging     "db2:5432" (base.env:3)
              production  "db:6432" (base.env:3)
          s.env:1
            HOST
              staging     "db2" (s.env:1)
              production  "db" (base.env:1)
            URL, built from HOST, PORT
              staging     "db2:5432" (base.env:3)
              production  "db:6432" (base.env:3)

        3 drifted

        """,
    }
  })
}

test "each rule that's broken is named, even inside a section that's ignored" with scenarios {
  files = [
    ("s.yaml", "build:\n  id: 41\n  java: 21\ncache: 512Mi\ndebug: true\n"),
    ("p.yaml", "build:\n  id: 40\n  java: 17\ncache: 1Gi\ndebug: off\n"),
    ("team.rules", "ignore build\nsame build.java\nscale cache 3\nonly-in-staging debug\n"),
  ]
  with_files(files, () => {
    expect run_command("-s s.yaml -p p.yaml -e team.rules") == CommandResult {
      exit_code: 1,
      stdout: """
        Broken expectations
          s.yaml:3 and p.yaml:3
            build.java
              staging     "21" (s.yaml:3)
              production  "17" (p.yaml:3)
              breaks      same build.java (team.rules:2)
          s.yaml:4 and p.yaml:4
            cache
              staging     "512Mi" (s.yaml:4)
              production  "1Gi" (p.yaml:4)
              breaks      scale cache 3 (team.rules:3)
          s.yaml:5 and p.yaml:5
            debug
              staging     "true" (s.yaml:5)
              production  "off" (p.yaml:5)
              breaks      only-in-staging debug (team.rules:4)

        Expected differences
          build.id: "41" -> "40" (team.rules:1)

        1 expected, 0 drifted, 3 broken

        """,
    }
  })
}

test "a reference that only one side resolves is unresolved, unless it's ignored" with scenarios {
  files = [
    ("base.yaml", "url: https://$\{HOST}/api\nhome: $\{HOME}\n"),
    ("s.env", "HOST=stage.example\n"),
    ("p.env", "# HOST comes later\n"),
    ("team.rules", "ignore home\nmust-differ db.host\n"),
  ]
  with_files(files, () => {
    expect run_command("-b base.yaml -s s.env -p p.env -e team.rules") == CommandResult {
      exit_code: 1,
      stdout: """
        Drift
          s.env:1
            HOST
              staging     "stage.example" (s.env:1)
              production  not set

        Unresolved references
          base.yaml:1
            url, built from HOST
              staging     "https://stage.example/api" (base.yaml:1)
              production  "https://$\{HOST}/api" (base.yaml:1)

        Rules that match no setting
          must-differ db.host (team.rules:2)

        1 same, 1 drifted, 1 unresolved, 1 rule with nothing to check

        """,
    }
  })
}

test "unresolved references, unused rules and control characters are shown" with scenarios {
  with_files([("s.yaml", `x: "${y}\e\n"`), ("rules", "same z")], () => {
    expect run_command("-s s.yaml -p s.yaml -e rules") == CommandResult {
      exit_code: 1,
      stdout: """
        Unresolved references
          s.yaml:1
            x, the same in both
              staging     "$\{y}\\u001b\\n" (s.yaml:1)
              production  "$\{y}\\u001b\\n" (s.yaml:1)

        Rules that match no setting
          same z (rules:1)

        0 drifted, 1 unresolved, 1 rule with nothing to check

        """,
    }
  })
}

test "input that can't be compared exits with 2" with scenarios {
  with_files([("ok", "a=1"), ("bad", "a=1\noops"), ("c.toml", "a=1"), ("loop", `a=${a}`)], () => {
    expect run_command("-s ok -p x") == refusal("\"x\": no such file or folder")
    expect run_command("-s ok -p bad") == refusal("bad:2: expected key = value")
    expect run_command("-s ok -p c.toml") == refusal("c.toml:1: TOML isn't supported")
    expect run_command("-s ok -p loop")
      == refusal("loop:1: references form a cycle: loop:1 -> loop:1")
    expect run_command("-s ok -p ok -e bad").exit_code == 2
    expect run_command("-b ok").exit_code == 2
  })
}

test "a cycle through two values stops the run" with scenarios {
  files = [("s.env", "A=$\{B}\nB=x$\{A}\n"), ("p.env", "A=1\n")]
  with_files(files, () => {
    expect run_command("-s s.env -p p.env")
      == refusal("s.env:1: references form a cycle: s.env:1 -> s.env:2 -> s.env:1")
  })
}

test "a reader that goes away ends the tool with 141" with scenarios {
  with_files([("in", "a=1")], () => {
    process = start_command("-s in -p in")
    process.close_output()
    expect process.wait_for_exit(1m) == 141
  })
}
