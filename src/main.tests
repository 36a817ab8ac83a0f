// These tests run the real main on a simulated machine.
import server/scenarios { CommandResult, run_command, start_command }

const example: [(Str, [u8])] = embed "../example/"
const example_report: Str = embed "../test/example.out"
const example_command = "-b base.yaml -s staging.yaml -s staging.env -p production.yaml -p production.env -e expected.rules"

pub fn with_files(files: [(Str, Str)], scene: fn()) {
  scenarios.run(main, autostart: false, files: files.map(x => (x.0, x.1.bytes)), scene)
}

pub fn refusal(message: Str) -> CommandResult {
  CommandResult { exit_code: 2, stderr: "drift: {message}\n" }
}

test "the example in the README" with scenarios {
  with_files([], () => {
    for (name, contents) in example { scenarios.write_file("./{name}", contents) }
    expect run_command(example_command) == CommandResult { exit_code: 1, stdout: example_report }
    expect not run_command("{example_command} --quiet").stdout.contains("Expected")
  })
}

test "unresolved references, unused rules and control characters are shown" with scenarios {
  with_files([("s.yaml", `x: "${y}\e\n"`), ("rules", "same z")], () => {
    expect run_command("-s s.yaml -p s.yaml -e rules") == CommandResult {
      exit_code: 1,
      stdout: """
        Unresolved references
          s.yaml:1
            x, the same in both
              staging     "$\{y}\\u001b\\n" (s.yaml:1)
              production  "$\{y}\\u001b\\n" (s.yaml:1)

        Rules that match no setting
          same z (rules:1)

        0 drifted, 1 unresolved, 1 rule with nothing to check

        """,
    }
  })
}

test "input that can't be compared exits with 2" with scenarios {
  with_files([("ok", "a=1"), ("bad", "a=1\noops"), ("c.toml", "a=1"), ("loop", `a=${a}`)], () => {
    expect run_command("-s ok -p x") == refusal("\"x\": no such file or folder")
    expect run_command("-s ok -p bad") == refusal("bad:2: expected key = value")
    expect run_command("-s ok -p c.toml") == refusal("c.toml:1: TOML isn't supported")
    expect run_command("-s ok -p loop")
      == refusal("loop:1: references form a cycle: loop:1 -> loop:1")
    expect run_command("-s ok -p ok -e bad").exit_code == 2
    expect run_command("-b ok").exit_code == 2
  })
}

test "a reader that goes away ends the tool with 141" with scenarios {
  with_files([("in", "a=1")], () => {
    process = start_command("-s in -p in")
    process.close_output()
    expect process.wait_for_exit(1m) == 141
  })
}

test "a not-secret rule that names no single value is listed, and shows nothing" with scenarios {
  files = [
    ("s.yaml", "password_policy:\n  history: five\n"),
    ("p.yaml", "password_policy:\n  history: nine\n  max_age: 90d\n"),
    (
      "team.rules",
      """
        secret *password*
        may-differ password_policy.history
        only-in-production password_policy.max_age
        not-secret password_policy
        not-secret *history*
        not-secret password_policy.MAX_AGE
        """,
    ),
  ]
  with_files(files, () => {
    expect run_command("-s s.yaml -p p.yaml -e team.rules") == CommandResult {
      exit_code: 0,
      stdout: """
        Rules that match no setting
          not-secret password_policy (team.rules:4)
          not-secret *history* (team.rules:5)
          not-secret password_policy.MAX_AGE (team.rules:6)

        Expected differences
          password_policy.history: <hidden> -> <hidden> (team.rules:2)
          password_policy.max_age: not set -> <hidden> (team.rules:3)

        2 expected, 0 drifted

        """,
    }
  })
}

test "a not-secret rule with two patterns is refused" with scenarios {
  files = [
    ("s.env", "TOKEN_TTL=30m\n"),
    ("p.env", "TOKEN_TTL=30d\n"),
    ("team.rules", "secret *token*\nnot-secret TOKEN_TTL TOKEN_RETRIES\n"),
  ]
  with_files(files, () => {
    result = run_command("-s s.env -p p.env -e team.rules")
    expect result.exit_code == 2 and result.stdout == "" and result.stderr.contains("team.rules:2")
  })
}

test "a harmless setting's text isn't blanked out of other values" with scenarios {
  files = [
    ("s.env", "DB_PASSWORD=hunter2\nPASSWORD_MIN_LENGTH=8\nPORT=8080\n"),
    ("p.env", "DB_PASSWORD=swordfish\nPASSWORD_MIN_LENGTH=8\nPORT=8081\n"),
    ("team.rules", "secret *password*\nnot-secret PASSWORD_MIN_LENGTH\n"),
  ]
  with_files(files, () => {
    expect run_command("-s s.env -p p.env -e team.rules") == CommandResult {
      exit_code: 1,
      stdout: """
        Drift
          s.env:1 and p.env:1
            DB_PASSWORD
              staging     <hidden> (s.env:1)
              production  <hidden> (p.env:1)
          s.env:3 and p.env:3
            PORT
              staging     "8080" (s.env:3)
              production  "8081" (p.env:3)

        1 same, 2 drifted

        """,
    }
  })
}

test "not-secret may come before the wide rule, and the other rules still apply" with scenarios {
  files = [
    ("b.yaml", "auth:\n  api_token: tkAlpha\n  token_ttl: 30m\n  token_retries: 3\n"),
    ("p.yaml", "auth:\n  api_token: tkBravo\n  token_ttl: 30d\n  token_retries: 9\n"),
    (
      "team.rules",
      """
        not-secret **.token_ttl
        not-secret auth.token_retries
        secret *token*
        must-differ auth.api_token
        scale auth.token_retries 3
        """,
    ),
  ]
  with_files(files, () => {
    expect run_command("-b b.yaml -p p.yaml -e team.rules") == CommandResult {
      exit_code: 1,
      stdout: """
        Drift
          p.yaml:3
            auth.token_ttl
              staging     "30m" (b.yaml:3)
              production  "30d" (p.yaml:3)

        Expected differences
          auth.api_token: <hidden> -> <hidden> (team.rules:4)
          auth.token_retries: "3" -> "9" (team.rules:5)

        2 expected, 1 drifted

        """,
    }
  })
}

test "not-secret shows which of a container's variables drifted" with scenarios {
  files = [
    (
      "s.yaml",
      """
        web:
          env:
            - name: DB_PASSWORD
              value: hunter2
            - name: LOG_LEVEL
              value: info
        """,
    ),
    (
      "p.yaml",
      """
        web:
          env:
            - name: DB_PASSWORD
              value: swordfish
            - name: LOG_LEVEL
              value: info
        """,
    ),
    ("team.rules", "secret *password*\nnot-secret **.env[*].name\n"),
  ]
  with_files(files, () => {
    expect run_command("-s s.yaml -p p.yaml -e team.rules") == CommandResult {
      exit_code: 1,
      stdout: """
        Drift
          s.yaml:4 and p.yaml:4
            web.env[DB_PASSWORD].value
              staging     <hidden> (s.yaml:4)
              production  <hidden> (p.yaml:4)

        3 same, 1 drifted

        """,
    }
  })
}

test "not-secret shows the values inside a section that a wide rule names" with scenarios {
  files = [
    ("s.yaml", "password_policy:\n  history: five\n"),
    ("p.yaml", "password_policy:\n  history: nine\n  max_age: 90d\n"),
    ("team.rules", "secret *password*\nnot-secret password_policy.*\n"),
  ]
  with_files(files, () => {
    expect run_command("-s s.yaml -p p.yaml -e team.rules") == CommandResult {
      exit_code: 1,
      stdout: """
        Drift
          p.yaml:3
            password_policy.max_age
              staging     not set
              production  "90d" (p.yaml:3)
          s.yaml:2 and p.yaml:2
            password_policy.history
              staging     "five" (s.yaml:2)
              production  "nine" (p.yaml:2)

        2 drifted

        """,
    }
  })
}

test "not-secret names an assignment, and an entry that pair-by names" with scenarios {
  files = [
    (
      "s.yaml",
      """
        environment:
          - TOKEN_TTL=30m
          - API_TOKEN=tkAlpha
        routes:
          - path: /reset-password
            timeout: 10s
        """,
    ),
    (
      "p.yaml",
      """
        environment:
          - API_TOKEN=tkBravo
          - TOKEN_TTL=1h
        routes:
          - path: /reset-password
            timeout: 20s
        """,
    ),
    (
      "team.rules",
      """
        assignments environment
        pair-by routes path
        secret *password*
        secret *token*
        not-secret environment.TOKEN_TTL
        not-secret routes[/reset-password].*
        """,
    ),
  ]
  with_files(files, () => {
    expect run_command("-s s.yaml -p p.yaml -e team.rules") == CommandResult {
      exit_code: 1,
      stdout: """
        Drift
          s.yaml:2 and p.yaml:3
            environment.TOKEN_TTL
              staging     "30m" (s.yaml:2)
              production  "1h" (p.yaml:3)
          s.yaml:3 and p.yaml:2
            environment.API_TOKEN
              staging     <hidden> (s.yaml:3)
              production  <hidden> (p.yaml:2)
          s.yaml:6 and p.yaml:6
            routes[/reset-password].timeout
              staging     "10s" (s.yaml:6)
              production  "20s" (p.yaml:6)

        1 same, 3 drifted

        """,
    }
  })
}

test "the README's example of not-secret" with scenarios {
  files = [
    (
      "s.yaml",
      "PASSWORD_MIN_LENGTH: 8\nport: 8080\nenv:\n  - name: DB_PASSWORD\n    value: hunter2",
    ),
    (
      "p.yaml",
      "PASSWORD_MIN_LENGTH: 12\nport: 8081\nenv:\n  - name: DB_PASSWORD\n    value: swordfish",
    ),
    ("wide", "secret *password*"),
    ("harmless", "not-secret PASSWORD_MIN_LENGTH\nnot-secret **.env[*].name"),
  ]
  with_files(files, () => {
    expect run_command("-s s.yaml -p p.yaml -e wide -e harmless").stdout == """
      Drift
        s.yaml:1 and p.yaml:1
          PASSWORD_MIN_LENGTH
            staging     "8" (s.yaml:1)
            production  "12" (p.yaml:1)
        s.yaml:2 and p.yaml:2
          port
            staging     "8080" (s.yaml:2)
            production  "8081" (p.yaml:2)
        s.yaml:5 and p.yaml:5
          env[DB_PASSWORD].value
            staging     <hidden> (s.yaml:5)
            production  <hidden> (p.yaml:5)

      1 same, 3 drifted

      """
    wide = run_command("-s s.yaml -p p.yaml -e wide").stdout
    expect wide.contains("env[<hidden>].value") and wide.count("<hidden>") == 7
  })
}

test "not-secret shows the fallback of a name that no file sets" with scenarios {
  files = [
    ("s.env", "TTL=$\{TOKEN_TTL:-30m}\nURL=x?t=$\{API_TOKEN:-tkAlpha}"),
    ("p.env", "TTL=1h\nURL=x"),
    ("team.rules", "secret *token*\nnot-secret TOKEN_TTL"),
  ]
  with_files(files, () => {
    expect run_command("-s s.env -p p.env -e team.rules") == CommandResult {
      exit_code: 1,
      stdout: """
        Drift
          s.env:1 and p.env:1
            TTL
              staging     "30m" (s.env:1)
              production  "1h" (p.env:1)
          s.env:2 and p.env:2
            URL
              staging     "x?t=<hidden>" (s.env:2)
              production  "x" (p.env:2)

        2 drifted

        """,
    }
  })
}

test "a reference that only one side resolves is unresolved, unless it's ignored" with scenarios {
  files = [
    ("base.yaml", "url: https://$\{HOST}/api\nhome: $\{HOME}\n"),
    ("s.env", "HOST=stage.example\n"),
    ("p.env", "# HOST comes later\n"),
    ("team.rules", "ignore home\nmust-differ db.host\n"),
  ]
  with_files(files, () => {
    expect run_command("-b base.yaml -s s.env -p p.env -e team.rules") == CommandResult {
      exit_code: 1,
      stdout: """
        Drift
          s.env:1
            HOST
              staging     "stage.example" (s.env:1)
              production  not set

        Unresolved references
          base.yaml:1
            url, built from HOST
              staging     "https://stage.example/api" (base.yaml:1)
              production  "https://$\{HOST}/api" (base.yaml:1)

        Rules that match no setting
          must-differ db.host (team.rules:2)

        1 same, 1 drifted, 1 unresolved, 1 rule with nothing to check

        """,
    }
  })
}

test "a value with two causes is listed under each, and counted once" with scenarios {
  files = [
    ("base.env", "HOST=db\nPORT=5432\nURL=$\{HOST}:$\{PORT}\n"),
    ("s.env", "HOST=db2\n"),
    ("p.env", "PORT=6432\n"),
  ]
  with_files(files, () => {
    expect run_command("-b base.env -s s.env -p p.env") == CommandResult {
      exit_code: 1,
      stdout: """
        Drift
          p.env:1
            PORT
              staging     "5432" (base.env:2)
              production  "6432" (p.env:1)
            URL, built from HOST, PORT
              staging     "db2:5432" (base.env:3)
              production  "db:6432" (base.env:3)
          s.env:1
            HOST
              staging     "db2" (s.env:1)
              production  "db" (base.env:1)
            URL, built from HOST, PORT
              staging     "db2:5432" (base.env:3)
              production  "db:6432" (base.env:3)

        3 drifted

        """,
    }
  })
}

test "each rule that's broken is named, even inside a section that's ignored" with scenarios {
  files = [
    ("s.yaml", "build:\n  id: 41\n  java: 21\ncache: 512Mi\ndebug: true\n"),
    ("p.yaml", "build:\n  id: 40\n  java: 17\ncache: 1Gi\ndebug: off\n"),
    ("team.rules", "ignore build\nsame build.java\nscale cache 3\nonly-in-staging debug\n"),
  ]
  with_files(files, () => {
    expect run_command("-s s.yaml -p p.yaml -e team.rules") == CommandResult {
      exit_code: 1,
      stdout: """
        Broken expectations
          s.yaml:3 and p.yaml:3
            build.java
              staging     "21" (s.yaml:3)
              production  "17" (p.yaml:3)
              breaks      same build.java (team.rules:2)
          s.yaml:4 and p.yaml:4
            cache
              staging     "512Mi" (s.yaml:4)
              production  "1Gi" (p.yaml:4)
              breaks      scale cache 3 (team.rules:3)
          s.yaml:5 and p.yaml:5
            debug
              staging     "true" (s.yaml:5)
              production  "off" (p.yaml:5)
              breaks      only-in-staging debug (team.rules:4)

        Expected differences
          build.id: "41" -> "40" (team.rules:1)

        1 expected, 0 drifted, 3 broken

        """,
    }
  })
}

test "a cycle through two values stops the run" with scenarios {
  files = [("s.env", "A=$\{B}\nB=x$\{A}\n"), ("p.env", "A=1\n")]
  with_files(files, () => {
    expect run_command("-s s.env -p p.env")
      == refusal("s.env:1: references form a cycle: s.env:1 -> s.env:2 -> s.env:1")
  })
}
