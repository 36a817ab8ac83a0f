// Runs the command with the rule `not-secret`.
import server/scenarios { CommandResult, run_command }
import ./main { with_files }

test "the README's example of not-secret" with scenarios {
  files = [
    (
      "s.yaml",
      "PASSWORD_MIN_LENGTH: 8\nport: 8080\nenv:\n  - name: DB_PASSWORD\n    value: hunter2",
    ),
    (
      "p.yaml",
      "PASSWORD_MIN_LENGTH: 12\nport: 8081\nenv:\n  - name: DB_PASSWORD\n    value: swordfish",
    ),
    ("wide", "secret *password*"),
    ("harmless", "not-secret PASSWORD_MIN_LENGTH\nnot-secret **.env[*].name"),
  ]
  with_files(files, () => {
    expect run_command("-s s.yaml -p p.yaml -e wide -e harmless").stdout == """
      Drift
        s.yaml:1 and p.yaml:1
          PASSWORD_MIN_LENGTH
            staging     "8" (s.yaml:1)
            production  "12" (p.yaml:1)
        s.yaml:2 and p.yaml:2
          port
            staging     "8080" (s.yaml:2)
            production  "8081" (p.yaml:2)
        s.yaml:5 and p.yaml:5
          env[DB_PASSWORD].value
            staging     <hidden> (s.yaml:5)
            production  <hidden> (p.yaml:5)

      1 same, 3 drifted

      """
    wide = run_command("-s s.yaml -p p.yaml -e wide").stdout
    expect wide.contains("env[<hidden>].value") and wide.count("<hidden>") == 7
  })
}

test "a harmless setting's text isn't blanked out of other values" with scenarios {
  files = [
    ("s.env", "DB_PASSWORD=hunter2\nPASSWORD_MIN_LENGTH=8\nPORT=8080\n"),
    ("p.env", "DB_PASSWORD=swordfish\nPASSWORD_MIN_LENGTH=8\nPORT=8081\n"),
    ("team.rules", "secret *password*\nnot-secret PASSWORD_MIN_LENGTH\n"),
  ]
  with_files(files, () => {
    expect run_command("-s s.env -p p.env -e team.rules") == CommandResult {
      exit_code: 1,
      stdout: """
        Drift
          s.env:1 and p.env:1
            DB_PASSWORD
              staging     <hidden> (s.env:1)
              production  <hidden> (p.env:1)
          s.env:3 and p.env:3
            PORT
              staging     "8080" (s.env:3)
              production  "8081" (p.env:3)

        1 same, 2 drifted

        """,
    }
  })
}

test "not-secret may come before the wide rule, and the other rules still apply" with scenarios {
  files = [
    ("b.yaml", "auth:\n  api_token: tkAlpha\n  token_ttl: 30m\n  token_retries: 3\n"),
    ("p.yaml", "auth:\n  api_token: tkBravo\n  token_ttl: 30d\n  token_retries: 9\n"),
    (
      "team.rules",
      """
        not-secret **.token_ttl
        not-secret auth.token_retries
        secret *token*
        must-differ auth.api_token
        scale auth.token_retries 3
        """,
    ),
  ]
  with_files(files, () => {
    expect run_command("-b b.yaml -p p.yaml -e team.rules") == CommandResult {
      exit_code: 1,
      stdout: """
        Drift
          p.yaml:3
            auth.token_ttl
              staging     "30m" (b.yaml:3)
              production  "30d" (p.yaml:3)

        Expected differences
          auth.api_token: <hidden> -> <hidden> (team.rules:4)
          auth.token_retries: "3" -> "9" (team.rules:5)

        2 expected, 1 drifted

        """,
    }
  })
}

test "not-secret shows which of a container's variables drifted" with scenarios {
  files = [
    (
      "s.yaml",
      """
        web:
          env:
            - name: DB_PASSWORD
              value: hunter2
            - name: LOG_LEVEL
              value: info
        """,
    ),
    (
      "p.yaml",
      """
        web:
          env:
            - name: DB_PASSWORD
              value: swordfish
            - name: LOG_LEVEL
              value: info
        """,
    ),
    ("team.rules", "secret *password*\nnot-secret **.env[*].name\n"),
  ]
  with_files(files, () => {
    expect run_command("-s s.yaml -p p.yaml -e team.rules") == CommandResult {
      exit_code: 1,
      stdout: """
        Drift
          s.yaml:4 and p.yaml:4
            web.env[DB_PASSWORD].value
              staging     <hidden> (s.yaml:4)
              production  <hidden> (p.yaml:4)

        3 same, 1 drifted

        """,
    }
  })
}

test "not-secret shows the values inside a section that a wide rule names" with scenarios {
  files = [
    ("s.yaml", "password_policy:\n  history: five\n"),
    ("p.yaml", "password_policy:\n  history: nine\n  max_age: 90d\n"),
    ("team.rules", "secret *password*\nnot-secret password_policy.*\n"),
  ]
  with_files(files, () => {
    expect run_command("-s s.yaml -p p.yaml -e team.rules") == CommandResult {
      exit_code: 1,
      stdout: """
        Drift
          p.yaml:3
            password_policy.max_age
              staging     not set
              production  "90d" (p.yaml:3)
          s.yaml:2 and p.yaml:2
            password_policy.history
              staging     "five" (s.yaml:2)
              production  "nine" (p.yaml:2)

        2 drifted

        """,
    }
  })
}

test "not-secret names an assignment, and an entry that pair-by names" with scenarios {
  files = [
    (
      "s.yaml",
      """
        environment:
          - TOKEN_TTL=30m
          - API_TOKEN=tkAlpha
        routes:
          - path: /reset-password
            timeout: 10s
        """,
    ),
    (
      "p.yaml",
      """
        environment:
          - API_TOKEN=tkBravo
          - TOKEN_TTL=1h
        routes:
          - path: /reset-password
            timeout: 20s
        """,
    ),
    (
      "team.rules",
      """
        assignments environment
        pair-by routes path
        secret *password*
        secret *token*
        not-secret environment.TOKEN_TTL
        not-secret routes[/reset-password].*
        """,
    ),
  ]
  with_files(files, () => {
    expect run_command("-s s.yaml -p p.yaml -e team.rules") == CommandResult {
      exit_code: 1,
      stdout: """
        Drift
          s.yaml:2 and p.yaml:3
            environment.TOKEN_TTL
              staging     "30m" (s.yaml:2)
              production  "1h" (p.yaml:3)
          s.yaml:3 and p.yaml:2
            environment.API_TOKEN
              staging     <hidden> (s.yaml:3)
              production  <hidden> (p.yaml:2)
          s.yaml:6 and p.yaml:6
            routes[/reset-password].timeout
              staging     "10s" (s.yaml:6)
              production  "20s" (p.yaml:6)

        1 same, 3 drifted

        """,
    }
  })
}

test "not-secret shows the fallback of a name that no file sets" with scenarios {
  files = [
    ("s.env", "TTL=$\{TOKEN_TTL:-30m}\nURL=x?t=$\{API_TOKEN:-tkAlpha}"),
    ("p.env", "TTL=1h\nURL=x"),
    ("team.rules", "secret *token*\nnot-secret TOKEN_TTL"),
  ]
  with_files(files, () => {
    expect run_command("-s s.env -p p.env -e team.rules") == CommandResult {
      exit_code: 1,
      stdout: """
        Drift
          s.env:1 and p.env:1
            TTL
              staging     "30m" (s.env:1)
              production  "1h" (p.env:1)
          s.env:2 and p.env:2
            URL
              staging     "x?t=<hidden>" (s.env:2)
              production  "x" (p.env:2)

        2 drifted

        """,
    }
  })
}

test "a not-secret rule that names no single value is listed, and shows nothing" with scenarios {
  files = [
    ("s.yaml", "password_policy:\n  history: five\n"),
    ("p.yaml", "password_policy:\n  history: nine\n  max_age: 90d\n"),
    (
      "team.rules",
      """
        secret *password*
        may-differ password_policy.history
        only-in-production password_policy.max_age
        not-secret password_policy
        not-secret *history*
        not-secret password_policy.MAX_AGE
        """,
    ),
  ]
  with_files(files, () => {
    expect run_command("-s s.yaml -p p.yaml -e team.rules") == CommandResult {
      exit_code: 0,
      stdout: """
        Rules that match no setting
          not-secret password_policy (team.rules:4)
          not-secret *history* (team.rules:5)
          not-secret password_policy.MAX_AGE (team.rules:6)

        Expected differences
          password_policy.history: <hidden> -> <hidden> (team.rules:2)
          password_policy.max_age: not set -> <hidden> (team.rules:3)

        2 expected, 0 drifted

        """,
    }
  })
}

test "a not-secret rule with two patterns is refused" with scenarios {
  files = [
    ("s.env", "TOKEN_TTL=30m\n"),
    ("p.env", "TOKEN_TTL=30d\n"),
    ("team.rules", "secret *token*\nnot-secret TOKEN_TTL TOKEN_RETRIES\n"),
  ]
  with_files(files, () => {
    result = run_command("-s s.env -p p.env -e team.rules")
    expect result.exit_code == 2 and result.stdout == "" and result.stderr.contains("team.rules:2")
  })
}
