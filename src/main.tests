// These tests run the real main on a simulated machine.
import server/scenarios { CommandResult, run_command, start_command }

const example: [(Str, [u8])] = embed "../example/"
const example_report: Str = embed "../test/example.out"
const example_command = "-b base.yaml -s staging.yaml -s staging.env -p production.yaml -p production.env -e expected.rules"

pub fn with_files(files: [(Str, Str)], scene: fn()) {
  scenarios.run(main, autostart: false, files: files.map(x => (x.0, x.1.bytes)), scene)
}

pub fn refusal(message: Str) -> CommandResult {
  CommandResult { exit_code: 2, stderr: "drift: {message}\n" }
}

test "the example in the README" with scenarios {
  with_files([], () => {
    for (name, contents) in example { scenarios.write_file("./{name}", contents) }
    expect run_command(example_command) == CommandResult { exit_code: 1, stdout: example_report }
    expect not run_command("{example_command} --quiet").stdout.contains("Expected")
  })
}

test "unresolved references, unused rules and control characters are shown" with scenarios {
  with_files([("s.yaml", `x: "${y}\e\n"`), ("rules", "same z")], () => {
    expect run_command("-s s.yaml -p s.yaml -e rules") == CommandResult {
      exit_code: 1,
      stdout: """
        Unresolved references
          s.yaml:1
            x, the same in both
              staging     "$\{y}\\u001b\\n" (s.yaml:1)
              production  "$\{y}\\u001b\\n" (s.yaml:1)

        Rules that match no setting
          same z (rules:1)

        0 drifted, 1 unresolved, 1 rule with nothing to check

        """,
    }
  })
}

test "input that can't be compared exits with 2" with scenarios {
  with_files([("ok", "a=1"), ("bad", "a=1\noops"), ("c.toml", "a=1"), ("loop", `a=${a}`)], () => {
    expect run_command("-s ok -p x") == refusal("\"x\": no such file or folder")
    expect run_command("-s ok -p bad") == refusal("bad:2: expected key = value")
    expect run_command("-s ok -p c.toml") == refusal("c.toml:1: TOML isn't supported")
    expect run_command("-s ok -p loop")
      == refusal("loop:1: references form a cycle: loop:1 -> loop:1")
    expect run_command("-s ok -p ok -e bad").exit_code == 2
    expect run_command("-b ok").exit_code == 2
  })
}

test "a reader that goes away ends the tool with 141" with scenarios {
  with_files([("in", "a=1")], () => {
    process = start_command("-s in -p in")
    process.close_output()
    expect process.wait_for_exit(1m) == 141
  })
}

test "an error never quotes the file" with scenarios {
  bad = each(
    `pw: "hunter2`,
    "pw: hunter2: x",
    "hunter2",
    "pw: *hunter2",
    "pw: !hunter2",
    `pw: "hunter2\q"`,
  )
  file = each("s.yaml", "s.json", "s.env")
  with_files([(file, bad)], () => {
    result = run_command("-s {file}")
    expect result.exit_code == 2 and result.stdout == "" and not result.stderr.contains("hunter2")
  })
}

test "a secret section covers a key that isn't a valid path" with scenarios {
  (file, text) = each(
    ("s.ini", "[db]\nuser=shop\npasswords[]=hunter2"),
    ("s.properties", "db.user=shop\ndb.[pass.word]=hunter2"),
  )
  with_files([(file, text), ("rules", "secret db")], () => {
    shown = run_command("-s {file} -e rules").stdout
    expect shown.ends_with("2 drifted\n") and not shown.contains("hunter2")
  })
}

test "a secret's lone wildcard covers a nested setting, and another rule's doesn't" with scenarios {
  files = [
    ("s.yaml", "admin_password: opensesame\ndb:\n  password: hunter2\n  timeout: 5s\n"),
    ("p.yaml", "admin_password: opensesame\ndb:\n  password: swordfish\n  timeout: 9s\n"),
    ("team.rules", "secret *password*\nignore *timeout*\nsecret *token*\n"),
  ]
  with_files(files, () => {
    expect run_command("-s s.yaml -p p.yaml -e team.rules") == CommandResult {
      exit_code: 1,
      stdout: """
        Drift
          s.yaml:3 and p.yaml:3
            db.password
              staging     <hidden> (s.yaml:3)
              production  <hidden> (p.yaml:3)
          s.yaml:4 and p.yaml:4
            db.timeout
              staging     "5s" (s.yaml:4)
              production  "9s" (p.yaml:4)

        Rules that match no setting
          ignore *timeout* (team.rules:2)
          secret *token* (team.rules:3)

        1 same, 2 drifted

        """,
    }
  })
}

test "a secret is hidden where it's copied with JSON's or XML's escapes, or in base64"
    with scenarios {
  files = [
    (
      "s.yaml",
      """
        password: 'hun"ter&2'
        json: '["hun\\"ter\\u00262", 5]'
        xml: '<p>hun&quot;ter&amp;2</p>'
        header: Key aHVuInRlciYy
        """,
    ),
    (
      "p.yaml",
      """
        password: sword/fish
        json: '["sword\\/fish", 5]'
        xml: '<p>sword&#x2F;fish</p>'
        header: Key c3dvcmQvZmlzaA==
        """,
    ),
    ("team.rules", "secret password\nmust-differ *\n"),
  ]
  with_files(files, () => {
    expect run_command("-s s.yaml -p p.yaml -e team.rules") == CommandResult {
      stdout: """
        Expected differences
          password: <hidden> -> <hidden> (team.rules:2)
          json: "[\\"<hidden>\\", 5]" -> "[\\"<hidden>\\", 5]" (team.rules:2)
          xml: "<p><hidden></p>" -> "<p><hidden></p>" (team.rules:2)
          header: "Key <hidden>" -> "Key <hidden>" (team.rules:2)

        4 expected, 0 drifted

        """,
    }
  })
}

test "what's left of a word doesn't give a secret away" with scenarios {
  files = [
    ("base.yaml", "password_min_length: 8\ndb:\n  password: $\{DB_PASSWORD:postgres}\n"),
    ("s.yaml", "port: 8080\ndb:\n  url: jdbc:postgresql://stage/shop\n"),
    ("p.yaml", "port: 443\ndb:\n  url: jdbc:postgresql://prod/shop\n"),
    ("team.rules", "secret **.*password*\n"),
  ]
  with_files(files, () => {
    expect run_command("-b base.yaml -s s.yaml -p p.yaml -e team.rules") == CommandResult {
      exit_code: 1,
      stdout: """
        Drift
          s.yaml:1 and p.yaml:1
            port
              staging     "<hidden>" (s.yaml:1)
              production  "443" (p.yaml:1)
          s.yaml:3 and p.yaml:3
            db.url
              staging     "jdbc:<hidden>://stage/shop" (s.yaml:3)
              production  "jdbc:<hidden>://prod/shop" (p.yaml:3)

        2 same, 2 drifted

        """,
    }
  })
}

test "a secret that refers to a repeated key hides each of its values" with scenarios {
  with_files([("s.ini", "pw=$\{raw}\nraw=hunter2\nraw=swordfish"), ("rules", "secret pw")], () => {
    scenarios.write_file("./later.ini", "raw=other\npasted=hunter2 swordfish")
    shown = run_command("-s s.ini {each("", "-s later.ini ")}-e rules").stdout
    expect shown.contains("<hidden>")
    expect not shown.contains("hunter2") and not shown.contains("swordfish")
  })
}

test "a not-secret rule that names no single value is listed, and shows nothing" with scenarios {
  files = [
    ("s.yaml", "password_policy:\n  history: five\n"),
    ("p.yaml", "password_policy:\n  history: nine\n  max_age: 90d\n"),
    (
      "team.rules",
      """
        secret *password*
        may-differ password_policy.history
        only-in-production password_policy.max_age
        not-secret password_policy
        not-secret *history*
        not-secret password_policy.MAX_AGE
        """,
    ),
  ]
  with_files(files, () => {
    expect run_command("-s s.yaml -p p.yaml -e team.rules") == CommandResult {
      exit_code: 0,
      stdout: """
        Rules that match no setting
          not-secret password_policy (team.rules:4)
          not-secret *history* (team.rules:5)
          not-secret password_policy.MAX_AGE (team.rules:6)

        Expected differences
          password_policy.history: <hidden> -> <hidden> (team.rules:2)
          password_policy.max_age: not set -> <hidden> (team.rules:3)

        2 expected, 0 drifted

        """,
    }
  })
}

test "a not-secret rule with two patterns is refused" with scenarios {
  files = [
    ("s.env", "TOKEN_TTL=30m\n"),
    ("p.env", "TOKEN_TTL=30d\n"),
    ("team.rules", "secret *token*\nnot-secret TOKEN_TTL TOKEN_RETRIES\n"),
  ]
  with_files(files, () => {
    result = run_command("-s s.env -p p.env -e team.rules")
    expect result.exit_code == 2 and result.stdout == "" and result.stderr.contains("team.rules:2")
  })
}

test "a harmless setting's text isn't blanked out of other values" with scenarios {
  files = [
    ("s.env", "DB_PASSWORD=hunter2\nPASSWORD_MIN_LENGTH=8\nPORT=8080\n"),
    ("p.env", "DB_PASSWORD=swordfish\nPASSWORD_MIN_LENGTH=8\nPORT=8081\n"),
    ("team.rules", "secret *password*\nnot-secret PASSWORD_MIN_LENGTH\n"),
  ]
  with_files(files, () => {
    expect run_command("-s s.env -p p.env -e team.rules") == CommandResult {
      exit_code: 1,
      stdout: """
        Drift
          s.env:1 and p.env:1
            DB_PASSWORD
              staging     <hidden> (s.env:1)
              production  <hidden> (p.env:1)
          s.env:3 and p.env:3
            PORT
              staging     "8080" (s.env:3)
              production  "8081" (p.env:3)

        1 same, 2 drifted

        """,
    }
  })
}

test "not-secret may come before the wide rule, and the other rules still apply" with scenarios {
  files = [
    ("b.yaml", "auth:\n  api_token: tkAlpha\n  token_ttl: 30m\n  token_retries: 3\n"),
    ("p.yaml", "auth:\n  api_token: tkBravo\n  token_ttl: 30d\n  token_retries: 9\n"),
    (
      "team.rules",
      """
        not-secret **.token_ttl
        not-secret auth.token_retries
        secret *token*
        must-differ auth.api_token
        scale auth.token_retries 3
        """,
    ),
  ]
  with_files(files, () => {
    expect run_command("-b b.yaml -p p.yaml -e team.rules") == CommandResult {
      exit_code: 1,
      stdout: """
        Drift
          p.yaml:3
            auth.token_ttl
              staging     "30m" (b.yaml:3)
              production  "30d" (p.yaml:3)

        Expected differences
          auth.api_token: <hidden> -> <hidden> (team.rules:4)
          auth.token_retries: "3" -> "9" (team.rules:5)

        2 expected, 1 drifted

        """,
    }
  })
}

test "not-secret shows which of a container's variables drifted" with scenarios {
  files = [
    (
      "s.yaml",
      """
        web:
          env:
            - name: DB_PASSWORD
              value: hunter2
            - name: LOG_LEVEL
              value: info
        """,
    ),
    (
      "p.yaml",
      """
        web:
          env:
            - name: DB_PASSWORD
              value: swordfish
            - name: LOG_LEVEL
              value: info
        """,
    ),
    ("team.rules", "secret *password*\nnot-secret **.env[*].name\n"),
  ]
  with_files(files, () => {
    expect run_command("-s s.yaml -p p.yaml -e team.rules") == CommandResult {
      exit_code: 1,
      stdout: """
        Drift
          s.yaml:4 and p.yaml:4
            web.env[DB_PASSWORD].value
              staging     <hidden> (s.yaml:4)
              production  <hidden> (p.yaml:4)

        3 same, 1 drifted

        """,
    }
  })
}

test "not-secret shows the values inside a section that a wide rule names" with scenarios {
  files = [
    ("s.yaml", "password_policy:\n  history: five\n"),
    ("p.yaml", "password_policy:\n  history: nine\n  max_age: 90d\n"),
    ("team.rules", "secret *password*\nnot-secret password_policy.*\n"),
  ]
  with_files(files, () => {
    expect run_command("-s s.yaml -p p.yaml -e team.rules") == CommandResult {
      exit_code: 1,
      stdout: """
        Drift
          p.yaml:3
            password_policy.max_age
              staging     not set
              production  "90d" (p.yaml:3)
          s.yaml:2 and p.yaml:2
            password_policy.history
              staging     "five" (s.yaml:2)
              production  "nine" (p.yaml:2)

        2 drifted

        """,
    }
  })
}

test "not-secret names an assignment, and an entry that pair-by names" with scenarios {
  files = [
    (
      "s.yaml",
      """
        environment:
          - TOKEN_TTL=30m
          - API_TOKEN=tkAlpha
        routes:
          - path: /reset-password
            timeout: 10s
        """,
    ),
    (
      "p.yaml",
      """
        environment:
          - API_TOKEN=tkBravo
          - TOKEN_TTL=1h
        routes:
          - path: /reset-password
            timeout: 20s
        """,
    ),
    (
      "team.rules",
      """
        assignments environment
        pair-by routes path
        secret *password*
        secret *token*
        not-secret environment.TOKEN_TTL
        not-secret routes[/reset-password].*
        """,
    ),
  ]
  with_files(files, () => {
    expect run_command("-s s.yaml -p p.yaml -e team.rules") == CommandResult {
      exit_code: 1,
      stdout: """
        Drift
          s.yaml:2 and p.yaml:3
            environment.TOKEN_TTL
              staging     "30m" (s.yaml:2)
              production  "1h" (p.yaml:3)
          s.yaml:3 and p.yaml:2
            environment.API_TOKEN
              staging     <hidden> (s.yaml:3)
              production  <hidden> (p.yaml:2)
          s.yaml:6 and p.yaml:6
            routes[/reset-password].timeout
              staging     "10s" (s.yaml:6)
              production  "20s" (p.yaml:6)

        1 same, 3 drifted

        """,
    }
  })
}

test "the README's example of not-secret" with scenarios {
  files = [
    (
      "s.yaml",
      "PASSWORD_MIN_LENGTH: 8\nport: 8080\nenv:\n  - name: DB_PASSWORD\n    value: hunter2",
    ),
    (
      "p.yaml",
      "PASSWORD_MIN_LENGTH: 12\nport: 8081\nenv:\n  - name: DB_PASSWORD\n    value: swordfish",
    ),
    ("wide", "secret *password*"),
    ("harmless", "not-secret PASSWORD_MIN_LENGTH\nnot-secret **.env[*].name"),
  ]
  with_files(files, () => {
    expect run_command("-s s.yaml -p p.yaml -e wide -e harmless").stdout == """
      Drift
        s.yaml:1 and p.yaml:1
          PASSWORD_MIN_LENGTH
            staging     "8" (s.yaml:1)
            production  "12" (p.yaml:1)
        s.yaml:2 and p.yaml:2
          port
            staging     "8080" (s.yaml:2)
            production  "8081" (p.yaml:2)
        s.yaml:5 and p.yaml:5
          env[DB_PASSWORD].value
            staging     <hidden> (s.yaml:5)
            production  <hidden> (p.yaml:5)

      1 same, 3 drifted

      """
    wide = run_command("-s s.yaml -p p.yaml -e wide").stdout
    expect wide.contains("env[<hidden>].value") and wide.count("<hidden>") == 7
  })
}

test "an .ini secret is hidden with and without what may be a comment" with scenarios {
  files = [
    (
      "s.ini",
      """
        [db] ;main
        password = hunter2 ; staging
        token = tkAlpha #old
        pool = "5" ;tuned
        dsn = host=a; key=tkAlpha; pw=hunter2
        """,
    ),
    (
      "p.conf",
      """
        [db]
        password = hunter2 ; production
        token = tkAlpha #old
        pool = 5
        dsn = host=b; key=tkAlpha; pw=hunter2
        """,
    ),
    ("team.rules", "secret db.password\nsecret db.token\nmust-differ db.password"),
  ]
  with_files(files, () => {
    expect run_command("-s s.ini -p p.conf -e team.rules") == CommandResult {
      exit_code: 1,
      stdout: """
        Drift
          s.ini:5 and p.conf:5
            db.dsn
              staging     "host=a; key=<hidden>; pw=<hidden>" (s.ini:5)
              production  "host=b; key=<hidden>; pw=<hidden>" (p.conf:5)

        Broken expectations
          s.ini:2 and p.conf:2
            db.password, the same in both
              staging     <hidden> (s.ini:2)
              production  <hidden> (p.conf:2)
              breaks      must-differ db.password (team.rules:3)

        2 same, 1 drifted, 1 broken

        """,
    }
  })
}

test "a secret rule that hides a fallback or an entry isn't listed" with scenarios {
  files = [
    (
      "s.yaml",
      """
        url: pg://u:$\{DB_PASSWORD:-hunter2}@a
        users: [\{name: al, pw: opensesame}]
        env: [KEY=tkAlpha]
        """,
    ),
    ("p.yaml", "url: pg://b\nusers: [\{name: al, pw: opensesame}]\nenv: [KEY=tkAlpha]"),
    (
      "team.rules",
      """
        secret *password*
        secret users[0].pw
        assignments env
        secret env[0]
        secret *token*
        """,
    ),
  ]
  with_files(files, () => {
    expect run_command("-s s.yaml -p p.yaml -e team.rules") == CommandResult {
      exit_code: 1,
      stdout: """
        Drift
          s.yaml:1 and p.yaml:1
            url
              staging     "pg://u:<hidden>@a" (s.yaml:1)
              production  "pg://b" (p.yaml:1)

        Rules that match no setting
          secret *token* (team.rules:5)

        3 same, 1 drifted

        """,
    }
  })
}

test "not-secret shows the fallback of a name that no file sets" with scenarios {
  files = [
    ("s.env", "TTL=$\{TOKEN_TTL:-30m}\nURL=x?t=$\{API_TOKEN:-tkAlpha}"),
    ("p.env", "TTL=1h\nURL=x"),
    ("team.rules", "secret *token*\nnot-secret TOKEN_TTL"),
  ]
  with_files(files, () => {
    expect run_command("-s s.env -p p.env -e team.rules") == CommandResult {
      exit_code: 1,
      stdout: """
        Drift
          s.env:1 and p.env:1
            TTL
              staging     "30m" (s.env:1)
              production  "1h" (p.env:1)
          s.env:2 and p.env:2
            URL
              staging     "x?t=<hidden>" (s.env:2)
              production  "x" (p.env:2)

        2 drifted

        """,
    }
  })
}

test "a reference that only one side resolves is unresolved, unless it's ignored" with scenarios {
  files = [
    ("base.yaml", "url: https://$\{HOST}/api\nhome: $\{HOME}\n"),
    ("s.env", "HOST=stage.example\n"),
    ("p.env", "# HOST comes later\n"),
    ("team.rules", "ignore home\nmust-differ db.host\n"),
  ]
  with_files(files, () => {
    expect run_command("-b base.yaml -s s.env -p p.env -e team.rules") == CommandResult {
      exit_code: 1,
      stdout: """
        Drift
          s.env:1
            HOST
              staging     "stage.example" (s.env:1)
              production  not set

        Unresolved references
          base.yaml:1
            url, built from HOST
              staging     "https://stage.example/api" (base.yaml:1)
              production  "https://$\{HOST}/api" (base.yaml:1)

        Rules that match no setting
          must-differ db.host (team.rules:2)

        1 same, 1 drifted, 1 unresolved, 1 rule with nothing to check

        """,
    }
  })
}

test "a value with two causes is listed under each, and counted once" with scenarios {
  files = [
    ("base.env", "HOST=db\nPORT=5432\nURL=$\{HOST}:$\{PORT}\n"),
    ("s.env", "HOST=db2\n"),
    ("p.env", "PORT=6432\n"),
  ]
  with_files(files, () => {
    expect run_command("-b base.env -s s.env -p p.env") == CommandResult {
      exit_code: 1,
      stdout: """
        Drift
          p.env:1
            PORT
              staging     "5432" (base.env:2)
              production  "6432" (p.env:1)
            URL, built from HOST, PORT
              staging     "db2:5432" (base.env:3)
              production  "db:6432" (base.env:3)
          s.env:1
            HOST
              staging     "db2" (s.env:1)
              production  "db" (base.env:1)
            URL, built from HOST, PORT
              staging     "db2:5432" (base.env:3)
              production  "db:6432" (base.env:3)

        3 drifted

        """,
    }
  })
}

test "a tagged value is hidden after it's overridden, and so are those that override it"
    with scenarios {
  files = [
    ("base.yaml", "db:\n  password: !secret changeme\n  url: pg://shop:$\{db.password}@db\n"),
    ("s.env", "db.password=hunter2\n"),
    ("p.env", "db.password=swordfish\nNOTE=was changeme\n"),
  ]
  with_files(files, () => {
    expect run_command("-b base.yaml -s s.env -p p.env") == CommandResult {
      exit_code: 1,
      stdout: """
        Drift
          p.env:2
            NOTE
              staging     not set
              production  "was <hidden>" (p.env:2)
          s.env:1 and p.env:1
            db.password
              staging     <hidden> (s.env:1)
              production  <hidden> (p.env:1)
            db.url, built from db.password
              staging     "pg://shop:<hidden>@db" (base.yaml:3)
              production  "pg://shop:<hidden>@db" (base.yaml:3)

        3 drifted

        """,
    }
  })
}

test "each rule that's broken is named, even inside a section that's ignored" with scenarios {
  files = [
    ("s.yaml", "build:\n  id: 41\n  java: 21\ncache: 512Mi\ndebug: true\n"),
    ("p.yaml", "build:\n  id: 40\n  java: 17\ncache: 1Gi\ndebug: off\n"),
    ("team.rules", "ignore build\nsame build.java\nscale cache 3\nonly-in-staging debug\n"),
  ]
  with_files(files, () => {
    expect run_command("-s s.yaml -p p.yaml -e team.rules") == CommandResult {
      exit_code: 1,
      stdout: """
        Broken expectations
          s.yaml:3 and p.yaml:3
            build.java
              staging     "21" (s.yaml:3)
              production  "17" (p.yaml:3)
              breaks      same build.java (team.rules:2)
          s.yaml:4 and p.yaml:4
            cache
              staging     "512Mi" (s.yaml:4)
              production  "1Gi" (p.yaml:4)
              breaks      scale cache 3 (team.rules:3)
          s.yaml:5 and p.yaml:5
            debug
              staging     "true" (s.yaml:5)
              production  "off" (p.yaml:5)
              breaks      only-in-staging debug (team.rules:4)

        Expected differences
          build.id: "41" -> "40" (team.rules:1)

        1 expected, 0 drifted, 3 broken

        """,
    }
  })
}

test "a misspelled secret stops the run before anything is printed" with scenarios {
  files = [
    ("s.env", "DB_PASSWORD=hunter2\n"),
    ("p.env", "DB_PASSWORD=swordfish\n"),
    ("team.rules", "secret DB_PASWORD\n"),
  ]
  with_files(files, () => {
    expect run_command("-s s.env -p p.env -e team.rules") == refusal(
      "team.rules:1: this secret names no setting, so nothing is printed in case it's misspelled"
    )
  })
}

test "a cycle through two values stops the run" with scenarios {
  files = [("s.env", "A=$\{B}\nB=x$\{A}\n"), ("p.env", "A=1\n")]
  with_files(files, () => {
    expect run_command("-s s.env -p p.env")
      == refusal("s.env:1: references form a cycle: s.env:1 -> s.env:2 -> s.env:1")
  })
}
