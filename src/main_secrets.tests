// Runs the command on secrets: what's marked, which copies are hidden, and which rules are listed.
import server/scenarios { CommandResult, run_command }
import ./main { refusal, with_files }

test "a tagged value is hidden after it's overridden, and so are those that override it"
    with scenarios {
  files = [
    ("base.yaml", "db:\n  password: !secret changeme\n  url: pg://shop:$\{db.password}@db\n"),
    ("s.env", "db.password=hunter2\n"),
    ("p.env", "db.password=swordfish\nNOTE=was changeme\n"),
  ]
  with_files(files, () => {
    expect run_command("-b base.yaml -s s.env -p p.env") == CommandResult {
      exit_code: 1,
      stdout: """
        Drift
          p.env:2
            NOTE
              staging     not set
              production  "was <hidden>" (p.env:2)
          s.env:1 and p.env:1
            db.password
              staging     <hidden> (s.env:1)
              production  <hidden> (p.env:1)
            db.url, built from db.password
              staging     "pg://shop:<hidden>@db" (base.yaml:3)
              production  "pg://shop:<hidden>@db" (base.yaml:3)

        3 drifted

        """,
    }
  })
}

test "a secret's lone wildcard covers a nested setting, and another rule's doesn't" with scenarios {
  files = [
    ("s.yaml", "admin_password: opensesame\ndb:\n  password: hunter2\n  timeout: 5s\n"),
    ("p.yaml", "admin_password: opensesame\ndb:\n  password: swordfish\n  timeout: 9s\n"),
    ("team.rules", "secret *password*\nignore *timeout*\nsecret *token*\n"),
  ]
  with_files(files, () => {
    expect run_command("-s s.yaml -p p.yaml -e team.rules") == CommandResult {
      exit_code: 1,
      stdout: """
        Drift
          s.yaml:3 and p.yaml:3
            db.password
              staging     <hidden> (s.yaml:3)
              production  <hidden> (p.yaml:3)
          s.yaml:4 and p.yaml:4
            db.timeout
              staging     "5s" (s.yaml:4)
              production  "9s" (p.yaml:4)

        Rules that match no setting
          ignore *timeout* (team.rules:2)
          secret *token* (team.rules:3)

        1 same, 2 drifted

        """,
    }
  })
}

test "a secret section covers a key that isn't a valid path" with scenarios {
  (file, text) = each(
    ("s.ini", "[db]\nuser=shop\npasswords[]=hunter2"),
    ("s.properties", "db.user=shop\ndb.[pass.word]=hunter2"),
  )
  with_files([(file, text), ("rules", "secret db")], () => {
    shown = run_command("-s {file} -e rules").stdout
    expect shown.ends_with("2 drifted\n") and not shown.contains("hunter2")
  })
}

test "a secret that refers to a repeated key hides each of its values" with scenarios {
  with_files([("s.ini", "pw=$\{raw}\nraw=hunter2\nraw=swordfish"), ("rules", "secret pw")], () => {
    scenarios.write_file("./later.ini", "raw=other\npasted=hunter2 swordfish")
    shown = run_command("-s s.ini {each("", "-s later.ini ")}-e rules").stdout
    expect shown.contains("<hidden>")
    expect not shown.contains("hunter2") and not shown.contains("swordfish")
  })
}

test "a secret is hidden where it's copied with JSON's or XML's escapes, or in base64"
    with scenarios {
  files = [
    (
      "s.yaml",
      """
        password: 'hun"ter&2'
        json: '["hun\\"ter\\u00262", 5]'
        xml: '<p>hun&quot;ter&amp;2</p>'
        header: Key aHVuInRlciYy
        """,
    ),
    (
      "p.yaml",
      """
        password: sword/fish
        json: '["sword\\/fish", 5]'
        xml: '<p>sword&#x2F;fish</p>'
        header: Key c3dvcmQvZmlzaA==
        """,
    ),
    ("team.rules", "secret password\nmust-differ *\n"),
  ]
  with_files(files, () => {
    expect run_command("-s s.yaml -p p.yaml -e team.rules") == CommandResult {
      stdout: """
        Expected differences
          password: <hidden> -> <hidden> (team.rules:2)
          json: "[\\"<hidden>\\", 5]" -> "[\\"<hidden>\\", 5]" (team.rules:2)
          xml: "<p><hidden></p>" -> "<p><hidden></p>" (team.rules:2)
          header: "Key <hidden>" -> "Key <hidden>" (team.rules:2)

        4 expected, 0 drifted

        """,
    }
  })
}

test "what's left of a word doesn't give a secret away" with scenarios {
  files = [
    ("base.yaml", "password_min_length: 8\ndb:\n  password: $\{DB_PASSWORD:postgres}\n"),
    ("s.yaml", "port: 8080\ndb:\n  url: jdbc:postgresql://stage/shop\n"),
    ("p.yaml", "port: 443\ndb:\n  url: jdbc:postgresql://prod/shop\n"),
    ("team.rules", "secret **.*password*\n"),
  ]
  with_files(files, () => {
    expect run_command("-b base.yaml -s s.yaml -p p.yaml -e team.rules") == CommandResult {
      exit_code: 1,
      stdout: """
        Drift
          s.yaml:1 and p.yaml:1
            port
              staging     "<hidden>" (s.yaml:1)
              production  "443" (p.yaml:1)
          s.yaml:3 and p.yaml:3
            db.url
              staging     "jdbc:<hidden>://stage/shop" (s.yaml:3)
              production  "jdbc:<hidden>://prod/shop" (p.yaml:3)

        2 same, 2 drifted

        """,
    }
  })
}

test "an .ini secret is hidden with and without what may be a comment" with scenarios {
  files = [
    (
      "s.ini",
      """
        [db] ;main
        password = hunter2 ; staging
        token = tkAlpha #old
        pool = "5" ;tuned
        dsn = host=a; key=tkAlpha; pw=hunter2
        """,
    ),
    (
      "p.conf",
      """
        [db]
        password = hunter2 ; production
        token = tkAlpha #old
        pool = 5
        dsn = host=b; key=tkAlpha; pw=hunter2
        """,
    ),
    ("team.rules", "secret db.password\nsecret db.token\nmust-differ db.password"),
  ]
  with_files(files, () => {
    expect run_command("-s s.ini -p p.conf -e team.rules") == CommandResult {
      exit_code: 1,
      stdout: """
        Drift
          s.ini:5 and p.conf:5
            db.dsn
              staging     "host=a; key=<hidden>; pw=<hidden>" (s.ini:5)
              production  "host=b; key=<hidden>; pw=<hidden>" (p.conf:5)

        Broken expectations
          s.ini:2 and p.conf:2
            db.password, the same in both
              staging     <hidden> (s.ini:2)
              production  <hidden> (p.conf:2)
              breaks      must-differ db.password (team.rules:3)

        2 same, 1 drifted, 1 broken

        """,
    }
  })
}

test "an error never quotes the file" with scenarios {
  bad = each(
    `pw: "hunter2`,
    "pw: hunter2: x",
    "hunter2",
    "pw: *hunter2",
    "pw: !hunter2",
    `pw: "hunter2\q"`,
  )
  file = each("s.yaml", "s.json", "s.env")
  with_files([(file, bad)], () => {
    result = run_command("-s {file}")
    expect result.exit_code == 2 and result.stdout == "" and not result.stderr.contains("hunter2")
  })
}

test "a secret rule that hides a fallback or an entry isn't listed" with scenarios {
  files = [
    (
      "s.yaml",
      """
        url: pg://u:$\{DB_PASSWORD:-hunter2}@a
        users: [\{name: al, pw: opensesame}]
        env: [KEY=tkAlpha]
        """,
    ),
    ("p.yaml", "url: pg://b\nusers: [\{name: al, pw: opensesame}]\nenv: [KEY=tkAlpha]"),
    (
      "team.rules",
      """
        secret *password*
        secret users[0].pw
        assignments env
        secret env[0]
        secret *token*
        """,
    ),
  ]
  with_files(files, () => {
    expect run_command("-s s.yaml -p p.yaml -e team.rules") == CommandResult {
      exit_code: 1,
      stdout: """
        Drift
          s.yaml:1 and p.yaml:1
            url
              staging     "pg://u:<hidden>@a" (s.yaml:1)
              production  "pg://b" (p.yaml:1)

        Rules that match no setting
          secret *token* (team.rules:5)

        3 same, 1 drifted

        """,
    }
  })
}

test "a misspelled secret stops the run before anything is printed" with scenarios {
  files = [
    ("s.env", "DB_PASSWORD=hunter2\n"),
    ("p.env", "DB_PASSWORD=swordfish\n"),
    ("team.rules", "secret DB_PASWORD\n"),
  ]
  with_files(files, () => {
    expect run_command("-s s.env -p p.env -e team.rules") == refusal(
      "team.rules:1: this secret names no setting, so nothing is printed in case it's misspelled"
    )
  })
}
