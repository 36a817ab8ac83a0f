// Runs the command on each format: how it's chosen, its comments and its repeated keys.
import server/scenarios { CommandResult, run_command }
import ./main { refusal, with_files }

test "the same settings in different formats are no surprise" with scenarios {
  files = [
    ("a.YML", "\u{feff}db:\r\n  wait: 1m\r\n  port: 5432\r\n"),
    ("b.json", `{"db": {"wait": "60s", "port": 5432}}`),
    ("c.properties", "db.wait: PT1M\ndb.port=5432"),
    ("d.ini", "[db]\nwait = 60000ms\nport = 5432"),
    (".env.production", "db.wait=\"1 minute\"\ndb.port=5432"),
  ]
  other = each("b.json", "c.properties", "d.ini", ".env.production")
  with_files(files, () => {
    expect run_command("-s a.YML -p {other}") == CommandResult { stdout: "2 same, 0 drifted\n" }
  })
}

test "JSON is read as JSON whatever its file is called, so its secrets are hidden" with scenarios {
  files = [
    ("s.plain", `{"db_password":"hunter2","url":"pg://u:hunter2@a?ssl=1","pool":5}`),
    (
      "p.plain",
      """

        \{
          "db_password": "swordfish",
          "url": "pg://u:swordfish@b?ssl=1",
          "pool": 5
        }
        """,
    ),
    ("team.rules", "secret *password*\nmust-differ db_password"),
  ]
  with_files(files, () => {
    expect run_command("-s s.plain -p p.plain -e team.rules") == CommandResult {
      exit_code: 1,
      stdout: """
        Drift
          s.plain:1 and p.plain:4
            url
              staging     "pg://u:<hidden>@a?ssl=1" (s.plain:1)
              production  "pg://u:<hidden>@b?ssl=1" (p.plain:4)

        Expected differences
          db_password: <hidden> -> <hidden> (team.rules:2)

        1 same, 1 expected, 1 drifted

        """,
    }
  })
}

test "a JSON list isn't taken for a heading" with scenarios {
  with_files([("s.plain", `["A=1"]`), ("p.env", "A=1")], () => {
    expect run_command("-s s.plain -p p.env")
      == refusal("s.plain:1: expected keys and their values")
  })
}

test "a key of << in JSON is only a key" with scenarios {
  keys = `{"<<": {"action": "back"}, "action": "none"}`
  with_files([("s.json", keys), ("p.json", keys.replace("back", "quit"))], () => {
    expect run_command("-s s.json -p p.json").stdout.lines().last() == "1 same, 1 drifted"
  })
}

test "a comment ends at a carriage return" with scenarios {
  with_files(
    [
      ("s.properties", "# about\u{000d}a=1\u{000d}"),
      ("p.properties", "# about\u{000d}a=2\u{000d}"),
    ],
    () => {
      expect run_command("-s s.properties -p p.properties").exit_code == 1
    },
  )
}

test "an .ini value keeps a # that begins no comment" with scenarios {
  files = [
    (
      "s.ini",
      """
        [slack]
        channel = #alerts-staging
        title = Shop #1
        retries = 3 # for now
        [db]
        password = #hunter2
        url = pg://u:%23hunter2@a
        """,
    ),
    (
      "p.ini",
      """
        [slack]
        channel = #alerts
        title = Shop #2
        retries = 3
        [db]
        password = #hunter2
        url = pg://u:%23hunter2@b
        """,
    ),
    ("team.rules", "secret db.password"),
  ]
  with_files(files, () => {
    expect run_command("-s s.ini -p p.ini -e team.rules") == CommandResult {
      exit_code: 1,
      stdout: """
        Drift
          s.ini:2 and p.ini:2
            slack.channel
              staging     "#alerts-staging" (s.ini:2)
              production  "#alerts" (p.ini:2)
          s.ini:3 and p.ini:3
            slack.title
              staging     "Shop #1" (s.ini:3)
              production  "Shop #2" (p.ini:3)
          s.ini:7 and p.ini:7
            db.url
              staging     "pg://u:<hidden>@a" (s.ini:7)
              production  "pg://u:<hidden>@b" (p.ini:7)

        2 same, 3 drifted

        """,
    }
  })
}

test "two .ini values don't differ by their comments" with scenarios {
  files = [
    ("s.ini", "password = hunter2 ; staging"),
    ("p.ini", "password = hunter2 ; production"),
    ("rules", "must-differ password"),
  ]
  with_files(files, () => {
    expect run_command("-s s.ini -p p.ini -e rules").stdout.ends_with("0 drifted, 1 broken\n")
  })
}

test "each of a php.ini's extensions is compared" with scenarios {
  files = [
    ("s.ini", "[PHP]\nextension=curl\nextension=gd\nextension=mbstring\nmemory_limit=1G\n"),
    ("p.ini", "[PHP]\nextension=curl\nextension=mbstring\nmemory_limit=1G\n"),
  ]
  with_files(files, () => {
    expect run_command("-s s.ini -p p.ini") == CommandResult {
      exit_code: 1,
      stdout: """
        Drift
          s.ini:3 and p.ini:3
            PHP.extension[1]
              staging     "gd" (s.ini:3)
              production  "mbstring" (p.ini:3)
          s.ini:4
            PHP.extension[2]
              staging     "mbstring" (s.ini:4)
              production  not set

        2 same, 2 drifted

        """,
    }
  })
}

test "a list under a heading is replaced by a later one, and the last value in .env wins"
    with scenarios {
  files = [
    ("base.ini", "[db]\nhosts[]=a\nhosts[]=b\nhosts[]=c\n"),
    ("s.cnf", "[db]\nhosts[]=d\n[mysqld]\nreplicate=orders\nreplicate=users\n"),
    ("s.env", "LEVEL=debug\nLEVEL=warn\n"),
    ("p.yaml", "db:\n  hosts: [d]\nmysqld:\n  replicate: [orders, users]\nLEVEL: warn\n"),
  ]
  with_files(files, () => {
    expect run_command("-b base.ini -s s.cnf -s s.env -p p.yaml")
      == CommandResult { stdout: "4 same, 0 drifted\n" }
  })
}
