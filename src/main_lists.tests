// Runs the command on lists, first by themselves and then under each rule about lists.
import server/scenarios { CommandResult, run_command }
import ./main { refusal, with_files }

test "a replaced list loses its entries, and the report says where" with scenarios {
  with_files([("b.yaml", "s:\n- name: a\n- name: b"), ("p.yaml", "s:\n- name: b")], () => {
    expect run_command("-b b.yaml -p p.yaml").exit_code == 0
    expect run_command("-b b.yaml -p p.yaml --replace-lists").stdout == """
      Drift
        p.yaml:1
          s[a].name
            staging     "a" (b.yaml:2)
            production  not set (removed by p.yaml:1)

      1 same, 1 drifted

      """
  })
}

test "each setting of an entry that a replaced list lost is traced to that list" with scenarios {
  files = [
    ("base.yaml", "workers:\n  - name: mail\n    memory: 1Gi\n  - name: scan\n    memory: 2Gi\n"),
    ("p.yaml", "workers:\n  - name: scan\n    memory: 2048Mi\n"),
  ]
  with_files(files, () => {
    expect run_command("-b base.yaml -p p.yaml --replace-lists") == CommandResult {
      exit_code: 1,
      stdout: """
        Drift
          p.yaml:1
            workers[mail].name
              staging     "mail" (base.yaml:2)
              production  not set (removed by p.yaml:1)
            workers[mail].memory
              staging     "1Gi" (base.yaml:3)
              production  not set (removed by p.yaml:1)

        2 same, 2 drifted

        """,
    }
  })
}

test "a list's entries are all compared when its keys are sorted as text" with scenarios {
  sorted = List.filled_by(12, position => "hosts[{position}]=h{position}").sorted().join("\n")
  with_files([("s.properties", sorted), ("p.properties", sorted.replace("h10", "other"))], () => {
    expect run_command("-s s.properties -p p.properties").stdout.ends_with("11 same, 1 drifted\n")
  })
}

test "a map's numbered keys don't overwrite its other ones" with scenarios {
  pages = each("m[404]=a\nm[default]=old\nm[405]=c", "m[007]=old\nm[7]=b\nm[8]=c")
  with_files([("s.properties", pages), ("p.properties", pages.replace("old", "new"))], () => {
    expect run_command("-s s.properties -p p.properties").stdout.ends_with("2 same, 1 drifted\n")
  })
}

test "an entry goes by the last name that its file gives it" with scenarios {
  files = [
    ("b.properties", "s[0].name=old\ns[0].host=h1\ns[0].name=web"),
    ("s.properties", "s[web].host=h2"),
    ("p.properties", "s[0].host=h2"),
  ]
  with_files(files, () => {
    expect run_command("-b b.properties -s s.properties -p p.properties").stdout
      == "2 same, 0 drifted\n"
  })
}

test "pair-by has a list merge, pair and be named by another key" with scenarios {
  files = [
    (
      "base.yaml",
      """
        routes:
          - path: /api
            name: api
            timeout: 30s
          - path: /static
            name: cdn
            timeout: 5s
        client_timeout: $\{routes[/api].timeout}
        """,
    ),
    (
      "s.yaml",
      """
        routes:
          - path: /debug
            timeout: 1s
          - path: /static
            timeout: PT5S
        """,
    ),
    ("p.yaml", "routes:\n  - path: /static\n    name: edge\n"),
    ("p.env", "routes[/api].timeout=3s\n"),
    ("team.rules", "pair-by routes path\nonly-in-staging routes[/debug]\n"),
  ]
  with_files(files, () => {
    expect run_command("-b base.yaml -s s.yaml -p p.yaml -p p.env -e team.rules") == CommandResult {
      exit_code: 1,
      stdout: """
        Drift
          p.env:1
            routes[/api].timeout
              staging     "30s" (base.yaml:4)
              production  "3s" (p.env:1)
            client_timeout, built from routes[/api].timeout
              staging     "30s" (base.yaml:8)
              production  "3s" (base.yaml:8)
          p.yaml:3
            routes[/static].name
              staging     "cdn" (base.yaml:6)
              production  "edge" (p.yaml:3)

        Expected differences
          routes[/debug].path: "/debug" -> not set (team.rules:2)
          routes[/debug].timeout: "1s" -> not set (team.rules:2)

        4 same, 2 expected, 3 drifted

        """,
    }
  })
}

test "an unordered list of repeated keys pairs by value, and counts its repeats" with scenarios {
  files = [
    (
      "s.ini",
      """
        [PHP]
        extension=xdebug
        extension=curl
        extension=gd
        extension=gd
        zend_extension=opcache
        [retry]
        after[]=60s
        after[]=5m
        """,
    ),
    (
      "p.ini",
      """
        [PHP]
        extension=gd
        extension=curl
        zend_extension=apm
        zend_extension=opcache
        [retry]
        after[]=300s
        after[]=1m
        """,
    ),
    (
      "team.rules",
      """
        unordered PHP.*extension
        unordered retry.after
        only-in-staging PHP.extension[xdebug]
        """,
    ),
  ]
  with_files(files, () => {
    expect run_command("-s s.ini -p p.ini -e team.rules") == CommandResult {
      exit_code: 1,
      stdout: """
        Drift
          p.ini:4
            PHP.zend_extension[apm]
              staging     not set
              production  "apm" (p.ini:4)
          s.ini:5
            PHP.extension[gd#2]
              staging     "gd" (s.ini:5)
              production  not set

        Expected differences
          PHP.extension[xdebug]: "xdebug" -> not set (team.rules:3)

        5 same, 1 expected, 2 drifted

        """,
    }
  })
}

test "a value that a later unordered list leaves out is traced to that list" with scenarios {
  files = [
    ("base.yaml", "hosts:\n  - alpha\n  - beta\n  - gamma\n"),
    ("s.yaml", "api_keys:\n  - key-one\n  - key-two\nsteps:\n  - [up, down]\n"),
    ("p.yaml", "api_keys:\n  - key-two\nhosts:\n  - gamma\n  - alpha\nsteps:\n  - [down, up]\n"),
    ("team.rules", "unordered *\nsecret api_keys\nunordered **.origins\n"),
  ]
  with_files(files, () => {
    expect run_command("-b base.yaml -s s.yaml -p p.yaml -e team.rules") == CommandResult {
      exit_code: 1,
      stdout: """
        Drift
          p.yaml:3
            hosts[beta]
              staging     "beta" (base.yaml:3)
              production  not set (removed by p.yaml:3)
          s.yaml:2
            api_keys[<hidden>]
              staging     <hidden> (s.yaml:2)
              production  not set
          s.yaml:5 and p.yaml:7
            steps[0][0]
              staging     "up" (s.yaml:5)
              production  "down" (p.yaml:7)
            steps[0][1]
              staging     "down" (s.yaml:5)
              production  "up" (p.yaml:7)

        Rules that match no setting
          unordered **.origins (team.rules:3)

        3 same, 4 drifted

        """,
    }
  })
}

test "a key that's set once is only a list of one where repeats make lists, and a rule names it"
    with scenarios {
  (file, text, rule, summary) = each(
    ("s.ini", "a.x=1", "unordered a.x", "1 same, 0 drifted"),
    ("s.cnf", "[a]\nx=1", "unordered a.x", "1 same, 0 drifted"),
    ("s.ini", "a.x=2\na.x[0]=1", "unordered a.x", "1 same, 1 drifted"),
    ("s.ini", "a.x[0]=1", "unordered **", "1 same, 0 drifted"),
    ("s.ini", "a.x=1", "unordered a", "2 drifted"),
    ("s.ini", "a.x=1", "pair-by a.x id", "2 drifted"),
    ("s.env", "a.x=1", "unordered a.x", "2 drifted"),
    ("s.properties", "a.x=1", "unordered a.x", "2 drifted"),
    ("s.yaml", "a.x: 1", "unordered a.x", "2 drifted"),
  )
  with_files([(file, text), ("p.yaml", "a.x: [1]"), ("rules", rule)], () => {
    expect run_command("-s {file} -p p.yaml -e rules").stdout.lines().last() == summary
  })
}

test "entries that are left over pair by their references, and then by replace" with scenarios {
  files = [
    (
      "s.yaml",
      """
        site: test.example
        cors:
          - https://admin.staging.example
          - https://$\{site}
          - https://cdn.example
        ingress:
          - host: api.staging.example
            timeout: 30s
          - host: www.staging.example
            timeout: 5s
        """,
    ),
    (
      "p.yaml",
      """
        site: shop.example
        cors:
          - https://cdn.example
          - https://admin.prod.example
          - https://$\{site}
        ingress:
          - host: www.prod.example
            timeout: 5s
          - host: api.prod.example
            timeout: 3s
        """,
    ),
    (
      "team.rules",
      """
        unordered cors
        pair-by ingress host
        must-differ site
        replace cors staging prod
        replace **.host staging prod
        """,
    ),
  ]
  with_files(files, () => {
    expect run_command("-s s.yaml -p p.yaml -e team.rules") == CommandResult {
      exit_code: 1,
      stdout: """
        Drift
          s.yaml:8 and p.yaml:10
            ingress[api.staging.example].timeout
              staging     "30s" (s.yaml:8)
              production  "3s" (p.yaml:10)

        Expected differences
          site: "test.example" -> "shop.example" (team.rules:3)
          cors[https://admin.staging.example]: "https://admin.staging.example" -> "https://admin.prod.example" (team.rules:4)
          cors[https://$\{site}]: "https://test.example" -> "https://shop.example" (built from site)
          ingress[api.staging.example].host: "api.staging.example" -> "api.prod.example" (team.rules:5)
          ingress[www.staging.example].host: "www.staging.example" -> "www.prod.example" (team.rules:5)

        2 same, 5 expected, 1 drifted

        """,
    }
  })
}

test "a list of assignments is read as a section" with scenarios {
  files = [
    (
      "compose.yaml",
      """
        services:
          api:
            environment:
              - TIMEOUT=30s
              - WORKERS=2
              - OPTS=-Dmode=fast
              - REGION
              - "VERSION=1.10"
        """,
    ),
    (
      "s.yaml",
      """
        REGION: eu
        services:
          api:
            environment:
              - DB_PASSWORD=hunter2
              - LOG_LEVEL=debug
        """,
    ),
    (
      "p.yaml",
      """
        REGION: us
        services:
          api:
            environment:
              WORKERS: 6
              TIMEOUT: PT30S
              DB_PASSWORD: swordfish
              VERSION: 1.1
        """,
    ),
    (
      "team.rules",
      """
        assignments services.*.environment
        secret *password*
        must-differ REGION
        scale **.WORKERS 3
        must-differ **.DB_PASSWORD
        """,
    ),
  ]
  with_files(files, () => {
    expect run_command("-b compose.yaml -s s.yaml -p p.yaml -e team.rules --replace-lists")
      == CommandResult {
        exit_code: 1,
        stdout: """
          Drift
            p.yaml:8
              services.api.environment.VERSION
                staging     "1.10" (compose.yaml:8)
                production  "1.1" (p.yaml:8)
            s.yaml:6
              services.api.environment.LOG_LEVEL
                staging     "debug" (s.yaml:6)
                production  not set

          Expected differences
            services.api.environment.WORKERS: "2" -> "6" (team.rules:4)
            services.api.environment.REGION: "eu" -> "us" (built from REGION)
            services.api.environment.DB_PASSWORD: <hidden> -> <hidden> (team.rules:5)
            REGION: "eu" -> "us" (team.rules:3)

          2 same, 4 expected, 2 drifted

          """,
      }
  })
}

test "assignments may be written with repeated or numbered keys" with scenarios {
  files = [
    ("base.service", "[Service]\nEnvironment=MODE=live\n"),
    ("s.service", "[Service]\nEnvironment=POOL=5\nEnvironment=CACHE=1GiB\n"),
    ("p.properties", "Service.Environment[0]=CACHE=1024Mi\nService.Environment[1]=POOL=5\n"),
    ("team.rules", "assignments Service.Environment\n"),
  ]
  with_files(files, () => {
    expect run_command("-b base.service -s s.service -p p.properties -e team.rules")
      == CommandResult { stdout: "3 same, 0 drifted\n" }
  })
}

test "a pattern with ** finds the assignments under a key with dots" with scenarios {
  files = [
    (
      "s.yaml",
      "services:\n  laravel.test:\n    environment:\n      - DB_PASSWORD=hunter2\n      - TTL=60s\n",
    ),
    (
      "p.yaml",
      "services:\n  laravel.test:\n    environment:\n      - TTL=1m\n      - DB_PASSWORD=swordfish\n",
    ),
    ("team.rules", "assignments **.environment\nsecret *password*\n"),
  ]
  with_files(files, () => {
    expect run_command("-s s.yaml -p p.yaml -e team.rules") == CommandResult {
      exit_code: 1,
      stdout: """
        Drift
          s.yaml:4 and p.yaml:5
            services.laravel.test.environment.DB_PASSWORD
              staging     <hidden> (s.yaml:4)
              production  <hidden> (p.yaml:5)

        1 same, 1 drifted

        """,
    }
  })
}

test "a NAME that one list repeats is refused" with scenarios {
  files = [
    ("s.yaml", "env:\n  - POOL=5\n  - MODE=live\n  - POOL=50\n"),
    ("p.yaml", "env:\n  - POOL=50\n  - MODE=live\n"),
    ("team.rules", "assignments env\n"),
  ]
  with_files(files, () => {
    expect run_command("-s s.yaml -p p.yaml -e team.rules")
      == refusal("s.yaml:4: this list already has an entry with this NAME")
  })
}

test "two rules that read one list in different ways stop the run" with scenarios {
  files = [
    ("s.yaml", "routes:\n  - path: /api\n    host: a\n"),
    ("p.yaml", "routes:\n  - path: /api\n    host: a\n"),
    ("team.rules", "pair-by routes path\npair-by **.routes path\npair-by route* host\n"),
  ]
  with_files(files, () => {
    expect run_command("-s s.yaml -p p.yaml -e team.rules") == refusal(
      "team.rules:3: this rule and the one at team.rules:1 read one list in different ways"
    )
  })
}

test "the README's example of the rules about lists" with scenarios {
  staging = """
    routes:
      - \{path: /api, timeout: 60s}
      - \{path: /static, timeout: 5s}
    origins:
      - https://staging.example
      - https://cdn.example
    environment:
      - DB_PASSWORD=hunter2
    """
  production = """
    routes:
      - \{path: /static, timeout: 5s}
      - \{path: /api, timeout: 1m}
    origins:
      - https://cdn.example
      - https://prod.example
    environment:
      DB_PASSWORD: swordfish
    """
  rules = """
    pair-by      routes path
    unordered    origins
    assignments  environment
    replace      origins staging prod
    secret       *password*
    """
  with_files([("s.yaml", staging), ("p.yaml", production), ("rules", rules)], () => {
    expect run_command("-s s.yaml -p p.yaml -e rules -q").stdout == """
      Drift
        s.yaml:8 and p.yaml:8
          environment.DB_PASSWORD
            staging     <hidden> (s.yaml:8)
            production  <hidden> (p.yaml:8)

      5 same, 1 expected, 1 drifted

      """
  })
}
