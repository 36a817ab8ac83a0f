import ./path
import ./stacks

// Lists each setting that isn't simply the same, and each surprise's causes.
fn found(base: Str, staging: Str, production: Str, rules: Str = "") -> Text {
  run = stacks.of_yaml(base, staging, production, rules)
  var items = List<Text>()
  for finding in run.compared().findings {
    if finding.verdict is :same { continue }
    causes = finding.headings().map(cause => cause.lines.map(line => line.label()).join("+"))
    blamed = if finding.verdict.is_surprise { " {causes.join(" ")}" } else { "" }
    items.push("{path.format(run.pairing.steps(finding.pair))} {finding.verdict.name}{blamed}")
  }

  items.join(", ")
}

const url = `host: a;port: 1;origin: ${host}:${port};url: http://${origin}/`

test "drift is traced through references to the override" {
  expect found(url, "", "port: 2")
    == "port drift production:1, origin drift production:1, url drift production:1"
}

test "what's built from an expected difference is expected" {
  expect found(url, "", "host: b", "must-differ host")
    == "host expected, origin expected, url expected"
}

test "an expected difference doesn't excuse drift in the same value" {
  expect found(url, "", "host: b;port: 2", "must-differ host")
    == "host expected, port drift production:2, origin drift production:2, url drift production:2"
  expect found(url, "", `host: b;url: https://${origin}/`, "must-differ host")
    == "host expected, origin expected, url drift production:2"
}

test "a value with two causes is traced to both" {
  expect found(`x: ${a}${b};a: 1;b: 1`, "a: 2", "b: 2")
    == "x drift staging:1 production:1, a drift staging:1, b drift production:1"
}

test "different routes to the same value are no drift" {
  expect found(`t: 30s;u: ?t=${t}`, `x: ${t}`, "t: 0.5m;x: 30000ms") == ""
}

test "what's built from values that are the same is the same, however they were built" {
  base = `t: 60s;url: ${options}&idle=${idle}`
  (staging, production) = ("options: wait=60s;idle: 1m", `options: wait=${t};idle: 60s`)
  expect found(base, staging, production) == ""
  expect found(base, staging, production, "must-differ url")
    == "url broken staging:1+production:1 staging:2+production:2"
}

test "a number's spelling matters once it's inside a text" {
  image = `v: 1.1;image: app:${v}`
  expect found(image, "", "v: 1.10", each("", "same v")) == "image drift production:1"
  expect found(image, "", "v: 1.10", "may-differ v") == "image expected"
}

test "a value that should differ is traced to where it was copied or inherited" {
  rule = "must-differ url"
  expect found(url, "host: b", "host: b", rule) == "url broken staging:1+production:1"
  expect found(url, "", "", rule) == "url broken base:1 base:2"
  expect found(`a: 1;url: ${a}`, "", "", rule) == "url broken base:1"
}

test "a broken rule is traced through an expected difference" {
  expect found(`n: 2;pool: ${n}`, "", "n: 4", "may-differ n;scale pool 3")
    == "n expected, pool broken production:1"
}

test "a fallback is traced to the setting that only one side has" {
  expect found(`x: ${y:-1}`, "y: 2", "") == "x drift staging:1, y drift staging:1"
}

test "a position that names different entries is the referring line's fault" {
  expect found(
    `x: ${s[0].name}${h}`,
    `h: 1;s: [{name: a}, {name: b}]`,
    `h: 2;s: [{name: b}, {name: a}]`,
    "may-differ h",
  ) == "x drift base:1, h expected"
}

test "an unresolved reference is reported at its own line" {
  expect found(`x: ${y}`, "y: 1", "") == "x unresolved base:1, y drift staging:1"
  expect found(`x: ${y}`, "", "y: 1") == "x unresolved base:1, y drift production:1"
  expect found("x: 1", `x: ${y}`, "", "may-differ x") == "x unresolved staging:1"
  expect found("x: 1", "", `x: ${y}`, "may-differ x") == "x unresolved production:1"
  expect found("", `x: ${y}`, `x: ${y}`) == "x unresolved staging:1+production:1"
}

test "drift is traced past a value that also has an unresolved reference" {
  base = `a: 1;x: ${a}${missing};y: ${x}`
  expect found(base, "", "a: 2")
    == "a drift production:1, x unresolved base:2, y drift production:1"
  expect found(base, "", "a: 2", "may-differ a")
    == "a expected, x unresolved base:2, y drift base:2"
}

test "a demand that matches nothing is a surprise, and a permission isn't" {
  base = "a: 1;b: null"
  expect stacks.of_yaml(base, "", "", each("must-differ c", "scale b 3")).compared().has_surprises()
  permitted = stacks.of_yaml(base, "", "", "may-differ c;same a").compared()
  expect not permitted.has_surprises()
  expect permitted.unused_rules.size == 1
}

test "an entry that was written by position can be overridden by its name" {
  base = "s[0].name: a;s[0].host: h1"
  expect found(base, "s[a].host: h2", "s[0].host: h2", "must-differ s[a].host")
    == "s[a].host broken staging:1+production:1"
}

test "a replacement holds of texts whose durations are only spelled differently" {
  expect found(`url: ${e}.shop?t=${t}`, "e: stg;t: 60s", "e: prod;t: 1m", "replace ** stg prod")
    == "url expected, e expected"
}

test "respelling a duration or a size changes no verdict, under any rule" {
  (usual, respelled) = each(("60s", "1m"), ("1GiB", "1024Mi"))
  base = each(`x: ${e}/${t}`, `x: ${t}${e}/${t}/${e}`, `x: ${y}-${e};y: ${e}=${t}`)
  for rule in [
    "",
    "may-differ **",
    "must-differ **",
    "same **",
    "scale ** 1",
    "replace ** stg prod",
    "replace ** stg p",
    "only-in-staging **",
    "ignore **",
  ] {
    for name in ["stg", "prod", "p"] {
      verdicts = [usual, respelled].map(spelling => {
        run = stacks.of_yaml(base, "e: stg;t: {usual}", "e: {name};t: {spelling}", rule)
        run.compared().findings.map(finding => finding.verdict)
      })

      expect (verdicts[1], rule, name) == (verdicts[0], rule, name)
    }
  }
}

test "a replacement may change a duration, and doesn't excuse another change to one" {
  base = `x: a/${t}/b;t: 60s`
  expect found(base, "", "t: 90s", each("replace x 6 9", "replace x a/6 a/9"))
    == "x expected, t drift production:1"
  expect found(base, "", "t: 1m", each("replace x 6 9", "replace x a/6 a/9"))
    == "x broken production:1"
  expect found(base, "", `x: c/${t}/b;t: 61s`, "replace x a c").starts_with("x broken")
}

test "an alias of a value is traced as a reference to it is" {
  use = each(
    "x: *a",
    "x:;  y: *a",
    "x:;- 0;- *a",
    "x:;- name: n;  y: *a",
    "d: &d;  y: *a;x: *d",
    "d: &d;  y: *a;x:;  <<: *d",
    `x: *a;y: ${x}`,
  )
  staging = "a: &a 1;b: &b 2;{use}"
  for anchors in ["a: &a 1;b: &b 2", "a: &a 3;b: &b 2", "b: &b 1;a: &a 2"] {
    for other in ["*a", "*b", "4"] {
      for rule in ["", "must-differ x"] {
        files = [staging, "{anchors};{use.replace("*a", other)}"]
        referring = files.map(file => file.replace("*a", `${a}`).replace("*b", `${b}`))
        expect (found("", files[0], files[1], rule), files)
          == (found("", referring[0], referring[1], rule), files)
      }
    }
  }
}

test "a not-secret rule that names no single value is unused, and no surprise" {
  base = `db: {ttl: 1, gone: null, none: []};s: [{name: a}]`
  for wanted in ["db.ttl", "db.*", "**.ttl", "db.**", "s[a].name"] {
    result = stacks.of_yaml(base, "", "", "not-secret {wanted}").compared()
    expect (wanted, result.unused_rules.size) == (wanted, 0)
  }

  for wanted in ["db", "*", "*ttl*", "db.TTL", "db.gone", "db.none", "s[a]", "s[0].name"] {
    result = stacks.of_yaml(base, "", "", "not-secret {wanted}").compared()
    expect (wanted, result.unused_rules.size, result.has_surprises()) == (wanted, 1, false)
  }
}
