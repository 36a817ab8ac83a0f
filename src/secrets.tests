import ./source
import ./stacks

fn printed(base: Str, staging: Str, production: Str, rules_text: Str) -> Text {
  stacks.of_yaml(base, staging, production, rules_text).report()
}

test "a secret is still compared, and the rest of what's built from it is shown" {
  expect printed(`url: u:${pw}@h`, "pw: hunter2", "pw: swordfish", "secret pw") == """
    Drift
      staging:1 and production:1
        pw
          staging     <hidden> (staging:1)
          production  <hidden> (production:1)
        url, built from pw
          staging     "u:<hidden>@h" (base:1)
          production  "u:<hidden>@h" (base:1)

    2 drifted

    """
}

// In each of these, the environment with the `own` file would print hunter2 if `db.pw` weren't
// secret.
table Route                   | base: Str                          | own: Str {
  directly                    | ""                                 | "db.pw: hunter2"
  inside_a_section            | ""                                 | "db.pw.current: hunter2"
  by_reference                | `x: <${y}>;y: a${db.pw}`           | "db.pw: hunter2"
  as_its_source               | `db.pw: ${raw}`                    | "raw: hunter2"
  as_one_of_its_parts         | `db.pw: ${a}-x;a: ${raw}`          | "raw: hunter2"
  as_a_fallback               | ""                                 | `x: ${db.pw:-hunter2}`
  through_a_fallback          | ""                                 | `x: ${db.pw:-${y}};y: hunter2`
  pasted                      | "db.pw: hunter2"                   | "x: u:hunter2@h"
  overridden                  | "db.pw: hunter2"                   | "db.pw: other;x: hunter2"
  removed                     | `db: {pw: hunter2}`                | "db: null;x: hunter2"
  as_an_alias                 | ""                                 | "db.pw: &pw hunter2;x: *pw"
  as_a_key                    | "db.pw: hunter2"                   | "users.hunter2: admin"
  as_a_name                   | "db.pw: hunter2"                   | `s:;- name: ${db.pw}`
  in_a_block                  | "db.pw: |;  hunter2"               | "x: hunter2"
  as_an_unused_fallback       | `x: ${db.pw:-hunter2}`             | "db.pw: other;y: hunter2"
  as_its_unused_fallback      | `db.pw: ${raw:-hunter2}`           | "raw: other;y: hunter2"
  in_nested_fallbacks         | `x: ${a:-${db.pw:-${b:-hunter2}}}` | "a: a1;b: b1;y: hunter2"
  as_part_of_a_fallback       | ""                                 | `x: ${db.pw:-${y}-x};y: hunter2`
  as_a_fallback_for_a_section | `x: ${db.pw:-hunter2}`             | "db.pw.current: other"
  as_an_unresolved_fallback   | `x: ${db.pw:-hunter2${k}};k: z`    | "db.pw.current: other"
  as_a_fallback_in_a_name     | `s:;- name: ${db.pw:-hunter2}`     | "db.pw: other"
  as_an_overridden_source     | `db.pw: ${raw}`                    | "db.pw: other;raw: hunter2"
  as_an_overridden_fallback   | `db.pw: ${raw:-hunter2}`           | "db.pw: other;y: hunter2"
  in_an_overridden_user       | `x: ${db.pw:-hunter2}`             | "x: hunter2"
  as_an_assigned_fallback     | ""                                 | `x: ${db.pw:=hunter2}`
  as_a_fallback_with_braces   | ""                                 | `x: ${db.pw:{noop}hunter2}`
  as_an_unclosed_fallback     | ""                                 | `x: ${db.pw:-hunter2`
  after_a_malformed_one       | ""                                 | `x: ${a b}${db.pw:-hunter2}`
  inside_an_unsupported_one   | ""                                 | `x: ${a:+${db.pw:-hunter2}}`
  as_its_required_source      | `db.pw: ${raw:?missing}`           | "raw: hunter2"
  unresolved                  | ""                                 | `db.pw: a${hunter2}`
}

fn Route.printed(self, side: Side, rules: Str) -> Text {
  other = "db.pw: x1"
  match side {
    :staging => printed(@base, @own, other, rules)
    :production => printed(@base, other, @own, rules)
  }
}

test "a secret doesn't appear, by any route, in either environment or in any section" {
  (route, side) = (each(Route.all), each(Side.all))
  rule = each("", "ignore **", "same **")
  expect route.printed(side, rule).contains("hunter2")
  expect not route.printed(side, "secret db.pw;{rule}").contains("hunter2")
}

test "a secret is hidden in the keys that a value is built from" {
  base = `pw: hunter2;users.hunter2: a;role: ${users.hunter2}`
  shown = printed(base, "", "users.hunter2: b", each("secret pw", "secret pw;may-differ users"))
  expect shown.contains("built from users.<hidden>") and not shown.contains("hunter2")
}

test "the fallbacks and earlier values of other settings are shown" {
  base = `pw: x1;host: ${zone:-eu};url: ${pw}@${host:-local}`
  expect printed(base, "host: a;y: eu local", "", "secret pw").contains(`"eu local"`)
}

test "a secret name is hidden where it's shown as it was written" {
  shown = printed(`s:;- name: hunter2${env}`, "env: x1", "env: x2", "secret s[*].name")
  expect shown.contains("s[<hidden>].name") and not shown.contains("hunter2")
}

test "a secret is hidden in the rules too" {
  expect not printed("pw: hunter2", "", "", "secret pw;replace pw hunter2 x").contains("hunter2")
}

test "a secret's pattern ignores case" {
  expect not printed("", "DB_PASSWORD: hunter2", "", "secret **.*Password*").contains("hunter2")
}

test "a misspelled secret is refused, and a wildcard that matches nothing is listed" {
  for misspelled in ["pq", `p\*`, `p\\\?`] {
    expect printed("", "pw: hunter2", "", "secret {misspelled}") fails source.Problem { .. }
  }

  expect printed("a: 1", "", "", "secret **.pw").contains("secret **.pw (rules:1)")
  expect printed("a: 1", "", "", `secret p\\*`).contains("match no setting")
}

test "a tag marks a secret in both environments, whatever overrides it" {
  base = each(
    "db.pw: !secret x1",
    "db.pw: !secret",
    "db: !secret;  pw: x1",
    "db: &a !secret \{other: x1}",
    "db: \{pw: !secret &a x1}",
    "a: &a !secret x1;db.pw: *a",
    "db.pw: x2;a: &a !secret \{pw: x1};db: \{<<: *a}",
  )
  expect not printed(base, "db.pw: hunter2", "", "").contains("hunter2")
  expect not printed("", "db.pw: hunter2", base, "").contains("hunter2")
}

test "a key that wins over a merged secret is secret too" {
  own = each(
    `a: &a {pw: !secret x1};db: {<<: *a, pw: hunter2}`,
    `a: &a !secret {pw: x1};db: {<<: *a, pw: hunter2}`,
    `a: &a {db: {pw: !secret x1}};b: {<<: *a, db: {pw: hunter2}}`,
    `a: &a {pw: !secret x1};db: {<<: [{pw: hunter2}, *a]}`,
    `a: &a {env: [{name: pw, is: !secret x1}]};b: {<<: *a, env: [{name: pw, is: hunter2}]}`,
  )
  expect printed("", own.replace("!secret ", ""), "", "").contains("hunter2")
  expect not printed("", own, "", "").contains("hunter2")
}

test "what loses in a merge keeps the same things secret as what a later file overrides" {
  spellings = each(
    [`{a: {pw: ?}}`, `{a.pw: ?}`, `{a: {<<: {pw: ?}}}`],
    [`{s: [{name: a, pw: ?}]}`, `{s: [{name: b}, {name: a, pw: ?}]}`, `{"s[a].pw": ?}`],
    [`{s: [{name: a, pw: ?}]}`, `{"s[0].pw": ?, "s[0].name": a}`, `{"s[0]": {name: a, pw: ?}}`],
    [`{s: [1, [?]]}`, `{"s[1]": [?]}`, `{"s[1][0]": ?}`],
  )
  for loser in spellings.map(text => text.replace("?", "!secret swordfish")) {
    for winner in spellings.map(text => text.replace("?", "hunter2")) {
      for (base, own) in [
        ("k: {loser}", "k: {winner}"),
        ("", "<<: \{k: {loser}};k: {winner}"),
        ("", "<<: [\{k: {winner}}, \{k: {loser}}]"),
        ("", "<<: \{<<: \{k: {loser}}, k: 1};k: {winner}"),
      ] {
        shown = printed(base, "{own};pasted: swordfish", "", "")
        expect (["hunter2", "swordfish"].count(word => shown.contains(word)), own) == (0, own)
      }
    }
  }
}

test "a secret covers an entry by its own name, whatever the report calls it" {
  repeated = `s: [{name: db, pw: x1}, {name: db, pw: hunter2}]`
  expect not printed("", repeated, "", "secret s[db].pw").contains("hunter2")
  named_by_reference = `s:;- name: ${env}-db;  pw: x1`
  expect not printed(named_by_reference, "env: a;s[0].pw: hunter2", "env: b", "secret s[a-*].pw")
    .contains("hunter2")
}

// In each of these, the pattern names the entry that holds hunter2 as the report doesn't.
table Alias         | own: Str                                      | pattern: Str {
  repeated_name     | `s: [{name: db, pw: x1}, {name: db, pw: hunter2}]` | "s[db].p*"
  position          | `s: [{name: a}, {name: db, pw: hunter2}]`     | "s[1].p*"
  written_position  | "s[7].name: db;s[7].pw: hunter2"              | "s[7].p*"
  written_reference | `e: a;s: [{name: "${e}", pw: hunter2}]`       | `s[${e}].p*`
  name_and_position | `s: [{name: a, t: [{name: b, pw: hunter2}]}]` | "s[a].t[0].p*"
}

test "a secret covers an entry by any name that it has, in either environment" {
  alias = each(Alias.all)
  (staging, production) = each((alias.own, ""), ("", alias.own))
  expect printed("", staging, production, "").contains("hunter2")
  expect not printed("", staging, production, "secret {alias.pattern}").contains("hunter2")
}

test "a secret covers an entry by the name that it had before a later file renamed it" {
  base = `s: [{name: db}]`
  own = "s[db].name: b;s[db].pw: hunter2"
  (staging, production) = each((own, "s: null"), ("s: null", own))
  expect printed(base, staging, production, "").contains("hunter2")
  expect not printed(base, staging, production, "secret s[db].p*").contains("hunter2")
}

test "a secret at one position leaves the other entries shown" {
  own = `s: [{name: a, pw: public}, {name: b, pw: hunter2}]`
  expect printed("", own, "", "secret s[1].pw").contains(`"public"`)
}

test "a tag on an entry that was written by position covers what overrides it" {
  own = `s: [{name: a, pw: hunter2}]`
  expect not printed("s[0].name: a;s[0].pw: !secret x1", own, own, "must-differ s")
    .contains("hunter2")
}

test "a secret with a dot in it is hidden in a key that the report puts in brackets" {
  shown =
    printed("pw: hunter.swordfish;tokens[a]: 1", "tokens.hunter.swordfish: admin", "", "secret pw")
  expect not shown.contains("hunter") and not shown.contains("swordfish")
}

test "a secret that's used as a key is hidden, however it's split into steps" {
  parent = each("t: 1", "t[a]: 1", "t.hunter[a]: 1", `t: {a: 1, hunter: {a: 1}}`)
  for joint in [".", "..", "[", "]", "].", ".[", "[0]", "[0].", "[]"] {
    for (start, end) in [("", ""), ("", "."), ("", "]"), ("[", ""), (".", "")] {
      secret = "{start}hunter{joint}swordfish{end}"
      for own in ["t.{secret}: 1", "t: \{'{secret}': 1}", "t: [\{name: 'a{secret}b'}]"] {
        shown = printed("pw: '{secret}';{parent}", own, "", "secret pw")
        expect (shown.contains("swordfish"), shown) == (false, shown)
      }
    }
  }
}

test "a secret of several lines is hidden where it's pasted with an indent" {
  key = "key: !secret |;  BEGIN KEY;  hunter2;  swordfish;  END KEY"
  shown = printed(key, "conf: |;  tls:;    BEGIN KEY;    hunter2;    swordfish;    END KEY", "", "")
  expect shown.contains("tls:")
    and not shown.contains("hunter2")
    and not shown.contains("swordfish")
}

type Enclosure = section | dotted_key | named_entry | unnamed_entry

fn enclosed(inner: Str, enclosures: [Enclosure]) -> Text {
  var text = inner.text()
  for enclosure in enclosures {
    text = match enclosure {
      :section => "a: \{{text}}"
      :dotted_key => "b.{text}"
      :named_entry => "s: [\{name: n, {text}}]"
      :unnamed_entry => "s: [\{{text}}]"
    }
  }

  text
}

test "a secret's lone wildcard hides what it names at any depth, and no more" (
  enclosures: List<Enclosure>,
) {
  for inner in ["Password: hunter2", "password.old: hunter2", "password: [hunter2]"] {
    own = enclosed("{inner}, port: 5432", enclosures.first_items(6))
    for wanted in ["*password*", "PASS*", "*word", "p?ssword", "[*ssw*]"] {
      shown = printed("", "\{{own}}", "", "secret {wanted}")
      expect (shown.contains("hunter2"), shown.contains("5432"), shown) == (false, true, shown)
    }
  }
}

test "any other secret's pattern begins at the top" {
  wanted = each("pw", "db.p*", "*.pw", `p\*`, `p\?`)
  keys = `pw: x1, p*: x2, p?: x3, db: {pw: x4}`
  inner = keys.replace("x", "shown")
  shown = printed("", "\{{keys}, a: \{b: \{{inner}}}}", "", "secret {wanted}")
  expect shown.count("shown") == 4
}

test "the rest of a secret's word is hidden in values, keys and rules" {
  own = "pw: postgres;url: jdbc:postgresql;mypostgres.port: 1"
  shown = printed("", own, "", "secret pw;same postgresql")
  for wanted in [`"jdbc:<hidden>"`, " <hidden>.port", "same <hidden> (rules:2)"] {
    expect (shown.contains(wanted), shown) == (true, shown)
  }
}

test "a secret isn't shown as the name of an unordered list's entry" {
  (list, rule) = each(
    ("s: [a1, hunter2]", "secret s"),
    ("s: [a1, hunter2, hunter2]", "secret s[hunter2]"),
    ("s: [a1, hunter2]", "secret s[HUNT*]"),
    ("s: [a1, hunter2]", "secret s[1]"),
    ("s: [a1, !secret hunter2]", ""),
    ("s: [a1, !secret 'hunter2.[x]']", ""),
    (`s: [a1, "u:${pw}@h"];pw: hunter2`, "secret pw"),
    (`s: [a1, "${pw:-hunter2}"]`, "secret pw"),
    (`s: [a1, "${pw}"];pw: hunter2`, `secret s[${pw}]`),
  )
  (staging, production) = each((list, "s: [b1]"), ("s: [b1]", list))
  shown = printed("", staging, production, "unordered s;{rule}")
  expect shown.contains("b1") == (rule != "secret s") and not shown.contains("hunter2")
}

test "a secret isn't shown as the name that pair-by gives an entry" {
  list = each(`s: [{id: hunter2, v: 1}]`, "s[0].v: 1;s[0].id: hunter2")
  rule = each("secret s[*].id", "secret s[0].id", "secret s[hunter2]")
  expect not printed("", list, "", "pair-by s id;{rule}").contains("hunter2")
}

// In each of these, the environment with the `own` file prints hunter2 unless it's marked.
table ListRoute            | base: Str           | own: Str                                        | mark: Str {
  by_name                  | ""                  | "env: [A=1, PW=hunter2]"                        | "secret *pw*"
  by_position              | "env: [PW=x1, A=1]" | "env: [A=1, PW=hunter2]"                        | "secret **.env[0]"
  by_numbered_key          | ""                  | "env[3]: a.b=hunter2"                           | "secret env[3]"
  bare                     | "env: [PW]"         | "PW: hunter2"                                   | "secret env.PW"
  overridden               | "env: [PW=hunter2]" | "env: [PW=x1];x: hunter2"                       | "secret env.PW"
  default                  | ""                  | `<<: {env: [PW=hunter2]};env: [A=1];x: hunter2` | "secret env.PW"
  numbered_default         | ""                  | `<<: {"env[0]": PW=hunter2};env[0]: A=1;x: hunter2` | "secret env.PW"
  referred_to              | `pw: ${env}`        | "env: [A=hunter2]"                              | "secret pw"
  aliased                  | ""                  | "raw: &r [A=hunter2];env: *r"                   | "secret raw"
  aliased_with_a_reference | "y: x1"             | `raw: &r ["A=hunter2-${y}"];env: *r`            | "secret raw"
  dropped                  | "s: [hunter2]"      | "s: [a1];x: hunter2"                            | "secret s[hunt*]"
  dropped_reference        | `s: ["k-${y}"]`     | "s: [a1];y: hunter2"                            | "secret s[k-*]"
}

test "a secret doesn't appear by any route through assignments or an unordered list" {
  route = each(ListRoute.all)
  (staging, production) = each((route.own, "s: []"), ("s: []", route.own))
  rules = "assignments *nv;unordered s*"
  expect printed(route.base, staging, production, rules).contains("hunter2")
  expect not printed(route.base, staging, production, "{rules};{route.mark}").contains("hunter2")
}

test "a tag on an assignment, or on its list, marks the NAME in both environments" {
  base = each("env: [!secret PW=x1]", "env: !secret [A=1]", "env[0]: !secret PW=x1")
  expect not printed(base, "env: [B=1, PW=hunter2]", "", "assignments env").contains("hunter2")
}

test "a value that a secret one's position goes to is still shown" {
  shown = printed("s: [hunter2]", "", "s: [public]", "unordered s;secret s[hunter2]")
  expect shown.contains(`"public"`) and not shown.contains("hunter2")
}

test "not-secret shows a value in both environments, wherever the wide rule finds it" {
  wide = each("*token*", "auth.*", "au*", "**", "AUTH.TOKEN_TT?")
  free = "not-secret {each("auth.token_ttl", "**.token_ttl", "auth.*", "auth.**")}"
  rules = each("secret {wide};{free}", "{free};secret {wide}")
  shown = printed("", "auth.token_ttl: 30m;x: 30m", "auth.token_ttl: 30d", rules)
  expect shown.contains(`"30d"`) and not shown.contains("match no setting")

  // `**` makes x a secret, whose text is hidden wherever it turns up.
  expect shown.count(`"30m"`) == if wide == "**" { 0 } else { 2 }
}

test "not-secret frees a value's fallbacks, its earlier values and what it's built from" {
  base = `token_ttl: 8;x: ${token_ttl:-9}`
  own = `token_ttl: ${days}d;days: 7;ports: 8080 9090 7070`
  expect printed(base, own, "", "secret *token*").contains(`"<hidden> <hidden> <hidden>"`)
  expect not printed(base, own, "", "secret *token*;not-secret token_ttl").contains("<hidden>")
}

test "not-secret leaves a value secret for any reason but a wide rule" {
  (own, rule) = each(
    ("db.token: hunter2", "secret db.token"),
    ("db.token: hunter2", "secret DB"),
    ("db*.token: hunter2", `secret db\*`),
    ("db.token: !secret hunter2", ""),
    ("db: !secret \{token: hunter2}", ""),
    (`db.token: hunter2;api_token: a-${db.token}`, ""),
    (`db.token: u:${api_token}@h;api_token: hunter2`, ""),
    ("db.token: hunter2;api_token: hunter2", ""),
    ("db.token: a1;db.token.old: hunter2", ""),
    ("db: [token=hunter2]", "assignments db;secret db[0]"),
  )
  (staging, production) = each((own, ""), ("", own))
  rules = each("{rule};secret *token*", "secret *token*;{rule}")
  shown = printed("", staging, production, "{rules};not-secret db*.token")
  expect not shown.contains("hunter2") and not shown.contains("not-secret")
}

test "a tag in one environment, or on what was overridden, outlasts not-secret" {
  (base, other) = each(("token: !secret x1", ""), ("", "token: !secret x1"))
  expect not printed(base, "token: hunter2", other, "not-secret token").contains("hunter2")
}

test "not-secret frees a value in one environment, and not the section in the other" {
  shown = printed("", "token: off", "token.id: hunter2", "secret *token*;not-secret token")
  expect shown.contains(`"off"`) and not shown.contains("hunter2")
}

test "not-secret names an entry only as the report does" {
  own = "s: [\{name: a, token: public}]"
  expect printed("", own, "", "secret *token*;not-secret s[a].token").contains("public")
  missed = each("s[0].token", "s[A].token", "s[a]", "*token*")
  expect not printed("", own, "", "secret *token*;not-secret {missed}").contains("public")
}

// In each of these, the wide rule names the list, and `free` names its value `public`.
table Listed  | own: Str                           | rule: Str            | free: Str {
  by_position | "tokens: [public, hunter2]"        | ""                   | "tokens[0]"
  nested      | "tokens: [[public, hunter2]]"      | ""                   | "tokens[0][0]"
  by_value    | "tokens: [hunter2, public]"        | "unordered tokens"   | "tokens[public]"
  assigned    | "tokens: [ID=hunter2, TTL=public]" | "assignments tokens" | "tokens.TTL"
}

test "not-secret frees one value of a list that a wide rule names" {
  listed = each(Listed.all)
  (staging, production) = each((listed.own, ""), ("", listed.own))
  rules = "{listed.rule};secret *token*;not-secret {listed.free}"
  shown = printed("", staging, production, rules)
  expect shown.contains(`"public"`) and not shown.contains("hunter2")
}

test "not-secret frees no value of a list that a secret refers to" {
  listed = each(Listed.all)
  rules = "{listed.rule};secret *token*;not-secret {listed.free}"
  expect not printed(`api_token: ${tokens}`, listed.own, "", rules).contains("public")
}

test "not-secret frees the fallback of a variable that's passed through" {
  own = `env: ["TOKEN_SIZE=${TOKEN_SIZE:-8}"];port: 8080`
  shown = printed("", own, "", "assignments env;secret *token*;not-secret **.TOKEN_SIZE")
  expect shown.contains(`"8"`) and shown.contains(`"8080"`)
}

test "not-secret frees the name of an entry that both environments removed" {
  base = `a: {env: [{name: DB_PASSWORD, value: hunter2}]}`
  own = `a: null;b.env: [{name: DB_PASSWORD, value: x1}];pasted: hunter2`
  shown = printed(base, own, "a: null", "secret *password*;not-secret **.env[*].name")
  expect shown.contains("b.env[DB_PASSWORD].value") and not shown.contains("hunter2")
}

test "a not-secret rule that's listed as matching no setting frees nothing" {
  (base, own) = each(("token: hunter2", "token: null"), (`token: hunter2;y: ${token}`, `token: {}`))
  shown = printed(base, "{own};x: hunter2", own, "secret *token*;not-secret token")
  expect shown.contains("not-secret token (rules:2)") and not shown.contains("hunter2")
}

test "not-secret frees a fallback and isn't listed, whatever has become of its name" {
  own = each("", "token: null", "token: a1", `token: {id: hunter2}`, "token: [hunter2]")
  base = each(`x: ${token:-public}`, `x: ${y:-${token:public}}`, `<<: {x: "${token:-public}"};x: 1`)
  (staging, production) = each(("{base};z: public;{own}", ""), ("", "{base};z: public;{own}"))
  expect not printed("", staging, production, "secret *token*").contains("public")
  shown = printed("", staging, production, "secret *token*;not-secret token")
  expect shown.contains(`"public"`) and not shown.contains("hunter2")
  expect not shown.contains("match no setting")
}

test "not-secret frees the fallback for a position that an unordered list doesn't have" {
  own = `tokens: [hunter2];x: ${tokens[1]:-public}`
  shown = printed("", own, "", "unordered tokens;secret *token*;not-secret tokens[1]")
  expect shown.contains(`"public"`) and not shown.contains("hunter2")
}

test "not-secret leaves a fallback secret for any reason but a wide rule" {
  (own, rule) = each(
    ("", "secret ttl_token"),
    ("ttl_token: !secret", ""),
    (`api_token: ${ttl_token}`, ""),
    (`api_token: ${x}`, ""),
  )
  rules = "secret *token*;not-secret ttl_token;{rule}"
  expect not printed("", `x: ${ttl_token:-hunter2};` + own, "", rules).contains("hunter2")
}

test "not-secret doesn't free the value that a section or a list replaced" {
  own = "db.token: {each(`{file: a1}`, "[a1]")}"
  rules = "secret *token*;not-secret db.*"
  base = `db: {token: hunter2, port: 5}` + each("", `;y: ${db.token:-public}`)
  expect not printed(base, "{own};x: hunter2", own, rules).contains("hunter2")
}

test "in an unordered list, not-secret doesn't free the value that its own took the place of" {
  own = each("tokens: [public]", "tokens[0]: public", "tokens: [public, a1]")
  rules = "unordered tokens;secret {each("*token*", "**.tokens[0]", "tokens[hunt*]")}"
  shown = printed("tokens: [hunter2]", "{own};x: hunter2", own, "{rules};not-secret tokens[public]")
  expect not shown.contains("hunter2")
}

test "in an unordered list, not-secret frees a value wherever an earlier file had it" {
  base = "tokens: {each("[public, hunter2]", "[hunter2, public]", "[a1, hunter2, public]")}"
  own = "tokens: {each("[public, hunter2]", "[hunter2, public]")}"
  rules = "unordered tokens;secret *token*;not-secret tokens[public]"
  shown = printed(base, own, "tokens: [b1]", rules)
  expect shown.contains(`"public"`) and not shown.contains("hunter2")
}

test "in an unordered list, a freed value no longer hides the one that it took the place of" {
  rules = "unordered s;secret *password*;not-secret s[/reset-password]"
  shown = printed("s: [/home]", "", "s: [/reset-password]", rules)
  expect shown.contains("s[/home]") and not shown.contains("<hidden>")
}

test "in an unordered list, an earlier value stays secret under a tag or a rule with no wildcard" {
  (base, rule) = each(
    ("tokens: [!secret hunter2]", ""),
    ("tokens: [hunter2]", "secret tokens"),
    ("tokens: [hunter2]", "secret tokens[0]"),
    ("tokens: [hunter2]", "secret tokens[hunter2]"),
  )
  rules = "unordered tokens;secret *token*;not-secret tokens[*];{rule}"
  expect not printed(base, "tokens: [a1];x: hunter2", "tokens: [a1]", rules).contains("hunter2")
}

test "in an unordered list, not-secret frees the earlier values of an entry that has a name" {
  (base, own) = ("tokens[size]: 8;tokens[id]: hunter2", "tokens[size]: 12;port: 8080;x: hunter2")
  shown = printed(base, own, "", "unordered tokens;secret *token*;not-secret tokens[size]")
  expect shown.contains(`"8080"`) and not shown.contains("hunter2")
}

// Returns the report's lines, apart from the rules that it lists.
fn findings_in(report: Str) -> List<Text> {
  lines = report.lines().map(line => line.text())
  lines.filter(
    line => not (line.is_empty() or line.starts_with("Rules") or line.contains(" secret "))
  )
}

const some_secrets: List<Text> = [
  "*pw*", "d?", "db.p*", "*raw*", "**.k", "s[0].p*", "s*[0]", "s*[1]", "s[db].p*", "s[*].t[0].*",
  "s[hunt*]", "s[k-*]", "e*[0]", "e*[3]", "e*.A", "*nothing*",
]

test "deleting a secret rule that's listed uncovers nothing, whatever route a value takes" {
  set_time_limit(120s)
  stacks = Route.all.map(route => (route.base, route.own))
    + Alias.all.map(alias => (""[..], alias.own))
    + ListRoute.all.map(route => (route.base, route.own))
  (base, own) = each(stacks)
  others = each("", "assignments *nv;unordered s*", "not-secret **.pw")
  for (staging, production) in [(own, ""[..]), (""[..], own), (own, own)] {
    without = findings_in(printed(base, staging, production, others))
    for wanted in some_secrets {
      shown = printed(base, staging, production, "{others};secret {wanted}")
      if shown.contains("  secret ") { expect (findings_in(shown), wanted) == (without, wanted) }
    }
  }
}

test "a secret rule isn't listed if it finds something to hide, even if the report has no copy" {
  (base, own, rule) = each(
    (`x: ${pw:-a1}`, "x: 1", "pw"),
    ("pw: a1", "pw: null", "pw"),
    (`db: {pw: a1}`, "db: off", "db.pw"),
    (`<<: {db: {pw: a1}};db: off`, "", "db.pw"),
    (`s: [{name: a, pw: a1}]`, "", "s[0].pw"),
    (`s: [{name: "${e}", pw: a1}];e: a`, "e: b", "s[b].pw"),
    ("s: [a1]", "s: [b1]", "s[a1];unordered s"),
    ("env: [A=a1]", "", "env[0];assignments env"),
  )
  expect not printed(base, each("", own), own, "secret {rule}").contains("match no setting")
}

test "a secret rule is listed if all that it names has never had a value" {
  base = each(`x: ${pw}`, "pw: null", `pw: {}`, "pw: []", "pw.old: null")
  expect printed(base, "", "", "secret pw").contains("secret pw (rules:1)")
}
