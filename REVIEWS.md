# Reviews
Bugs 1 to 4 are fixed, as are the two items about an .ini file's `;` comments. Bugs 5 to 9 are open.

## 2027-01-07, at 8844795
Three bugs, each seen in the built program. None is in `not-secret`.

**Tried:** about 80 hand-made stacks on secrets, `not-secret`, the list rules, references and
tracing, and links, pipes, files cut short and a full disk. 30,000 random stacks in four formats
(24,000 compared, the rest refused) gave no panic, no drift between a stack and its own copy, and
the same counts with the sides swapped. 8,000 YAML files from PyYAML matched their JSON, leaving out
a few that PyYAML couldn't read back itself. Of 13 large inputs, 12 took under 8 s. The slowest took
37 s, with 3,000 secrets a side of up to 2 KB and as many other values of 2 KB.

### Bugs, worst first
**1. One-line JSON from a pipe prints its secrets.**

    drift -s <(echo '{"db_password":"hunter2","url":"x?a=1"}') \
          -p <(echo '{"db_password":"swordfish","url":"x?a=1"}') -e <(echo 'secret *password*')

- Right: read it as JSON, or refuse it with exit code 2, as happens to JSON with no `=` in it. A
  value that's marked secret never appears (SPEC.md), and a pipe is the usual way to keep decrypted
  secrets off the disk.
- Seen: exit code 1, with the keys `{\"db_password\":\"hunter2\",\"url\":\"x?a` and
  `{\"db_password\":\"swordfish\",\"url\":\"x?a` in the report. The rule counts as matched, so
  there's no warning. A file whose name doesn't end in `.json` does the same.

**2. A later list erases another key that begins with its name, and a difference is lost.**

    s1.yaml   allow: {example.com.au: [b]}
    p1.yaml   allow: {example.com.au: [c]}
    s2.yaml   allow: {example.com: [z]}
    p2.yaml   allow: {example.com: [z]}
    drift -s s1.yaml -s s2.yaml -p p1.yaml -p p2.yaml

- Right: `example.com.au` drifted, exit code 1. No later file names it, and NOTES.md says that such
  dotted keys both keep their values. It is reported if both keys are in one file, or if the values
  aren't lists.
- Seen: `1 same, 0 drifted`, exit code 0. A later `labels: {app: null}` erases
  `app.kubernetes.io/version` in the same way. If only one side has the later line, the other key
  is reported as removed by it.

**3. A `secret` rule that's hiding a password is listed under "Rules that match no setting".**

    s.yaml    url: pg://u:${DB_PASSWORD:-hunter2}@a
    p.yaml    url: b
    rules     secret *password*

- Right: the rule isn't listed. Someone who takes the report's word and deletes it gets `hunter2`
  printed.
- Seen: the fallback is hidden, and the rule is listed. So is `secret users[0].pw` on
  `users: [{name: al, pw: hunter2}]`, and a rule that finds an entry by production's name, though
  NOTES.md says that a `secret` pattern finds both.

### For the owner to decide
These follow README.md or NOTES.md, or fall in a gap that they leave, but could hurt. Each was run.

A secret is printed:
- **A key with dots is several steps, so `*` misses it.** `secret hosts.*.password` prints the
  password of `db.example.com`, with no warning if `localhost` matches. `must-differ` misses it too,
  with exit code 0. `assignments services.*.environment` misses the service `laravel.test`, so
  `secret *password*` prints its `DB_PASSWORD=hunter2`.
- **An .ini file's `;` comment is part of the value.** With `password = hunter2 ; rotated`, a URL
  that holds `hunter2` is printed. `must-differ password` also passes if only the comments differ.
- **`unordered` can uncover a value.** With `tokens: [!secret hunter2]` against
  `tokens: [swordfish]`, both are hidden. Add `unordered tokens`, and `swordfish` is printed.
- **Keys are shown.** `secret api_keys` prints the key of `api_keys: {sk_live_123: alice}`. Under
  `assignments env`, `env: [!secret hunter2]` prints `env.hunter2`.
- **Other spellings:** the fallback in `${DB_PASSWORD-hunter2}`, which has no colon, Compose's
  `pa$$word1` for `pa$word1`, the base64 of `user:password` or of the secret and a line break (as
  `echo | base64` makes it), and the plain text of a secret that's stored in base64.

A difference is passed over, with exit code 0:
- **`pair-by` with a numeric field.** Over `shards: [{id: 1, host: a}, {id: 2, host: b}]` and
  `pair-by shards id`, `shards[0].host` and `shards[1].host` both reach the first entry. So where
  .properties files set them to `x` and `z` against `y` and `z`, nothing drifts. Without the rule,
  it does. Such a list also doesn't merge if it's written as `ports[0].port=80`, so a later YAML
  entry for port 443 "removes" port 80.
- **`may-differ labels.app`** also allows `app.kubernetes.io/version` to differ.
- **Empty is the same as none.** Kubernetes' `ingress: [{}]`, which allows all, equals
  `ingress: []`, which allows nothing. Compose's `networks: {backend: }` equals no networks.
- **A file's inner structure is lost.** A key that moves from one `[Peer]` heading to another isn't
  noticed, nor is an indented `A=1` that moves from under one .ini key to another. In a .properties
  file, what follows Spring's `#---` overrides what's above it, whatever its profile.
- **Named entries compare in any order,** even `[{name: deny}, {name: allow}]`, and no rule can ask
  for their order to count.
- Already settled by the owner: unquoted `3.10` is `3.1`, and `100Mb` is `100MB`.

A false alarm or a refusal:
- `1_000`, `+1` and `0x10` are text, so they drift from `1000`, `1` and `16`. `$HOST` without braces
  is text too. A .env file's `PORT=${PORT:-80}` stops the run as a cycle, and a .properties file in
  Latin-1 is refused.

## 2027-01-07, second review, at a7d786c
Six more bugs, each seen in the built program. The code hasn't changed, so the three above are open.

**Tried:** about 60 hand-made stacks, mostly on what the first review didn't report on: comments,
text beside a reference, letters beyond ASCII, and whether the traced line is the right one. 32,000
random stacks with the list rules gave no panic, no planted secret in the report, and the same
counts and traced lines with `not-secret` added. Shuffling the lists of 7,960 changed no count.
20,000 YAML files in hand-written styles matched PyYAML, apart from 761 refusals (repeated keys and
rare syntax) and the last item below. Of 12 large inputs, with up to 3,000 rules, 1,000 files or a 1
MB secret, 11 took under 14 s. 1,000 `assignments` rules on 50,000 settings took 29 s.

### Bugs, worst first
**4. An .ini value that begins with `#` is read as empty, and a difference is lost.**

    s.ini   [slack]                       p.ini   [slack]
            channel = #alerts-staging             channel = #alerts

- Right: `slack.channel` drifted, exit code 1, as it does with no spaces around the `=`. Python's
  configparser keeps such a value, and neither README.md nor NOTES.md says that `#` begins a comment
  inside a settings file's line. Channels, colours and passwords all begin this way.
- Seen: `1 same, 0 drifted`, exit code 0, and `must-differ slack.channel` is broken by `""` and `""`.
  `Shop #1` is the same as `Shop #2` too. With `password = #hunter2` under `[db]` and
  `secret db.password`, a drifted `url = pg://u:%23hunter2@a` is printed whole, with no warning.

**5. Plain text beside a reference is compared as a duration or a size, and a difference is lost.**

    b.yaml   app: shop
    s.yaml   bucket: ${app}-7d
    p.yaml   bucket: ${app}-1w

- Right: `bucket` drifted, as it does if `shop-7d` and `shop-1w` are written out, or with `_` for
  `-`. They're two buckets, and NOTES.md only gives a meaning to a duration that a reference put in.
- Seen: `2 same, 0 drifted`, exit code 0. Under `must-differ bucket`, the report calls `"shop-7d"`
  and `"shop-1w"` "the same in both". With `n: 5`, `x?wait=${n}000ms` is the same as
  `x?wait=${n}000s`, and `-Xmx${n}00M` as `-Xmx${n}000G`, though those aren't even equal amounts.

**6. A `secret` pattern only ignores the case of ASCII letters, so a password is printed.**

    s.yaml   CONTRASEÑA: hunter2
    p.yaml   CONTRASEÑA: swordfish
    rules    secret *contraseña*

- Right: both are hidden, as `secret *password*` hides `PASSWORD`. NOTES.md says that a `secret`
  pattern ignores case.
- Seen: both are printed. The rule is listed as matching no setting, unless it also matches a key
  such as `contraseña_db`, and then there's no warning. `secret *пароль*` misses `Пароль` too.

**7. Drift is traced to a line that makes no difference, and not to the one that caused it.**

    b.yaml   timeout: 30s
             wait: ${timeout}
    s.yaml   wait: 30s
    p.yaml   timeout: 5s

- Right: `wait` is listed under `p.yaml:1`, built from `timeout` (NOTES.md, rule 5). Without that
  line nothing drifts, and without `s.yaml:1` the drift is still there.
- Seen: `wait` is listed under `s.yaml:1` alone, and nothing links it to `timeout` or `p.yaml:1`.

**8. A reference by position into a list that one side lacks is false drift, under the wrong line.**

    b.yaml   primary: ${hosts[0]:-localhost}
    s.yaml   hosts: [a]
    rules    only-in-staging hosts
             unordered hosts
    drift -b b.yaml -s s.yaml -e rules

- Right: `primary` is expected, built from that entry, with exit code 0, as it is without
  `unordered`. It only differs because it refers to an expected difference (README.md).
- Seen: `primary` drifted, under `b.yaml:1`, which only passes the value on. Exit code 1. With no
  list rule, `${hosts[0].ip:-localhost}` does the same on `hosts: [{name: a, ip: x}]`.

**9. Where one side renames a list's entry, the drift is blamed on the base file.**

    b.yaml         workers:
                     - name: mail
                       memory: 1Gi
    p.properties   workers[0].name=post
    drift -b b.yaml -p p.properties

- Right: all four surprises are under `p.properties:1`. NOTES.md says that a line that both stacks
  have is only blamed if no line of either's own explains it.
- Seen: three are under `b.yaml:2`, and production's `workers[mail]` is "not set", with no line. A
  `pair-by` field does the same, as with `routes[0].path=/v2`.

### For the owner to decide
These follow README.md, NOTES.md or a test, or fall in a gap that they leave. Each was run.

A secret is printed:
- `${env:DB_PASSWORD:-hunter2}` is read as a fallback for `env`, so `secret *password*` misses it.
- Quotes are part of a .properties value or an assignment. So with `password="hunter2"` there, a URL
  that holds `hunter2` is printed.
- The base64 of a long secret is printed if it's wrapped at 76 columns, as `base64` wraps it.

A difference is passed over, with exit code 0:
- **Any `:` in a reference begins a fallback.** So `${ssm:/db/host}` is the same as
  `${vault:/db/host}`, `${SHA:0:7}` as `${SHA:0:8}`, and Spring's `${X:-1}`, which means -1, as `1`.
- **Two empty inputs pass,** as in `drift -s <(false) -p <(false)`, where decrypting has failed.
- **`ignore` reaches what's built from the setting.** If only `h: ${HOST}` is ignored, production's
  `url: x/${h}` may stay `x/${HOST}`, and that even satisfies `must-differ url`.
- **`must-differ` goes entry by entry.** `[a, b]` against `[b, a]` passes. `must-differ env[K].value`
  doesn't check a second entry named `K`, though that's the one that Kubernetes uses.
- In a .env file, `h[]=a` and then `h[]=b` keep only `b`. A .properties file's `[a]` is no heading.
- Like bug 2, a later `/users/: z` erases `/users/[id]`, here with single values.

A false alarm or a refusal:
- Two `replace` rules on one value aren't combined, so `db.staging.eu` against `db.prod.us` breaks
  both `replace host staging prod` and `replace host .eu .us`.
- `${proxy:-none}` is unresolved once a file has `proxy: {}` or `proxy.host: null`, though NOTES.md
  says that an empty section is the same as none. So is `${server.port:80}` beside
  `server.port.admin=1`.
- If `${servers[0].host}` differs because production reordered the list, only the line with the
  reference is named, and not production's.
- An .ini file is refused for a `;` comment after a heading or a quoted value.
- A YAML `|` or `>` value at the very end of a file with no last line break gets one. PyYAML adds
  none.
