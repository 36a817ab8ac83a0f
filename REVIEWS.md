# Reviews

## 2027-01-07, at 8844795
Three bugs, each seen in the built program. None is in `not-secret`.

**Tried:** about 80 hand-made stacks on secrets, `not-secret`, the list rules, references and
tracing, and links, pipes, files cut short and a full disk. 30,000 random stacks in four formats
(24,000 compared, the rest refused) gave no panic, no drift between a stack and its own copy, and
the same counts with the sides swapped. 8,000 YAML files from PyYAML matched their JSON, leaving out
a few that PyYAML couldn't read back itself. Of 13 large inputs, 12 took under 8 s. The slowest took
37 s, with 3,000 secrets a side of up to 2 KB and as many other values of 2 KB.

### Bugs, worst first
**1. One-line JSON from a pipe prints its secrets.**

    drift -s <(echo '{"db_password":"hunter2","url":"x?a=1"}') \
          -p <(echo '{"db_password":"swordfish","url":"x?a=1"}') -e <(echo 'secret *password*')

- Right: read it as JSON, or refuse it with exit code 2, as happens to JSON with no `=` in it. A
  value that's marked secret never appears (SPEC.md), and a pipe is the usual way to keep decrypted
  secrets off the disk.
- Seen: exit code 1, with the keys `{\"db_password\":\"hunter2\",\"url\":\"x?a` and
  `{\"db_password\":\"swordfish\",\"url\":\"x?a` in the report. The rule counts as matched, so
  there's no warning. A file whose name doesn't end in `.json` does the same.

**2. A later list erases another key that begins with its name, and a difference is lost.**

    s1.yaml   allow: {example.com.au: [b]}
    p1.yaml   allow: {example.com.au: [c]}
    s2.yaml   allow: {example.com: [z]}
    p2.yaml   allow: {example.com: [z]}
    drift -s s1.yaml -s s2.yaml -p p1.yaml -p p2.yaml

- Right: `example.com.au` drifted, exit code 1. No later file names it, and NOTES.md says that such
  dotted keys both keep their values. It is reported if both keys are in one file, or if the values
  aren't lists.
- Seen: `1 same, 0 drifted`, exit code 0. A later `labels: {app: null}` erases
  `app.kubernetes.io/version` in the same way. If only one side has the later line, the other key
  is reported as removed by it.

**3. A `secret` rule that's hiding a password is listed under "Rules that match no setting".**

    s.yaml    url: pg://u:${DB_PASSWORD:-hunter2}@a
    p.yaml    url: b
    rules     secret *password*

- Right: the rule isn't listed. Someone who takes the report's word and deletes it gets `hunter2`
  printed.
- Seen: the fallback is hidden, and the rule is listed. So is `secret users[0].pw` on
  `users: [{name: al, pw: hunter2}]`, and a rule that finds an entry by production's name, though
  NOTES.md says that a `secret` pattern finds both.

### For the owner to decide
These follow README.md or NOTES.md, or fall in a gap that they leave, but could hurt. Each was run.

A secret is printed:
- **A key with dots is several steps, so `*` misses it.** `secret hosts.*.password` prints the
  password of `db.example.com`, with no warning if `localhost` matches. `must-differ` misses it too,
  with exit code 0. `assignments services.*.environment` misses the service `laravel.test`, so
  `secret *password*` prints its `DB_PASSWORD=hunter2`.
- **An .ini file's `;` comment is part of the value.** With `password = hunter2 ; rotated`, a URL
  that holds `hunter2` is printed. `must-differ password` also passes if only the comments differ.
- **`unordered` can uncover a value.** With `tokens: [!secret hunter2]` against
  `tokens: [swordfish]`, both are hidden. Add `unordered tokens`, and `swordfish` is printed.
- **Keys are shown.** `secret api_keys` prints the key of `api_keys: {sk_live_123: alice}`. Under
  `assignments env`, `env: [!secret hunter2]` prints `env.hunter2`.
- **Other spellings:** the fallback in `${DB_PASSWORD-hunter2}`, which has no colon, Compose's
  `pa$$word1` for `pa$word1`, the base64 of `user:password` or of the secret and a line break (as
  `echo | base64` makes it), and the plain text of a secret that's stored in base64.

A difference is passed over, with exit code 0:
- **`pair-by` with a numeric field.** Over `shards: [{id: 1, host: a}, {id: 2, host: b}]` and
  `pair-by shards id`, `shards[0].host` and `shards[1].host` both reach the first entry. So where
  .properties files set them to `x` and `z` against `y` and `z`, nothing drifts. Without the rule,
  it does. Such a list also doesn't merge if it's written as `ports[0].port=80`, so a later YAML
  entry for port 443 "removes" port 80.
- **`may-differ labels.app`** also allows `app.kubernetes.io/version` to differ.
- **Empty is the same as none.** Kubernetes' `ingress: [{}]`, which allows all, equals
  `ingress: []`, which allows nothing. Compose's `networks: {backend: }` equals no networks.
- **A file's inner structure is lost.** A key that moves from one `[Peer]` heading to another isn't
  noticed, nor is an indented `A=1` that moves from under one .ini key to another. In a .properties
  file, what follows Spring's `#---` overrides what's above it, whatever its profile.
- **Named entries compare in any order,** even `[{name: deny}, {name: allow}]`, and no rule can ask
  for their order to count.
- Already settled by the owner: unquoted `3.10` is `3.1`, and `100Mb` is `100MB`.

A false alarm or a refusal:
- `1_000`, `+1` and `0x10` are text, so they drift from `1000`, `1` and `16`. `$HOST` without braces
  is text too. A .env file's `PORT=${PORT:-80}` stops the run as a cycle, and a .properties file in
  Latin-1 is refused.
