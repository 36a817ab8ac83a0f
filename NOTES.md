# Notes

## Rules that must always hold
The links go to the known limits in README.md, which are today's exceptions to a rule.

1. Values that resolve to the same thing are never reported as drift ([limits][alarm]).
2. A setting that's required to differ is flagged when it's identical ([limits][passed]).
3. A value that's marked secret never appears in the output, even inside another value or as an
   entry's name, as written or in any of the spellings that README.md lists ([limits][printed]).
4. A real difference is never passed over unless the team's expectations account for it
   ([limits][passed]).
5. Each surprise is listed under the lines that caused it, and not under a line that only passes
   the value on ([limits][blamed]).
6. Reordering a list that `pair-by`, `unordered` or `assignments` names never changes what counts as
   a surprise, so long as each entry has a name or value of its own, and nothing picks an entry by
   position.
7. No entry of a list is left out or paired twice.
8. A `not-secret` rule never changes what counts as a surprise, or the line that one is traced to.
9. Deleting a `secret` rule that's listed as matching no setting never uncovers anything.

## Other rules
### Reading a file
- TOML is refused. So are YAML's tags other than `!secret`, `?` keys, multiple documents and nesting
  beyond 200 levels.
- A .properties file is never read as JSON ([limits][printed]). In a `key = value` file, a JSON list
  such as `[1]` or `[]` is taken for a heading.
- A line that begins with `#` or `;` is a comment in a .env or .ini file. Above a .env file's first
  heading, so is all from a blank and `#` on, outside quotes. No comment begins inside a heading's
  brackets, so `[Shop #1]` is a heading.
- Keys are case-sensitive, and `DB_HOST` doesn't override `db.host`. A reference can link them.
- A key is split for as long as it's a path, so where `db.hosts[]` makes no list, it's `[]` inside
  `db.hosts`. `a.[b]` is `a[b]` in a key, but not in a reference or a pattern.
- Where repeats make a list, `a.b`, `a[b]`, `a.b[]` and `b` under `[a]` are one key. The list skips
  the positions that keys such as `a.b[0]` have in its file. Except in an .ini file, a value above
  the first heading joins no list, and loses to one below it.
- In YAML and JSON, two spellings of one setting merge if both are sections, and are otherwise
  refused, even if they're equal, `null` or lists with names. So is a key that would clear a
  setting that another key went into, as `a.b: null` would beside `a: {b.c: 1}`.
- A default from `<<` loses to one that's earlier in the same list, or merged deeper in its section.
  It adds nothing to what the section sets to `null`, and no entry to its list without names. So a
  section's own `app: null` drops an `app.kubernetes.io/version` that `<<` brings in.

### Layering
- A YAML key with nothing after it is `null`.
- A value replaces a section, and the other way around. But dotted keys such as `log.com` and
  `log.com.shop` both keep their values, and within a section `a.b` is laid over `a`, whichever is
  written first.
- README.md's rule for keys with dots also holds when a section replaces a list, and counts a
  `NAME=value` entry as a key. It stops holding for a setting once that has been written inside the
  shorter key's section or in another format, and a list without names is one setting for this.
- What counts for that rule is how the longer key goes on from the shorter. `workers[mail]: null`
  leaves a YAML `workers[mail].memory`, since a dot follows. A number after a dot only goes with the
  shorter key if it was a position in a list there, so a later `v1: [z]` leaves a YAML `v1.1` alone,
  though its first entry overrides `v1.0`.
- Lists merge by their entries' names as written. Repeats of a name become `run`, `run#2` and so on.
- A key with brackets, such as `level[com.shop]`, makes a list, which a later section replaces.
  Numbers after dots, as in `errors.404`, make no list. They're positions in one that's already
  there, or for `unordered`, that the other environment has.
- In a key or a reference, `s[2]` is the entry named `2`, or else the third. Keys may come in any
  order, and removing an entry doesn't move the others up. An entry that a key adds by name, as
  `s[web]` and `s[007]` do, has no position.
- `s[0].name = web` names its entry for later files and references if that section adds the entry,
  and the name isn't a number. Otherwise the name only counts when the environments are paired.

### References
- `${a:-b}` falls back if `a` is unset or resolves to empty, and `${a:b}` only if it's unset.
- A reference is unresolved if it has a shell's `:?`, `:+` or `:=`, or if the braces in its fallback
  don't balance as they do in `${path:/users/{id}}`. So is one to a whole section or list. That
  includes a key that has been set to `null`, for as long as a longer key is left.
- The process's environment is never read. Supply `${HOME}` in a file, or `ignore` what uses it.
- `$${` is always an escape, even when it's written `"\$${` in a .env file. So a `$` that's right
  before a reference has to come from another reference.
- Single quotes in a .env or .ini file turn references off. In YAML they don't.
- A cycle stops the run, even if a value only refers to its own earlier value.

### Comparing
- Identical text is the same with or without quotes. Unquoted, `true`, `yes` and `on` are the same
  in any case, as are their opposites. So are equal numbers ([limits][passed]), but one with a
  leading zero is text.
- 1GB is 1000MB, and 1GiB is 1024MiB. A bare number has no unit, so `30` differs from `30s`. A
  unit's case is ignored ([limits][passed]), apart from a lone `m` or `M`, and `m` means minutes,
  never megabytes or millicores. An ISO duration has to be in capitals, so `pt30s` is text.
- A duration or a size that references put inside both texts keeps its meaning, and the rest is
  compared as text ([limits][passed]). So is one that the other text spells out, and so is a number,
  so `app:${version}` differs between 1.10 and 1.1.
- An empty list or section is the same as none ([limits][passed]), except to a reference
  ([limits][alarm]). An empty text isn't.
- Where only some entries have names, the report numbers the others without counting those.
- Entries whose resolved names have no match still pair if both are written as `${env}-orders`.

### Rules and their patterns
- A setting that one side lacks is drift despite `may-differ`, `must-differ`, `scale` or `replace`.
- A pattern names a list's entry as the report does, so `users[0]` misses an entry that has a name.
- In a pattern, a backslash makes the next character stand for itself, as in `\*` and `\\`. So `\*`
  is no wildcard.
- A rule that matches no setting is only a surprise if it's `must-differ`, `same`, `scale` or
  `replace`. But a `secret` rule with no wildcard that names no setting stops the run, in case it's
  misspelled. One with a wildcard is only listed, so that a general rule can be kept ready.

### `pair-by`, `unordered` and `assignments`
- Their patterns name an outer list's entry by its name as written, or by its position if it has
  none. So `s[0].tags` misses an entry that has a name, even one that `s[0].name` gave it.
- Where two lists pair under different written paths, a `pair-by` or `unordered` rule for either
  pairs their entries. Each is still layered only by the rules that name its own path.
- One that names a single value, a section, an empty list or something that was removed doesn't stop
  the run. It's listed if there's no value there. Two only clash over a list.
- `pair-by`'s field and an assignment's NAME are keys, so each may be a path, such as
  `metadata.name`, and `a.b=1` compares with `a: {b: 1}`.
- Under `pair-by`, names pair by their text, so there `60s` isn't `1m`.
- In an `unordered` list, a value that a key added by name, as `level[db]=warn` does, keeps that
  name. Sections and lists with no names are numbered without counting the single values. Each
  environment numbers its own repeats, in the order of their positions.
- Under a pattern such as `**`, which names both, `hosts[0]` is a value of `hosts` and not a list of
  one.
- `replace` rules pair what's left in the order that they're written. If one turns two of staging's
  entries into the same thing, the one whose text sorts first gets the partner.
- Nothing in an assignment is trimmed, `A=` is an empty text, and `A=null` removes nothing. An entry
  that's `null` is refused, and a malformed one is refused even if it's overridden.
- In an `assignments` list, `env[0]` adds an entry to its own file's list, and overrides none of an
  earlier file's. An empty list removes nothing, and two spellings of the list in one file merge.

### Tracing
- A line in a file that both stacks have is blamed only if no line of either's own explains it
  ([limits][blamed]). Files go by their names on the command line, so `a.yaml` and `./a.yaml` count
  as two.
- A value that both environments take from the same YAML alias is listed under the anchors, but
  needs a rule of its own. The values in an aliased section are always listed where they're written.
- In an `unordered` list, a value that a later list leaves out, or that a key such as `hosts[1]`
  overrides, was removed by that line.
- A surprise with several causes is listed under each, and counted once.

### Secrets
- A setting that's secret in one environment is secret in both ([limits][printed]). Its overridden
  values and its fallbacks, used or not, are secret too, as is what they're built from. If that's a
  list, so are its entries that have no names, or its assignments.
- What YAML's `<<` merged in and another key won over counts as overridden, so its tags still apply.
  In an `unordered` list, overriding goes by position. So what a secret entry took the place of is
  secret too, as is what takes the place of a tagged one.
- Unlike other patterns, a `secret` one ignores case ([limits][printed]), and also finds a list's
  entry by its position or by its name in either environment, as written or resolved. That includes
  an assignment by its position in any file's list, and a value that an `unordered` list used to
  have.
- If a whole `NAME=value` is secret, as in a list that an alias copies, so is the value by itself.
- A secret's text is hidden in values, keys and rules, however short it is, but not in file names,
  line numbers or the report's own words. Its dots and brackets stand for each other, as in keys,
  and one copy may mix JSON's and XML's escapes.
- If a secret begins with hundreds of repeats of something with a `\` or an `&` in it, and a value
  has them too, all the rest of that value may be hidden.
- An unquoted .ini secret is hidden up to each blank and `#` or `;` in it, even in a fallback or in
  what a reference put there. A reference in a comment is only text.
- Errors give a file and a line, and never quote it.

### `not-secret`
- It frees the setting's overridden values too, even if the setting is now unset, but not if it's a
  section or a list. Its fallbacks are freed either way, and count even in an overridden value.
  Where a key has both a value and keys inside it, as `log.com` may, it frees only the value.
- In an `unordered` list, it finds an earlier value by that value's own text, and not by the entry
  that took its position.
- A rule that only names overridden or removed values is listed as matching no setting, and one
  that's listed frees nothing. A `secret` rule whose values are all freed isn't listed.

[printed]: README.md#a-secret-is-printed
[passed]: README.md#a-difference-is-passed-over
[blamed]: README.md#the-wrong-line-is-blamed
[alarm]: README.md#a-false-alarm-a-refusal-or-too-much-memory
