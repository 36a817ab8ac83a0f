# Notes

## Rules that must always hold
1. Values that resolve to the same thing are never reported as drift.
2. A setting that's required to differ is flagged when it's identical.
3. A value that's marked secret never appears in the output, even inside another value or as an
   entry's name, as written or in any of the spellings that README.md lists.
4. A real difference is never passed over unless the team's expectations account for it.
5. Each surprise is listed under the lines that caused it, and not under a line that only passes
   the value on.
6. Reordering a list that `pair-by`, `unordered` or `assignments` names never changes what counts as
   a surprise, so long as each entry has a name or value of its own, and nothing picks an entry by
   position.
7. No entry of a list is left out or paired twice.
8. A `not-secret` rule never changes what counts as a surprise, or the line that one is traced to.
9. Deleting a `secret` rule that's listed as matching no setting never uncovers anything.

## Other rules
Files
- The formats are YAML, JSON and `key = value` lines. TOML is refused.
- An .ini file that begins with a heading such as `["db"]` is read as JSON, and refused. A JSON list
  that begins in another way, such as `[1]` or `[]`, is taken for a heading.
- A .properties file is never read as JSON. So of JSON on one line there, most is printed as the
  first key's value, secrets included.
- Keys are case-sensitive, and `DB_HOST` doesn't override `db.host`. A reference can link them.
- A YAML key with nothing after it is `null`, so it removes what earlier files put there.
- A value replaces a section, and the other way around. But dotted keys such as `log.com` and
  `log.com.shop` both keep their values.
- A section that replaces a list also leaves a longer YAML or JSON key alone. A `NAME=value` entry
  in those formats counts as a key.
- Once a setting has been written inside a section, or in another format, it goes with the shorter
  key for good. A list without names counts as one setting for this.
- A number after a dot only goes with the shorter key if it was a position in a list there. So a
  later `v1: [z]` leaves a YAML `v1.1` alone, though its first entry overrides `v1.0`.
- `workers[mail]: null` leaves a YAML key written only as `workers[mail].memory`, since that goes on
  from the shorter key with a dot.
- While a longer key is left, a reference to the shorter one names a section, even after `null`.
- A key is split for as long as it's a path, so where `db.hosts[]` makes no list, it's `[]` inside
  `db.hosts`. `a.[b]` is `a[b]` in a key, but not in a reference or a pattern.
- Within a section, `a.b` is laid over `a`, whichever is written first.
- A line that begins with `#` or `;` is a comment in a .env or .ini file. Above a .env file's first
  heading, so is all from a blank and `#` on, outside quotes.
- No comment begins inside a heading's brackets, so `[Shop #1]` is a heading.
- In YAML and JSON, two spellings of one setting merge if both are sections, and are otherwise
  refused, even if they're equal, `null` or lists with names. So is a key that would clear a
  setting that another key went into, as `a.b: null` would beside `a: {b.c: 1}`.
- A default from `<<` loses to one that's earlier in the same list, or merged deeper in its section.
  It adds nothing to what the section sets to `null`, and no entry to its list without names. So a
  section's own `app: null` drops an `app.kubernetes.io/version` that `<<` brings in.
- Where repeats make a list, `a.b`, `a[b]`, `a.b[]` and `b` under `[a]` are one key. The list skips
  the positions that keys such as `a.b[0]` have in its file.
- Except in an .ini file, a value above the first heading joins no list, and loses to one below it.
- YAML's other tags, `?` keys and multiple documents are refused, as is nesting beyond 200 levels.
- Layers merge a list whose entries all have names, by those names as written, unless
  `--replace-lists` is given. Repeats of a name become `run`, `run#2` and so on.
- `s[0].name = web` names its entry for later files and references if that section adds the entry,
  and the name isn't a number. Otherwise the name only counts when the environments are paired.
- A key with brackets, such as `level[com.shop]`, makes a list, which a later section replaces.
- In a key or a reference, `s[2]` is the entry named `2`, or else the third. Keys may come in any
  order, and removing an entry doesn't move the others up.
- An entry that a key adds by name, as `s[web]` and `s[007]` do, has no position.

References
- `${a:-b}` falls back if `a` is unset or resolves to empty, and `${a:b}` only if it's unset.
- Braces in a fallback have to balance, as in `${path:/users/{id}}`, or it's unresolved.
- The process's environment is never read. Supply `${HOME}` in a file, or `ignore` what uses it.
- A reference to a whole section or list is unresolved, as are a shell's `:?`, `:+` and `:=`.
- `$${` is always an escape, even when it's written `"\$${` in a .env file. So a `$` that's right
  before a reference has to come from another reference.
- Resolved values have no size limit, so some 40 lines of references or aliases that each double the
  last will use up all memory.
- A cycle stops the run, even if a value only refers to its own earlier value.
- Single quotes in a .env or .ini file turn references off. In YAML they don't.

Comparing
- Identical text is the same with or without quotes. Unquoted, `true`, `yes` and `on` are the same
  in any case, as are their opposites. A number with a leading zero is text.
- 1.10 is the same as 1.1, unless either is in quotes, as a version should be. A .properties file
  has no quotes, so there the two versions can't be told apart.
- 1GB is 1000MB, and 1GiB is 1024MiB. `m` means minutes, and never megabytes or millicores. A bare
  number has no unit, so `30` differs from `30s`.
- A unit's case is ignored, apart from a lone `m` or `M`, so `100Mb` is `100MB`. An ISO duration has
  to be in capitals, so `pt30s` is text.
- A duration or a size that references put inside both texts keeps its meaning. Against one that's
  spelled out, it's compared as text. So is a number, so `app:${version}` differs between 1.10 and
  1.1.
- Where only some entries have names, the report numbers the others without counting those.
- An empty list or section is the same as none. An empty text isn't.
- Entries whose resolved names have no match still pair if both are written as `${env}-orders`.
- A setting that one side lacks is drift despite `may-differ`, `must-differ`, `scale` or `replace`.
- A pattern names a list's entry as the report does, so `users[0]` misses an entry that has a name.
- In a pattern, a backslash makes the next character stand for itself, as in `\*` and `\\`.
- A rule that matches no setting is listed. It's a surprise if it's `must-differ`, `same`, `scale`
  or `replace`.

List rules (`pair-by`, `unordered` and `assignments`)
- Their patterns name an outer list's entry by its name as written, or by its position if it has
  none. So `s[0].tags` misses an entry that has a name, even one that `s[0].name` gave it.
- Where two lists pair under different written paths, a `pair-by` or `unordered` rule for either
  pairs their entries. Each is still layered only by the rules that name its own path.
- One that names a single value, a section, an empty list or something that was removed doesn't stop
  the run. It's listed if there's no value there. Two only clash over a list.
- Numbers after dots, as in `errors.404`, make no list. They're positions in one that's already
  there, or for `unordered`, that the other environment has.
- FIELD is a key, so it may be a path, such as `metadata.name`. Names pair by their text, so there
  `60s` isn't `1m`.
- In an `unordered` list, a value that a key added by name, as `level[db]=warn` does, keeps that
  name. Sections and lists with no names are numbered without counting the single values.
- Under a pattern such as `**`, which names both, `hosts[0]` is a value of `hosts` and not a list of
  one.
- Each environment numbers its own repeats, in the order of their positions.
- `replace` rules pair what's left in the order that they're written. If one turns two of staging's
  entries into the same thing, the one whose text sorts first gets the partner.
- A value that a later list leaves out, or that a key such as `hosts[1]` overrides, was removed by
  that line.
- NAME is a key, so `a.b=1` compares with `a: {b: 1}`. Nothing is trimmed, `A=` is an empty text,
  and `A=null` removes nothing. An entry that's `null` is refused.
- In an `assignments` list, `env[0]` adds an entry to its own file's list, and overrides none of an
  earlier file's. An empty list removes nothing, and two spellings of the list in one file merge.
- An assignment that's overridden is still refused if it's malformed.

Tracing
- A line in a file that both stacks have is blamed only if no line of either's own explains it.
  Files go by their names on the command line, so `a.yaml` and `./a.yaml` count as two.
- A value that both environments take from the same YAML alias is listed under the anchors, but
  needs a rule of its own. The values in an aliased section are always listed where they're written.
- A surprise with several causes is listed under each, and counted once.

Secrets
- A setting that's secret in one environment is secret in both. Its overridden values and its
  fallbacks, used or not, are secret too, as is what they're built from. If that's a list, so are
  its entries that have no names, or its assignments.
- Unlike other patterns, a `secret` one ignores case, and also finds a list's entry by its position
  or by its name in either environment, as written or resolved. That includes an assignment by its
  position in any file's list, and a value that an `unordered` list used to have.
- In an `unordered` list, overriding still goes by position. So what a secret entry took the place
  of is secret too, as is what takes the place of a tagged one.
- If a whole `NAME=value` is secret, as in a list that an alias copies, so is the value by itself.
- What YAML's `<<` merged in and another key won over counts as overridden, so its tags still apply.
- A `secret` rule with no wildcard that names no setting stops the run, in case it's misspelled.
  One with a wildcard is only listed, so that a general rule can be kept ready. `\*` is no wildcard.
- A secret's text is hidden in values, keys and rules, however short it is, but not in file names,
  line numbers or the report's own words. Its dots and brackets stand for each other, as in keys.
- One copy may mix JSON's and XML's escapes. One that's escaped twice, as `&amp;quot;` is, is
  printed.
- If a secret begins with hundreds of repeats of something with a `\` or an `&` in it, and a value
  has them too, all the rest of that value may be hidden.
- An unquoted .ini secret is hidden up to each blank and `#` or `;` in it, even in a fallback or in
  what a reference put there. A reference in a comment is only text. Memory grows as the square of
  the marks in one secret, to 100 MB for 1,000 and 2.6 GB for 5,000.
- Each line of a secret is also hidden by itself, if it has at least four letters or digits.
- The keys inside a secret section are shown. Errors give a file and a line, and never quote it.

`not-secret`
- It frees the setting's overridden values too, even if the setting is now unset, but not if it's a
  section or a list. Its fallbacks are freed either way, and count even in an overridden value.
- A rule that only names overridden or removed values is listed as matching no setting. One that's
  listed frees nothing.
- In an `unordered` list, it finds an earlier value by that value's own text, and not by the entry
  that took its position.
- Where a key has both a value and keys inside it, as `log.com` may, it frees only the value.
- A `secret` rule whose values are all freed isn't listed as matching no setting.
