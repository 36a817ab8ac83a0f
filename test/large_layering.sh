#!/bin/sh
# Runs the built program on many references, repeated keys, defaults and keys with dots.
. "$(dirname "$0")/large_common.sh"

# One chain of references, which is all traced to one line.
awk -v n="$n" 'BEGIN { for (i = 1; i < n; i++) printf "k%d=${k%d}\n", i, i - 1; print "k0=a" }' > chain.env
echo 'k0=b' > override.env
expect_summary "$n drifted" -b chain.env -p override.env
[ "$(grep -c '^  [^ ]' out)" = 1 ]

# One key that's repeated on every line.
sed 's/.*/extension=e&/' positions > repeats.ini
sed 's/.*/extension[&]=e&/' positions > keys.properties
expect_summary "$n same, 0 drifted" -s repeats.ini -p keys.properties

# Entries that each override a default in another spelling.
{ echo 'd: &d {db.pool: none}'; echo 's:'; sed 's/.*/- {<<: *d, db: {pool: &}}/' positions; } > merges.yaml
{ echo 'd.db.pool=none'; sed 's/.*/s[&].db.pool=&/' positions; } > keys.properties
expect_summary "$((n + 1)) same, 0 drifted" -s merges.yaml -p keys.properties

# Longer keys that outlast one shorter key, and then one each.
sed 's/.*/site.k&.au: [&]/' positions > longer.yaml
echo 'site: null' > one.yaml
sed 's/.*/site.k&: null/' positions > each.yaml
expect_summary "$n same, 0 drifted" -b longer.yaml -p one.yaml -p each.yaml
