#!/bin/sh
# Runs the built program on large inputs of each shape, and checks the counts that it reports.
set -eu
n=${SETTINGS:-50000}

expect_summary() {
  expected=$1
  shift
  # Each takes a few seconds, and would take many minutes if its time grew as the square of n.
  timeout 60 "$PROGRAM" "$@" > out || [ $? = 1 ] || { echo "$*: it failed or timed out"; exit 1; }
  [ "$(tail -n 1 out)" = "$expected" ] || { echo "$*: $(tail -n 1 out), not $expected"; exit 1; }
}

# A long list, in opposite orders and in two formats, with JSON's on one line.
awk -v n="$n" 'BEGIN {
  print "workers:"
  for (i = 0; i < n; i++) printf "  - name: w%d\n    wait: %ds\n    replicas: %d\n", i, i, i + 1
}' > list.yaml
awk -v n="$n" 'BEGIN {
  printf "{\"workers\": ["
  for (i = n - 1; i >= 0; i--)
    printf "{\"name\": \"w%d\", \"wait\": \"%dms\", \"replicas\": %d}%s", i, i * 1000, 3 * i + 3, i ? "," : "]}"
}' > list.json
echo 'scale workers[*].replicas 3' > list.rules
expect_summary "$((2 * n)) same, $n expected, 0 drifted" -s list.yaml -p list.json -e list.rules

# A list with dashes and by position, with distinct names, one name, numbers for names and none.
seq 0 $((n - 1)) > positions
for entry in 'name: w&' 'name: run' 'name: &' 'port: &'; do
  { echo 's:'; sed "s/.*/- $entry/" positions; } > dashes.yaml
  sed "s/.*/s[&].$entry/" positions > keys.properties
  expect_summary "$n same, 0 drifted" -s dashes.yaml -p keys.properties
done

# One chain of references, which is all traced to one line.
awk -v n="$n" 'BEGIN { for (i = 1; i < n; i++) printf "k%d=${k%d}\n", i, i - 1; print "k0=a" }' > chain.env
echo 'k0=b' > override.env
expect_summary "$n drifted" -b chain.env -p override.env
[ "$(grep -c '^  [^ ]' out)" = 1 ]

# Many values that are built from secrets.
awk -v n="$n" 'BEGIN { for (i = 0; i < n; i++) printf "url%d=u:${pw.p%d}@h\n", i, i % 500 }' > urls.env
for side in s p; do
  awk -v side=$side 'BEGIN { for (i = 0; i < 500; i++) printf "pw.p%d=hunter%s%d\n", i, side, i }' > $side.env
done
echo 'secret pw' > secret.rules
expect_summary "$((n + 500)) drifted" -b urls.env -s s.env -p p.env -e secret.rules
if grep -q hunter out; then echo "a secret was printed"; exit 1; fi

# The same secrets, pasted with an escape.
awk -v n="$n" 'BEGIN { for (i = 0; i < n; i++) printf "url%d=u:\\u0068unters%d&amp;\n", i, i % 500 }' > pasted.env
expect_summary "$((n + 500)) drifted" -s pasted.env -s s.env -p p.env -e secret.rules
if grep -q unter out; then echo "an escaped secret was printed"; exit 1; fi

# A long secret that has a copy at each position of a value.
awk -v n="$n" 'BEGIN { for (i = 0; i < n; i++) run = run "A"; print "pw=" run; print "x=" run run }' > run.env
expect_summary "2 drifted" -s run.env -e secret.rules

# One key that's repeated on every line.
sed 's/.*/extension=e&/' positions > repeats.ini
sed 's/.*/extension[&]=e&/' positions > keys.properties
expect_summary "$n same, 0 drifted" -s repeats.ini -p keys.properties

# Entries that each override a default in another spelling.
{ echo 'd: &d {db.pool: none}'; echo 's:'; sed 's/.*/- {<<: *d, db: {pool: &}}/' positions; } > merges.yaml
{ echo 'd.db.pool=none'; sed 's/.*/s[&].db.pool=&/' positions; } > keys.properties
expect_summary "$((n + 1)) same, 0 drifted" -s merges.yaml -p keys.properties

# Entries that go by another key, in opposite orders, and then with every name replaced.
sort -rn positions > backward
{ echo 's:'; sed 's/.*/- {path: stg-&, name: x}/' positions; } > routes.yaml
awk '{ printf "s[%d].name=x\ns[%d].path=stg-%d\n", NR - 1, NR - 1, $1 }' backward > routes.properties
echo 'pair-by s path' > routes.rules
expect_summary "$((2 * n)) same, 0 drifted" -b routes.yaml -s routes.yaml -p routes.yaml -e routes.rules
expect_summary "$((2 * n)) same, 0 drifted" -s routes.yaml -p routes.properties -e routes.rules
sed 's/stg/prod/' routes.properties > replaced.properties
echo 'replace s[*].path stg prod' >> routes.rules
expect_summary "$n same, $n expected, 0 drifted" -s routes.yaml -p replaced.properties -e routes.rules

# Unordered values that pair in each way, or not at all. Production's list replaces staging's.
printf 'unordered s\nmust-differ env\nreplace s stg prod\n' > values.rules
expect_values() {
  { echo 'env=a'; echo 't=1m'; sed "s,.*,s=$2," positions; } > values.ini
  { echo 'env: b'; echo 't: 60s'; echo 's:'; sed "s,.*,- $3," backward; } > values.yaml
  expect_summary "$1" -b values.ini -p values.yaml -e values.rules
}
expect_values "$((n + 1)) same, 1 expected, 0 drifted" 'one' 'one'
expect_values "$((n + 1)) same, 1 expected, 0 drifted" '&s' 'PT&S'
expect_values "$((n + 1)) same, 1 expected, 0 drifted" '${t}/&/${t}' '${t}/&/${t}'
expect_values "1 same, $((n + 1)) expected, 0 drifted" '${env}-&' '${env}-&'
expect_values "1 same, $((n + 1)) expected, 0 drifted" 'stg-&' 'prod-&'
expect_values "1 same, 1 expected, $((2 * n)) drifted" '${t}/a&/${t}' '${t}/b&/${t}'

# Assignments with dashes, repeated keys and numbered keys.
{ echo 'env:'; sed 's/.*/- K&=hunter&/' positions; } > env.yaml
sed 's/.*/env=K&=hunter&/' backward > env.ini
sed 's/.*/env[&]=K&=hunter&/' backward > env.properties
echo 'assignments env' > env.rules
expect_summary "$n same, 0 drifted" -s env.yaml -p env.ini -p env.properties -e env.rules

# A list that's all secrets, and all drift.
{ echo 'env:'; sed 's/.*/- hunter-&.key/' positions; } > keys.yaml
printf 'unordered env\nsecret env\n' > keys.rules
expect_summary "$n drifted" -s keys.yaml -e keys.rules
if grep -q hunter out; then echo "a secret was printed as a name"; exit 1; fi
echo 'secret env' >> env.rules
expect_summary "$n drifted" -s env.yaml -e env.rules
if grep -q hunter out; then echo "an assignment's secret was printed"; exit 1; fi
