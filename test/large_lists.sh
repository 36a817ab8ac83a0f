#!/bin/sh
# Runs the built program on long lists, under each rule about lists and under none.
. "$(dirname "$0")/large_common.sh"

# A long list, in opposite orders and in two formats, with JSON's on one line.
awk -v n="$n" 'BEGIN {
  print "workers:"
  for (i = 0; i < n; i++) printf "  - name: w%d\n    wait: %ds\n    replicas: %d\n", i, i, i + 1
}' > list.yaml
awk -v n="$n" 'BEGIN {
  printf "{\"workers\": ["
  for (i = n - 1; i >= 0; i--)
    printf "{\"name\": \"w%d\", \"wait\": \"%dms\", \"replicas\": %d}%s", i, i * 1000, 3 * i + 3, i ? "," : "]}"
}' > list.json
echo 'scale workers[*].replicas 3' > list.rules
expect_summary "$((2 * n)) same, $n expected, 0 drifted" -s list.yaml -p list.json -e list.rules

# A list with dashes and by position, with distinct names, one name, numbers for names and none.
for entry in 'name: w&' 'name: run' 'name: &' 'port: &'; do
  { echo 's:'; sed "s/.*/- $entry/" positions; } > dashes.yaml
  sed "s/.*/s[&].$entry/" positions > keys.properties
  expect_summary "$n same, 0 drifted" -s dashes.yaml -p keys.properties
done

# Entries that go by another key, in opposite orders, and then with every name replaced.
{ echo 's:'; sed 's/.*/- {path: stg-&, name: x}/' positions; } > routes.yaml
awk '{ printf "s[%d].name=x\ns[%d].path=stg-%d\n", NR - 1, NR - 1, $1 }' backward > routes.properties
echo 'pair-by s path' > routes.rules
expect_summary "$((2 * n)) same, 0 drifted" -b routes.yaml -s routes.yaml -p routes.yaml -e routes.rules
expect_summary "$((2 * n)) same, 0 drifted" -s routes.yaml -p routes.properties -e routes.rules
sed 's/stg/prod/' routes.properties > replaced.properties
echo 'replace s[*].path stg prod' >> routes.rules
expect_summary "$n same, $n expected, 0 drifted" -s routes.yaml -p replaced.properties -e routes.rules

# Unordered values that pair in each way, or not at all. Production's list replaces staging's.
printf 'unordered s\nmust-differ env\nreplace s stg prod\n' > values.rules
expect_values() {
  { echo 'env=a'; echo 't=1m'; sed "s,.*,s=$2," positions; } > values.ini
  { echo 'env: b'; echo 't: 60s'; echo 's:'; sed "s,.*,- $3," backward; } > values.yaml
  expect_summary "$1" -b values.ini -p values.yaml -e values.rules
}
expect_values "$((n + 1)) same, 1 expected, 0 drifted" 'one' 'one'
expect_values "$((n + 1)) same, 1 expected, 0 drifted" '&s' 'PT&S'
expect_values "$((n + 1)) same, 1 expected, 0 drifted" '${t}/&/${t}' '${t}/&/${t}'
expect_values "1 same, $((n + 1)) expected, 0 drifted" '${env}-&' '${env}-&'
expect_values "1 same, $((n + 1)) expected, 0 drifted" 'stg-&' 'prod-&'
expect_values "1 same, 1 expected, $((2 * n)) drifted" '${t}/a&/${t}' '${t}/b&/${t}'

# Assignments with dashes, repeated keys and numbered keys.
{ echo 'env:'; sed 's/.*/- K&=hunter&/' positions; } > env.yaml
sed 's/.*/env=K&=hunter&/' backward > env.ini
sed 's/.*/env[&]=K&=hunter&/' backward > env.properties
echo 'assignments env' > env.rules
expect_summary "$n same, 0 drifted" -s env.yaml -p env.ini -p env.properties -e env.rules
