#!/bin/sh
# Runs the built program on long lists that a wide secret rule covers, and not-secret partly frees.
set -eu
n=${SETTINGS:-50000}

expect_summary() {
  expected=$1
  shift
  # Each takes a second or two, and would take many minutes if its time grew as the square of n.
  timeout 60 "$PROGRAM" "$@" > out || [ $? = 1 ] || { echo "$*: it failed or timed out"; exit 1; }
  [ "$(tail -n 1 out)" = "$expected" ] || { echo "$*: $(tail -n 1 out), not $expected"; exit 1; }
}

seq 0 $((n - 1)) > positions
sort -rn positions > backward

# Every entry's name is freed.
{ echo 'env:'; sed 's/.*/- {name: TOKEN_&, value: hunter&}/' positions; } > tokens.yaml
printf 'secret *token*\nnot-secret **.env[*].name\n' > tokens.rules
expect_summary "$((2 * n)) drifted" -s tokens.yaml -e tokens.rules
[ "$(grep -c 'env\[TOKEN_[0-9]*\]\.value' out)" = "$n" ]
if grep -q hunter out; then echo "a secret was printed beside a freed name"; exit 1; fi

# So is every value but one, in a list that replaces another.
{ echo 'tokens:'; sed 's/.*/- read&/' positions; echo '- hunter2'; } > scopes.yaml
{ echo 'tokens:'; echo '- hunter3'; sed 's/.*/- readall&/' backward; } > wider.yaml
printf 'unordered tokens\nsecret *token*\nnot-secret tokens[read*]\n' > scopes.rules
expect_summary "$((2 * n + 2)) drifted" -b scopes.yaml -p wider.yaml -e scopes.rules
[ "$(grep -c '"read' out)" = "$((2 * n))" ]
if grep -q hunter out; then echo "a secret was printed among freed values"; exit 1; fi
