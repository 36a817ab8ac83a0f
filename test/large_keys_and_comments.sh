#!/bin/sh
# Runs the built program on piped JSON, and on many comments, longer keys and fallbacks.
set -eu
n=${SETTINGS:-50000}

expect_summary() {
  expected=$1
  shift
  # Each takes a few seconds, and would take many minutes if its time grew as the square of n.
  timeout 60 "$PROGRAM" "$@" > out || [ $? = 1 ] || { echo "$*: it failed or timed out"; exit 1; }
  [ "$(tail -n 1 out)" = "$expected" ] || { echo "$*: $(tail -n 1 out), not $expected"; exit 1; }
  if grep -q 'hunter\|match no setting' out; then echo "$*: it printed a secret or a rule"; exit 1; fi
}

seq 0 $((n - 1)) > positions
echo 'secret *password*' > secret.rules

# One line of JSON, from a pipe.
{ echo '{'; sed 's/.*/"password&": "hunter&",/' positions; echo '"url": "x?a=1"}'; } | tr -d '\n' |
  expect_summary "$((n + 1)) drifted" -s /dev/stdin -e secret.rules

# Secrets with what may be a comment, and copies without it.
sed 's/.*/password& = hunter& #old ; why\nurl& = u:hunter&@h/' positions > comments.ini
expect_summary "$((2 * n)) drifted" -s comments.ini -e secret.rules

# Longer keys that outlast one shorter key, and then one each.
sed 's/.*/site.k&.au: [&]/' positions > longer.yaml
echo 'site: null' > one.yaml
sed 's/.*/site.k&: null/' positions > each.yaml
expect_summary "$n same, 0 drifted" -b longer.yaml -p one.yaml -p each.yaml

# Fallbacks of names that no file sets, of which half are freed.
sed 's/.*/a&=${PASSWORD_&:-hunter&}\nb&=${PASSWORD_&_TTL:-&m}/' positions > fallbacks.env
echo 'not-secret *_TTL' > freed.rules
expect_summary "$((2 * n)) drifted" -s fallbacks.env -e secret.rules -e freed.rules
[ "$(grep -c '"[0-9]*m"' out)" = "$n" ]
