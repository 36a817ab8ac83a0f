#!/bin/sh
# Runs the built program on the example, and checks its report and exit codes.
set -eu
here=$(cd "$(dirname "$0")" && pwd)
out=$PWD/out
cd "$here/../example"

expect_exit() {
  expected=$1
  shift
  code=0
  "$PROGRAM" "$@" > "$out" 2>&1 || code=$?
  [ "$code" = "$expected" ] || { echo "$*: exit code $code, not $expected: $(cat "$out")"; exit 1; }
}

expect_exit 1 -b base.yaml -s staging.yaml -s staging.env -p production.yaml -p production.env -e expected.rules
diff "$here/example.out" "$out"

expect_exit 0 -b base.yaml -b staging.env -s staging.yaml -p staging.yaml
expect_exit 2 -s staging.yaml -p missing.yaml
expect_exit 0 --help

code=0
"$PROGRAM" -s staging.yaml -p production.yaml > /dev/full 2> "$out" || code=$?
[ "$code" = 2 ] || { echo "a full disk: exit code $code, not 2: $(cat "$out")"; exit 1; }
