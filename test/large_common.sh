# What the large_*.sh scripts share. It has no #! line, so it isn't run as a test by itself.
set -eu
n=${SETTINGS:-50000}

seq 0 $((n - 1)) > positions
sort -rn positions > backward

# Runs the program, leaves its report in `out`, and checks the counts on the last line. Every secret
# in these scripts has `hunter` in it, and every rule should match something.
expect_summary() {
  expected=$1
  shift
  # Each takes a few seconds, and would take many minutes if its time grew as the square of n.
  timeout 60 "$PROGRAM" "$@" > out || [ $? = 1 ] || { echo "$*: it failed or timed out"; exit 1; }
  [ "$(tail -n 1 out)" = "$expected" ] || { echo "$*: $(tail -n 1 out), not $expected"; exit 1; }
  if grep -q hunter out; then echo "$*: it printed a secret"; exit 1; fi
  if grep -q 'match no setting' out; then echo "$*: it listed a rule"; exit 1; fi
}
