#!/bin/sh
# Runs the built program on many secrets, by each way of marking, copying and freeing them.
. "$(dirname "$0")/large_common.sh"

# Many values that are built from secrets.
awk -v n="$n" 'BEGIN { for (i = 0; i < n; i++) printf "url%d=u:${pw.p%d}@h\n", i, i % 500 }' > urls.env
for side in s p; do
  awk -v side=$side 'BEGIN { for (i = 0; i < 500; i++) printf "pw.p%d=hunter%s%d\n", i, side, i }' > $side.env
done
echo 'secret pw' > secret.rules
expect_summary "$((n + 500)) drifted" -b urls.env -s s.env -p p.env -e secret.rules

# The same secrets, pasted with an escape.
awk -v n="$n" 'BEGIN { for (i = 0; i < n; i++) printf "url%d=u:\\u0068unters%d&amp;\n", i, i % 500 }' > pasted.env
expect_summary "$((n + 500)) drifted" -s pasted.env -s s.env -p p.env -e secret.rules
if grep -q unter out; then echo "an escaped secret was printed"; exit 1; fi

# A long secret that has a copy at each position of a value.
awk -v n="$n" 'BEGIN { for (i = 0; i < n; i++) run = run "A"; print "pw=" run; print "x=" run run }' > run.env
expect_summary "2 drifted" -s run.env -e secret.rules

# A list that's all secrets, and all drift.
{ echo 'env:'; sed 's/.*/- hunter-&.key/' positions; } > keys.yaml
printf 'unordered env\nsecret env\n' > keys.rules
expect_summary "$n drifted" -s keys.yaml -e keys.rules

# The same, for assignments.
{ echo 'env:'; sed 's/.*/- K&=hunter&/' positions; } > env.yaml
printf 'assignments env\nsecret env\n' > env.rules
expect_summary "$n drifted" -s env.yaml -e env.rules

# One line of JSON, from a pipe.
echo 'secret *password*' > wide.rules
{ echo '{'; sed 's/.*/"password&": "hunter&",/' positions; echo '"url": "x?a=1"}'; } | tr -d '\n' |
  expect_summary "$((n + 1)) drifted" -s /dev/stdin -e wide.rules

# Secrets with what may be a comment, and copies without it.
sed 's/.*/password& = hunter& #old ; why\nurl& = u:hunter&@h/' positions > comments.ini
expect_summary "$((2 * n)) drifted" -s comments.ini -e wide.rules

# Fallbacks of names that no file sets, of which half are freed.
sed 's/.*/a&=${PASSWORD_&:-hunter&}\nb&=${PASSWORD_&_TTL:-&m}/' positions > fallbacks.env
echo 'not-secret *_TTL' > freed.rules
expect_summary "$((2 * n)) drifted" -s fallbacks.env -e wide.rules -e freed.rules
[ "$(grep -c '"[0-9]*m"' out)" = "$n" ]

# A list that a wide rule covers, in which every entry's name is freed.
{ echo 'env:'; sed 's/.*/- {name: TOKEN_&, value: hunter&}/' positions; } > tokens.yaml
printf 'secret *token*\nnot-secret **.env[*].name\n' > tokens.rules
expect_summary "$((2 * n)) drifted" -s tokens.yaml -e tokens.rules
[ "$(grep -c 'env\[TOKEN_[0-9]*\]\.value' out)" = "$n" ]

# One that replaces another, in which every value but one is freed.
{ echo 'tokens:'; sed 's/.*/- read&/' positions; echo '- hunter2'; } > scopes.yaml
{ echo 'tokens:'; echo '- hunter3'; sed 's/.*/- readall&/' backward; } > wider.yaml
printf 'unordered tokens\nsecret *token*\nnot-secret tokens[read*]\n' > scopes.rules
expect_summary "$((2 * n + 2)) drifted" -b scopes.yaml -p wider.yaml -e scopes.rules
[ "$(grep -c '"read' out)" = "$((2 * n))" ]
