test "a secret is replaced wherever it's found, and the rest is kept" {
  expect Redactor(["pw"]).show("u:pw@h/pw") == "u:<hidden>@h/<hidden>"
  expect Redactor(["pw\n", "", " "]).show("é pw") == "é <hidden>"
  expect Redactor(["p\"w"]).show("[p\"w]") == "[<hidden>]"
}

test "a secret is found in its URL encoding" {
  expect Redactor(["p@ss/word"]).show("u:p%40ss%2Fword@h") == "u:<hidden>@h"
}

test "no part is left of secrets that overlap" {
  expect Redactor(["abc", "cxy", "b"]).show("-abcxy-") == "-<hidden>-"
  expect Redactor(["aba"]).show("-ababa-") == "-<hidden>-"
}

test "control characters are escaped, unless that would spell a secret" {
  expect Redactor([]).show("a\n\u{1b}\"") == `a\n\u001b\"`
  expect Redactor([`a\nb`]).show("-a\nb-") == hidden
}

test "any secret is hidden in any text" (before: Text, secret: Text, after: Text) {
  shown = Redactor([secret]).show("{before}{secret}{after}")
  expect secret.is_blank() or shown == hidden or not shown.contains(secret)
}
