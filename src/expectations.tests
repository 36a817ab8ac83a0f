import ./path

test "every kind of rule is read, past comments and blank lines" {
  text = """
    # about
    may-differ a  # why

    must-differ b[*].c
    same "d[two words]"
    scale e 3x
    replace f "\\"x y" ""
    only-in-staging g
    only-in-production h
    ignore i[a#2]
    pair-by j k.l
    unordered m
    assignments n
    not-secret o
    """
  rules = parse("f", text)
  three = quantity.parse_factor("3") else panic("it's a factor")
  expect rules.map(rule => rule.expectation) == [
    :may_differ,
    :must_differ,
    :same,
    :scale(three),
    :replace("\"x y", ""),
    :only_in(:staging),
    :only_in(:production),
    :ignore,
    :list(:pair_by(["k", "l"])),
    :list(:unordered),
    :list(:assignments),
    :not_secret,
  ]
  expect rules[0].line.number == 2 and rules[0].written == "may-differ a"
}

test "a malformed rule is refused, with its line" {
  bad = each(
    "differ a",
    "same",
    "same a b",
    "same a..b",
    "scale a",
    "scale a 0",
    `replace a "" b`,
    `same "a`,
    "unordered a b",
    "assignments",
    "pair-by a",
    "pair-by a b c",
    `pair-by a ""`,
    "not-secret",
    "not-secret a b",
  )
  expect parse("f", "same a\n{bad}") fails source.Problem { line: Line { number: 2, .. }, .. }
}

test "only a secret's lone wildcard reaches below the top" {
  rule =
    each("may-differ", "must-differ", "same", "only-in-staging", "ignore", "secret", "not-secret")
  chosen = parse("f", "{rule} *word*")[0].pattern
  expect chosen.covers(path.of_key("password"))
  expect chosen.covers(path.of_key("db.password")) == (rule == "secret")
}
