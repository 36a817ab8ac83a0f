import ./stacks

// Lists each setting that has a value, as path=staging/production.
fn listed(base: Str, staging: Str, production: Str, rules: Str = "") -> Text {
  pairing = stacks.of_yaml(base, staging, production, rules).pairing
  var items = List<Text>()
  for pair in 0..pairing.pairs.size {
    texts = both(side => pairing.resolved(pair, side)?.value.text else "-")
    if texts.staging == "-" and texts.production == "-" { continue }
    items.push("{path.format(pairing.steps(pair))}={texts.staging}/{texts.production}")
  }

  items.join(" ")
}

test "settings pair by their paths" {
  expect listed("a: 1", "b.c: 2;d: 3", "e: 4;b:;  c: 5") == "a=1/1 b.c=2/5 d=3/- e=-/4"
}

test "entries pair by name, whatever their order" {
  expect listed("", `s: [{name: a, n: 1}, {name: b, n: 2}]`, `s: [{name: c}, {name: a, n: 3}]`)
    == "s[a].name=a/a s[a].n=1/3 s[b].name=b/- s[b].n=2/- s[c].name=-/c"
}

test "entries that are written by position pair by name too" {
  expect listed("", "s[0].name: a;s[1].name: b", `s: [{name: b}, {name: a}]`)
    == "s[a].name=a/a s[b].name=b/b"
}

test "entries with no names pair by position, and repeated names in order" {
  expect listed("", "s: [a, b]", "s: [b]") == "s[0]=a/b s[1]=b/-"
  expect listed("", `s: [{name: a, n: 1}, {name: a, n: 2}]`, `s: [x, {name: a, n: 1}]`)
    == "s[a].name=a/a s[a].n=1/1 s[a#2].name=a/- s[a#2].n=2/- s[0]=-/x"
}

test "names are resolved before they're compared" {
  expect listed("x: a", "s:;- name: $\{x}", "s:;- name: a") == "x=a/a s[a].name=a/a"
}

test "entries that are named by the same references pair up" {
  expect listed("s:;- name: $\{x}-q", "x: a", "x: b") == `s[${x}-q].name=a-q/b-q x=a/b`
}

test "entries with different names don't pair just because they have the same position" {
  expect listed("", "s[0].name: a", "s[0].name: b") == "s[a].name=a/- s[b].name=-/b"
}

test "an entry that pairs by its name doesn't pair by its references too" {
  expect listed("s:;- name: $\{x}", "x: a;s:;- name: b", "x: b")
    == "s[a].name=a/- s[b].name=b/b x=a/b"
}

test "a reference to an entry that isn't there doesn't take another's partner" {
  expect listed(`s:;- name: ${x};y: ${s[b].n:-1}`, "x: a", "x: b") == `s[${x}].name=a/b y=1/1 x=a/b`
}

test "an entry that's removed or only referred to doesn't change how the others pair" {
  names = ["a", "b", "0", `${x}`]
  lists = names.flat_map(first => names.map(second => "s:;- name: {first};- name: {second};- n: 1"))
  gone = each("a", "b", "c", "a#2")
  base = each("s:;- name: {gone};- 1", "y: $\{s[{gone}].m}")
  for staging in lists {
    for production in lists {
      found = ["", base].map(first => {
        listed(first, "x: a;y: 1;{staging}", "x: b;y: 1;{production}")
          .words()
          .map(word => word.text())
          .sorted()
      })

      expect (found[1], staging, production) == (found[0], staging, production)
    }
  }
}

// The claims on a comparison are about pairs, so they'd miss a setting that's in none, or in two.
test "each setting is in exactly one pair, however its entry is named" {
  names = ["a", "b", "a#2", "0", `${x}`]
  lists = names.flat_map(first => names.map(second => "s:;- name: {first};- name: {second};- n: 1"))
  for staging in lists {
    for production in lists {
      pairing = stacks.of_yaml("", "x: a;{staging}", "x: b;{production}").pairing
      for side in Side.all {
        ids = pairing.pairs.filter_map(pair => pair.ids.on(side))
        all = List.filled_by(pairing.sides.on(side).resolved.size, id => id)
        expect (ids.sorted(), staging, production) == (all, staging, production)
        expect ids.all(id => pairing.pairs[pairing.pair_of(side, id)].ids.on(side) == id)
      }
    }
  }
}

test "under pair-by, entries go by the field, and name is an ordinary setting" {
  staging = each(
    `s: [{id: a, name: x}, {id: b, name: y}]`,
    "s[1].name: y;s[0].name: x;s[1].id: b;s[0].id: a",
    `s[0]: {id: a, name: x};s[1]: {id: b, name: y}`,
  )
  expect listed(staging, `r: ${s[a].name}`, `s: [{id: b, name: x}];r: ${s[x].id}`, "pair-by s id")
    == `s[a].id=a/a s[a].name=x/x s[b].id=b/b s[b].name=y/x r=x/${s[x].id}`
}

test "pair-by leaves the lists inside its own, and all others, to their names" {
  base = `s: [{id: a, t: [{id: b, name: c}]}];u[0].id: d;u[0].name: e`
  expect listed(base, "", "", "pair-by s id")
    == "u[e].name=e/e u[e].id=d/d s[a].id=a/a s[a].t[c].id=b/b s[a].t[c].name=c/c"
}

test "a rule finds a list inside an entry by its name as written, however a key gets there" {
  base = each(`s: [{name: "${e}", t: [{id: b}]}]`, `s[0].t[0].id: b;s[0].name: ${e}`)
  expect listed(base, `e: a;s[0].t[b].v: 1`, "e: a", `pair-by s[${e}].t id`)
    == "s[a].name=a/a s[a].t[b].id=b/b s[a].t[b].v=1/- e=a/a"
}

test "a field may be a path" {
  base = each(`s: [{m: {id: a}}]`, `s: [{m.id: a}]`, "s[0].m.id: a", `s[0].m: {id: a}`)
  expect listed(base, "s[a].v: 1", `s: [{m: {id: b}}, {m: {id: a}, v: 2}]`, "pair-by s m.id")
    == "s[a].m.id=a/a s[a].v=1/2 s[b].m.id=-/b"
}

fn unordered(staging: Str, production: Str) -> Text {
  listed("", staging, production, "unordered s")
}

test "unordered values pair when they're the same, and identical texts first" {
  staging = each(
    "s: [60s, 1m, a, a]",
    "s[3]: a;s[1]: 1m;s[2]: a;s[0]: 60s",
    "s.0: 60s;s.1: 1m;s.2: a;s.3: a",
  )
  expect unordered(staging, "s: [b, 1m, a, PT1M]")
    == "s[60s]=60s/PT1M s[1m]=1m/1m s[a]=a/a s[a#2]=a/- s[b]=-/b"
}

test "a value doesn't pair with an entry whose name, repeat or position is spelled like it" {
  expect unordered("s: [a, 0, b, b]", `s: [{name: a}, {v: 1}, b, b#2]`)
    == "s[a]=a/- s[0]=0/- s[b]=b/b s[b#2]=b/- s[a].name=-/a s[b#2]=-/b#2 s[0].v=-/1"
}

test "sections and lists in an unordered list pair as before, wherever its values are" {
  expect unordered(`s: [a, [x, y], {name: n, v: 1}]`, `s: [{name: n, v: 2}, [y, x], a]`)
    == "s[a]=a/a s[n].name=n/n s[n].v=1/2 s[0][0]=x/y s[0][1]=y/x"
}

test "unordered values that are left over pair by their references" {
  expect unordered(`x: a;s: ["${x}", "${x}", "${x}"]`, `x: b;s: ["${x}", a, "${x}"]`)
    == `x=a/b s[a]=a/a s[${x}]=a/b s[${x}#2]=a/b`
}

test "keys and references still go by position in an unordered list" {
  expect listed(`s: [a, b];r: ${s[1]}`, "s[0]: c", "s: [b, c]", "unordered s")
    == "s[c]=c/c s[b]=b/b r=b/c"
}

test "unordered leaves a section as it is, and values that keys have named" {
  expect unordered(`s: {0: a, 1: b}`, `s: {0: b, 1: a}`) == "s.0=a/b s.1=b/a"
  expect unordered("s.0: a;s.1: b", "s.0: b;s.1: a") == "s.0=a/b s.1=b/a"
  expect unordered("s[x]: a;s[y]: b", "s[x]: b;s[y]: a") == "s[x]=a/b s[y]=b/a"
}

test "replace only pairs what it covers, in a list that a rule names" {
  (staging, production) = ("s: [stg-a, stg-b]", "s: [prod-b, prod-a]")
  expect listed("", staging, production, "unordered s;replace s[*-b] stg prod;replace t stg prod")
    == "s[stg-a]=stg-a/- s[stg-b]=stg-b/prod-b s[prod-a]=-/prod-a"

  (first, second) = (`s: [{name: stg}]`, `s: [{name: prod}]`)
  expect listed("", first, second, "pair-by s name;replace s[*].name stg prod")
    == "s[stg].name=stg/prod"
  rules = each(
    "replace s stg prod",
    "unordered s;replace s stg prod",
    "pair-by s name;replace s[*].v stg prod",
  )
  expect listed("", first, second, rules) == "s[stg].name=stg/- s[prod].name=-/prod"
}

test "replace takes no entry from a partner with its name or its references" {
  rules = "unordered s;replace s stg prod"
  expect listed("", "s: [stg, prod]", "s: [prod]", rules) == "s[stg]=stg/- s[prod]=prod/prod"
  expect listed("", `x: a;s: [stg, "${x}"]`, `x: prod;s: ["${x}"]`, rules)
    == `x=a/prod s[stg]=stg/- s[${x}]=a/prod`
}

test "the list's order doesn't decide which of two entries gets a partner by replace" {
  staging = each("s: [a-x, x-a, b]", "s: [b, x-a, a-x]")
  found = listed("", staging, "s: [x-x]", "unordered s;replace s a x;replace s b x-x")
  expect found.words().list().sorted() == ["s[a-x]=a-x/x-x", "s[b]=b/-", "s[x-a]=x-a/-"]
}

test "a duration that a reference puts in a replaced value keeps its meaning" {
  expect listed(
    "",
    `t: 1m;s: ["stg/${t}"]`,
    `t: 60s;s: ["prod/${t}"]`,
    "unordered s;replace s stg prod",
  ) == "t=1m/60s s[stg/1m]=stg/1m/prod/60s"
}

test "under pair-by, any entries that are left over pair by the references in their fields" {
  (staging, production) =
    (`x: a;s: [{id: b}, {id: "${x}"}]`, `x: b;s: [{id: "${x}"}, {id: "${x}"}]`)
  expect listed("", staging, production, "pair-by s id") == `x=a/b s[b].id=b/b s[${x}].id=a/b`
  expect listed("s[0].v: 1", `x: a;s[0].id: ${x}`, `x: b;s[0].id: ${x}`, "pair-by s id")
    == `s[${x}].v=1/1 s[${x}].id=a/b x=a/b`
}
