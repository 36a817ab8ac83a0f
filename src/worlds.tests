// Draws stacks of YAML files and their rules, as data that model.tests can read without a parser.
import random { Rng }

pub type Section = top | db | ports | jobs

// A value only refers to keys above its own, so there are no cycles.
pub table Key | path: Str         | section: Section | prefix: Str {
  zone        | "zone"            | :top             | "zone: "
  wait        | "wait"            | :top             | "wait: "
  host        | "db.host"         | :db              | "  host: "
  pool        | "db.pool"         | :db              | "  pool: "
  first_port  | "ports[0]"        | :ports           | "  - "
  second_port | "ports[1]"        | :ports           | "  - "
  mail        | "jobs[mail].name" | :jobs            | "  - name: "
  mail_size   | "jobs[mail].size" | :jobs            | "    size: "
  scan        | "jobs[scan].name" | :jobs            | "  - name: "
  scan_size   | "jobs[scan].size" | :jobs            | "    size: "
  url         | "url"             | :top             | "url: "
}

// Words that are alike stand near each other.
const spellings: List<Text> = [
  "1m", "60s", "3m", "1GiB", "1024MiB", "3GiB", "2", "2.0", "6", "yes", "true", "stg-eu", "prod-eu",
  "stg-us", "hunter2", "",
]

pub type Fallback = word(Text) | key(Key)
pub data Reference { target: Key, fallback: Fallback?, replaces_empty: Bool }

// Several references are written with a slash between them.
pub type Formula = word(Text) | references(List<Reference>)

// One line of a file.
pub type Statement = set(Key, Formula) | unset(Key) | open(Section) | drop(Section)

pub table Kind       | keyword: Str         | arguments: Str {
  may_differ         | "may-differ"         | ""
  must_differ        | "must-differ"        | ""
  same               | "same"               | ""
  triple             | "scale"              | " 3"
  replace            | "replace"            | " stg prod"
  only_in_staging    | "only-in-staging"    | ""
  only_in_production | "only-in-production" | ""
  ignore             | "ignore"             | ""
}

pub data Rule { kind: Kind, pattern: Text, covers: List<Key> }

pub type Layer = base | staging | production

pub data World { files: List<List<Statement>>, rules: List<Rule>, replaces_lists: Bool }

pub fn World.file(self, layer: Layer) -> [Statement] { @files[Int(layer)] }

pub fn Reference.text(self) -> Text {
  operator = if @replaces_empty { ":-" } else { ":" }
  match @fallback {
    none => "$\{{@target.path}}"
    some(:word(word)) => "$\{{@target.path}{operator}{word}}"
    some(:key(key)) => "$\{{@target.path}{operator}$\{{key.path}}}"
  }
}

fn Statement.text(self) -> Text {
  match self {
    :set(key, :word(word)) => key.prefix + if word.is_empty() { `""` } else { word }
    :set(key, :references(all)) => key.prefix + all.map(each => each.text()).join("/")
    :unset(key) => "{key.prefix}null"
    :open(section) => "{section.name}:"
    :drop(section) => "{section.name}: null"
  }
}

pub fn Rule.text(self) -> Text { "{@kind.keyword} {@pattern}{@kind.arguments}" }

// Returns each file's name and contents.
pub fn World.texts(self) -> List<(Text, Text)> {
  stacks =
    Layer.all.map(layer => ("{layer.name}.yaml", @file(layer).map(line => line.text()).join("\n")))
  stacks + [("rules".text(), @rules.map(rule => rule.text()).join("\n"))]
}

// `usual` has the word that each key tends to be near, so that the environments often agree.
type Artist { rng: Rng, usual: List<Int> }

fn Artist.one_in(edit self, count: Int) -> Bool { @rng.below(count) == 0 }

fn Artist.word(edit self, key: Key) -> Text {
  spellings[(@usual[Int(key)] + @rng.below(3)) % spellings.size]
}

fn Artist.key_above(edit self, key: Key) -> Key { Key.all[@rng.below(Int(key))] }

fn Artist.reference(edit self, key: Key) -> Reference {
  fallback: Fallback? = match @rng.below(5) {
    0 => :word(@word(key))
    1 => :key(@key_above(key))
    else => none
  }

  Reference {
    target: @key_above(key),
    fallback,
    replaces_empty: fallback is not none and not @one_in(3),
  }
}

fn Artist.set(edit self, key: Key) -> Statement {
  count = if key is :zone { 0 } else { [0, 0, 1, 1, 2][@rng.below(5)] }
  if count == 0 { return :set(key, :word(@word(key))) }
  :set(key, :references(List.filled_by(count, _ => @reference(key))))
}

// The base sets most keys, and the other files few.
fn Artist.mentions(edit self, layer: Layer) -> Bool { @one_in(6) != (layer is :base) }

fn Artist.members(edit self, layer: Layer, keys: [Key]) -> List<Statement> {
  var lines = List<Statement>()
  for key in keys {
    if @mentions(layer) {
      lines.push(if @one_in(8) { :unset(key) } else { @set(key) })
    }
  }

  lines
}

fn Artist.jobs(edit self, layer: Layer) -> List<Statement> {
  var jobs: List<(Key, Key)> = [(:mail, :mail_size), (:scan, :scan_size)], lines = List<Statement>()
  @rng.shuffle(edit jobs)
  for (name, size) in jobs {
    if not @mentions(layer) { continue }
    lines.push(:set(name, :word(name.name)))
    lines += @members(:base, [size])
  }

  lines
}

fn Artist.section(edit self, section: Section, lines: [Statement]) -> List<Statement> {
  if not lines.is_empty() {
    [Statement.open(section)] + lines
  } else if @one_in(20) {
    [:drop(section)]
  } else {
    []
  }
}

fn Artist.file(edit self, layer: Layer) -> List<Statement> {
  port_count = if @mentions(layer) { 1 + @rng.below(2) } else { 0 }
  ports = [Key.first_port, :second_port].first_items(port_count).map(key => @set(key))
  db = @members(layer, [:host, :pool])
  jobs = @jobs(layer)
  var blocks = [
    @members(layer, [:zone, :wait, :url]),
    @section(:db, db),
    @section(:ports, ports),
    @section(:jobs, jobs),
  ]

  @rng.shuffle(edit blocks)
  blocks.flat_map(block => block)
}

fn Artist.rule(edit self) -> Rule {
  kind = if @one_in(4) { Kind.may_differ } else { Kind.all[@rng.below(Kind.all.size)] }
  key = Key.all[@rng.below(Key.all.size)]
  match @rng.below(12) {
    0 => Rule { kind, pattern: "db", covers: [:host, :pool] }
    1 => Rule { kind, pattern: "jobs[*].size", covers: [:mail_size, :scan_size] }
    2 => Rule { kind, pattern: "**.mail", covers: [:mail, :mail_size] }
    3 => Rule { kind, pattern: "**", covers: copy Key.all }
    else => Rule { kind, pattern: key.path, covers: [key] }
  }
}

pub fn draw(edit rng: Rng) -> World {
  usual = Key.all.map(_ => rng.below(spellings.size))
  var artist = Artist { rng, usual }
  files = Layer.all.map(layer => artist.file(layer))
  rules = List.filled_by(artist.rng.below(5), _ => artist.rule())
  world = World { files, rules, replaces_lists: artist.one_in(4) }
  rng = artist.rng
  world
}

// Returns each word that a secret, or a key that it's built from, is ever given: by any file,
// overridden or not, or by any fallback, used or not.
pub fn World.secret_words(self, secret: Key) -> List<Text> {
  var words = List<Text>(), keys: List<Key> = [secret], done = 0
  while copy keys.get(done) is some(key) {
    done += 1
    for statement in @files.flat_map(file => file) {
      :set(owner, formula) = statement else continue
      match formula {
        :word(word) => if owner == key { words.push(word) }
        :references(all) => for reference in all {
          if owner == key { keys.push_unique(reference.target) }
          if reference.target != key { continue }
          match reference.fallback {
            some(:word(word)) => words.push(word)
            some(:key(other)) => keys.push_unique(other)
            none => {}
          }
        }
      }
    }
  }

  words
}
