// Reads YAML, and JSON as a subset of it, keeping the line of every value.
part yaml_scalars, yaml_flow, yaml_block

import json
import scan
import ./document { Member, Node, Scalar }
import ./source

type Reader {
  file: Str,
  input: scan.Scanner,
  lines: scan.LineIndex,
  anchors: Map<Text, Node> = Map(),
  last_rank: Int = 0,
}

const blanks = ascii_set(" \t")
const name_ends = ascii_set(" \t\n,[]\{}")

fn Reader.new(file: Str, text: Str) -> Reader {
  Reader { file, input: scan.new(text, scan.Comments { line: "#" }), lines: scan.LineIndex(text) }
}

fn Reader.line(self) -> Int { @lines.line_at(@input.offset()) }

fn Reader.problem(self, message: Str) -> source.Problem { source.problem(@file, @line(), message) }

// What may come before a node, in either order: an `&anchor` and the tag `!secret`.
data Properties { anchor: Text? = none, is_secret: Bool = false }

fn Reader.properties(edit self) -> Properties {
  var properties = Properties {}
  loop {
    @input.skip_while(blanks)
    if @input.eat("&") {
      properties.anchor = @input.eat_until_one_of(name_ends)
    } else if @input.eat("!") {
      if @input.eat_until_one_of(name_ends) != "secret" { fail @problem("the only tag is !secret") }
      properties.is_secret = true
    } else {
      return properties
    }
  }
}

fn Reader.with_properties(edit self, properties: Properties, take node: Node) -> Node {
  if properties.is_secret { node.is_secret = true }
  if properties.anchor is some(name) { @anchors[name] = node }
  node
}

// The `*` has been read. The settings inside a section keep the lines where they're written.
fn Reader.alias(edit self) -> Node {
  name = @input.eat_until_one_of(name_ends)
  var node = @anchors.get(name) else fail @problem("an alias names no earlier anchor")
  anchor = document.Anchor { name, line: replace(edit node.line, @line()) }
  if edit node.body is :scalar(scalar) { scalar.anchor = anchor }
  node
}

// Ranks these after all that's been merged so far, keeping their order among themselves. So a merge
// loses to those that are earlier in its list, or deeper in its section.
fn Reader.as_defaults(edit self, members: [Member]) -> List<Member> {
  var ranks = Map<Int, Int>()
  for rank in Set.of(members.filter_map(member => member.rank)).keys().sorted() {
    @last_rank += 1
    ranks[rank] = @last_rank
  }

  members.map(member => Member { ..member, rank: member.rank.map(rank => ranks[rank]) })
}

// Returns the members that `<<: node` brings in.
fn Reader.merged_members(edit self, node: Node) -> List<Member> {
  var merged = match node.body {
    :section(members) => @as_defaults(members)
    :list(entries) => entries.flat_map(entry => @merged_members(entry))
    :null | :scalar(_) => fail source.problem(@file, node.line, "only sections can be merged")
  }

  if node.is_secret {
    for edit member in merged { member.node.is_secret = true }
  }

  merged
}

// A key remembers the merged ones that it won over, since they may say what's secret. It keeps
// each just once, or sections that share an ancestor would double them at every level.
fn keep_losers(edit winners: [Member], losers: [Member]) {
  by_key = losers.group_by(loser => loser.key)
  for edit winner in winners {
    for loser in by_key.get(winner.key) else continue {
      lost = loser.losers + [loser.node]
      winner.losers += lost.filter(node => node != winner.node and not winner.losers.has(node))
    }
  }
}

// A section's own keys win over merged ones, and earlier merged ones over later. `merge_at` is the
// member whose key is `<<` without quotes.
fn Reader.section(edit self, line: Int, take members: List<Member>, merge_at: Size?) -> Node {
  var keys = Set<Text>(), inherited = List<Member>(), losers = List<Member>()
  for edit member in members {
    member.rank = 0
    if keys.has(member.key) {
      fail source.problem(@file, member.node.line, "a key is repeated")
    }

    keys.add(member.key)
  }

  if merge_at is some(at) {
    _ = keys.swap_remove("<<")
    for member in @merged_members(members.remove(at).node) {
      if keys.has(member.key) { losers.push(member) } else { inherited.push(member) }
      keys.add(member.key)
    }
  }

  var all = inherited + members
  if not losers.is_empty() { keep_losers(edit all, losers) }
  Node { line, body: :section(all) }
}

// YAML would accept much that isn't JSON, and read it as text, so the syntax is checked first.
pub fn read_json(file: Str, text: Str) -> Node {
  var reader = Reader(file, text)

  // Repeated keys and deep nesting are left to the reader, which can give their lines.
  options = json.Options { allow_duplicates: true, keep_deeper_raw: true }
  _ = json.parse_with(text, options) catch error {
    fail source.problem(file, reader.lines.line_at(error.offset else 0), "this isn't valid JSON")
  }

  reader.flow_node() catch TooDeep(_) { fail reader.problem("settings are nested too deeply") }
}

// Reads a file that holds one document.
pub fn read(file: Str, text: Str) -> Node {
  var reader = Reader(file, text)
  _ = reader.eat_marker("---")
  top = reader.block_node(-1, :entry) catch TooDeep(_) {
    fail reader.problem("settings are nested too deeply")
  }

  _ = reader.eat_marker("...")
  if reader.eat_marker("---") { fail reader.problem("a file can only hold one document") }
  if reader.input.skip_to_token() is not none {
    fail reader.problem("this doesn't belong to any key; check its indentation")
  }

  top
}
