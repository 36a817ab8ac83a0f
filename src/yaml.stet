// Reads YAML, and JSON as a subset of it, keeping the line of every value.
part yaml_scalars, yaml_flow, yaml_block

import json
import scan
import ./document { Member, Node, Scalar }
import ./source

type Reader { file: Str, input: scan.Scanner, lines: scan.LineIndex }

const blanks = ascii_set(" \t")

fn Reader.new(file: Str, text: Str) -> Reader {
  Reader { file, input: scan.new(text, scan.Comments { line: "#" }), lines: scan.LineIndex(text) }
}

fn Reader.line(self) -> Int { @lines.line_at(@input.offset()) }

fn Reader.problem(self, message: Str) -> source.Problem { source.problem(@file, @line(), message) }

fn Reader.section(self, line: Int, take members: List<Member>) -> Node {
  var keys = Set<Text>()
  for member in members {
    if keys.has(member.key) {
      fail source.problem(@file, member.node.line, "a key is repeated")
    }

    keys.add(member.key)
  }

  Node { line, body: :section(members) }
}

// YAML would accept much that isn't JSON, and read it as text, so the syntax is checked first.
pub fn read_json(file: Str, text: Str) -> Node {
  var reader = Reader(file, text)

  // Repeated keys and deep nesting are left to the reader, which can give their lines.
  options = json.Options { allow_duplicates: true, keep_deeper_raw: true }
  _ = json.parse_with(text, options) catch error {
    fail source.problem(file, reader.lines.line_at(error.offset else 0), "this isn't valid JSON")
  }

  reader.flow_node() catch TooDeep(_) { fail reader.problem("settings are nested too deeply") }
}

// Reads a file that holds one document.
pub fn read(file: Str, text: Str) -> Node {
  var reader = Reader(file, text)
  _ = reader.eat_marker("---")
  top = reader.block_node(-1, :entry) catch TooDeep(_) {
    fail reader.problem("settings are nested too deeply")
  }

  _ = reader.eat_marker("...")
  if reader.eat_marker("---") { fail reader.problem("a file can only hold one document") }
  if reader.input.skip_to_token() is not none {
    fail reader.problem("this doesn't belong to any key; check its indentation")
  }

  top
}
