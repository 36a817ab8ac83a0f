// Chooses a reader for a file by its name, or by how it begins.
import ./document { Node }
import ./flat
import ./source
import ./yaml

// Drops a byte-order mark, and makes every line ending a line feed.
pub fn normalized(text: Str) -> Text {
  text.trim_prefix("\u{feff}").replace("\r\n", "\n").replace("\r", "\n")
}

// A `[` by itself begins a heading.
fn begins_as_json(text: Str) -> Bool {
  start = text.trim_start()
  inside = start.strip_prefix("[") else return start.starts_with(`{`)
  inside.trim_start().get(0) is some('{' | '"')
}

pub fn read(file: Str, contents: Str) -> Node {
  text = normalized(contents)
  match (file.cut_last('.').1 else "").lower_ascii() {
    "yaml" | "yml" => yaml.read(file, text)
    "json" => yaml.read_json(file, text)
    "properties" => flat.read_properties(file, text)
    // It looks enough like an .ini file to be misread as one.
    "toml" => fail source.problem(file, 1, "TOML isn't supported")
    _ if begins_as_json(text) => yaml.read_json(file, text)
    "ini" => flat.read_ini(file, text)
    else => flat.read_env(file, text)
  }
}
