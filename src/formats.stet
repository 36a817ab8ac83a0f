// Chooses a reader for a file by its name.
import ./document { Node }
import ./flat
import ./source
import ./yaml

// Drops a byte-order mark, and makes every line ending a line feed.
pub fn normalized(text: Str) -> Text {
  text.trim_prefix("\u{feff}").replace("\r\n", "\n").replace("\r", "\n")
}

pub fn read(file: Str, contents: Str) -> Node {
  text = normalized(contents)
  match (file.cut_last('.').1 else "").lower_ascii() {
    "yaml" | "yml" => yaml.read(file, text)
    "json" => yaml.read_json(file, text)
    "properties" => flat.read_properties(file, text)
    "ini" => flat.read_env(file, text, is_ini: true)
    // It looks enough like an .ini file to be misread as one.
    "toml" => fail source.problem(file, 1, "TOML isn't supported")
    else => flat.read_env(file, text)
  }
}
