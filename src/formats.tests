test "a file reads the same with any line ending, in each format" {
  (file, text) = each(
    ("f.yaml", "# about\na: |\n  x\n\n  y\nb:\n- 1\n"),
    ("f.json", "\{\n\"a\": 1,\n\n\"b\": 2\n}"),
    ("f.properties", "# about\na=x\\\n  y\n\nb=2\n"),
    ("f.env", "# about\na='x\ny'\n\n[s]\nb=2\n"),
  )
  expect read(file, text.replace("\n", each("\r\n", "\r"))) == read(file, text)
}
