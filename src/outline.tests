fn shape(lines: [Line]) -> Text {
  lines.map(line => "{line.number}:{line.text}[{shape(line.children)}]").join(" ")
}

expect shape(parse("a\n  b\n     c\n  d\ne")) == "1:a[2:b[3:c[]] 4:d[]] 5:e[]"
expect shape(parse("\u{feff}# note\r\n\t\r\na \t b  # why\r\n")) == "3:a b[]"
expect shape(parse("a\u{1b}b")) == "1:a\u{fffd}b[]"
expect parse("").is_empty()

expect parse("  a") fails Mistake { line: 1, .. }
expect parse("a\n    b\n  c") fails Mistake { line: 3, .. }
expect parse("a\n\tb") fails Mistake { line: 2, message: "indent with plain spaces, not tabs" }

test "a keyword is a whole word" {
  lines = parse("up Beco\nup\nupper")
  expect lines[0].after("up") == "Beco" and lines[1].after("up") == ""
  expect lines[2].after("up") is none
}
