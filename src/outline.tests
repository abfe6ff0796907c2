import server/scenarios
import ./command { refusal, run_tool, success }

fn shape(lines: [Line]) -> Text {
  lines.map(line => "{line.number}:{line.text}[{shape(line.children)}]").join(" ")
}

expect shape(parse("a\n  b\n     c\n  d\ne")) == "1:a[2:b[3:c[]] 4:d[]] 5:e[]"
expect shape(parse("\u{feff}# note\r\n\t\r\na \t b  # why\r\n")) == "3:a b[]"
expect shape(parse("a\u{1b}b")) == "1:a\u{fffd}b[]"
expect parse("").is_empty()

expect parse("  a") fails Mistake { line: 1, .. }
expect parse("a\n    b\n  c") fails Mistake { line: 3, .. }
expect parse("a\n\tb") fails Mistake { line: 2, message: "indent with plain spaces, not tabs" }

test "a keyword is a whole word" {
  lines = parse("up Beco\nup\nupper")
  expect lines[0].after("up") == "Beco" and lines[1].after("up") == ""
  expect lines[2].after("up") is none
}

test "a # that's written for nº is refused, and doesn't hide the rest of the line" with scenarios {
  walks = """
    rack 4
    lane Vila Nova
      right casa 4
      left casa #2, casa #3
    carrier Marta
      up Vila Nova
    """
  expect run_tool("w.walks", walks)
    == refusal(1, `w.walks:4: write "nº" for a number, or put a space after the "#" for a comment`)
}

test "a # starts a comment unless it's between other text and a digit" with scenarios {
  walks = """
    rack 4
    #1 first lane
    lane Vila Nova
      left 2, 6 # 2 dogs
      #2 is blue
      right 3 #dog
      right 5 # see #4
    carrier Marta
      up Vila Nova
    """
  expect run_tool("w.walks --only rounds", walks) == success("""
    ROUNDS
    ======

    Marta, 4 doors
      1  Vila Nova 2
      2  Vila Nova 6
      3  Vila Nova 3
      4  Vila Nova 5
    """)
}
