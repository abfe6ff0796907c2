import ./district { compile }

test "namesakes on nobody's walk come last, in the order of the doors" {
  source = """
    lane A
      left 1
        forward ANA to 4 on A
      left 2
        home of Ana
      right 3
        home of ana
      left 4
    carrier M
      up A, right side
    """
  expect printout(compile(source)).lines()[3..]
    == ["ana  A 3  stop 1, M", "Ana  A 2  on nobody's walk", "ANA  A 4  on nobody's walk"]
}

expect printout(compile("lane A\n left 1\ncarrier M\n up A")) == "RESIDENTS\n=========\n\n"
