import ./district { compile }

test "rounds are numbered straight through, and followed by any warnings" {
  source = """
    lane Beco
      left 1, 1 (bar)
      right 2, 3
    carrier Marta
      down Beco, left side
    carrier Bia
    carrier João
      up Beco, from 1 bar, to 2
    """
  expect printout(compile(source)) == """
    ROUNDS
    ======

    Marta, 2 doors
      1  Beco 1 (bar)
      2  Beco 1

    Bia, 0 doors

    João, 1 door
      3  Beco 2

    Warnings
      Beco 1 (line 2) has no address to itself, so its mail is checked by hand.
      Beco 3 (line 3) is on nobody's walk, so its mail is checked by hand.
      João passes Beco 1 (bar), but Marta serves it.

    """
}

test "there's no warning for a door that nº tells from another" {
  source = "lane Rua 1\n left 2-3\nlane Rua 1-2\n left 3\ncarrier M\n up Rua 1\n up Rua 1-2"
  expect warnings(compile(source)).is_empty()
}

test "doors that differ only by nº both get a warning" {
  expect warnings(compile("lane Beco\n left nº 5, 5\ncarrier M\n up Beco")) == [
    "Beco nº 5 (line 2) has no address to itself, so its mail is checked by hand.",
    "Beco 5 (line 2) has no address to itself, so its mail is checked by hand.",
  ]
}
