import ./district { compile }

test "rounds are numbered straight through, and followed by any warnings" {
  source = """
    lane Beco
      left 1, 1 (bar)
      right 2, 3
    carrier Marta
      down Beco, left side
    carrier Bia
    carrier João
      up Beco, from 1 bar, to 2
    """
  expect printout(compile(source)) == """
    ROUNDS
    ======

    Marta, 2 doors
      1  Beco 1 (bar)
      2  Beco 1

    Bia, 0 doors

    João, 1 door
      3  Beco 2

    Warnings
      Beco 1 (line 2) has no address to itself, so its mail is checked by hand.
      Beco 3 (line 3) is on nobody's walk, so its mail is checked by hand.
      João passes Beco 1 (bar), but Marta serves it.

    """
}

test "there's no warning for a door that nº tells from another" {
  source = "lane Rua 1\n left 2-3\nlane Rua 1-2\n left 3\ncarrier M\n up Rua 1\n up Rua 1-2"
  expect warnings(compile(source)).is_empty()
}

test "doors that differ only by nº both get a warning" {
  expect warnings(compile("lane Beco\n left nº 5, 5\ncarrier M\n up Beco")) == [
    "Beco nº 5 (line 2) has no address to itself, so its mail is checked by hand.",
    "Beco 5 (line 2) has no address to itself, so its mail is checked by hand.",
  ]
}

fn titles(lane: Str) -> List<Text> {
  district = compile("lane A\n{lane}\ncarrier M\n up A")
  List.filled_by(district.route.stops.size, stop => district.door_title(stop))
}

test "a door keeps its main address if a resident tells it apart there, and else takes another" {
  others = " left 5\n  home of Ana\n left 7"
  expect titles(" left 5 = 7\n  home of Ana, Bia\n{others}") == ["A 5 [Bia]", "A 5", "A 7"]
  expect titles(" left 5 = 7\n  home of Ana\n{others}") == ["A 7 [Ana]", "A 5", "A 7"]
}

test "someone who has moved in can tell a door apart, but not if their mail goes on" {
  lane = " left 1\n  forward Rui to 5 on A\n left 5\n  home of Ana\n left 6 = 5"
  expect titles(lane)[1] == "A 5 [Rui]"
  expect titles(" left 1\n left 5\n  home of Ana, Bia\n  forward Ana to 1 on A\n left 5")[1]
    == "A 5 [Bia]"
}

test "a door that only forwarded mail can reach has no warning, and no name" {
  district = compile("""
    lane A
      left 1
        forward Ana to s/n on B
    lane B = C
      left s/n
    lane C = B
      left s/n
        home of Ana, Rui
    carrier M
      up A
      up B
    """)
  expect district.door_title(1) == "B s/n"
  expect warnings(district)
    == ["C s/n [Rui] (line 7) is on nobody's walk, so its mail is checked by hand."]
}
