import server/scenarios
import ./command { run_tool, success }
import ./district { compile }

test "rounds are numbered straight through, and followed by any warnings" {
  source = """
    lane Beco
      left 1, 1 (bar)
      right 2, 3
    carrier Marta
      down Beco, left side
    carrier Bia
    carrier João
      up Beco, from 1 bar, to 2
    """
  expect printout(compile(source)) == """
    ROUNDS
    ======

    Marta, 2 doors
      1  Beco 1 (bar)
      2  Beco 1

    Bia, 0 doors

    João, 1 door
      3  Beco 2

    Warnings
      Beco 1 (line 2) has no address to itself, so its mail is checked by hand.
      Beco 3 (line 3) is on nobody's walk, so its mail is checked by hand.
      João passes Beco 1 (bar), but Marta serves it.

    """
}

test "there's no warning for a door that nº tells from another" {
  source = "lane Rua 1\n left 2-3\nlane Rua 1-2\n left 3\ncarrier M\n up Rua 1\n up Rua 1-2"
  expect warnings(compile(source)).is_empty()
}

test "doors that differ only by nº both get a warning" {
  expect warnings(compile("lane Beco\n left nº 5, 5\ncarrier M\n up Beco")) == [
    "Beco nº 5 (line 2) has no address to itself, so its mail is checked by hand.",
    "Beco 5 (line 2) has no address to itself, so its mail is checked by hand.",
  ]
}

fn titles(lane: Str) -> List<Text> {
  district = compile("lane A\n{lane}\ncarrier M\n up A")
  List.filled_by(district.route.stops.size, stop => district.stop_title(stop))
}

test "a door keeps its main address if a resident tells it apart there, and else takes another" {
  others = " left 5\n  home of Ana\n left 7"
  expect titles(" left 5 = 7\n  home of Ana, Bia\n{others}") == ["A 5 [Bia]", "A 5", "A 7"]
  expect titles(" left 5 = 7\n  home of Ana\n{others}") == ["A 7 [Ana]", "A 5", "A 7"]
}

test "someone who has moved in can tell a door apart, but not if their mail goes on" {
  lane = " left 1\n  forward Rui to 5 on A\n left 5\n  home of Ana\n left 6 = 5"
  expect titles(lane)[1] == "A 5 [Rui]"
  expect titles(" left 1\n left 5\n  home of Ana, Bia\n  forward Ana to 1 on A\n left 5")[1]
    == "A 5 [Bia]"
}

test "a door that only forwarded mail can reach has no warning, and no name" {
  district = compile("""
    lane A
      left 1
        forward Ana to s/n on B
    lane B = C
      left s/n
    lane C = B
      left s/n
        home of Ana, Rui
    carrier M
      up A
      up B
    """)
  expect district.stop_title(1) == "B s/n"
  expect warnings(district)
    == ["C s/n [Rui] (line 7) is on nobody's walk, so its mail is checked by hand."]
}

test "a round takes in a detour, a corner house and both doors that share a number" with scenarios {
  walks = """
    rack 4
    lane Escadaria do Sabiá = Escadão
      left 2, 40
      right 21 = 7
      mark bica
      left 14 (bar), 14 (Dona Zica)
      ahead s/n
    lane Beco da Paz
      left 1 same as 40 on Escadão, 5
      right 12
    carrier Marta
      up Escadão, left side
        at bica
          out and back Beco da Paz
      other side
    """
  expect run_tool("w.walks --only rounds", walks) == success("""
    ROUNDS
    ======

    Marta, 8 doors
      1  Escadaria do Sabiá 2
      2  Escadaria do Sabiá 40
      3  Beco da Paz 5
      4  Beco da Paz 12
      5  Escadaria do Sabiá 14 (bar)
      6  Escadaria do Sabiá 14 (Dona Zica)
      7  Escadaria do Sabiá s/n
      8  Escadaria do Sabiá 21
    """)
}

test "a carrier whose doors are all served by an earlier one has an empty round" with scenarios {
  walks = """
    rack 3
    lane Beco
      left 1
      right 2
      left 3
      right 4
      left 5
    lane Vila
      left 7
    carrier Marta
      out and back Beco, left side first, to 4
        at 2
          up Vila
    carrier João
      down Beco, from 4, to 3
    """
  expect run_tool("w.walks --only rounds", walks) == success("""
    ROUNDS
    ======

    Marta, 5 doors
      1  Beco 1
      2  Beco 3
      3  Beco 4
      4  Beco 2
      5  Vila 7

    João, 0 doors

    Warnings
      Beco 5 (line 7) is on nobody's walk, so its mail is checked by hand.
      João passes Beco 4, but Marta serves it.
      João passes Beco 3, but Marta serves it.
    """)
}
