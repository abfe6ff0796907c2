import server/scenarios
import ./command { how_to, run_tool, success }
import ./district { compile }
import ./rounds

const source = """
  lane Beco = Atalho
    left 10, 9 (bar), 9 (casa)
    right 2, 4
  carrier Marta
    up Beco, left side
  carrier João
    up Beco, right side, to 2
  """

fn tried(bag: [Envelope]) -> Text {
  district = compile(source)
  printout(district, district.plan_for(3), bag)
}

expect read_bag("\u{feff} Beco\t1 \r\n\n#2 Beco\nBeco 1")
  == ["Beco 1", "#2 Beco", "Beco 1"].map(address => Envelope { line: address, address })

test "a line with a | has an addressee, and whatever follows a second | is left out" {
  (line, addressee, address) = each(
    ("Ana|Beco 1", "Ana", "Beco 1"),
    ("Ana|Beco 1|Rocinha|22451-000", "Ana", "Beco 1"),
    ("|Beco 1|2", "", "Beco 1"),
    ("Ana||Beco 1", "Ana", ""),
    ("|", "", ""),
  )
  expect read_bag(line) == [Envelope { line, addressee, address }]
}

test "a bag with each kind of letter" {
  bag = read_bag("Beco 2\nAtalho 9 casa\nBeco 9\nbc. 10\nBeco 4\nBeco 5\nAtalho, nº 10")
  expect tried(bag) == """
    TRIAL ON A BAG OF 7 LETTERS
    ===========================

    Letters in each slot
      Pass 1: 4 in A, 3 in C (check)
      Pass 2: 2 in A, 1 in B, 1 in C

    Marta, 3 letters
      1  Beco 10        "bc. 10"
      1  Beco 10        "Atalho, nº 10"
      3  Beco 9 (casa)  "Atalho 9 casa"

    João, 1 letter
      4  Beco 2  "Beco 2"

    Check by hand, 3 letters
      "Beco 9" could be Beco 9 (bar) or Beco 9 (casa)
      "Beco 4" is for Beco 4, which is on nobody's walk
      "Beco 5" isn't on the map

    """
}

expect tried([]).ends_with("Pass 2: none\n\nCheck by hand, 0 letters\n")

test "the sample bag has mail for every door, and one letter more" {
  expect sample_bag(compile("lane A\n left 1, 2\ncarrier M\n up A"))
      .map(letter => letter.line)
      .sorted()
    == ["(illegible)", "A 1", "A 2"]
}

test "a letter that could be for many doors doesn't list them all" {
  doors = List.filled_by(60, at => "s/n (casa {at + 1})").join(", ")
  district = compile("lane Beco\n left {doors}\ncarrier M\n up Beco")
  expect printout(district, district.plan_for(3), read_bag("Beco s/n")).ends_with(
    `"Beco s/n" could be Beco s/n (casa 1) or Beco s/n (casa 2) or Beco s/n (casa 3) or 57 more`
      + "\n"
  )
}

test "a | in the walks file doesn't give the sample bag's letters an addressee" {
  district = compile("lane A|B\n left 1|2\ncarrier M\n up A B")
  expect printout(district, district.plan_for(3), sample_bag(district)).contains("M, 1 letter\n")
}

test "a sample letter has the addressee that its door is printed with" {
  district = compile("""
    lane A
      left 1
        home of Bia
      left s/n
        home of Rui, Ana|Lima, Eva
      left s/n
        home of Rui
    carrier M
      up A
    """)
  bag = sample_bag(district)
  expect bag.map(letter => letter.line).sorted()
    == ["(illegible)", "A 1", "A s/n", "Ana|Lima | A s/n"]
  expect printout(district, district.plan_for(3), bag)
    .contains(`2  A s/n [Ana|Lima]  "Ana|Lima | A s/n"`)
}

// These are all one address, and are printed in three ways.
table Plate | written: Str {
  usual     | "s/n"
  capitals  | "S/N"
  joined    | "sn"
}

data Doorway { plate: Plate, is_served: Bool }

test "warnings and doubts give a served door's stop just if another door is printed alike" (
  first: Plate,
  second: Doorway,
  more: List<Doorway>,
) {
  doors = [Doorway { plate: first, is_served: true }, second] + more
  lines = doors.map(door => " {if door.is_served { "left" } else { "right" }} {door.plate.written}")
  district = compile("lane A\n{lines.join("\n")}\ncarrier M\n down A, left side")
  warnings = rounds.printout(district)
  var named = List<Text>()
  for at, door in doors {
    title = "A {door.plate.written}"
    stop = "stop {doors[at..].count(other => other.is_served)}"
    has_stop = door.is_served and doors.count(other => other.plate == door.plate) > 1
    named.push(if has_stop { "{title} ({stop})" } else { title })

    place = if has_stop { "line {at + 2}, {stop}" } else { "line {at + 2}" }
    trouble = if door.is_served { "has no address to itself" } else { "is on nobody's walk" }
    expect warnings.contains("  {title} ({place}) {trouble}")
  }

  rest = if doors.size > 3 { " or {doors.size - 3} more" } else { "" }
  expect printout(district, district.plan_for(3), read_bag("A s/n"))
    .ends_with(" could be {named.first_items(3).join(" or ")}{rest}\n")
}

test "served doors that are printed alike are told apart by their stops" with scenarios {
  walks = """
    rack 4
    lane Beco A
      left s/n, 3, s/n
      right s/n
    carrier Marta
      down Beco A, left side
    """
  bag = """
    Beco A s/n
    Beco A 3
    """
  expect run_tool("w.walks --bag b.bag", walks, bag) == success("""
    ROUNDS
    ======

    Marta, 3 doors
      1  Beco A s/n
      2  Beco A 3
      3  Beco A s/n

    Warnings
      Beco A s/n (line 3, stop 3) has no address to itself, so its mail is checked by hand.
      Beco A s/n (line 3, stop 1) has no address to itself, so its mail is checked by hand.
      Beco A s/n (line 4) is on nobody's walk, so its mail is checked by hand.

    {how_to}

    PASS 1 OF 1
    ===========

    Slot labels
      A  Marta: Beco A 3
      B  CHECK BY HAND

    Lookup sheet
      Beco A
        3 → A        s/n → B (check)
      Anything else → B (check)

    Pickup order
      Empty B first, and keep that mail apart to check by hand.
      For Marta: A

    TRIAL ON A BAG OF 2 LETTERS
    ===========================

    Letters in each slot
      Pass 1: 1 in A, 1 in B (check)

    Marta, 1 letter
      2  Beco A 3  "Beco A 3"

    Check by hand, 1 letter
      "Beco A s/n" could be Beco A s/n (stop 3) or Beco A s/n (stop 1) or Beco A s/n
    """)
}

test "a title misses a forward, J.K. isn't JK, and nº after a word needs digits" with scenarios {
  walks = """
    rack 6
    lane Rua JK
      left casa A, casa 2
    lane Beco
      left 5
        forward Caio Melo to 9 on Beco
      left 9
    carrier Marta
      up Rua JK
      up Beco
    """
  bag = """
    Caio Melo | Beco 5
    Sr. Caio Melo | Beco 5
    Rua J.K. casa A
    Rua JK casa nº A
    Rua JK casa nº 2
    R. JK, casa A
    """
  expect run_tool("w.walks --only trial --bag b.bag", walks, bag) == success("""
    TRIAL ON A BAG OF 6 LETTERS
    ===========================

    Letters in each slot
      Pass 1: 1 in A, 1 in B, 1 in C, 1 in D, 2 in E (check)

    Marta, 4 letters
      1  Rua JK casa A  "R. JK, casa A"
      2  Rua JK casa 2  "Rua JK casa nº 2"
      3  Beco 5         "Sr. Caio Melo | Beco 5"
      4  Beco 9         "Caio Melo | Beco 5"

    Check by hand, 2 letters
      "Rua J.K. casa A" isn't on the map
      "Rua JK casa nº A" isn't on the map
    """)
}

test "the trial names three of the doors that a letter could be for, with any stops it needs"
    with scenarios {
  walks = """
    rack 3
    lane Vila
      left 1, casa nº 1, casa 1
      right s/n, s/n, s/n, s/n, s/n
    carrier Marta
      down Vila
    """
  bag = """
    Vila casa nº 1
    Vila casa 1
    Vila SN
    Vila nº 1
    """
  expect run_tool("w.walks --only trial --bag b.bag", walks, bag) == success("""
    TRIAL ON A BAG OF 4 LETTERS
    ===========================

    Letters in each slot
      Pass 1: 1 in A, 3 in B (check)

    Marta, 1 letter
      8  Vila 1  "Vila nº 1"

    Check by hand, 3 letters
      "Vila casa nº 1" could be Vila casa nº 1 or Vila casa 1
      "Vila casa 1" could be Vila casa nº 1 or Vila casa 1
      "Vila SN" could be Vila s/n (stop 5) or Vila s/n (stop 4) or Vila s/n (stop 3) or 2 more
    """)
}
