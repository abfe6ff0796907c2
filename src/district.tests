import ./mistakes { complaint }

const two_alleys = """
  rack 3
  carrier Marta
    out and back Beco A
  carrier João
    up Beco B, to 5
    down Beco A, from 1
  lane Beco A = Beco Novo
    left 1, 2
  lane Beco B = Beco Novo
    left 5, 2
  """

test "mail goes to a stop, or is checked for a reason" {
  district = compile(two_alleys)
  expect district.rack == 3 and district.route.carriers == ["Marta", "João"]
  expect district.destination("Beco Novo 5") == :stop(2)
  expect district.destination("Beco B 2") == :check(:unserved(DoorId(3)))
  expect district.destination("Beco B 1") == :check(:unknown)

  // Only one of these doors is served, but the letter may be for the other.
  expect district.destination("Beco Novo 2")
    == :check(:ambiguous(Candidates { first: [DoorId(1), DoorId(3)] }))
}

test "on an envelope, a lane's first name doesn't win over another's nickname" {
  district = compile("lane A\n left 1\nlane B = A\n left 1\ncarrier M\n up A\n up B")
  expect district.destination("A 1") is :check(:ambiguous(_))
  expect district.destination("B 1") == :stop(1)
}

test "a corner house is served once, and gets the mail for both its lanes" {
  district =
    compile("lane A\n left 1, 2\nlane B\n left 7 same as 2 on A, 8\ncarrier M\n up B\n up A")
  expect district.route.stops.size == 3
  expect district.destination("A 2") == :stop(0) and district.destination("B 7") == :stop(0)
  expect district.destination(each("A 7", "B 2")) == :check(:unknown)
}

expect compile(two_alleys).overlaps == [Stop { door: DoorId(0), carrier: 1 }]

test "mistakes at the top level" {
  expect complaint("") == "1: no carrier passes any door"
  expect complaint("street A") == "1: expected rack, lane or carrier"
  expect complaint("rack 3\nrack 3") == "2: the rack's size is given twice"
  expect complaint("carrier") == "1: the carrier's name is missing"
  expect complaint("carrier João\ncarrier joao") == "2: joao already has a round"
  expect complaint("rack {each("1", "-4", "six", "", "99999999999999999999")}")
    == "1: expected the number of slots, which must be at least 2"
}

// Doors 0 to 4 share s/n, and nobody serves door 4. Door 5 has a number.
const namesakes = """
  lane A
    left s/n
      home of Ana Lima, Rui Dias
      forward Eva to 9 on A
      forward Bia to s/n (bar) on A
    left s/n (bar)
      home of Rui Dias, Caio
    left s/n
      forward Eva to 9 on A
    left s/n (fim)
    right s/n
      home of Caio, Davi
    left 9
      forward Ivo to s/n (fim) on A
      forward Ivo to s/n (bar) on A
  carrier M
    up A, left side
  """

fn doubt_between(doors: [Int]) -> Destination {
  :check(:ambiguous(Candidates(doors.map(door => DoorId(door)))))
}

test "a name decides a letter only when it leaves one door" {
  district = compile(namesakes)
  expect district.destination("A s/n", "ANA DE LIMA") == :stop(0)
  expect district.destination("A s/n", "Davi") == :check(:unserved(DoorId(4)))
  expect district.destination("A s/n", "Rui Dias") == doubt_between([0, 1])
  expect district.destination("A s/n", "Caio") == doubt_between([1, 4])
  expect district.destination("A 9", "Ivo") == doubt_between([1, 3])
}

test "a door that counts twice is still one door" {
  district = compile(namesakes)
  expect district.destination("A s/n", "Eva") == :stop(4)
  expect district.destination("A s/n", "Bia") == :stop(1)
}

test "where no door counts, the address alone decides" {
  district = compile(namesakes)
  name = each("Ana", "A. Lima", "de", "")
  expect district.destination("A s/n", name) == doubt_between([0, 1, 2, 3, 4])
  expect district.destination("A 9", each(name, "Ana Lima")) == :stop(4)
  expect district.destination("A 8", "Ana Lima") == :check(:unknown)
}

test "a door takes room in the rack just if a letter can reach it" {
  district = compile("""
    lane A
      left s/n
        home of Ana, Rui
      left s/n
        home of Rui
      left 1, 2
    carrier M
      up A
    """)
  expect district.plan_for(3).codes == [0, none, 1, 2] and district.plan_for(3).passes.size == 2
}

test "of a mistake in a lane and one at the top level, the first in the file is reported" {
  (top, lane) = (each("rack 1", "street A"), "lane A\n middle 1")
  expect complaint("{top}\n{lane}") == complaint(top)
  expect complaint("{lane}\n{top}") == "2: expected left, right, ahead or mark"
}
