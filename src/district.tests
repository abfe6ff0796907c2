const two_alleys = """
  rack 3
  carrier Marta
    out and back Beco A
  carrier João
    up Beco B, to 5
    down Beco A, from 1
  lane Beco A = Beco Novo
    left 1, 2
  lane Beco B = Beco Novo
    left 5, 2
  """

test "mail goes to a stop, or is checked for a reason" {
  district = compile(two_alleys)
  expect district.rack == 3 and district.route.carriers == ["Marta", "João"]
  expect district.destination("Beco Novo 5") == :stop(2)
  expect district.destination("Beco B 2") == :check(:unserved(DoorId(3)))
  expect district.destination("Beco B 1") == :check(:unknown)

  // Only one of these doors is served, but the letter may be for the other.
  expect district.destination("Beco Novo 2")
    == :check(:ambiguous(Candidates { first: [DoorId(1), DoorId(3)] }))
}

test "on an envelope, a lane's first name doesn't win over another's nickname" {
  district = compile("lane A\n left 1\nlane B = A\n left 1\ncarrier M\n up A\n up B")
  expect district.destination("A 1") is :check(:ambiguous(_))
  expect district.destination("B 1") == :stop(1)
}

test "a corner house is served once, and gets the mail for both its lanes" {
  district =
    compile("lane A\n left 1, 2\nlane B\n left 7 same as 2 on A, 8\ncarrier M\n up B\n up A")
  expect district.route.stops.size == 3
  expect district.destination("A 2") == :stop(0) and district.destination("B 7") == :stop(0)
  expect district.destination(each("A 7", "B 2")) == :check(:unknown)
}

test "nº in the walks file doesn't hide that two doors share an address" {
  district =
    compile("lane A = X\n left nº 5\nlane Tv. nº 2 = X\n left 5\ncarrier M\n up A\n up Tv. 2")
  expect district.destination(each("X 5", "X nº 5")) is :check(:ambiguous(_))
  expect district.destination("A 5") == :stop(0) and district.destination("Tv. 2, 5") == :stop(1)
}

test "nor does a nº that follows punctuation, comes before a letter or is typed as №" {
  (signed, plain) = each(("casa-nº 1", "casa 1"), ("nº A5", "A5"), ("№ 5", "5"))
  district = compile("lane Vila\n left {signed}, {plain}\ncarrier M\n up Vila")
  expect district.destination("Vila {plain}") is :check(:ambiguous(_))
}

test "a letter doesn't go to whichever of two doors the file happens to write with nº" {
  walks = each(
    "lane A = Tv. 2\n left casa nº 1\nlane B = Tv. 2\n left casa 1",
    "lane A = Tv. nº 2\n left casa 1\nlane B = Tv. 2\n left casa 1",
  )
  district = compile("{walks}\ncarrier M\n up A\n up B")
  expect district.destination(each("Tv. 2, casa nº 1", "Tv. nº 2, casa 1")) is :check(_)
}

// Which of an address's numbers have a sign before them.
data Signs { lane: Bool, block: Bool, house: Bool, flat: Bool }

fn sign(is_written: Bool) -> Str {
  if is_written { "nº " } else { "" }
}

fn Signs.lane_name(self) -> Text { "Travessa {sign(@lane)}2" }

fn Signs.number(self) -> Text { "{sign(@block)}7 casa {sign(@house)}1 {sign(@flat)}3" }

test "wherever the file and the envelope put nº, doors that differ in nothing else aren't guessed" (
  first: Signs,
  second: Signs,
  envelope: Signs,
) {
  district = compile("""
    lane A = {first.lane_name()}
      left {first.number()}
    lane B = {second.lane_name()}
      left {second.number()}
    carrier M
      up A
      up B
    """)
  expect district.destination("{envelope.lane_name()}, {envelope.number()}") is :check(_)
  expect district.destination("{first.lane_name()}, {first.number()}") is :check(:ambiguous(_))
  expect district.destination("A {first.number()}") == :stop(0)
  expect district.destination("B {second.number()}") == :stop(1)
}

expect compile(two_alleys).overlaps == [Stop { door: DoorId(0), carrier: 1 }]

fn complaint(source: Str) -> Text {
  _ = compile(source) catch e { return "{e.line}: {e.message}" }
  ""
}

test "mistakes at the top level" {
  expect complaint("") == "1: no carrier passes any door"
  expect complaint("street A") == "1: expected rack, lane or carrier"
  expect complaint("rack 3\nrack 3") == "2: the rack's size is given twice"
  expect complaint("carrier") == "1: the carrier's name is missing"
  expect complaint("carrier João\ncarrier joao") == "2: joao already has a round"
  expect complaint("rack {each("1", "-4", "six", "", "99999999999999999999")}")
    == "1: expected the number of slots, which must be at least 2"
}

type Name = a | b | c | d | x
type Position = Int where 0 <= it < 4

// Lanes a to d, each with its nicknames and a door 5. The one at `corner` also has `more`.
fn four_lanes(nicknames: [List<Name>; 4], corner: Position, more: Str) -> Text {
  var source = ""
  for at, others in nicknames {
    source += "lane {([Name.all[at]] + others).map(name => name.name).join(" = ")}\n"
    source += " left 5{if at == corner { more } else { "" }}\n"
  }

  source
}

// The door that a direction reaches on the lane of this name, if the name settles which that is.
fn door_by_direction(lanes: Str, name: Name) -> DoorId? {
  district = compile("{lanes}carrier M\n up {name.name}") catch _ { return none }
  district.route.stops[0].door
}

test "a name means the same lane after same as that it does in a direction" (
  nicknames: [List<Name>; 4],
) {
  for corner in 0..4 {
    for name in Name.all {
      lanes = four_lanes(nicknames, corner, ", 2 same as 5 on {name.name}")
      source = "{lanes}carrier M\n up {Name.all[corner].name}"
      meant = door_by_direction(four_lanes(nicknames, corner, ""), name)
      if meant is some(door) and Int(door) < corner {
        expect compile(source).route.stops[1].door == door
      } else {
        expect complaint(source).starts_with("{2 * corner + 2}: ")
      }
    }
  }
}

// Doors 0 to 4 share s/n, and nobody serves door 4. Door 5 has a number.
const namesakes = """
  lane A
    left s/n
      home of Ana Lima, Rui Dias
      forward Eva to 9 on A
      forward Bia to s/n (bar) on A
    left s/n (bar)
      home of Rui Dias, Caio
    left s/n
      forward Eva to 9 on A
    left s/n (fim)
    right s/n
      home of Caio, Davi
    left 9
      forward Ivo to s/n (fim) on A
      forward Ivo to s/n (bar) on A
  carrier M
    up A, left side
  """

fn doubt_between(doors: [Int]) -> Destination {
  :check(:ambiguous(Candidates(doors.map(door => DoorId(door)))))
}

test "a name decides a letter only when it leaves one door" {
  district = compile(namesakes)
  expect district.destination("A s/n", "ANA DE LIMA") == :stop(0)
  expect district.destination("A s/n", "Davi") == :check(:unserved(DoorId(4)))
  expect district.destination("A s/n", "Rui Dias") == doubt_between([0, 1])
  expect district.destination("A s/n", "Caio") == doubt_between([1, 4])
  expect district.destination("A 9", "Ivo") == doubt_between([1, 3])
}

test "a door that counts twice is still one door" {
  district = compile(namesakes)
  expect district.destination("A s/n", "Eva") == :stop(4)
  expect district.destination("A s/n", "Bia") == :stop(1)
}

test "where no door counts, the address alone decides" {
  district = compile(namesakes)
  name = each("Ana", "A. Lima", "de", "")
  expect district.destination("A s/n", name) == doubt_between([0, 1, 2, 3, 4])
  expect district.destination("A 9", each(name, "Ana Lima")) == :stop(4)
  expect district.destination("A 8", "Ana Lima") == :check(:unknown)
}

test "a door takes room in the rack just if a letter can reach it" {
  district = compile("""
    lane A
      left s/n
        home of Ana, Rui
      left s/n
        home of Rui
      left 1, 2
    carrier M
      up A
    """)
  expect district.plan_for(3).codes == [0, none, 1, 2] and district.plan_for(3).passes.size == 2
}

// Two lanes with these names. Each has a 5, and the first a 7 and the second a 9.
fn staircases(first: Str, second: Str) -> Text {
  "lane A = {first}\n left 5, 7\nlane B = {second}\n left 5, 9\ncarrier M\n up A\n up B"
}

test "Esc. is shared under any of the lanes' names, and whichever the other staircase is" {
  other = each("Escadinha Azul", "ESCADA AZUL", "Escadão Azul", "Escadaria Azul = Escada Azul")
  district = compile(staircases("Escadaria Azul", other))
  expect district.destination("Esc. Azul {each("", "nº ")}5") == doubt_between([0, 2])
  expect district.destination("Esc. Azul 7") == :stop(1)
  expect district.destination("esc azul 9") == :stop(3)
}

test "names that are written in full keep to their own lanes" {
  district = compile(staircases("Escadaria Azul", "Escadinha Azul"))
  expect district.destination("Escadaria Azul 5") == :stop(0)
  expect district.destination("Escadinha Azul 5") == :stop(2)
  expect district.destination(each("Escadaria Azul 9", "Escadinha Azul 7")) == :check(:unknown)
}

test "nº in one of the names doesn't hide that they share Esc." {
  (first, second) = each(("Escadaria nº 2", "Escada 2"), ("Escadaria 2", "Escada nº 2"))
  district = compile(staircases(first, second))
  expect district.destination(each("Esc. 2, 5", "Esc. nº 2, 5")) is :check(:ambiguous(_))
}

test "everywhere else Esc. means Escadaria" {
  (first, second) = each(
    ("Escadaria Azul", "Escadinha Azul Claro"),
    ("Esc. Azul", "Estrada Azul"),
    ("Escadaria Azul = Escadinha Azul", "C"),
    ("Escadinha Azul = Esc. Azul", "C"),
  )
  district = compile(staircases(first, second))
  expect district.destination(each("Esc. Azul 5", "Escadaria Azul 5")) == :stop(0)
  expect district.destination("Esc. Azul Claro 5") == :check(:unknown)
  expect compile(staircases("Escada Azul", "Escadinha Azul")).destination("Esc. Azul 7")
    == :check(:unknown)
}

test "a shared Esc. is refused wherever the file has it for a lane" {
  last = each(
    "lane Esc. Azul",
    "lane C = Esc. Azul",
    "lane C\n left 1 same as 7 on Esc. Azul",
    "lane C\n left 1\n  forward Ana to 7 on Esc. Azul",
    "carrier N\n up Esc. Azul",
  )
  source = "{staircases("Escadaria Azul", "Escadinha Azul")}\n{last}"
  expect complaint(source)
    == "{source.lines().size}: \"Esc. Azul\" could mean more than one lane, so write it in full"
}

expect complaint(staircases("Esc. Azul", "Escadinha Azul")).starts_with("1: ")

const spelled_out = ["nº", "n°", "N.º", "no", "nr.", "num", "Número", "№"]

test "however nº is spelled out, it's never a door's letter N, on an envelope or in the file" {
  sign = each(spelled_out)
  (door, mention) = each(("N5", "{sign} 5"), ("casa N-2", "casa {sign} 2"), ("12 N", "12 {sign}"))
  lanes = "lane A\n left {door}\n"
  expect compile("{lanes}carrier M\n up A").destination("A {mention}") == :check(:unknown)

  last = each(
    " left 1\n  forward Ana to {mention} on A",
    "lane B\n left 1 same as {mention} on A",
    "carrier M\n up A, to {mention}",
  )
  expect complaint(lanes + last) == "4: A has no door or mark called \"{mention}\""
}

test "s/nº is still s/n, and nº still fits an N in a lane's name or a mark's" {
  sign = each(spelled_out)
  district = compile("""
    lane Rua N 1
      left {each("s/n", "SN", "s/nº")}, N5
      mark poste N2
      left 7
    carrier M
      up Rua {sign} 1, from s/{sign}, to poste {sign} 2
    """)
  expect district.route.stops.size == 2
  expect district.destination("Rua {each(sign, "n.")} 1 {each("s/{sign}", "s/n")}") == :stop(0)
  expect district.destination("Rua {sign} 1 N5") == :stop(1)
}

test "an N after a door's digits, or just before its note, sorts as an M does" {
  (doors, letters) = each(
    ("12 (1º andar), 12-X (1º andar)", ["12 X 1 andar", "12 1 andar", "nº 12X nº 1 andar"]),
    ("12 3, 12 X. 3", ["12 X 3", "12 3", "12 nº 3"]),
    ("X. (2), X2, 7", ["nº X (2)", "X", "2", "nº 2"]),
  )
  results = ["M", "N"].map(letter => {
    district = compile("lane A\n left {doors.replace("X", letter)}\ncarrier M\n up A")
    letters.map(written => district.destination("A {written.replace("X", letter)}"))
  })

  expect results[0] == results[1]
}

type Keyword = on | to | from | at | forward | casa

// `first`, followed by each of the keywords and a letter.
fn with_keywords(first: Str, keywords: [Keyword]) -> Text {
  "{first}{keywords.map(keyword => " {keyword.name} x").join("")}"
}

test "forward and same as find any door that directions do, whatever words are in its names" (
  in_lane: List<Keyword>,
  in_number: List<Keyword>,
  in_note: List<Keyword>,
) {
  lane = with_keywords("Beco", in_lane)
  (number, note) = (with_keywords("9", in_number), with_keywords("bar", in_note))
  place = each("{number} ({note})", "{number} {note}")
  district = compile("""
    lane {lane}
      left {number} (loja), {number} ({note})
    lane Rua
      left 1 same as {place} on {lane}
      left 2
        forward Ana to {place} on {lane}
    carrier M
      up {lane}, from {place}
    """)
  expect district.route.stops.size == 1
  expect district.destination("Rua 1") == :stop(0)
  expect district.destination("Rua 2", "Ana") == :stop(0)
}
