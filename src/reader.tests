// How Esc., N and nº are told apart, in the walks file, in the trial and on the sheets.
import random
import server/scenarios
import ./address { DoorId }
import ./command { how_to, refusal, run_tool, success }
import ./district { Candidates, compile }
import ./handwriting
import ./mistakes { complaint }
import ./sheets { first_sheet, short_sheets }

// Two lanes with these names. Each has a 5, and the first a 7 and the second a 9.
fn staircases(first: Str, second: Str) -> Text {
  "lane A = {first}\n left 5, 7\nlane B = {second}\n left 5, 9\ncarrier M\n up A\n up B"
}

test "Esc. is a nickname that an Escadaria and an Escadinha of one name share" with scenarios {
  walks = """
    rack 5
    lane Escadaria Azul
      left 5, 7
    lane Escadinha Azul
      left 5
        home of Ana Lima
      left 9
    carrier Marta
      up Escadaria Azul
      up Escadinha Azul
    """
  bag = """
    Esc. Azul 5
    ESC AZUL, nº 9
    Ana Lima | Esc. Azul 5
    Escadinha Azul 5
    Esc. Azul 7
    Escadaria Azul 5
    """
  expect run_tool("w.walks --bag b.bag", walks, bag) == success("""
    ROUNDS
    ======

    Marta, 4 doors
      1  Escadaria Azul 5
      2  Escadaria Azul 7
      3  Escadinha Azul 5
      4  Escadinha Azul 9

    {how_to}
    If the number has a cell with the addressee's name in brackets, use that cell.

    PASS 1 OF 1
    ===========

    Slot labels
      A  Marta: Escadaria Azul 5
      B  Marta: Escadaria Azul 7
      C  Marta: Escadinha Azul 5
      D  Marta: Escadinha Azul 9
      E  CHECK BY HAND

    Lookup sheet
      Esc. Azul
        5 → E (check)             5 [Ana Lima] → C          7 → B        9 → D
      Escadaria Azul
        5 → A        7 → B
      Escadinha Azul
        5 → C        9 → D
      Anything else → E (check)

    Pickup order
      Empty E first, and keep that mail apart to check by hand.
      For Marta: A, B, C, D

    RESIDENTS
    =========

    Ana Lima  Escadinha Azul 5  stop 3, Marta

    TRIAL ON A BAG OF 6 LETTERS
    ===========================

    Letters in each slot
      Pass 1: 1 in A, 1 in B, 2 in C, 1 in D, 1 in E (check)

    Marta, 5 letters
      1  Escadaria Azul 5  "Escadaria Azul 5"
      2  Escadaria Azul 7  "Esc. Azul 7"
      3  Escadinha Azul 5  "Ana Lima | Esc. Azul 5"
      3  Escadinha Azul 5  "Escadinha Azul 5"
      4  Escadinha Azul 9  "ESC AZUL, nº 9"

    Check by hand, 1 letter
      "Esc. Azul 5" could be Escadaria Azul 5 or Escadinha Azul 5
    """)
}

test "Esc. is shared under any of the lanes' names, and whichever the other staircase is" {
  other = each("Escadinha Azul", "ESCADA AZUL", "Escadão Azul", "Escadaria Azul = Escada Azul")
  district = compile(staircases("Escadaria Azul", other))
  expect district.destination("Esc. Azul {each("", "nº ")}5")
    == :check(:ambiguous(Candidates { first: [DoorId(0), DoorId(2)] }))
  expect district.destination("Esc. Azul 7") == :stop(1)
  expect district.destination("esc azul 9") == :stop(3)
}

test "names that are written in full keep to their own lanes" {
  district = compile(staircases("Escadaria Azul", "Escadinha Azul"))
  expect district.destination("Escadaria Azul 5") == :stop(0)
  expect district.destination("Escadinha Azul 5") == :stop(2)
  expect district.destination(each("Escadaria Azul 9", "Escadinha Azul 7")) == :check(:unknown)
}

test "nº in one of the names doesn't hide that they share Esc." {
  (first, second) = each(("Escadaria nº 2", "Escada 2"), ("Escadaria 2", "Escada nº 2"))
  district = compile(staircases(first, second))
  expect district.destination(each("Esc. 2, 5", "Esc. nº 2, 5")) is :check(:ambiguous(_))
}

test "Esc. means Escadaria unless another staircase has the same name" {
  (first, second) = each(
    ("Escadaria Azul", "Escadinha Azul Claro"),
    ("Esc. Azul", "Estrada Azul"),
    ("Escadaria Azul = Escadinha Azul", "C"),
    ("Escadinha Azul = Esc. Azul", "C"),
  )
  district = compile(staircases(first, second))
  expect district.destination(each("Esc. Azul 5", "Escadaria Azul 5")) == :stop(0)
  expect district.destination("Esc. Azul Claro 5") == :check(:unknown)
  expect compile(staircases("Escada Azul", "Escadinha Azul")).destination("Esc. Azul 7")
    == :check(:unknown)
}

test "a direction has to write in full a name whose Esc. is shared" with scenarios {
  walks = """
    rack 5
    lane Escadaria Azul
      left 5, 7
    lane Escada Azul
      left 5, 9
    carrier Marta
      up Escada Azul
      up Esc. Azul
    """
  expect run_tool("w.walks", walks)
    == refusal(1, `w.walks:8: "Esc. Azul" could mean more than one lane, so write it in full`)
}

test "a shared Esc. is refused wherever the file has it for a lane" {
  last = each(
    "lane Esc. Azul",
    "lane C = Esc. Azul",
    "lane C\n left 1 same as 7 on Esc. Azul",
    "lane C\n left 1\n  forward Ana to 7 on Esc. Azul",
    "carrier N\n up Esc. Azul",
  )
  source = "{staircases("Escadaria Azul", "Escadinha Azul")}\n{last}"
  expect complaint(source)
    == "{source.lines().size}: \"Esc. Azul\" could mean more than one lane, so write it in full"
}

expect complaint(staircases("Esc. Azul", "Escadinha Azul")).starts_with("1: ")

test "a shared Esc. stays on the short sheets while its Escadaria does, even if it's all checked" {
  lanes = "lane Escadaria Azul\n left 5\nlane Escada Azul\n left 5\nlane Beco\n left 1\ncarrier M"
  expect short_sheets("{lanes}\n up Escadaria Azul", 3)
    == ["Esc. Azul\n  5 → B (check)\nEscadaria Azul\n  5 → A\nAnything else → B (check)"]
  expect short_sheets("{lanes}\n up Beco", 3) == ["Beco\n  1 → A\nAnything else → B (check)"]
}

test "a row has the whole address where it matters how a longer name is abbreviated" {
  sheet = first_sheet("""
    lane Escadaria Azul
      left 1
    lane Escada Azul
      left 2-3
    lane Esc. Azul 2
      left 3
    carrier M
      up Esc. Azul 2
    """)
  expect sheet.cut_text("Esc. Azul 2\n").1 == """
      3 → B (check)             Escadaria azul 2 3 → A    nº 3 → A
    Anything else → B (check)

    """
}

test "an Escadaria's line has to be right for a longer name that begins with Esc." {
  walks = """
    lane Escadaria Azul
      left 1, 2
    lane Escada Azul Claro
      left 1, 2
    lane Escadaria Azul Claro
    carrier M
      up Escadaria Azul
      up Escada Azul Claro
    """
  expect short_sheets(walks, 3)[1] == """
    Esc. Azul Claro → B
    Escada Azul Claro → B
    Escadaria Azul
      1 → A        2 → A
    Anything else → set aside
    """
}

test "nº in the walks file doesn't hide that two doors share an address" {
  district =
    compile("lane A = X\n left nº 5\nlane Tv. nº 2 = X\n left 5\ncarrier M\n up A\n up Tv. 2")
  expect district.destination(each("X 5", "X nº 5")) is :check(:ambiguous(_))
  expect district.destination("A 5") == :stop(0) and district.destination("Tv. 2, 5") == :stop(1)
}

test "a nº after punctuation, before a letter or typed as № doesn't hide a shared address" {
  (signed, plain) = each(("casa-nº 1", "casa 1"), ("nº A5", "A5"), ("№ 5", "5"))
  district = compile("lane Vila\n left {signed}, {plain}\ncarrier M\n up Vila")
  expect district.destination("Vila {plain}") is :check(:ambiguous(_))
}

test "a letter doesn't go to whichever of two doors the file happens to write with nº" {
  walks = each(
    "lane A = Tv. 2\n left casa nº 1\nlane B = Tv. 2\n left casa 1",
    "lane A = Tv. nº 2\n left casa 1\nlane B = Tv. 2\n left casa 1",
  )
  district = compile("{walks}\ncarrier M\n up A\n up B")
  expect district.destination(each("Tv. 2, casa nº 1", "Tv. nº 2, casa 1")) is :check(_)
}

// Which of an address's numbers have a sign before them.
data Signs { lane: Bool, block: Bool, house: Bool, flat: Bool }

fn sign(is_written: Bool) -> Str {
  if is_written { "nº " } else { "" }
}

fn Signs.lane_name(self) -> Text { "Travessa {sign(@lane)}2" }

fn Signs.number(self) -> Text { "{sign(@block)}7 casa {sign(@house)}1 {sign(@flat)}3" }

test "wherever the file and the envelope put nº, doors that differ in nothing else aren't guessed" (
  first: Signs,
  second: Signs,
  envelope: Signs,
) {
  district = compile("""
    lane A = {first.lane_name()}
      left {first.number()}
    lane B = {second.lane_name()}
      left {second.number()}
    carrier M
      up A
      up B
    """)
  expect district.destination("{envelope.lane_name()}, {envelope.number()}") is :check(_)
  expect district.destination("{first.lane_name()}, {first.number()}") is :check(:ambiguous(_))
  expect district.destination("A {first.number()}") == :stop(0)
  expect district.destination("B {second.number()}") == :stop(1)
}

test "nº never stands for a door's letter N, though a bare N may stand for nº" with scenarios {
  walks = """
    rack 5
    lane Beco
      left N5
        home of Ana
      left 5, N7, s/n
    carrier Marta
      up Beco
    """
  bag = """
    Beco s/nº
    Ana | Beco nº 5
    Beco nº 7
    Beco N7
    Beco número 5
    Beco N5
    Ana | Beco N5
    Beco nº 5
    """
  expect run_tool("w.walks --bag b.bag --only trial", walks, bag) == success("""
    TRIAL ON A BAG OF 8 LETTERS
    ===========================

    Letters in each slot
      Pass 1: 1 in A, 3 in B, 1 in C, 1 in D, 2 in E (check)

    Marta, 6 letters
      1  Beco nº N5  "Ana | Beco N5"
      2  Beco 5      "Ana | Beco nº 5"
      2  Beco 5      "Beco número 5"
      2  Beco 5      "Beco nº 5"
      3  Beco N7     "Beco N7"
      4  Beco s/n    "Beco s/nº"

    Check by hand, 2 letters
      "Beco nº 7" isn't on the map
      "Beco N5" could be Beco nº N5 or Beco 5
    """)
}

const spelled_out = ["nº", "n°", "N.º", "no", "nr.", "num", "Número", "№"]

test "however nº is spelled out, it's never a door's letter N, on an envelope or in the file" {
  sign = each(spelled_out)
  (door, mention) = each(("N5", "{sign} 5"), ("casa N-2", "casa {sign} 2"), ("12 N", "12 {sign}"))
  lanes = "lane A\n left {door}\n"
  expect compile("{lanes}carrier M\n up A").destination("A {mention}") == :check(:unknown)

  last = each(
    " left 1\n  forward Ana to {mention} on A",
    "lane B\n left 1 same as {mention} on A",
    "carrier M\n up A, to {mention}",
  )
  expect complaint(lanes + last) == "4: A has no door or mark called \"{mention}\""
}

test "s/nº is still s/n, and nº still fits an N in a lane's name or a mark's" {
  sign = each(spelled_out)
  district = compile("""
    lane Rua N 1
      left {each("s/n", "SN", "s/nº")}, N5
      mark poste N2
      left 7
    carrier M
      up Rua {sign} 1, from s/{sign}, to poste {sign} 2
    """)
  expect district.route.stops.size == 2
  expect district.destination("Rua {each(sign, "n.")} 1 {each("s/{sign}", "s/n")}") == :stop(0)
  expect district.destination("Rua {sign} 1 N5") == :stop(1)
}

test "an N after a door's digits, or before its note, is a letter" with scenarios {
  walks = """
    rack 5
    lane Vila
      left 12 (1º andar)
        home of Ana Lima
      left 12-N (1º andar), 14 N (2º andar), N (2º andar)
    carrier Marta
      up Vila
    """
  bag = """
    Vila nº N (2º andar)
    Ana Lima | Vila 12-N (1º andar)
    Vila 14 (2º andar)
    Vila 14-N (2º andar)
    Vila 12N 1º andar
    Vila 12, 1º andar
    """
  expect run_tool("w.walks --bag b.bag --only trial", walks, bag) == success("""
    TRIAL ON A BAG OF 6 LETTERS
    ===========================

    Letters in each slot
      Pass 1: 1 in A, 2 in B, 1 in C, 1 in D, 1 in E (check)

    Marta, 5 letters
      1  Vila 12 (1º andar)    "Vila 12, 1º andar"
      2  Vila 12-N (1º andar)  "Ana Lima | Vila 12-N (1º andar)"
      2  Vila 12-N (1º andar)  "Vila 12N 1º andar"
      3  Vila 14 N (2º andar)  "Vila 14-N (2º andar)"
      4  Vila N (2º andar)     "Vila nº N (2º andar)"

    Check by hand, 1 letter
      "Vila 14 (2º andar)" isn't on the map
    """)
}

test "an N after a door's digits, or just before its note, sorts as an M does" {
  (doors, letters) = each(
    ("12 (1º andar), 12-X (1º andar)", ["12 X 1 andar", "12 1 andar", "nº 12X nº 1 andar"]),
    ("12 3, 12 X. 3", ["12 X 3", "12 3", "12 nº 3"]),
    ("X. (2), X2, 7", ["nº X (2)", "X", "2", "nº 2"]),
  )
  results = ["M", "N"].map(letter => {
    district = compile("lane A\n left {doors.replace("X", letter)}\ncarrier M\n up A")
    letters.map(written => district.destination("A {written.replace("X", letter)}"))
  })

  expect results[0] == results[1]
}

test "the rows tell a door's letter N from nº" {
  expect first_sheet("lane Beco\n left 5, N5\n left N7\ncarrier M\n up Beco") == """
    Beco
      5 → A        N5 → D (check)            N7 → C       nº N5 → B    N nº 5 → B
      nº N nº 5 → B
    Anything else → D (check)

    """
}

test "--short prints a shared Esc. and its Escadaria, and leaves off an unserved Escadinha"
    with scenarios {
  walks = """
    rack 3
    lane Escadaria Azul
      left 5
    lane Escadinha Azul
      left 5
    lane Beco
      left 1
    carrier Marta
      up Escadaria Azul
    """
  expect run_tool("w.walks --short --only passes", walks) == success("""
    {how_to}

    PASS 1 OF 1
    ===========

    Slot labels
      A  Marta: Escadaria Azul 5
      B  CHECK BY HAND

    Lookup sheet
      Esc. Azul
        5 → B (check)
      Escadaria Azul
        5 → A
      Anything else → B (check)

    Pickup order
      Empty B first, and keep that mail apart to check by hand.
      For Marta: A
    """)
}

test "a direction can't call door N5 nº 5" with scenarios {
  walks = """
    rack 3
    lane Beco
      left N5, 7
    carrier Marta
      up Beco, from nº 5
    """
  expect run_tool("w.walks", walks)
    == refusal(1, `w.walks:5: Beco has no door or mark called "nº 5"`)
}

test "a forward can't use an Esc. that's shared with a lane further down" with scenarios {
  walks = """
    rack 3
    lane Escadaria Azul
      left 5
    lane Beco
      left 1
        forward Ana to 5 on Esc. Azul
    lane Vila = Escadão Azul
      left 2
    carrier Marta
      up Beco
    """
  expect run_tool("w.walks", walks)
    == refusal(1, `w.walks:6: "Esc. Azul" could mean more than one lane, so write it in full`)
}

test abbreviated {
  "Escadinha Azul"      => "Esc. Azul"
  "ESCADÃO-do Zé"       => "Esc. do Zé"
  "'Escada' nº 2"       => "Esc. nº 2"
  "Esca\u{ad}daria2"    => "Esc. 2"
  "esc azul"            => "Esc. azul"
  "Escadaria"           => "Esc."
  "Escadas Azuis"       => none
  "Beco da Escada Azul" => none
}

test name_without_signs {
  "nº 5"            => "5"
  "N.º5A"           => "5A"
  "casa No. 1"      => "casa 1"
  "bloco nº 2 nr 3" => "bloco 2 3"
  "1.nº 200"        => "1. 200"
  "No. ½"           => "½"
  "N5"              => none
  "N - 5"           => none
  "bloco N/5"       => none
  "12N.3"           => none
  "N. Sra. da Paz"  => none
  "s/nº 2"          => none
  "Nova 5"          => none
  "Beco no Alto"    => none
}

expect name_without_signs("Quadra 3 n. 2") == "Quadra 3 2"

expect with_signs("14 (casa2)") == ["nº 14 (casa2)", "14 (casa nº 2)", "nº 14 (casa nº 2)"]
expect with_signs("2-3A") == ["nº 2-3A"]
expect with_signs("nº 5").is_empty()
expect with_signs("casa 1 ".repeat(100)).size == 15

type Sign = Int where 0 <= it < signs.size
type Gap = Int where 0 <= it < gaps.size
type Word = Int where 0 <= it < pieces.size

const signs = ["nº", "N°", "n.º", "№"]
const gaps = [" ", "-", "/", ".", " - "]
const pieces = ["5", "12A", "A", "N5", "casa", "Zé", "sa\u{303}no", "bloco B"]

test "a name reads the same once its signs are dropped, wherever they were" (
  parts: List<(Sign?, Word, Gap)>,
) {
  var written = "", plain = ""
  for (sign, word, gap) in parts {
    if sign is some(which) { written += "{signs[which]} " }
    written += "{pieces[word]}{gaps[gap]}"
    plain += "{pieces[word]}{gaps[gap]}"
  }

  expect loose_key(name_without_signs(written) else written) == loose_key(plain)
}

test "dropping signs keeps every digit" (name: Text, number: u8) {
  written = "{name} nº {number} {name}"
  shorter = name_without_signs(written) else panic("there is a sign")
  expect shorter.bytes.filter(byte => byte.is_digit())
    == written.bytes.filter(byte => byte.is_digit())
}

test "dropping a sign from between two numbers leaves them two" (seed: u32) {
  var rng = random.new(seed)
  for _ in 0..20 {
    (first, second) = (handwriting.any_numbers(edit rng), handwriting.any_numbers(edit rng))
    before = handwriting.respell(edit rng, first) + handwriting.pick(edit rng, gaps)
    written = "{before}{handwriting.any_sign(edit rng)} {handwriting.respell(edit rng, second)}"
    expect name_without_signs(written).map(shorter => Text(loose_key(shorter)))
      == "{first} {second}"
  }
}

test "nº has the same places in a number, however the number is written" (seed: u32) {
  var rng = random.new(seed)
  plain = handwriting.pick(edit rng, ["casa 1 2", "5 2 casa 3 4", "8 a 1200", "2 3 fundos"])
  written = handwriting.respell(edit rng, plain)
  expect with_signs(written).map(way => Text(loose_key(way)))
    == handwriting.ways_to_sign(plain)[1..].map(way => way.replace("no", "n"))
}

expect exact_words("Esc. N.º 1 n. 2, No 3 n° 4 SN")
  == ["esc", "nº", "1", "N", "2", "nº", "3", "nº", "4", "s", "N"]

fn check_exact_words(written: Str) {
  exact = exact_words(written)
  expect exact
      .map(word => copy loose_key("x {word}").text()[2..])
      .join(" ")
      .replace("escadaria", "esc")
    == loose_key(written).text().replace("escadaria", "esc")

  // A respelling is put together from these words, and has to read back as them.
  expect exact_words(exact.join(" ")) == exact
  number = place_key(written)
  expect number.loose == loose_key(written) and number.letters.all(at => exact[at] == "N")
}

test "the exact words of any text line up with its key" (written: Text) {
  check_exact_words(written)
}

test "the exact words of any character beside an N line up with its key" {
  for code in 0..0x3400 {
    char = Char.of(u32(code)) else continue
    check_exact_words("{char} n{char}5 {char}n.5 N {char}")
  }
}

// A number's loose key, with "N" for each of its door's letters.
fn letters_in_capitals(number: Str) -> Text {
  PlaceKey { loose, letters } = place_key(number)
  var parts = loose.text().words().map(word => copy word)
  for at in letters { parts[at] = parts[at].upper_ascii() }
  parts.join(" ")
}

test letters_in_capitals {
  "N5"              => "N 5"
  "nº N5"           => "n N 5"
  "n. 5"            => "n 5"
  "s/n (bloco N)"   => "s n bloco N"
  "12 n. 3"         => "12 N 3"
  "12 nº 3"         => "12 n 3"
  "12 (n. 3)"       => "12 n 3"
  "12-N (1º andar)" => "12 N 1 andar"
  "N. (2)"          => "N 2"
}

test "a № that an invisible character joins to the next word doesn't shift a door's letter N" {
  number = "№{each("\u{ad}", "\u{301}")}x-N"
  expect place_key(number) == PlaceKey { loose: "nox n", letters: [1] }
  expect compile("lane A\n left {number}\ncarrier M\n up A").destination("A {number}") == :stop(0)
}
