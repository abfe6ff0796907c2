import random
import server/scenarios
import ./command { run_tool, success }
import ./handwriting

test "case, accents, punctuation and abbreviations don't matter" {
  written =
    each("Travessa São João 12A", "TV. SAO JOAO, 12-a", "trav  sa\u{303}o joa\u{303}o\u{a0}012 A.")
  expect key(written) == "travessa sao joao 12 a"
}

test "each way to write nº is the same word" {
  expect key("Beco {each("nº", "N°", "n.º", "n.", "No.", "número")} 5") == "beco n 5"
}

expect key("s/nº") == key("SN") and key("s/n") == key("SN")
expect key("R. R 000") == "rua r 0"
expect key(" -- ") == ""

// Different doors stay different.
expect key("Rua 1, 23") != key("Rua 12, 3")
expect key("Rua Um 12") != key("Rua Um 12A")
expect key("Rua Um 10") != key("Rua Um 1")

test key {
  "1.200"         => "1200"
  "1.050.000A"    => "1050000 a"
  "1.200.5"       => "1200 5"
  "1.20"          => "1 20"
  "1.2000"        => "1 2000"
  "1. 200"        => "1 200"
  "1 .200"        => "1 200"
  "1..200"        => "1 200"
  "1º.200"        => "1 200"
  "1,200"         => "1 200"
  "1-200"         => "1 200"
  "5²"            => "5 2"
  "²5"            => "2 5"
  "5²³"           => "5 23"
  "5₂"            => "5 2"
  "12½"           => "12 1 2"
  "12¹\u{2044}₁₆" => "12 1 16"
  "½½"            => "1 2 1 2"
  "1.200²"        => "1200 2"
  "1.20²"         => "1 20 2"
  "5².200"        => "5 2 200"
  "５２"          => "52"
  "A.200"         => "a 200"
}

test name_without_signs {
  "nº 5"            => "5"
  "N.º5A"           => "5A"
  "casa No. 1"      => "casa 1"
  "bloco nº 2 nr 3" => "bloco 2 3"
  "1.nº 200"        => "1. 200"
  "No. ½"           => "½"
  "N5"              => none
  "N - 5"           => none
  "bloco N/5"       => none
  "12N.3"           => none
  "N. Sra. da Paz"  => none
  "s/nº 2"          => none
  "Nova 5"          => none
  "Beco no Alto"    => none
}

expect with_signs("14 (casa2)") == ["nº 14 (casa2)", "14 (casa nº 2)", "nº 14 (casa nº 2)"]
expect with_signs("2-3A") == ["nº 2-3A"]
expect with_signs("nº 5").is_empty()
expect with_signs("casa 1 ".repeat(100)).size == 15

type Sign = Int where 0 <= it < signs.size
type Gap = Int where 0 <= it < gaps.size
type Word = Int where 0 <= it < words.size

const signs = ["nº", "N°", "n.º", "№"]
const gaps = [" ", "-", "/", ".", " - "]
const words = ["5", "12A", "A", "N5", "casa", "Zé", "sa\u{303}no", "bloco B"]

test "a name reads the same once its signs are dropped, wherever they were" (
  parts: List<(Sign?, Word, Gap)>,
) {
  var written = "", plain = ""
  for (sign, word, gap) in parts {
    if sign is some(which) { written += "{signs[which]} " }
    written += "{words[word]}{gaps[gap]}"
    plain += "{words[word]}{gaps[gap]}"
  }

  expect key(name_without_signs(written) else written) == key(plain)
}

test "dropping signs keeps every digit" (name: Text, number: u8) {
  written = "{name} nº {number} {name}"
  shorter = name_without_signs(written) else panic("there is a sign")
  expect shorter.bytes.filter(byte => byte.is_digit())
    == written.bytes.filter(byte => byte.is_digit())
}

// Numbers of one to seven digits come up about equally often.
fn any_numbers(edit rng: random.Rng) -> Text {
  List.filled_by(rng.between(1, 4), _ => "{rng.below(10.pow(rng.between(1, 7)))}").join(" ")
}

test "however some numbers are written, they're read as just those numbers" (seed: u32) {
  var rng = random.new(seed)
  for _ in 0..20 {
    numbers = any_numbers(edit rng)
    expect key(handwriting.respell(edit rng, numbers)) == numbers
  }
}

test "dropping a sign from between two numbers leaves them two" (seed: u32) {
  var rng = random.new(seed)
  for _ in 0..20 {
    (first, second) = (any_numbers(edit rng), any_numbers(edit rng))
    before = handwriting.respell(edit rng, first) + handwriting.pick(edit rng, gaps)
    written = "{before}{handwriting.any_sign(edit rng)} {handwriting.respell(edit rng, second)}"
    expect name_without_signs(written).map(shorter => key(shorter)) == "{first} {second}"
  }
}

test "no character that has digits in it joins the ordinary digits beside it" {
  for code in 0..0x20000 {
    char = Char.of(u32(code)) else continue
    if unicode.is_digit(char) or not unicode.nfkd("{char}").bytes.any(byte => byte.is_digit()) {
      continue
    }

    expect key("7{char}700") == "7 {key("{char}")} 700"
  }
}

test "nº has the same places in a number, however the number is written" (seed: u32) {
  var rng = random.new(seed)
  plain = handwriting.pick(edit rng, ["casa 1 2", "5 2 casa 3 4", "8 a 1200", "2 3 fundos"])
  written = handwriting.respell(edit rng, plain)
  expect with_signs(written).map(way => key(way))
    == handwriting.ways_to_sign(plain)[1..].map(way => way.replace("no", "n"))
}

expect beginnings("rua 1 20 ß") == ["rua", "rua 1", "rua 1 20", "rua 1 20 ß"]
expect beginnings("").is_empty()

test abbreviated {
  "Escadinha Azul"      => "Esc. Azul"
  "ESCADÃO-do Zé"       => "Esc. do Zé"
  "'Escada' nº 2"       => "Esc. nº 2"
  "Esca\u{ad}daria2"    => "Esc. 2"
  "esc azul"            => "Esc. azul"
  "Escadaria"           => "Esc."
  "Escadas Azuis"       => none
  "Beco da Escada Azul" => none
}

expect exact_words("Esc. N.º 1 n. 2, No 3 n° 4 SN")
  == ["esc", "nº", "1", "N", "2", "nº", "3", "nº", "4", "s", "N"]

fn check_exact_words(written: Str) {
  exact = exact_words(written)
  expect exact.map(word => copy key("x {word}")[2..]).join(" ").replace("escadaria", "esc")
    == key(written).replace("escadaria", "esc")

  // A respelling is put together from these words, and has to read back as them.
  expect exact_words(exact.join(" ")) == exact
  expect number_key(written).lower_ascii() == key(written)
}

test "the exact words of any text line up with its key" (written: Text) {
  check_exact_words(written)
}

test "the exact words of any character beside an N line up with its key" {
  for code in 0..0x3400 {
    char = Char.of(u32(code)) else continue
    check_exact_words("{char} n{char}5 {char}n.5 N {char}")
  }
}

test number_key {
  "N5"              => "N 5"
  "nº N5"           => "n N 5"
  "n. 5"            => "n 5"
  "s/n (bloco N)"   => "s n bloco N"
  "12 n. 3"         => "12 N 3"
  "12 nº 3"         => "12 n 3"
  "12 (n. 3)"       => "12 n 3"
  "12-N (1º andar)" => "12 N 1 andar"
  "N. (2)"          => "N 2"
}

expect name_without_signs("Quadra 3 n. 2") == "Quadra 3 2"

fn rua_um(rack: Int, doors: Str) -> Text {
  "rack {rack}\nlane Rua Um\n  left {doors}\ncarrier Marta\n  up Rua Um\n"
}

test "1.200 is door 1200, on an envelope and in the walks file" with scenarios {
  walks = rua_um(5, "1200, 1.350, 1-200, 1-20")
  bag = """
    Rua Um 1.20
    Rua Um 1. 200
    Rua Um 1350
    Rua Um, nº 1.200
    Rua Um 1-350
    Rua Um 1200
    """
  expect run_tool("w.walks --bag b.bag --only trial", walks, bag) == success("""
    TRIAL ON A BAG OF 6 LETTERS
    ===========================

    Letters in each slot
      Pass 1: 2 in A, 1 in B, 1 in C, 1 in D, 1 in E (check)

    Marta, 5 letters
      1  Rua Um 1200   "Rua Um, nº 1.200"
      1  Rua Um 1200   "Rua Um 1200"
      2  Rua Um 1.350  "Rua Um 1350"
      3  Rua Um 1-200  "Rua Um 1. 200"
      4  Rua Um 1-20   "Rua Um 1.20"

    Check by hand, 1 letter
      "Rua Um 1-350" isn't on the map
    """)
}

test "doors 1.200 and 1200 share a number" with scenarios {
  walks = rua_um(4, "1.200, 1200, 7")
  expect run_tool("w.walks --only rounds", walks) == success("""
    ROUNDS
    ======

    Marta, 3 doors
      1  Rua Um 1.200
      2  Rua Um 1200
      3  Rua Um 7

    Warnings
      Rua Um 1.200 (line 3) has no address to itself, so its mail is checked by hand.
      Rua Um 1200 (line 3) has no address to itself, so its mail is checked by hand.
    """)
}

test "a raised digit or a fraction doesn't join the digits beside it" with scenarios {
  walks = rua_um(5, "52, 12½, 121/2, 7-2")
  bag = "Rua Um 7²\nRua Um 5²\nRua Um 121/2\nRua Um 12 1/2\nRua Um 12½\nRua Um 52\n"
  expect run_tool("w.walks --bag b.bag --only trial", walks, bag) == success("""
    TRIAL ON A BAG OF 6 LETTERS
    ===========================

    Letters in each slot
      Pass 1: 1 in A, 2 in B, 1 in C, 1 in D, 1 in E (check)

    Marta, 5 letters
      1  Rua Um 52     "Rua Um 52"
      2  Rua Um 12½    "Rua Um 12 1/2"
      2  Rua Um 12½    "Rua Um 12½"
      3  Rua Um 121/2  "Rua Um 121/2"
      4  Rua Um 7-2    "Rua Um 7²"

    Check by hand, 1 letter
      "Rua Um 5²" isn't on the map
    """)
}
