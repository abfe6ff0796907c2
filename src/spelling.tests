import random
import server/scenarios
import ./command { run_tool, success }
import ./handwriting

test "case, accents, punctuation and abbreviations don't matter" {
  written =
    each("Travessa São João 12A", "TV. SAO JOAO, 12-a", "trav  sa\u{303}o joa\u{303}o\u{a0}012 A.")
  expect loose_key(written) == "travessa sao joao 12 a"
}

test "each way to write nº is the same word" {
  expect loose_key("Beco {each("nº", "N°", "n.º", "n.", "No.", "número")} 5") == "beco n 5"
}

expect loose_key("s/nº") == loose_key("SN") and loose_key("s/n") == loose_key("SN")
expect loose_key("R. R 000") == "rua r 0"
expect loose_key(" -- ") == ""

// Different doors stay different.
expect loose_key("Rua 1, 23") != loose_key("Rua 12, 3")
expect loose_key("Rua Um 12") != loose_key("Rua Um 12A")
expect loose_key("Rua Um 10") != loose_key("Rua Um 1")

test loose_key {
  "1.200"         => "1200"
  "1.050.000A"    => "1050000 a"
  "1.200.5"       => "1200 5"
  "1.20"          => "1 20"
  "1.2000"        => "1 2000"
  "1. 200"        => "1 200"
  "1 .200"        => "1 200"
  "1..200"        => "1 200"
  "1º.200"        => "1 200"
  "1,200"         => "1 200"
  "1-200"         => "1 200"
  "5²"            => "5 2"
  "²5"            => "2 5"
  "5²³"           => "5 23"
  "5₂"            => "5 2"
  "12½"           => "12 1 2"
  "12¹\u{2044}₁₆" => "12 1 16"
  "½½"            => "1 2 1 2"
  "1.200²"        => "1200 2"
  "1.20²"         => "1 20 2"
  "5².200"        => "5 2 200"
  "５２"          => "52"
  "A.200"         => "a 200"
}

test "however some numbers are written, they're read as just those numbers" (seed: u32) {
  var rng = random.new(seed)
  for _ in 0..20 {
    numbers = handwriting.any_numbers(edit rng)
    expect loose_key(handwriting.respell(edit rng, numbers)).text() == numbers
  }
}

test "no character that has digits in it joins the ordinary digits beside it" {
  for code in 0..0x20000 {
    char = Char.of(u32(code)) else continue
    if unicode.is_digit(char) or not unicode.nfkd("{char}").bytes.any(byte => byte.is_digit()) {
      continue
    }

    expect loose_key("7{char}700").text() == "7 {loose_key("{char}")} 700"
  }
}

expect LooseKey("rua 1 20 ß").beginnings() == ["rua", "rua 1", "rua 1 20", "rua 1 20 ß"]
expect LooseKey("").beginnings().is_empty()

fn rua_um(rack: Int, doors: Str) -> Text {
  "rack {rack}\nlane Rua Um\n  left {doors}\ncarrier Marta\n  up Rua Um\n"
}

test "1.200 is door 1200, on an envelope and in the walks file" with scenarios {
  walks = rua_um(5, "1200, 1.350, 1-200, 1-20")
  bag = """
    Rua Um 1.20
    Rua Um 1. 200
    Rua Um 1350
    Rua Um, nº 1.200
    Rua Um 1-350
    Rua Um 1200
    """
  expect run_tool("w.walks --bag b.bag --only trial", walks, bag) == success("""
    TRIAL ON A BAG OF 6 LETTERS
    ===========================

    Letters in each slot
      Pass 1: 2 in A, 1 in B, 1 in C, 1 in D, 1 in E (check)

    Marta, 5 letters
      1  Rua Um 1200   "Rua Um, nº 1.200"
      1  Rua Um 1200   "Rua Um 1200"
      2  Rua Um 1.350  "Rua Um 1350"
      3  Rua Um 1-200  "Rua Um 1. 200"
      4  Rua Um 1-20   "Rua Um 1.20"

    Check by hand, 1 letter
      "Rua Um 1-350" isn't on the map
    """)
}

test "doors 1.200 and 1200 share a number" with scenarios {
  walks = rua_um(4, "1.200, 1200, 7")
  expect run_tool("w.walks --only rounds", walks) == success("""
    ROUNDS
    ======

    Marta, 3 doors
      1  Rua Um 1.200
      2  Rua Um 1200
      3  Rua Um 7

    Warnings
      Rua Um 1.200 (line 3) has no address to itself, so its mail is checked by hand.
      Rua Um 1200 (line 3) has no address to itself, so its mail is checked by hand.
    """)
}

test "a raised digit or a fraction doesn't join the digits beside it" with scenarios {
  walks = rua_um(5, "52, 12½, 121/2, 7-2")
  bag = "Rua Um 7²\nRua Um 5²\nRua Um 121/2\nRua Um 12 1/2\nRua Um 12½\nRua Um 52\n"
  expect run_tool("w.walks --bag b.bag --only trial", walks, bag) == success("""
    TRIAL ON A BAG OF 6 LETTERS
    ===========================

    Letters in each slot
      Pass 1: 1 in A, 2 in B, 1 in C, 1 in D, 1 in E (check)

    Marta, 5 letters
      1  Rua Um 52     "Rua Um 52"
      2  Rua Um 12½    "Rua Um 12 1/2"
      2  Rua Um 12½    "Rua Um 12½"
      3  Rua Um 121/2  "Rua Um 121/2"
      4  Rua Um 7-2    "Rua Um 7²"

    Check by hand, 1 letter
      "Rua Um 5²" isn't on the map
    """)
}
