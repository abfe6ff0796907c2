// Writes plain words as people might, and reads them back. This calls none of the program's code.
import random
import unicode

const accented = [
  ("esperanca", "Esperança"),
  ("joao", "João"),
  ("sabia", "Sabiá"),
  ("sao", "São"),
  ("ze", "Zé"),
]

const abbreviated = [("beco", "Bc"), ("ladeira", "Lad"), ("rua", "R"), ("travessa", "Tv")]

const signs = ["nº", "N°", "n.º", "No.", "número"]
const digits = ascii_set("0123456789")
const raised = "⁰¹²³⁴⁵⁶⁷⁸⁹"
const lowered = "₀₁₂₃₄₅₆₇₈₉"
const fractions = [("1 2", "½"), ("2 3", "⅔"), ("3 4", "¾")]

pub fn pick<T: Copy>(edit rng: random.Rng, choices: [T]) -> T { choices[rng.below(choices.size)] }

pub fn any_sign(edit rng: random.Rng) -> Text { pick(edit rng, signs) }

// Numbers of one to seven digits come up about equally often.
pub fn any_numbers(edit rng: random.Rng) -> Text {
  List.filled_by(rng.between(1, 4), _ => "{rng.below(10.pow(rng.between(1, 7)))}").join(" ")
}

// Each way to write a plain number, with or without a sign at its start and between any word and
// the digits that follow. The first has none added. In plain words a sign is "no", and "n" is an N.
pub fn ways_to_sign(number: Str) -> List<Text> {
  var ways: List<Text> = [""], previous = ""
  for word in number.words() {
    takes_sign = if previous.is_empty() {
      word != "no"
    } else {
      previous != "no" and not previous[0].is_digit() and word[0].is_digit()
    }

    if takes_sign { ways += ways.map(way => "{way} no") }
    ways = ways.map(way => "{way} {word}")
    previous = word
  }

  ways.map(way => copy way.trim())
}

expect ways_to_sign("9 casa 1") == ["9 casa 1", "no 9 casa 1", "9 casa no 1", "no 9 casa no 1"]

// Each way to write these plain words with N for nº, or nº for N, starting with none changed. In a
// door's number, nº only stands for the N of s/n.
pub fn ways_to_spell_n(plain: Str, is_number: Bool) -> List<Text> {
  var ways: List<Text> = [""], previous = ""
  for word in plain.words() {
    var choices: List<Text> = [word]
    if word == "no" { choices.push("n") }
    if word == "n" and (not is_number or previous == "s") { choices.push("no") }
    ways = choices.flat_map(choice => ways.map(way => "{way} {choice}"))
    previous = word
  }

  ways.map(way => copy way.trim())
}

expect ways_to_spell_n("no n 5 s n", true)
  == ["no n 5 s n", "n n 5 s n", "no n 5 s no", "n n 5 s no"]

const staircases: List<Text> = ["escadaria", "escadinha", "escada", "escadao", "esc"]

// A plain name with another first word, or none if that isn't one of the `staircases`.
pub fn as_staircase(name: Str, kind: Str) -> Text? {
  first = name.cut(' ').0
  if staircases.has(first) { "{kind}{name[first.size..]}" } else { none }
}

// Whether a plain name is an Escadinha's, an Escada's or an Escadão's.
pub fn is_other_staircase(name: Str) -> Bool {
  name.cut(' ').0 is "escadinha" | "escada" | "escadao"
}

// The plain ways to write a lane's name, starting with this one. Esc. and Escadaria stand for each
// other, unless the abbreviation `is_shared`.
pub fn ways_to_name(lane: Str, is_shared: Bool) -> List<Text> {
  var names = Set.of([copy lane])
  if not is_shared and not is_other_staircase(lane) {
    names.extend(["escadaria", "esc"].filter_map(kind => as_staircase(lane, kind)))
  }

  names.keys().flat_map(name => ways_to_spell_n(name, is_number: false))
}

// `plain` is in lower case, with no accents and one space between its words.
pub fn respell(edit rng: random.Rng, plain: Str) -> Text {
  var words = " {plain} ", text = ""
  for (numbers, fraction) in fractions {
    if rng.chance(0.5) { words = words.replace(" {numbers} ", " {fraction} ") }
  }

  for at, word in words.words().list() {
    var spellings: List<Text> = [word, word.upper_ascii()]
    for (long, spelled) in accented {
      if word == long { spellings.push(spelled) }
    }

    for (long, short) in abbreviated {
      if word == long and at == 0 { spellings.push("{short}.") }
    }

    if word.to_int() is some(number) {
      spellings.push("0{word}")
      spellings.push(number.with_commas().replace(",", "."))
      small = pick(edit rng, [raised, raised, lowered]).char_list()
      spellings.push(word.bytes.map(digit => "{small[digit - '0']}").join(""))
    }

    spelled = pick(edit rng, spellings)
    if at > 0 { text += pick(edit rng, gaps_between(text, spelled)) }
    text += spelled
  }

  text
}

// What may stand between two words, and leave them two.
fn gaps_between(before: Str, after: Str) -> List<Text> {
  var gaps: List<Text> = [" ", " ", "-", "/"]
  last = shape(before.char_list()[before.char_count() - 1])
  if last != shape(after.char_list()[0]) or last is :fraction { gaps.push("") }

  // The walks file would take "n. 5" for nº 5.
  if before.lower_ascii().ends_with("n") { return gaps }

  gaps.push(". ")
  if not (last is :digit and leading_digits(after) == 3) { gaps.push(".") }

  gaps
}

type Shape = digit | raised | lowered | fraction | other

fn shape(char: Char) -> Shape {
  if char.is_digit() { return :digit }
  if raised.contains("{char}") { return :raised }
  if lowered.contains("{char}") { return :lowered }
  if fractions.any(((_, fraction)) => fraction == "{char}") { :fraction } else { :other }
}

fn leading_digits(text: Str) -> Size { text.skip(0, digits) }

// Undoes `respell`, and reads any sign as "no".
pub fn read(written: Str) -> Text {
  var text = unicode.lower(written)
  for sign in signs { text = text.replace(unicode.lower(sign), " no ") }
  for (plain, spelled) in accented { text = text.replace(unicode.lower(spelled), plain) }

  for (numbers, fraction) in fractions { text = text.replace(fraction, " {numbers} ") }

  var spaced = "", last = Shape.other
  for (at, char) in unicode.char_indices(text) {
    if last is :digit and char == '.' and leading_digits(text[at + 1..]) == 3 { continue }
    if shape(char) != last { spaced += " " }
    spaced += if (raised.char_list().find(char) else lowered.char_list().find(char))
        is some(digit) {
      "{digit}"
    } else if char is '0'..='9' | 'a'..='z' {
      "{char}"
    } else {
      " "
    }

    last = shape(char)
  }

  var words = spaced.words().map(word => if word.to_int() is some(n) { "{n}" } else { copy word })
  for (long, short) in abbreviated {
    if words.first() == short.lower_ascii() { words[0] = long }
  }

  words.join(" ")
}

const linking_words: List<Text> = ["da", "das", "de", "do", "dos"]

// Like `respell`, for a person's name, which may also gain linking words.
pub fn respell_name(edit rng: random.Rng, plain: Str) -> Text {
  linked = if rng.chance(0.3) {
    plain.replace(" ", " {pick(edit rng, linking_words)} ")
  } else {
    copy plain
  }

  respell(edit rng, linked)
}

pub fn read_name(written: Str) -> Text {
  read(written).words().filter(word => not linking_words.has(word)).join(" ")
}

// A letter's addressee, which is empty if it has none, and its address, both in plain words.
pub fn read_letter(letter: Str) -> (Text, Text) {
  parts = letter.split('|').list()
  if parts.size == 1 { ("", read(letter)) } else { (read_name(parts[0]), read(parts[1])) }
}

test "what's respelled reads back the same" (seed: u32) {
  var rng = random.new(seed)
  expect read(respell(edit rng, "travessa sao joao 8 a")) == "travessa sao joao 8 a"
  expect read("{respell(edit rng, "rua 1")}, {any_sign(edit rng)}2-03") == "rua 1 no 2 3"
  expect read_name(respell_name(edit rng, "joao sabia lima")) == "joao sabia lima"
}

expect read("1.200.050 1.20 1.2000 1. 200 1-200") == "1200050 1 20 1 2000 1 200 1 200"
expect read("5² 12½ 1²³4 5².200 ¹₂") == "5 2 12 1 2 1 23 4 5 2 200 1 2"
