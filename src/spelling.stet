// Decides which differences in the writing of an address don't matter.
import unicode
import ./plain_text { begins_with_digit, runs_on, simplified, split_words, written_words }

// Two addresses with the same key are read as the same address. The key ignores case, accents,
// punctuation, leading zeros and the usual abbreviations. It never corrects a misspelling, since
// that would be a guess. An envelope is read by a Reader, which knows where this is too loose.
pub fn key(written: Str) -> Text {
  var words = split_words(without_thousands_dots(simplified(written)))
  for edit word in words { word = standard_word(word) }

  // Only the first word can be the kind of lane. In "Rua R", the R is its name.
  if not words.is_empty() { words[0] = kind_of_lane(words[0]) }

  words.join(" ")
}

// The words of `key`, except that Esc. stays "esc", and that each "n" is "nº" if it's spelled out
// and "N" if it's bare.
pub fn exact_words(written: Str) -> List<Text> {
  var words = List<Text>()
  for part in without_thousands_dots(simplified(written.replace("º", "°"))).split_text("°") {
    // A ° came between the last word and this part.
    if words.last() == "N" { words[words.size - 1] = "nº" }

    for word in split_words(part) {
      for each in standard_word(word).words() {
        words.push(if each != "n" { each } else if word is "n" | "sn" { "N" } else { "nº" })
      }
    }
  }

  if words.first() is some(first) and first != "esc" { words[0] = kind_of_lane(first) }

  words
}

// Like `key`, for a door's number as the walks file has it. The door's letter N is "N", while a
// sign or the end of s/n is "n".
pub fn number_key(number: Str) -> Text {
  plain = key(number)

  // Most numbers have no N but those of nº and s/n, and this saves time.
  if not has_lone_n(plain) or not has_lone_n(key(number.replace("nº", " x "))) { return plain }

  written = written_words(number)
  var spelled_out = ""
  for at, word in written {
    spelled_out += if is_sign_in_number(written, at) { "{word}°" } else { word }
  }

  var words = plain.words().map(word => copy word)
  for at, word in exact_words(spelled_out) {
    if word == "N" and (at == 0 or words[at - 1] != "s") { words[at] = word }
  }

  words.join(" ")
}

fn has_lone_n(key: Str) -> Bool {
  key.has('n') and " {key} ".replace(" s n ", " ").contains(" n ")
}

pub fn is_abbreviated(name: Str) -> Bool { exact_words(name).first() == "esc" }

// Writes "Escadinha Azul" as "Esc. Azul", or returns none if the name isn't a staircase's.
pub fn abbreviated(name: Str) -> Text? {
  kind = copy key(name).cut(' ').0
  if kind is not "escadaria" | "escadinha" | "escada" | "escadao" { return none }

  words = written_words(name)
  var end = 1
  while end < words.size and key(words[..end].join("")).size < kind.size { end += 1 }
  "Esc. {words[end..].join("")}".trim_end()
}

// A dot directly between a digit and exactly three digits marks thousands, as in 1.200.
fn without_thousands_dots(take plain: Text) -> Text {
  if not plain.has('.') { return plain }

  parts = plain.split('.').list()
  var text = copy parts[0]
  for at in 1..parts.size {
    (_, before) = unicode.split_suffix_where(parts[at - 1], char => unicode.is_digit(char))
    (after, _) = unicode.split_prefix_where(parts[at], char => unicode.is_digit(char))
    if before.is_empty() or after.char_count() != 3 { text += "." }
    text += parts[at]
  }

  text
}

// Reads "Travessa nº 2" as "Travessa 2", or returns none if the name has no such sign.
pub fn name_without_signs(name: Str) -> Text? { without_signs(name, is_sign) }

// Like `name_without_signs`, for a door's number or its note.
pub fn number_without_signs(number: Str) -> Text? { without_signs(number, is_sign_in_number) }

fn without_signs(written: Str, is_dropped: fn([Text], Size) -> Bool) -> Text? {
  words = written_words(written)
  var kept = List<Text>()
  for at, word in words {
    if not is_dropped(words, at) {
      kept.push(word)
    } else if kept.last() is some(before) and would_merge(before, words[at + 1]) {
      kept[kept.size - 1] += " "
    }
  }

  if kept.size == words.size { none } else { kept.join("") }
}

// With nothing in place of its sign, "1.nº 200" would turn into 1.200.
fn would_merge(before: Str, after: Str) -> Bool { key(before + after) != key("{before} {after}") }

// Each place for a sign doubles the ways to write a number, so only the first four are used.
const max_ways = 16

// The ways to add nº to a door's number: at its start, or where digits follow a word in it.
pub fn with_signs(number: Str) -> List<Text> {
  words = written_words(number)
  var ways: List<Text> = [""]
  for at, word in words {
    if ways.size < max_ways and has_room_for_sign(words, at) {
      ways += ways.map(way => if at == 0 { "nº " } else { "{way.trim_end()} nº " })
    }

    for edit way in ways { way += word }
  }

  ways.split_off(1)
}

fn has_room_for_sign(words: [Text], at: Size) -> Bool {
  if at == 0 { return not is_sign_in_number(words, 0) }

  begins_with_digit(words[at])
    and not begins_with_digit(words[at - 1])
    and not is_sign_in_number(words, at - 1)
}

// In a door's number, a bare N that follows its digits or comes just before its note is a letter,
// as in 12-N (1º andar).
fn is_sign_in_number(words: [Text], at: Size) -> Bool {
  if not is_sign(words, at) { return false }

  follows_digits = at > 0 and begins_with_digit(words[at - 1]) and not words[at - 1].has('(')
  not ((follows_digits or words[at].has('(')) and exact_words(words[at]) == ["N"])
}

// Whether the walks file means nº by this one of a name's `written_words`.
fn is_sign(words: [Text], at: Size) -> Bool {
  next = words.get(at + 1) else return false
  word = words[at]
  if key(word) != "n" { return false }

  // The N of "12N" or "s/n" belongs to what comes before it.
  if at > 0 {
    before = words[at - 1]
    if runs_on(before) { return false }
    if key(before) == "s" and not before.ends_with(" ") { return false }
  }

  // Without its º, it may be a word, as in "Beco no Alto". A bare N may be a block, as in N5.
  word.chars.any(char => char is 'º' | '°' | '№')
    or (begins_with_digit(next) and word.trim_chars(ascii_set(" -/")).size > 1)
}

fn standard_word(word: Str) -> Text {
  match word {
    "no" | "nr" | "num" | "numero" => "n"
    "sn" => "s n"  // This is s/n, for sem número.
    else => word[min(word.skip(0, "0"), word.size - 1)..]
  }
}

fn kind_of_lane(word: Str) -> Text {
  match word {
    "al" => "alameda"
    "av" => "avenida"
    "bc" | "bco" => "beco"
    "cam" => "caminho"
    "esc" => "escadaria"
    "est" | "estr" => "estrada"
    "lad" | "ld" => "ladeira"
    "lg" | "lgo" => "largo"
    "pc" | "pca" => "praca"
    "r" => "rua"
    "trav" | "tv" => "travessa"
    else => word
  }
}

// The ways to cut `key` off after a word. The whole key is one of them.
pub fn beginnings(key: Str) -> List<Text> {
  var found = List<Text>()
  for end in 1..=key.size {
    if end == key.size or key[end] == ' ' { found.push(key[..end]) }
  }

  found
}
