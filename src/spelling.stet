// Decides which differences in the writing of an address don't matter.
import unicode
import ./plain_text { simplified, split_words }

// Two addresses with the same key are read as the same address. The key ignores case, accents,
// punctuation, leading zeros and the usual abbreviations. It never corrects a misspelling, since
// that would be a guess. An envelope is read by a Reader, which knows where this is too loose.
pub fn key(written: Str) -> Text {
  var words = split_words(without_thousands_dots(simplified(written)))
  for edit word in words { word = standard_word(word) }

  // Only the first word can be the kind of lane. In "Rua R", the R is its name.
  if not words.is_empty() { words[0] = kind_of_lane(words[0]) }

  words.join(" ")
}

// A dot directly between a digit and exactly three digits marks thousands, as in 1.200.
pub fn without_thousands_dots(take plain: Text) -> Text {
  if not plain.has('.') { return plain }

  parts = plain.split('.').list()
  var text = copy parts[0]
  for at in 1..parts.size {
    (_, before) = unicode.split_suffix_where(parts[at - 1], char => unicode.is_digit(char))
    (after, _) = unicode.split_prefix_where(parts[at], char => unicode.is_digit(char))
    if before.is_empty() or after.char_count() != 3 { text += "." }
    text += parts[at]
  }

  text
}

pub fn standard_word(word: Str) -> Text {
  match word {
    "no" | "nr" | "num" | "numero" => "n"
    "sn" => "s n"  // This is s/n, for sem número.
    else => word[min(word.skip(0, "0"), word.size - 1)..]
  }
}

pub fn kind_of_lane(word: Str) -> Text {
  match word {
    "al" => "alameda"
    "av" => "avenida"
    "bc" | "bco" => "beco"
    "cam" => "caminho"
    "esc" => "escadaria"
    "est" | "estr" => "estrada"
    "lad" | "ld" => "ladeira"
    "lg" | "lgo" => "largo"
    "pc" | "pca" => "praca"
    "r" => "rua"
    "trav" | "tv" => "travessa"
    else => word
  }
}

// The ways to cut `key` off after a word. The whole key is one of them.
pub fn beginnings(key: Str) -> List<Text> {
  var found = List<Text>()
  for end in 1..=key.size {
    if end == key.size or key[end] == ' ' { found.push(key[..end]) }
  }

  found
}
