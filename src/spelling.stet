// Decides which differences in the writing of an address don't matter.
import text_search
import unicode

// Two addresses with the same key are read as the same address. The key ignores case, accents,
// punctuation, leading zeros and the usual abbreviations. It never corrects a misspelling, since
// that would be a guess.
pub fn key(written: Str) -> Text {
  // The º is dropped before it can turn into a letter, since people also type it as a degree sign.
  plain = text_search.fold(unicode.nfkd(written.replace("º", " ")))
  var words = split_words(plain)
  for edit word in words { word = standard_word(word) }

  // Only the first word can be the kind of lane. In "Rua R", the R is its name.
  if not words.is_empty() { words[0] = kind_of_lane(words[0]) }

  words.join(" ")
}

// Reads "casa nº 5" as "casa 5", or returns none if no number has such a sign before it. A bare N
// stays, since N5 may be house 5 of block N.
pub fn without_signs(name: Str) -> Text? {
  var shorter = "", kept = 0
  for start, byte in name.bytes {
    if byte is not ('n' | 'N') or (start > 0 and name[start - 1] != ' ') { continue }
    end = start + (name.bytes[start..].find_where(next => next.is_digit()) else break)
    sign = name[start..end]
    if sign.trim_chars(ascii_set(" -")).size > 1 and key(sign) == "n" {
      shorter += name[kept..start]
      kept = end
    }
  }

  if kept == 0 { none } else { shorter + name[kept..] }
}

// Returns the runs of letters and the runs of digits, so that 12A, 12-A and 12 A come out alike.
fn split_words(text: Str) -> List<Text> {
  var words = List<Text>(), previous = CharKind.separator
  for char in text.chars {
    kind = kind_of_char(char)
    if kind is not :separator {
      if kind != previous { words.push("") }
      words[words.size - 1].push_char(char)
    }

    previous = kind
  }

  words
}

type CharKind = letter | digit | separator

fn kind_of_char(char: Char) -> CharKind {
  if unicode.is_digit(char) {
    :digit
  } else if unicode.is_letter(char) {
    :letter
  } else {
    :separator
  }
}

fn standard_word(word: Str) -> Text {
  match word {
    "no" | "nr" | "num" | "numero" => "n"
    "sn" => "s n"  // This is s/n, for sem número.
    else => word[min(word.skip(0, "0"), word.size - 1)..]
  }
}

fn kind_of_lane(word: Str) -> Text {
  match word {
    "al" => "alameda"
    "av" => "avenida"
    "bc" | "bco" => "beco"
    "cam" => "caminho"
    "esc" => "escadaria"
    "est" | "estr" => "estrada"
    "lad" | "ld" => "ladeira"
    "lg" | "lgo" => "largo"
    "pc" | "pca" => "praca"
    "r" => "rua"
    "trav" | "tv" => "travessa"
    else => word
  }
}

// A sort key that puts names in alphabetical order and numbers in numerical order: 8, 8A, 10.
pub fn listing_order(written: Str) -> List<(Bool, Int, Text)> {
  key(written).words().map(word => {
    is_number = word[0].is_digit()
    (not is_number, if is_number { word.size } else { 0 }, copy word)
  })
}
