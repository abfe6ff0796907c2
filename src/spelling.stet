// Decides which differences in the writing of an address don't matter.
import unicode
import ./plain_text { simplified, split_words }

// A name or an address without the differences that seldom matter. It's what the walks file's own
// names are looked up by. It takes Esc. for Escadaria and N for nº, so it's too loose for an
// envelope or a door's number. reader.stet has the keys for those.
pub type LooseKey = distinct Text

// Ignores case, accents, punctuation, leading zeros and the usual abbreviations. It never corrects
// a misspelling, since that would be a guess.
pub fn loose_key(written: Str) -> LooseKey {
  var words = split_words(without_thousands_dots(simplified(written)))
  for edit word in words { word = standard_word(word) }

  // Only the first word can be the kind of lane. In "Rua R", the R is its name.
  if not words.is_empty() { words[0] = kind_of_lane(words[0]) }

  LooseKey(words.join(" "))
}

pub fn LooseKey.text(self) -> Str { Str(self) }

// A dot directly between a digit and exactly three digits marks thousands, as in 1.200.
pub fn without_thousands_dots(take plain: Text) -> Text {
  if not plain.has('.') { return plain }

  parts = plain.split('.').list()
  var text = copy parts[0]
  for at in 1..parts.size {
    (_, before) = unicode.split_suffix_where(parts[at - 1], char => unicode.is_digit(char))
    (after, _) = unicode.split_prefix_where(parts[at], char => unicode.is_digit(char))
    if before.is_empty() or after.char_count() != 3 { text += "." }
    text += parts[at]
  }

  text
}

pub fn standard_word(word: Str) -> Text {
  match word {
    "no" | "nr" | "num" | "numero" => "n"
    "sn" => "s n"  // This is s/n, for sem número.
    else => word[min(word.skip(0, "0"), word.size - 1)..]
  }
}

pub fn kind_of_lane(word: Str) -> Text {
  match word {
    "al" => "alameda"
    "av" => "avenida"
    "bc" | "bco" => "beco"
    "cam" => "caminho"
    "esc" => "escadaria"
    "est" | "estr" => "estrada"
    "lad" | "ld" => "ladeira"
    "lg" | "lgo" => "largo"
    "pc" | "pca" => "praca"
    "r" => "rua"
    "trav" | "tv" => "travessa"
    else => word
  }
}

// The ways to cut the key off after a word. The whole key is one of them.
pub fn LooseKey.beginnings(self) -> List<LooseKey> {
  key = @text()
  var found = List<LooseKey>()
  for end in 1..=key.size {
    if end == key.size or key[end] == ' ' { found.push(LooseKey(key[..end])) }
  }

  found
}
