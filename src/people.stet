// People's names, and which differences in the writing of one don't matter.
import ./plain_text { simplified, split_words }

// Two people's names match if they have the same key, and keys sort in alphabetical order.
pub type NameKey = distinct Text

// A person's name. No key is empty, so a letter with no addressee matches nobody.
pub type Name { pub readonly written: Text, pub readonly key: NameKey }
  claim @key == name_key(@written) and @key != ""

// Returns none if there's nothing to the name but punctuation and linking words.
pub fn Name.parse(written: Str) -> Name? {
  key = name_key(written)
  if key == "" { none } else { Name { written, key } }
}

// Unlike an address, a name has no abbreviations: the R of "R. Dias" isn't Rua.
pub fn name_key(written: Str) -> NameKey {
  var words = split_words(simplified(written))
  words.retain(word => word is not "da" | "das" | "de" | "do" | "dos")
  NameKey(words.join(" "))
}
