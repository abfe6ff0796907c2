// Simplifies what people write, and cuts it into words. Addresses and people's names both start
// here.
import text_search
import unicode

// Drops case and accents, and spells out symbols such as ½ and №.
pub fn simplified(written: Str) -> Text {
  // Most addresses have nothing more to them, and this saves time.
  if written.is_ascii() { return written.lower_ascii() }

  // The º is dropped before it can turn into a letter, since people also type it as a degree sign.
  // U+1CBC is unassigned, and is the one code that would change again if it were simplified twice.
  plain = written.replace("º", " ").replace("\u{1cbc}", " ")
  text_search.fold(unicode.nfkd(with_numbers_apart(plain)))
}

// Puts spaces around the ² of 5² and the ½ of 12½, which NFKD would turn into ordinary digits.
fn with_numbers_apart(take written: Text) -> Text {
  if not written.chars.any(char => is_symbol_with_digits(char)) { return written }

  var text = "", previous = Style.ordinary
  for char in written.chars {
    style = style_of(char)
    if style != previous or style is :alone { text += " " }
    text.push_char(char)
    previous = style
  }

  text
}

// Raised digits make a number with each other, as in 5²³, and so do lowered ones. Any other symbol
// that has digits in it, such as ½ or ②, stands alone.
type Style = ordinary | raised | lowered | alone

fn style_of(char: Char) -> Style {
  match char {
    '⁰' | '¹' | '²' | '³' | '⁴'..='⁹' => :raised
    '₀'..='₉' => :lowered
    else => if is_symbol_with_digits(char) { :alone } else { :ordinary }
  }
}

fn is_symbol_with_digits(char: Char) -> Bool {
  // Nearly every character is ASCII or an accented letter, and needs no looking up.
  if char.utf8_size() == 1 or char is 'À'..='ÿ' { return false }

  kind_of_char(char) is :separator and unicode.nfkd("{char}").bytes.any(byte => byte.is_digit())
}

// Returns the runs of letters and the runs of digits, so that 12A, 12-A and 12 A come out alike.
pub fn split_words(text: Str) -> List<Text> {
  var words = List<Text>(), previous = CharKind.separator
  for char in text.chars {
    kind = kind_of_char(char)
    if kind is not :separator {
      if kind != previous { words.push("") }
      words[words.size - 1].push_char(char)
    }

    previous = kind
  }

  words
}

// Cuts a name before each run of letters or digits, and keeps its punctuation.
pub fn written_words(name: Str) -> List<Text> {
  var words = List<Text>(), previous = CharKind.separator
  for char in unicode.nfc(name).chars {
    kind = kind_as_written(char)
    if words.is_empty() or (kind != previous and kind is not :separator) { words.push("") }
    words[words.size - 1].push_char(char)
    previous = kind
  }

  words
}

type CharKind = letter | digit | separator

fn kind_of_char(char: Char) -> CharKind {
  if unicode.is_digit(char) {
    :digit
  } else if unicode.is_letter(char) {
    :letter
  } else {
    :separator
  }
}

// The kind that a character has once it's simplified.
fn kind_as_written(char: Char) -> CharKind {
  match char {
    'º' => :separator
    '№' => :letter
    else => if is_symbol_with_digits(char) { :digit } else { kind_of_char(char) }
  }
}

pub fn begins_with_digit(word: Str) -> Bool {
  word.chars.first() is some(char) and kind_as_written(char) is :digit
}

// Whether nothing parts one of the `written_words` from the next, as with the 12 of 12A.
pub fn runs_on(word: Str) -> Bool {
  word.chars.all(char => kind_as_written(char) is not :separator)
}
