// The plain-text layout that the parts of the printout share.
import unicode

pub fn heading(title: Str) -> Text { "{title}\n{"=".repeat(unicode.display_width(title))}\n" }

pub fn indented(text: Str) -> Text { text.lines().map(line => "  {line}\n").join("") }

// A blank line, then a title with its text below it.
pub fn section(title: Str, body: Str) -> Text { "\n{title}\n{indented(body)}" }

// Slots are lettered, so that they aren't mistaken for house numbers: A to Z, then AA, AB and so
// on.
pub fn slot_name(slot: Int) -> Text {
  letter = Char(u8(Int('A') + slot % 26))
  if slot < 26 { "{letter}" } else { "{slot_name(slot / 26 - 1)}{letter}" }
}

expect [0, 25, 26, 701, 702].map(slot => slot_name(slot)) == ["A", "Z", "AA", "ZZ", "AAA"]
