// The plain-text layout that the parts of the printout share.
import unicode

pub fn heading(title: Str) -> Text { "{title}\n{"=".repeat(unicode.display_width(title))}\n" }

pub fn indented(text: Str) -> Text { text.lines().map(line => "  {line}\n").join("") }

// A blank line, then a title with its text below it.
pub fn section(title: Str, body: Str) -> Text { "\n{title}\n{indented(body)}" }
