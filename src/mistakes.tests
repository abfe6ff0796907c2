// Says what a walks file is refused for.
import ./district { compile }

// The mistake's line and message, as in "2: expected rack, lane or carrier". It's empty if the file
// is accepted.
pub fn complaint(walks: Str) -> Text {
  _ = compile(walks) catch mistake { return "{mistake.line}: {mistake.message}" }
  ""
}
