// Checks what a walks file is refused for.
import ./district { compile }

pub fn complaint(source: Str) -> Text {
  _ = compile(source) catch e { return "{e.line}: {e.message}" }
  ""
}
