// Reads indented text as a tree of lines.
import printf
import unicode

// What's wrong with a walks file, in words for its author.
pub data Mistake { line: Int, message: Text }

// `text` has no comment, and single spaces between its words.
pub data Line { number: Int, text: Text, children: List<Line> = [] }

pub fn Line.mistake(self, message: Str) -> Mistake { Mistake { line: @number, message } }

// Returns the rest of the line, if it begins with these whole words.
pub fn Line.after(self, keyword: Str) -> Str? {
  rest = try @text.strip_prefix(keyword)
  if rest.is_empty() { rest } else { rest.strip_prefix(" ") }
}

pub fn Line.refuse_children(self) {
  if @children.first() is some(child) {
    fail child.mistake("nothing can be indented under \"{@text}\"")
  }
}

pub fn parse(source: Str) -> List<Line> {
  var rows = Deque<Row>()
  for index, written in source.trim_prefix("\u{feff}").lines() {
    if read_row(written, index + 1) is some(row) { rows.push_back(row) }
  }

  take_block(edit rows, 0)
}

data Row { indent: Size, line: Line }

fn read_row(written: Str, number: Int) -> Row? {
  (content, comment) = written.cut('#')
  words = unicode.words(content)
  if words.is_empty() { return none }

  // The # of "casa #2" is meant as nº, and as a comment it would hide the rest of the line.
  if comment?.chars.first() is some(next) and unicode.is_digit(next) {
    message = `write "nº" for a number, or put a space after the "#" for a comment`
    fail Mistake { line: number, message }
  }

  indent = content.skip(0, " ")
  if not content[indent..].starts_with(words[0]) {
    fail Mistake { line: number, message: "indent with plain spaces, not tabs" }
  }

  Row { indent, line: Line { number, text: printf.replace_control_chars(words.join(" ")) } }
}

fn take_block(edit rows: Deque<Row>, indent: Size) -> List<Line> {
  var block = List<Line>()
  while rows.first()?.indent is some(next_indent) and next_indent >= indent {
    row = rows.pop_front() else panic("there is a first row")
    var line = row.line
    if next_indent > indent {
      fail line.mistake("this doesn't line up with a line above it")
    }

    if rows.first()?.indent is some(inner) and inner > indent {
      line.children = take_block(edit rows, inner)
    }

    block.push(line)
  }

  block
}
