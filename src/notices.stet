// Reads the lines under a door, which say who lives there and who has left.
import ./address { DoorId }
import ./names { Reference }
import ./outline { Line }
import ./people { Name }

// What one line says of the people that it names. If `moved_to` is none, they live at `door`.
// Otherwise it's where they went, which may be further down the file.
pub data Notice { door: DoorId, names: List<Name>, moved_to: Reference?, line: Line }

pub fn parse(line: Line, door: DoorId) -> Notice {
  notice = if line.after("home of") is some(list) {
    Notice {
      door,
      names: list.split(',').map(name => parse_name(name, line)),
      moved_to: none,
      line,
    }
  } else if line.after("forward") is some(rest) {
    (name, moved_to) = parse_forward(rest, line)
    Notice { door, names: [name], moved_to, line }
  } else {
    fail line.mistake("expected \"home of\" or \"forward\" under a door")
  }

  line.refuse_children()
  notice
}

fn parse_forward(written: Str, line: Line) -> (Name, Reference) {
  expected = "expected \"forward NAME to PLACE on LANE\""
  (name, some(rest)) = written.cut_text(" to ") else fail line.mistake(expected)
  reference = Reference.parse(rest) else fail line.mistake(expected)

  // Read as one name, a list would forward nobody's mail.
  if name.has(',') { fail line.mistake("forward each name on a line of its own") }

  (parse_name(name, line), reference)
}

fn parse_name(written: Str, line: Line) -> Name {
  Name.parse(written.trim()) else fail line.mistake("a name is missing")
}
