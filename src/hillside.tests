import ./outline { Mistake }

// Each heading is a lane's names.
fn hillside_of(source: Str) -> Hillside {
  var hillside = Hillside()
  lines = outline.parse(source)
  for line in lines { hillside.name_lane(line.text, line) }
  for line in lines { hillside.add_lane(line.text, line) }
  hillside
}

fn place(hillside: Hillside, lane: Str, name: Str) -> Size {
  line = Line { number: 9, text: "" }
  hillside.find_lane(lane, line).find_place(name, line)
}

test "places keep the order of the file, whatever their numbers" {
  hillside = hillside_of("Beco\n left 30, 2A\n mark bica\n right s/n\n ahead 7")
  expect hillside.doors.map(door => door.title) == ["Beco 30", "Beco 2A", "Beco s/n", "Beco 7"]
  expect hillside.lanes[0].places[1..4]
    == [:door(DoorId(1), :left), :mark, :door(DoorId(2), :right)]
  expect place(hillside, "bc.", "Bica") == 2
}

test "a door has each of its numbers under each of its lane's names" {
  addresses = hillside_of("A = B\n left 21 = 7 (bar)").addresses.map(address => address.written())
  expect addresses.join(", ")
    == "A 21 (bar), A 7 (bar), A 21, A 7, B 21 (bar), B 7 (bar), B 21, B 7"
}

test "a name in the file has to settle which lane or place is meant" {
  hillside = hillside_of("A = C\n left 1 (bar), 1 (casa), 2 (bar), 2\nB = A = C")
  expect place(hillside, "A", "1 casa") == 1 and place(hillside, "A", "2") == 3
  expect place(hillside, "A", "1") fails Mistake { message: `"1" could mean 2 places on A`, .. }
  expect place(hillside, "A", "3") fails Mistake { message: `A has no door or mark called "3"`, .. }
  expect place(hillside, "C", "2") fails Mistake { message: `"C" could mean A or B`, .. }
  expect place(hillside, "D", "2") fails Mistake { line: 9, message: `no lane is called "D"` }
}

test "mistakes in a lane" {
  (source, line, message) = each(
    ("A\n left 1,", 2, "a name or a number is missing"),
    ("A\n left", 2, "a name or a number is missing"),
    ("A\n left 1 ()", 2, "a name or a number is missing"),
    ("A\n left 1 (bar, azul)", 2, `"1 (bar" should end with ")"`),
    ("A, B", 1, `"A, B" has a stray comma or parenthesis`),
    ("A\n left 1 same as B 2", 2, `expected "same as NUMBER on LANE"`),
    ("A\n left 1 same as 2 on B\nB\n left 2", 2, `no lane above this one is called "B"`),
    ("A = B\n left 2\nB\n left 1 same as 2 on B", 4, `"B" means a lane that isn't above this one`),
    ("A = X\n left 2\nB = X\n left 1 same as 2 on X", 4, `"X" could mean A or B`),
    ("A\n mark bica\nB\n left 1 same as bica on A", 4, `"bica" is a mark, not a door`),
    ("A\n left same as 2", 2, `expected "NUMBER same as NUMBER on LANE", but found "same as 2"`),
    ("A\n left 1, right 2", 2, `"right 2" needs a line of its own`),
    ("A\n middle 1", 2, "expected left, right, ahead or mark"),
    ("A\n left 1\n  left 2", 3, `expected "home of" or "forward" under a door`),
    ("A\n left 1, 3\n  left 2", 3, `nothing can be indented under "left 1, 3"`),
    ("A\ná", 2, `another lane's first name is "á", so put a different one first`),
  )
  _ = hillside_of(source) catch mistake { expect mistake == Mistake { line, message } }
  expect hillside_of(source) fails Mistake { .. }
}

test "a mistake in a heading is reported in its turn" {
  heading = each("A", "C, D", "C =")
  expect hillside_of("A\n left 2\nB\n left 1 same as 2 on A\n{heading}") fails Mistake {
    line: 5,
    ..,
  }

  expect hillside_of("A\n left 2\nB\n left 1 same as 3 on A\n{heading}") fails Mistake {
    line: 4,
    ..,
  }
}

test "the format's own words aren't taken for a door's number" {
  doors = each("7, same as 2 on A", "7 Same as 2 on A", "7, right 4", "7, mark bica")
  expect hillside_of("A\n left 2\nB\n left {doors}") fails Mistake { line: 4, .. }
}

expect hillside_of("A\n left 9 left, 9 (right door), Mark 2").doors.size == 3
