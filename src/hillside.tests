import ./district { compile }
import ./mistakes { complaint }

// One of the `lanes` has to go by A, so that the file can have a round.
fn hillside_of(lanes: Str) -> Hillside { compile("{lanes}\ncarrier M\n up A").map }

fn place(hillside: Hillside, lane: Str, name: Str) -> Size {
  line = Line { number: 9, text: "" }
  hillside.lanes.find(lane, line).find_place(name, line)
}

test "places keep the order of the file, whatever their numbers" {
  hillside = hillside_of("lane Beco = A\n left 30, 2A\n mark bica\n right s/n\n ahead 7")
  expect hillside.doors.map(door => door.main_address)
    == ["Beco 30", "Beco 2A", "Beco s/n", "Beco 7"]
  expect hillside.lanes.find("Beco", Line { number: 9, text: "" }).places[1..4]
    == [:door(DoorId(1), :left), :mark, :door(DoorId(2), :right)]
  expect place(hillside, "bc.", "Bica") == 2
}

test "a door has each of its numbers under each of its lane's names" {
  addresses =
    hillside_of("lane A = B\n left 21 = 7 (bar)").addresses.map(address => address.form.written())
  expect addresses.join(", ")
    == "A 21 (bar), A 7 (bar), A 21, A 7, B 21 (bar), B 7 (bar), B 21, B 7"
}

test "a name in the file has to settle which lane or place is meant" {
  hillside = hillside_of("lane A = C\n left 1 (bar), 1 (casa), 2 (bar), 2\nlane B = A = C")
  expect place(hillside, "A", "1 casa") == 1 and place(hillside, "A", "2") == 3
  expect place(hillside, "A", "1") fails Mistake { message: `"1" could mean 2 places on A`, .. }
  expect place(hillside, "A", "3") fails Mistake { message: `A has no door or mark called "3"`, .. }
  expect place(hillside, "C", "2") fails Mistake { message: `"C" could mean A or B`, .. }
  expect place(hillside, "D", "2") fails Mistake { line: 9, message: `no lane is called "D"` }
}

test "mistakes in a lane" {
  (source, line, message) = each(
    ("lane A\n left 1,", 2, "a name or a number is missing"),
    ("lane A\n left", 2, "a name or a number is missing"),
    ("lane A\n left 1 ()", 2, "a name or a number is missing"),
    ("lane A\n left 1 (bar, azul)", 2, `"1 (bar" should end with ")"`),
    ("lane A, B", 1, `"A, B" has a stray comma or parenthesis`),
    ("lane A\n left 1 same as B 2", 2, `expected "same as NUMBER on LANE"`),
    ("lane A\n left 1 same as 2 on B\nlane B\n left 2", 2, `no lane above this one is called "B"`),
    (
      "lane A = B\n left 2\nlane B\n left 1 same as 2 on B",
      4,
      `"B" means a lane that isn't above this one`,
    ),
    ("lane A = X\n left 2\nlane B = X\n left 1 same as 2 on X", 4, `"X" could mean A or B`),
    ("lane A\n mark bica\nlane B\n left 1 same as bica on A", 4, `"bica" is a mark, not a door`),
    (
      "lane A\n left same as 2",
      2,
      `expected "NUMBER same as NUMBER on LANE", but found "same as 2"`,
    ),
    ("lane A\n left 1, right 2", 2, `"right 2" needs a line of its own`),
    ("lane A\n middle 1", 2, "expected left, right, ahead or mark"),
    ("lane A\n left 1\n  left 2", 3, `expected "home of" or "forward" under a door`),
    ("lane A\n left 1, 3\n  left 2", 3, `nothing can be indented under "left 1, 3"`),
    ("lane A\nlane á", 2, `another lane's first name is "á", so put a different one first`),
  )
  expect complaint(source) == "{line}: {message}"
}

test "a mistake in a heading is reported in its turn" {
  heading = each("A", "C, D", "C =")
  expect complaint("lane A\n left 2\nlane B\n left 1 same as 2 on A\nlane {heading}")
    .starts_with("5: ")
  expect complaint("lane A\n left 2\nlane B\n left 1 same as 3 on A\nlane {heading}")
    .starts_with("4: ")
}

test "the format's own words aren't taken for a door's number" {
  doors = each("7, same as 2 on A", "7 Same as 2 on A", "7, right 4", "7, mark bica")
  expect complaint("lane A\n left 2\nlane B\n left {doors}").starts_with("4: ")
}

expect hillside_of("lane A\n left 9 left, 9 (right door), Mark 2").doors.size == 3

test "a side after a door's number, or same as in its note, is just part of its address" {
  hillside = hillside_of("lane Beco\n left 9\nlane A\n left 2, 4 right 1, 1 (same as 9 on Beco)")
  expect hillside.doors.map(door => door.main_address)
    == ["Beco 9", "A 2", "A 4 right 1", "A 1 (same as 9 on Beco)"]
}
