import ./district { compile }
import ./mistakes { complaint }
import ./outline

const some_lanes = """
  lane S = Stairs
    left 2
    right 1
    mark tap
    left 4
    right 3
    ahead 9
  lane A
    left 2
    right 1
    left 4
    right 3
  lane B
    left 1, 2
  lane Bare
  """

// A file that has these directions from its second line on. A semicolon in them starts a new line.
fn walks_with(directions: Str) -> Text {
  "carrier M\n {directions.replace(";", "\n ")}\n{some_lanes}"
}

// The doors that are passed, as in "S2 S1".
fn passed(directions: Str) -> Text {
  map = compile(walks_with("up S")).map
  doors = expand(outline.parse(directions.replace(";", "\n")), map.lanes)
  doors.map(door => map.door(door).main_address.replace(" ", "")).join(" ")
}

test "walks along one lane" {
  expect passed("up Stairs") == "S2 S1 S4 S3 S9"
  expect passed("down S, right side") == "S9 S3 S1"
  expect passed("up S, from 1, to 4") == "S1 S4"
  expect passed("down S, to tap") == "S9 S3 S4"
  expect passed("down S, from 4, to 4") == "S4"
  expect passed("up Bare") == ""
}

test "the other side is walked back the way one came" {
  expect passed("up S, left side;other side") == "S2 S4 S9 S9 S3 S1"
  expect passed("down S, right side, from 3;other side") == "S3 S1 S2 S4"
}

test "out and back" {
  expect passed("out and back A") == "A2 A1 A4 A3 A3 A4 A1 A2"
  expect passed("out and back A, right side first") == "A1 A3 A4 A2"
  expect passed("out and back A, left side") == "A2 A4 A4 A2"
  expect passed("out and back A, from 3, to 4") == "A3 A4 A4 A3"
}

test "detours nest, and are taken as their places are reached" {
  expect passed("up S, to 4; at tap;  up A, left side;   at 2;    down B;  other side")
    == "S2 S1 A2 B2 B1 A4 A3 A1 S4"
  expect passed("down A; at 2;  up B; at 4;  down B") == "A3 A4 B2 B1 A1 A2 B1 B2"
  expect passed("up A, left side; at 1;  up B;other side") == "A2 B1 B2 A4 A3 A1"
}

test "on a walk out and back, a detour is taken once, from its door's side" {
  expect passed("out and back A, left side first; at 1;  up B") == "A2 A4 A3 A1 B1 B2"
  expect passed("out and back A, to 1; at 2;  up B") == "A2 B1 B2 A1 A1 A2"
}

test "mistakes in directions" {
  expect complaint(walks_with("climb S")) == "2: expected up, down, out and back, or other side"
  expect complaint(walks_with("up S, left"))
    == `2: expected left side, right side, from or to, but found "left"`
  expect complaint(walks_with("up S, to 1, to 2")) == `2: "to 2" clashes with what comes before it`
  expect complaint(walks_with("up S, left side first"))
    == `2: "left side first" only goes with "out and back"`
  expect complaint(walks_with("up S, from 4, to 2")) == "2: that way is down S, not up"
  expect complaint(walks_with("down S, from 2, to 4")) == "2: that way is up S, not down"
  expect complaint(walks_with("up S; up A")) == `3: expected "at" and the place to turn off`
  expect complaint(walks_with("up S, to tap; at 9;  up A")) == `3: this walk doesn't pass "9"`
  expect complaint(walks_with("up S; at 9")) == `3: indent the directions for "9" under it`
}

test "other side is refused unless it follows a walk along one side" {
  before = each("", "up S", "out and back S, left side first", "up S, left side;other side")
  expect complaint(walks_with("{before};other side"))
    .ends_with("a walk up or down one side of a lane")
}
