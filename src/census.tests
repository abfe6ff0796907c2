import server/scenarios
import ./command { refusal, run_tool }
import ./district { compile }
import ./mistakes { complaint }

// Door 0 is A 1, with `lines` under it. Doors 1 to 3 are on a lane further down.
fn walks_with(lines: Str) -> Text {
  """
    lane A
     left 1
      {lines}
    lane B = Nick
     left 7 = 8, 14 (bar), 14 (capela)
     mark bica
     left 9 same as 1 on A
      home of Eva
    carrier M
     up A
    """
}

fn census_of(lines: Str) -> Census { compile(walks_with(lines)).census }

fn roll(census: Census) -> Text {
  census.residents.map(resident => "{resident.name.written} {Int(resident.door)}").join(", ")
}

test "a name is kept once for each door, as it's first written" {
  census = census_of("home of Ana de Lima, ÉVA\n  home of ANA LIMA\n  forward Ana Lima to 7 on B")
  expect roll(census) == "Ana de Lima 0, ÉVA 0, Ana Lima 1"
}

test "a forward's place and lane are looked up as in directions" {
  (reference, door) = each(("7 on B", 1), ("08 on nick", 1), ("14 bar on B", 2))
  census = census_of("forward Ana to {reference}")
  expect roll(census) == "Ana {door}, Eva 0"
  expect census.forwards.map(forward => (forward.from, forward.to)) == [(DoorId(0), DoorId(door))]
}

test "mistakes under a door" {
  (lines, message) = each(
    ("home of", "a name is missing"),
    ("home of Ana,", "a name is missing"),
    ("home of Ana, de -, Rui", "a name is missing"),
    ("forward dos to 7 on B", "a name is missing"),
    ("forward to 7 on B", `expected "forward NAME to PLACE on LANE"`),
    ("forward Ana to 7", `expected "forward NAME to PLACE on LANE"`),
    ("forward Ana to 7 (bar on B)", `expected "forward NAME to PLACE on LANE"`),
    ("forward Ana to 7 (bar on B) on C", `no lane is called "C"`),
    ("forward Ana, Rui to 7 on B", "forward each name on a line of its own"),
    ("forward Ana to 7 on C", `no lane is called "C"`),
    ("forward Ana to 2 on B", `B has no door or mark called "2"`),
    ("forward Ana to 14 on B", `"14" could mean 2 places on B`),
    ("forward Ana to bica on B", `"bica" is a mark, not a door`),
    ("forward Ana to 9 on B", "A 1 forwards Ana too"),
    ("home Ana", `expected "home of" or "forward" under a door`),
  )
  expect complaint(walks_with(lines)) == "3: {message}"
}

test "a door that forwards one name can be sent another" {
  source = "lane A\n left 1\n  forward Ana to 2 on A\n left 2\n  forward Rui to 1 on A"
  expect roll(compile("{source}\ncarrier M\n up A").census) == "Ana 1, Rui 0"
}

test "a chain of forwards is refused at its first line, whatever is wrong further down" {
  source = "lane A\n left 1\n  forward Ana to 2 on A\n left 2\n  forward ANA to {each(1, 3)} on A"
  expect complaint(source).starts_with("3: ")
}

test "residents stand only under a line that lists one door" {
  notice = each("home of Ana", "forward Ana to 1 on A")
  last = each(
    "{notice}",
    " {notice}",
    " left 2, 3\n  {notice}",
    " mark bica\n  {notice}",
    " left 2\n  home of Rui\n   {notice}",
    "rack 3\n {notice}",
    "carrier N\n {notice}",
    "carrier N\n up A\n  {notice}",
    "carrier N\n up A\n  at 1\n   {notice}",
  )
  source = "carrier M\n up A\nlane A\n left 1\n{last}"
  expect complaint(source).starts_with("{source.lines().size}: ")
}

test "residents under a line of two doors are refused" with scenarios {
  walks = """
    rack 4
    lane Rua Um
      left 2
        home of Ana Lima
      right 3, 5
        home of Bia Reis
    carrier Marta
      up Rua Um
    """
  expect run_tool("w.walks", walks)
    == refusal(1, `w.walks:6: nothing can be indented under "right 3, 5"`)
}

test "a forward to a door that forwards the same name is refused" with scenarios {
  walks = """
    rack 4
    lane Rua Um
      left 2
        forward Ana Lima to 4 on Rua Um
      left 4
        forward ANA DE LIMA to 6 on Rua Um
      left 6
    carrier Marta
      up Rua Um
    """
  expect run_tool("w.walks", walks) == refusal(1, "w.walks:4: Rua Um 4 forwards Ana Lima too")
}

test "only a comma separates two people's names" {
  name = each("Caio Melo e Ana Melo", "Caio Melo (Cacá)", "Caio Melo = Cacá")
  expect roll(census_of("home of {name}")) == "{name} 0, Eva 0"
  expect roll(census_of("forward {name} to 7 on B")) == "{name} 1, Eva 0"
}
