// What the walks file's own names mean, in a direction and after same as or forward.
import server/scenarios { CommandResult }
import ./command { refusal, run_tool, success }
import ./district { compile }
import ./mistakes { complaint }

// Runs a file in which Beco do Zé is a nickname above a "same as", and a name of `lower` below it.
fn run_with_lower_lane(lower: Str) -> CommandResult {
  walks = """
    rack 4
    lane Beco da Paz = Beco do Zé
      left 5, 7
    lane Rua Um
      left 2 same as 5 on Beco do Zé, 4
    lane {lower}
      left 5, 9
    carrier Marta
      up Beco da Paz
    carrier João
      up Rua Um
      up {lower.cut_text(" = ").0}
    """
  run_tool("w.walks", walks)
}

test "same as doesn't take a nickname above for a name that a lane below has too" with scenarios {
  expect run_with_lower_lane("Beco do Zé")
    == refusal(1, `w.walks:5: "Beco do Zé" means a lane that isn't above this one`)
  expect run_with_lower_lane("Beco das Flores = Beco do Zé")
    == refusal(1, `w.walks:5: "Beco do Zé" could mean Beco da Paz or Beco das Flores`)
}

test "after same as, a first name above wins over a nickname below" with scenarios {
  walks = """
    rack 4
    lane Beco do Zé
      left 5, 7
    lane Rua Um
      left 2 same as 5 on Beco do Zé, 4
    lane Beco das Flores = Beco do Zé
      left 9
    carrier Marta
      up Beco do Zé
      up Rua Um
      up Beco das Flores
    """
  expect run_tool("w.walks --only rounds", walks) == success("""
    ROUNDS
    ======

    Marta, 4 doors
      1  Beco do Zé 5
      2  Beco do Zé 7
      3  Rua Um 4
      4  Beco das Flores 9
    """)
}

type Name = a | b | c | d | x
type Position = Int where 0 <= it < 4

// Lanes a to d, each with its nicknames and a door 5. The one at `corner` also has `more`.
fn four_lanes(nicknames: [List<Name>; 4], corner: Position, more: Str) -> Text {
  var source = ""
  for at, others in nicknames {
    source += "lane {([Name.all[at]] + others).map(name => name.name).join(" = ")}\n"
    source += " left 5{if at == corner { more } else { "" }}\n"
  }

  source
}

// The door that a direction reaches on the lane of this name, if the name settles which that is.
fn door_by_direction(lanes: Str, name: Name) -> DoorId? {
  district = compile("{lanes}carrier M\n up {name.name}") catch _ { return none }
  district.route.stops[0].door
}

test "a name means the same lane after same as that it does in a direction" (
  nicknames: [List<Name>; 4],
) {
  for corner in 0..4 {
    for name in Name.all {
      listed = four_lanes(nicknames, corner, ", 2 same as 5 on {name.name}")
      source = "{listed}carrier M\n up {Name.all[corner].name}"
      meant = door_by_direction(four_lanes(nicknames, corner, ""), name)
      if meant is some(door) and Int(door) < corner {
        expect compile(source).route.stops[1].door == door
      } else {
        expect complaint(source).starts_with("{2 * corner + 2}: ")
      }
    }
  }
}

test "forward and same as accept a note that has the word on" with scenarios {
  walks = """
    rack 5
    lane Beco
      left 5
        forward Ana to 9 (house on stilts) on Beco
      left 9 (house on stilts), 9 (bar on the corner)
    lane Rua Um
      left 1 same as 9 (bar on the corner) on Beco
    carrier Marta
      up Beco
      up Rua Um
    """
  bag = """
    Rua Um 1
    Ana | Beco 5
    Beco 5
    """
  expect run_tool("w.walks --bag b.bag --only trial", walks, bag) == success("""
    TRIAL ON A BAG OF 3 LETTERS
    ===========================

    Letters in each slot
      Pass 1: 1 in A, 1 in B, 1 in C, 0 in D (check)

    Marta, 3 letters
      1  Beco 5                      "Beco 5"
      2  Beco 9 (house on stilts)    "Ana | Beco 5"
      3  Beco 9 (bar on the corner)  "Rua Um 1"

    Check by hand, 0 letters
    """)
}

type Keyword = on | to | from | at | forward | casa

// `first`, followed by each of the keywords and a letter.
fn with_keywords(first: Str, keywords: [Keyword]) -> Text {
  "{first}{keywords.map(keyword => " {keyword.name} x").join("")}"
}

test "forward and same as find any door that directions do, whatever words are in its names" (
  in_lane: List<Keyword>,
  in_number: List<Keyword>,
  in_note: List<Keyword>,
) {
  lane = with_keywords("Beco", in_lane)
  (number, note) = (with_keywords("9", in_number), with_keywords("bar", in_note))
  place = each("{number} ({note})", "{number} {note}")
  district = compile("""
    lane {lane}
      left {number} (loja), {number} ({note})
    lane Rua
      left 1 same as {place} on {lane}
      left 2
        forward Ana to {place} on {lane}
    carrier M
      up {lane}, from {place}
    """)
  expect district.route.stops.size == 1
  expect district.destination("Rua 1") == :stop(0)
  expect district.destination("Rua 2", "Ana") == :stop(0)
}
