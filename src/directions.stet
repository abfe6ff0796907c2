// Expands a carrier's nested directions into the doors that they pass.
import ./address { DoorId }
import ./lanes { Lane, Lanes }
import ./outline { Line }

// A door is listed each time that it's passed on a side that the carrier is working.
pub fn expand(directions: [Line], lanes: Lanes) -> List<DoorId> {
  var passed = List<DoorId>()
  follow(directions, lanes, edit passed)
  passed
}

type Sides = left | right | both

// A stretch of one lane, walked one way. `path` has the positions of its places, in that order.
data Leg { lane: read Lane, path: List<Size>, sides: Sides }

// Directions to follow on reaching the place at this position in the lane.
data Detour { position: Size, directions: [Line] }

fn Leg.turned_around(take self, sides: Sides) -> Leg {
  Leg { lane: @lane, path: @path.reversed(), sides }
}

fn Leg.door_at(self, position: Size) -> DoorId? {
  :door(door, side) = @lane.places[position] else return none
  is_across = (@sides, side) is (:left, :right) | (:right, :left)
  if is_across { none } else { door }
}

fn follow(directions: [Line], lanes: Lanes, edit passed: List<DoorId>) {
  for index, line in directions {
    (out, back) = if line.text == "other side" {
      (other_side(directions[..index], line, lanes), none)
    } else {
      read_legs(line, lanes)
    }

    var outward = List<Detour>(), homeward = List<Detour>()
    for child in line.children {
      detour = read_detour(child, out)

      // A detour at a door waits for the leg that serves that door.
      waits = out.door_at(detour.position) is none
        and back is some(leg)
        and leg.door_at(detour.position) is not none
      if waits { homeward.push(detour) } else { outward.push(detour) }
    }

    walk(out, outward, lanes, edit passed)
    if back is some(leg) { walk(leg, homeward, lanes, edit passed) }
  }
}

fn walk(leg: Leg, detours: [Detour], lanes: Lanes, edit passed: List<DoorId>) {
  detours_at = detours.group_by(detour => detour.position)
  for position in leg.path {
    if leg.door_at(position) is some(door) { passed.push(door) }
    here = detours_at.get(position) else continue
    for detour in here { follow(detour.directions, lanes, edit passed) }
  }
}

// Retraces the last of the `earlier` directions, without its detours.
fn other_side(earlier: [Line], line: Line, lanes: Lanes) -> Leg {
  if earlier.last() is some(previous) and previous.text != "other side" {
    (leg, back) = read_legs(previous, lanes)
    if back is none and leg.sides is not :both {
      return leg.turned_around(if leg.sides is :left { :right } else { :left })
    }
  }

  fail line.mistake("\"other side\" has to follow a walk up or down one side of a lane")
}

fn read_detour(line: Line, leg: Leg) -> Detour {
  name = line.after("at") else fail line.mistake("expected \"at\" and the place to turn off")
  position = leg.lane.find_place(name, line)
  if not leg.path.has(position) { fail line.mistake("this walk doesn't pass \"{name}\"") }
  if line.children.is_empty() {
    fail line.mistake("indent the directions for \"{name}\" under it")
  }

  Detour { position, directions: line.children }
}

table Verb     | words: Str {
  up           | "up"
  down         | "down"
  out_and_back | "out and back"
}

table SideChoice | words: Str         | out: Sides | back: Sides {
  both           | "both sides"       | :both      | :both
  left           | "left side"        | :left      | :left
  right          | "right side"       | :right     | :right
  left_first     | "left side first"  | :left      | :right
  right_first    | "right side first" | :right     | :left
}

// Reads a line such as "up Escadão, left side, to bica" as a leg, and perhaps the leg back.
fn read_legs(line: Line, lanes: Lanes) -> (Leg, Leg?) {
  (verb, rest) = read_verb(line)
  parts = rest.split(',').map(part => part.trim())
  lane = lanes.find(parts[0], line)
  details = read_details(parts[1..], lane, line)
  sides = details.sides else :both
  out = Leg { lane, path: path_along(lane, verb, details, line), sides: sides.out }
  if verb is :out_and_back { return (out, out.turned_around(sides.back)) }
  if sides.out != sides.back {
    fail line.mistake("\"{sides.words}\" only goes with \"out and back\"")
  }

  (out, none)
}

fn read_verb(line: Line) -> (Verb, Str) {
  for verb in Verb.all {
    if line.after(verb.words) is some(rest) { return (verb, rest) }
  }

  fail line.mistake("expected up, down, out and back, or other side")
}

data Details { sides: SideChoice? = none, start: Size? = none, end: Size? = none }

fn read_details(parts: [Str], lane: Lane, line: Line) -> Details {
  var details = Details {}
  for part in parts {
    is_repeated = if part.strip_prefix("from ") is some(name) {
      replace(edit details.start, lane.find_place(name, line)) is not none
    } else if part.strip_prefix("to ") is some(name) {
      replace(edit details.end, lane.find_place(name, line)) is not none
    } else if SideChoice.all.first_where(choice => choice.words == part) is some(choice) {
      replace(edit details.sides, choice) is not none
    } else {
      fail line.mistake("expected left side, right side, from or to, but found \"{part}\"")
    }

    if is_repeated {
      fail line.mistake("\"{part}\" clashes with what comes before it")
    }
  }

  details
}

// Both ends are included.
fn path_along(lane: Lane, verb: Verb, details: Details, line: Line) -> List<Size> {
  if lane.places.is_empty() { return [] }

  top = lane.places.size - 1
  start = details.start else if verb is :down { top } else { 0 }
  end = details.end else if verb is :down { 0 } else { top }
  if verb is :up and start > end { fail line.mistake("that way is down {lane.name()}, not up") }
  if verb is :down and start < end { fail line.mistake("that way is up {lane.name()}, not down") }

  step = (end - start).sign()
  List<Size>.filled_by((end - start).abs() + 1, count => start + count * step)
}
