// Makes up a walks file, and writes down what it means at the same time. This calls none of the
// program's code. Every name is kept in plain words, and is respelled each time that it's written.
import random
import ./handwriting { any_sign, as_staircase, is_other_staircase, pick, respell, respell_name }

// There are few of each, so that many addresses are ambiguous. Some only collide once a lane and a
// number are joined, as "rua 1" and "2 3" do with "rua 1 2" and "3".
const lane_names: List<Text> = [
  "beco da paz",
  "escadaria do sabia",
  "ladeira 7 de abril",
  "rua",
  "rua n",
  "rua 1",
  "rua 1 2",
  "travessa sao joao",
  "vila esperanca",
]

// Every other hillside has some of these too, which may all be abbreviated to Esc.
const staircases: List<Text> = [
  "escadaria",
  "escadaria azul",
  "escadaria azul 2",
  "escada azul",
  "escadinha azul",
  "escadinha do sabia",
]

const nicknames: List<Text> = [
  "beco do ze", "escadao", "rua um", "beco da paz", "rua 1", "escadaria azul", "escadao azul",
]

const odd_numbers: List<Text> = ["2 3", "3", "3", "8 a", "9 fundos", "9", "casa 1", "s n"]

const look_alikes: List<Text> = [
  "1200", "1 200", "1 20", "1020", "1 2000", "52", "5 2", "1 1 2", "11 2",
]

// Some hillsides have many of these, where a door's letter N could be taken for nº.
const with_letter_n: List<Text> = ["n 3", "3", "casa n 1", "casa 1", "9 n", "9", "n", "n 2 3"]

const notes: List<Text> = ["bar", "fundos", "dona zica", "casa 2", "1 andar", "3"]

// There are few of these too, so that there are many namesakes.
pub const people: List<Text> = ["ana", "ana lima", "lima ana", "joao dias", "ze sabia"]

type Side = left | right | ahead

// A place with no door is a mark. The first of `names` is its main one.
data Place { names: List<Text>, door: Int?, side: Side }
data Lane { names: List<Text>, places: List<Place> }
pub data Address { lane: Text, number: Text, door: Int }
pub data Visit { carrier: Text, door: Int }
pub data Resident { name: Text, door: Int }
pub data Forward { name: Text, from: Int, to: Int }

// A line that lists just this door ends at this position in the source.
data Doorstep { end: Size, door: Int }

// `headings` has the names of every lane, even before it's in `lanes`. `visits` has the doors that
// the carriers pass, each as often as it's passed.
pub type World {
  rng: random.Rng,
  has_letter_n: Bool,
  headings: List<List<Text>> = [],
  lanes: List<Lane> = [],
  doorsteps: List<Doorstep> = [],
  pub readonly source: Text = "",
  pub readonly door_count: Int = 0,
  pub readonly addresses: List<Address> = [],
  pub readonly visits: List<Visit> = [],
  pub readonly residents: List<Resident> = [],
  pub readonly forwards: List<Forward> = [],
}

pub fn World.new(seed: u32) -> World {
  var world = World { rng: random.new(seed), has_letter_n: seed % 3 == 0 }
  lane_count = world.rng.between(1, 7)
  choices = if world.rng.chance(0.5) { lane_names + staircases } else { lane_names }
  for name in world.rng.sample(choices, lane_count) { world.add_heading(name) }
  for heading in copy world.headings { world.add_lane(heading) }
  for carrier in ["Marta", "João", "Dona Bia"].first_items(world.rng.below(3) + 1) {
    world.source += "carrier {carrier}\n"
    trip = world.directions(0)
    for line in trip.lines { world.source += " {line}\n" }
    for door in trip.doors { world.visits.push(Visit { carrier, door }) }
  }

  world
}

// The same hillside, with people living on it. `residents` has one for each time that a name is
// written, in the order of the file.
pub fn World.inhabited(seed: u32) -> World {
  var world = World(seed), source = "", copied = 0
  for doorstep in copy world.doorsteps {
    source += world.source[copied..doorstep.end]
    copied = doorstep.end
    for _ in 0..world.rng.below(4) {
      line = if world.rng.chance(0.3) {
        world.move_out(doorstep.door)
      } else {
        world.move_in(doorstep.door)
      }

      if line is some(text) { source += "  {text}\n" }
    }
  }

  world.source = source + world.source[copied..]
  world
}

fn World.move_in(edit self, door: Int) -> Text? {
  var written = List<Text>()
  for _ in 0..@rng.between(1, 2) {
    name = pick(edit @rng, people)
    @residents.push(Resident { name, door })
    written.push(respell_name(edit @rng, name))
  }

  "home of {written.join(", ")}"
}

// Returns none if the forward that's drawn would be refused.
fn World.move_out(edit self, from: Int) -> Text? {
  name = pick(edit @rng, people)
  (to, reference) = try @any_door()
  is_chain = @forwards.any(other => other.name == name and (other.from == to or other.to == from))
  if is_chain or to == from { return none }

  @forwards.push(Forward { name, from, to })
  @residents.push(Resident { name, door: to })
  "forward {respell_name(edit @rng, name)} to {reference}"
}

// Whether this is the name of one lane as an Escadaria, and of another as some other staircase.
pub fn World.shares_abbreviation(self, name: Str) -> Bool {
  full = as_staircase(name, "escadaria") else return false
  for at, names in @headings {
    others = (@headings[..at] + @headings[at + 1..]).flat_map(other => other)
    if names.has(full)
        and others.any(
          other => is_other_staircase(other) and as_staircase(other, "escadaria") == full
        ) {
      return true
    }
  }

  false
}

// Has some letters for each address, and some for addresses that may not be on the map.
pub fn World.fill_bag(edit self) -> List<Text> {
  var bag: List<Text> = ["Beco da Paz 99", "Rua 1"]
  for address in copy @addresses {
    for _ in 0..@rng.below(3) { bag.push(@envelope(address.lane, address.number)) }
  }

  for _ in 0..5 {
    name = pick(edit @rng, lane_names + staircases + nicknames)
    lane = pick(edit @rng, [copy name, as_staircase(name, "esc") else name])
    number = @any_number()
    bag.push(@envelope(lane, number))
  }

  @rng.shuffle(edit bag)
  bag
}

fn World.envelope(edit self, lane: Str, number: Str) -> Text {
  sign = if @rng.chance(0.4) { "{@sign_or_n()} " } else { "" }
  var written = @write(pick(edit @rng, handwriting.ways_to_spell_n(number, is_number: false)))
  if number.cut_text("casa ") is (before, some(house)) and @rng.chance(0.4) {
    written = "{@write("{before}casa")} {@sign_or_n()} {@write(house)}"
  }

  spelled = pick(edit @rng, handwriting.ways_to_name(lane, @shares_abbreviation(lane)))
  address = "{@write(spelled)}{pick(edit @rng, [" ", ", "])}{sign}{written}"
  if @residents.is_empty() or @rng.chance(0.2) { return address }

  name = pick(edit @rng, people + ["lima", "a lima", ""])
  extra = pick(edit @rng, ["", "", "|", " | Rocinha | 22451-000"])
  "{respell_name(edit @rng, name)}{pick(edit @rng, ["|", "| "])}{address}{extra}"
}

fn World.sign_or_n(edit self) -> Text {
  if @rng.chance(0.3) { pick(edit @rng, ["N", "n."]) } else { any_sign(edit @rng) }
}

fn World.write(edit self, plain: Str) -> Text { respell(edit @rng, plain) }

// The file only abbreviates an Escadaria if no other staircase has its name, even on the same lane.
// Under headings for both Esc. Azul and Escadinha Azul, a clerk would take Esc. to be shared.
fn World.write_name(edit self, name: Str) -> Text {
  has_namesake = @headings
    .flat_map(names => names)
    .any(other => is_other_staircase(other) and as_staircase(other, "escadaria") == name)

  is_short = name.cut(' ').0 == "escadaria" and not has_namesake and @rng.chance(0.5)
  @write(if is_short { name.replace("escadaria", "esc") } else { name })
}

fn World.write_names(edit self, names: [Text]) -> Text {
  names.map(name => @write_name(name)).join(" = ")
}

fn World.any_number(edit self) -> Text {
  if @has_letter_n and @rng.chance(0.5) { return pick(edit @rng, with_letter_n) }
  if @rng.chance(0.3) { return pick(edit @rng, odd_numbers) }
  if @rng.chance(0.2) { pick(edit @rng, look_alikes) } else { "{@rng.below(30)}" }
}

fn World.add_heading(edit self, name: Str) {
  var names: List<Text> = [name]
  for _ in 0..@rng.below(3) { names.push(pick(edit @rng, nicknames)) }
  @headings.push(names)
}

fn World.add_lane(edit self, heading: [Text]) {
  var lane = Lane { names: heading, places: [] }
  @source += "lane {@write_names(lane.names)}\n"
  for _ in 0..@rng.between(1, 6) {
    side = pick(edit @rng, [Side.left, :left, :right, :right, :ahead])
    var doors = List<Text>()
    for _ in 0..@rng.between(1, 2) { doors.push(@add_door(edit lane, side)) }
    @source += " {side.name} {doors.join(", ")}\n"
    if doors.size == 1 and lane.places.last()?.door is some(door) {
      @doorsteps.push(Doorstep { end: @source.size, door })
    }

    if @rng.chance(0.4) {
      names: List<Text> = ["poste {lane.places.size}", "bica"]
      @source += " mark {@write_names(names)}\n"
      lane.places.push(Place { names, door: none, side: :ahead })
    }
  }

  @lanes.push(lane)
}

// Returns the door as the walks file has it.
fn World.add_door(edit self, edit lane: Lane, side: Side) -> Text {
  var names: List<Text> = [@any_number()]
  if @rng.chance(0.25) { names.push(@any_number()) }
  var written = @write_names(names)
  if names[0][0].is_digit() and @rng.chance(0.1) {
    written = "{any_sign(edit @rng)} {written}"
    names.insert(0, "no {names[0]}")
  }

  if @rng.chance(0.25) {
    note = pick(edit @rng, notes)
    written += " ({@write(note)})"
    names = names.map(number => "{number} {note}") + names
  }

  var door = @door_count
  if @rng.chance(0.15) and @any_door() is some((house, reference)) {
    door = house
    written += " same as {reference}"
  } else {
    @door_count += 1
  }

  shared = lane.names.filter(name => @shares_abbreviation(name))
  for name in lane.names + shared.filter_map(name => as_staircase(name, "esc")) {
    for number in names { @addresses.push(Address { lane: name, number, door }) }
  }

  lane.places.push(Place { names, door, side })
  written
}

// A door on one of the lanes so far, and a reference to it.
fn World.any_door(edit self) -> (Int, Text)? {
  lane = try @rng.choice(@lanes)
  at = @rng.below(lane.places.size)
  door = try lane.places[at].door
  (door, "{try @mention_place(lane, at)} on {@mention_lane(lane)}")
}

fn World.mention_lane(edit self, lane: Lane) -> Text {
  others = @headings.filter(other => other != lane.names)
  @mention(lane.names, others) else panic("no two lanes have the same first name")
}

fn World.mention_place(edit self, lane: Lane, at: Size) -> Text? {
  @mention(
    lane.places[at].names,
    (lane.places[..at] + lane.places[at + 1..]).map(other => other.names),
  )
}

// One of `names` that none of the `others` has, though a first name wins over a later one.
fn World.mention(edit self, names: [Text], others: [List<Text>]) -> Text? {
  clear = names.filter(name => {
    others.all(other => if name == names[0] { other[0] != name } else { not other.has(name) })
  })

  name = try @rng.choice(clear)
  @write_name(name)
}

// Some lines of directions, and the doors that one passes by following them.
data Trip { lines: List<Text> = [], doors: List<Int> = [] }

fn Trip.add(edit self, more: Trip) {
  @lines += more.lines
  @doors += more.doors
}

fn World.directions(edit self, depth: Int) -> Trip {
  var trip = @walk(depth)
  if @rng.chance(0.3) { trip.add(@walk(depth)) }

  trip
}

// A place that's reached, and whether the carrier is working its side just then.
data Step { at: Size, is_served: Bool }

fn steps_along(lane: Lane, path: [Size], skipped: Side?) -> List<Step> {
  path.map(at => {
    place = lane.places[at]
    Step { at, is_served: place.door is not none and place.side != skipped }
  })
}

table Sides   | detail: Str          | skipped_out: Side? | skipped_back: Side? {
  unstated    | ""                   | none               | none
  both        | ", both sides"       | none               | none
  left        | ", left side"        | :right             | :right
  right       | ", right side"       | :left              | :left
  left_first  | ", left side first"  | :right             | :left
  right_first | ", right side first" | :left              | :right
}

fn World.walk(edit self, depth: Int) -> Trip {
  lane = pick(edit @rng, @lanes)
  verb = pick(edit @rng, ["up", "down", "out and back"])
  returns = verb == "out and back"
  sides =
    pick(edit @rng, Sides.all.filter(each => returns or each.skipped_out == each.skipped_back))
  var line = "{verb} {@mention_lane(lane)}{sides.detail}"
  var path = List<Size>.filled_by(lane.places.size, at => at)
  if verb == "down" { path.reverse() }

  start = @rng.below(path.size)
  if @rng.chance(0.25) and @mention_place(lane, path[start]) is some(name) {
    line += ", from {name}"
    path.remove_range(0, start)
  }

  end = @rng.below(path.size)
  if @rng.chance(0.25) and @mention_place(lane, path[end]) is some(name) {
    line += ", to {name}"
    path.truncate(end + 1)
  }

  var steps = steps_along(lane, path, sides.skipped_out)
  if returns {
    steps += steps_along(lane, path.reversed(), sides.skipped_back)
  }

  var trip = @with_detours(line, lane, steps, depth)
  if not returns and sides.skipped_out is some(skipped) and @rng.chance(0.6) {
    back = steps_along(lane, path.reversed(), if skipped is :left { :right } else { :left })
    trip.add(@with_detours("other side", lane, back, depth))
  }

  trip
}

// The detours are written in any order, and there may be two at one place.
fn World.with_detours(edit self, line: Str, lane: Lane, steps: [Step], depth: Int) -> Trip {
  var trip = Trip { lines: [line] }
  var doors = List.filled(steps.size, List<Int>())
  for index, step in steps {
    if step.is_served and lane.places[step.at].door is some(door) { doors[index].push(door) }
  }

  for _ in 0..if depth < 3 { pick(edit @rng, [0, 0, 1, 2]) } else { 0 } {
    at = pick(edit @rng, steps).at
    name = @mention_place(lane, at) else continue
    detour = @directions(depth + 1)
    trip.lines.push(" at {name}")
    trip.lines += detour.lines.map(inner => "  {inner}")

    // It's taken when its door is first served, or else when its place is first reached.
    index = steps.find_where(step => step.at == at and step.is_served)
      else steps.find_where(step => step.at == at)
      else panic("the place is on the walk")

    doors[index] += detour.doors
  }

  trip.doors = doors.flat_map(some_doors => some_doors)
  trip
}

test "the made-up files use every part of the format" {
  sources = List.filled_by(50, seed => World(u32(seed)).source).join("")
  for part in [" = ", ")", " same as ", " ahead ", ", from ", ", to ", "     at "] {
    expect sources.contains(part)
  }

  expect Sides.all.all(sides => sources.contains(sides.detail))
  expect sources.contains("\n other side\n  at ")

  inhabited = List.filled_by(50, seed => World.inhabited(u32(seed)).source).join("")
  expect inhabited.contains("\n  home of ") and inhabited.contains("\n  forward ")
}
