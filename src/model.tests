// Makes up hillsides, and compares what a clerk gets from their printouts with what the brief asks.
import random
import ./clerk { Handout }
import ./district
import ./passes
import ./rounds

// A made-up lane has one name of its own and one that other lanes may share. Its doors are numbered
// from a small range, so that many addresses are ambiguous.
data Door { id: Int, addresses: List<Text>, is_left: Bool }
data Lane { name: Text, doors: List<Door> }
data Visit { carrier: Text, door: Int }

// The walks file, and the doors that its carriers pass, which are written down together.
data World { rng: random.Rng, source: Text = "", lanes: List<Lane> = [], visits: List<Visit> = [] }

fn World.new(seed: u32) -> World {
  var world = World { rng: random.new(seed) }
  for lane in 0..world.rng.between(1, 8) { world.add_lane(lane) }
  for carrier in ["Marta", "João", "Bia"].first_items(world.rng.below(3) + 1) {
    world.source += "carrier {carrier}\n"
    world.add_walk(carrier, " ")
  }

  world
}

fn World.add_lane(edit self, index: Int) {
  name = "Beco{index}"
  nickname = "Vila{@rng.below(3)}"
  @source += "lane {name} = {nickname}\n"
  var doors = List<Door>()
  for at in 0..@rng.between(1, 9) {
    number = @rng.below(30)
    is_left = @rng.chance(0.5)
    @source += " {if is_left { "left" } else { "right" }} {number}\n mark corner {at}\n"
    doors.push(Door {
      id: index * 10 + at,
      addresses: ["{name} {number}", "{nickname} {number}"],
      is_left,
    })
  }

  @lanes.push(Lane { name, doors })
}

table Style       | verb: Str      | detail: Str         | is_left_first: Bool {
  up              | "up"           | ""                  | false
  down            | "down"         | ""                  | false
  there_and_back  | "out and back" | ""                  | false
  around          | "out and back" | ", left side first" | true
  then_other_side | "down"         | ", left side"       | true
}

fn World.add_walk(edit self, carrier: Str, indent: Str) {
  lane = @rng.choice(@lanes) else panic("there's a lane")
  style = Style.all[@rng.below(Style.all.size)]
  @source += "{indent}{style.verb} {lane.name}{style.detail}\n"
  var path = List.filled_by(lane.doors.size, at => at)
  if style.verb == "down" { path.reverse() }

  for at in path {
    door = lane.doors[at]

    // Each door has a corner just above it.
    if style.verb == "down" { @pass_corner(at, carrier, indent) }
    if door.is_left or not style.is_left_first { @visits.push(Visit { carrier, door: door.id }) }
    if style.verb != "down" { @pass_corner(at, carrier, indent) }
  }

  // Whatever wasn't served on the way out is served on the way back.
  if style is :then_other_side { @source += "{indent}other side\n" }
  for at in reverse path { @visits.push(Visit { carrier, door: lane.doors[at].id }) }
}

fn World.pass_corner(edit self, corner: Int, carrier: Str, indent: Str) {
  if indent.size < 6 and @rng.chance(0.2) {
    @source += "{indent} at corner {corner}\n"
    @add_walk(carrier, "{indent}  ")
  }
}

// The one door that has this address.
fn World.door_at(self, address: Str) -> Int? {
  doors = @lanes.flat_map(lane => lane.doors.filter(door => door.addresses.has(address)))
  [door] = doors else return none
  door.id
}

// The first visit to that door.
fn World.delivery(self, address: Str) -> Size? {
  door = try @door_at(address)
  @visits.find_where(visit => visit.door == door)
}

fn World.right_handout(self, bag: [Text]) -> Handout {
  var handout = Handout { to_check: bag.filter(letter => @delivery(letter) is none) }
  deliveries = bag.filter_map(letter => @delivery(letter).map(visit => (visit, copy letter)))
  for (visit, letter) in deliveries.sorted_by(delivery => delivery.0) {
    handout.bundles.get_or_insert(@visits[visit].carrier, []).push(letter)
  }

  handout
}

type SmallRack = Int where 2 <= it <= 9

test "a clerk who follows the printout gets the mail into walking order" (
  seed: u32,
  rack: SmallRack,
) {
  var world = World(seed)
  addresses = world.lanes.flat_map(lane => lane.doors.flat_map(door => door.addresses))
  var bag: List<Text> = ["Beco0 99", "Rua 1"]
  for address in addresses { bag.grow_by(world.rng.below(3), address) }
  world.rng.shuffle(edit bag)

  compiled = district.compile(world.source)
  printout = rounds.printout(compiled) + "\n" + passes.printout(compiled, compiled.plan_for(rack))
  expect clerk.sort_by_hand(printout, bag, address => world.door_at(address))
    == world.right_handout(bag)

  slots = Set.of(clerk.pages(printout).flat_map(page => clerk.slots_on(page)))
  expect slots.size <= rack
}
