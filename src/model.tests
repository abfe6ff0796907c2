// Compares what a clerk gets from the printouts of made-up hillsides with what the brief asks.
import random
import ./clerk { Handout }
import ./district { District }
import ./handwriting { as_staircase, pick }
import ./made_up { Address, Forward, Resident, Visit, World, people }
import ./mistakes { complaint }
import ./outline { Mistake }
import ./passes
import ./residents
import ./rounds
import ./trial

// `meanings` has the doors that each address could mean, with a sign and without. `stops` has the
// first visit to each door, and `reached` has the doors that some letter is for.
data Model {
  meanings: Map<Text, Set<Int>> = Map(),
  stops: List<Visit> = [],
  reached: Set<Int> = Set(),
  residents: List<Resident>,
  forwards: List<Forward>,
}

fn Model.new(world: World) -> Model {
  var model = Model { residents: world.residents, forwards: world.forwards }
  for address in world.addresses {
    for written in ways_to_write(address, world) {
      model.meanings.get_or_insert(written, Set()).add(address.door)
    }
  }

  for visit in world.visits {
    if model.stops.all(stop => stop.door != visit.door) { model.stops.push(visit) }
  }

  for address in model.meanings.keys() {
    for name in people + [""] {
      if model.only_door(name, address) is some(door) { model.reached.add(door) }
    }
  }

  model
}

fn ways_to_name(lane: Str, world: World) -> List<Text> {
  handwriting.ways_to_name(lane, world.shares_abbreviation(lane))
}

fn ways_to_write(address: Address, world: World) -> List<Text> {
  // It makes no difference whether the walks file has the sign.
  numbers = handwriting.ways_to_sign(address.number.trim_prefix("no "))
    .flat_map(way => handwriting.ways_to_spell_n(way, is_number: true))
  ways_to_name(address.lane, world).flat_map(lane => numbers.map(number => "{lane} {number}"))
}

// The doors that a letter could be for. Its name and address are in plain words.
fn Model.doors_for(self, name: Str, address: Str) -> Set<Int> {
  meant = @meanings.get(address) else return Set()
  var counted = Set<Int>()
  for resident in @residents {
    if resident.name == name and meant.has(resident.door) { counted.add(resident.door) }
  }

  for forward in @forwards {
    if forward.name == name and meant.has(forward.from) { counted.add(forward.to) }
  }

  if counted.is_empty() { meant } else { counted }
}

fn Model.only_door(self, name: Str, address: Str) -> Int? {
  [door] = @doors_for(name, address).keys() else return none
  door
}

fn Model.stop_for(self, name: Str, address: Str) -> Size? {
  door = try @only_door(name, address)
  @stops.find_where(stop => stop.door == door)
}

fn Model.delivery(self, letter: Str) -> Size? {
  (name, address) = handwriting.read_letter(letter)
  @stop_for(name, address)
}

fn Model.right_handout(self, bag: [Text]) -> Handout {
  var handout = Handout { to_check: bag.filter(letter => @delivery(letter) is none) }
  deliveries = bag.filter_map(letter => @delivery(letter).map(stop => (stop, copy letter)))
  for (stop, letter) in deliveries.sorted_by(delivery => delivery.0) {
    handout.bundles.get_or_insert(@stops[stop].carrier, []).push(letter)
  }

  handout
}

fn Model.has_own_address(self, door: Int) -> Bool {
  @meanings.any((_, doors) => doors.size == 1 and doors.has(door))
}

fn Model.first_to_tell_apart(self, door: Int, address: Str) -> Text? {
  if not @meanings[address].has(door) { return none }

  @residents.first_where(each => each.door == door and @only_door(each.name, address) == door)?.name
}

// For each carrier, how many of their doors a letter can be sorted to.
fn Model.round_sizes(self) -> List<Int> {
  stops = @stops.filter(stop => @reached.has(stop.door))
  stops.chunks_by(stop => copy stop.carrier).map(round => round.size)
}

fn Model.passes_needed(self, rack: Int) -> Int {
  doors = @round_sizes().sum()
  var count = 1
  while (rack - 1) * rack.pow(count - 1) < doors { count += 1 }
  count
}

fn Model.has_to_split(self, rack: Int) -> Bool {
  // The earlier passes can put this many doors in order, within one slot of the last.
  count = @passes_needed(rack)
  per_slot = if count == 1 { 1 } else { (rack - 1) * rack.pow(count - 2) }
  @round_sizes().sum(size => size.ceil_div(per_slot)) > rack
}

// Returns none for a file that's refused, as it has to be if nobody passes a door.
fn compiled(world: World) -> District? {
  if not world.visits.is_empty() { return district.compile(world.source) }

  expect district.compile(world.source) fails Mistake { message: "no carrier passes any door", .. }
  none
}

fn world_of(seed: u32, is_inhabited: Bool) -> World {
  if is_inhabited { World.inhabited(seed) } else { World(seed) }
}

type SmallRack = Int where 2 <= it <= 9

test "a clerk who follows the printout gets the mail into walking order, as the trial does" (
  seed: u32,
  rack: SmallRack,
) {
  check_with_clerk(World(seed), rack)
}

test "a clerk who goes by the addressees too gets the mail into walking order" (
  seed: u32,
  rack: SmallRack,
) {
  check_with_clerk(World.inhabited(seed), rack)
}

test "a clerk gets the mail into walking order where lanes share Esc." (
  seed: u32,
  rack: SmallRack,
) {
  set_time_limit(120s)
  is_inhabited = each(false, true)
  var next = seed
  while not World(next).addresses.any(address => address.lane.cut(' ').0 == "esc") {
    next = next +% 1
  }

  check_with_clerk(world_of(next, is_inhabited), rack)
}

test "each way to write an address sorts as the model says, on the sheet and in the trial" (
  seed: u32,
) {
  set_time_limit(120s)
  world = World.inhabited(seed)
  model = Model(world)
  hillside = compiled(world) else return

  // These include the ways that have nº for a door's letter N, which aren't that door's address.
  addresses = Set.of(
    model.meanings.keys().flat_map(way => handwriting.ways_to_spell_n(way, is_number: false))
  )
  bag = addresses.keys().flat_map(address => [copy address, "ana | {address}"])
  plan = hillside.plan_for(26)
  printout = rounds.printout(hillside) + "\n" + passes.printout(hillside, plan)
  handout = model.right_handout(bag)
  expect read_trial(trial.printout(hillside, plan, trial.read_bag(bag.join("\n")))) == handout
  expect clerk.sort_by_hand(printout, bag, letter => model.delivery(letter)) == handout
}

type TinyRack = Int where 2 <= it <= 3

// Few hillsides have a pile to split, so this looks for one that does.
test "a clerk who has to split a pile gets the mail into walking order" (
  seed: u32,
  rack: TinyRack,
) {
  set_time_limit(120s)
  for is_inhabited in [false, true] {
    var next = seed
    while not Model(world_of(next, is_inhabited)).has_to_split(rack) { next = next +% 1 }

    check_with_clerk(world_of(next, is_inhabited), rack)
  }
}

fn check_with_clerk(take world: World, rack: SmallRack) {
  bag = world.fill_bag()
  model = Model(world)
  hillside = compiled(world) else return
  plan = hillside.plan_for(rack)

  handout = model.right_handout(bag)
  for is_short in [false, true] {
    printout = rounds.printout(hillside) + "\n" + passes.printout(hillside, plan, is_short)
    expect clerk.sort_by_hand(printout, bag, letter => model.delivery(letter)) == handout
    expect printout.contains(clerk.names_rule) == not world.residents.is_empty()
  }

  expect read_trial(trial.printout(hillside, plan, trial.read_bag(bag.join("\n")))) == handout
}

// The letters that a trial lists for each carrier, and those to check.
fn read_trial(printout: Str) -> Handout {
  var handout = Handout {}
  for section in printout.split_text("\n\n").list()[2..] {
    lines = section.lines()
    letters = lines[1..].map(line => copy line.split('"').list()[1])
    (whose, count) = lines[0].cut_text(", ")
    expect count == letters.size.with_noun("letter")
    if whose == "Check by hand" {
      handout.to_check = letters
    } else {
      handout.bundles[whose] = letters
    }
  }

  handout
}

test "the printout needs no more slots, passes or splitting than it must" (
  seed: u32,
  rack: SmallRack,
) {
  world = world_of(seed, each(false, true))
  hillside = compiled(world) else return
  pages = clerk.pages(passes.printout(hillside, hillside.plan_for(rack)))
  expect Set.of(pages.flat_map(page => clerk.slots_on(page))).size <= rack

  model = Model(world)
  expect pages.size == model.passes_needed(rack)
  expect pages.any(page => page.contains("Split")) == model.has_to_split(rack)
}

test "the rounds have each door once, where it's first passed, and warn of the rest" (seed: u32) {
  world = world_of(seed, each(false, true))
  model = Model(world)
  printout = rounds.printout(compiled(world) else return)
  listed = clerk.doors_on_rounds(printout)
  expect listed.size == model.stops.size
  for at, (carrier, title) in listed {
    stop = model.stops[at]
    (name, address) = handwriting.read_letter(clerk.letter_to(title))
    expect carrier == stop.carrier and model.meanings[address].has(stop.door)
    expect (model.only_door("", address) == stop.door) == model.has_own_address(stop.door)
    if model.has_own_address(stop.door) {
      expect name == ""
    } else if name == "" {
      expect model.meanings.all((other, _) => model.first_to_tell_apart(stop.door, other) is none)
    } else {
      expect model.first_to_tell_apart(stop.door, address) == name
    }
  }

  expect printout.count("on nobody's walk") == world.door_count - model.stops.size
  expect printout.count("no address to itself") == model.stops.size - model.round_sizes().sum()
  expect printout.count(" serves it.") == Set.of(world.visits).size - model.stops.size
}

test "every address has a cell for just the names that change its stop" (seed: u32) {
  world = World.inhabited(seed)
  model = Model(world)
  hillside = compiled(world) else return
  names = clerk.names_on(clerk.pages(passes.printout(hillside, hillside.plan_for(9)))[0])
  for address, _ in model.meanings {
    usual = model.stop_for("", address)
    expect names[address] == people.filter(name => model.stop_for(name, address) != usual).sorted()
  }
}

// The addresses that a clerk would look for on a line with this lane's name, in plain words.
fn addresses_drawn_by(lane: Str, world: World) -> List<Text> {
  names = ways_to_name(lane, world)
  world.addresses
    .flat_map(address => ways_to_write(address, world))
    .filter(address => names.any(name => "{address} ".starts_with("{name} ")))
}

fn sorts_mail(cells: Str) -> Bool {
  cells.count(" → ") > cells.count("(check)") + cells.count("set aside")
}

// What --short has to make of one pass's page.
fn shortened(page: Str, world: World) -> Text {
  (top, some(rest)) = page.cut_text("Lookup sheet\n") else panic("a pass has a sheet")
  (sheet, some(bottom)) = rest.cut_text("  Anything else") else panic("a sheet has a last line")
  var blocks = List<Text>()
  for line in sheet.lines() {
    if not line.starts_with("    ") { blocks.push("") }
    blocks[blocks.size - 1] += "{line}\n"
  }

  // Without its heading, a shared Esc. Azul would be taken for an Escadaria Azul that has one.
  sorted =
    blocks.filter(block => sorts_mail(block)).map(block => handwriting.read(block.lines()[0]))
  blocks.retain(block => {
    name = handwriting.read(block.lines()[0])
    sorted.has(name)
      or (name.cut(' ').0 == "esc" and sorted.has(as_staircase(name, "escadaria") else name))
  })

  endings = clerk.endings_on(page)
  for edit block in blocks {
    if not sorts_mail(block) { continue }
    heading = copy block.lines()[0]
    drawn = addresses_drawn_by(handwriting.read(heading), world).flat_map(each => endings[each])
    [ending] = Set.of(drawn.filter(each => each != "set aside")).keys() else continue
    if not page.starts_with("1 OF") { block = "{heading} → {ending}\n" }
  }

  "{top}Lookup sheet\n{blocks.join("")}  Anything else{bottom}"
}

test "--short shortens just the headings that it may, and changes nothing else" (
  seed: u32,
  rack: SmallRack,
) {
  world = world_of(seed, each(false, true))
  hillside = compiled(world) else return
  plan = hillside.plan_for(rack)
  full = passes.printout(hillside, plan)
  short = passes.printout(hillside, plan, is_short: true)
  expect short.cut_text("\nPASS ").0 == full.cut_text("\nPASS ").0
  expect clerk.pages(short) == clerk.pages(full).map(page => shortened(page, world))

  for pass, page in clerk.pages(short) {
    long = clerk.pages(full)[pass]
    expect page.size <= long.size and page.count("\n") <= long.count("\n")
  }
}

test "the list of residents has each door's once, by name and then by stop" (seed: u32) {
  world = World.inhabited(seed)
  model = Model(world)
  var expected = List<(Text, Text)>()
  for name in people.sorted() {
    var doors = Set.of(world.residents.filter(each => each.name == name).map(each => each.door))
    for at, stop in model.stops {
      if doors.swap_remove(stop.door) { expected.push((name, "stop {at + 1}, {stop.carrier}")) }
    }

    for _ in doors { expected.push((name, "on nobody's walk")) }
  }

  listed = residents.printout(compiled(world) else return).lines()[3..].map(row => {
    cells = row.split_text("  ").list()
    (handwriting.read_name(cells[0]), copy cells[cells.size - 1].trim())
  })

  expect listed == expected
}

// The ways to get one line of a lane wrong without misspelling anything. `next` follows it.
fn slips(line: Str, next: Str) -> List<Text> {
  var found = List<Text>()
  if line.cut_text(" same as ") is (door, some(reference)) {
    found.push("{door}, same as {reference}\n{next}")
    found.push("{door} Same As {reference}\n{next}")
    found.push("{door} same as\n{next}")
  }

  if line.starts_with(" ") and next.starts_with(" ") { found.push("{line},{next}") }
  found
}

test "a lane's line that has a slip is refused, and isn't read as other doors" (seed: u32) {
  lines = World(seed).source.cut_text("carrier ").0.lines()
  for at in 1..lines.size {
    for slip in slips(lines[at - 1], lines[at]) {
      source = lines[..at - 1].map(line => "{line}\n").join("") + slip
      expect complaint(source).starts_with("{at}: ")
    }
  }
}

// `lines` as a file, with another line in place of the one at `at`.
fn with_line(lines: [Str], at: Size, line: Str) -> Text {
  (lines[..at] + [line] + lines[at + 1..]).join("\n")
}

test "a # before any number in the file is refused at its line" (seed: u32) {
  source = "rack 4\n{world_of(seed, each(false, true)).source}"
  lines = source.lines()
  for at, line in lines {
    for column in 0..line.size {
      if not line[column].is_digit() { continue }
      refused = complaint(with_line(lines, at, "{line[..column]}#{line[column..]}"))
      expect refused.starts_with("{at + 1}: ") and refused.contains("nº")
    }
  }
}

test "comments change nothing, whatever numbers are in them" (seed: u32) {
  world = World(seed)
  plain = compiled(world) else return
  var rng = random.new(seed), source = ""
  for line in world.source.lines() {
    source += line + pick(edit rng, ["", "#", " # 2 dogs", "#dog 2", " # see #4", " ##2", " #-2"])
    source += pick(edit rng, ["\n", "\n#1 first\n", "\n  #2\n", "\n\t#3 #4\n"])
  }

  commented = district.compile(source)
  expect commented.map.addresses == plain.map.addresses
  expect commented.map.reader == plain.map.reader
  expect commented.route.stops == plain.route.stops
}
