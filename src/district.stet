// Compiles a whole walks file, and decides where each letter goes.
part proofs/district

import ./address { DoorId }
import ./addressees { DoorsByName, NamedAddress, are_reached, is_index, tell_apart }
import ./census { Census }
import ./directions
import ./directory { Directory, Reading, are_own_addresses, could_mean, means_only, shows }
import ./hillside { Hillside }
import ./lanes { Lanes }
import ./outline { Line, Mistake }
import ./people { Name, NameKey, name_key }
import ./plan { Plan, RackSize, fits, has_no_spare_pass, shares_only_if_it_must }
import ./reader { AddressKey, LaneKey }
import ./route { Route, Stop }
import ./spelling { LooseKey }

pub type District {
  pub readonly map: Hillside,
  pub readonly census: Census,
  pub readonly directory: Directory,
  own_addresses: Map<DoorId, Text>,
  doors_by_addressee: Map<AddressKey, DoorsByName>,
  reached_by_name: Set<DoorId>,
  pub readonly named_addresses: Map<DoorId, NamedAddress>,
  pub readonly route: Route,
  pub readonly overlaps: List<Stop>,  // where a carrier passes a door that an earlier one serves
  pub readonly rack: RackSize?,
}
  claim identical(@directory.map, @map)
  claim are_own_addresses(@own_addresses, @map)
  claim is_index(@doors_by_addressee, @map, @census)
  claim tell_apart(@named_addresses, @map, @census)
  claim are_reached(@reached_by_name, @doors_by_addressee)

pub type Destination = stop(Size) | check(Doubt)
pub type Doubt = ambiguous(Candidates) | unknown | unserved(DoorId)

// A whole lane may share "s/n", so a letter keeps only the first few doors that it could be for.
pub data Candidates { first: List<DoorId>, more: Size = 0 }

fn Candidates.new(doors: [DoorId]) -> Candidates {
  first = doors.first_items(3)
  Candidates { first, more: doors.size - first.size }
}

// These are `addressees.counts` and `addressees.is_for`, for this district's map and people.
pub spec fn counts(key: AddressKey, name: NameKey, door: DoorId, district: District) -> Bool {
  addressees.counts(key, name, door, district.map, district.census)
}

pub spec fn is_for(key: AddressKey, name: NameKey, door: DoorId, district: District) -> Bool {
  addressees.is_for(key, name, door, district.map, district.census)
}

fn District.read(self, key: AddressKey, name: NameKey) -> Reading {
  from self

  claim every door: DoorId { (result == :door(door)) == is_for(key, name, door, self) }

  if @doors_by_addressee.get(key) is some(by_name) and by_name.get(name) is some(doors) {
    prove every door: DoorId { counts(key, name, door, self) == doors.has(door) }
    prove doors.size == 1
      or (doors[0] != doors[1]
        and counts(key, name, doors[0], self)
        and counts(key, name, doors[1], self))
    return if doors.size == 1 { :door(doors[0]) } else { :ambiguous(doors) }
  }

  prove every door: DoorId { not counts(key, name, door, self) }
  @directory.read(key)
}

pub fn District.destination(self, address: Str, addressee: Str = "") -> Destination {
  spec key = @map.reader.key(address)
  spec name = name_key(addressee)

  // Mail goes to a stop just when it's for one door, and that's the stop's door. A door that nobody
  // serves still counts as a second meaning.
  claim if result is :stop(at) { at < @route.stops.size }
  claim every at, stop in @route.stops {
    (result == :stop(at)) == is_for(key, name, stop.door, self)
  }

  // A letter is never sent to one door when its addressee lives at another that has its address,
  // or has their mail forwarded from that address to another.
  claim if result is :stop(at) {
    spec door = @route.stops[at].door
    (every resident in @census.residents {
      resident.name.key != name or not could_mean(key, resident.door, @map) or resident.door == door
    })
      and every forward in @census.forwards {
        forward.name.key != name or not could_mean(key, forward.from, @map) or forward.to == door
      }
  }

  // Unless the addressee is known there, it's never sent to one door when the map has its address
  // for another.
  claim if result is :stop(at) and not counts(key, name, @route.stops[at].door, self) {
    every listed in @map.addresses {
      not shows(key, listed, @map) or listed.door == @route.stops[at].door
    }
  }

  // Nor is it checked by hand when the map has its address for a door on a walk, and no other,
  // unless that door forwards the addressee's mail.
  claim every at, stop in @route.stops {
    if means_only(key, stop.door, @map) and every forward in @census.forwards {
      forward.name.key != name or forward.from != stop.door
    } {
      result == :stop(at)
    }
  }

  prove every resident in @census.residents {
    if resident.name.key == name and could_mean(key, resident.door, @map) {
      counts(key, name, resident.door, self)
    }
  }

  prove every forward in @census.forwards {
    if forward.name.key == name and could_mean(key, forward.from, @map) {
      counts(key, name, forward.to, self)
    }
  }

  match @read(@map.reader.key(address), name_key(addressee)) {
    :door(door) => if @route.stop_at(door) is some(at) {
      :stop(at)
    } else {
      :check(:unserved(door))
    }
    :ambiguous(doors) => :check(:ambiguous(Candidates(doors)))
    :unknown => :check(:unknown)
  }
}

// The stop for any letter whose address and addressee have these keys, or none if it's checked by
// hand.
pub fn District.stop_for(self, key: AddressKey, name: NameKey = "") -> Size? {
  claim if result is some(at) { at < @route.stops.size }
  claim every at, stop in @route.stops { (result == at) == is_for(key, name, stop.door, self) }

  if @read(key, name) is :door(door) { @route.stop_at(door) } else { none }
}

// The lookup sheets ask `stop_for`, and the trial asks `destination`.
pub proof fn the_sheets_agree_with_the_trial(district: District, address: Str, addressee: Str) {
  claim if district.map.reader.key(address) returns key
      and name_key(addressee) returns name
      and district.destination(address, addressee) returns destination {
    match destination {
      :stop(at) => district.stop_for(key, name) == at
      :check(_) => district.stop_for(key, name) is none
    }
  }
}

// The keys of the names that change which stop this address's mail goes to, or whether it's
// checked.
pub fn District.deciding_names(self, key: AddressKey) -> List<NameKey> {
  claim every name: NameKey { result.has(name) == (@stop_for(key, name) != @stop_for(key)) }

  prove every name: NameKey {
    if not (@doors_by_addressee.has(key) and @doors_by_addressee[key].has(name)) {
      @stop_for(key, name) == @stop_for(key)
    }
  } by {
    an_unknown_name_changes_nothing(self, key, name)
  }

  by_name = @doors_by_addressee.get(key) else return []
  usual = @stop_for(key)
  by_name.keys().filter(name => @stop_for(key, name) != usual)
}

// How to print one of an address's deciding names.
pub fn District.written_name(self, key: AddressKey, name: NameKey) -> Name {
  claim result.key == name

  @census.written_name(name, @doors_by_addressee[key][name])
}

// Whether any letter is for this door, by its address or by a name.
pub fn District.can_reach(self, door: DoorId) -> Bool {
  claim result == any key: AddressKey, name: NameKey { is_for(key, name, door, self) }

  prove if @own_addresses.has(door) {
    is_for(@map.reader.key(@own_addresses[door]), "", door, self)
  }

  prove if @reached_by_name.has(door) {
    any key: AddressKey, name: NameKey { is_for(key, name, door, self) }
  } by {
    reached_by_name(self, door)
  }

  prove every key: AddressKey, name: NameKey {
    if is_for(key, name, door, self) { @own_addresses.has(door) or @reached_by_name.has(door) }
  } by {
    reached_somehow(self, key, name, door)
  }

  @own_addresses.has(door) or @reached_by_name.has(door)
}

// What the printout calls a door. That's its main address, unless another door shares that one.
// If they're all shared, a resident's name may tell it apart.
pub fn District.door_title(self, door: DoorId) -> Text {
  // A clerk who is told to split a pile at a door can't take another for it.
  claim every key: AddressKey {
    if means_only(key, door, @map) { means_only(@map.reader.key(result), door, @map) }
  }

  if @own_addresses.get(door) is some(address) { return address }

  named = @named_addresses.get(door) else return @map.door(door).main_address
  "{named.address} [{named.name.written}]"
}

pub fn District.stop_title(self, stop: Size) -> Text { @door_title(@route.stops[stop].door) }

// The served doors that are printed exactly like another door on the map, each with its stop.
pub fn District.stops_printed_alike(self) -> Map<DoorId, Size> {
  // No two doors have the same address to themselves, and this saves time.
  if @own_addresses.size == @map.doors.size { return Map() }

  all = List<DoorId>.filled_by(@map.doors.size, id => DoorId(id))
  var stops = Map<DoorId, Size>()
  for _, doors in all.group_by(door => @door_title(door)) {
    if doors.size == 1 { continue }
    for door in doors {
      if @route.stop_at(door) is some(at) { stops[door] = at }
    }
  }

  stops
}

pub fn District.lane_key(self, name: Str) -> LaneKey { @map.reader.shared_esc.lane_key(name) }

// The plan has a code for just those stops that some envelope could be sorted to.
pub spec fn is_plan_for(plan: Plan, district: District) -> Bool {
  plan.codes.size == district.route.stops.size and every at, stop in district.route.stops {
    (plan.codes[at] is not none)
      == any key: AddressKey, name: NameKey { is_for(key, name, stop.door, district) }
  }
}

pub fn District.plan_for(self, rack: RackSize) -> Plan {
  claim is_plan_for(result, self) and fits(result, rack) and has_no_spare_pass(result, rack)
  claim shares_only_if_it_must(result, @carriers_of_sorted_mail(), rack)

  Plan(@carriers_of_sorted_mail(), rack)
}

// Has each stop's carrier, or none where all the stop's mail is checked by hand.
fn District.carriers_of_sorted_mail(self) -> List<Size?> {
  claim result.size == @route.stops.size
  claim every at, stop in @route.stops { result[at] is none or result[at] == stop.carrier }

  @route.stops.map(stop => if @can_reach(stop.door) { stop.carrier } else { none })
}

pub fn compile(source: Str) -> District {
  lines = outline.parse(source)
  var rack: RackSize? = none
  map = Hillside(lines, line => {
    if line.after("rack") is some(size) {
      if rack is not none { fail line.mistake("the rack's size is given twice") }
      rack = read_rack(size, line)
    } else if line.after("carrier") is none {
      fail line.mistake("expected rack, lane or carrier")
    }
  })

  census = Census(map)
  (route, overlaps) = read_rounds(lines, map.lanes)
  directory = Directory(map)
  own_addresses = directory.own_addresses(map)
  doors_by_addressee = addressees.index(directory, census)
  reached_by_name = addressees.doors_reached(doors_by_addressee)
  named_addresses = addressees.named_addresses(doors_by_addressee, map, census, own_addresses)
  District {
    map,
    census,
    directory,
    own_addresses,
    doors_by_addressee,
    reached_by_name,
    named_addresses,
    route,
    overlaps,
    rack,
  }
}

fn read_rack(size: Str, line: Line) -> RackSize {
  line.refuse_children()
  if size.to_int() is some(slots) and RackSize.of(slots) is some(rack) { return rack }

  fail line.mistake("expected the number of slots, which must be at least 2")
}

// The rounds are read last, so that they can mention lanes that are further down the file.
fn read_rounds(lines: [Line], lanes: Lanes) -> (Route, List<Stop>) {
  var route = Route(), overlaps = List<Stop>(), names = Set<LooseKey>()
  for line in lines {
    name = line.after("carrier") else continue
    if name.is_empty() { fail line.mistake("the carrier's name is missing") }
    if not names.add(spelling.loose_key(name)) { fail line.mistake("{name} already has a round") }

    carrier = route.carriers.size
    passed = directions.expand(line.children, lanes)
    for door in Set.of(passed) {
      if route.stop_at(door) is not none { overlaps.push(Stop { door, carrier }) }
    }

    route.add_round(name, passed)
  }

  if route.stops.is_empty() {
    fail Mistake { line: 1, message: "no carrier passes any door" }
  }

  (route, overlaps)
}
