// The map: the lanes, and what one passes on the way up each of them.
import ./address { Address, DoorId }
import ./names { Reference }
import ./notices { Notice }
import ./outline { Line }
import ./reader {
  Form, PlaceKey, Reader, SharedEsc, name_without_signs, number_without_signs, place_key,
}
import ./spelling

// Sides are as they're seen on the way up. A door that's `ahead` is on neither side.
pub type Side = left | right | ahead

// A mark is a landmark or a corner, which gets no mail.
pub type Place = door(id: DoorId, side: Side) | mark

// `title` is the door's main address, as in "Beco da Paz 14 (fundos)".
pub data Door { title: Text, line: Int }

// `places` goes from the bottom of the lane, or its mouth, to the top.
pub type Lane {
  names: List<Text>,
  pub readonly places: List<Place>,
  place_index: names.Index<PlaceKey>,
}

// `lane_names` and `lane_index` cover every lane in the file, and `lanes` has those added so far.
pub type Hillside {
  lanes: List<Lane> = [],
  lane_names: List<List<Text>> = [],
  lane_index: names.Index<Text>,
  pub readonly reader: Reader,
  pub readonly doors: List<Door> = [],
  pub readonly addresses: List<Address> = [],
  pub readonly notices: List<Notice> = [],
}

pub fn Hillside.new() -> Hillside {
  Hillside { lane_index: names.Index(), reader: Reader(SharedEsc([]), []) }
}

pub fn Hillside.door(self, id: DoorId) -> read Door { @doors[Int(id)] }

pub fn Lane.name(self) -> Str { @names[0] }

// `line` is the one that mentions the lane, and is blamed if the name doesn't settle which it is.
pub fn Hillside.find_lane(self, name: Str, line: Line) -> read Lane {
  @lanes[@lane_position(name, line)]
}

fn Hillside.lane_position(self, name: Str, line: Line) -> Size {
  @refuse_shared_abbreviation(name, line)
  found = @lane_index.find(spelling.key(name))
  if found.is_empty() { fail line.mistake("no lane is called \"{name}\"") }
  if found.size > 1 {
    choices = found.map(lane => @lane_names[lane][0][..]).join(" or ")
    fail line.mistake("\"{name}\" could mean {choices}")
  }

  found[0]
}

fn Hillside.refuse_shared_abbreviation(self, name: Str, line: Line) {
  if @reader.shared_esc.has(name) {
    fail line.mistake("\"{name}\" could mean more than one lane, so write it in full")
  }
}

pub fn Lane.find_place(self, name: Str, line: Line) -> Size {
  // A bare N is a letter if any place has it so, and may otherwise stand for nº.
  var found = @place_index.find(place_key(name))
  if found.is_empty() {
    found = @place_index.find(PlaceKey { loose: spelling.key(name) })
  }

  if found.is_empty() {
    fail line.mistake("{@name()} has no door or mark called \"{name}\"")
  }

  if found.size > 1 {
    fail line.mistake("\"{name}\" could mean {found.size} places on {@name()}")
  }

  found[0]
}

pub fn Lane.find_door(self, name: Str, line: Line) -> DoorId {
  :door(door, _) =
    @places[@find_place(name, line)] else fail line.mistake("\"{name}\" is a mark, not a door")

  door
}

// Every lane has to be named before any is added, since a lane further down can change what a name
// means. A mistake in the heading is left to `add_lane`, so that one above it is reported first.
pub fn Hillside.name_lane(edit self, written_names: Str, line: Line) {
  lane_names = names.parse(written_names, line) catch _ { return }
  if @lane_index.has_main_name(spelling.key(lane_names[0])) { return }

  @lane_index.add(lane_names.map(name => spelling.key(name)), @lane_names.size)
  @lane_names.push(lane_names)
}

// This comes after every lane has been named, and before any is added.
pub fn Hillside.find_shared_abbreviations(edit self) {
  @reader = Reader(SharedEsc(@lane_names), [])
}

// Adds the lane whose heading is `line`. `written_names` is what follows the word "lane".
pub fn Hillside.add_lane(edit self, written_names: Str, line: Line) {
  var lane = Lane {
    names: names.parse(written_names, line),
    places: [],
    place_index: names.Index(),
  }

  for name in lane.names { @refuse_shared_abbreviation(name, line) }
  lane.names += lane.names.filter_map(name => @reader.shared_esc.abbreviation_of(name))
  if @lane_position(lane.name(), line) < @lanes.size {
    fail line.mistake(
      "another lane's first name is \"{lane.name()}\", so put a different one first"
    )
  }

  for child in line.children {
    (keyword, rest) = child.text.cut(' ')
    if Side.from_name(keyword) is some(side) {
      var doors = List<DoorId>()
      for written in (rest else "").split(',') {
        doors.push(@add_door(edit lane, written.trim(), side, child))
      }

      if doors.size > 1 { child.refuse_children() }
      for notice in child.children { @notices.push(notices.parse(notice, doors[0])) }
    } else if keyword == "mark" {
      lane.add_place(:mark, names.parse(rest else "", child))
      child.refuse_children()
    } else {
      fail child.mistake("expected left, right, ahead or mark")
    }
  }

  @lanes.push(lane)
}

fn Hillside.add_door(edit self, edit lane: Lane, written: Str, side: Side, line: Line) -> DoorId {
  (own, elsewhere) = written.cut_text(" same as ")
  refuse_keywords(own, line)
  numbers = parse_door(own, line)
  door = if elsewhere is some(reference) {
    @find_door(reference, line)
  } else {
    @doors.push(Door { title: "{lane.name()} {numbers[0]}", line: line.number })
    DoorId(@doors.size - 1)
  }

  lane.add_place(:door(door, side), numbers)
  for name in lane.names {
    for number in numbers {
      @addresses.push(Address { form: Form { lane: name, number }, door })
    }
  }

  door
}

// Almost any text can be a number, so a slip of the pen would otherwise make up a door.
fn refuse_keywords(written: Str, line: Line) {
  (number, _) = written.cut('(')
  if " {number.lower_ascii()} ".contains(" same as ") {
    fail line.mistake("expected \"NUMBER same as NUMBER on LANE\", but found \"{written}\"")
  }

  (first, some(_)) = number.trim().cut(' ') else return
  if Side.from_name(first) is not none or first == "mark" {
    fail line.mistake("\"{written}\" needs a line of its own")
  }
}

// An address that's written with nº could mean any door that has it without, so this gives it to
// them all. It has to wait until every lane has been added.
pub fn Hillside.share_signed_addresses(edit self) {
  var signed = Map<(Text, PlaceKey), Map<(Text, PlaceKey), Address>>()
  for address in @addresses {
    lane = name_without_signs(address.form.lane)
    number = number_without_signs(address.form.number)
    if lane is none and number is none { continue }
    plain = @keys_of(lane else address.form.lane, number else address.form.number)
    _ = signed
      .get_or_insert(plain, Map())
      .get_or_insert(@keys_of(address.form.lane, address.form.number), address)
  }

  if signed.is_empty() { return }
  for address in copy @addresses {
    others = signed.get(@keys_of(address.form.lane, address.form.number)) else continue
    for _, other in others {
      if other.door != address.door { @addresses.push(Address { ..other, door: address.door }) }
    }
  }
}

fn Hillside.keys_of(self, lane: Str, number: Str) -> (Text, PlaceKey) {
  (@reader.shared_esc.lane_key(lane), place_key(number))
}

// Settles how addresses are read, once the map has them all.
pub fn Hillside.find_close_calls(edit self) { @reader = Reader(@reader.shared_esc, @addresses) }

// The first reading that names a lane. If none does, the first of all is the one to refuse.
pub fn Hillside.choose_reading(self, readings: [Reference]) -> Reference {
  readings[
    readings.find_where(each => not @lane_index.find(spelling.key(each.lane)).is_empty()) else 0
  ]
}

// Reads a reference such as "14 on Escadão".
fn Hillside.find_door(self, reference: Str, line: Line) -> DoorId {
  readings = names.read_reference(reference)
  if readings.is_empty() { fail line.mistake("expected \"same as NUMBER on LANE\"") }

  Reference { place: number, lane: name } = @choose_reading(readings)
  @refuse_shared_abbreviation(name, line)
  if not @lane_index.has_name_before(spelling.key(name), @lanes.size) {
    fail line.mistake("no lane above this one is called \"{name}\"")
  }

  lane = @lanes.get(@lane_position(name, line))
    else fail line.mistake("\"{name}\" means a lane that isn't above this one")

  lane.find_door(number, line)
}

fn Lane.add_place(edit self, place: Place, place_names: [Text]) {
  var keys = place_names.map(name => place_key(name))

  // Only a door's N can't be written as nº.
  if place is :mark {
    keys += place_names.map(name => PlaceKey { loose: spelling.key(name) })
  }

  @place_index.add(keys, @places.size)
  @places.push(place)
}

// Reads "21 = 7 (bar)" as all that a sender might write: each number with the note, and without it.
fn parse_door(written: Str, line: Line) -> List<Text> {
  (before, some(after)) = written.cut('(') else return names.parse_numbers(written, line)
  inside = after.strip_suffix(")") else fail line.mistake("\"{written}\" should end with \")\"")
  numbers = names.parse_numbers(before, line)
  notes = names.parse_numbers(inside, line)
  numbers.flat_map(number => notes.map(note => "{number} ({note})")) + numbers
}
