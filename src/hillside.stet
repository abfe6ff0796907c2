// The map: the lanes, their doors and every door's addresses.
import ./address { Address, DoorId }
import ./lanes { Lane, Lanes, Side }
import ./names { Reference }
import ./notices { Notice }
import ./outline { Line, Mistake }
import ./reader {
  Form, LaneKey, PlaceKey, Reader, SharedEsc, name_without_signs, number_without_signs, place_key,
}

// `main_address` has the first name and number, as in "Beco da Paz 14 (fundos)".
pub data Door { main_address: Text, line: Int }

pub type Hillside {
  pub readonly lanes: Lanes,
  pub readonly doors: List<Door>,
  pub readonly addresses: List<Address>,
  pub readonly notices: List<Notice>,
  pub readonly reader: Reader,
}

// Reads the lanes of a walks file. Every other line at its top level goes to `read_other` in its
// turn, so that the mistake that's reported is the first.
pub fn Hillside.new(file: [Line], read_other: fn(Line) fails Mistake) -> Hillside {
  var draft = Draft { lanes: Lanes(file) }
  for line in file {
    if line.after("lane") is some(written) {
      draft.add_lane(written, line)
    } else {
      read_other(line)
    }
  }

  Draft { lanes, doors, addresses: listed, notices } = take draft
  more = shared_signed_addresses(listed, lanes.shared_esc)
  addresses = listed + more
  reader = Reader(lanes.shared_esc, addresses)
  Hillside { lanes, doors, addresses, notices, reader }
}

pub fn Hillside.door(self, id: DoorId) -> read Door { @doors[Int(id)] }

// What the lanes that have been read so far say.
data Draft {
  lanes: Lanes,
  doors: List<Door> = [],
  addresses: List<Address> = [],
  notices: List<Notice> = [],
}

// Adds the lane whose heading is `line`. `written_names` is what follows the word "lane".
fn Draft.add_lane(edit self, written_names: Str, line: Line) {
  var lane = @lanes.begin(written_names, line)
  for child in line.children {
    (keyword, rest) = child.text.cut(' ')
    if Side.from_name(keyword) is some(side) {
      var doors = List<DoorId>()
      for written in (rest else "").split(',') {
        doors.push(@add_door(edit lane, written.trim(), side, child))
      }

      if doors.size > 1 { child.refuse_children() }
      for notice in child.children { @notices.push(notices.parse(notice, doors[0])) }
    } else if keyword == "mark" {
      lane.add_place(:mark, names.parse(rest else "", child))
      child.refuse_children()
    } else {
      fail child.mistake("expected left, right, ahead or mark")
    }
  }

  @lanes.add(lane)
}

fn Draft.add_door(edit self, edit lane: Lane, written: Str, side: Side, line: Line) -> DoorId {
  (own, elsewhere) = written.cut_text(" same as ")
  refuse_keywords(own, line)
  numbers = parse_door(own, line)
  door = if elsewhere is some(rest) {
    reference = Reference.parse(rest) else fail line.mistake("expected \"same as NUMBER on LANE\"")
    @lanes.find_door(reference, line)
  } else {
    @doors.push(Door { main_address: "{lane.name()} {numbers[0]}", line: line.number })
    DoorId(@doors.size - 1)
  }

  lane.add_place(:door(door, side), numbers)
  for name in lane.names {
    for number in numbers {
      @addresses.push(Address { form: Form { lane: name, number }, door })
    }
  }

  door
}

// Almost any text can be a number, so a slip of the pen would otherwise make up a door.
fn refuse_keywords(written: Str, line: Line) {
  (number, _) = written.cut('(')
  if " {number.lower_ascii()} ".contains(" same as ") {
    fail line.mistake("expected \"NUMBER same as NUMBER on LANE\", but found \"{written}\"")
  }

  (first, some(_)) = number.trim().cut(' ') else return
  if Side.from_name(first) is not none or first == "mark" {
    fail line.mistake("\"{written}\" needs a line of its own")
  }
}

// Reads "21 = 7 (bar)" as all that a sender might write: each number with the note, and without it.
fn parse_door(written: Str, line: Line) -> List<Text> {
  (before, some(after)) = written.cut('(') else return names.parse_numbers(written, line)
  inside = after.strip_suffix(")") else fail line.mistake("\"{written}\" should end with \")\"")
  numbers = names.parse_numbers(before, line)
  notes = names.parse_numbers(inside, line)
  numbers.flat_map(number => notes.map(note => "{number} ({note})")) + numbers
}

// An address that's written with nº could mean any door that has it without. This returns the
// addresses that those doors gain.
fn shared_signed_addresses(listed: [Address], shared_esc: SharedEsc) -> List<Address> {
  var signed = Map<(LaneKey, PlaceKey), Map<(LaneKey, PlaceKey), Address>>()
  for address in listed {
    form = address.form
    (lane, number) = (name_without_signs(form.lane), number_without_signs(form.number))
    if lane is none and number is none { continue }
    plain = keys_of(lane else form.lane, number else form.number, shared_esc)
    _ = signed
      .get_or_insert(plain, Map())
      .get_or_insert(keys_of(form.lane, form.number, shared_esc), address)
  }

  if signed.is_empty() { return [] }

  var gained = List<Address>()
  for address in listed {
    others = signed.get(keys_of(address.form.lane, address.form.number, shared_esc)) else continue
    for _, other in others {
      if other.door != address.door { gained.push(Address { ..other, door: address.door }) }
    }
  }

  gained
}

fn keys_of(lane: Str, number: Str, shared_esc: SharedEsc) -> (LaneKey, PlaceKey) {
  (shared_esc.lane_key(lane), place_key(number))
}
