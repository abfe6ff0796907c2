// Chooses the headings and rows of the lookup sheets.
part short_listing, proofs/listing

import ./address { Address }
import ./district { District }
import ./people { Name, NameKey }
import ./reader { AddressKey, Form, LaneKey, Reader }
import ./spelling

// Every address on the map, in the order that's easiest to search. It's the same for each pass.
pub type Listing { pub readonly headings: List<Heading> }

// Each name of a lane gets a full heading, so that no letter takes two lookups. Lanes that share a
// name share its heading. `key` is how that name is read.
pub data Heading { name: Text, key: LaneKey, rows: List<Row>, line: SingleLine = :not_asked_for }

// Whether a heading may have a single line in place of its rows.
pub type SingleLine =
  | not_asked_for          // No, since these are the full sheets.
  | all_checked            // No, since none of the lane's mail is sorted.
  | right_for(List<Size>)  // Yes, in any pass where one line is right for all of these stops.

// `key` is how the whole address is read. If `stop` is none, the mail is checked by hand. A letter
// whose addressee is among the `exceptions` goes by that instead.
pub data Row { number: Text, key: AddressKey, stop: Size?, exceptions: List<Exception> }

pub data Exception { name: Name, stop: Size? }

spec fn sort_alike(key: AddressKey, other: AddressKey, district: District) -> Bool {
  every name: NameKey {
    district.stop_for(key, name) == district.stop_for(other, name)
  }
}

spec fn has_row(rows: [Row], key: AddressKey) -> Bool {
  any row in rows { row.key == key }
}

spec fn is_spelled_freely(form: Form, district: District) -> Bool {
  spec reader = district.map.reader
  every other in reader.respellings(form) {
    sort_alike(reader.key_of(other), reader.key_of(form), district)
  }
}

// A clerk ignores an envelope's nº unless a row has it, so a row has to wherever it matters. If
// respelling a form matters at all, each respelling has a row, or the clerk would take the nearest.
spec fn covers(rows: [Row], address: Address, district: District) -> Bool {
  spec reader = district.map.reader
  spec plain = reader.key_of(address.form)
  has_row(rows, plain) and every form in address.form.signed_forms() {
    (sort_alike(reader.key_of(form), plain, district) or has_row(rows, reader.key_of(form)))
      and (is_spelled_freely(form, district)
        or every other in reader.respellings(form) { has_row(rows, reader.key_of(other)) })
  }
}

// The row sends its mail where the trial does, whoever it's for, and has no needless exception.
spec fn agrees(row: Row, district: District) -> Bool {
  row.stop == district.stop_for(row.key)
    and (every exception in row.exceptions {
      exception.stop == district.stop_for(row.key, exception.name.key)
        and exception.stop != row.stop
    })
    and every name: NameKey {
      district.stop_for(row.key, name) == row.stop
        or any exception in row.exceptions { exception.name.key == name }
    }
}

// This number and key are those of the address `listed`, with nº or without, or of a respelling.
spec fn is_written(number: Text, key: AddressKey, listed: Form, reader: Reader) -> Bool {
  any form in listed.signed_forms() {
    (number == label(form, listed) and key == reader.key_of(form))
      or any other in reader.respellings(form) {
        number == label(other, listed) and key == reader.key_of(other)
      }
  }
}

spec fn is_right(row: Row, addresses: [Address], district: District) -> Bool {
  agrees(row, district) and any address in addresses {
    is_written(row.number, row.key, address.form, district.map.reader)
  }
}

spec fn on_lane(key: LaneKey, district: District) -> [Address] {
  district.map.addresses.filter(address => district.lane_key(address.form.lane) == key)
}

pub fn Listing.new(district: District) -> Listing {
  // Every address on the map can be found under its lane.
  claim every address in district.map.addresses {
    any heading in result.headings {
      heading.key == district.lane_key(address.form.lane)
        and covers(heading.rows, address, district)
    }
  }

  // Nothing on the sheet disagrees with the trial.
  claim every heading in result.headings { is_right_heading(heading, district) }

  // The full sheets have no single lines.
  claim every heading in result.headings { heading.line is :not_asked_for }

  var headings = List<Heading>()
  by_lane = district.map.addresses.group_by(address => district.lane_key(address.form.lane))
  for key, addresses in by_lane {
    invariant every heading in headings { is_right_heading(heading, district) }
    invariant every address in district.map.addresses {
      _rest.has(district.lane_key(address.form.lane)) or any heading in headings {
        heading.key == district.lane_key(address.form.lane)
          and covers(heading.rows, address, district)
      }
    }

    prove addresses == on_lane(key, district)
    headings.push(Heading {
      name: addresses[0].form.lane,
      key,
      rows: rows_for(addresses, district),
    })
  }

  headings.sort_by(heading => key_order(Str(heading.key)))
  Listing { headings }
}

spec fn is_right_heading(heading: Heading, district: District) -> Bool {
  heading.key == district.lane_key(heading.name)
    and (every row in heading.rows { is_right(row, on_lane(heading.key, district), district) })
    and every address in on_lane(heading.key, district) { covers(heading.rows, address, district) }
}

// Ways that are read alike share the row of the first of them.
fn rows_for(addresses: [Address], district: District) -> List<Row> {
  claim every address in addresses { covers(result, address, district) }
  claim every row in result { is_right(row, addresses, district) }

  var rows = List<Row>(), keys = Set<AddressKey>()
  ways = ways_needed(addresses, district)
  for done, way in ways {
    invariant every key in keys { has_row(rows, key) }
    invariant every earlier in ways[..done] { keys.has(earlier.key) }

    if keys.add(way.key) { rows.push(row_for(way, district)) }
  }

  prove every address in addresses { covers(rows, address, district) } by {
    needed_ways_cover(rows, ways, address, district)
  }

  rows.sort_by(row => listing_order(row.number))
  rows
}

// A way to write an address that a clerk has to find a row for. `number` is what that row says.
data Way { number: Text, key: AddressKey }

fn Way.new(form: Form, listed: Form, reader: Reader) -> Way {
  Way { number: label(form, listed), key: reader.key_of(form) }
}

// A row has the whole address if it spells the lane's name another way than its heading does.
fn label(form: Form, listed: Form) -> Text {
  if form.lane == listed.lane { form.number } else { form.written() }
}

spec fn has_way(ways: [Way], key: AddressKey) -> Bool {
  any way in ways { way.key == key }
}

// The address has a way, and so does each form of it whose nº makes a difference to anyone's mail.
spec fn has_signed_ways(ways: [Way], listed: Form, district: District) -> Bool {
  spec reader = district.map.reader
  has_way(ways, reader.key_of(listed)) and every form in listed.signed_forms() {
    sort_alike(reader.key_of(form), reader.key_of(listed), district)
      or has_way(ways, reader.key_of(form))
  }
}

// Each of the form's respellings has a way, unless they all sort as it does.
spec fn has_respelled_ways(ways: [Way], form: Form, district: District) -> Bool {
  spec reader = district.map.reader
  is_spelled_freely(form, district)
    or every other in reader.respellings(form) { has_way(ways, reader.key_of(other)) }
}

spec fn has_all_ways(ways: [Way], listed: Form, district: District) -> Bool {
  has_signed_ways(ways, listed, district)
    and every form in listed.signed_forms() { has_respelled_ways(ways, form, district) }
}

// The respellings come last, so that a row is spelled as the walks file has it, if it can be.
fn ways_needed(addresses: [Address], district: District) -> List<Way> {
  spec reader = district.map.reader
  claim every address in addresses { has_all_ways(result, address.form, district) }
  claim every way in result {
    any address in addresses { is_written(way.number, way.key, address.form, reader) }
  }

  // Many doors may share "s/n", and its names should be gone through just once.
  distinct = Set.of(addresses.map(address => copy address.form))
  var signed = List<Way>(), respelled = List<Way>()
  for listed in distinct {
    invariant every done in distinct { _rest.has(done) or has_signed_ways(signed, done, district) }
    invariant every done in distinct {
      _rest.has(done)
        or every form in done.signed_forms() { has_respelled_ways(respelled, form, district) }
    }

    invariant every way in respelled {
      any address in addresses { is_written(way.number, way.key, address.form, reader) }
    }

    forms = listed.signed_forms()
    signed += signed_ways(forms, listed, district)
    respelled += forms.flat_map(form => respelled_ways(form, listed, district))
  }

  signed + respelled
}

fn signed_ways(forms: [Form], listed: Form, district: District) -> List<Way> {
  proved require forms == listed.signed_forms()
  claim has_signed_ways(result, listed, district)
  claim every way in result { is_written(way.number, way.key, listed, district.map.reader) }

  var ways = forms.map(form => Way(form, listed, district.map.reader))
  plain = copy ways[0].key
  ways.retain(way => way.key == plain or sort_apart(way.key, plain, district))
  ways
}

fn respelled_ways(form: Form, listed: Form, district: District) -> List<Way> {
  claim has_respelled_ways(result, form, district)
  claim every way in result {
    any other in district.map.reader.respellings(form) {
      way.number == label(other, listed) and way.key == district.map.reader.key_of(other)
    }
  }

  reader = district.map.reader
  ways = reader.respellings(form).map(other => Way(other, listed, reader))
  if ways.any(way => sort_apart(way.key, reader.key_of(form), district)) { ways } else { [] }
}

fn sort_apart(key: AddressKey, other: AddressKey, district: District) -> Bool {
  claim result or sort_alike(key, other, district)

  names = district.deciding_names(key) + district.deciding_names(other)
  district.stop_for(key) != district.stop_for(other)
    or names.any(name => district.stop_for(key, name) != district.stop_for(other, name))
}

fn row_for(way: Way, district: District) -> Row {
  claim result.number == way.number and result.key == way.key and agrees(result, district)

  exceptions = district.deciding_names(way.key).sorted().map(name => Exception {
    name: district.written_name(way.key, name),
    stop: district.stop_for(way.key, name),
  })

  Row { number: way.number, key: way.key, stop: district.stop_for(way.key), exceptions }
}

// A sort key that puts names in alphabetical order and numbers in numerical order: 8, 8A, 10.
fn listing_order(written: Str) -> List<(Bool, Int, Text)> {
  key_order(spelling.loose_key(written).text())
}

fn key_order(key: Str) -> List<(Bool, Int, Text)> {
  key.words().map(word => {
    is_number = word[0].is_digit()
    (not is_number, if is_number { word.size } else { 0 }, copy word)
  })
}
