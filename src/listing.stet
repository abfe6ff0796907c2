// Chooses the headings and rows of the lookup sheets.
part short_listing, proofs/listing

import ./address { Address }
import ./district { District }
import ./people { Name, NameKey }
import ./reader { AddressKey, Form, LaneKey }
import ./spelling

// Every address on the map, in the order that's easiest to search. It's the same for each pass.
pub type Listing { pub readonly headings: List<Heading> }

// Each name of a lane gets a full heading, so that no letter takes two lookups. Lanes that share a
// name share its heading. `key` is how that name is read. A single line in place of the rows has to
// be right for all of `line_stops`. With none of those, the heading always has its rows.
pub data Heading { name: Text, key: LaneKey, rows: List<Row>, line_stops: List<Size> = [] }

// `key` is how the whole address is read. If `stop` is none, the mail is checked by hand. A letter
// whose addressee is among the `exceptions` goes by that instead.
pub data Row { number: Text, key: AddressKey, stop: Size?, exceptions: List<Exception> }

pub data Exception { name: Name, stop: Size? }

// One way to write an address's number. It needs a row unless it sorts like `plain`, the address's
// key with no nº added. A way that's its own `plain` always has one.
data Way { number: Text, key: AddressKey, plain: AddressKey, is_respelled: Bool = false }

spec fn sort_alike(key: AddressKey, other: AddressKey, district: District) -> Bool {
  every name: NameKey {
    district.stop_for(key, name) == district.stop_for(other, name)
  }
}

spec fn has_row(rows: [Row], key: AddressKey) -> Bool {
  any row in rows { row.key == key }
}

spec fn is_spelled_freely(form: Form, district: District) -> Bool {
  every other in district.map.reader.respellings(form) {
    sort_alike(district.map.reader.key_of(other), district.map.reader.key_of(form), district)
  }
}

// A clerk ignores an envelope's nº unless a row has it, so a row has to wherever it matters. If
// respelling a form matters at all, each respelling has a row, or the clerk would take the nearest.
spec fn covers(rows: [Row], address: Address, district: District) -> Bool {
  spec plain = district.map.reader.key_of(address.form)
  has_row(rows, plain) and every form in address.form.signed_forms() {
    (sort_alike(district.map.reader.key_of(form), plain, district)
        or has_row(rows, district.map.reader.key_of(form)))
      and (is_spelled_freely(form, district)
        or every other in district.map.reader.respellings(form) {
          has_row(rows, district.map.reader.key_of(other))
        })
  }
}

// The row sends its mail where the trial does, whoever it's for, and has no needless exception.
spec fn agrees(row: Row, district: District) -> Bool {
  row.stop == district.stop_for(row.key)
    and (every exception in row.exceptions {
      exception.stop == district.stop_for(row.key, exception.name.key)
        and exception.stop != row.stop
    })
    and every name: NameKey {
      district.stop_for(row.key, name) == row.stop
        or any exception in row.exceptions { exception.name.key == name }
    }
}

// This number and key are those of one of the addresses, with nº or without, or of a respelling.
spec fn is_written(
  number: Text,
  key: AddressKey,
  addresses: [Address],
  district: District,
) -> Bool {
  any address in addresses {
    any form in address.form.signed_forms() {
      (number == label(form, address) and key == district.map.reader.key_of(form))
        or any other in district.map.reader.respellings(form) {
          number == label(other, address) and key == district.map.reader.key_of(other)
        }
    }
  }
}

spec fn is_right(row: Row, addresses: [Address], district: District) -> Bool {
  agrees(row, district) and is_written(row.number, row.key, addresses, district)
}

spec fn on_lane(key: LaneKey, district: District) -> [Address] {
  district.map.addresses.filter(address => district.lane_key(address.form.lane) == key)
}

pub fn Listing.new(district: District) -> Listing {
  // Every address on the map can be found under its lane.
  claim every address in district.map.addresses {
    any heading in result.headings {
      heading.key == district.lane_key(address.form.lane)
        and covers(heading.rows, address, district)
    }
  }

  // Nothing on the sheet disagrees with the trial.
  claim every heading in result.headings { is_right_heading(heading, district) }

  var headings = List<Heading>()
  by_lane = district.map.addresses.group_by(address => district.lane_key(address.form.lane))
  for key, addresses in by_lane {
    invariant every heading in headings { is_right_heading(heading, district) }
    invariant every address in district.map.addresses {
      _rest.has(district.lane_key(address.form.lane)) or any heading in headings {
        heading.key == district.lane_key(address.form.lane)
          and covers(heading.rows, address, district)
      }
    }

    prove addresses == on_lane(key, district)
    headings.push(Heading {
      name: addresses[0].form.lane,
      key,
      rows: rows_for(addresses, district),
    })
  }

  headings.sort_by(heading => key_order(Str(heading.key)))
  Listing { headings }
}

spec fn is_right_heading(heading: Heading, district: District) -> Bool {
  heading.key == district.lane_key(heading.name)
    and (every row in heading.rows { is_right(row, on_lane(heading.key, district), district) })
    and every address in on_lane(heading.key, district) { covers(heading.rows, address, district) }
}

// Addresses that are read alike share the row of the first of them.
fn rows_for(addresses: [Address], district: District) -> List<Row> {
  claim every address in addresses { covers(result, address, district) }
  claim every row in result { is_right(row, addresses, district) }

  var rows = List<Row>(), keys = Set<AddressKey>()
  ways = ways_to_try(addresses, district)
  for done, way in ways {
    invariant every key in keys {
      any row in rows { row.key == key }
    }

    // A way is only left without a row if its nº makes no difference to anyone's mail.
    invariant every earlier in ways[..done] {
      keys.has(earlier.key)
        or (earlier.key != earlier.plain and sort_alike(earlier.key, earlier.plain, district))
    }

    is_needed = way.key == way.plain or sort_apart(way.key, way.plain, district)
    if is_needed and keys.add(way.key) { rows.push(row_for(way, district)) }
  }

  prove every address in addresses { covers(rows, address, district) } by {
    needed_ways_cover(rows, ways, address, district)
  }

  rows.sort_by(row => listing_order(row.number))
  rows
}

// Many doors may share "s/n", and its names should be gone through just once. Where there are no
// names, it's quicker to leave the repeats in.
fn ways_to_try(addresses: [Address], district: District) -> List<Way> {
  claim every address in addresses { lists(result, address, district) }
  claim every way in result { is_written(way.number, way.key, addresses, district) }

  // A row is spelled as the walks file has it, if it can be.
  var all = addresses.flat_map(address => ways_to_write(address, district))
  spec unsorted = all
  prove every address in addresses { lists(all, address, district) } by {
    more_ways_list_it(ways_to_write(address, district), all, address, district)
  }

  if all.any(way => way.is_respelled) { all.sort_by(way => way.is_respelled) }
  prove every address in addresses { lists(all, address, district) } by {
    more_ways_list_it(unsorted, all, address, district)
  }

  prove every way in all { is_written(way.number, way.key, addresses, district) }
  if district.census.residents.is_empty() { all } else { without_repeats(all) }
}

fn without_repeats(ways: [Way]) -> List<Way> {
  claim every way in ways { result.has(way) }
  claim every way in result { ways.has(way) }

  Set.of(ways).keys()
}

spec fn has_way(ways: [Way], key: AddressKey, plain: AddressKey) -> Bool {
  any way in ways { way.key == key and way.plain == plain }
}

spec fn lists_form(ways: [Way], form: Form, plain: AddressKey, district: District) -> Bool {
  has_way(ways, district.map.reader.key_of(form), plain)
    and (is_spelled_freely(form, district) or every other in district.map.reader.respellings(form) {
      has_way(ways, district.map.reader.key_of(other), district.map.reader.key_of(other))
    })
}

spec fn lists(ways: [Way], address: Address, district: District) -> Bool {
  spec plain = district.map.reader.key_of(address.form)
  has_way(ways, plain, plain)
    and every form in address.form.signed_forms() { lists_form(ways, form, plain, district) }
}

fn ways_to_write(address: Address, district: District) -> List<Way> {
  claim lists(result, address, district)
  claim every way in result { is_written(way.number, way.key, [address], district) }

  forms = address.form.signed_forms()
  keys = forms.map(form => district.map.reader.key_of(form))
  signed = List.filled_by(forms.size, at => Way {
    number: label(forms[at], address),
    key: keys[at],
    plain: keys[0],
  })

  respelled = forms.flat_map(form => respelled_ways(form, address, district))
  spec all = signed + respelled
  prove every form in forms {
    every way in respelled_ways(form, address, district) { has_way(all, way.key, way.plain) }
  }

  prove every way in respelled { is_written(way.number, way.key, [address], district) }
  signed + respelled
}

// Has a way for each of the form's respellings, or none if they all sort as it does.
fn respelled_ways(form: Form, address: Address, district: District) -> List<Way> {
  claim is_spelled_freely(form, district) or every other in district.map.reader.respellings(form) {
    has_way(result, district.map.reader.key_of(other), district.map.reader.key_of(other))
  }

  claim every way in result {
    any other in district.map.reader.respellings(form) {
      way.number == label(other, address) and way.key == district.map.reader.key_of(other)
    }
  }

  others = district.map.reader.respellings(form)
  if not others.any(
    other => sort_apart(
      district.map.reader.key_of(other),
      district.map.reader.key_of(form),
      district,
    )
  ) {
    return []
  }

  others.map(other => Way {
    number: label(other, address),
    key: district.map.reader.key_of(other),
    plain: district.map.reader.key_of(other),
    is_respelled: true,
  })
}

// A row has the whole address if it spells the lane's name another way than its heading does.
fn label(form: Form, address: Address) -> Text {
  if form.lane == address.form.lane { form.number } else { form.written() }
}

fn sort_apart(key: AddressKey, other: AddressKey, district: District) -> Bool {
  claim result or sort_alike(key, other, district)

  names = district.deciding_names(key) + district.deciding_names(other)
  district.stop_for(key) != district.stop_for(other)
    or names.any(name => district.stop_for(key, name) != district.stop_for(other, name))
}

fn row_for(way: Way, district: District) -> Row {
  claim result.number == way.number and result.key == way.key and agrees(result, district)

  exceptions = district.deciding_names(way.key).sorted().map(name => Exception {
    name: district.written_name(way.key, name),
    stop: district.stop_for(way.key, name),
  })

  Row { number: way.number, key: way.key, stop: district.stop_for(way.key), exceptions }
}

// A sort key that puts names in alphabetical order and numbers in numerical order: 8, 8A, 10.
fn listing_order(written: Str) -> List<(Bool, Int, Text)> {
  key_order(spelling.loose_key(written).text())
}

fn key_order(key: Str) -> List<(Bool, Int, Text)> {
  key.words().map(word => {
    is_number = word[0].is_digit()
    (not is_number, if is_number { word.size } else { 0 }, copy word)
  })
}
