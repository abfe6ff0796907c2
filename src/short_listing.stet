// Works out which headings the short sheets have, and what a single line has to be right for.
part of listing

// `stops` has the stop of every letter with this key that's sorted, whoever it's for.
spec fn has_stops_at(stops: [Size], key: AddressKey, district: District) -> Bool {
  every name: NameKey {
    if district.stop_for(key, name) is some(stop) { stops.has(stop) }
  }
}

spec fn has_stops_of(stops: [Size], address: Address, district: District) -> Bool {
  every form in district.map.reader.forms(address.form) {
    has_stops_at(stops, district.map.reader.key_of(form), district)
  }
}

// A single line draws any letter that begins with its name, on any lane. So door 2 of Vila Nova
// looks like a door of Vila, and of Vila Nova 2. `form` is one way to write the address.
spec fn looks_like(form: Form, address: Address, lane: LaneKey, district: District) -> Bool {
  district.lane_key(address.form.lane) != lane and district.map.reader.beginnings(form).has(lane)
}

// A line with this lane's name would draw some letter that's for this stop.
pub spec fn draws(lane: LaneKey, stop: Size, district: District) -> Bool {
  any address in district.map.addresses {
    any form in district.map.reader.forms(address.form) {
      (district.lane_key(address.form.lane) == lane or looks_like(form, address, lane, district))
        and any name: NameKey {
          district.stop_for(district.map.reader.key_of(form), name) == stop
        }
    }
  }
}

// `stops` has every stop whose mail a line with this lane's name would draw.
spec fn has_all_drawn(stops: [Size], lane: LaneKey, district: District) -> Bool {
  every address in district.map.addresses {
    every form in district.map.reader.forms(address.form) {
      if district.lane_key(address.form.lane) == lane or looks_like(form, address, lane, district) {
        has_stops_at(stops, district.map.reader.key_of(form), district)
      }
    }
  }
}

// A line for this heading would answer for all the mail that it draws. It's only denied one if its
// own mail is all checked.
spec fn is_safe_as_line(line: SingleLine, lane: LaneKey, district: District) -> Bool {
  match line {
    :not_asked_for => false
    :all_checked => is_all_checked(lane, district)
    :right_for(stops) => has_all_drawn(stops, lane, district)
  }
}

// Every letter to this lane is checked by hand, whoever it's for.
spec fn is_all_checked(lane: LaneKey, district: District) -> Bool {
  every address in on_lane(lane, district) {
    every form in district.map.reader.forms(address.form) {
      every name: NameKey {
        district.stop_for(district.map.reader.key_of(form), name) is none
      }
    }
  }
}

// Leaves off the headings whose mail is all checked by hand, since "Anything else" covers them, and
// lets each of the others take a single line. But a shared Esc. Azul stays while Escadaria Azul
// does, or a clerk would look its mail up there.
pub fn Listing.short(district: District) -> Listing {
  // No letter that's sorted loses its heading.
  claim every address in district.map.addresses {
    spec lane = district.lane_key(address.form.lane)
    is_all_checked(lane, district) or any heading in result.headings { heading.key == lane }
  }

  // What's left agrees with the trial, and a line answers for all the mail that it would draw.
  claim every heading in result.headings {
    is_right_heading(heading, district) and is_safe_as_line(heading.line, heading.key, district)
  }

  Listing { headings: all } = Listing(district)
  lanes = Set.of(all.map(heading => copy heading.key))
  lookalikes = find_lookalikes(lanes, district)
  spec full = all
  var headings = List<Heading>()
  for done, heading in take all {
    invariant every kept in headings {
      is_right_heading(kept, district) and is_safe_as_line(kept.line, kept.key, district)
    }

    invariant every earlier in full[..done] {
      any kept in headings { kept.key == earlier.key }
    }

    line = single_line(heading, lookalikes, proof_only(lanes), district)
    headings.push(Heading { ..heading, line })
  }

  var with_mail = Set<LaneKey>()
  for heading in headings {
    if heading.line is not :all_checked { with_mail.add(heading.key) }
  }

  shared_esc = district.map.reader.shared_esc
  headings.retain(
    heading => heading.line is not :all_checked
      or (shared_esc.escadaria_of(heading.name) is some(escadaria) and with_mail.has(escadaria))
  )

  Listing { headings }
}

fn single_line(
  heading: Heading,
  lookalikes: Lookalikes,
  lanes: ProofOnly<Set<LaneKey>>,
  district: District,
) -> SingleLine {
  proved require is_right_heading(heading, district) and lanes.has(heading.key)
  proved require every address in district.map.addresses {
    has_noted(lookalikes, address, lanes, district)
  }

  claim is_safe_as_line(result, heading.key, district)

  own_stops = stops_in(heading.rows)
  prove every address in on_lane(heading.key, district) {
    has_stops_of(own_stops, address, district)
  } by {
    cells_have_every_stop(heading.rows, own_stops, address, district)
  }

  if own_stops.is_empty() { return :all_checked }

  others = lookalike_stops(lookalikes, heading.key, district)
  prove every address in district.map.addresses {
    every form in district.map.reader.forms(address.form) {
      not looks_like(form, address, heading.key, district)
        or has_stops_at(others, district.map.reader.key_of(form), district)
    }
  }

  prove every address in district.map.addresses {
    district.lane_key(address.form.lane) != heading.key
      or has_stops_of(own_stops, address, district)
  }

  :right_for(own_stops + others)
}

// For some lanes, the keys of the addresses on other lanes that look like their own.
type Lookalikes = Map<LaneKey, Set<AddressKey>>

spec fn has_noted(
  found: Lookalikes,
  address: Address,
  lanes: Set<LaneKey>,
  district: District,
) -> Bool {
  every form in district.map.reader.forms(address.form) {
    every lane in lanes {
      not looks_like(form, address, lane, district)
        or (found.has(lane) and found[lane].has(district.map.reader.key_of(form)))
    }
  }
}

fn find_lookalikes(lanes: Set<LaneKey>, district: District) -> Lookalikes {
  claim every address in district.map.addresses { has_noted(result, address, lanes, district) }

  var found = Map<LaneKey, Set<AddressKey>>()
  for done, address in district.map.addresses {
    invariant every earlier in district.map.addresses[..done] {
      has_noted(found, earlier, lanes, district)
    }

    note_address(edit found, address, lanes, district)
  }

  found
}

spec fn has_grown(found: Lookalikes, before: Lookalikes) -> Bool {
  every lane, keys in before {
    found.has(lane) and every key in keys { found[lane].has(key) }
  }
}

fn note_address(edit found: Lookalikes, address: Address, lanes: Set<LaneKey>, district: District) {
  claim has_noted(found, address, lanes, district) and has_grown(found, old found)

  own_lane = district.lane_key(address.form.lane)
  forms = district.map.reader.forms(address.form)
  for done, form in forms {
    invariant has_grown(found, old found)
    invariant every earlier in forms[..done] {
      every lane in lanes {
        not looks_like(earlier, address, lane, district)
          or (found.has(lane) and found[lane].has(district.map.reader.key_of(earlier)))
      }
    }

    others =
      district.map.reader.beginnings(form).filter(lane => lane != own_lane and lanes.has(lane))
    if not others.is_empty() {
      note_key(edit found, district.map.reader.key_of(form), others)
    }
  }
}

fn note_key(edit found: Lookalikes, key: AddressKey, lanes: [LaneKey]) {
  claim has_grown(found, old found)
  claim every lane in lanes { found.has(lane) and found[lane].has(key) }

  for lane in lanes { found.get_or_insert(lane, Set()).add(key) }
}

fn lookalike_stops(lookalikes: Lookalikes, lane: LaneKey, district: District) -> List<Size> {
  claim if lookalikes.get(lane) is some(keys) {
    every key in keys { has_stops_at(result, key, district) }
  }

  keys = lookalikes.get(lane) else return []
  keys.keys().flat_map(key => stops_at(key, district))
}

// The stops that this address's mail goes to, whoever it's for.
fn stops_at(key: AddressKey, district: District) -> List<Size> {
  claim has_stops_at(result, key, district)

  var stops = district.deciding_names(key).filter_map(name => district.stop_for(key, name))
  if district.stop_for(key) is some(usual) { stops.push(usual) }
  stops
}

// `stops` has just the stops that these rows' cells send mail to.
spec fn are_stops_in(stops: [Size], rows: [Row]) -> Bool {
  every stop: Size {
    stops.has(stop) == any row in rows {
      row.stop == stop or any exception in row.exceptions { exception.stop == stop }
    }
  }
}

fn stops_in(rows: [Row]) -> List<Size> {
  claim are_stops_in(result, rows)

  rows.filter_map(row => row.stop)
    + rows.flat_map(row => row.exceptions.filter_map(exception => exception.stop))
}
