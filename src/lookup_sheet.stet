// The sheet on which a clerk looks up an address to find its slot.
import unicode
import ./directory { Address }
import ./district { District }
import ./layout { slot_name }
import ./plan { Plan }
import ./spelling

// With its indent, a sheet fits 80 columns.
const sheet_width = 76

// Every address on the map, in the order that's easiest to search. It's the same for each pass.
pub type Listing { headings: List<Heading> }

// Each name of a lane gets a full heading, so that no letter takes two lookups. Lanes that share a
// name share its heading. `key` is how that name is read.
data Heading { name: Text, key: Text, rows: List<Row> }

// `key` is how the whole address is read. If `stop` is none, the mail is checked by hand.
data Row { number: Text, key: Text, stop: Size? }

// A clerk ignores an envelope's nº unless a row has it, so a row has to wherever it matters.
spec fn covers(rows: [Row], address: Address, district: District) -> Bool {
  spec plain = address.key()
  (any row in rows { row.key == plain }) and every form in address.forms() {
    district.stop_for(form.key()) == district.stop_for(plain)
      or any row in rows { row.key == form.key() }
  }
}

// The row shows one of these addresses, with nº or without, and sends its mail where the trial
// does.
spec fn is_right(row: Row, addresses: [Address], district: District) -> Bool {
  row.stop == district.stop_for(row.key) and any address in addresses {
    any form in address.forms() { row.number == form.number and row.key == form.key() }
  }
}

spec fn on_lane(key: Text, district: District) -> [Address] {
  district.map.addresses.filter(address => spelling.key(address.lane) == key)
}

pub fn Listing.new(district: District) -> Listing {
  // Every address on the map can be found under its lane.
  claim every address in district.map.addresses {
    any heading in result.headings {
      heading.key == spelling.key(address.lane) and covers(heading.rows, address, district)
    }
  }

  // Nothing on the sheet disagrees with the trial.
  claim every heading in result.headings { is_right_heading(heading, district) }

  var headings = List<Heading>()
  by_lane = district.map.addresses.group_by(address => spelling.key(address.lane))
  for key, addresses in by_lane {
    invariant every heading in headings { is_right_heading(heading, district) }
    invariant every address in district.map.addresses {
      _rest.has(spelling.key(address.lane)) or any heading in headings {
        heading.key == spelling.key(address.lane) and covers(heading.rows, address, district)
      }
    }

    prove addresses == on_lane(key, district)
    headings.push(Heading { name: addresses[0].lane, key, rows: rows_for(addresses, district) })
  }

  headings.sort_by(heading => spelling.listing_order(heading.name))
  Listing { headings }
}

spec fn is_right_heading(heading: Heading, district: District) -> Bool {
  heading.key == spelling.key(heading.name)
    and every row in heading.rows { is_right(row, on_lane(heading.key, district), district) }
}

// Addresses that are read alike share the row of the first of them.
fn rows_for(addresses: [Address], district: District) -> List<Row> {
  claim every address in addresses { covers(result, address, district) }
  claim every row in result { is_right(row, addresses, district) }

  needed = addresses.flat_map(address => needed_rows(address, district))
  prove every address in addresses { covers(needed, address, district) }
  prove every row in needed { is_right(row, addresses, district) }
  var rows = first_of_each_key(needed)

  rows.sort_by(row => spelling.listing_order(row.number))
  rows
}

fn needed_rows(address: Address, district: District) -> List<Row> {
  claim covers(result, address, district)
  claim every row in result { is_right(row, [address], district) }

  rows = address.forms().map(form => row_for(form, district))
  [rows[0]] + rows.filter(row => row.stop != rows[0].stop)
}

fn first_of_each_key(rows: [Row]) -> List<Row> {
  claim every row in rows {
    any kept in result { kept.key == row.key }
  }

  claim every kept in result { rows.has(kept) }

  var firsts = List<Row>(), keys = Set<Text>()
  for row in rows {
    invariant every key in keys {
      any kept in firsts { kept.key == key }
    }

    if keys.add(row.key) { firsts.push(row) }
  }

  firsts
}

fn row_for(address: Address, district: District) -> Row {
  key = address.key()
  Row { number: address.number, stop: district.stop_for(key), key }
}

// `pass` counts from 0. `owners` has the carrier for each stop whose rows have to name one.
pub fn Listing.sheet(self, plan: Plan, pass: Size, owners: Map<Size, Text> = Map()) -> Text {
  // After the first pass there's no slot for these, but one may have been dealt by mistake.
  doubtful = if pass == 0 { "{slot_name(plan.check_slot())} (check)" } else { "set aside" }
  var text = ""
  for heading in @headings {
    cells = heading.rows.map(row => {
      stop = row.stop else return "{row.number} → {doubtful}"
      slot = plan.slot(pass, stop) else panic("a stop that has an address is in the plan")
      cell = "{row.number} → {slot_name(slot)}"
      if owners.get(stop) is some(carrier) { "{cell} for {carrier}" } else { cell }
    })

    text += "{heading.name}\n{layout.indented(in_columns(cells))}"
  }

  text + "Anything else → {doubtful}\n"
}

// Cells start at tab stops, so that they line up down the whole sheet.
fn in_columns(cells: [Text]) -> Text {
  tab = 13
  var text = "", column = 0
  for cell in cells {
    width = unicode.display_width(cell)
    start = if column == 0 { 0 } else { (column + 3).round_up(tab) }
    if start > 0 and start + width > sheet_width {
      text += "\n{cell}"
      column = width
    } else {
      text += " ".repeat(start - column) + cell
      column = start + width
    }
  }

  text
}

expect in_columns(List.filled(7, "1 → A")).lines().map(line => line.count("→")) == [6, 1]
expect in_columns(["x".repeat(90), "y"]) == "x".repeat(90) + "\ny"
