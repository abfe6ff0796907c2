// The sheet on which a clerk looks up an address to find its slot.
import unicode
import ./district { Destination, District }
import ./layout { slot_name }
import ./plan { Plan }
import ./spelling

// With its indent, a sheet fits 80 columns.
const sheet_width = 76

// Every address on the map, in the order that's easiest to search. It's the same for each pass.
pub type Listing { headings: List<Heading> }

// Each name of a lane gets a full heading, so that no letter takes two lookups. Lanes that share a
// name share its heading.
data Heading { name: Text, rows: List<Row> }
data Row { number: Text, destination: Destination }

pub fn Listing.new(district: District) -> Listing {
  var headings = List<Heading>()
  for _, addresses in district.map.addresses.group_by(address => spelling.key(address.lane)) {
    rows = addresses.map(address => {
      Row { number: address.number, destination: district.destination(address.written()) }
    })

    headings.push(Heading { name: addresses[0].lane, rows: listed(rows, row => row.number) })
  }

  Listing { headings: listed(headings, heading => heading.name) }
}

// Sorts the items by name, and keeps the first of any that are spelled alike.
fn listed<T: Copy>(items: [T], name: fn(T) -> Text) -> List<T> {
  keys = items.map(item => spelling.listing_order(name(item)))
  var order = List.filled_by(items.size, at => at)
  order.sort_with((a, b) => keys[a] < keys[b])
  order.dedup_by(at => keys[at])
  order.map(at => items[at])
}

// `pass` counts from 0.
pub fn Listing.sheet(self, plan: Plan, pass: Size) -> Text {
  // After the first pass there's no slot for these, but one may have been dealt by mistake.
  doubtful = if pass == 0 { "{slot_name(plan.check_slot())} (check)" } else { "set aside" }
  var text = ""
  for heading in @headings {
    cells = heading.rows.map(row => match row.destination {
      :stop(stop) => "{row.number} → {slot_name(plan.passes[pass].slot(plan.codes[stop]))}"
      :check(_) => "{row.number} → {doubtful}"
    })

    text += "{heading.name}\n{layout.indented(in_columns(cells))}"
  }

  text + "Anything else → {doubtful}\n"
}

// Cells start at tab stops, so that they line up down the whole sheet.
fn in_columns(cells: [Text]) -> Text {
  tab = 13
  var text = "", column = 0
  for cell in cells {
    width = unicode.display_width(cell)
    start = if column == 0 { 0 } else { (column + 3).round_up(tab) }
    if start > 0 and start + width > sheet_width {
      text += "\n{cell}"
      column = width
    } else {
      text += " ".repeat(start - column) + cell
      column = start + width
    }
  }

  text
}

expect in_columns(List.filled(7, "1 → A")).lines().map(line => line.count("→")) == [6, 1]
expect in_columns(["x".repeat(90), "y"]) == "x".repeat(90) + "\ny"
