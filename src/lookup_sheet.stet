// Lays out the sheet on which a clerk looks up an address to find its slot.
import unicode
import ./district { District }
import ./layout { slot_name }
import ./listing { Heading, Listing, draws }
import ./plan { Plan }

// With its indent, a sheet fits 80 columns.
const sheet_width = 76

// `pass` counts from 0. `owners` has the carrier for each stop whose rows have to name one.
pub fn printout(listing: Listing, plan: Plan, pass: Size, owners: Map<Size, Text> = Map()) -> Text {
  // After the first pass there's no slot for these, but one may have been dealt by mistake.
  doubtful = if pass == 0 { "{slot_name(plan.check_slot())} (check)" } else { "set aside" }
  page = Page { plan, pass, owners, doubtful }
  var text = ""
  for heading in listing.headings {
    if page.stop_for_line(heading) is some(stop) {
      text += "{page.cell(heading.name, stop)}\n"
      continue
    }

    var cells = List<Text>()
    for row in heading.rows {
      cells.push(page.cell(row.number, row.stop))
      for each in row.exceptions {
        cells.push(page.cell("{row.number} [{each.name.written}]", each.stop))
      }
    }

    text += "{heading.name}\n{layout.indented(in_columns(cells))}"
  }

  text + "Anything else → {doubtful}\n"
}

// What one pass's cells have in common. `doubtful` is what they say of mail to check by hand.
data Page { plan: read Plan, pass: Size, owners: read Map<Size, Text>, doubtful: Str }

fn Page.cell(self, label: Str, sorted_to: Size?) -> Text {
  stop = sorted_to else return "{label} → {@doubtful}"
  slot = @plan.slot(@pass, stop) else panic("a stop that a letter can reach is in the plan")
  cell = "{label} → {slot_name(slot)}"
  if @owners.get(stop) is some(carrier) { "{cell} for {carrier}" } else { cell }
}

// A stop whose cell ends as the heading's single line does, or none if the heading keeps its cells.
fn Page.stop_for_line(self, heading: Heading) -> Size? {
  // Only a heading that may have a line gets one, with the slot and the carrier of all its stops.
  claim if result is some(chosen) {
    @pass > 0 and heading.line is :right_for(stops) and every stop in stops {
      @plan.slot(@pass, stop) == @plan.slot(@pass, chosen)
        and @owners.get(stop) == @owners.get(chosen)
    }
  }

  // The first pass has to find the numbers that aren't on the map, and a line would sort them.
  if @pass == 0 { return none }

  :right_for(stops) = heading.line else return none
  first = try stops.first()
  if stops.all(stop => @end_alike(stop, first)) { first } else { none }
}

// Every line on a short sheet gives each letter that it draws the slot and carrier of its own cell.
pub proof fn every_line_is_right(district: District, heading: Heading, page: Page, stop: Size) {
  claim if Listing.short(district) returns short
      and (any listed in short.headings { identical(listed, heading) })
      and page.stop_for_line(heading) returns some(chosen)
      and draws(heading.key, stop, district) {
    page.plan.slot(page.pass, stop) == page.plan.slot(page.pass, chosen)
      and page.owners.get(stop) == page.owners.get(chosen)
  }
}

fn Page.end_alike(self, stop: Size, other: Size) -> Bool {
  @plan.slot(@pass, stop) == @plan.slot(@pass, other) and @owners.get(stop) == @owners.get(other)
}

// Cells start at tab stops, so that they line up down the whole sheet.
fn in_columns(cells: [Text]) -> Text {
  tab = 13
  var text = "", column = 0
  for cell in cells {
    width = unicode.display_width(cell)
    start = if column == 0 { 0 } else { (column + 3).round_up(tab) }
    if start > 0 and start + width > sheet_width {
      text += "\n{cell}"
      column = width
    } else {
      text += " ".repeat(start - column) + cell
      column = start + width
    }
  }

  text
}

expect in_columns(List.filled(7, "1 → A")).lines().map(line => line.count("→")) == [6, 1]
expect in_columns(["x".repeat(90), "y"]) == "x".repeat(90) + "\ny"
