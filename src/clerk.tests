// A clerk who sees nothing but the printout, and does what it says. This calls none of the
// program's code, so it shows that the paper works and not only the plan behind it.
import ./handwriting { as_staircase }

// `bundles` has each carrier's mail, from the top of the stack down.
pub data Handout { bundles: Map<Text, List<Text>> = Map(), to_check: List<Text> = [] }

// These are the words that `sort_by_hand` acts out. With any others, check that it still does.
const handling = "Hold the stack face up. Look up the top letter, and lay it FACE DOWN on the "
  + "pile in its slot. When the stack is dealt, pick up the piles in order, still face down, each "
  + "on top of the one before. Then turn the whole stack over."

pub const names_rule =
  "If the number has a cell with the addressee's name in brackets, use that cell."

// The clerk sorts and splits by the paper alone. `stop_of` has a letter's position on the rounds,
// and only serves to check that the doors which the labels and the splits name are the right ones.
pub fn sort_by_hand(printout: Str, bag: [Text], stop_of: fn(Str) -> Size?) -> Handout {
  expect printout.replace("\n", " ").contains(handling)

  expect printout.contains(names_rule) or not printout.contains("] → ")

  titles = doors_on_rounds(printout).map(((_, title)) => title)
  for stop, title in titles { expect (stop_of(letter_to(title)) else stop) == stop }

  var stack = copy bag, handout = Handout {}
  for page in pages(printout) {
    // The letters lie face down, so a pile is listed from the bottom up.
    var piles = Map.of(slots_on(page), slot => (copy slot, List<Text>()))
    sheet = read_sheet(page)
    for letter in stack {
      edit pile = piles.get(sheet.look_up(letter).slot) else panic("that slot has no label")
      pile.push(letter)
    }

    stack = pick_up(page, sheet, edit piles, edit handout, written => {
      if stop_of(letter_to(written)) is some(stop) { return [stop] }

      // A door that only forwarded mail reaches may have nothing to tell it apart.
      expect printout.contains(names_rule)
      List<Size>.filled_by(titles.size, stop => stop).filter(stop => titles[stop] == written)
    })

    expect piles.all((_, pile) => pile.is_empty())
  }

  expect stack.is_empty()
  handout
}

// A letter to the door that's printed like this.
pub fn letter_to(title: Str) -> Text {
  (address, some(name)) = title.cut_text(" [") else return title
  "{name.trim_suffix("]")} | {address}"
}

// The carrier and the address of each door that the rounds list.
pub fn doors_on_rounds(printout: Str) -> List<(Text, Text)> {
  var doors = List<(Text, Text)>()
  for round in printout.cut_text("\nHOW TO").0.split_text("\n\n").list()[1..] {
    lines = round.lines()
    if lines[0] == "Warnings" { break }
    for line in lines[1..] {
      (number, door) = cut_at(line.trim(), "  ")
      expect number == "{doors.size + 1}"
      doors.push((cut_at(lines[0], ", ").0, door))
    }
  }

  doors
}

// The text for each pass.
pub fn pages(printout: Str) -> List<Text> {
  printout.split_text("\nPASS ").list()[1..].map(page => copy page)
}

// The slots that have labels in one pass.
pub fn slots_on(page: Str) -> List<Text> {
  Set.of(lines_under(page, "Slot labels").map(label => copy label.cut(' ').0)).keys()
}

// Returns the stack for the next pass. `stops_of` finds a letter or a printed door on the rounds.
fn pick_up(
  page: Str,
  sheet: Sheet,
  edit piles: Map<Text, List<Text>>,
  edit handout: Handout,
  stops_of: fn(Str) -> List<Size>,
) -> List<Text> {
  // These are the parts that were split off, by their slot and their carrier.
  var parts = Map<(Text, Text), List<Text>>()
  orders = lines_under(page, "Pickup order")
  for order in reverse orders {
    if not order.starts_with("Split ") { continue }
    (slot, rest) = cut_at(order.trim_prefix("Split "), " where the mail for ")
    (carrier, door) = cut_at(cut_at(rest, " or the next door with mail.").0, " begins, at ")
    edit pile = piles[slot]
    at = pile.find_where(letter => sheet.look_up(letter).carrier == carrier) else pile.size
    stops = pile.map(letter => stops_of(letter)[0])
    expect stops_of(door).any(first => at == stops.count(stop => stop < first))
    parts[(slot, carrier)] = pile.split_off(at)
  }

  var stack = List<Text>()
  for order in orders {
    if order.starts_with("Empty ") {
      handout.to_check = replace(edit piles[cut_at(order.trim_prefix("Empty "), " first").0], [])
    } else if not order.starts_with("Split ") {
      (whose, slots) = cut_at(order.trim_prefix("For "), ": ")
      for slot in slots.split_text(", ") {
        pile = parts.swap_remove((copy slot, whose)) else replace(edit piles[slot], [])
        if whose.starts_with("pass ") {
          stack += pile
        } else {
          (first, last) = doors_on_label(page, slot, whose)
          stops = pile.map(letter => stops_of(letter)[0])
          expect stops_of(first).any(start => stops.all(stop => start <= stop))
          expect stops_of(last).any(end => stops.all(stop => stop <= end))
          if not pile.is_empty() { handout.bundles.get_or_insert(whose, []).extend(pile) }
        }
      }
    }
  }

  expect parts.is_empty()
  stack
}

// The first and last of a carrier's doors in a slot of the last pass.
fn doors_on_label(page: Str, slot: Str, carrier: Str) -> (Text, Text) {
  for label in lines_under(page, "Slot labels") {
    doors = label.strip_prefix("{slot}  {carrier}: ") else continue
    (first, last) = doors.cut_text(" to ")
    return (first, last else first)
  }

  panic("that slot has no label for that carrier")
}

data Answer { slot: Text, carrier: Text? = none }

// A number's own cell is under the empty name, and its other cells are under their names.
type Row = Map<Text, Answer>

// `heading` is in plain words, and `label` is as it's printed.
data PrintedRow { heading: Text, label: Text, cells: Row }

// What a lookup sheet says, from the top down. `lines` has the lanes that take a single line, and
// `names` has those and the headings.
data PrintedSheet {
  names: List<Text> = [],
  lines: Map<Text, Answer> = Map(),
  rows: List<PrintedRow> = [],
  anything_else: Text = "",
}

fn parse_sheet(page: Str) -> PrintedSheet {
  var sheet = PrintedSheet {}, heading = ""
  for line in lines_under(page, "Lookup sheet") {
    if line.strip_prefix("Anything else → ") is some(slot) {
      sheet.anything_else = slot.trim_suffix(" (check)")
    } else if line.starts_with(" ") {
      for cell in line.split_text("  ").filter(cell => not cell.is_blank()) {
        add_cell(edit sheet.rows, heading, cell.trim())
      }
    } else if line.cut_text(" → ") is (lane, some(ending)) {
      sheet.lines[handwriting.read(lane)] = parse_answer(ending)
      sheet.names.push(handwriting.read(lane))
    } else {
      heading = handwriting.read(line)
      sheet.names.push(heading)
    }
  }

  sheet
}

fn add_cell(edit rows: List<PrintedRow>, heading: Str, cell: Str) {
  (start, ending) = cut_at(cell.trim_suffix(" (check)"), " → ")
  (label, addressee) = start.cut_text(" [")
  if addressee is none { rows.push(PrintedRow { heading, label, cells: Map() }) }

  // Names follow their number's own cell, in alphabetical order.
  name = handwriting.read_name(addressee else "")
  edit row = rows.last() else panic("a name has no number before it")
  expect row.label == label and row.cells.all((earlier, _) => earlier < name)
  row.cells[name] = parse_answer(ending)
}

fn parse_answer(ending: Str) -> Answer {
  (slot, carrier) = ending.cut_text(" for ")
  Answer { slot, carrier }
}

// What the clerk makes of a lookup sheet. `rows` has the row to go by for each address, and `lines`
// has each way to name a lane that takes a single line, from the top of the sheet down.
data Sheet { rows: Map<Text, Row> = Map(), lines: Map<Text, Answer> = Map(), anything_else: Text }

fn read_sheet(page: Str) -> Sheet {
  printed = parse_sheet(page)
  var sheet = Sheet { anything_else: printed.anything_else }
  for name, answer in printed.lines {
    for way in ways_to_name(name, printed.names) { _ = sheet.lines.get_or_insert(way, answer) }
  }

  var fits = List<Fit>()
  for row in printed.rows {
    (own, others) = addresses_of(row, printed.names)

    // It can't matter which of two rows that fit an envelope the clerk finds.
    expect sheet.rows.get_or_insert(own, row.cells) == row.cells
    fits += others
  }

  for fit in fits.sorted_by(fit => fit.rank) {
    _ = sheet.rows.get_or_insert(fit.address, copy sheet.rows[fit.own])
  }

  sheet
}

// An address that could be looked up in the row for `own`. By `rank`, the clerk goes by a row that
// has the lane as the envelope does, and then by the one with nº for the fewest of its Ns. Failing
// those, the clerk ignores every nº that it may have.
data Fit { address: Text, own: Text, rank: (Bool, Bool, Int) }

// The address that a row spells out, and all those that it fits. `names` are the sheet's.
fn addresses_of(row: PrintedRow, names: [Text]) -> (Text, List<Fit>) {
  // A cell may have a whole address, with the lane's name written another way.
  spellings = ways_to_name(row.heading, names)
  written = handwriting.read(row.label)
  own_name = spellings.first_where(name => written.starts_with("{name} "))
  lanes: List<Text> = if own_name is some(name) { [copy name] } else { copy spellings }
  number = written.trim_prefix("{own_name else ""} ")
  own = "{lanes[0]} {number}"

  var fits = List<Fit>()
  for at, way in handwriting.ways_to_sign(number) {
    if at > 0 and own_name is not none { break }
    for other in handwriting.ways_to_spell_n(way, is_number: true) {
      rank = (at > 0, own_name is none, if at > 0 { number.size } else { way.size - other.size })
      for lane in lanes { fits.push(Fit { address: "{lane} {other}", own, rank }) }
    }
  }

  (own, fits)
}

// The clerk knows that Esc. is shared from finding it beside the same name in full, among the
// sheet's `names`.
fn ways_to_name(lane: Str, names: [Text]) -> List<Text> {
  short = as_staircase(lane, "esc") else return handwriting.ways_to_name(lane, false)
  is_shared =
    names.has(short) and names.any(name => name != short and as_staircase(name, "esc") == short)
  handwriting.ways_to_name(lane, is_shared)
}

// The clerk takes the first single line that fits, and only looks for a cell if none does.
fn Sheet.look_up(self, letter: Str) -> Answer {
  (name, address) = handwriting.read_letter(letter)
  for lane, answer in @lines {
    if "{address} ".starts_with("{lane} ") { return answer }
  }

  row = @rows.get(address) else return Answer { slot: @anything_else }
  row.get(name) else row[""]
}

// The names that have cells, for each address that the clerk can find on a page's sheet.
pub fn names_on(page: Str) -> Map<Text, List<Text>> {
  Map.of_pairs(read_sheet(page).rows.map((address, row) => (copy address, copy row.keys()[1..])))
}

// How the cells end, for each address that the clerk can find on a page's sheet.
pub fn endings_on(page: Str) -> Map<Text, List<Text>> {
  Map.of_pairs(
    read_sheet(page).rows.map(
      (address, row) => (
        copy address,
        row.map((_, answer) => answer.slot + (answer.carrier.map(name => " for {name}") else "")),
      )
    )
  )
}

fn lines_under(page: Str, title: Str) -> List<Text> {
  cut_at(page, "\n{title}\n").1.cut_text("\n\n").0.lines().map(line => copy line[2..])
}

fn cut_at(text: Str, separator: Str) -> (Text, Text) {
  (before, some(after)) = text.cut_text(separator) else panic("the clerk can't read the printout")
  (before, after)
}
