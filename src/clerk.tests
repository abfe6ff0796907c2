// A clerk who sees nothing but the printout, and does what it says. This calls none of the
// program's code, so it shows that the paper works and not only the plan behind it.

// `bundles` has each carrier's mail, from the top of the stack down.
pub data Handout { bundles: Map<Text, List<Text>> = Map(), to_check: List<Text> = [] }

// Each letter is addressed as "LANE NUMBER". `carrier_of` is only asked where a pile is to be
// split.
pub fn sort_by_hand(printout: Str, bag: [Text], carrier_of: fn(Str) -> Text) -> Handout {
  var stack = copy bag, handout = Handout {}
  for page in printout.split_text("\nPASS ").list()[1..] {
    // The letters lie face down, so a pile is listed from the bottom up.
    var piles = Map.of(slots_on(page), slot => (copy slot, List<Text>()))
    for letter in stack {
      edit pile = piles.get(look_up(page, letter)) else panic("that slot has no label")
      pile.push(letter)
    }

    stack = pick_up(page, edit piles, edit handout, carrier_of)
    expect piles.all((_, pile) => pile.is_empty())
  }

  expect stack.is_empty()
  handout
}

// The slots that have labels in one pass.
pub fn slots_on(page: Str) -> List<Text> {
  Set.of(lines_under(page, "Slot labels").map(label => copy label.cut(' ').0)).keys()
}

// Returns the stack for the next pass.
fn pick_up(
  page: Str,
  edit piles: Map<Text, List<Text>>,
  edit handout: Handout,
  carrier_of: fn(Str) -> Text,
) -> List<Text> {
  var stack = List<Text>(), to_split = Set<Text>()
  for order in lines_under(page, "Pickup order") {
    plain = order.replace(",", "").replace(":", "")
    words = plain.words().list()
    match words {
      ["Empty", slot, ..] => handout.to_check = replace(edit piles[slot], [])
      ["Split", slot, ..] => _ = to_split.add(slot)
      ["For", "pass", ..] => for slot in words[3..] { stack += replace(edit piles[slot], []) }
      ["For", carrier, ..] => for slot in words[2..] {
        edit pile = piles[slot]
        while pile.size > 0 and (not to_split.has(slot) or carrier_of(pile[0]) == carrier) {
          handout.bundles.get_or_insert(carrier, []).push(pile.remove(0))
        }
      }
      else => panic("the clerk doesn't understand the pickup order")
    }
  }

  stack
}

fn look_up(page: Str, letter: Str) -> Text {
  (lane, number) = letter.cut(' ')
  var heading = ""
  for line in lines_under(page, "Lookup sheet") {
    if not line.starts_with(" ") { heading = line }
    words = line.words().list()
    if words[0] == "Anything" { return words[3] }
    for at, word in words {
      if heading == lane and word == "→" and words[at - 1] == number { return words[at + 1] }
    }
  }

  panic("the sheet doesn't say where this letter goes")
}

fn lines_under(page: Str, title: Str) -> List<Text> {
  rest = page.cut_text("\n{title}\n").1 else panic("a section is missing")
  rest.cut_text("\n\n").0.lines().map(line => copy line[2..])
}
