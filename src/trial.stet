// Tries a plan on a bag of mail.
import printf
import random
import unicode
import ./address { DoorId }
import ./district { Destination, District, Doubt, is_plan_for }
import ./layout { section, slot_name }
import ./plan { Plan }
import ./rack { Letter }

// `line` is all that's written on it. If it has no addressee, that's empty.
pub data Envelope { line: Text, addressee: Text = "", address: Text }

// Each line that isn't blank is one letter.
pub fn read_bag(text: Str) -> List<Envelope> {
  lines = text.trim_prefix("\u{feff}").lines().map(line => unicode.words(line).join(" "))
  lines
    .filter(line => not line.is_empty())
    .map(line => read_envelope(printf.replace_control_chars(line)))
}

fn read_envelope(line: Str) -> Envelope {
  (addressee, some(rest)) = line.cut('|') else return unnamed(line)
  Envelope { line, addressee, address: rest.cut('|').0 }
}

fn unnamed(address: Str) -> Envelope { Envelope { line: address, address } }

// A letter for each door, under one of its addresses, and one that has no address. It's shuffled
// the same way every time, so that two printouts can be compared.
pub fn sample_bag(district: District) -> List<Envelope> {
  var rng = random.new(1), bag: List<Envelope> = [unnamed("(illegible)")]
  for door, addresses in district.map.addresses.group_by(address => address.door) {
    address = addresses[rng.below(addresses.size)].form.written()
    bag.push(
      if district.named_addresses.get(door) is some(named) {
        Envelope {
          line: "{named.name.written} | {address}",
          addressee: named.name.written,
          address,
        }
      } else {
        unnamed(address)
      }
    )
  }

  rng.shuffle(edit bag)
  bag
}

fn Envelope.destination(self, district: District) -> Destination {
  claim result == district.destination(@address, @addressee)

  district.destination(@address, @addressee)
}

// Like a Letter's, this `id` is a position in the bag.
data DoubtfulLetter { id: Size, doubt: Doubt }

data Outcome { sorted: rack.Sorted, to_check: List<DoubtfulLetter> }

fn sort_bag(district: District, plan: Plan, bag: [Envelope]) -> Outcome {
  proved require is_plan_for(plan, district)

  spec stack = result.sorted.stack
  spec stops = district.route.stops

  // Every letter comes out once, in the stack or in the mail to check.
  claim every id in 0..bag.size {
    stack.count(letter => letter.id == id) + result.to_check.count(letter => letter.id == id) == 1
  }

  // Its address and its addressee decide which.
  claim every letter in stack { bag[letter.id].destination(district) == :stop(letter.stop) }
  claim every letter in result.to_check {
    bag[letter.id].destination(district) == :check(letter.doubt)
  }

  // Nobody has to turn back, or finds another carrier's letter between two of their own.
  claim every j in 0..stack.size {
    every i in 0..j {
      stack[i].stop <= stack[j].stop
        and stops[stack[i].stop].carrier <= stops[stack[j].stop].carrier
    }
  }

  // Letters for one door stay in the order of the bag.
  claim every j in 0..stack.size {
    every i in 0..j { stack[i].stop != stack[j].stop or stack[i].id <= stack[j].id }
  }

  var recognized = List<Letter>(), to_check = List<DoubtfulLetter>()
  for next, envelope in bag {
    invariant every letter in recognized {
      letter.id < next
        and letter.stop < stops.size
        and plan.codes[letter.stop] is not none
        and bag[letter.id].destination(district) == :stop(letter.stop)
    }

    invariant every letter in to_check {
      letter.id < next and bag[letter.id].destination(district) == :check(letter.doubt)
    }

    invariant every j in 0..recognized.size {
      every i in 0..j { recognized[i].id <= recognized[j].id }
    }

    invariant every id in 0..next {
      recognized.count(letter => letter.id == id) + to_check.count(letter => letter.id == id) == 1
    }

    match envelope.destination(district) {
      :stop(stop) => recognized.push(Letter { id: next, stop })
      :check(doubt) => to_check.push(DoubtfulLetter { id: next, doubt })
    }
  }

  Outcome { sorted: rack.follow(plan, recognized), to_check }
}

pub fn printout(district: District, plan: Plan, bag: [Envelope]) -> Text {
  proved require is_plan_for(plan, district)

  outcome = sort_bag(district, plan, bag)
  stack = outcome.sorted.stack
  var text = layout.heading("TRIAL ON A BAG OF {bag.size.with_noun("LETTER", "LETTERS")}")
  text += section("Letters in each slot", slot_counts(outcome, plan))
  for bundle in stack.chunks_by(letter => district.route.stops[letter.stop].carrier) {
    title = "{district.route.carrier_at(bundle[0].stop)}, {bundle.size.with_noun("letter")}"
    var rows = List<List<Text>>()
    for letter in bundle {
      rows.push([
        "{letter.stop + 1}",
        district.stop_title(letter.stop),
        "\"{bag[letter.id].line}\"",
      ])
    }

    text += section(title, unicode.format_table(rows, [:right]))
  }

  printed_alike = district.stops_printed_alike()
  doubts = outcome.to_check.map(
    letter => "\"{bag[letter.id].line}\" {explain(letter.doubt, district, printed_alike)}"
  )
  text + section("Check by hand, {doubts.size.with_noun("letter")}", doubts.join("\n"))
}

fn slot_counts(outcome: Outcome, plan: Plan) -> Text {
  var text = ""
  for pass, sizes in outcome.sorted.pile_sizes {
    var counts = List<Text>()
    for slot, size in sizes {
      if size > 0 { counts.push("{size} in {slot_name(slot)}") }
    }

    if pass == 0 {
      counts.push("{outcome.to_check.size} in {slot_name(plan.check_slot())} (check)")
    }

    text += "Pass {pass + 1}: {if counts.is_empty() { "none" } else { counts.join(", ") }}\n"
  }

  text
}

fn explain(doubt: Doubt, district: District, printed_alike: Map<DoorId, Size>) -> Text {
  match doubt {
    :ambiguous(doors) => {
      titles = doors.first
        .map(door => {
          stop = if printed_alike.get(door) is some(at) { " (stop {at + 1})" } else { "" }
          district.door_title(door) + stop
        })
        .join(" or ")

      if doors.more == 0 { "could be {titles}" } else { "could be {titles} or {doors.more} more" }
    }
    :unknown => "isn't on the map"
    :unserved(door) => "is for {district.door_title(door)}, which is on nobody's walk"
  }
}
