// Tries a plan on a bag of mail.
import printf
import random
import unicode
import ./district { District, Doubt, is_plan_for }
import ./layout { section, slot_name }
import ./plan { Plan }
import ./rack { Letter }

// Each line that isn't blank is the address on one letter.
pub fn read_bag(text: Str) -> List<Text> {
  addresses = text.trim_prefix("\u{feff}").lines().map(line => unicode.words(line).join(" "))
  addresses
    .filter(address => not address.is_empty())
    .map(address => printf.replace_control_chars(address))
}

// A letter for each door, under one of its addresses, and one that has no address. It's shuffled
// the same way every time, so that two printouts can be compared.
pub fn sample_bag(district: District) -> List<Text> {
  var rng = random.new(1), bag: List<Text> = ["(illegible)"]
  for _, addresses in district.map.addresses.group_by(address => address.door) {
    bag.push(addresses[rng.below(addresses.size)].written())
  }

  rng.shuffle(edit bag)
  bag
}

// Like a Letter's, this `id` is a position in the bag.
data DoubtfulLetter { id: Size, doubt: Doubt }

data Outcome { sorted: rack.Sorted, to_check: List<DoubtfulLetter> }

fn sort_bag(district: District, plan: Plan, bag: [Text]) -> Outcome {
  proved require is_plan_for(plan, district)

  spec stack = result.sorted.stack
  spec stops = district.route.stops

  // Every letter comes out once, in the stack or in the mail to check.
  claim every id in 0..bag.size {
    stack.count(letter => letter.id == id) + result.to_check.count(letter => letter.id == id) == 1
  }

  // Its address decides which.
  claim every letter in stack { district.destination(bag[letter.id]) == :stop(letter.stop) }
  claim every letter in result.to_check {
    district.destination(bag[letter.id]) == :check(letter.doubt)
  }

  // Nobody has to turn back, or finds another carrier's letter between two of their own.
  claim every j in 0..stack.size {
    every i in 0..j {
      stack[i].stop <= stack[j].stop
        and stops[stack[i].stop].carrier <= stops[stack[j].stop].carrier
    }
  }

  // Letters for one door stay in the order of the bag.
  claim every j in 0..stack.size {
    every i in 0..j { stack[i].stop != stack[j].stop or stack[i].id <= stack[j].id }
  }

  var recognized = List<Letter>(), to_check = List<DoubtfulLetter>()
  for next, address in bag {
    invariant every letter in recognized {
      letter.id < next
        and letter.stop < stops.size
        and plan.codes[letter.stop] is not none
        and district.destination(bag[letter.id]) == :stop(letter.stop)
    }

    invariant every letter in to_check {
      letter.id < next and district.destination(bag[letter.id]) == :check(letter.doubt)
    }

    invariant every j in 0..recognized.size {
      every i in 0..j { recognized[i].id <= recognized[j].id }
    }

    invariant every id in 0..next {
      recognized.count(letter => letter.id == id) + to_check.count(letter => letter.id == id) == 1
    }

    match district.destination(address) {
      :stop(stop) => recognized.push(Letter { id: next, stop })
      :check(doubt) => to_check.push(DoubtfulLetter { id: next, doubt })
    }
  }

  Outcome { sorted: rack.follow(plan, recognized), to_check }
}

pub fn printout(district: District, plan: Plan, bag: [Text]) -> Text {
  proved require is_plan_for(plan, district)

  outcome = sort_bag(district, plan, bag)
  stack = outcome.sorted.stack
  var text = layout.heading("TRIAL ON A BAG OF {bag.size.with_noun("LETTER", "LETTERS")}")
  text += section("Letters in each slot", slot_counts(outcome, plan))
  for bundle in stack.chunks_by(letter => district.route.stops[letter.stop].carrier) {
    title = "{district.route.carrier_at(bundle[0].stop)}, {bundle.size.with_noun("letter")}"
    var rows = List<List<Text>>()
    for letter in bundle {
      rows.push(["{letter.stop + 1}", district.door_title(letter.stop), "\"{bag[letter.id]}\""])
    }

    text += section(title, unicode.format_table(rows, [:right]))
  }

  doubts = outcome.to_check.map(letter => "\"{bag[letter.id]}\" {explain(letter.doubt, district)}")
  text + section("Check by hand, {doubts.size.with_noun("letter")}", doubts.join("\n"))
}

fn slot_counts(outcome: Outcome, plan: Plan) -> Text {
  var text = ""
  for pass, sizes in outcome.sorted.pile_sizes {
    var counts = List<Text>()
    for slot, size in sizes {
      if size > 0 { counts.push("{size} in {slot_name(slot)}") }
    }

    if pass == 0 {
      counts.push("{outcome.to_check.size} in {slot_name(plan.check_slot())} (check)")
    }

    text += "Pass {pass + 1}: {if counts.is_empty() { "none" } else { counts.join(", ") }}\n"
  }

  text
}

fn explain(doubt: Doubt, district: District) -> Text {
  match doubt {
    :ambiguous(doors) => {
      titles = doors.first.map(door => district.title(door)).join(" or ")
      if doors.more == 0 { "could be {titles}" } else { "could be {titles} or {doors.more} more" }
    }
    :unknown => "isn't on the map"
    :unserved(door) => "is for {district.title(door)}, which is on nobody's walk"
  }
}
