// Prints what a clerk needs for each pass: slot labels, a lookup sheet and the pickup order.
import unicode
import ./district { District }
import ./layout { section, slot_name }
import ./lookup_sheet { Listing }
import ./plan { Plan }

// Dealing face up would reverse each pile, and undo the passes before it.
const handling = """
  Hold the stack face up. Look up the top letter, and lay it FACE DOWN on the
  pile in its slot. When the stack is dealt, pick up the piles in order, still
  face down, each on top of the one before. Then turn the whole stack over.
  """

pub fn printout(district: District, plan: Plan) -> Text {
  listing = Listing(district)
  shares = final_shares(district, plan)
  check_slot = slot_name(plan.check_slot())
  var text = "{layout.heading("HOW TO DO A PASS")}\n{handling}\n"
  for pass in 0..plan.passes.size {
    var guide = if pass == plan.passes.size - 1 {
      last_guide(district, shares)
    } else {
      early_guide(plan, pass)
    }

    if pass == 0 {
      guide.labels.push([check_slot, "CHECK BY HAND"])
      guide.pickup.insert(0, "Empty {check_slot} first, and keep that mail apart to check by hand.")
    }

    text += "\n" + layout.heading("PASS {pass + 1} OF {plan.passes.size}")
    text += section("Slot labels", unicode.format_table(guide.labels, []))
    text += section("Lookup sheet", listing.sheet(plan, pass))
    text += section("Pickup order", guide.pickup.join("\n"))
  }

  text
}

// Each row of `labels` has a slot and what to write on it.
data Guide { labels: List<List<Text>>, pickup: List<Text> }

fn early_guide(plan: Plan, pass: Size) -> Guide {
  used = Set.of(plan.codes.filter_map(code => plan.passes[pass].slot(try code))).keys().sorted()
  names = used.map(slot => slot_name(slot))
  Guide {
    labels: List<List<Text>>.filled_by(names.size, at => [
      names[at],
      "Pile {at + 1} of {names.size}",
    ]),
    pickup: ["For pass {pass + 2}: {names.join(", ")}"],
  }
}

// The run of one carrier's stops that the last pass puts in one slot.
data Share { slot: Int, carrier: Size, first: Size, last: Size }

fn final_shares(district: District, plan: Plan) -> List<Share> {
  var shares = List<Share>()
  for at, stop in district.route.stops {
    slot = plan.slot(plan.passes.size - 1, at) else continue
    if edit shares.last() is some(share) and share.slot == slot and share.carrier == stop.carrier {
      share.last = at
    } else {
      shares.push(Share { slot, carrier: stop.carrier, first: at, last: at })
    }
  }

  shares
}

fn last_guide(district: District, shares: [Share]) -> Guide {
  carriers = district.route.carriers
  var guide = Guide { labels: [], pickup: [] }
  for share in shares {
    var label = "{carriers[share.carrier]}: {district.door_title(share.first)}"
    if share.last != share.first { label += " to {district.door_title(share.last)}" }
    guide.labels.push([slot_name(share.slot), label])
  }

  for at in 1..shares.size {
    share = shares[at]
    if share.slot != shares[at - 1].slot { continue }
    guide.pickup.push(
      "Split {slot_name(share.slot)} where the mail for {carriers[share.carrier]} begins, at "
        + "{district.door_title(share.first)} or the next door with mail."
    )
  }

  for round in shares.chunks_by(share => share.carrier) {
    slots = round.map(share => slot_name(share.slot)).join(", ")
    guide.pickup.push("For {carriers[round[0].carrier]}: {slots}")
  }

  guide
}
