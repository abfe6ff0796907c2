// Prints what a clerk needs for each pass: slot labels, a lookup sheet and the pickup order.
import unicode
import ./district { District, is_plan_for }
import ./layout { section, slot_name }
import ./listing { Listing }
import ./lookup_sheet
import ./plan { Plan }
import ./route { Stop }

// Dealing face up would reverse each pile, and undo the passes before it.
const handling = """
  Hold the stack face up. Look up the top letter, and lay it FACE DOWN on the
  pile in its slot. When the stack is dealt, pick up the piles in order, still
  face down, each on top of the one before. Then turn the whole stack over.
  """

const names_rule = "If the number has a cell with the addressee's name in brackets, use that cell."

pub fn printout(district: District, plan: Plan, is_short: Bool = false) -> Text {
  proved require is_plan_for(plan, district)

  listing = if is_short { Listing.short(district) } else { Listing(district) }
  shares = final_shares(district, plan)
  check_slot = slot_name(plan.check_slot())
  var text = "{layout.heading("HOW TO DO A PASS")}\n{handling}\n"
  if not district.census.residents.is_empty() { text += "{names_rule}\n" }

  for pass in 0..plan.passes.size {
    var guide = if pass == plan.passes.size - 1 {
      last_guide(district, shares)
    } else {
      early_guide(plan, pass)
    }

    if pass == 0 {
      guide.labels.push([check_slot, "CHECK BY HAND"])
      guide.pickup.insert(0, "Empty {check_slot} first, and keep that mail apart to check by hand.")
    }

    text += "\n" + layout.heading("PASS {pass + 1} OF {plan.passes.size}")
    text += section("Slot labels", unicode.format_table(guide.labels, []))
    text += section("Lookup sheet", lookup_sheet.printout(listing, plan, pass, guide.owners))
    text += section("Pickup order", guide.pickup.join("\n"))
  }

  text
}

// Each row of `labels` has a slot and what to write on it. `owners` has the carrier of each stop in
// a slot that has to be split, since a clerk can't tell that from a door's other names and numbers.
data Guide { labels: List<List<Text>>, pickup: List<Text>, owners: Map<Size, Text> = Map() }

fn pickup_order(plan: Plan, pass: Size) -> List<Int> {
  // No pile is left in the rack, and each is picked up once, in the order that the trial uses.
  claim every stop in 0..plan.codes.size {
    if plan.slot(pass, stop) is some(slot) { result.has(slot) }
  }

  claim every j in 0..result.size {
    every i in 0..j { result[i] < result[j] }
  }

  var used = Set<Int>()
  for stop in 0..plan.codes.size {
    invariant every earlier in 0..stop {
      if plan.slot(pass, earlier) is some(slot) { used.has(slot) }
    }

    if plan.slot(pass, stop) is some(slot) { used.add(slot) }
  }

  var order = used.keys()
  order.sort()
  prove every slot in used { order.has(slot) }
  order
}

fn early_guide(plan: Plan, pass: Size) -> Guide {
  names = pickup_order(plan, pass).map(slot => slot_name(slot))
  Guide {
    labels: List<List<Text>>.filled_by(names.size, at => [
      names[at],
      "Pile {at + 1} of {names.size}",
    ]),
    pickup: ["For pass {pass + 2}: {names.join(", ")}"],
  }
}

// The run of one carrier's stops that the last pass puts in one slot.
data Share { slot: Int, carrier: Size, first: Size, last: Size }

// The last pass puts this stop's mail in the share's slot, and it's that carrier's.
spec fn belongs_to(at: Int, share: Share, stops: [Stop], plan: Plan) -> Bool {
  0 <= at < min(stops.size, plan.codes.size)
    and plan.codes[at] is some(code)
    and code / plan.passes[plan.passes.size - 1].unit == share.slot
    and stops[at].carrier == share.carrier
}

// The first `count` stops' mail is each in the right share, and the shares are in walking order.
spec fn are_shares(shares: [Share], count: Int, stops: [Stop], plan: Plan) -> Bool {
  (every at in 0..min(count, plan.codes.size) {
    plan.codes[at] is none or any share in shares {
      share.first <= at <= share.last and belongs_to(at, share, stops, plan)
    }
  })
    and (every share in shares {
      share.first <= share.last < count
        and belongs_to(share.first, share, stops, plan)
        and belongs_to(share.last, share, stops, plan)
    })
    and every j in 0..shares.size {
      every i in 0..j { shares[i].last < shares[j].first }
    }
}

fn final_shares(district: District, plan: Plan) -> List<Share> {
  claim are_shares(result, district.route.stops.size, district.route.stops, plan)

  var shares = List<Share>()
  for at, stop in district.route.stops {
    invariant are_shares(shares, at, district.route.stops, plan)

    slot = plan.slot(plan.passes.size - 1, at) else continue
    if edit shares.last() is some(share) and share.slot == slot and share.carrier == stop.carrier {
      share.last = at
    } else {
      shares.push(Share { slot, carrier: stop.carrier, first: at, last: at })
    }
  }

  shares
}

fn last_guide(district: District, shares: [Share]) -> Guide {
  carriers = district.route.carriers
  var guide = Guide { labels: [], pickup: [] }
  for share in shares {
    var label = "{carriers[share.carrier]}: {district.stop_title(share.first)}"
    if share.last != share.first { label += " to {district.stop_title(share.last)}" }
    guide.labels.push([slot_name(share.slot), label])
  }

  for pile in shares.chunks_by(share => share.slot) {
    if pile.size == 1 { continue }
    for stop in pile[0].first..=pile[pile.size - 1].last {
      guide.owners[stop] = district.route.carrier_at(stop)
    }

    for share in pile[1..] {
      guide.pickup.push(
        "Split {slot_name(share.slot)} where the mail for {carriers[share.carrier]} begins, at "
          + "{district.stop_title(share.first)} or the next door with mail."
      )
    }
  }

  for round in shares.chunks_by(share => share.carrier) {
    slots = round.map(share => slot_name(share.slot)).join(", ")
    guide.pickup.push("For {carriers[round[0].carrier]}: {slots}")
  }

  guide
}
