// Compiles the passes for a rack.
//
// The passes are a radix sort done by hand. Each stop gets a code that rises in walking order, and
// each pass deals the mail by one digit of that code, starting with the lowest. The first pass has
// one slot fewer than the others, because it also sets aside the mail to check by hand.

pub type RackSize = Int where it >= 2, "must be at least 2"
pub type Positive = Int where it >= 1
pub type Code = Int where it >= 0

// One digit of the codes: `unit` is its place value, and `slots` is its base.
pub data Pass { unit: Positive, slots: Positive }

// Slots are counted from 0, in the order that they're picked up.
pub fn Pass.slot(self, code: Code) -> Int {
  claim 0 <= result < @slots

  code / @unit % @slots
}

// How many codes are told apart by this pass and those before it.
pub spec fn span(pass: Pass) -> Int { pass.unit * pass.slots }

pub spec fn are_digits(passes: [Pass]) -> Bool {
  passes.size > 0
    and passes[0].unit == 1
    and every i in 1..passes.size { passes[i].unit == span(passes[i - 1]) }
}

pub spec fn rise_below(codes: [Code?], limit: Int) -> Bool {
  every j in 0..codes.size {
    if codes[j] is some(later) {
      later < limit and every i in 0..j {
        if codes[i] is some(earlier) { earlier < later }
      }
    }
  }
}

// `codes` has an item for each stop, in walking order. A stop that no letter can be sorted to has
// no code, so that it takes no room in the rack.
pub type Plan { pub readonly passes: List<Pass>, pub readonly codes: List<Code?> }
  claim are_digits(@passes) and rise_below(@codes, span(@passes[@passes.size - 1]))

// The number of ways through the rack. Two stops whose mail took the same way would stay in the
// order of the bag, so no plan with this many passes can sort more stops.
spec fn ways_through(rack: Int, passes: Int) -> Int {
  if passes <= 1 { rack - 1 } else { ways_through(rack, passes - 1) * rack }
}

pub spec fn fits(plan: Plan, rack: Int) -> Bool {
  plan.passes[0].slots < rack and every pass in plan.passes { pass.slots <= rack }
}

pub spec fn has_no_spare_pass(plan: Plan, rack: Int) -> Bool {
  plan.passes.size == 1
    or ways_through(rack, plan.passes.size - 1) < plan.codes.count(code => code is not none)
}

spec fn are_for(codes: [Code?], carriers: [Size?]) -> Bool {
  codes.size == carriers.size
    and every stop in 0..codes.size { (codes[stop] is none) == (carriers[stop] is none) }
}

// No slot of the last pass has two carriers' mail, if `per_slot` codes go into each.
spec fn keep_apart(codes: [Code?], carriers: [Size?], per_slot: Int) -> Bool {
  per_slot >= 1 and codes.size == carriers.size and every j in 0..codes.size {
    every i in 0..j {
      if codes[i] is some(earlier) and codes[j] is some(later) and carriers[i] != carriers[j] {
        earlier / per_slot < later / per_slot
      }
    }
  }
}

// These codes sort the mail, and give carriers their own among the `slots` of the last pass.
spec fn give_own_slots(codes: [Code?], carriers: [Size?], slots: Int, per_slot: Int) -> Bool {
  are_for(codes, carriers)
    and rise_below(codes, per_slot * slots)
    and keep_apart(codes, carriers, per_slot)
}

// Carriers only share a slot of the last pass if no codes at all could keep them apart in the rack.
pub spec fn shares_only_if_it_must(plan: Plan, carriers: [Size?], rack: Int) -> Bool {
  keep_apart(plan.codes, carriers, plan.passes[plan.passes.size - 1].unit)
    or (plan.passes.size > 1 and every others: List<Code?> {
      not give_own_slots(others, carriers, rack, ways_through(rack, plan.passes.size - 1))
    })
}

// `carriers` says who gets the mail that's sorted to each stop, in walking order. It has none for a
// stop that no letter can be sorted to.
pub fn Plan.new(carriers: [Size?], rack: RackSize) -> Plan {
  claim are_for(result.codes, carriers)
  claim fits(result, rack) and has_no_spare_pass(result, rack)
  claim shares_only_if_it_must(result, carriers, rack)

  passes = fewest_passes(carriers.count(carrier => carrier is not none), rack)
  last = passes[passes.size - 1]
  codes = codes_with_own_slots(carriers, last) else consecutive_codes(carriers)
  Plan { passes, codes }
}

// The slot that a stop's mail is dealt into, or none if it gets no mail. `pass` counts from 0.
pub fn Plan.slot(self, pass: Size, stop: Size) -> Int? {
  // The last pass's slots don't wrap around, so `keep_apart` is about the real ones.
  claim if pass == @passes.size - 1 and @codes[stop] is some(code) {
    result == code / @passes[pass].unit
  }

  @passes[pass].slot(try @codes[stop])
}

// The slot of the first pass that takes the mail to check by hand.
pub fn Plan.check_slot(self) -> Int {
  claim every rack: Int { not fits(self, rack) or result < rack }

  // No stop's mail is dealt into it.
  claim every stop in 0..@codes.size {
    if @slot(0, stop) is some(slot) { slot < result }
  }

  @passes[0].slots
}

fn fewest_passes(stops: Size, rack: RackSize) -> List<Pass> {
  claim are_digits(result) and stops <= span(result[result.size - 1])
  claim result[0].slots < rack and every pass in result { pass.slots <= rack }
  claim result.size == 1 or ways_through(rack, result.size - 1) < stops

  // A last pass that isn't the first has the whole rack.
  spec last = result[result.size - 1]
  claim result.size == 1
    or (last.slots == rack and last.unit == ways_through(rack, result.size - 1))

  if stops < rack { return [Pass { unit: 1, slots: max(stops, 1) }] }

  var passes: List<Pass> = [Pass { unit: 1, slots: rack - 1 }], unit: Positive = rack - 1
  while unit < stops {
    invariant are_digits(passes) and unit == span(passes[passes.size - 1])
    invariant unit == ways_through(rack, passes.size)

    passes.push(Pass { unit, slots: rack })
    unit *= rack
  }

  passes
}

// Skips codes so that each carrier starts a new slot in the last pass, and nobody has to split a
// pile. Returns none if that takes more slots than there are.
fn codes_with_own_slots(carriers: [Size?], last: Pass) -> List<Code?>? {
  claim if result is some(codes) {
    give_own_slots(codes, carriers, last.slots, last.unit)
  } else {
    every others: List<Code?> { not give_own_slots(others, carriers, last.slots, last.unit) }
  }

  var codes = List<Code?>(), next: Code = 0, previous: Size? = none
  for at, carrier in carriers {
    invariant are_for(codes, carriers[..at]) and rise_below(codes, next)

    // Carriers have been kept apart so far, and the slot that's being filled has only the latest's.
    invariant keep_apart(codes, carriers[..at], last.unit)
    invariant every i in 0..at {
      if codes[i] is some(code) and carriers[i] != previous {
        code / last.unit < (next - 1) / last.unit
      }
    }

    // No other codes get this far with more room left.
    invariant every others: List<Code?> {
      if give_own_slots(others, carriers, last.slots, last.unit) {
        next <= span(last) and every j in at..carriers.size {
          if others[j] is some(code) {
            next <= code and (carriers[j] == previous or next <= code / last.unit * last.unit)
          }
        }
      }
    }

    if carrier is none {
      codes.push(none)
      continue
    }

    if carrier != previous { next = next.round_up(last.unit) }
    codes.push(next)
    next += 1
    previous = carrier
  }

  if next <= last.unit * last.slots { codes } else { none }
}

fn consecutive_codes(carriers: [Size?]) -> List<Code?> {
  claim are_for(result, carriers)
  claim rise_below(result, carriers.count(carrier => carrier is not none))

  var codes = List<Code?>(), next: Code = 0
  for carrier in carriers {
    if carrier is none {
      codes.push(none)
    } else {
      codes.push(next)
      next += 1
    }
  }

  codes
}
