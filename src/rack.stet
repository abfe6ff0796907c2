// Follows a plan's passes, as a clerk at the rack would.
part proofs/rack

import ./plan { Code, Pass, Plan, span }

// A recognized letter: its position in the bag, and the stop that it's for.
pub data Letter { id: Size, stop: Size }

pub data Sorted {
  pile_sizes: List<List<Size>>,  // for each pass, how many letters went into each slot
  stack: List<Letter>,
}

pub fn follow(plan: Plan, letters: [Letter]) -> Sorted {
  proved require every letter in letters {
    letter.stop < plan.codes.size and plan.codes[letter.stop] is not none
  }

  proved require every j in 0..letters.size {
    every i in 0..j { letters[i].id <= letters[j].id }
  }

  // No letter is lost or doubled, and they end up in walking order.
  claim is_permutation(result.stack, letters)
  claim every j in 0..result.stack.size {
    every i in 0..j { result.stack[i].stop <= result.stack[j].stop }
  }

  // Letters for one stop stay in the order of the bag.
  claim every j in 0..result.stack.size {
    every i in 0..j {
      result.stack[i].stop != result.stack[j].stop or result.stack[i].id <= result.stack[j].id
    }
  }

  var stack = copy letters, pile_sizes = List<List<Size>>()
  for done, pass in plan.passes {
    // The stack is in order as far as the digits that have been dealt by.
    invariant is_ordered(stack, plan.codes, if done == 0 { 1 } else { span(plan.passes[done - 1]) })

    piles = deal(stack, plan.codes, pass)
    pile_sizes.push(piles.map(pile => pile.size))
    proof a_pass_orders_its_digit(stack, plan.codes, pass, piles, piles.size)
    stack = pick_up(piles)
  }

  Sorted { pile_sizes, stack }
}

// Each pile keeps its letters in the order that they were dealt.
fn deal(stack: [Letter], codes: [Code?], pass: Pass) -> List<List<Letter>> {
  claim result.size == pass.slots
  claim every slot, pile in result {
    pile == stack.filter(letter => slot_of(letter, codes, pass) == slot)
  }

  var piles = List.filled(pass.slots, List<Letter>())
  for dealt, top in stack {
    invariant every slot, pile in piles {
      pile == stack[..dealt].filter(letter => slot_of(letter, codes, pass) == slot)
    }

    code = codes[top.stop] else panic("a stop that gets mail has a code")
    piles[pass.slot(code)].push(top)
  }

  piles
}

fn pick_up(piles: [List<Letter>]) -> List<Letter> { piles.flat_map(pile => pile) }

spec fn code_of(letter: Letter, codes: [Code?]) -> Int {
  if letter.stop < codes.size { codes[letter.stop] else 0 } else { 0 }
}

spec fn slot_of(letter: Letter, codes: [Code?], pass: Pass) -> Int {
  code_of(letter, codes) / pass.unit % pass.slots
}

// The part of a letter's code that's below the place value `unit`.
spec fn low_digits(letter: Letter, codes: [Code?], unit: Int) -> Int {
  if unit < 1 { 0 } else { code_of(letter, codes) % unit }
}

// Letters whose low digits are the same are still in the order of the bag.
spec fn is_ordered(stack: [Letter], codes: [Code?], unit: Int) -> Bool {
  every j in 0..stack.size {
    every i in 0..j {
      low_digits(stack[i], codes, unit) < low_digits(stack[j], codes, unit)
        or (low_digits(stack[i], codes, unit) == low_digits(stack[j], codes, unit)
          and stack[i].id <= stack[j].id)
    }
  }
}
