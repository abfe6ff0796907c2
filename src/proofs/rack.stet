// Why one pass leaves the stack ordered by one more digit.
part of rack

// The first `count` piles, picked up in order, are ordered by one digit more than the stack was.
proof fn a_pass_orders_its_digit(
  stack: [Letter],
  codes: [Code?],
  pass: Pass,
  piles: [List<Letter>],
  count: Int,
) {
  require 0 <= count <= piles.size, is_ordered(stack, codes, pass.unit)
  require every slot, pile in piles {
    pile == stack.filter(letter => slot_of(letter, codes, pass) == slot)
  }

  decreases count

  spec picked = piles[..count].flat_map(pile => pile)
  claim is_ordered(picked, codes, span(pass))
  claim is_permutation(picked, stack.filter(letter => slot_of(letter, codes, pass) < count))

  if count > 0 {
    slot = count - 1
    a_pass_orders_its_digit(stack, codes, pass, piles, slot)
    earlier = piles[..slot].flat_map(pile => pile)
    prove picked == earlier + piles[slot]
    prove every letter in earlier { slot_of(letter, codes, pass) < slot }
    prove is_ordered(piles[slot], codes, pass.unit)
    the_next_pile_keeps_the_order(earlier, piles[slot], codes, pass, slot)
  }
}

proof fn the_next_pile_keeps_the_order(
  earlier: [Letter],
  pile: [Letter],
  codes: [Code?],
  pass: Pass,
  slot: Int,
) {
  require is_ordered(earlier, codes, span(pass)), is_ordered(pile, codes, pass.unit)
  require every letter in earlier { slot_of(letter, codes, pass) < slot }
  require every letter in pile { slot_of(letter, codes, pass) == slot }
  claim is_ordered(earlier + pile, codes, span(pass))

  prove every letter in earlier { low_digits(letter, codes, span(pass)) < slot * pass.unit } by {
    the_slot_is_the_top_digit(letter, codes, pass)
  }
}

proof fn the_slot_is_the_top_digit(letter: Letter, codes: [Code?], pass: Pass) {
  claim low_digits(letter, codes, span(pass))
    == slot_of(letter, codes, pass) * pass.unit + low_digits(letter, codes, pass.unit)
}
