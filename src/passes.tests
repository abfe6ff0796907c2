import ./district { compile }

const source = """
  lane Beco = Atalho
    left 10, 9 (bar), 9 (casa)
    right 2
  carrier Marta
    up Beco, left side
  carrier João
    up Beco, right side
  """

fn printed(rack: Int) -> Text {
  district = compile(source)
  printout(district, district.plan_for(rack))
}

test "two passes, which end with each carrier in their own slots" {
  (_, passes) = printed(3).cut_text("over.\n\n")
  expect passes == """
    PASS 1 OF 2
    ===========

    Slot labels
      A  Pile 1 of 2
      B  Pile 2 of 2
      C  CHECK BY HAND

    Lookup sheet
      Atalho
        2 → A        9 → C (check)             9 (bar) → B
        9 (casa) → A              10 → A
      Beco
        2 → A        9 → C (check)             9 (bar) → B
        9 (casa) → A              10 → A
      Anything else → C (check)

    Pickup order
      Empty C first, and keep that mail apart to check by hand.
      For pass 2: A, B

    PASS 2 OF 2
    ===========

    Slot labels
      A  Marta: Beco 10 to Beco 9 (bar)
      B  Marta: Beco 9 (casa)
      C  João: Beco 2

    Lookup sheet
      Atalho
        2 → C        9 → set aside             9 (bar) → A
        9 (casa) → B              10 → A
      Beco
        2 → C        9 → set aside             9 (bar) → A
        9 (casa) → B              10 → A
      Anything else → set aside

    Pickup order
      For Marta: A, B
      For João: C

    """
}

test "a single pass both sets mail aside and hands it out" {
  expect printed(9).ends_with("""
    Pickup order
      Empty E first, and keep that mail apart to check by hand.
      For Marta: A, B, C
      For João: D

    """)
}

test "a slot that two carriers share has both their labels, and is split" {
  expect printed(2).contains("  B  Marta: Beco 9 (casa)\n  B  João: Beco 2\n")
  expect printed(2).ends_with("""
    Pickup order
      Split B where the mail for João begins, at Beco 2 or the next door with mail.
      For Marta: A, B
      For João: B

    """)
}
