import server/scenarios
import ./command { how_to, run_tool, success }
import ./district { compile }

const source = """
  lane Beco = Atalho
    left 10, 9 (bar), 9 (casa)
    right 2
  carrier Marta
    up Beco, left side
  carrier João
    up Beco, right side
  """

fn printed(rack: Int) -> Text {
  district = compile(source)
  printout(district, district.plan_for(rack))
}

test "two passes, which end with each carrier in their own slots" {
  (_, passes) = printed(3).cut_text("over.\n\n")
  expect passes == """
    PASS 1 OF 2
    ===========

    Slot labels
      A  Pile 1 of 2
      B  Pile 2 of 2
      C  CHECK BY HAND

    Lookup sheet
      Atalho
        2 → A        9 → C (check)             9 (bar) → B
        9 (casa) → A              10 → A
      Beco
        2 → A        9 → C (check)             9 (bar) → B
        9 (casa) → A              10 → A
      Anything else → C (check)

    Pickup order
      Empty C first, and keep that mail apart to check by hand.
      For pass 2: A, B

    PASS 2 OF 2
    ===========

    Slot labels
      A  Marta: Beco 10 to Beco 9 (bar)
      B  Marta: Beco 9 (casa)
      C  João: Beco 2

    Lookup sheet
      Atalho
        2 → C        9 → set aside             9 (bar) → A
        9 (casa) → B              10 → A
      Beco
        2 → C        9 → set aside             9 (bar) → A
        9 (casa) → B              10 → A
      Anything else → set aside

    Pickup order
      For Marta: A, B
      For João: C

    """
}

test "a single pass both sets mail aside and hands it out" {
  expect printed(9).ends_with("""
    Pickup order
      Empty E first, and keep that mail apart to check by hand.
      For Marta: A, B, C
      For João: D

    """)
}

test "a slot that two carriers share has both their labels, and is split" {
  expect printed(2).contains("  B  Marta: Beco 9 (casa)\n  B  João: Beco 2\n")
  expect printed(2).ends_with("""
    Pickup order
      Split B where the mail for João begins, at Beco 2 or the next door with mail.
      For Marta: A, B
      For João: B

    """)
}

test "doors that no address can reach don't cost a pass" {
  district = compile("lane Beco\n left 1, 2, s/n, s/n\ncarrier Marta\n up Beco")
  expect printout(district, district.plan_for(3)).ends_with("""
    PASS 1 OF 1
    ===========

    Slot labels
      A  Marta: Beco 1
      B  Marta: Beco 2
      C  CHECK BY HAND

    Lookup sheet
      Beco
        1 → A        2 → B        s/n → C (check)
      Anything else → C (check)

    Pickup order
      Empty C first, and keep that mail apart to check by hand.
      For Marta: A, B

    """)
}

test "if no door can be reached, all the mail is checked" {
  district = compile("lane Beco\n left s/n, s/n\ncarrier Marta\n up Beco")
  printed = printout(district, district.plan_for(each(2, 9)))
  expect printed.contains("PASS 1 OF 1") and printed.contains("labels\n  B  CHECK BY HAND\n\n")
  expect printed.ends_with("order\n  Empty B first, and keep that mail apart to check by hand.\n")
}

test "a pile is split at an address that only one door has" {
  district = compile("""
    lane Vila
      left 1, 2, 5 = 7, 5 = 9, 3, 4
    carrier Marta
      up Vila, to 7
    carrier João
      up Vila, from 9
    """)
  printed = printout(district, district.plan_for(3))
  expect printed.contains("  B  Marta: Vila 7\n  B  João: Vila 9\n")
  expect printed.contains("Split B where the mail for João begins, at Vila 9 or")
}

test "the last sheet says whose a letter is, where its pile has to be split" {
  district = compile("""
    lane Vila
      left 1, 2, 5 = 70, 6 = 9, 3, 4
    carrier Marta
      up Vila, to 5
    carrier João
      up Vila, from 6
    """)
  printed = printout(district, district.plan_for(3))
  expect printed.contains("70 → B for Marta") and printed.contains("9 → B for João")
  expect printed.count(" → B for ") == 4 and not printed.contains(" → A for ")
}

test "each pass's sheet has cells for the names that matter" with scenarios {
  walks = """
    rack 3
    lane Beco da Paz
      left 5
        home of José Souza
        forward Caio Melo to 9 on Beco da Paz
      left s/n
        home of Rui Dias, Bia Reis
      right s/n
        home of Ana Lima, Rui Dias
      left 9
    carrier Marta
      up Beco da Paz
    """
  expect run_tool("w.walks --only passes", walks) == success("""
    HOW TO DO A PASS
    ================

    Hold the stack face up. Look up the top letter, and lay it FACE DOWN on the
    pile in its slot. When the stack is dealt, pick up the piles in order, still
    face down, each on top of the one before. Then turn the whole stack over.
    If the number has a cell with the addressee's name in brackets, use that cell.

    PASS 1 OF 2
    ===========

    Slot labels
      A  Pile 1 of 2
      B  Pile 2 of 2
      C  CHECK BY HAND

    Lookup sheet
      Beco da Paz
        5 → A        5 [Caio Melo] → B         9 → B        s/n → C (check)
        s/n [Ana Lima] → A        s/n [Bia Reis] → B
      Anything else → C (check)

    Pickup order
      Empty C first, and keep that mail apart to check by hand.
      For pass 2: A, B

    PASS 2 OF 2
    ===========

    Slot labels
      A  Marta: Beco da Paz 5 to Beco da Paz s/n [Bia Reis]
      B  Marta: Beco da Paz s/n [Ana Lima] to Beco da Paz 9

    Lookup sheet
      Beco da Paz
        5 → A        5 [Caio Melo] → B         9 → B        s/n → set aside
        s/n [Ana Lima] → B        s/n [Bia Reis] → A
      Anything else → set aside

    Pickup order
      For Marta: A, B
    """)
}

test "the labels and the sheet have nº where only that tells two doors apart" with scenarios {
  walks = """
    rack 3
    lane Rua 1
      left 2-3
    lane Rua 1-2
      left 3
    carrier Marta
      up Rua 1
      up Rua 1-2
    """
  expect run_tool("w.walks --only passes", walks) == success("""
    {how_to}

    PASS 1 OF 1
    ===========

    Slot labels
      A  Marta: Rua 1 nº 2-3
      B  Marta: Rua 1-2 nº 3
      C  CHECK BY HAND

    Lookup sheet
      Rua 1
        2-3 → C (check)           nº 2-3 → A
      Rua 1-2
        3 → C (check)             nº 3 → B
      Anything else → C (check)

    Pickup order
      Empty C first, and keep that mail apart to check by hand.
      For Marta: A, B
    """)
}
