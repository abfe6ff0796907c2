// The lookup sheets that --short prints.
import server/scenarios
import ./command { how_to, run_tool, success }
import ./sheets { short_sheets }

test "--short gives a lane one line in a pass that sends it all to one slot" with scenarios {
  walks = """
    rack 4
    lane Beco da Paz
      left 5, 9, 12
    lane Rua Alta
      left 1, 3
      right 2, 4
    lane Vila Esperança
      left casa 1, casa 2
    carrier Marta
      up Beco da Paz
      up Rua Alta
      up Vila Esperança
    """
  expect run_tool("w.walks --short --only passes", walks) == success("""
    {how_to}

    PASS 1 OF 2
    ===========

    Slot labels
      A  Pile 1 of 3
      B  Pile 2 of 3
      C  Pile 3 of 3
      D  CHECK BY HAND

    Lookup sheet
      Beco da Paz
        5 → A        9 → B        12 → C
      Rua Alta
        1 → A        2 → C        3 → B        4 → A
      Vila Esperança
        casa 1 → B   casa 2 → C
      Anything else → D (check)

    Pickup order
      Empty D first, and keep that mail apart to check by hand.
      For pass 2: A, B, C

    PASS 2 OF 2
    ===========

    Slot labels
      A  Marta: Beco da Paz 5 to Beco da Paz 12
      B  Marta: Rua Alta 1 to Rua Alta 2
      C  Marta: Rua Alta 4 to Vila Esperança casa 2

    Lookup sheet
      Beco da Paz → A
      Rua Alta
        1 → B        2 → B        3 → B        4 → C
      Vila Esperança → C
      Anything else → set aside

    Pickup order
      For Marta: A, B, C
    """)
}

test "a nickname has its own line, and a shared one goes by all its mail" with scenarios {
  walks = """
    rack 4
    lane Beco da Paz = Beco do Zé
      left 5, 9, 12
    lane Beco das Mangueiras = Beco do Zé = Rua Dois
      right 6, 77
    carrier Marta
      up Beco da Paz
    carrier João
      up Beco das Mangueiras
    """
  expect run_tool("w.walks --short --only passes", walks) == success("""
    {how_to}

    PASS 1 OF 2
    ===========

    Slot labels
      A  Pile 1 of 3
      B  Pile 2 of 3
      C  Pile 3 of 3
      D  CHECK BY HAND

    Lookup sheet
      Beco da Paz
        5 → A        9 → B        12 → C
      Beco das Mangueiras
        6 → A        77 → B
      Beco do Zé
        5 → A        6 → A        9 → B        12 → C       77 → B
      Rua Dois
        6 → A        77 → B
      Anything else → D (check)

    Pickup order
      Empty D first, and keep that mail apart to check by hand.
      For pass 2: A, B, C

    PASS 2 OF 2
    ===========

    Slot labels
      A  Marta: Beco da Paz 5 to Beco da Paz 12
      B  João: Beco das Mangueiras 6 to Beco das Mangueiras 77

    Lookup sheet
      Beco da Paz → A
      Beco das Mangueiras → B
      Beco do Zé
        5 → A        6 → B        9 → A        12 → A       77 → B
      Rua Dois → B
      Anything else → set aside

    Pickup order
      For Marta: A
      For João: B
    """)
}

test "mail that's set aside doesn't stand in the way of a line" with scenarios {
  walks = """
    rack 4
    lane Beco da Paz
      left 5, 14, 14, 9
      right 30
    lane Ladeira Velha
      left 1, 2
    lane Rua Alta
      left 1, 3
    carrier Marta
      up Beco da Paz, left side
    carrier João
      up Rua Alta
    """
  expect run_tool("w.walks --short --only passes", walks) == success("""
    {how_to}

    PASS 1 OF 2
    ===========

    Slot labels
      A  Pile 1 of 2
      B  Pile 2 of 2
      D  CHECK BY HAND

    Lookup sheet
      Beco da Paz
        5 → A        9 → B        14 → D (check)            30 → D (check)
      Rua Alta
        1 → A        3 → B
      Anything else → D (check)

    Pickup order
      Empty D first, and keep that mail apart to check by hand.
      For pass 2: A, B

    PASS 2 OF 2
    ===========

    Slot labels
      A  Marta: Beco da Paz 5 to Beco da Paz 9
      B  João: Rua Alta 1 to Rua Alta 3

    Lookup sheet
      Beco da Paz → A
      Rua Alta → B
      Anything else → set aside

    Pickup order
      For Marta: A
      For João: B
    """)
}

test "names' cells that go to the lane's slot don't stand in the way of a line" with scenarios {
  walks = """
    rack 4
    lane Beco da Paz
      left s/n
        home of Rui Dias, Bia Reis
      right s/n
        home of Ana Lima, Rui Dias
      left 9
    lane Rua Alta
      left 1, 3
    carrier Marta
      up Beco da Paz
    carrier João
      up Rua Alta
    """
  expect run_tool("w.walks --short --only passes", walks) == success("""
    {how_to}
    If the number has a cell with the addressee's name in brackets, use that cell.

    PASS 1 OF 2
    ===========

    Slot labels
      A  Pile 1 of 3
      B  Pile 2 of 3
      C  Pile 3 of 3
      D  CHECK BY HAND

    Lookup sheet
      Beco da Paz
        9 → C        s/n → D (check)           s/n [Ana Lima] → B
        s/n [Bia Reis] → A
      Rua Alta
        1 → A        3 → B
      Anything else → D (check)

    Pickup order
      Empty D first, and keep that mail apart to check by hand.
      For pass 2: A, B, C

    PASS 2 OF 2
    ===========

    Slot labels
      A  Marta: Beco da Paz s/n [Bia Reis] to Beco da Paz 9
      B  João: Rua Alta 1 to Rua Alta 3

    Lookup sheet
      Beco da Paz → A
      Rua Alta → B
      Anything else → set aside

    Pickup order
      For Marta: A
      For João: B
    """)
}

test "a line says whose its mail is, where the pile is split" with scenarios {
  walks = """
    rack 5
    lane Beco A
      left 1, 2
    lane Beco B
      left 1, 2
    lane Beco C
      left 1, 2, 3, 4, 5, 6, 7, 8
    lane Beco D
      left 1, 2, 3, 4, 5, 6, 7, 8
    carrier Marta
      up Beco A
    carrier João
      up Beco B
    carrier Bia
      up Beco C
    carrier Caio
      up Beco D
    """
  expect run_tool("w.walks --short --only passes", walks) == success("""
    {how_to}

    PASS 1 OF 2
    ===========

    Slot labels
      A  Pile 1 of 4
      B  Pile 2 of 4
      C  Pile 3 of 4
      D  Pile 4 of 4
      E  CHECK BY HAND

    Lookup sheet
      Beco A
        1 → A        2 → B
      Beco B
        1 → C        2 → D
      Beco C
        1 → A        2 → B        3 → C        4 → D        5 → A        6 → B
        7 → C        8 → D
      Beco D
        1 → A        2 → B        3 → C        4 → D        5 → A        6 → B
        7 → C        8 → D
      Anything else → E (check)

    Pickup order
      Empty E first, and keep that mail apart to check by hand.
      For pass 2: A, B, C, D

    PASS 2 OF 2
    ===========

    Slot labels
      A  Marta: Beco A 1 to Beco A 2
      A  João: Beco B 1 to Beco B 2
      B  Bia: Beco C 1 to Beco C 4
      C  Bia: Beco C 5 to Beco C 8
      D  Caio: Beco D 1 to Beco D 4
      E  Caio: Beco D 5 to Beco D 8

    Lookup sheet
      Beco A → A for Marta
      Beco B → A for João
      Beco C
        1 → B        2 → B        3 → B        4 → B        5 → C        6 → C
        7 → C        8 → C
      Beco D
        1 → D        2 → D        3 → D        4 → D        5 → E        6 → E
        7 → E        8 → E
      Anything else → set aside

    Pickup order
      Split A where the mail for João begins, at Beco B 1 or the next door with mail.
      For Marta: A
      For João: A
      For Bia: B, C
      For Caio: D, E
    """)
}

test "--short judges each pass by itself, with the rack that --slots gives" with scenarios {
  walks = """
    rack 9
    lane Beco da Paz
      left 5, 9
    lane Rua Alta
      left 1, 3, 7, 11
    lane Vila Esperança
      left casa 1, casa 2
    carrier Marta
      up Beco da Paz
      up Rua Alta
      up Vila Esperança
    """
  expect run_tool("w.walks --short --slots 3 --only passes", walks) == success("""
    {how_to}

    PASS 1 OF 3
    ===========

    Slot labels
      A  Pile 1 of 2
      B  Pile 2 of 2
      C  CHECK BY HAND

    Lookup sheet
      Beco da Paz
        5 → A        9 → B
      Rua Alta
        1 → A        3 → B        7 → A        11 → B
      Vila Esperança
        casa 1 → A   casa 2 → B
      Anything else → C (check)

    Pickup order
      Empty C first, and keep that mail apart to check by hand.
      For pass 2: A, B

    PASS 2 OF 3
    ===========

    Slot labels
      A  Pile 1 of 3
      B  Pile 2 of 3
      C  Pile 3 of 3

    Lookup sheet
      Beco da Paz → A
      Rua Alta
        1 → B        3 → B        7 → C        11 → C
      Vila Esperança → A
      Anything else → set aside

    Pickup order
      For pass 3: A, B, C

    PASS 3 OF 3
    ===========

    Slot labels
      A  Marta: Beco da Paz 5 to Rua Alta 11
      B  Marta: Vila Esperança casa 1 to Vila Esperança casa 2

    Lookup sheet
      Beco da Paz → A
      Rua Alta → A
      Vila Esperança → B
      Anything else → set aside

    Pickup order
      For Marta: A, B
    """)
}

test "a lane keeps its cells if its line would draw a longer name's mail to another slot"
    with scenarios {
  walks = """
    rack 3
    lane Vila
      left 1, 3
    lane Vila Nova
      left 1, 2
    carrier Marta
      up Vila
    carrier João
      up Vila Nova
    """
  expect run_tool("w.walks --short --only passes", walks) == success("""
    {how_to}

    PASS 1 OF 2
    ===========

    Slot labels
      A  Pile 1 of 2
      B  Pile 2 of 2
      C  CHECK BY HAND

    Lookup sheet
      Vila
        1 → A        3 → B
      Vila Nova
        1 → A        2 → B
      Anything else → C (check)

    Pickup order
      Empty C first, and keep that mail apart to check by hand.
      For pass 2: A, B

    PASS 2 OF 2
    ===========

    Slot labels
      A  Marta: Vila 1 to Vila 3
      B  João: Vila Nova 1 to Vila Nova 2

    Lookup sheet
      Vila
        1 → A        3 → A
      Vila Nova → B
      Anything else → set aside

    Pickup order
      For Marta: A
      For João: B
    """)
}

test "a lane has a line if a longer name's mail goes to its slot, or only their letters overlap"
    with scenarios {
  walks = """
    rack 3
    lane Vila
      left 1
    lane Vila Nova
      left 2
    lane Rua Alta
      left 1, 3
    lane Rua Altamira
      left 2, 4
    carrier Marta
      up Vila
      up Vila Nova
    carrier João
      up Rua Alta
    carrier Bia
      up Rua Altamira
    """
  expect run_tool("w.walks --short --only passes", walks) == success("""
    {how_to}

    PASS 1 OF 2
    ===========

    Slot labels
      A  Pile 1 of 2
      B  Pile 2 of 2
      C  CHECK BY HAND

    Lookup sheet
      Rua Alta
        1 → A        3 → B
      Rua Altamira
        2 → A        4 → B
      Vila
        1 → A
      Vila Nova
        2 → B
      Anything else → C (check)

    Pickup order
      Empty C first, and keep that mail apart to check by hand.
      For pass 2: A, B

    PASS 2 OF 2
    ===========

    Slot labels
      A  Marta: Vila 1 to Vila Nova 2
      B  João: Rua Alta 1 to Rua Alta 3
      C  Bia: Rua Altamira 2 to Rua Altamira 4

    Lookup sheet
      Rua Alta → B
      Rua Altamira → C
      Vila → A
      Vila Nova → A
      Anything else → set aside

    Pickup order
      For Marta: A
      For João: B
      For Bia: C
    """)
}

test "short sheets leave off a lane or a nickname whose mail is all checked" {
  walks = """
    lane Beco = Atalho
      left 1, 2, 3
    lane Ladeira = Atalho
      left 1, 2, 3
    lane Vila
      left s/n, s/n
    carrier M
      up Beco
      up Vila
    """
  expect short_sheets(walks, 3) == [
    "Beco\n  1 → A        2 → B        3 → A\nAnything else → C (check)",
    "Beco\n  1 → A        2 → A        3 → B\nAnything else → set aside",
  ]
}

test "a short sheet keeps a lane on nobody's walk that forwards someone's mail" {
  walks = """
    lane Beco
      left 1
    lane Ladeira
      left 1
        forward Ana to 1 on Beco
      left 2
    carrier M
      up Beco
    """
  expect short_sheets(walks, 3)[0] == """
    Beco
      1 → A
    Ladeira
      1 → B (check)             1 [Ana] → A               2 → B (check)
    Anything else → B (check)
    """
}

test "a short sheet has no headings if no door can be reached" {
  expect short_sheets("lane Beco\n left s/n, s/n\ncarrier M\n up Beco", 3)
    == ["Anything else → B (check)"]
}

test "the first sheet keeps its cells, so that a number that isn't on the map is checked" {
  walks = "lane Beco\n left 1\nlane Vila\n left 1, 2\ncarrier M\n up Beco\n up Vila"
  expect short_sheets(walks, 4)
    == ["Beco\n  1 → A\nVila\n  1 → B        2 → C\nAnything else → D (check)"]
  expect short_sheets(walks, 2) == [
    "Beco\n  1 → A\nVila\n  1 → A        2 → A\nAnything else → B (check)",
    "Beco → A\nVila\n  1 → B        2 → A\nAnything else → set aside",
    "Beco → A\nVila\n  1 → A        2 → B\nAnything else → set aside",
  ]
}

test "a lane that two carriers share in one slot keeps its cells, for splitting the pile" {
  walks = """
    lane Beco
      left 1, 2
    lane Vila
      left 1
      right 2
    carrier Marta
      up Beco
      up Vila, left side
    carrier João
      up Vila, right side
    """
  expect short_sheets(walks, 2)[2] == """
    Beco → A
    Vila
      1 → B for Marta           2 → B for João
    Anything else → set aside
    """
}

test "a lane keeps its cells if someone's mail is forwarded to another slot" {
  walks = """
    lane Beco
      left 1
        forward Ana to 1 on Vila
      left 2
    lane Vila
      left 1
    carrier M
      up Beco
      up Vila
    """
  expect short_sheets(walks, 3)[1] == """
    Beco
      1 → A        1 [Ana] → B               2 → A
    Vila → B
    Anything else → set aside
    """
}

// The last short sheet, where the first two lanes have two doors each, and a slot each.
fn last_sheet_with(first: Str, doors: Str, second: Str) -> Text {
  lanes = "lane {first}\n{doors}\nlane {second}\n left 7, 8"
  short_sheets("{lanes}\ncarrier M\n up {first}\n up {second}", 3)[1]
}

test "a lane keeps its cells if its line would draw another lane's mail to the wrong slot" {
  cells = "  7 → B        8 → B\nAnything else → set aside"
  (door, its_cells) =
    each(("2", "2 → A"), ("2-3", "2-3 → A"), ("2 (bar)", "2 → A        2 (bar) → A"))
  expect last_sheet_with("Vila Nova", " left 1, {door}", "Vila Nova 2")
    == "Vila Nova\n  1 → A        {its_cells}\nVila Nova 2\n{cells}"
  expect last_sheet_with("Rua", " left 1, 2", "Rua N")
    == "Rua\n  1 → A        2 → A\nRua N\n{cells}"

  by_name = " left 2\n  home of Ana\n left 2\n  home of Rui"
  expect last_sheet_with("Vila", by_name, "Vila 2")
    == "Vila\n  2 → set aside             2 [Ana] → A               2 [Rui] → A\nVila 2\n{cells}"
}

test "a name that begins with another lane's has its line, and the shorter name keeps its cells" {
  second = each("Vila Nova", "Vila 2", "Vila 20 de Maio")
  expect last_sheet_with("Vila", " left 1, 20", second)
    == "Vila\n  1 → A        20 → A\n{second} → B\nAnything else → set aside"
}

test "another lane's mail doesn't stand in the way of a line that's right for it" {
  walks = """
    lane Vila
      left 2
    lane Vila 2
      left 7
    lane Beco
      left 1
    carrier M
      up Vila
      up Vila 2
      up Beco
    """
  expect short_sheets(walks, 3)[1] == "Beco → B\nVila → A\nVila 2 → A\nAnything else → set aside"
}
