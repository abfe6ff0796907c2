import ./sheets { first_sheet }

expect ["1.200", "1300", "999"].sorted_by(number => listing_order(number))
  == ["999", "1.200", "1300"]

expect ["s/n", "10", "8A", "9", "8"].sorted_by(number => listing_order(number))
  == ["8", "8A", "9", "10", "s/n"]

test "any text has a key and a place in a listing" (written: Text) {
  expect listing_order(written).size == spelling.loose_key(written).text().words().count()
}

test "a number has a second row where nº settles which door is meant" {
  walks = "lane Rua 1\n left 2-3\nlane Rua 1-2\n left 3\ncarrier M\n up Rua 1\n up Rua 1-2"
  expect first_sheet(walks) == """
    Rua 1
      2-3 → C (check)           nº 2-3 → A
    Rua 1-2
      3 → C (check)             nº 3 → B
    Anything else → C (check)

    """
}

test "a number has a second row where nº makes it doubtful" {
  walks = "lane Rua\n left 5\nlane Rua N\n left 5\ncarrier M\n up Rua\n up Rua N"
  expect first_sheet(walks) == """
    Rua
      5 → A        nº 5 → C (check)
    Rua N
      5 → C (check)             nº 5 → B
    Anything else → C (check)

    """
}

test "doors that are listed alike but read differently each have a row" {
  expect first_sheet("lane Vila\n left R, Rua\ncarrier M\n up Vila")
    .contains("R → A        Rua → B")
}

test "a name has a cell just where it changes the door, or whether the mail is checked" {
  walks = """
    lane A
      left 1
        home of Ana, Érica da Luz
        forward ERICA LUZ to 2 on A
        forward Fábio to 3 on A
        forward bia to 2 on A
      left 2
      right 3
        forward Davi to 2 on A
    carrier M
      up A, left side
    """
  expect first_sheet(walks) == """
    A
      1 → A        1 [bia] → B               1 [Érica da Luz] → C (check)
      1 [Fábio] → C (check)     2 → B        3 → C (check)
      3 [Davi] → B
    Anything else → C (check)

    """
}

test "a number has a second row where nº matters only for a name" {
  sheet = first_sheet("""
    lane Rua
      left 5
        home of Ana, Rui
      left 5
    lane Rua N
      left 5
        home of Ana
    carrier M
      up Rua
    """)
  expect sheet.cut_text("Rua N").0 == """
    Rua
      5 → B (check)             5 [Ana] → A               5 [Rui] → A
      nº 5 → B (check)          nº 5 [Rui] → A

    """
}
