import server/scenarios
import ./command { run_tool, success }

const beco_da_paz = """
  rack 6
  lane Beco da Paz
    left 5
      home of José Souza
    left s/n
      home of Maria da Silva, Ana Lima
    right s/n
      home of Maria Silva
      home of Caio Melo
    right s/n
      home of MARIA DA SILVA
    left 9
  carrier Marta
    up Beco da Paz
  """

test "a door with no address to itself is printed with a resident who tells it apart"
    with scenarios {
  expect run_tool("w.walks --only rounds", beco_da_paz) == success("""
    ROUNDS
    ======

    Marta, 5 doors
      1  Beco da Paz 5
      2  Beco da Paz s/n [Ana Lima]
      3  Beco da Paz s/n [Caio Melo]
      4  Beco da Paz s/n
      5  Beco da Paz 9

    Warnings
      Beco da Paz s/n (line 10) has no address to itself, so its mail is checked by hand.
    """)
}

test "the addressee decides between doors that share an address" with scenarios {
  bag = """
    Caio Melo | Beco da Paz s/n
    ANA DE LIMA|Bc. da Paz, sn|Rocinha|22451-000
    Maria Silva | Beco da Paz s/n
    Ana | Beco da Paz s/n
    Ana Lima | Beco da Paz 9
    Ana Lima | Beco da Pas s/n
    | Beco da Paz 5 | 22451-000
    Beco da Paz 5
    """
  expect run_tool("w.walks --bag b.bag --only trial", beco_da_paz, bag) == success("""
    TRIAL ON A BAG OF 8 LETTERS
    ===========================

    Letters in each slot
      Pass 1: 2 in A, 1 in B, 1 in C, 1 in D, 3 in E (check)

    Marta, 5 letters
      1  Beco da Paz 5                "| Beco da Paz 5 | 22451-000"
      1  Beco da Paz 5                "Beco da Paz 5"
      2  Beco da Paz s/n [Ana Lima]   "ANA DE LIMA|Bc. da Paz, sn|Rocinha|22451-000"
      3  Beco da Paz s/n [Caio Melo]  "Caio Melo | Beco da Paz s/n"
      5  Beco da Paz 9                "Ana Lima | Beco da Paz 9"

    Check by hand, 3 letters
      "Maria Silva | Beco da Paz s/n" could be Beco da Paz s/n [Ana Lima] or Beco da Paz s/n [Caio Melo] or Beco da Paz s/n
      "Ana | Beco da Paz s/n" could be Beco da Paz s/n [Ana Lima] or Beco da Paz s/n [Caio Melo] or Beco da Paz s/n
      "Ana Lima | Beco da Pas s/n" isn't on the map
    """)
}

test "mail follows someone who has moved, unless a namesake stayed" with scenarios {
  walks = """
    rack 6
    lane Rua Um = Escadão
      left 21 = 7
        home of Bia Reis
        forward Ana Lima to 14 (bar) on Rua Dois
        forward Bia Reis to 3 on Rua Dois
        forward Caio Melo to 1 on Beco Alto
    lane Rua Dois
      left 3
      left 14 (bar)
      right 14 (capela)
    lane Beco Alto
      left 1
    carrier Marta
      up Rua Um
    carrier João
      up Rua Dois
    """
  bag = """
    Ana Lima | Escadão 7
    José Souza | Rua Um 21
    Ana Lima | Rua Dois 14
    Bia Reis | Rua Um 21
    Bia Reis | Rua Dois 3
    Caio Melo | Rua Um 7
    Rua Um 7
    """
  expect run_tool("w.walks --bag b.bag --only trial", walks, bag) == success("""
    TRIAL ON A BAG OF 7 LETTERS
    ===========================

    Letters in each slot
      Pass 1: 2 in A, 1 in B, 2 in C, 2 in E (check)

    Marta, 2 letters
      1  Rua Um 21  "José Souza | Rua Um 21"
      1  Rua Um 21  "Rua Um 7"

    João, 3 letters
      2  Rua Dois 3         "Bia Reis | Rua Dois 3"
      3  Rua Dois 14 (bar)  "Ana Lima | Escadão 7"
      3  Rua Dois 14 (bar)  "Ana Lima | Rua Dois 14"

    Check by hand, 2 letters
      "Bia Reis | Rua Um 21" could be Rua Um 21 or Rua Dois 3
      "Caio Melo | Rua Um 7" is for Beco Alto 1, which is on nobody's walk
    """)
}
