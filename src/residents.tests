import server/scenarios
import ./command { run_tool, success }
import ./district { compile }

test "namesakes on nobody's walk come last, in the order of the doors" {
  source = """
    lane A
      left 1
        forward ANA to 4 on A
      left 2
        home of Ana
      right 3
        home of ana
      left 4
    carrier M
      up A, right side
    """
  expect printout(compile(source)).lines()[3..]
    == ["ana  A 3  stop 1, M", "Ana  A 2  on nobody's walk", "ANA  A 4  on nobody's walk"]
}

expect printout(compile("lane A\n left 1\ncarrier M\n up A")) == "RESIDENTS\n=========\n\n"

test "residents are listed alphabetically, and then in walking order" with scenarios {
  walks = """
    rack 5
    lane Beco Alto
      left 1
        home of Ana Lima
    lane Rua Um
      left 2
        home of Maria da Silva, Ana Lima
        forward Érica Reis to 8 on Rua Dois
      right 4
        home of Maria Lopes, Fábio Dias
    lane Rua Dois
      left 1 same as 4 on Rua Um
        home of Davi Melo, FABIO DIAS
      right 8
        home of Ana Lima
    carrier João
      up Rua Dois, right side
    carrier Marta
      up Rua Um
    """
  expect run_tool("w.walks --only residents", walks) == success("""
    RESIDENTS
    =========

    Ana Lima        Rua Dois 8   stop 1, João
    Ana Lima        Rua Um 2     stop 2, Marta
    Ana Lima        Beco Alto 1  on nobody's walk
    Davi Melo       Rua Um 4     stop 3, Marta
    Érica Reis      Rua Dois 8   stop 1, João
    Fábio Dias      Rua Um 4     stop 3, Marta
    Maria Lopes     Rua Um 4     stop 3, Marta
    Maria da Silva  Rua Um 2     stop 2, Marta
    """)
}
