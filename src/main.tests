// The command line: its options, its exit codes and the printout as a whole.
import server/scenarios
import ./command { how_to, refusal, run_tool, success }

with scenarios

const readme: Str = embed "../README.md"
const first_walks: Str = embed "../examples/first.walks"
const first_bag: Str = embed "../examples/first.bag"
const sabia: Str = embed "../examples/sabia.walks"

test "the first example in README.md runs as it's shown" {
  (_, example) = readme.cut_text("## A first example")
  blocks = (example else "").cut_text("\n## ").0.split_text("```\n").list()
  printout = run_tool("w.walks --bag b.bag", first_walks, first_bag).stdout
  expect blocks.size == 9 and blocks[1] == first_walks
  expect printout.starts_with(blocks[3]) and printout.contains(blocks[5])
  expect printout.ends_with(blocks[7])
}

test "the larger example compiles without warnings" {
  ran = run_tool("w.walks", sabia)
  expect ran.exit_code == 0 and ran.stderr == "" and not ran.stdout.contains("Warnings")
  expect ran.stdout.contains("Marta, 21 doors") and ran.stdout.contains("João, 11 doors")
}

test "nothing is printed for walks that are wrong or unreadable" {
  expect run_tool("w.walks", "carrier Marta\n  up Beco")
    == refusal(1, `w.walks:2: no lane is called "Beco"`)
  expect run_tool("absent", sabia) == refusal(2, `"absent": no such file or folder`)
}

test "the rack's size comes from --slots, or else from the file" {
  expect run_tool("w.walks", sabia).stdout.contains("PASS 1 OF 3")
  expect run_tool("w.walks --slots 7", sabia).stdout.contains("PASS 1 OF 2")
  expect run_tool("w.walks --slots 1", sabia).exit_code == 2
  expect run_tool("w.walks", "lane A\n left 1\ncarrier M\n up A")
    == refusal(1, `w.walks: add a line such as "rack 6", or use --slots`)
}

test "--bag replaces the sample bag" {
  expect run_tool("w.walks", sabia).stdout.contains("TRIAL ON A BAG OF 33 LETTERS")
  expect run_tool("w.walks --bag b.bag", sabia, "Beco do Zé 5\n").stdout
    .ends_with("Paz 5 or Beco das Mangueiras 5\n")
  expect run_tool("w.walks --bag absent", sabia) == refusal(2, `"absent": no such file or folder`)
}

test "--only prints one part of the whole" {
  parts =
    [Part.rounds, :passes, :trial].map(part => run_tool("w.walks --only {part.name}", sabia).stdout)
  expect parts.join("\n") == run_tool("w.walks", sabia).stdout

  homes = "rack 3\nlane A\n left 1\n  home of Ana\ncarrier M\n up A"
  all_parts = Part.all.map(part => run_tool("w.walks --only {part.name}", homes).stdout)
  expect all_parts.join("\n") == run_tool("w.walks", homes).stdout
}

test "--short is no error when the sheets aren't printed, and changes nothing" {
  for part in ["rounds", "residents", "trial"] {
    ran = run_tool("w.walks --short --only {part}", sabia)
    expect ran.exit_code == 0 and ran == run_tool("w.walks --only {part}", sabia)
  }
}

test "the whole printout has the names' cells, and the residents before the trial" {
  walks = """
    rack 4
    lane Beco da Paz = Beco do Zé
      left 5
        home of Ana Lima, Rui Dias
    lane Beco Alto = Beco do Zé
      left 5
        home of Rui Dias, Bia Reis
    carrier Marta
      up Beco da Paz
    """
  bag = """
    Rui Dias | Beco do Zé 5
    Ana Lima | Beco do Zé 5
    Bia Reis | Beco do Zé 5
    Rui Dias | Beco da Paz 5
    """
  expect run_tool("w.walks --bag b.bag", walks, bag) == success("""
    ROUNDS
    ======

    Marta, 1 door
      1  Beco da Paz 5

    Warnings
      Beco Alto 5 (line 6) is on nobody's walk, so its mail is checked by hand.

    HOW TO DO A PASS
    ================

    Hold the stack face up. Look up the top letter, and lay it FACE DOWN on the
    pile in its slot. When the stack is dealt, pick up the piles in order, still
    face down, each on top of the one before. Then turn the whole stack over.
    If the number has a cell with the addressee's name in brackets, use that cell.

    PASS 1 OF 1
    ===========

    Slot labels
      A  Marta: Beco da Paz 5
      B  CHECK BY HAND

    Lookup sheet
      Beco Alto
        5 → B (check)
      Beco da Paz
        5 → A
      Beco do Zé
        5 → B (check)             5 [Ana Lima] → A
      Anything else → B (check)

    Pickup order
      Empty B first, and keep that mail apart to check by hand.
      For Marta: A

    RESIDENTS
    =========

    Ana Lima  Beco da Paz 5  stop 1, Marta
    Bia Reis  Beco Alto 5    on nobody's walk
    Rui Dias  Beco da Paz 5  stop 1, Marta
    Rui Dias  Beco Alto 5    on nobody's walk

    TRIAL ON A BAG OF 4 LETTERS
    ===========================

    Letters in each slot
      Pass 1: 2 in A, 2 in B (check)

    Marta, 2 letters
      1  Beco da Paz 5  "Ana Lima | Beco do Zé 5"
      1  Beco da Paz 5  "Rui Dias | Beco da Paz 5"

    Check by hand, 2 letters
      "Rui Dias | Beco do Zé 5" could be Beco da Paz 5 or Beco Alto 5
      "Bia Reis | Beco do Zé 5" is for Beco Alto 5, which is on nobody's walk
    """)
}

test "--short changes nothing but the sheets in a whole printout" {
  walks = """
    rack 3
    lane Beco da Paz
      left 5, 9
    lane Rua Alta
      left 1, 3
    carrier Marta
      up Beco da Paz
      down Rua Alta
    """
  bag = """
    Rua Alta 1
    Bc. da Paz, 9
    Rua Nenhuma 4
    R. Alta 3
    Beco da Paz 5
    """
  expect run_tool("w.walks --short --bag b.bag", walks, bag) == success("""
    ROUNDS
    ======

    Marta, 4 doors
      1  Beco da Paz 5
      2  Beco da Paz 9
      3  Rua Alta 3
      4  Rua Alta 1

    HOW TO DO A PASS
    ================

    Hold the stack face up. Look up the top letter, and lay it FACE DOWN on the
    pile in its slot. When the stack is dealt, pick up the piles in order, still
    face down, each on top of the one before. Then turn the whole stack over.

    PASS 1 OF 2
    ===========

    Slot labels
      A  Pile 1 of 2
      B  Pile 2 of 2
      C  CHECK BY HAND

    Lookup sheet
      Beco da Paz
        5 → A        9 → B
      Rua Alta
        1 → B        3 → A
      Anything else → C (check)

    Pickup order
      Empty C first, and keep that mail apart to check by hand.
      For pass 2: A, B

    PASS 2 OF 2
    ===========

    Slot labels
      A  Marta: Beco da Paz 5 to Beco da Paz 9
      B  Marta: Rua Alta 3 to Rua Alta 1

    Lookup sheet
      Beco da Paz → A
      Rua Alta → B
      Anything else → set aside

    Pickup order
      For Marta: A, B

    TRIAL ON A BAG OF 5 LETTERS
    ===========================

    Letters in each slot
      Pass 1: 2 in A, 2 in B, 1 in C (check)
      Pass 2: 2 in A, 2 in B

    Marta, 4 letters
      1  Beco da Paz 5  "Beco da Paz 5"
      2  Beco da Paz 9  "Bc. da Paz, 9"
      3  Rua Alta 3     "R. Alta 3"
      4  Rua Alta 1     "Rua Alta 1"

    Check by hand, 1 letter
      "Rua Nenhuma 4" isn't on the map
    """)
}
