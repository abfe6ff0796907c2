# pigeonhole

This command helps to sort mail for a hillside of stairways and alleys, where the house numbers are irregular and a lane may have several names. You describe the lanes and each carrier's walk. It prints a plan for dealing the mail through a rack with few slots. After a few passes, the mail is in delivery order, with each carrier's together. Six slots sort 30 doors in two passes, 180 in three and 1,080 in four.

## A first example

The file `examples/first.walks` describes a rack of three slots, two lanes and one carrier. Marta climbs the stairs, and at the tap (`bica`) she takes an alley out and back.

```
rack 3

lane Escadaria do Sabiá = Escadão
  left 2, 40
  mark bica
  left 14 (bar), 14 (Dona Zica)

lane Beco da Paz
  left 5
  right 12

carrier Marta
  up Escadão
    at bica
      out and back Beco da Paz
```

These commands build the program and run it, from the project's top folder. The file `examples/first.bag` has four letters to try the plan on.

    stet release -o out/pigeonhole
    out/pigeonhole examples/first.walks --bag examples/first.bag

The printout begins with Marta's doors in walking order.

```
ROUNDS
======

Marta, 6 doors
  1  Escadaria do Sabiá 2
  2  Escadaria do Sabiá 40
  3  Beco da Paz 5
  4  Beco da Paz 12
  5  Escadaria do Sabiá 14 (bar)
  6  Escadaria do Sabiá 14 (Dona Zica)
```

Then it explains how to do a pass, and has a page for each. The clerk labels the slots, looks up each letter on the sheet, and picks up the piles in the order given. This is the second of the two passes.

```
PASS 2 OF 2
===========

Slot labels
  A  Marta: Escadaria do Sabiá 2 to Escadaria do Sabiá 40
  B  Marta: Beco da Paz 5 to Beco da Paz 12
  C  Marta: Escadaria do Sabiá 14 (bar) to Escadaria do Sabiá 14 (Dona Zica)

Lookup sheet
  Beco da Paz
    5 → B        12 → B
  Escadão
    2 → A        14 → set aside            14 (bar) → C
    14 (Dona Zica) → C        40 → A
  Escadaria do Sabiá
    2 → A        14 → set aside            14 (bar) → C
    14 (Dona Zica) → C        40 → A
  Anything else → set aside

Pickup order
  For Marta: A, B, C
```

It ends with a trial, which shows how the bag comes out. An address that could mean two doors is never guessed, and is set aside to be checked by hand.

```
Marta, 3 letters
  1  Escadaria do Sabiá 2         "Esc. do Sabia, 2"
  3  Beco da Paz 5                "Bc. da Paz, nº 5"
  5  Escadaria do Sabiá 14 (bar)  "Escadão 14 - bar"

Check by hand, 1 letter
  "Escadão 14" could be Escadaria do Sabiá 14 (bar) or Escadaria do Sabiá 14 (Dona Zica)
```

## Running it

Give the command a walks file. It prints these four parts, or just the one that you name with `--only`.

- The `rounds` list each carrier's doors in walking order. They end with any warnings, such as of a door on nobody's walk.
- The `passes` give the slot labels, the lookup sheet and the pickup order for each pass. Where two carriers share a slot, the last sheet says whose each letter is.
- The `residents` part lists everyone's door and stop in alphabetical order, which helps to place a letter that's checked by hand. The whole printout has it only if the file has residents.
- The `trial` shows what the passes do to a bag of mail.

There are three other options.

- `--slots N` plans for a rack of N slots, whatever the file says.
- `--short` shortens the lookup sheets, as "Short sheets" describes.
- `--bag FILE` gives the trial its letters. The file has one on each line, as `address` or `addressee | address`. Anything after a second `|`, such as a postcode, is ignored. Without this option, a sample bag is made up.

You can try them on a larger hillside with two carriers.

    out/pigeonhole examples/sabia.walks --slots 7 --only passes
    out/pigeonhole examples/sabia.walks --short
    out/pigeonhole examples/sabia.walks --bag examples/sabia.bag --only trial

The command exits with 1 for a mistake in the walks file, 2 for a wrong option or an unreadable file, and 3 if output was lost.

## The walks file

A walks file gives the size of the rack, the lanes with their doors, and each carrier's directions.

```
rack 4                                  # slots, counting the one for checking by hand

lane Escadaria do Sabiá = Escadão       # one lane, two names
  left 2, 40
  right 21 = 7                          # one door, two numbers
  mark bica                             # a landmark or a corner
  left 14 (bar), 14 (Dona Zica)         # two doors, one number
  ahead s/n                             # on neither side

lane Beco da Paz
  left 1 same as 40 on Escadão, 5       # a corner house, then number 5
  right 12

carrier Marta
  up Escadão, left side
    at bica
      out and back Beco da Paz
  other side
```

Marta's round is 2 and 40, then 5 and 12 in the alley, then both 14s, s/n and 21.

List a lane's doors and marks in the order that one passes them, from the bottom of the stairs or the mouth of the alley. Left and right are always as seen on the way up, even in directions for going down.

| Direction | Meaning |
|-|-|
| `up LANE`, `down LANE` | Walk the lane, serving both sides. |
| `out and back LANE` | Walk up the lane, and return. |
| `…, left side`, `…, right side` | Serve just that side, and any door that's `ahead`. |
| `…, left side first`, `…, right side first` | With `out and back`: that side going out, and the other coming back. |
| `…, from PLACE`, `…, to PLACE` | Walk part of the lane, ends included. A place is a door's number or a mark. |
| `other side` | Go back over the last direction at this level, serving the side that it skipped. |
| `at PLACE` | Indented under a direction: on reaching that place, follow the directions indented under this line, and then carry on. |

A `#` starts a comment. But if a line has other text before its first `#` and a digit directly after it, as in `left casa #2`, the file is refused: write `casa nº 2`. With a space, `casa # 2` still starts a comment, and the door is just `casa`.

A door is served the first time that a carrier passes it on a side they're working.

## Residents

These lines may be indented under a line that lists exactly one door:

```
lane Beco da Paz
  left 5
    home of José Souza
    forward Caio Melo to 9 on Beco da Paz   # he left 5, and lives at 9
  left s/n
    home of Rui Dias, Bia Reis
  right s/n
    home of Ana Lima, Rui Dias
  left 9
```

A `forward` names a place and a lane as directions do, anywhere in the file. They have to mean one door, which doesn't forward the same name.

Names match if they have the same words in order. Case, accents, punctuation between words, and the words da, das, de, do and dos don't matter. Initials and partial names don't match, so neither `A. Lima` nor `Ana` is Ana Lima.

Of the doors that a letter's address could mean, served or not, each one where the addressee lives counts, and so does each door to which one of them forwards that name. If one door counts, the letter is for that door. If several do, it's checked by hand, and if none does, the address alone decides. So mail to `s/n` is sorted for Ana Lima, and checked for Rui Dias.

A lookup sheet has a cell such as `s/n [Ana Lima] → B` for each name that changes the answer. A door with no address to itself is printed with the first resident who tells it apart, if any does, as in `Beco da Paz s/n [Ana Lima]`. It takes room in the rack once a letter can reach it, which may cost a pass.

## Short sheets

With `--short`, a lane whose letters all go to one slot in a pass takes a single line on that sheet. It goes with any other option, and changes nothing but the lookup sheets.

```
Beco da Paz → A
Rua Alta
  1 → B        2 → B        3 → B        4 → C
Vila Esperança → C
Anything else → set aside
```

Each pass and each heading is judged by itself, so a nickname gets its own line, and one that lanes share goes by all the mail under it. The line ends as the cells did, as in `Beco B → A for João`, and cells that say "set aside" don't stand in its way. A heading whose mail is all checked by hand is left off every sheet, except that a shared `Esc. Azul` stays as long as `Escadaria Azul` does. Any line that fits an envelope is right for it, so take the first.

A lane keeps its cells wherever a line would send a letter astray:

- On the first sheet, even if it's the only one. That pass has to find the numbers that aren't on the map.
- Where its slot is split between carriers, and both have mail on the lane.
- Where another lane's address begins with its name, in whole words, and that mail goes to another slot or carrier. Door 2 of `Vila Nova` would fit the lines `Vila → A` and `Vila Nova 2 → B`.

## Addresses

An address is any of a lane's names and then any of a door's numbers, with or without the note in parentheses. Case, accents and leading zeros don't matter. Punctuation counts as a space, so it separates two words or two numbers, unless it's a thousands dot. An address may begin with an abbreviation such as `R.`, `Tv.` or `Bc.`. It may have `nº` before the number, or between a word and digits in it, as in `casa nº 2`.

A dot directly between a digit and exactly three digits marks thousands, on envelopes and in the walks file alike. So `1.200` is 1200, while `1.20`, `1.2000`, `1. 200` and `1-200` are two numbers each. That means that flat 101 of number 1 can't be written `1.101`: write `1-101`. A raised digit or a fraction sign never joins the ordinary digits beside it, so `5²` is `5-2` and `12½` is `12 1/2`. Doors are printed as the file writes them.

Unless its addressee decides it, the first pass sends a letter to be checked by hand if its address could mean two doors, isn't on the map, or is on nobody's walk. So `Escadão 14` is checked, and `Esc. do Sabia, nº 14 - bar` is sorted. Where another door is printed exactly alike, the trial's "could be" and the warning of no address give a served door's stop, as in `Beco A s/n (stop 2)`. Lanes may share a nickname, and then only the numbers that they have in common are checked.

`nº` may be spelled out as `n°`, `no`, `nr`, `num` or `número`, and never stands for a door's letter N, though `s/nº` is `s/n`. In the walks file, an N that follows a door's digits or comes just before its note is a letter, as in `12-N (1º andar)`. On an envelope, a bare `N` or `n.` may be either. So with doors `5` and `N5`, `nº 5` is sorted, `N5` is checked, and `nº N5` reaches the second door.

`Esc.` means Escadaria, with one exception. If one lane is `Escadaria Azul`, and another is `Escadinha Azul`, `Escada Azul` or `Escadão Azul`, under any of their names, then `Esc. Azul` is a nickname that they share on envelopes, with its own heading on the sheets. The walks file has to write those names in full. The limit is that nothing else is doubted in this way: `Esc.` doesn't reach an Escadinha with no such Escadaria, and every other abbreviation has just one meaning, so `Est.` is always Estrada and `Al.` always Alameda.

`nº` matters only where it changes which doors an address could mean. If `Rua 1` has a door `2-3` and `Rua 1-2` a door `3`, then `Rua 1 2-3` is checked, but `Rua 1 nº 2-3` is sorted. Wherever it changes the answer for any addressee, the lookup sheet has a second row, so here there's one for `2-3` and another for `nº 2-3`. An envelope's `nº` is ignored unless a row has it, and its bare N is read as `nº` unless a row has that N. So `nº 5` is looked up under `5`, and never under `N5`.

## Limits

The program takes what's written literally, and gives no warning in these cases.

- Punctuation between letters separates words. So `Rua JK` isn't `Rua J.K.`, and a lane that's written both ways needs a nickname, as in `lane Rua J.K. = Rua JK`. Likewise, the name `D'Ávila` isn't `Davila`.
- `nº` after a word is read only before digits. So `casa nº A` isn't `casa A`, and that letter is checked by hand.
- A title or an initial misses a forward. If Caio Melo has moved, a letter for `Sr. Caio Melo` goes to the old door.
- Only a comma separates people's names. `Caio Melo e Ana Melo`, `Caio Melo (Cacá)` and `Caio Melo = Cacá` are each one name.
- Almost any text can be a door's number or its note. `left 2, 4 right 1` makes a door `4 right 1`, and in `1 (same as 9 on Beco)` the parentheses hold just a note. The rounds show both, so read them after you edit the file.

## What's proved, and what's tested

The proofs cover what happens after the walks file and the bag have been read, and before the results are turned into text. They hold for any map, rounds, rack and bag, in any run that finishes.

It's proved that the trial sorts the mail correctly. That a clerk gets the same result from the printout is only tested, and that includes the slot printed in each cell.

The proofs also take as given which spellings count as the same address or name, including where `Esc.` is shared and where an N is a letter. So a row that's proved to be on a sheet may be spelled differently from the envelope: the row `nº 2-3` also stands for `N 2-3`.

These things are proved of the sorting.

- The trial puts every recognized letter in walking order, with each carrier's together. Letters for one door keep the bag's order. Every letter comes out exactly once, sorted or set aside.
- Each door that a carrier passes is served once, where it's first passed, unless an earlier carrier serves it.
- A letter is for the one door that counts for its addressee, as "Residents" describes. If none counts, it's for the one door that has its address. It's sorted if there's such a door and somebody serves it, and is otherwise checked by hand.
- A letter never goes to one door when its addressee lives at another with that address, or has their mail forwarded from that address to another.

These things are proved of the plan.

- It fits the rack, and no door shares the checking slot in the first pass.
- It makes room for just the served doors that some letter can reach. With one pass fewer, there would be too few ways through the rack for each of them to have its own.
- Carriers share a slot in the last pass only if the rack can't keep them apart in that many passes.

These things are proved of what goes into the printout.

- Every address on the map has a row under its lane, and another wherever `nº`, a bare N or `Esc.` changes the answer. No row is made up, and each lists just the names that change its answer.
- Whoever a letter is for, its row picks the same door as the trial, or says to check it when the trial does.
- Between passes, the pickup order has every slot that the sheet sends mail to, once, in the trial's order.
- The last pass's labels cover stretches of doors in walking order. Each door that gets mail is in a stretch with the right slot and carrier.
- A door that has an address to itself is called by such an address. If a door is called by an address and a resident, a letter with both is for that door alone.

These things are proved of `--short`.

- A heading is left off only if all its mail is checked by hand. Those that are left still agree with the trial.
- The first pass has no single lines, and nor does any pass without `--short`.
- Every single line gives each of its lane's sorted letters the slot and carrier that its cell would have. It does the same for every sorted letter to another lane whose address begins with the line's name. Finding which names an address begins with is only tested.

The rest is only tested.

- Tests check how the walks file and the bag are read. That covers each door's addresses, who lives where, where each forward leads, and which lane a name means.
- They check how directions turn into the doors that each carrier passes.
- They check the spelling rules. Those say which addresses or names count as the same, where one number ends and the next begins, where `nº` may stand, which Ns are a door's letter, and which lanes share `Esc.`.
- They check the printed text. That includes each cell's slot and carrier, the last pickup order and where to split a pile, which resident a door is printed with, the list of residents, the warnings, the sample bag, and the trial's counts and reasons, with the stops of doors that are printed alike.
- They check that the printout works. A simulated clerk sorts respelled letters for generated hillsides, with `--short` and without, and has to agree with the trial and a separate model. Besides the printout, this clerk knows only the spelling rules, and takes the first single line that fits.
- For `--short`, they check that a shared `Esc.` keeps its heading, that every heading that may be shortened is, that nothing else changes, and that no sheet gets longer.
- They check the options and exit codes, and that a damaged file doesn't crash the program. They also run it on 50,000 doors of three residents each, and on as many that all share `Esc.` and have a twin with an N.

A few things are checked as the program runs. Each row of a sheet and each letter being dealt must have a slot in the plan. Any index, lookup or sum that the compiler couldn't show to be safe is checked too. If one of these checks failed, the program would stop before it printed anything.

To run the proofs and the tests, use `stet prove --thorough` and then `stet test --thorough --scripts`.
