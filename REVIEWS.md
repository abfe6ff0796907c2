# Reviews

## 2027-01-09, of 212274d

Three small bugs. Only the first can put a letter at the wrong door, and it takes an unusual number.

### What was tried
- About 5,600 random hillsides against a model and a clerk written for this review, with `--short` and without. They had every direction, shared and overlapping lane names, corner houses, `nº`, residents, forwards and split piles. The trial, the number of passes and the clerk's bundles agreed. They had no number like `N5`.
- By hand: odd digits and punctuation, racks of 2 and of 2⁶³ − 1 slots, no reachable door, CRLF, Latin-1, a link, a pipe, a full disk, the file twice, the printout as input, and the example cut short at every byte. Nothing panicked.
- 50,000 doors in eleven shapes, a bag of a million letters, and lines of 2 MB. Most took under 2 s. The worst was 50,000 doors that share one number, each with three residents and a note, and with `nº` in the number, the note and the lane's nickname: 26 s and 1.8 GB, for 209 MB of printout.

### Bug 1: with a door such as `N5`, the sheet and the trial disagree
```
rack 4
lane Beco
  left N5
    home of Ana
  left 5
carrier Marta
  up Beco
```
The sheet's cells are `5 → B`, `N5 → C (check)`, `N5 [Ana] → A`, `nº N5 → A` and `nº N nº 5 → A`. There's none for `nº 5`, so a clerk uses the cell for 5.

| Letter | By the sheet | In the trial |
|-|-|-|
| `Beco nº 5` | door 5 | checked by hand |
| `Ana \| Beco nº 5` | door 5 | door N5 |

They should agree (NOTES.md, rule 10), and NOTES.md says that "a number has a second row with `nº` wherever that changes the answer". Nothing on the printout says that the row `N5` also stands for `nº 5`.

- With `5` listed first, it's the row `N5` that's missing. The trial sorts `Ana | Beco N5`, and the sheet leaves it to "Anything else".
- `left casa N2, casa 2` likewise has no row for `casa nº 2`.
- With `left N5, 7`, the trial sends `Beco nº 5` and `Beco número 5` to door N5. The sheet has no 5, so a clerk checks them.

### Bug 2: punctuation between letters matters in an address
With lanes `Rua J.K.` (door 5) and `Beco Olho d'Água` (door 1), both served, the trial says of `Rua JK 5` and `Beco Olho dAgua 1` that each "isn't on the map". They should be sorted: README.md says that punctuation doesn't matter, except between digits. NOTES.md makes an exception for an apostrophe, but only in a resident's name. The letters are checked by hand, and not lost.

### Bug 3: `nº` after a word isn't read before a letter
With a served door `casa A` on `Vila`, the trial says that `Vila casa nº A` "isn't on the map". It should be sorted: README.md says that an address may have `nº` "before the number or after a word in it". This letter is also checked by hand.

### For the owner to decide
These look deliberate, and each was tried.

1. **The short sheets rely on a rule that they don't print.** With Marta on `Vila` and João on `Vila Nova`, the last sheet reads `Vila → A`, then `Vila Nova → B`. A clerk who stops at the first line that fits gives João's mail to Marta. Only README.md says to try the longer name first. It also says that a lane keeps its cells "where another lane's address begins with its name, and that mail goes elsewhere", but `Vila` doesn't. Should it, or should the printout give the rule?
2. **A forward is missed without a word if the name is written a little differently.** With `forward Caio Melo to 9 on Beco` under door 5, both `Sr. Caio Melo | Beco 5` and `Caio A. Melo | Beco 5` are sorted to 5, which he has left. Should a near match be checked by hand?
3. **Some slips in a list of doors lose a door or make one up, with no warning.** `left casa # 2, casa 3` is the one door `casa`. `left 5, home of Ana` makes a door `home of Ana`, and `left 2, 4 right 1, 3` a door `4 right 1`. Should these be refused?
4. **A thousands dot can pick the wrong door.** With doors `1-101` and `1101`, `Beco 1.101` goes to 1101. README.md gives the limit, but senders don't read it. Should it be checked by hand where the lane has both?
5. **The first sheet never has single lines,** though the ticket asks for them in any pass. So `--short` gives a one-pass plan none. This is question 1 in NOTES.md, and harms no mail.
