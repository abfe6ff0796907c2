# Reviews

## 2027-01-09, of 212274d

Three small bugs. Only the first can put a letter at the wrong door, and it takes an unusual number.

### What was tried
- About 5,600 random hillsides against a model and a clerk written for this review, with `--short` and without. They had every direction, shared and overlapping lane names, corner houses, `nº`, residents, forwards and split piles. The trial, the number of passes and the clerk's bundles agreed. They had no number like `N5`.
- By hand: odd digits and punctuation, racks of 2 and of 2⁶³ − 1 slots, no reachable door, CRLF, Latin-1, a link, a pipe, a full disk, the file twice, the printout as input, and the example cut short at every byte. Nothing panicked.
- 50,000 doors in eleven shapes, a bag of a million letters, and lines of 2 MB. Most took under 2 s. The worst was 50,000 doors that share one number, each with three residents and a note, and with `nº` in the number, the note and the lane's nickname: 26 s and 1.8 GB, for 209 MB of printout.

### Bug 1: with a door such as `N5`, the sheet and the trial disagree
```
rack 4
lane Beco
  left N5
    home of Ana
  left 5
carrier Marta
  up Beco
```
The sheet's cells are `5 → B`, `N5 → C (check)`, `N5 [Ana] → A`, `nº N5 → A` and `nº N nº 5 → A`. There's none for `nº 5`, so a clerk uses the cell for 5.

| Letter | By the sheet | In the trial |
|-|-|-|
| `Beco nº 5` | door 5 | checked by hand |
| `Ana \| Beco nº 5` | door 5 | door N5 |

They should agree (NOTES.md, rule 10), and NOTES.md says that "a number has a second row with `nº` wherever that changes the answer". Nothing on the printout says that the row `N5` also stands for `nº 5`.

- With `5` listed first, it's the row `N5` that's missing. The trial sorts `Ana | Beco N5`, and the sheet leaves it to "Anything else".
- `left casa N2, casa 2` likewise has no row for `casa nº 2`.
- With `left N5, 7`, the trial sends `Beco nº 5` and `Beco número 5` to door N5. The sheet has no 5, so a clerk checks them.

### Bug 2: punctuation between letters matters in an address
With lanes `Rua J.K.` (door 5) and `Beco Olho d'Água` (door 1), both served, the trial says of `Rua JK 5` and `Beco Olho dAgua 1` that each "isn't on the map". They should be sorted: README.md says that punctuation doesn't matter, except between digits. NOTES.md makes an exception for an apostrophe, but only in a resident's name. The letters are checked by hand, and not lost.

### Bug 3: `nº` after a word isn't read before a letter
With a served door `casa A` on `Vila`, the trial says that `Vila casa nº A` "isn't on the map". It should be sorted: README.md says that an address may have `nº` "before the number or after a word in it". This letter is also checked by hand.

### For the owner to decide
These look deliberate, and each was tried.

1. **The short sheets rely on a rule that they don't print.** With Marta on `Vila` and João on `Vila Nova`, the last sheet reads `Vila → A`, then `Vila Nova → B`. A clerk who stops at the first line that fits gives João's mail to Marta. Only README.md says to try the longer name first. It also says that a lane keeps its cells "where another lane's address begins with its name, and that mail goes elsewhere", but `Vila` doesn't. Should it, or should the printout give the rule?
2. **A forward is missed without a word if the name is written a little differently.** With `forward Caio Melo to 9 on Beco` under door 5, both `Sr. Caio Melo | Beco 5` and `Caio A. Melo | Beco 5` are sorted to 5, which he has left. Should a near match be checked by hand?
3. **Some slips in a list of doors lose a door or make one up, with no warning.** `left casa # 2, casa 3` is the one door `casa`. `left 5, home of Ana` makes a door `home of Ana`, and `left 2, 4 right 1, 3` a door `4 right 1`. Should these be refused?
4. **A thousands dot can pick the wrong door.** With doors `1-101` and `1101`, `Beco 1.101` goes to 1101. README.md gives the limit, but senders don't read it. Should it be checked by hand where the lane has both?
5. **The first sheet never has single lines,** though the ticket asks for them in any pass. So `--short` gives a one-pass plan none. This is question 1 in NOTES.md, and harms no mail.

## 2027-01-09, second review, of 92cc937

Two more small bugs. The code hasn't changed since the review above, so its three bugs and five questions are still open, and the numbers here go on from its.

### What was tried
- 6,000 random hillsides with the spellings that the review above left out, such as `N2`, `s/nº 2`, `Rua N` and `Beco do Nó 2`, and notes with digits. Each printed cell of a one-pass sheet agreed with the trial, and listing the lanes, names and doors backwards changed no letter's stop. In 17, a door's address went to another door, always as in the last case of bug 4.
- Rules 11 and 12 in NOTES.md, on the same hillsides, against builds from before residents (a07e539) and before `--short` (b686de0). The printouts were identical. `--short` changed only the sheets, and made none longer. The owner's 23 cases pass.
- Every Unicode character between two digits or letters in a bag, and about 19,600 in each of eight places in a door's number. Nothing panicked. Only dots, accents, the soft hyphen and some Arabic signs join digits. Case still matters for some rare letters, such as `ƅ`, none of them Portuguese.
- 50,000 each of detours, corner houses, carriers, forwards, residents of one door and lanes with one nickname, and a lane with 300 names. Each took under 2 s and 250 MB, with `--short` and without.
- Repeated and wrong options, UTF-16, decomposed accents, a folder and a closed output. A bag whose lines end in a bare CR is read as one letter, and the trial says that it has one.

### Bug 4: a door's letter N is taken for `nº` when its note begins with a digit
```
rack 6
lane Vila
  left 12 (1º andar), 12 (2º andar), 12-N (1º andar), 12-N (2º andar)
carrier Marta
  up Vila
```
These four doors have four different addresses, and `Vila 12-N (1º andar)` should be sorted to the third. It is if the file writes `12N`, and README.md says that punctuation doesn't matter. `12-M` works too.

But the program warns that each `12-N` "has no address to itself", and gives neither a slot. The sheet checks all their mail, and the trial says that the letter "could be Vila 12-N (1º andar) or Vila 12 (1º andar)". `12 N` does the same.

- It can pick the wrong door. If an Ana Lima lives at `12 (1º andar)`, then `Ana Lima | Vila 12-N (1º andar)` is sorted to 12. It should go to 12-N, the only door with that address.
- With a door `N (2º andar)`, the letter `Vila nº N (2º andar)` "isn't on the map". It should be sorted, as it is for `M (2º andar)` and `N (térreo)`.
- With doors `N (2)` and `N2`, the letter `Vila nº N (2)` is sorted to N2. It could mean either, so it should be checked, as it is with `M (2)` and `M2`.

### Bug 5: `forward` and `same as` refuse a door whose note has the word "on"
```
rack 4
lane Beco
  left 5
    forward Ana to 9 (house on stilts) on Beco
  left 9 (house on stilts), 9 (bar)
carrier Marta
  up Beco
```
It should be accepted. README.md says that a `forward` names a place "as directions do", and `up Beco, to 9 (house on stilts)` works. The program exits with 1, and says that `no lane is called "stilts) on Beco"`. `same as 9 (bar on the corner) on Beco` is refused likewise. No mail goes astray, and writing `house-on-stilts` gets round it.

### For the owner to decide
These could be deliberate, and each was tried.

6. **`Esc.` always means Escadaria, even beside an Escadinha of the same name.** With door 5 on both `Escadaria Azul` and `Escadinha Azul`, the letter `Esc. Azul 5` is sorted to the Escadaria with no warning. Giving the Escadinha the nickname `Esc. Azul` has it checked, but then even `Escadaria Azul 5` is checked, and that door gets no slot. Should just the abbreviation be checked?
7. **Two names that aren't separated by a comma are silently one name.** With `forward Caio Melo e Ana Melo to 9 on Beco` under door 5, `Caio Melo | Beco 5` is sorted to 5, which he has left. So it is with a nickname, as in `Caio Melo (Cacá)`, or with `=`, which gives lanes and doors a second name. `home of` reads names the same way. Should these be refused, as `forward Ana, Rui` is?
8. **`same as` in parentheses is just a note.** `left 1 (same as 9 on Beco)` makes a second door with no warning, so the corner house is served twice. Should it be refused, like the slips in question 3?
