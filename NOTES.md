# Notes

## Rules that must always hold
1. If I follow the passes, every recognized letter ends up in walking order, however the bag was mixed.
2. Each carrier's mail ends up together.
3. A door that's passed twice is served once, and no door on a walk is left out.
4. An address that could mean two different doors goes to the slot for checking by hand, unless the addressee's name decides it. It's never guessed, however it's abbreviated.
5. No letter is lost or doubled.
6. The plan never needs more slots than my rack has, or more passes than it must.
7. A lane's name means the same lane wherever the walks file refers to it.
8. Two ways of writing one number reach the same door. Digits that were written apart are never read as one number, except across a thousands dot.
9. A name decides a letter only when it leaves exactly one door. Namesakes are never guessed between.
10. For every name and address, however it's spelled, the sheets and the trial agree. That goes too for a clerk who takes the first single line that fits an envelope.
11. `--short` changes nothing but the lookup sheets, and none of them gets longer.

## Other rules
- The keywords and the sheets are in English. Addresses are read as Portuguese.
- The rounds warn of each door that a carrier passes and an earlier one in the file serves.
- The slot for checking by hand is emptied after the first pass, and is then used for sorting.
- Where carriers share a slot, the pickup order says where to split the pile, since that's quicker than another pass.
- A misspelled address, or one with a name or a postcode that no `|` sets apart, isn't recognized, and is checked by hand whoever it's for.
- `9, 9 fundos` are two different numbers, so mail for 9 goes to the first. `9, 9 (fundos)` share a number, so mail for 9 is checked by hand.
- A name or a number that the walks file writes with `nº` also goes by the same without it, so `nº 5, 5` share a number, and so do `casa nº 1, casa 1`. `N5` and `5` don't, and have no warning.
- In the walks file, `n.` before digits is `nº`, unless it follows a door's digits. So `n. 5` and `nº 5` don't name door `N5` in a direction, a `forward` or a `same as`. A bare `N5` names door `nº 5` only if the lane has no `N5`.
- `nº` still fits an N in the name of a lane or a mark, so `Rua nº 5` could be door 5 of `Rua N`. It also fits an N after an S in a door's number, which is read as s/n. Only eight words of an address are told apart as N or `nº`, and any more could be either.
- `nº` inside a lane's name, as in `Rua nº 1`, is recognized only if the walks file has it there. In a door's number, only the first four places for one are.
- Raised digits that are side by side make one number, so `5²³` is `5-23`. Lowered digits are read like raised ones, and a symbol such as `②` like a fraction sign. A dot beside any of these doesn't mark thousands.
- A door that no letter can reach, by its address or by a name, is on its round, but on no slot's label. A carrier with only such doors has no slot.
- The printout calls a door by its lane's first name and its first number. If another door shares that address, it uses the first one that the door has to itself, so `5 = 7, 5 = 9` are printed as 7 and 9.
- A door with no address to itself keeps its main address if any resident tells it apart there, and is otherwise printed with a later one. So with doors `5 = 7`, `5` and `7`, and an Ana at each of the first two, the first is `7 [Ana]`.
- A door that only forwarded mail can reach has no warning and no name in brackets.
- A door on nobody's walk still makes an address that it shares ambiguous.
- No two lanes may have the same first name, and no two carriers the same name. In directions and after `same as`, the first name of a lane or a place wins over another's later one. On an envelope it doesn't.
- A detour at a door comes after that door, unless its direction skips that side. On a walk out and back it's taken once: on the way out, unless its door is only served on the way back.
- Detours are taken as their places are reached, whatever order they're written in.
- Directions aren't checked for whether one lane really meets the next.
- The name after `same as` is looked up among all the file's lanes. If it could mean two, or means one that isn't above the lane being listed, the file is refused at that line.
- The names of lanes and marks, and doors' numbers, can't contain `,`, `=` or `#`, or parentheses other than a door's note. A number can't contain `same as`, or begin with `left`, `right`, `ahead` or `mark` and go on. Files are UTF-8, and are indented with spaces.
- A resident's name can't contain `,` or `#`, and after `forward` it ends at the first `to`. One with nothing but punctuation, da, das, de, do and dos is empty.
- A door's residents are in the order of the lines that name them, `forward` lines included. If a cell on a sheet stands for several namesakes, it has the spelling that comes first in the file.
- A door may forward a name to two doors, or forward someone who also lives there. Their mail to it is then checked. It can't forward to itself.
- After `forward` and `same as`, the lane comes after the first `on` that's outside parentheses and is followed by a lane's name.
- A `forward` takes one person, so `forward Ana, Rui to …` is refused.
- One lane that's both `Escadaria Azul` and `Escadinha Azul` shares `Esc. Azul` with nobody. `Escadaria nº 2` and `Escadinha 2` count as the same name. A mark may be called `Esc. Azul`. The shared heading is spelled like the first of those names in the file that has doors.
- Where it matters how an envelope spells a lane's name, a cell has the whole address, as in `Esc. azul 2 3` under `Escadaria Azul 2`, if that's also door 2-3 of a shared `Esc. Azul`.
- With `--short`, cells with a name or with `nº` count like any others. So a lane on nobody's walk stays on the sheets if it forwards mail to a door that's served.
- `home of` and `forward` are keywords only at the start of a line under a door, so `left 5, home of Ana` lists two doors.
- `--only residents` prints just the heading if there are none.
- A rack has at least 2 slots, written with no thousands dot, and at least one door has to be served.
- Only the first mistake in a walks file is reported. Where a `forward` leads is checked after all the lanes, and before the directions. Warnings and mail to check don't change the exit code.
- For a letter that could be for more than three doors, the trial names three and counts the rest.
- The sample bag is the same on every run: a letter for each door on the map, and an illegible one. A letter has an addressee only if its door is printed with one. It may use any of the door's addresses, even one that has it checked.
