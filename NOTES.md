# Notes

## Open questions
- Should the walks file and the sheets be in Portuguese? The brief is in English, so their own words are too. Addresses are read as Portuguese.
- When two carriers pass the same door, whose is it? Here it goes to the one who comes first in the file, and the printout says so.
- Is the slot for checking by hand needed after the first pass? Here it's emptied and used for sorting, which can save a pass.

## Rules that must always hold
1. If I follow the passes, every recognized letter ends up in walking order, however the bag was mixed.
2. Each carrier's mail ends up together.
3. A door that's passed twice is served once, and no door on a walk is left out.
4. An address that could mean two different doors goes to the slot for checking by hand. It's never guessed.
5. No letter is lost or doubled.
6. The plan never needs more slots than my rack has, or more passes than it must.
