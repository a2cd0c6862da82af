# Where Did the Flock Land

Makes map-reading puzzles, for practice with left, right and compass directions. A pilot leads young
geese across an invented countryside, and keeps a diary of turns and sightings that never names the
start. Only one journey fits it. Where did they land?

## Making a puzzle
Build the program with `stet build`, and give it a folder to save in:

    $ tmp/main sheets --number 3 --level easy
    1. We took off. Below us was a wood. On our right was a wood.
    2. We turned right and flew one square. To the south were open fields.
    3. We turned left and flew three squares. On our left was a lake.
    4. We turned left, flew one square and landed. To the south was a village with a windmill.
    Saved flock-3-easy-puzzle.svg and flock-3-easy-key.svg.

Each file is an A4 page, which a browser can open. The **puzzle** has the map, the diary and a space
for the answer. The **key** has the real journey, and a small map for each entry, with the positions
that still fit and the starts that it ruled out.

The same number (0 to 4294967295) and level make the same puzzle again, and replace its files. Leave
out `--number` for one at random. The exit code is 1 if a file can't be saved, and 2 for a bad option.

| `--level` | Map | Entries | Starts that fit the first entry | Compass points |
|-|-|-|-|-|
| `easy` | 6 × 6 | 4 | 5 to 8 | 4 |
| `medium` (the default) | 8 × 8 | 6 | 9 to 14 | 8 |
| `hard` | 10 × 10 | 8 | 16 to 24 | 8 |

## How far you can trust it
**Proved,** for every map and diary:
- The search keeps every start that fits the entries so far, and no other. So does the list that
  each of the key's small maps is drawn from.
- Whichever way the plane points, its left is a quarter turn anticlockwise, and its right is a
  quarter turn clockwise.
- Making an entry vaguer never rules out a position that fitted it.

**Checked for each puzzle as it's made,** by a check that's proved to let no exception through:
- Exactly one starting square and heading fit the whole diary, and they lead to the landing place.
- Some square other than the real start also fits the first entry.

**Only tested:**
- What it means to fit one entry, which the proofs take as given, and all the wording and drawing.
  A separate solver (src/pupil.tests) reads just the puzzle's SVG, English and all, and has to agree
  with the key's answer and with its candidates after every entry.
- A first entry that gives the position away is rewritten.
- Nothing on the pupil's sheet but the diary's lines depends on the flight.
- Every entry rules something out, and every diary practices left, right and the compass.
- A puzzle is found at all. The program tries new maps until one works, which for a hard puzzle
  usually takes under a second.
