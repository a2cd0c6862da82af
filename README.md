# Where Did the Flock Land

Makes map-reading puzzles, for practice with left, right and compass directions. A pilot leads young
geese across an invented countryside, and keeps a diary of turns and sightings that never names the
start. Only one journey fits it. Where did they land?

## Making a puzzle
Build the program with `stet build`, and give it a folder to save in:

    $ tmp/main sheets --number 3 --level easy
    1. We took off. Below us was a wood. On our right was a wood.
    2. We turned right and flew one square. To the south were open fields.
    3. We turned left and flew three squares. On our left was a lake.
    4. We turned left, flew one square and landed. To the south was a village with a windmill.
    Saved flock-3-easy-puzzle.svg and flock-3-easy-key.svg.

Each file is an A4 page, which a browser can open and print, in color or gray. The **puzzle** has
the map, the diary and a space for the answer. The **key** has the real journey, and a small map for
each entry, with the positions that still fit and the starts that it ruled out.

The same number (0 to 4294967295) and level make the same puzzle again, and replace its files. Leave
out `--number` for one at random. The exit code is 1 if a file can't be saved, and 2 for a bad option.

| `--level` | Map | Entries | Starts that fit the first entry | Compass points |
|-|-|-|-|-|
| `easy` | 6 × 6 | 4 | 5 to 8 | 4 |
| `medium` (the default) | 8 × 8 | 6 | 9 to 14 | 8 |
| `hard` | 10 × 10 | 8 | 16 to 24 | 8 |

## How far you can trust it
**Proved,** for every map and diary:
- Whichever way the plane points, its left is a quarter turn anticlockwise, and its right is a
  quarter turn clockwise.
- A position fits an entry just when the rules in src/meaning.stet say so. A leg ends on the side of
  the pilot that she turned to, at the distance given, facing away from where it began. A sighting is
  made from there, of the square below or the very next one on that side or bearing. Nothing past the
  map's edge fits. "A wood" is either wood and nothing else, and so on. Looking up what's in a
  square is only tested.
- The search keeps every start that fits the entries so far, once each, and no other.
- The key's lists for each entry have the flock's real position, just the starts that still fit, and
  just those that the entry ruled out (none are listed for the first). The marks that are made from
  them show those positions as fitting, and no others. Drawing them is only tested.
- Making an entry vaguer changes it, and never rules out a position that fitted it. A vaguer
  description fits more kinds of square. A rewritten first entry is still true of the real start.
- Apart from help with the options, one function does all the printing to standard output. It's given
  only the diary and the two files' names, which hold just the number and the level. The program
  reports nothing of its own on standard error unless it fails. The words that are printed, and
  which sheet goes in which file, are only tested.

**Checked for each puzzle as it's made,** by a check that's proved to let no exception through, and
to refuse no fair diary. If it failed, the program would stop without saving.
- Exactly one starting square and heading fit the whole diary, and they lead to the landing place.
- Some square other than the real start also fits the first entry. That this entry is the take-off,
  before the plane has moved, is only tested.

**Only tested:**
- All the wording and drawing. A separate solver (src/pupil.tests) reads just the puzzle's SVG,
  English and all, by where things are on the page. It has to agree with the key's answer, route and
  worked diary, and with its candidates after every entry.
- What the sheet teaches: the compass rose, the little plane's left and right, the legend and the
  rules.
- Words and arrows stand out from what's painted under or over them, and the key's three
  kinds of arrow differ in gray. Each is judged at one spot, without the landmarks' pictures.
- Chromium prints each sheet on one page. That's slow/print.sh, which the gate doesn't run.
- A kill, a power cut or a failing disk doesn't spoil the files of a puzzle that's being made again.
- The same number and level make the same puzzle after an update. Three whole puzzles, and the
  diaries of 350, are compared with the first version's.
- A first entry that gives the position away is rewritten, and not just dropped.
- Nothing on the pupil's sheet but the diary's lines depends on the flight, and they name no place.
- Every entry rules something out, every diary practices left, right and the compass, and the levels
  are as listed above.
- A puzzle is found at all. The program tries new maps until one works, which for a hard puzzle
  usually takes under a second.

**Only checked by eye:** that each picture looks like its name, that the plane and the arrows point
forward, and that the sheets are easy to read. A test fails if a picture or an arrow is redrawn.
