# Where Did the Flock Land

Makes map-reading puzzles, for practice with left, right and compass directions. A pilot leads young
geese across an invented countryside, and keeps a diary of turns and sightings that never names the
start. Only one journey fits it. Where did they land?

## Making a puzzle
Build the program with `stet build`, and give it a folder to save in:

    $ tmp/main sheets --number 3 --level easy
    1. We took off. Below us was a wood. On our right was a wood.
    2. We turned right and flew one square. To the south were open fields.
    3. We turned left and flew three squares. On our left was a lake.
    4. We turned left, flew one square and landed. To the south was a village with a windmill.
    Saved flock-3-easy-puzzle.svg and flock-3-easy-key.svg.

Each file is an A4 page, which a browser can open and print, in color or gray. The **puzzle** has
the map, the diary and a space for the answer. The **key** has the real journey, and a small map for
each entry, with the positions that still fit and the starts that it ruled out.

The same number (0 to 4294967295) and level make the same puzzle again, and replace its files. Leave
out `--number` for one at random. The exit code is 1 if a file can't be saved, and 2 for a bad option.

| `--level` | Map | Entries | Starts that fit the first entry | Compass points |
|-|-|-|-|-|
| `easy` | 6 × 6 | 4 | 5 to 8 | 4 |
| `medium` (the default) | 8 × 8 | 6 | 9 to 14 | 8 |
| `hard` | 10 × 10 | 8 | 16 to 24 | 8 |

## Making a pack for a class
List up to 36 pupils in a UTF-8 text file, one on each line. A name may have up to 40 characters, and
can't be repeated. To give a pupil a level other than `--level`, put it after a colon.

    $ cat 7b.txt
    Ann Lee: hard
    Ben
    Cara: easy
    $ tmp/main sheets --class 7b.txt --number 50
    Ann Lee: puzzle 50, hard
    Ben: puzzle 51, medium
    Cara: puzzle 54, easy
    Saved 7b-50-pupils.html and 7b-50-teacher.html.

A line that has lost its colon, such as `Ann Lee puzzle 50, hard` or `Ann Lee,hard`, is refused, but
`Tom Hard` and `Smith, Hardy` are names. A spreadsheet's columns aren't read, and a heading counts as
a pupil, so copy out just the names.

Invisible characters are ignored in telling whether a line is blank or a name is repeated, and so is
whether an accent is built in or combining. Letter case and a missing accent do tell names apart.
Other look-alikes, such as a Latin A and a Cyrillic one, aren't caught.

The numbers count up from `--number`, or from a random one, and skip any puzzle that lands in the
same square as an earlier pupil's. So a copied answer is always wrong.

Open each file in a browser, and print it on A4. The **pupils' file** has each pupil's puzzle, and
then an empty table for their working. The **teacher's file** has a page of everyone's answers, and
then each pupil's key and their table filled in.

A pack replaces any with the same file names, even if the list has changed. The exit code is 2 for a
mistake in the list, whose line is named, and 1 if the list can't be read or isn't UTF-8. Neither
saves anything.

If either new file can't be written in full, the exit code is 1, and the old pack stays as it was. If
a later step fails once the old pupils' file has gone, the message says so.

## Remaking a pack when the class changes
To let pupils keep the sheets that they have, paste the printed lines into the list, without the
`Saved` line, and edit that. Here Ben has left, and Dev has joined:

    $ cat 7b.txt
    Ann Lee: puzzle 50, hard
    Cara: puzzle 54, easy
    Dev
    $ tmp/main sheets --class 7b.txt
    Ann Lee: puzzle 50, hard
    Cara: puzzle 54, easy
    Dev: puzzle 55, medium
    Saved 7b-50-pupils.html and 7b-50-teacher.html.

A line that gives a puzzle needs both its number and its level, and overrides `--number` and
`--level`. The numbers may come in any order. A pupil without one counts on from the pupil above, or
from `--number` if they're first, and skips the landing squares of all the given puzzles too. The
files are named from the first pupil's number.

If two lines give puzzles that land in the same square, the list is refused. Cut one of them back to
a name, or a name and a level, and that pupil gets a new puzzle.

Two things to watch for:
- A newcomer may get a leaver's puzzle, so the answer on the leaver's old sheet would be right for
  them. Above, Dev would get puzzle 51 if he were put on Ben's line.
- A pack that's remade under new file names, as when the first pupil leaves, leaves the old pair of
  files behind. Delete those yourself.

## How far you can trust it
The proofs cover what the program works out. Putting that on the page is only tested: the words, the
drawing, whose name a page bears and which file it goes in.

**Proved,** for every map and diary:
- Whichever way the plane points, its left is a quarter turn anticlockwise, and its right is a
  quarter turn clockwise.
- An entry is followed by the sheet's rules. The plane turns, then flies the distance given, and then
  the pilot looks at her compass, the square below or the very next one. Nothing past the map's edge
  fits. "A wood" is either wood and nothing else, and so on. Looking up what's in a square is only
  tested.
- The search keeps every start that fits the entries so far, once each, and no other.
- After each entry, the key marks the real flock and every other position that still fits, and marks
  nothing else as fitting. From the second entry on, it lists just the starts that the entry ruled
  out. Where their arrows go is only tested.
- Making an entry vaguer never rules out a position that fitted it, and a vaguer description fits
  more kinds of square. A rewritten first entry is still true of the real start.
- The filled-in table has one row for each start that fits the first entry, and no other. A row has
  the right position for each entry that fits, and a true reason why the next doesn't. The rows'
  order is only tested.

**Proved,** for every class, once its list has been read. Reading each line's name, number and level,
and which lines are refused, are only tested.
- A class has 1 to 36 pupils, no two have the same name, and no name is blank. Which other spellings
  count as the same name, and which characters count as blank, are only tested.
- No two pupils in a pack have the same landing square.
- A pack has every pupil, in order, each with the puzzle that their number and level make.
- A pupil whose line gives a puzzle has that very puzzle.
- A class is refused when two given puzzles land in the same square, and only then.
- A first pupil without a number gets the one that counting starts from, unless a given puzzle lands
  in its square. That counting starts from `--number`, and how it goes on for later pupils, are only
  tested.

**Partly proved:** the screen never gives away a start or a landing place. It's proved that the code
which prints a result is handed no map or answer, just the files' names and either the diary or who
has which puzzle. It's also proved that a run that succeeds prints no error of its own. The words
that are printed, and that a pack is named after its list, are only tested.

**Checked for each puzzle as it's made.** The check is proved to pass just the diaries that keep these
two rules. If it failed, the program would stop without saving.
- Exactly one starting square and heading fit the whole diary, and they lead to the landing place.
- Some square other than the real start also fits the first entry. That this entry is the take-off,
  before the plane has moved, is only tested.

**Only tested:**
- All the wording and drawing. A separate solver (src/pupil.tests) reads just the puzzle's SVG,
  English and all, by where things are on the page. It has to agree with the key's answer, route and
  worked diary, and with its candidates after every entry. In a pack, it has to agree with the answer,
  key and table that bear the same name as the sheet.
- What the sheet teaches: the compass rose, the little plane's left and right, the legend and the
  rules.
- Words and arrows stand out from what's painted under or over them, and the key's three
  kinds of arrow differ in gray. Each is judged at one spot, without the landmarks' pictures.
- The key's big map shows the start's heading, and nothing solid covers the middle of a picture.
- Chromium prints each sheet on one page, and a full class's files on 72 and 73. That's
  slow/print.sh, which the gate doesn't run.
- A kill, a power cut or a failing disk doesn't spoil the files of a puzzle or a pack that's being
  made again. Neither they nor a second run leave a pupils' file beside another pack's answers, though
  two runs only take turns on a disk that has locks.
- A pack that can't be written in full leaves the old one as it was, and no stray file. If a later
  step fails, the message says when the old pupils' file has gone.
- A list gives the same pupils whichever line ends it has, and wherever blank lines are added.
- The same number and level make the same puzzle after an update. Three whole puzzles, and the
  diaries of 350, are compared with the first version's.
- A class without puzzle numbers gives each pupil the same puzzle as it did before lines could give
  them, and a pack's printed lines make the same files again.
- A first entry that gives the position away is rewritten, and not just dropped.
- Nothing on the pupil's sheet but the diary's lines depends on the flight, and they name no place.
  The working page counts the starts, but names no square of the map.
- Every entry rules something out, every diary practices left, right and the compass, and the levels
  are as listed above.
- A puzzle is found at all, and a free landing square for each pupil. The program tries new maps and
  numbers until one works. A hard puzzle usually takes under a second, and a pack of 36 about ten
  seconds.

**Only checked by eye:** that each picture looks like its name, that the plane and the arrows point
forward, that long names overlap nothing, and that the sheets are easy to read. A test fails if a
picture or an arrow is redrawn.
