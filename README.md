# Where Did the Flock Land

This program makes map-reading puzzles, for a teacher whose class needs practice with left, right and
compass directions. A pilot leads young geese across an invented countryside, and keeps a diary of
turns and sightings that never names the start. Only one journey fits the diary, and the pupil works
out where the flock landed.

You can make one puzzle with its key, or a pack with a different puzzle for each pupil. The program
never prints an answer on the screen, so you can run it in front of the class.

## Making one puzzle
In this folder, run `stet build` once, which writes the program to tmp/main. Then give the program a
folder to save in:

    $ tmp/main sheets --number 3 --level easy
    1. We took off. Below us was a wood. On our right was a wood.
    2. We turned right and flew one square. To the south were open fields.
    3. We turned left and flew three squares. On our left was a lake.
    4. We turned left, flew one square and landed. To the south was a village with a windmill.
    Saved flock-3-easy-puzzle.svg and flock-3-easy-key.svg.

Open each file in a browser, and print it on A4, in color or gray. The **puzzle** has the map, the
diary and a space for the answer. The **key** has the real journey, and a small map for each entry,
with the positions that still fit and the starts that the entry ruled out.

The number may be from 0 to 4294967295, and is picked at random if you leave it out. The same number
and level always make the same puzzle, so you can reprint a lost key. There are three levels:

| `--level` | Map | Entries | Starts that fit the first entry | Compass points |
|-|-|-|-|-|
| `easy` | 6 × 6 | 4 | 5 to 8 | 4 |
| `medium` (the default) | 8 × 8 | 6 | 9 to 14 | 8 |
| `hard` | 10 × 10 | 8 | 16 to 24 | 8 |

## Making a pack for a class
List up to 36 pupils in a text file, one on each line. To give a pupil a level other than `--level`,
put it after a colon. Any text editor will do, but here the first command writes the list:

    $ printf '%s\n' 'Ann Lee: hard' 'Ben' 'Cara: easy' > 7b.txt
    $ tmp/main sheets --class 7b.txt --number 50
    Ann Lee: puzzle 50, hard
    Ben: puzzle 51, medium
    Cara: puzzle 54, easy
    Saved 7b-50-pupils.html and 7b-50-teacher.html.

Print both files from a browser, on A4. The **pupils' file** has each pupil's puzzle, and then an empty
table for their working. The **teacher's file** has a page of everyone's answers, and then each pupil's
key and their table filled in.

The numbers count up from `--number`, or from a random one, and skip any puzzle that lands in the same
square as an earlier pupil's. So a copied answer is always wrong. A pack of 36 hard puzzles takes 10 to
15 seconds to make.

## Remaking a pack when the class changes
To let pupils keep the sheets that they have, paste the printed lines into the list, without the
`Saved` line, and edit that. Here Ben has left, and Dev has joined:

    $ printf '%s\n' 'Ann Lee: puzzle 50, hard' 'Cara: puzzle 54, easy' 'Dev' > 7b.txt
    $ tmp/main sheets --class 7b.txt
    Ann Lee: puzzle 50, hard
    Cara: puzzle 54, easy
    Dev: puzzle 55, medium
    Saved 7b-50-pupils.html and 7b-50-teacher.html.

A line that gives a puzzle needs both its number and its level, and overrides `--number` and `--level`.
The numbers may come in any order. A pupil without one counts on from the pupil above, or from
`--number` if they're first, and skips the landing squares of all the given puzzles too.

If two lines give puzzles that land in the same square, the list is refused. Cut one of them back to a
name, or a name and a level, and that pupil gets a new puzzle.

## What to watch for
- A right answer doesn't always mean right working. A pupil who swaps left and right still gets the
  landing square in about 1 easy puzzle in 40, and now and then the last entry alone gives it away.
- A puzzle or a pack replaces any with the same file names, even if the list has changed.
- A pack's files are named from its list and its first pupil's number. If it's remade under new names,
  as when the first pupil leaves, the old pair of files stays behind. Delete those yourself.
- A newcomer may get a leaver's puzzle, so the answer on the leaver's old sheet would be right for
  them. Above, Dev would get puzzle 51 if he were put on Ben's line.
- A spreadsheet's columns aren't read, and a heading counts as a pupil, so copy out just the names.

## The fine print
The list has to be in UTF-8, and its blank lines are skipped. A line that has lost its colon, such as
`Ann Lee puzzle 50, hard` or `Ann Lee,hard`, is refused, but `Tom Hard` and `Smith, Hardy` are names.

A name may have up to 40 characters, and can't be repeated. Invisible characters don't make a name
different, and nor does the way that an accent was typed. Letter case and a missing accent do. Other
look-alikes, such as a Latin A and a Cyrillic one, aren't caught.

The exit code is 2 for a bad option or a mistake in the list, whose line is named, and 1 if the list
can't be read or isn't UTF-8. Nothing is saved in those cases.

The exit code is also 1 if a file can't be saved. If either of a pack's new files can't be written in
full, the old pack stays as it was. If a later step fails once the old pupils' file has gone, the
message says so.

## What is proved, and what is only tested
The proofs cover what the program works out. Putting that on the page is only tested.

**These are proved,** for every map, diary and class:
- Left and right are the pilot's. In each entry the plane turns, then flies, and then the pilot looks
  at her compass, the square below or the very next one. Nothing past the map's edge fits. Looking up
  what's in a square is only tested.
- The positions that the key marks as fitting are just those that fit so far. From the second entry
  on, it lists just the starts that the entry ruled out.
- The filled-in table has one row for each start that fits the first entry, with the right positions
  and a true reason why it fails, if it does.
- Making an entry vaguer never rules out a position that fitted it, and a rewritten first entry is
  still true of the real start.
- A class has 1 to 36 pupils, and no name is blank or repeated. What counts as blank or as the same
  name is only tested.
- Once the list has been read, each pupil has the puzzle that their number and level make, a given
  puzzle is kept, and no two pupils share a landing square. A class is refused at that point just when
  two given puzzles land in the same square.
- The code that prints a result is handed no map or answer, and a run that succeeds prints no error of
  its own. The words that are printed are only tested.

**Two rules are checked for each puzzle as it's made,** by a check that is itself proved. Exactly one
starting square and heading fit the whole diary, and they lead to the landing place. Some other square
also fits the first entry. If the check failed, the program would stop without saving.

**These are only tested:**
- The pages say what was worked out, under the right name and in the right file. A separate solver
  reads just the printed puzzle, and has to agree with its key, its table and the page of answers.
- The pupils' pages give no answer away, their compass, legend and rules are right, and words and
  arrows stand out in gray, judged at one spot each.
- Each line of a list is read correctly, and the numbers count up as described above.
- A puzzle is always found, as is a free landing square for each pupil. Each diary suits its level, and
  a first entry that gives the position away is rewritten.
- A number and a level make the same puzzle after an update.
- A kill, a power cut or a failing disk doesn't spoil files that are being made again. Neither they nor
  a second run leave a pupils' file beside another pack's answers, though two runs only take turns on a
  disk that has locks.
- Each sheet prints on one page in Chromium. That test is slow/print.sh, which is run by hand.

**The rest is only checked by eye:** that each picture looks like its name, that the plane and the
arrows point forward, that long names overlap nothing, and that the sheets are easy to read.
