# Notes

## Open questions
None.

## Rules that must always hold
1. Exactly one starting square and heading fit the whole diary.
2. Left and right are always the pilot's, whichever way the plane points on the page.
3. The first entry never gives away the position, and making it vaguer never makes it untrue.
4. After each entry, the key shows every position that still fits, and no other.
5. A pupil who follows the printed words across the printed map lands where the key says.
6. The pupil's sheet doesn't name or mark the start or the landing place.
7. The sheet's compass rose, little plane, legend and rules agree with the diary and the map.
8. The key's route and worked diary give the flock's real position at each entry.
9. The command prints the diary, or for a class who has which puzzle, but never a start or a landing
   place, so it can be run in front of a class.
10. A number and a level always make the same map, place names and diary, even after an update, so
    that a lost key can be reprinted. Both sheets show them.
11. Each sheet prints on one page, and its words and arrows can be read in gray. A pack has no blank
    or split pages, and no pupil's name overlaps anything.
12. The key's big map shows the start's heading, and leaves every landmark recognizable.
13. No two pupils in a pack have the same landing square, whatever their levels.
14. The answer, key and table under a pupil's name are right for the sheet that bears that name. So a
    pupils' file is never left beside another pack's teacher's file.
15. The pupils' file gives away no start and no landing place, not even as an example.
16. In any pack that's saved, a pupil whose line gives a puzzle has that very puzzle.
17. A list without puzzle numbers makes the same pack as it did before lines could give them, unless
    it has a zero byte, a CR alone, a lost colon, an invisible line or name, or a name that's repeated
    in another spelling.
18. If either of a pack's new files can't be written in full, both old files stay as they were, with no
    stray file. If a later step fails once the old pupils' file has gone, the message says so.
19. A list makes the same pack whichever line ends it has, and wherever blank lines are added.

## Other rules
- In each entry the plane turns or keeps straight on, then flies one to three squares along a row or
  a column, and then the pilot looks.
- A sighting is of the square below, of the very next square in some direction, or of the plane's
  heading on the compass.
- A journey doesn't fit if it leaves the map, or needs a sighting past the edge. The sheet says so.
- Columns are lettered from the west, and rows are numbered from the south.
- A first entry gives away the position if only one square fits it, even with several headings. Two
  squares are enough. Only the first entry is made vaguer, and later ones may be exact.
- A sighting gets vaguer in two steps: "a pine wood", "a wood", "a landmark in the mist". The first
  entry is also made vaguer if it leaves fewer starts than the level wants.
- The flight starts and ends at a named landmark, never crosses its own track, and averages at least
  one and a half squares a leg.
- After the take-off, entries use the compass and the pilot's sides by turns, and no description is
  used twice. Only the last entry leaves a single candidate.
- On the key's big map, the route and its marks run through the top left corner of each square.
- A class list is UTF-8. Any other encoding counts as unreadable, and so does any list with a zero
  byte. That's reported before any bad line.
- CR, LF and CR LF each end one line, in any mix, and messages number the lines that way.
- A name's 40 characters are counted as a reader would, so a letter with its accents is one.
- In deciding whether a line is blank, or a name is missing or repeated, Unicode's default ignorable
  characters are ignored, with any spaces that this leaves around the name. Names are shown as written.
- Names are compared in Unicode's NFC, so an accent may be built in or combining, and Unicode's few
  duplicate characters, such as the Kelvin sign and K, are the same too. Letter case, a missing accent
  and the spaces between words tell names apart.
- A byte order mark that begins the file is no part of its first line. Any other stays in its name.
- A name can't hold a colon. It ends at the line's first one, so `Ann:` and `Ann: easy: hard` are
  refused.
- A name has lost its colon, and is refused, if in any letter case it has "puzzle" and a digit (0 to 9)
  anywhere but at its visible start, or ends with a comma, semicolon or tab and a level. Spaces before
  the digit or level make no difference. It's reported ahead of any other mistake on its line.
- Tabs and no-break spaces around a name, a number or a level are ignored, like other spaces.
- A puzzle's number may have leading zeros, and needs no space before it, as in `puzzle050,hard`.
- A mistake after the colon is taken for a bad puzzle if it has the word "puzzle", a digit or a comma,
  and otherwise for an unknown level.
- Two given puzzles that land in one square are refused with exit 2. The message names both lines, but
  not the square.
- Counting skips the squares of later lines' given puzzles too, so even the first pupil may not get
  `--number` itself.
- Given puzzles are only compared once the whole list has been read, so any other bad line is named
  before a clash.
- A long name is squeezed to fit its place on the page, and never cut short.
- On the screen, a control character in a name, other than a tab, is shown as U+FFFD.
- Only the last extension is dropped from the list's name, so `7b.maps.txt` gives `7b.maps-…`.
- Replacing a pack needs room for both the old pair of files and the new.
- If a different pack has the same file names, its pupils' file is removed once both new files are
  written. So a run that stops after that may leave a teacher's file alone.
- A run that's killed may leave hidden drafts, which the next save of that pack removes.
