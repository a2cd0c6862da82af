# Notes

## Open questions
None.

## Rules that must always hold
1. Exactly one starting square and heading fit the whole diary.
2. Left and right are always the pilot's, whichever way the plane points on the page.
3. The first entry never gives away the position, and making it vaguer never makes it untrue.
4. A pupil who follows the printed words across the printed map lands where the key says. The sheet's
   compass rose, little plane, legend and rules agree with the diary and the map.
5. After each entry, the key shows every position that still fits, and no other. Its route and worked
   diary give the flock's real position. Its big map shows the start's heading, and leaves every
   landmark recognizable.
6. No page for a pupil names or marks a start or a landing place, even as an example. Nor does
   anything that the command prints, so it can be run in front of a class.
7. A number and a level always make the same map, place names and diary, even after an update, so that
   a lost key can be reprinted. Both sheets show them.
8. Each sheet prints on one page, and its words and arrows can be read in gray. A pack has no blank or
   split pages, and no pupil's name overlaps anything.
9. No two pupils in a pack have the same landing square, whatever their levels.
10. In any pack that's saved, a pupil whose line gives a puzzle has that very puzzle.
11. The answer, key and table under a pupil's name are right for the sheet that bears that name.
12. A save never leaves a pupils' file beside another pack's teacher's file. If either new file can't
    be written in full, both old files stay as they were, with no stray file. If a later step fails
    once the old pupils' file has gone, the message says so.
13. CR, LF and CR LF each end one line of a list, in any mix. Line ends and blank lines change nothing
    but the line numbers in messages.

## Other rules
### The diary and the map
- In each entry after the take-off, the plane turns or keeps straight on, and then flies one to three
  squares along a row or a column. A journey that leaves the map doesn't fit.
- The flight starts and ends at a named landmark, never crosses its own track, and averages at least
  one and a half squares a leg.
- After the take-off, entries use the compass and the pilot's sides by turns, and no description is
  used twice. Only the last entry leaves a single candidate.
- A first entry gives away the position if only one square fits it, even with several headings. It's
  made vaguer then, and also if it leaves fewer starts than the level wants. That takes up to two
  steps: "a pine wood", "a wood", "a landmark in the mist". Later entries may be exact.
- Columns are lettered from the west, and rows are numbered from the south.
- On the key's big map, the route and its marks run through the top left corner of each square.

### Names
- A name ends at its line's first colon, so `Ann:` and `Ann: easy: hard` are refused. Any kind of space
  around a name, a number or a level is ignored, and so is a byte order mark that begins the file.
- A name's 40 characters are counted as a reader would, so a letter with its accents is one.
- The invisible characters are Unicode's default ignorable ones. To tell whether a line is blank, or a
  name is missing or repeated, they're dropped, with any spaces that this leaves at either end. Names
  are then compared in NFC, so the Kelvin sign is a K, but the spaces between words count.
- A name has lost its colon if, in any letter case, it has "puzzle" and a digit (0 to 9) anywhere but at
  its visible start, or ends with a comma, semicolon or tab and a level. Spaces before the digit or the
  level make no difference.
- A name is shown as it's written. On the page, a long one is squeezed and never cut short. On the
  screen, a control character other than a tab is shown as U+FFFD.

### Reading a list
- A puzzle's number may have leading zeros, and needs no space before it, as in `puzzle050,hard`.
- A mistake after the colon is taken for a bad puzzle if it has the word "puzzle", a digit or a comma,
  and otherwise for an unknown level.
- A list with a zero byte counts as not UTF-8.
- Only one fault is reported. A list that can't be read comes first, then the first bad line, and then
  two given puzzles that land in one square, whose lines are both named. Within a line, a lost colon
  comes ahead of any other mistake.

### Saving a pack
- Only the last extension is dropped from the list's name, so `7b.maps.txt` gives `7b.maps-…`.
- Replacing a pack needs room for both pairs of files, since another pack's pupils' file is only
  removed once both new ones are written. A run that stops after that may leave a teacher's file alone.
  One that's killed may leave hidden drafts, which the next save of that pack removes.
