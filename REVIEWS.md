# Reviews

## 2027-01-08, at b7f6edf
One minor bug, in reading a class list. No wrong puzzle, key or answer was found.

### What was tried
- A new solver read the saved pages of 40 packs of 30 or 36 pupils, at mixed levels. It agreed with
  every answer, small map and filled-in table, and with the name on each page.
- Each pack was remade from its printed lines, and gave the same files. Then five pupils left, five
  joined and the list was shuffled. The others kept their puzzles, and no landing square was shared.
- 20 lists without numbers gave the same output and files as the build before the ticket.
- Full classes: 1,000 easy, 100 medium and 12 hard. None failed, and the slowest took 14 seconds.
- Near misses of `puzzle 50, hard`, the numbers' limits, repeats, other encodings and line ends, and
  names that hold markup or look like a puzzle.
- Odd file names, links, the program's own output as its list, saved files cut short, a save that
  fails, and 12 runs at once in one folder.
- Each kind of page in Chromium, with long and right-to-left names, and slow/print.sh.

### Bugs
1. **Minor: a UTF-16 list without a byte order mark is accepted, and gains a pupil.**
   - Input: `printf 'Ann\nBen\n' | iconv -t UTF-16LE > 7b.txt`, and then
     `tmp/main out --class 7b.txt --number 1`.
   - Right answer: exit 1 with nothing saved, as when the file has the mark. NOTES.md says that any
     encoding but UTF-8 counts as unreadable.
   - What it did: exited with 0, and saved a pack for three pupils, whom it printed as `A�n�n�`,
     `�B�e�n�` and `�`.

### For the owner to decide
README.md or NOTES.md allows each of these, or doesn't rule it out, but they could hurt a teacher.
1. **Should a puzzle line that has lost its colon be refused?** With `--number 1`,
   `Ann Lee puzzle 50, hard` makes a pupil of that whole name, with puzzle 1, medium, and exits with 0.
   So the key no longer matches Ann's sheet. `Ben; puzzle 51, medium` and `Cara, puzzle 54: easy` lose
   their puzzles too. NOTES.md says that a line with no colon is all name, but the ticket asks that "a
   line that gets this form wrong is refused".
2. **Should a different pack replace an old one without warning?** Run one list with
   `--number 50 --level easy`, and then with `--number 50 --level hard`. The easy pack's answers are
   overwritten. They can be remade from the numbers on the sheets.
3. **Should a remade pack warn of the old one?** If the first pupil leaves, the files get new names,
   and the old pair stays beside them, with nothing to say which is current.
4. **Should two given puzzles be allowed to land in one square?** This is open in NOTES.md too. Joining
   two medium packs of 15, from numbers 1 and 100, was refused five times, for one clash each time.
   Five pupils had to give up their sheets.
5. **Should a failed save keep the old pupils' file?** When a changed pack's teacher's file couldn't be
   written, the run exited with 1, but the old pupils' file was gone, and the message didn't say so.
6. **Should names that look the same be repeats, and invisible ones be blank?** `Zoë` is accepted twice
   if one has a combining accent. So is `Ann` if the second follows a byte order mark, as when two
   lists are joined. A line with just that mark, or a zero-width space, gets a sheet with no name.
7. **Should a carriage return alone end a line, as in old Mac files?** `Ann\rBen\rCara\r` makes a pack
   for one pupil, and exits with 0. A class of 30 is refused as one over-long name.

## 2027-01-08, at bc9182a
No new bug. The code hasn't changed since the review above, so its bug and questions still stand.

### What was tried
- 6,500 single puzzles: 3,000 easy, 2,000 medium and 1,500 hard. A new solver read each sheet, and
  agreed with the key's answer, route, arrows (the ruled-out ones too) and captions. No map repeated a
  place name, no flight crossed its track, and the slowest puzzle took 4 seconds.
- The same puzzles, solved as a mistaken pupil would: with left and right swapped, with the page's
  left and right, and from the last entry alone. See questions 1 and 2.
- Chromium measured all the words on 2,400 of those sheets and keys. None overlapped other words or
  came near the page's edge. Both sheets and a small pack kept their page counts on Letter, A5 and A3.
- 86 kills, interrupts and disk errors, covering each write, sync, rename, removal and lock, while the
  built program replaced a pack. No file was spoiled or left beside the wrong answers, and the next run
  always worked.
- Odd options and folder names, a list from a pipe, lists of 20 MB, lists from a spreadsheet, a full
  standard output, and a pack whose two files are links.

### For the owner to decide
Nothing rules these out. To change the first two would change old puzzles, against rule 10 in NOTES.md.
1. **Should swapping left and right ever give the right answer?** It does in 71 of the easy puzzles
   (about 1 in 40), 27 medium and 1 hard. In easy 477, a pupil who always swaps them finds just one
   journey, from D5, and it lands in D4, as the real one from E4 does. The sheet asks only for the
   landing place, so the mistake shows only on a pack's working page.
2. **Should the last entry alone give away the landing place?** It does in 41 of the easy puzzles and
   1 medium. In easy 3306, only F6 fits the last entry. The words "at a place called" also tell a pupil
   that the square has a name. With that, it's 524 easy (about 1 in 6), 211 medium and 4 hard.
3. **Should a list from a spreadsheet be refused, or read?** The lines `Name,Level`, `Ann Lee,hard`,
   `"Smith, Ben",easy` and `,` make four pupils with those very names, all at medium, and exit with 0.
   A tab before the level is taken as part of the name too. This is close to question 1 above.
4. **Should README.md warn that a newcomer can get a leaver's puzzle?** In its example, put `Bea` in
   place of Ben's printed line. She gets puzzle 51, medium, so the answer on Ben's old sheet is right
   for her. If he comes back, they can't both keep their sheets.
