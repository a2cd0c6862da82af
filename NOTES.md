# Notes

## Open questions
- **When does a first entry "give away the position"?** Taken to mean that only one square fits it,
  even if several headings do. So an easy puzzle's first entry may leave just two squares, as about
  one in 500 does.
- **How much of such a diary gets vaguer?** The first entry's sightings do. The later entries are
  then written to suit it, and may be exact, since they still have to narrow the search to one.

A stricter answer to either would change old puzzles (rule 10), so it would need a new option.

## Rules that must always hold
1. Exactly one starting square and heading fit the whole diary.
2. Left and right are always the pilot's, whichever way the plane points on the page.
3. The first entry never gives away the position, and making it vaguer never makes it untrue.
4. After each entry, the key shows every position that still fits, and no other.
5. A pupil who follows the printed words across the printed map lands where the key says.
6. The pupil's sheet doesn't name or mark the start or the landing place.
7. The sheet's compass rose, little plane, legend and rules agree with the diary and the map.
8. The key's route and worked diary give the flock's real position at each entry.
9. The command prints the diary but never the answer, so it can be run in front of a class.
10. A number and a level always make the same map, place names and diary, even after an update, so
    that a lost key can be reprinted. Both sheets show them.
11. Each sheet prints on one page, and its words and arrows can be read in gray.

## Other rules
- In each entry the plane turns or keeps straight on, then flies one to three squares along a row or
  a column, and then the pilot looks.
- A sighting is of the square below, of the very next square in some direction, or of the plane's
  heading on the compass.
- A journey doesn't fit if it leaves the map, or needs a sighting past the edge. The sheet says so.
- Columns are lettered from the west, and rows are numbered from the south.
- A sighting gets vaguer in two steps: "a pine wood", "a wood", "a landmark in the mist". The first
  entry is also made vaguer if it leaves fewer starts than the level wants.
- The flight starts and ends at a named landmark, never crosses its own track, and averages at least
  one and a half squares a leg.
- After the take-off, entries use the compass and the pilot's sides by turns, and no description is
  used twice. Only the last entry leaves a single candidate.
