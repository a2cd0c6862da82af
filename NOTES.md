# Notes

## Open questions
- **When does a first entry "give away the position"?** Taken to mean that only one square fits it,
  even if several headings do.
- **How much of such a diary gets vaguer?** The first entry's sightings do. The later entries are
  then written to suit it, and may be exact, since they still have to narrow the search to one.

## Rules that must always hold
1. Exactly one starting square and heading fit the whole diary.
2. Left and right are always the pilot's, whichever way the plane points on the page.
3. The first entry never gives away the position, and making it vaguer never makes it untrue.
4. After each entry, the key shows every position that still fits, and no other.
5. A pupil who follows the printed words across the printed map lands where the key says.
6. The pupil's sheet doesn't name or mark the start or the landing place.
