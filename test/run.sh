#!/bin/sh
# Runs the built program, $PROGRAM, in an empty folder.
set -eu

# The largest number makes the same files twice, at every level.
for level in easy medium hard; do
  for folder in first again; do
    "$PROGRAM" "$folder" --number 4294967295 --level "$level" > diary
  done
  grep -q '^1\. We took off\.' diary
  grep -q 'Where Did the Flock Land?' "first/flock-4294967295-$level-puzzle.svg"
  grep -q '>1 position fits<' "first/flock-4294967295-$level-key.svg"
done
diff -r first again

# A puzzle that was picked at random can be made again from the number on its sheet.
"$PROGRAM" term/random > diary
number=$(sed -n 's/.*>Puzzle \([0-9]*\), medium<.*/\1/p' term/random/*-puzzle.svg)
"$PROGRAM" -n "$number" remade > diary_again
diff diary diary_again
diff -r term/random remade

# Puzzles that are picked at random differ. Two of twenty may match by chance, but not several.
for _ in $(seq 20); do "$PROGRAM" class --level easy > diary; done
test "$(ls class/*-puzzle.svg | wc -l)" -ge 17

# A file can't be used as the folder.
code=0
"$PROGRAM" diary 2> error || code=$?
test "$code" = 1
grep -q '^flock: ' error
