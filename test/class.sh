#!/bin/sh
# Makes the largest packs with the built program, $PROGRAM, in an empty folder.
set -eu

seq -f 'Pupil %g' 36 > full.txt

# A full class has 36 different answers in just two files, even on a map of only 36 squares.
for level in easy hard; do
  "$PROGRAM" "$level" --class full.txt --number 1 --level "$level" > "printed_$level"
  test "$(ls -A "$level" | tr '\n' ' ')" = 'full-1-pupils.html full-1-teacher.html '
  test "$(grep -c '</svg>' "$level/full-1-pupils.html")" = 72
  test "$(grep -c '</svg>' "$level/full-1-teacher.html")" = 73
  test "$(grep -o 'landed in square [^,]*' "$level/full-1-teacher.html" | sort -u | wc -l)" -eq 36
done

pupil=0
for number in 1 2 3 4 5 6 8 10 11 12 13 14 15 16 17 19 21 24 25 26 27 29 34 35 36 40 46 49 52 54 \
    56 61 73 79 98 105; do
  pupil=$((pupil + 1))
  echo "Pupil $pupil: puzzle $number, easy"
done > expected
echo 'Saved full-1-pupils.html and full-1-teacher.html.' >> expected
diff expected printed_easy

# The printed lines make the same pack again, whatever the options say.
mkdir pasted
for level in easy hard; do
  grep -v '^Saved ' "printed_$level" > pasted/full.txt
  "$PROGRAM" "pasted_$level" --class pasted/full.txt --number 9 | diff "printed_$level" -
  diff -r "$level" "pasted_$level"
done

# A newcomer at the top of a full class finds the one square that's left, and moves nobody else.
{ echo 'New: easy'; head -n 35 printed_easy; } > joined.txt
{
  echo 'New: puzzle 105, easy'
  head -n 35 printed_easy
  echo 'Saved joined-105-pupils.html and joined-105-teacher.html.'
} > expected
"$PROGRAM" joined --class joined.txt --number 1 | diff expected -

# A pack that was picked at random can be made again from its first number.
printf 'Ann\nBen: easy\n' > pair.txt
"$PROGRAM" random --class pair.txt > printed
number=$(sed -n 's/^Ann: puzzle \([0-9]*\), medium$/\1/p' printed)
"$PROGRAM" remade --class pair.txt --number "$number" | diff printed -
diff -r random remade

# The files have the mode of any other new file.
test "$(stat -c %a easy/* | sort -u)" = "$(stat -c %a full.txt)"

# The old pack is kept, with nothing beside it, if just the new teacher's file is too large.
cp -R easy kept
seq -f 'Child %g' 36 > pasted/full.txt
blocks=$(($(wc -c < easy/full-1-pupils.html) / 512 + 1))
code=0
(ulimit -f "$blocks" && "$PROGRAM" kept --class pasted/full.txt -n 1 -l easy) 2> error || code=$?
test "$code" = 1
grep -q 'full-1-teacher.html.*too large' error
diff -r easy kept

# A list that's refused doesn't even leave a folder.
expect_refusal() {
  code=0
  "$PROGRAM" refused --class "$1" 2> error || code=$?
  test "$code" = "$2"
  test ! -e refused
}

seq -f 'Pupil %g' 37 > crowd.txt
expect_refusal crowd.txt 2
printf 'Ann: puzzle 50, hard\nBen: puzzle 52, easy\n' > same_square.txt
expect_refusal same_square.txt 2
printf 'Ann: puzzle 50, hard\nBen: puzzle 51\n' > no_level.txt
expect_refusal no_level.txt 2
expect_refusal missing.txt 1
