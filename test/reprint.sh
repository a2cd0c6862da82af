#!/bin/sh
# A teacher reprints a lost key from the number on an old sheet, so no update may change a puzzle.
# src/maker.tests has a few whole puzzles. These diaries are many more, to catch a change that only
# affects the odd one. The sums are from the first version: if one differs, mend the program.
set -eu

expect_diaries() {
  level=$1 last=$2 expected=$3
  for number in $(seq 0 "$last"); do
    "$PROGRAM" sheets --number "$number" --level "$level"
  done > printed
  if [ "$(grep '^[0-9]' printed | cksum)" != "$expected" ]; then
    echo "The $level puzzles 0 to $last aren't the ones that earlier versions made." >&2
    exit 1
  fi
}

expect_diaries easy 199 '1362854761 58984'
expect_diaries medium 99 '3482241791 44661'
expect_diaries hard 49 '582332449 29544'
