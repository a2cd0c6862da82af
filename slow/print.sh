#!/bin/sh
# Prints both sheets of each level and the largest pack from a real browser, and counts the pages. It
# needs Chromium, so the gate leaves it out. After `stet build`, run it from the project's top.
set -eu

work=$(mktemp -d)
trap 'rm -rf "$work"' EXIT

for level in easy medium hard; do
  "${PROGRAM:-tmp/main}" "$work" --level "$level" > /dev/null
done

expect_pages() {
  file=$1 expected=$2
  # As root, Chromium won't start with its sandbox. It only opens the files that were just made.
  timeout 300 chromium --headless --no-sandbox --user-data-dir="$work/profile" \
    --print-to-pdf="$file.pdf" "file://$file" > /dev/null 2>&1
  pages=$(grep -ac /MediaBox "$file.pdf")
  if [ "$pages" != "$expected" ]; then
    echo "$(basename "$file") takes $pages pages, not $expected." >&2
    exit 1
  fi
}

for sheet in "$work"/*.svg; do expect_pages "$sheet" 1; done

seq -f 'Pupil %g' 36 > "$work/full.txt"
"${PROGRAM:-tmp/main}" "$work" --class "$work/full.txt" --number 1 --level hard > /dev/null
expect_pages "$work/full-1-pupils.html" 72
expect_pages "$work/full-1-teacher.html" 73
