#!/bin/sh
# Prints both sheets of each level from a real browser, and checks that each takes one page. It
# needs Chromium, so the gate leaves it out. After `stet build`, run it from the project's top.
set -eu

work=$(mktemp -d)
trap 'rm -rf "$work"' EXIT

for level in easy medium hard; do
  "${PROGRAM:-tmp/main}" "$work" --level "$level" > /dev/null
done

for sheet in "$work"/*.svg; do
  # As root, Chromium won't start with its sandbox. It only opens the sheets that were just made.
  timeout 60 chromium --headless --no-sandbox --user-data-dir="$work/profile" \
    --print-to-pdf="$sheet.pdf" "file://$sheet" > /dev/null 2>&1
  pages=$(grep -ac /MediaBox "$sheet.pdf")
  if [ "$pages" != 1 ]; then
    echo "$(basename "$sheet") takes $pages pages." >&2
    exit 1
  fi
done
