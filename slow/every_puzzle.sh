#!/bin/sh
# Deals the largest decks until the puzzles run out, and compares their counts with README.md's table.
# It takes a few minutes. Set PROGRAM to the built program's full path.
set -eu

readme=$(cd "$(dirname "$0")/.." && pwd)/README.md
folder=$(mktemp -d)
trap 'rm -r "$folder"' EXIT
cd "$folder"
for count in 4 5 6 7 8 9 10; do
  : > done.txt
  until grep -q '^Found only' done.txt; do
    "$PROGRAM" "$count" 1 --deck 200 --done done.txt >> done.txt
  done

  row="| $count |"
  for moves in 3 4 5 6 7 8; do
    row="$row $(grep -c " in $moves moves" done.txt || true) |"
  done
  row="$row $(sed -n 's/^[0-9]*\. //p' done.txt | sort -u | wc -l) |"
  echo "$row"
  grep -qF "$row" "$readme"
done
