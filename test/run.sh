#!/bin/sh
# Runs the built program, $PROGRAM, in an empty folder.
set -eu

# The searches run on several cores, which mustn't change what a seed makes.
"$PROGRAM" 6 42 --out first > first.txt
"$PROGRAM" 6 42 --out second > second.txt
test -s first/coins-6-seed-42-cards.svg
diff first.txt second.txt
diff first second

# The folder may be outside the working one, and needn't exist yet.
(cd first && "$PROGRAM" 4 1 --out ../new/folder > /dev/null)
test -s new/folder/coins-4-seed-1-cards.svg
