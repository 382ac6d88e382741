#!/bin/sh
# Runs the built program, $PROGRAM, in an empty folder.
set -eu

# The searches run on several cores, which mustn't change what a seed makes.
"$PROGRAM" 6 42 --out first > first.txt
"$PROGRAM" 6 42 --out second > second.txt
test -s first/coins-6-seed-42-cards.svg
diff first.txt second.txt
diff first second

# The folder may be outside the working one, and needn't exist yet.
(cd first && "$PROGRAM" 4 1 --out ../new/folder > /dev/null)
test -s new/folder/coins-4-seed-1-cards.svg

# Nor may they change a deck. The done file can be a pipe, and in any folder.
"$PROGRAM" 6 42 --deck 30 --done first.txt --out deck > deck.txt
cat first.txt | "$PROGRAM" 6 42 --deck 30 --done /dev/stdin --out again > again.txt
diff deck.txt again.txt
diff deck again

# The sheet, that deck and the rest make up all 70 six-coin puzzles, with none twice.
cat first.txt deck.txt > done.txt
(cd first && "$PROGRAM" 6 1 --deck 200 --done ../done.txt) > rest.txt
grep -qx 'Found only 36 of 200' rest.txt
test "$(cat done.txt rest.txt | sed -n 's/^[0-9]*\. //p' | sort -u | wc -l)" -eq 70

# Those two lists count just the same when they're given apart.
(cd again && cat ../first.txt | "$PROGRAM" 6 1 --deck 200 --done ../deck.txt --done /dev/stdin) > apart.txt
diff rest.txt apart.txt

# A done file of endless zero bytes is refused at once.
status=0
"$PROGRAM" 4 1 --done /dev/zero --out refused > refused.txt 2> why.txt || status=$?
test $status -eq 1
test ! -s refused.txt
test ! -e refused
grep -q '/dev/zero.*UTF-8' why.txt

# Naming all 70, last first, makes the same list and pages as dealing them by chance.
"$PROGRAM" 6 1 --deck 70 --out chance > chance.txt
sed -n 's/^[0-9]*\. \(.*\) in . moves$/\1/p' chance.txt > titles.txt
set --
while read -r title; do set -- --with "$title" "$@"; done < titles.txt
test $# -eq 140
"$PROGRAM" 6 1 --deck 70 --out named "$@" > named.txt
diff chance.txt named.txt
diff chance named

# Seven decks that want the same names are made at once, and each gets a pair of its own.
"$PROGRAM" 4 1 --deck 7 --out seven | sed -n 's/^[0-9]*\. \(.*\) in . moves$/\1/p' > titles.txt
for try in $(seq 20); do
  while read -r title; do
    "$PROGRAM" 4 1 --deck 1 --with "$title" --out "race-$try" > "$title.txt" &
  done < titles.txt
  wait
  test "$(ls -A "race-$try" | wc -l)" -eq 14
  while read -r title; do
    tail -n 1 "$title.txt" | {
      read -r _ cards _ answers
      grep -q ">$title<" "race-$try/$cards"
      grep -q ">$title<" "race-$try/$answers"
    }
  done < titles.txt
done

# A pipe, and links that lead nowhere, in a circle or out of the folder, each move a deck on.
name=coins-4-seed-1-deck-1-moves-3-8
mkdir odd
mkfifo "odd/$name-answers-01.svg"
ln -s nowhere "odd/$name-set-2-answers-01.svg"
ln -s "$name-set-3-answers-01.svg" "odd/$name-set-3-answers-01.svg"
ln -s ../titles.txt "odd/$name-set-4-answers-01.svg"
(cd odd && "$PROGRAM" 4 1 --deck 1) | grep -q "^Saved $name-set-5-cards-01.svg "
test "$(ls -A odd | wc -l)" -eq 6

# README.md's recipe, run until no puzzles fit, leaves all 70 on pages.
mkdir recipe
cd recipe
touch done.txt
for try in $(seq 10); do "$PROGRAM" 6 1 --deck 8 --done done.txt 2> why.txt | tee -a done.txt > /dev/null; done
grep -q 'no puzzles fit' why.txt
for kind in cards answers; do
  test "$(sed -n 's/.*serif.>\(.* to .*\)<.text>$/\1/p' ./*-$kind-*.svg | sort -u | wc -l)" -eq 70
done
