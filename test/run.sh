#!/bin/sh
# Checks what only the built program, $PROGRAM, can show: real cores, pipes, links and races.
set -u
failed=0

# Runs a check in an empty folder of its own. If it fails, this names it and shows its last commands.
check() {
  mkdir "$1"
  # This can't go in an `if` or before `||`, where the shell would ignore `set -e`.
  (set -ex; cd "$1"; "$1") > "$1.log" 2>&1
  if [ $? -ne 0 ]; then
    echo "FAILED: $1"
    tail -n 20 "$1.log"
    failed=1
  fi
}

# Turns a printed list into its titles.
titles() { sed -n 's/^[0-9]*\. \(.*\) in . moves$/\1/p'; }

# Makes a sheet and then a deck of other puzzles, which are 34 of the 70 that six coins have.
make_sheet_and_deck() {
  "$PROGRAM" 6 42 --out sheet > sheet.txt
  "$PROGRAM" 6 42 --deck 30 --done sheet.txt --out deck > deck.txt
}

# The searches run on several cores, which mustn't change what a seed makes.
a_seed_repeats_a_sheet() {
  "$PROGRAM" 6 42 --out first > first.txt
  "$PROGRAM" 6 42 --out second > second.txt
  test -s first/coins-6-seed-42-cards.svg
  diff first.txt second.txt
  diff first second
}
check a_seed_repeats_a_sheet

a_seed_repeats_a_deck_even_if_the_done_file_is_a_pipe() {
  make_sheet_and_deck
  cat sheet.txt | "$PROGRAM" 6 42 --deck 30 --done /dev/stdin --out again > again.txt
  diff deck.txt again.txt
  diff deck again
}
check a_seed_repeats_a_deck_even_if_the_done_file_is_a_pipe

the_output_folder_may_be_new_and_outside_the_working_one() {
  mkdir working
  (cd working && "$PROGRAM" 4 1 --out ../new/folder)
  test -s new/folder/coins-4-seed-1-cards.svg
}
check the_output_folder_may_be_new_and_outside_the_working_one

a_done_file_in_any_folder_leaves_just_the_other_puzzles() {
  make_sheet_and_deck
  cat sheet.txt deck.txt > done.txt
  (cd sheet && "$PROGRAM" 6 1 --deck 200 --done ../done.txt) > rest.txt
  grep -qx 'Found only 36 of 200' rest.txt
  test "$(cat done.txt rest.txt | titles | sort -u | wc -l)" -eq 70
}
check a_done_file_in_any_folder_leaves_just_the_other_puzzles

two_lists_count_the_same_joined_or_apart() {
  make_sheet_and_deck
  cat sheet.txt deck.txt > done.txt
  (cd sheet && "$PROGRAM" 6 1 --deck 200 --done ../done.txt) > joined.txt
  (cd deck && cat ../sheet.txt | "$PROGRAM" 6 1 --deck 200 --done ../deck.txt --done /dev/stdin) > apart.txt
  diff joined.txt apart.txt
}
check two_lists_count_the_same_joined_or_apart

endless_zero_bytes_are_refused_at_once() {
  status=0
  "$PROGRAM" 4 1 --done /dev/zero --out refused > printed.txt 2> why.txt || status=$?
  test $status -eq 1
  test ! -s printed.txt
  test ! -e refused
  grep -q '/dev/zero.*UTF-8' why.txt
}
check endless_zero_bytes_are_refused_at_once

# It names all 70, last first.
named_puzzles_have_the_same_list_and_pages_as_by_chance() {
  "$PROGRAM" 6 1 --deck 70 --out chance > chance.txt
  titles < chance.txt > titles.txt
  set --
  while read -r title; do set -- --with "$title" "$@"; done < titles.txt
  test $# -eq 140
  "$PROGRAM" 6 1 --deck 70 --out named "$@" > named.txt
  diff chance.txt named.txt
  diff chance named
}
check named_puzzles_have_the_same_list_and_pages_as_by_chance

seven_decks_that_race_for_the_same_names_each_get_their_own() {
  "$PROGRAM" 4 1 --deck 7 --out seven | titles > titles.txt
  for try in $(seq 20); do
    while read -r title; do
      "$PROGRAM" 4 1 --deck 1 --with "$title" --out "race-$try" > "$title.txt" &
    done < titles.txt
    wait
    test "$(ls -A "race-$try" | wc -l)" -eq 14
    while read -r title; do
      tail -n 1 "$title.txt" | {
        read -r _ cards _ answers
        grep -q ">$title<" "race-$try/$cards"
        grep -q ">$title<" "race-$try/$answers"
      }
    done < titles.txt
  done
}
check seven_decks_that_race_for_the_same_names_each_get_their_own

# The links lead nowhere, in a circle, and out of the folder.
a_pipe_or_a_bad_link_moves_a_deck_on() {
  name=coins-4-seed-1-deck-1-moves-3-8
  echo 'another file' > outside.txt
  mkdir odd
  mkfifo "odd/$name-answers-01.svg"
  ln -s nowhere "odd/$name-set-2-answers-01.svg"
  ln -s "$name-set-3-answers-01.svg" "odd/$name-set-3-answers-01.svg"
  ln -s ../outside.txt "odd/$name-set-4-answers-01.svg"
  (cd odd && "$PROGRAM" 4 1 --deck 1) | grep -q "^Saved $name-set-5-cards-01.svg "
  test "$(ls -A odd | wc -l)" -eq 6
}
check a_pipe_or_a_bad_link_moves_a_deck_on

a_link_out_of_the_working_folder_is_refused() {
  mkdir working elsewhere
  touch elsewhere/done.txt
  cd working
  ln -s ../elsewhere folder
  ln -s ../elsewhere/done.txt list
  for option in '--out folder' '--done list'; do
    status=0
    "$PROGRAM" 4 1 $option 2> why.txt || status=$?
    test $status -eq 1
    grep -q 'access is denied' why.txt
  done
  test "$(ls -A ../elsewhere)" = done.txt
}
check a_link_out_of_the_working_folder_is_refused

# It's run until no puzzles fit.
the_readme_recipe_leaves_every_puzzle_on_a_page() {
  touch done.txt
  for try in $(seq 10); do "$PROGRAM" 6 1 --deck 8 --done done.txt 2> why.txt | tee -a done.txt; done
  grep -q 'no puzzles fit' why.txt
  for kind in cards answers; do
    test "$(sed -n 's/.*serif.>\(.* to .*\)<.text>$/\1/p' ./*-$kind-*.svg | sort -u | wc -l)" -eq 70
  done
}
check the_readme_recipe_leaves_every_puzzle_on_a_page

exit $failed
