# Reviews

## 2027-01-08, after `--with` (4854509)

One small bug was found, and no wrong card, count or answer.

### What was tried
- All 972 puzzles for 4 to 10 coins were dealt, and their pages were put through test/replay.py's checks
  of slides, words and layout. A new solver with no limit on its search agreed with all 569 counts for
  4 to 8 coins. Three pages were looked at in a browser.
- 2,000 sheets of 4 to 6 coins kept the rules on repeats. 600 random requests with a size, a range, a
  done file and named puzzles matched a model of the dealing order.
- The edges of each option, the largest and smallest seeds, and titles that are empty, repeated, not
  UTF-8 or oddly spaced.
- Done files that are piped, slow, linked, cut short, in other encodings or the same as a page, one with
  two million lines, and one with a line of 100 MB. Saves that fail, and four runs at once in one folder.

### Bugs
**1. With two `--done` files, the first is ignored without a word, and its puzzles are dealt again.**

    tmp/main 4 1 --deck 3 > a.txt
    tmp/main 4 1 --deck 2 --done a.txt > b.txt
    tmp/main 4 1 --deck 3 --done a.txt --done b.txt

- *Right answer:* Boot to Line, Diamond to Hockey stick and "Found only 2 of 3", as with the two files
  joined, or else exit 2 for a wrong command line. README.md says that `--done` leaves out the puzzles
  that the file lists, and rule 8 says that a deck never has one that's done. Only `--with` is said to
  be repeatable, but a family with a file for each child could well repeat `--done` too.
- *What it did:* it exited 0 with no warning, and printed and saved the very three puzzles in a.txt. It
  exits 0 even if the first file doesn't exist.

### For the owner to decide
These keep to NOTES.md, but could hurt a user. The worst is first.
1. **README.md's own recipes save over earlier decks.** Run its
   `tmp/main 6 1 --deck 8 --done done.txt | tee -a done.txt` until the puzzles run out. All 70 are then
   listed as done, but only 14 are on pages, since each deck of eight replaces the last. Likewise,
   `6 1 --deck 1 --with "Triangle to Line"` replaces the card that `--with "Ring to Line"` just made.
   Replacing files was asked for, but README.md gives no warning. Should it, or should the names differ?
2. **A done file that's misread gives repeats, with no warning.**
   - In UTF-16, which Windows PowerShell's `>` writes, the whole file counts for nothing.
   - If an editor drops the file's last newline, the first puzzle that's appended next isn't seen.
   - If a list loses its "Saved" lines, the next run's coin count claims it. All 41 five-coin puzzles
     were dealt again when a four-coin sheet followed them.
   - A line typed as `1. diamond to zigzag` is ignored, though `--with` takes that spelling.
3. **`--out` refuses a link in the working folder that leads elsewhere.** After `ln -s ../elsewhere lk`,
   `tmp/main 4 1 --out lk` exits 1, with advice to edit package.stet. The same kind of link works from
   outside the working folder. NOTES.md gives this limit only for the done file.
4. **The search's limit can look like "there's no such puzzle".** The owner has settled the limit, so this
   is only about the words. Up to seven coins it hides nothing, and with eight it hides at least 11
   puzzles. `8 1 --deck 1 --with "Mountain to Line"` is refused, though it takes 8 moves with three coins
   out of place. `8 1 --moves 8` says "Found only 3 of 4", though at least seven more take 8 moves.

## 2027-01-08, a second look at the same code (fd3f274)

One more small bug was found. No single run that finished gave a wrong card, count or answer. The bug
above, with two `--done` files, is still there.

### What was tried
- A new breadth-first solver, which keeps mirror images apart, couldn't beat any of the 972 counts. That
  includes the 403 for 9 and 10 coins, which the first review didn't solve. For 4 to 7 coins, it found no
  surprising puzzle that's lost by showing the wrong mirror image of a goal.
- 46 sheets of 7 to 10 coins kept the rules on repeats and order, and each of their cards and answers was
  drawn just as in a deck. A named ten-coin answer was the same on one core as on four.
- The smallest answer, the longest path and the longest seed are all legible in a browser. A sheet's
  cards and its answers each print on one Letter page.
- 100 runs that were sent a signal at a random moment left no page or list cut short, and no stray file.
  Also tried: two runs that save the same names, odd folder names, a full standard output, and a done
  file with a UTF-8 byte order mark.
- Shapes of one's own, as README.md invites, in a copy of the project.

### Bugs
**1. Two runs at once can leave one run's card beside the other's answer, and both report success.**

    tmp/main 4 1 --deck 1 --with "Boot to Line" &
    tmp/main 4 1 --deck 1 --with "Diamond to Line"; wait
    grep -o '>[A-Za-z]* to Line<' coins-4-seed-1-deck-1-moves-3-8-*.svg

- *Right answer:* the card and the answer that are left are of the same puzzle, or a run fails and says
  so. NOTES.md lets one run replace the other's files, but by rule 4 the answer with a card's number
  solves that card.
- *What it did:* in 27 of 200 tries, Puzzle 1 and Answer 1 were different puzzles, such as Diamond to Line
  and Boot to Line. Both runs exited 0. It's small, since the runs have to save at nearly the same
  moment, and the titles show the mismatch.

### For the owner to decide
1. **Stopping a run can leave the same mismatch.** When a deck replaced a different one of the same name,
   7 of the 100 signalled runs left a new page of cards beside an old page of answers. Like the bug, this
   comes only when two decks share their file names, which is the first review's first question.
2. **One lost card takes as long as every puzzle.** `10 1 --deck 1 --with "Fish to Anchor"` took 38 s on
   four cores and 97 s on one, where the sheet `10 1` took 6 s on four. README.md says so, but replacing
   one card is what `--with` is for.
3. **Adding a shape has traps, and README.md doesn't give the file's format.** None of these touches the
   shapes that come with the program.
   - A blank line at the end of src/shapes.txt stops the build with "it stopped with Index on line 19",
     which doesn't name that file. A drawing that's off the grid stops it without naming the shape.
   - With a five-coin shape called "Line in sand", the done file never counts a puzzle that has it as the
     goal. All seven were dealt again, with no warning.
   - Capitals matter outside A to Z: a shape called "Éclair" can't be asked for as "éclair".
