# Reviews

## 2027-01-08, after `--with` (4854509)

One small bug was found, and no wrong card, count or answer.

### What was tried
- All 972 puzzles for 4 to 10 coins were dealt, and their pages were put through test/replay.py's checks
  of slides, words and layout. A new solver with no limit on its search agreed with all 569 counts for
  4 to 8 coins. Three pages were looked at in a browser.
- 2,000 sheets of 4 to 6 coins kept the rules on repeats. 600 random requests with a size, a range, a
  done file and named puzzles matched a model of the dealing order.
- The edges of each option, the largest and smallest seeds, and titles that are empty, repeated, not
  UTF-8 or oddly spaced.
- Done files that are piped, slow, linked, cut short, in other encodings or the same as a page, one with
  two million lines, and one with a line of 100 MB. Saves that fail, and four runs at once in one folder.

### Bugs
**1. With two `--done` files, the first is ignored without a word, and its puzzles are dealt again.**

    tmp/main 4 1 --deck 3 > a.txt
    tmp/main 4 1 --deck 2 --done a.txt > b.txt
    tmp/main 4 1 --deck 3 --done a.txt --done b.txt

- *Right answer:* Boot to Line, Diamond to Hockey stick and "Found only 2 of 3", as with the two files
  joined, or else exit 2 for a wrong command line. README.md says that `--done` leaves out the puzzles
  that the file lists, and rule 8 says that a deck never has one that's done. Only `--with` is said to
  be repeatable, but a family with a file for each child could well repeat `--done` too.
- *What it did:* it exited 0 with no warning, and printed and saved the very three puzzles in a.txt. It
  exits 0 even if the first file doesn't exist.

### For the owner to decide
These keep to NOTES.md, but could hurt a user. The worst is first.
1. **README.md's own recipes save over earlier decks.** Run its
   `tmp/main 6 1 --deck 8 --done done.txt | tee -a done.txt` until the puzzles run out. All 70 are then
   listed as done, but only 14 are on pages, since each deck of eight replaces the last. Likewise,
   `6 1 --deck 1 --with "Triangle to Line"` replaces the card that `--with "Ring to Line"` just made.
   Replacing files was asked for, but README.md gives no warning. Should it, or should the names differ?
2. **A done file that's misread gives repeats, with no warning.**
   - In UTF-16, which Windows PowerShell's `>` writes, the whole file counts for nothing.
   - If an editor drops the file's last newline, the first puzzle that's appended next isn't seen.
   - If a list loses its "Saved" lines, the next run's coin count claims it. All 41 five-coin puzzles
     were dealt again when a four-coin sheet followed them.
   - A line typed as `1. diamond to zigzag` is ignored, though `--with` takes that spelling.
3. **`--out` refuses a link in the working folder that leads elsewhere.** After `ln -s ../elsewhere lk`,
   `tmp/main 4 1 --out lk` exits 1, with advice to edit package.stet. The same kind of link works from
   outside the working folder. NOTES.md gives this limit only for the done file.
4. **The search's limit can look like "there's no such puzzle".** The owner has settled the limit, so this
   is only about the words. Up to seven coins it hides nothing, and with eight it hides at least 11
   puzzles. `8 1 --deck 1 --with "Mountain to Line"` is refused, though it takes 8 moves with three coins
   out of place. `8 1 --moves 8` says "Found only 3 of 4", though at least seven more take 8 moves.
