# Sliding Coin Puzzles

This program makes printable puzzles for a family to play with a handful of identical coins. Each
puzzle asks you to turn one shape into another in a given number of moves. A move slides one coin,
without lifting it or nudging the rest, until it stops against at least two others. The shapes are
chosen to be more moves apart than they look.

## Making and printing puzzles

Build the program, and then run it with two numbers. The first is how many coins you have, from 4 to
10, and five or six are a good start. The second is the seed, which is any whole number that you like.
The same two numbers always make the same puzzles.

    stet build
    tmp/main 7 3

That makes a *sheet* of four puzzles, and lists them:

    1. Mountain to Slingshot in 5 moves
    2. Propeller to Bone in 5 moves
    3. Hat to Magnet in 5 moves
    4. Roof to Line in 7 moves
    Saved coins-7-seed-3-cards.svg and coins-7-seed-3-answers.svg

Open the two files in a web browser, and print them. Each is one page of four cards, which fits A4 or
Letter paper. A puzzle's card shows both shapes and the fewest moves. Its answer has the same number,
and a picture for each move, with the path of the sliding coin.

The files are saved in the working folder, and a sheet replaces any that have the same names. To save
them in another folder, add `--out puzzles`. A sheet of ten coins usually takes 10 to 20 seconds to
make on four cores, and about 140 MB of memory.

### New puzzles every time

A *deck* has as many puzzles as you ask for, four to a page, and can leave out those that you've
already had. These commands make eight, and add their list to done.txt:

    touch done.txt
    tmp/main 6 1 --deck 8 --done done.txt | tee -a done.txt

Repeat the second command whenever you want eight more, until they run out and it says "no puzzles
fit". Its "Saved" lines name the files to print, and it never replaces earlier pages.

### Replacing a card

To replace a lost card, or make a favorite for a friend, ask for it by its printed title, with or
without capitals. This makes just that card and its answer:

    tmp/main 6 1 --deck 1 --with "Ring to Line"

## More about decks

Any of these options makes a deck in place of a sheet. A deck has no puzzle twice, is spread evenly
over its move counts, and is listed with the easiest first.

| Option | Meaning | If not given |
|-|-|-|
| `--deck N` | how many puzzles, from 1 to 200 | 4 |
| `--moves A-B` | only puzzles of A to B moves, from 3 to 8. `--moves 5` means 5-5 | 3-8 |
| `--done FILE` | leave out the puzzles that this file lists. It may be given several times | |
| `--with "START to GOAL"` | put this puzzle in the deck. It may be given several times | |

A deck says so if it falls short. For example, `tmp/main 6 3 --moves 7-8` prints:

    1. Butterfly to Line in 7 moves
    2. Ring to Line in 7 moves
    3. Triangle to Line in 7 moves
    Found only 3 of 4
    Saved coins-6-seed-3-deck-3-moves-7-8-cards-01.svg and coins-6-seed-3-deck-3-moves-7-8-answers-01.svg

### Named puzzles

Named puzzles count toward the deck's size, and the rest are dealt as usual. Not every two shapes make a
puzzle: Raft to Ring takes too few moves to be surprising. If a title makes none, or its puzzle is in
a done file or outside the range of moves, the run says so and saves nothing.

### Done files

A done file holds what earlier runs printed, whether they were sheets or decks, for any numbers of
coins. Keep its "Saved" lines, which say how many coins the puzzles above them have. You can also type
lines such as `1. ring to line`, with or without capitals.

### File names

A deck never replaces a file. It keeps its usual names if each of its files is missing or already
exactly the same. Otherwise they all get `-set-2` before `-cards` and `-answers`, or else `-set-3`, and
so on, and the "Saved" lines give the real names. So repeating a run makes no second copy, and fills in
any pages that a stopped run left out. Several runs may share a folder at once.

### How many puzzles there are

These are the puzzles that there are to choose from, and the time that a deck takes on four cores:

| Coins | 3 moves | 4 | 5 | 6 | 7 | 8 | In all | Time |
|-:|-:|-:|-:|-:|-:|-:|-:|-:|
| 4 | 5 | 2 | 0 | 0 | 0 | 0 | 7 | 0.1 s |
| 5 | 15 | 21 | 5 | 0 | 0 | 0 | 41 | 0.1 s |
| 6 | 4 | 31 | 25 | 7 | 3 | 0 | 70 | 1 s |
| 7 | 9 | 52 | 60 | 46 | 11 | 7 | 185 | 15 s |
| 8 | 9 | 65 | 84 | 70 | 35 | 3 | 266 | 30 s |
| 9 | 1 | 31 | 89 | 84 | 20 | 1 | 226 | 40 s |
| 10 | 4 | 28 | 60 | 65 | 20 | 0 | 177 | 50 to 70 s |

A small deck takes as long as a large one, even if all its puzzles are named, but a range that ends at
3 or 4 moves is much quicker. Ten coins take about 130 MB, as much as a sheet.

## Limits

- A done file has to be saved as UTF-8. One with a zero byte is refused, and so is a list in UTF-16,
  which Windows PowerShell's `>` writes.
- A list that you type by hand must end with a newline before a run is appended to it, because a
  numbered line is never split in two. Otherwise the appended run's first puzzle is missed, and so is
  your last one if its line ends at its goal's name.
- Neither a done file nor the `--out` folder can be a link that leads out of the working folder. Name
  the file or the folder itself.
- The search doesn't find every puzzle, since it stops at a fixed limit. With eight coins or more, a
  deck may fall short, or a title be turned down, even though such a puzzle exists. The limit never
  makes a count wrong.

## Your own shapes

Add a drawing to [src/shapes.txt](src/shapes.txt), with a blank line before it, and run `stet build`
again. Its first line is its name, and each "o" below that is a coin:

    Snail     | Sleigh
     o o      | o
    o o o o o |  o       o
              |   o o o o

- Use only "o" and spaces. Neighbors in a row are two columns apart, and each row is set off from the
  next by one column. Otherwise the build stops with "a picture is off the grid".
- A drawing may stand alone. If several stand side by side, every line needs a "|" between each two,
  even where one has no coins. Extra blank lines before and after the drawings are ignored.
- A shape has 4 to 10 coins, all in one piece. Among those with as many coins, it needs a name of its
  own, and mustn't be another one turned or mirrored. `stet test src/shapes.tests` checks these.
- In a title or a done file, capitals are ignored only for A to Z. So "Éclair" can be typed as "ÉCLAIR",
  but not as "éclair".

New shapes change which puzzles a seed makes, so the tests that expect particular lists may then fail.

## What is proved, and what is only tested

The proofs are about the rules in [src/rules.stet](src/rules.stet), for coins on a triangular grid
that has no edge. They cover every run that finishes, and don't show that a run will.

**Proved**
- Nobody can beat the move count on the grid, however far afield the coins slide. That holds wherever
  the goal ends up, however many sixths of a circle it's turned, and for its mirror image too. The
  proof reaches as far as the words "5 moves" (`move_count` in [src/cards.stet](src/cards.stet)).
- A move that the program accepts shifts one coin, leaves the rest where they are, and ends touching
  at least two others.
- During such a move, the sliding coin never overlaps another, so it can't squeeze through a narrow
  gap. The proof covers each point of the slide whose grid coordinates are fractions.
- A deck has no puzzle twice, and none that's done or outside the range of moves.
- A deck has as many puzzles as were asked for, or else every one that the search found and that fits.
- A deck has every named puzzle, with the shapes and the answer that the search found. A named puzzle
  is turned down just when the search didn't find it, or it's done or outside the range.
- Making a deck only reads files, makes folders and saves under names that are free. So it replaces no
  page and changes no done file. That relies on Stet's `io.save_new` to refuse a name that's taken. On
  a few disks, such as some shared folders, it can miss a file that another program makes just then.

The three rules for a deck's puzzles are proved of the step that chooses them (`choose` in
[src/deck.stet](src/deck.stet)). Reading the options, the titles and the done files is only tested, and
so is printing the deck. A puzzle counts as done only if its line in the file was understood.

**Partly proved: real coins can't do better than the grid**

On a real table, the count is the smallest only if these hold too. The lemmas are in
[src/clearance.stet](src/clearance.stet).
- *A coin can't rest against two others off the grid.* It's proved that two coins less than two
  widths apart have two cells that touch both, and that two exactly that far apart have one. That
  leaves no other place because two circles meet at no more points, which is taken from geometry.
- *A coin can't slide anywhere that the grid's steps can't reach.* It's proved that wherever a real coin
  has room to cross from around one cell to around another, the grid has that step. Again that's for
  points whose coordinates are fractions. Joining the steps into a whole slide is only argued in a comment.
- *A goal can't be made at some other angle.* Two coins that touch lie along a line of the grid, and
  a test checks that each shape is in one piece.

The first two are also tested by [test/replay.py](test/replay.py). Before each move of the answers that
it replays, it works out every move of round coins with no grid, and finds just the grid's.

**Checked on every run**
- The answer solves its card in the printed number of moves. The program plays each answer before
  drawing it, and stops if it fails. It's proved that an answer passes only if every slide is legal
  and they make the goal on the card, which may be shifted or turned, but not turned over.

**Only tested**
- The search finds puzzles, and makes only legal moves, so that the check above passes. It's tried
  against a plain model on crowded coins, long lines, split groups and games from every shape, and
  against four classic puzzles. A separate solver in test/replay.py also tries to beat finished cards.
- The drawings are right, and the count is put on the card and in the printed list. test/replay.py
  reads some saved pages, and slides round coins along their paths. It checks that each dashed outline
  is where its coin stops, and that each title names the shapes that are drawn. With
  [test/layout.py](test/layout.py), it checks that each picture stays in its frame, its card and its
  page, clear of the others and of the text. The width of text is an estimate.
- The puzzles are surprising, a sheet's differ from one another, the number of coins out of place is
  right, and a seed repeats them.
- A deck draws on just the puzzles that sheets can have, and is dealt and listed in the order that
  [NOTES.md](NOTES.md) gives. The same options, seed and done files repeat it. test/replay.py checks
  that each of a deck's answers has its card's number, page and position.
- A named puzzle's card and answer are the same as when it's dealt by chance.
  [test/run.sh](test/run.sh) names all 70 six-coin puzzles, and compares the pages.
- A deck is saved whole, as the first set that has room, and no card ends up beside another puzzle's
  answer. Simulations overlap runs, and stop them with kills, power cuts and failing disks.

## Working on the program

[src/main.stet](src/main.stet) reads the command line, and lists the steps of a sheet's run and a
deck's. Each other module begins with a comment that says what it's for. A module's own tests are beside
it, and those in [src/end_to_end](src/end_to_end) run the whole command on a simulated machine.
[NOTES.md](NOTES.md) has the rules that must always hold, and the finer ones that this page leaves out.

`stet prove --thorough` checks the proofs, and `stet test --thorough --scripts` runs the tests. Two
slower scripts are run by hand, with `PROGRAM` set to the built program's full path.
[slow/every_count.sh](slow/every_count.sh) replays more sheets and decks, for every number of coins.
[slow/every_puzzle.sh](slow/every_puzzle.sh) deals every puzzle there is, and checks the table's counts.
