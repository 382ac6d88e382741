# Sliding Coin Puzzles

Makes printable puzzles for a handful of identical coins. Turn one shape into another by sliding a
coin at a time, without lifting it or nudging the rest, so that it stops against at least two others.

    stet build
    tmp/main 7 3

The first number is how many coins you have, from 4 to 10, and the second is any seed. That prints:

    1. Mountain to Slingshot in 5 moves
    2. Propeller to Bone in 5 moves
    3. Hat to Magnet in 5 moves
    4. Roof to Line in 7 moves
    Saved coins-7-seed-3-cards.svg and coins-7-seed-3-answers.svg

Each file is a sheet of four cards, which fits A4 or Letter paper. A puzzle card shows both shapes
and the fewest moves. Its answer has a picture for each move, with the path of the sliding coin.
`tmp/main 7 3 --out puzzles` saves them in another folder. Five or six coins are a good start. Ten
usually take 10 to 20 seconds to make on four cores, and about 140 MB.

The shapes are drawn in [src/shapes.txt](src/shapes.txt), where you can add your own.

## How sure is it?

**Proved**
- A move that the rules accept shifts one coin, leaves the rest where they are, and ends touching at
  least two others.
- Along each line and arc of such a move, the sliding coin never overlaps another, so it can't
  squeeze through a narrow gap. (The proof covers every point with rational grid coordinates.)
- Given the program's list of moves from each arrangement, no series of them reaches an arrangement
  in fewer moves than the search says, wherever the search stops.

**Checked on every run**
- Before a puzzle is drawn, its answer is played by those rules, and has to make the goal.

**Only tested**
- That the list of moves is complete, that a shape is recognized wherever it lies and however it's
  turned, and that an answer is as short as the search said. The printed count is the smallest
  possible only if these hold too. They're tried against a plain model, four classic puzzles, and a
  separate solver that tries to beat finished cards.
- The drawing. A script reads the saved SVG, and slides round coins along its paths.
- That the puzzles are surprising and differ from one another, and that a seed repeats them.
