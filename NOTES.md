# Notes

## Rules that always hold
1. A move slides one coin, which ends up touching at least two others. It bumps no coin on its way, and
   the rest stay where they are. It may pass through a gap as wide as itself, but not a narrower one.
2. Following the answer with a card's number turns that card's start into its goal, as it's drawn. A
   deck that's stopped may leave pages missing, but never a card beside another puzzle's answer.
3. Nobody can beat the printed move count, wherever the goal ends up and however it's turned. Turning
   doesn't include turning over, but the goal's mirror image can't be made in fewer moves either.
4. Both shapes are recognizable, and surprisingly many moves apart.
5. The same coin count, seed, options and done files make the same cards.
6. A deck never has a puzzle twice, one that any of its done files lists, or one outside the range of
   moves, even if it's named. Two puzzles are the same if they have the same start name and goal name.
7. A deck is short only when no more puzzles fit, of all that a sheet of those coins could offer.
8. A deck that's saved has every puzzle that was named, with the same shapes, count and answer as when
   it's dealt by chance.
9. A deck never changes a file that's already there, such as a page or a done file, even when runs
   overlap or are stopped. Decks that overlap each get a whole set of pages.

## Other rules

### Puzzles
- The coins may split into separate groups between moves.
- A recognizable shape is one of the named drawings in src/shapes.txt, or its mirror image.
- A puzzle is surprising if it takes at least two more moves than it has coins out of place, when the
  goal is laid over the start as well as it can be. More surprising ones are likelier to be picked.
- No puzzle takes more than eight moves. The search tries the moves from the 100,000 arrangements
  nearest each start, and a goal beyond those is never offered.

### Sheets and decks
- A sheet lists its puzzles shortest first. It repeats no start and no goal unless it runs out of
  others, and until then no puzzle is another one backward. Four coins have only three starts and
  three goals, so each of their sheets has them all.
- A deck is dealt one from each move count in turn, fewest moves first, passing over counts that have
  run out. Within a count it takes a puzzle whose shapes are least used so far in this deck: the times
  that its start has been a start, plus the times that its goal has been a goal. The seed picks among
  those.
- Named puzzles are dealt before the rest. Each is a use of its start and its goal, but doesn't use up
  its move count's turn, and nothing marks it as named. One that's named twice counts once, and the
  order of the titles doesn't change the deck.
- Within a move count, a deck is listed alphabetically by start name, and then by goal name.
- A deck's cards are in the list's order, and have its numbers. On a short last page they keep their
  size.

### Titles and done files
- A title is two printed names joined by " to ", and the blanks inside it have to be exact.
- `--with` ignores any Unicode blanks around a title. If two puzzles have that title, it takes the one
  whose start comes first in src/shapes.txt.
- In a done file, a numbered line is a number, a full stop, a space and a title. It may go on with
  " in " and anything else, so its move count doesn't matter. Where two titles fit a line, it lists the
  longer. If they're the same title, it lists the puzzle whose start has the longer name.
- A numbered line belongs to the coin count of the next line that begins like "Saved coins-6-" in the
  same file, or to this run's if none follows. Capitals matter in a "Saved" line, and whatever follows
  its second ".svg" counts as the next line.
- Other lines, unknown names, bytes that aren't UTF-8, ASCII blanks around a line, a byte order mark
  before it and Windows line endings are ignored.
- A done file may be a pipe.
- If the output folder is outside the working one, a done file in it can't be a link that leads out of it.

### Saving
- The output folder is made if it's missing. A deck makes it only once it has puzzles to save.
- A deck's file names give the number of puzzles that it really has, and the range that was asked for.
- A deck passes over a set if one of its names is a folder, a link that can't be followed or a file that
  it may not read.
- Only the first set with room counts. So once an earlier set's files are removed, repeating a later
  deck saves it again under those names.

### Failures
- The exit code is 2 for a wrong command line, which includes a title that isn't two shapes of this
  coin count, and naming more puzzles than the deck's size. It's 1 if a done file can't be read or has a
  zero byte, if a title is no puzzle that a sheet could offer, if no puzzles fit, or if a page can't be
  saved.
- Of several done files that can't be read, the message names the first. A message about a title has it
  as it was typed.
- A failure prints nothing on standard output, and only a failed save can leave files behind: those
  that were saved before it. A run that's killed may also leave a hidden, unfinished file.
