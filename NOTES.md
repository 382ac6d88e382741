# Notes

## Open questions
- **Does "however it is turned" include turning the goal over?** The count is made right on both
  readings: the answer makes the goal exactly as it's drawn, apart from turning and shifting it, and
  its mirror image can't be made in fewer moves either.
- **How many is a handful?** It's taken as 4 to 10. Three coins have no surprising puzzle, and each
  count needs its own hand-drawn shapes.
- **Is a wider choice worth a longer wait?** Ten coins have 177 puzzles within the search's limit,
  and none of them uses the Line. Five times the limit finds 311, for about five times the work.
  Four coins have just seven puzzles whatever the limit, so their sheets are much alike.
- **Is each shape recognizable by its name?** No check can tell. The most doubtful is the nine-coin
  Letter E in src/shapes.txt, which has two arms. It could be renamed or dropped.

## Rules that always hold
1. A move slides one coin, and the rest stay where they are.
2. Every moved coin ends up touching at least two others.
3. No coin squeezes through a gap narrower than itself, or bumps another on its way.
4. Following the answer turns the card's start into the card's goal.
5. Nobody can beat the printed move count, wherever the goal ends up and however it's turned.
6. Both shapes are recognizable, and surprisingly many moves apart.
7. The same coin count and seed make the same cards.

## Other rules
- A coin may pass through a gap that's exactly as wide as itself.
- The coins may split into separate groups between moves.
- A recognizable shape is one of the named drawings in src/shapes.txt, or its mirror image.
- A puzzle is surprising if it takes at least two more moves than it has coins out of place, when the
  goal is laid over the start as well as it can be. More surprising ones are likelier to be picked.
- No puzzle takes more than eight moves. The search tries the moves from the 100,000 arrangements
  nearest each start, and a goal beyond those is never offered.
- A sheet lists its puzzles shortest first. It repeats no start and no goal unless it runs out of
  others, and until then no puzzle is another one backward. Four coins have only three starts and
  three goals, so each of their sheets has them all.
- The output folder is made if it's missing, and sheets with the same count and seed are replaced.
- The exit code is 2 for a wrong command line, and 1 if a sheet can't be saved.
