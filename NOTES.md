# Notes

## Open questions about the spec
- **Is a mirror image one of the solid's "symmetries"?** We take the stricter reading: only the
  solid's rotations are. If the pieces can also build the mirror image of the answer, and no rotation
  gives that, it's a second way and the cut is rejected. So a design is unique on either reading.
- **How small is "small", and how many is "a few"?** We take up to 125 cubes, which is 5x5x5, and 2 to
  12 pieces. The time that it takes to count the ways grows very quickly beyond that.
- **Should a design that needs steadying be recut?** We keep it and warn, since the spec only rejects
  pieces that can't slide in. About half of all chairs have a warning, and a quarter may tip even when
  finished, as `chair -s 0` does. Recutting would change what those seeds give, and leave a top-heavy
  solid with no puzzle.
- **Should the sheet show the whole solid before the answer?** It shows one view, so a hollow, or a notch
  at the back of a plan's solid, can't be seen. It could be drawn layer by layer, as the pieces are.
- **Should `--time-limit` cut a count short?** It doesn't, so a run can pass it, by about 11 seconds for
  `5x4x4 -p 12 -s 1 --time-limit 1s`. A strict limit would throw away a count that may be nearly done.
- **Does every sheet have to be readable on paper?** Drawings shrink to fit their cards, so the layers of
  a piece that sprawls some 20 cubes each way can only be read by zooming in. Its card could grow instead.

## Rules that must always hold
1. The pieces fill the solid exactly: no gap, no overlap, and nothing sticks out.
2. There's only one way to fit them, apart from turning the whole solid.
3. A piece is turned but never mirrored, both when ways are counted and when it's drawn.
4. Every piece slides straight into place without passing through another.
5. I can glue every piece: its cubes are joined face to face.
6. I can follow the order at a table: no piece comes up from below, or is left in the air.
7. Each piece after the first touches one that's already there.
8. The pieces are irregular, and no two are the same shape, though two may be mirror images.
9. The drawings show the very puzzle that was checked, and each stays inside its card.

## Other rules
- "Irregular" means that no piece is a plain bar, slab or block, so each has at least three cubes. The
  pieces' sizes are roughly equal.
- A piece moves along one of the grid's axes, from outside the solid, and the others stay still.
- A step says "Steady it" if anything that's been built so far could tip when the hands let go. That
  counts each piece's weight on the ones below it, but not friction or wedging from the side, and the
  outer hundredth of a face bears nothing.
- Of the possible orders, the one with the fewest such steps is chosen, and then the one with the fewest
  moves from the left or from behind, which are harder to see.
- Pieces are lettered by size and shape, and posed by shape alone, so their cards don't spoil the answer.
- A count stops at the second way.
- The sheet and a line on standard error give the command that makes the same puzzle again, with a
  plan's name quoted for the shell, and any limit that was raised. A name that can't be printed is
  spelled as in `$'caf\351'`, which needs a shell such as bash or zsh. A long command wraps on
  the sheet, and is still typed as one line.
- A plan's layers need the same number of rows, and a short row ends in gaps. `--out` can't be the plan.
- A plan of more than a million bytes is refused.
- A run that fails leaves the `--out` file as it was.
