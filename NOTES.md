# Notes

## Open questions about the spec
None.

## Rules that must always hold
1. The pieces fill the solid exactly: no gap, no overlap, and nothing sticks out.
2. There's only one way to fit them, apart from turning the whole solid.
3. A piece is turned but never mirrored, both when ways are counted and when it's drawn.
4. Every piece slides straight into place without passing through another.
5. I can glue every piece: its cubes are joined face to face.
6. I can follow the order at a table: no piece comes up from below, or is left in the air.
7. Each piece after the first touches one that's already there.
8. The pieces are irregular, and no two are the same shape, though two may be mirror images.
9. The drawings show the very puzzle that was checked, and each stays inside its card.
10. Unless I allow tipping, the finished puzzle stands on the table when I let go.
11. The part of the sheet before the answer tells me exactly which cubes the solid has.
12. A count that was cut short is never taken for "just one way".
13. Cubes glued as the templates show make exactly the checked pieces, at true size: none missing, doubled
    or mirrored.
14. The puzzle and bench pages never give away where a piece goes, or when. It's fine that someone could
    run cubecut to get the answer, since they've chosen to see it, or guess from a piece's size.
15. A folder gets all the pages of one puzzle, or none.
16. With `--last N`, the final step always puts in a piece of exactly N cubes.
17. Every seed keeps its pieces, letters, poses, order and report. Its drawings change only as I ask.
18. Every step shows where its piece ends up.
19. By default, every page prints at actual size on one sheet, on either paper.
20. No drawing shrinks to nothing.
21. An existing folder keeps its group and its whole mode, and the pages get the group that any file saved
    there would. If that can't be done, the run exits with 3, says why, and leaves the folder as it was.

## Other rules
- Only the solid's rotations are symmetries. If the pieces can also build the mirror image of the answer,
  and no rotation gives that, it's a second way and the cut is rejected.
- A solid has up to 125 cubes, and a puzzle has 2 to 12 pieces.
- "Irregular" means that no piece is a plain bar, slab or block, so each has at least three cubes. The
  pieces' sizes are roughly equal, apart from the one that `--last` asks for.
- A piece moves along one of the grid's axes, from outside the solid, and the others stay still.
- A step says "Steady it" if anything that's been built so far could tip when the hands let go. That
  counts each piece's weight on the ones below it, but not friction or wedging from the side, and the
  outer hundredth of a face bears nothing. It may mean holding several pieces.
- A cut whose finished pieces could tip, by that same rule, is rejected and counts toward `--max-cuts`.
  It's reported as "would tip when finished", after the other reasons, only if it has no other fault. A
  run that gives up after such a cut suggests `--allow-tipping`.
- A solid that would tip even as one piece is refused as top-heavy, after every other refusal.
  `--allow-tipping` turns off both this and the rejection, and comes last in the reported command.
- Of the possible orders, the one with the fewest such steps is chosen, and then the one with the fewest
  moves from the left or from behind, which are harder to see. With `--last N`, the choice is among the
  orders that end with any piece of N cubes, and a cut that has none "couldn't be slid together".
- With `--last`, a solid that's too small for its pieces is refused in words that name `--last`, and a run
  that gives up suggests another `--last`, even if it only ran out of time.
- A step's view from behind is at the scale of the other steps' second pictures, unless it has to shrink to fit.
- Pieces are lettered by size and shape, and posed by shape alone, so their cards don't spoil the answer.
- A drawing shrinks by whole percents. A plan that's scaled by itself takes the fewest rows that make it largest.
- Unless the solid is a plain block, its layers are drawn ahead of the pieces, in its one wood color and
  facing as in the steps. They run left to right from the base up, in as many rows as they need. They
  shrink only if a single layer is too wide for the page, at over 62 cubes.
- A count stops at the second way.
- A single row of cubes has no puzzle, but isn't refused. The search gives up at its limit.
- The search stops within a second after `--time-limit`, even in its first cut, so `0s` finds nothing. A
  cut whose checks weren't finished isn't in the number of cuts or under any reason. The limit decides
  whether a seed's puzzle is found, and never which one it is.
- The sheet and a line on standard error give the command that makes the same puzzle again, with a
  plan's name quoted for the shell, and any limit that was raised. A name that can't be printed is
  spelled as in `$'caf\351'`, which needs a shell such as bash or zsh. A long command wraps on
  the sheet, and is still typed as one line.
- A plan's layers need the same number of rows, and a short row ends in gaps. `--out` can't be the plan.
- A plan of more than a million bytes is refused.
- A run that fails leaves the `--out` file as it was.
- Every page shows its set, the seed and its number within the set. Nothing on it overlaps, or comes within
  10 mm of the edge. Text is at least 2 mm, except in a drawing that shrank.
- Cards and templates keep their order, in rows, and share a page where they fit. No card is split, but the
  solid's layers run on to further pages, a row at a time. They all shrink if one is too big for a page.
- Each set's first page gives the command. One of many thousands of characters runs on to the next page.
  With `--last`, the puzzle and bench pages leave out the whole command, since the rest of it would make a
  different puzzle.
- A template's rows and columns are numbered from 1, from the front left corner of the whole piece. It shows
  all of that piece's rows and columns if they fit on a page, and otherwise just those that it needs.
- A layer that's too big for a page is split between cubes, into parts that go from the front left. A part
  with no cube is left out.
- A template counts layers from 1, and also gives the height above the base, as in "layer 1 (base)" and
  "layer 2 (+1)". A card uses the same "base" and "+1", except that a flat piece's only layer is "plan" there.
- `--cube` may start with its point, as in `.75in`, and has no sign or space. A fifth decimal is refused
  even if it's 0.
- A piece's first template gives its number of glue joints, which are the faces that its cubes share.
- Each part of a split layer counts its own loose cubes. A cube that's held through another part isn't loose.
- A hidden file makes a folder "not empty" too. A `--pages` that names a file exits with 2.
- Missing folders above `--pages` are created, and stay if the write then fails. If the disk fails just
  after the pages appear, they're taken back, and the message says so if even that fails.
- The pages are written in a hidden folder beside `--pages`, which then takes its place in one step. So an
  empty folder that can't be replaced, such as the top of a disk or another user's, exits with 3. A killed
  run may leave the hidden folder, which the next run removes.
- An existing folder also exits with 3 if I can't write in it, or if its name is over 238 bytes, since its
  group and mode can't be kept then. A missing folder may have a longer name.
