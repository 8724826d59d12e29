# Notes

## Open questions about the spec
None.

## Rules that must always hold
1. The pieces fill the solid exactly: no gap, no overlap, and nothing sticks out.
2. There's only one way to fit them, apart from turning the whole solid. A mirror image of the answer that no
   turn gives is a second way. A count that was cut short is never taken for "just one way".
3. A piece is turned but never mirrored, both when ways are counted and when it's drawn.
4. Every piece slides straight into place without passing through another. It moves along one of the grid's
   axes, from outside the solid, and the others stay still.
5. I can glue every piece: its cubes are joined face to face.
6. I can follow the order at a table: no piece comes up from below, or is left in the air, and each after the
   first touches one that's already there.
7. No piece is a plain bar, slab or block, and no two are the same shape, though two may be mirror images.
8. Unless I allow tipping, the finished puzzle stands on the table when I let go.
9. With `--last N`, the final step always puts in a piece of exactly N cubes.
10. Every seed keeps its pieces, letters, poses, order and report. Its drawings change only as I ask.
11. The drawings show the very puzzle that was checked. Each stays inside its card, and none shrinks to nothing.
12. The part of the sheet before the answer tells me exactly which cubes the solid has.
13. Every step shows where its piece ends up.
14. The puzzle and bench pages never give away where a piece goes, or when. So pieces are lettered by size and
    shape, and posed by shape alone. It's fine that someone could run cubecut to get the answer, since they've
    chosen to see it, or guess from a piece's size.
15. Cubes glued as the templates show make exactly the checked pieces, at true size: none missing, doubled
    or mirrored.
16. By default, every page prints at actual size on one sheet, on either paper.
17. A folder gets all the pages of one puzzle, or none.
18. An existing folder keeps its group and its whole mode, and the pages get the group that any file saved
    there would. If that can't be done, as when I can't write in it or its name is over 238 bytes, the run
    exits with 3, says why, and leaves the folder as it was.

## Other rules

### The request
- A plan has up to a million bytes. Its layers need the same number of rows, and a short row ends in gaps.
  `--out` can't be the plan.
- `--cube` may start with its point, as in `.75in`, and has no sign or space. A fifth decimal is refused
  even if it's 0.
- A top-heavy solid is refused after every other refusal. With `--last`, one that's too small for its pieces is
  refused in words that name `--last`.

### The search
- The pieces' sizes are roughly equal, apart from the one that `--last` asks for.
- A step says "Steady it" by each piece's weight on the ones below it. Friction and wedging from the side don't
  count, and the outer hundredth of a face bears nothing. It may mean holding several pieces.
- The easiest order has the fewest such steps, and then the fewest moves from the left or from behind, which are
  harder to see.
- A count of the ways stops at the second.
- A cut that would tip when finished, by the rule for "Steady it", counts toward `--max-cuts`. It's reported as
  "would tip when finished", after the other reasons, only if it has no other fault. A cut with no order that
  ends as `--last` asks "couldn't be slid together".
- The search stops within a second after `--time-limit`, so `0s` finds nothing. A cut whose checks weren't
  finished isn't in the number of cuts or under any reason.
- A run that gives up suggests `--allow-tipping` if a cut tipped. With `--last` it suggests another, even if it
  only ran out of time. A single row of cubes, which has no puzzle, also ends by giving up.

### The command that remakes a puzzle
- It's on the sheet as well as on standard error. It has any limit that was raised, and `--allow-tipping` comes last.
- A plan's name is quoted for the shell. One that can't be printed is spelled as in `$'caf\351'`, which needs a
  shell such as bash or zsh.
- A long command wraps, and may run on to the next page, but is still typed as one line.

### The drawings
- A drawing shrinks by whole percents. A plan that's scaled by itself takes the fewest rows that make it largest.
- A step's view from behind is at the scale of the other steps' second pictures, unless it has to shrink to fit.
- The solid's layers are in its one wood color, and face as in the steps. They run left to right from the base up,
  in as many rows as they need. They all shrink, and only if a single layer is too big for the sheet or a page.
- Every page shows its set, the seed and its number within the set. Nothing on it overlaps, or comes within
  10 mm of the edge. Text is at least 2 mm, except in a drawing that shrank.
- Cards and templates keep their order, in rows, and share a page where they fit. No card is split, but the
  solid's layers run on to further pages, a row at a time.

### The templates
- A template's rows and columns are numbered from 1, from the front left corner of the whole piece. It shows
  all of that piece's rows and columns if they fit on a page, and otherwise just those that it needs.
- A template counts layers from 1, and also gives the height above the base, as in "layer 1 (base)" and
  "layer 2 (+1)". A card uses the same "base" and "+1", except that a flat piece's only layer is "plan" there.
- A layer that's too big for a page is split between cubes, into parts that go from the front left. A part
  with no cube is left out. Each part counts its own loose cubes, and one that's held through another part
  isn't loose.
- A piece's first template gives its number of glue joints, which are the faces that its cubes share.

### Saving
- A run that fails leaves the `--out` file as it was.
- A hidden file makes a folder "not empty" too. A `--pages` that names a file exits with 2.
- Missing folders above `--pages` are created, and stay if the write then fails. If the disk fails just
  after the pages appear, they're taken back, and the message says so if even that fails.
- The pages are written in a hidden folder beside `--pages`, which then takes its place in one step. So an
  empty folder that can't be replaced, such as the top of a disk, exits with 3. A killed run may leave the hidden
  folder, which the next run removes.
