# cubecut

Cuts a small solid into a block puzzle that you can glue from wooden cubes. It recuts until the pieces
fit in just one way, can be slid into place one at a time, and stand when they're all in. The result is
one SVG sheet, or a folder of pages to print. It has the solid layer by layer, unless that's a plain
block, then each piece from two sides and layer by layer, and then the answer step by step.

A sprawling piece shrinks to fit its card, so it may need zooming, and so may a solid that's over 62 cubes
wide. The pieces' layer plans share one scale, unless that would be under half size. Then each is scaled by
itself, up to full size, with its layers in as many rows as make it largest, from left to right and from the
base up. A very sprawling piece may still be unreadable on paper, so glue it from the full-size templates
that `--pages` and `--cube` give.

Build it with `stet release -o out/cubecut`, and then:

    out/cubecut -o puzzle.svg                        # a new 3x3x3 puzzle in 5 pieces
    out/cubecut 4x4x4 --pieces 9 --seed 7 > big.svg  # a seed always gives the same puzzle
    out/cubecut pyramid -o pyramid.svg               # or stairs, chair, arch or well

For a solid of your own, draw its layers from the bottom up, with a blank line between them. Each is
seen from above with the front row last, `#` is a cube and `.` is a gap:

    printf '####\n####\n####\n\n####\n####\n##..\n' > porch.txt
    out/cubecut --plan porch.txt -o porch.svg

A solid has up to 125 cubes, and a puzzle has 2 to 12 pieces. Most take well under a second. Many small
pieces nearly always fit in several ways, as with a 4x4x4 cube in 12, so the search gives up after
20,000 cuts (`--max-cuts`) or a minute (`--time-limit`), even in the middle of a cut. The limits never
change which puzzle a seed gives. It exits with 1 if it gave up, 2 for a bad request, and 3 if it couldn't
write the sheet or the pages.

A top-heavy solid is refused, and a puzzle that would tip when finished is recut, though an earlier step
may still say "Steady it". `--allow-tipping` turns off both. To remake an older sheet's puzzle that tips,
add it to the command on that sheet.

Each step has two pictures, of the piece on its way in and then in place. If it ends up hidden, so that the
middle of none of its faces shows, the first says "goes in out of sight" and the second is "from behind". If
it's hidden from there too, the second shows it from the front, through the others, and says "hidden inside".

## The last piece

    out/cubecut --last 4 -o puzzle.svg               # a small last piece is less work to sand

With `--last N`, the answer's final step puts in a piece of exactly N cubes, and the order is the easiest
that ends so. That piece counts as one of the `--pieces`, whose default doesn't change. The others share
the remaining cubes about equally, and may have N cubes too. N is at least 3, and has to leave at least
three cubes for each other piece. An N near that limit may have no puzzle, since no two pieces are alike,
and there's only one irregular shape of three cubes.

## Pages to print

    out/cubecut chair --pages chair                             # A4 pages, in the folder chair
    out/cubecut --pages gift --paper letter --cube 0.75in       # with templates for 3/4 inch cubes

`--pages` saves one SVG file for each page, in place of the sheet, and never changes the puzzle. The folder
has to be missing or empty, and gets all of the pages or none. An empty one is replaced, so after
`--pages .` type `cd .` to see them.
- `puzzle-001.svg` and on are to give away. They have the solid and the pieces.
- `bench-001.svg` and on come only with `--cube`, which is a cube's edge, from `5mm` to `100mm`, with up
  to four decimals and then `mm` or `in`. They have a full-size template for each layer of each piece.
- `answer-001.svg` and on have the steps and the finished puzzle.

An existing folder keeps its group, its whole mode and any POSIX access list, and the pages get the group that
any file saved there would. If that can't be done, as when you aren't in the folder's group, the run exits with
3, says why and leaves the folder as it was. Another user's folder exits with 3 too. What isn't kept is the
folder's inode, its times, its default access list (`setfacl -d`), which the pages don't get either, its other
extended attributes, such as an SELinux label or an NFSv4 access list, and its `chattr` flags.

Each set's first page gives the command that makes the puzzle again. With `--last`, only the answer's
does, since the command would tell whoever reads it which piece goes in last.

Each page tells a browser its paper size and asks for no margins, so that it prints at actual size on one
sheet. To be sure, measure the 100 mm line on a bench page. Put a cube on each colored square. A dot
means that the cube is glued to one beneath it, and the row and column numbers line up the layers, and the
parts of a layer that's too big for a page. A cube above the base is loose if no chain of glued faces, in its
own layer and those beneath, joins it to the base layer. A template that has some counts them, as in
"4 loose cubes: prop them up". The first bench page, and a second line on standard error, say what you'll need:

    27 cubes of 20 mm, 23 glue joints, finished 60 x 60 x 60 mm

## What's checked on every run
The cutter and the search for an order aren't proved, apart from the size of the last piece. Instead, each
design is checked before it's drawn, and it's proved (src/puzzle.stet) that one that passes:
- fills the solid exactly, with no gap, no overlap and nothing sticking out
- has just one answer: any way to fill the solid with its pieces is the answer, turned as a whole
- has each piece slide straight in without passing through an earlier one
- has no piece come up from below, and sets each on the table or on an earlier piece, though it may have
  to be held there
- puts each piece after the first face to face with an earlier one
- has pieces that can each be glued, with no group of cubes that would come away
- has no piece that's a plain bar, slab or block, and no two of the same shape.

Unless you allow tipping, it's also proved that a puzzle is drawn only if it passes the check that it
stands when finished. That this check is right is only tested.

## What's proved
The proofs here and above start after the solid has been read, and stop before anything is drawn. That the
solid is the one you asked for, that a puzzle is found, and that the drawings show it are only tested. Nor
is it proved that the program always finishes, or can't crash.
- When the count says that the pieces fit in one way, there's no other. A count that the time limit cuts
  short is never taken for one way.
- With `--last N`, the final step puts in a piece of exactly N cubes.
- The 24 ways of turning a piece are all that there are, and none mirrors or bends it.
- The count never tries a piece's mirror image.
- Each piece is posed for just one card. That pose, and its views from the front and from behind, are the
  piece itself, and never its mirror image.
- The checks for joined cubes, a plain block, the same shape, touching and a cube in a piece's way each
  miss nothing, and raise no false alarm.
- Each cube of a piece is on exactly one of its templates, in its own row and column, and no other cube is.
  No template is empty, and a cube gets a dot just if its piece has a cube directly beneath. That a template
  shows just one layer is only tested.
- A template's cube is taken to be loose just if nothing in its layer or those beneath joins it to the base.
  That the page gives their number is only tested.
- Each template, and each row of cards, gets a space of its own within the room on a page. It's only tested
  that this room leaves the margins clear, that each drawing keeps to its space, and that the cards in one
  row don't overlap.

## What's only tested
- That good designs are found and accepted, and that a count other than one is right. The count is
  compared with a plain model on solids of up to 125 cubes, and with the published counts for the Soma
  cube, the diabolical cube, the Slothouber-Graatsma puzzle and pentominoes.
- That an order is found if there is one, and that it's the easiest, with or without `--last`.
- That without `--last`, a seed gives the puzzle that it gave before. 45 puzzles are on record for this,
  and the letters and poses of 20.
- Whether pieces may tip, which decides the warnings, the recutting and what's top-heavy. It's worked
  out in floating point, and the steps and finished puzzles are compared with an exact model.
- That the search stops within a second after the time limit, and doesn't count an unfinished cut.
- Reading a size or a plan, that a seed repeats, and that a failed run leaves the old sheet whole.
- The drawings. test/read_the_sheet.py reads the pieces and steps back from the SVG, follows the steps,
  and counts the ways again with a solver of its own, except for a 5x5x5 cube in 12. It checks the solid's
  layers, the arrows, the "Steady it" warnings, the squares on the table and the Finished card, that each
  step shows where its piece ends up, the plans' scales, and that each drawing stays in its card and clear of
  the others. The width of text is an estimate, since fonts differ.
- The pages. test/read_the_pages.py checks that their cards are the sheet's, and measures the margins, the
  text and the overlaps. It glues up each piece from the templates' squares and numbers, and checks their
  true size, the dots, the joints, the loose cubes and the summary.
- That a page prints at actual size on one sheet. test/print_the_pages.py measures what Chromium prints by
  default, and no other browser is tried.
- That the puzzle and bench pages stay the same when the same pieces go in other places, in another order,
  and that they don't mention `--last`.
- That a folder gets all the pages or none, through a kill, a power cut, a failing disk or two runs at once.
- That an existing folder keeps its group and mode, even through a power cut or a failing disk.
