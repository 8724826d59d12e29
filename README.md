# cubecut

cubecut designs block puzzles that you can glue from wooden cubes. It cuts a small solid into irregular pieces,
and recuts until they fit in just one way, can be slid into place one at a time, and stand when they're all in.
Then it draws the pieces and the answer, as one SVG sheet or as a folder of pages to print.

## Make a puzzle

Build the program, and then ask it for a puzzle:

    stet release -o out/cubecut
    out/cubecut --seed 4 -o puzzle.svg

Open puzzle.svg in a browser. It shows a 3x3x3 cube in five pieces, each from two sides and layer by layer, and
then the answer step by step. The program also prints the command that makes the same puzzle again:

    cubecut 3x3x3 --pieces 5 --seed 4: cut 1 fits in just one way

A seed always gives the same puzzle, so leave out `--seed` to get a new one. Without `-o`, the sheet goes to
standard output.

## Print its pages

Use `--pages` in place of `-o`, with a folder that's missing or empty. If you give the size of your cubes, you
also get templates to glue them on:

    out/cubecut --seed 4 --pages gift --cube 20mm

The puzzle is the same, and a second line says what you'll need, as does the first bench page:

    27 cubes of 20 mm, 24 glue joints, finished 60 x 60 x 60 mm

The folder now has one SVG file for each page, in three sets.
- `puzzle-001.svg` and on are to give away. They show the solid and the pieces.
- `bench-001.svg` and on have a full-size template for each layer of each piece. They come only with `--cube`.
- `answer-001.svg` and on show the steps and the finished puzzle.

Print them from a browser. They're A4, unless you add `--paper letter`. Each page asks for its own paper size
and no margins, so that it prints at actual size on one sheet. To be sure, measure the 100 mm line on a bench page.

## Glue the pieces and put them together

Put a cube on each colored square of a template, and glue those that are side by side. A dot means that the cube
is also glued to one beneath it. The row and column numbers line up the layers, and the parts of a layer that's
too big for a page.

Some cubes are held by nothing until a higher layer is on, since no chain of glued faces, in their own layer and
those beneath, joins them to the base layer. A template counts these, as in "4 loose cubes: prop them up".

Each step of the answer has two pictures, of the piece on its way in and then in place. If a step says
"Steady it", what you've built so far may tip when you let go.

## Choose the solid and the pieces

Give a block's width, depth and height, or the name of a solid. `--pieces` says how many pieces to cut.

    out/cubecut 4x4x4 --pieces 9 --seed 7 -o big.svg
    out/cubecut pyramid -o pyramid.svg

The other names are stairs, chair, arch and well. For a solid of your own, draw its layers from the bottom up,
with a blank line between them. Each is seen from above with the front row last, `#` is a cube and `.` is a gap:

    printf '####\n####\n####\n\n####\n####\n##..\n' > porch.txt
    out/cubecut --plan porch.txt -o porch.svg

Unless the solid is a plain block, its layers are drawn ahead of the pieces.

A small last piece is less work to sand. With `--last N`, the final step puts in a piece of exactly N cubes:

    out/cubecut --last 4 -o small-last.svg

## What's proved

The proofs start after the solid has been read, and stop before anything is drawn.

Each design is checked on every run, before it's drawn. It's proved (src/puzzle.stet) that one that passes:
- fills the solid exactly, with no gap, no overlap and nothing sticking out
- has just one answer: any way to fill the solid with its pieces is the answer, turned as a whole
- has each piece slide straight in without passing through an earlier one
- has no piece come up from below, and sets each on the table or on an earlier piece, though it may have
  to be held there
- puts each piece after the first face to face with an earlier one
- has pieces that can each be glued, with no group of cubes that would come away
- has no piece that's a plain bar, slab or block, and no two of the same shape.

These are proved as well.
- Unless you allow tipping, a puzzle is drawn only if it passes the check that it stands when finished.
- When the count says that the pieces fit in one way, there's no other. A count that the time limit cuts
  short is never taken for one way.
- With `--last N`, the final step puts in a piece of exactly N cubes.
- The 24 ways of turning a piece are all that there are, and none mirrors or bends it.
- The count never tries a piece's mirror image.
- Each piece is posed for just one card. That pose, and its views from the front and from behind, are the
  piece itself, and never its mirror image.
- The checks for joined cubes, a plain block, the same shape, touching and a cube in a piece's way each
  miss nothing, and raise no false alarm.
- Each cube of a piece is on exactly one of its templates, in its own row and column, and no other cube is.
  No template is empty, and a cube gets a dot just if its piece has a cube directly beneath.
- A template's cube is taken to be loose just if nothing in its layer or those beneath joins it to the base.
- Each template, and each row of cards, gets a space of its own within the room on a page.

## What's only tested

It isn't proved that the program always finishes, or that it can't crash. These jobs are only tested.
- **Reading the solid.** Tests check that a size or a plan gives the solid that you asked for.
- **Finding a puzzle.** Tests check that good designs are found and accepted, and that a count other than one is
  right. The count is compared with a plain model on solids of up to 125 cubes, and with the published counts for
  the Soma cube, the diabolical cube, the Slothouber-Graatsma puzzle and pentominoes.
- **Finding an order.** Tests check that an order is found if there is one, and that it's the easiest, with or
  without `--last`.
- **Tipping.** Whether pieces may tip decides the warnings, the recutting, what's top-heavy and whether the finished
  puzzle stands. It's worked out in floating point, and the steps and finished puzzles are compared with an exact model.
- **Seeds.** Tests check that a seed repeats. The puzzles of 45 seeds are on record, with the letters and poses of
  20 and the whole drawings of three, all without `--last`.
- **The time limit.** Tests check that the search stops within a second after it, and doesn't count an unfinished cut.
- **The sheet.** test/read_the_sheet.py reads the pieces and steps back from the SVG, follows the steps, and for
  most of its cases counts the ways again with a solver of its own. It checks the solid's layers, the arrows, the
  "Steady it" warnings, the squares on the table, the Finished card and the plans' scales. It also checks that each
  step shows where its piece ends up, and that each drawing stays in its card and clear of the others. The width
  of text is an estimate, since fonts differ.
- **The pages.** test/read_the_pages.py checks that their cards are the sheet's, that the margins are clear and the
  text is large enough, that each drawing keeps to its space, and that the cards in a row don't overlap.
- **The templates.** The same script glues up each piece from the squares and numbers. It checks that a template
  shows just one layer, at true size, and checks the dots, the joints, the number of loose cubes and the summary.
- **Printing.** test/print_the_pages.py checks that a page prints at actual size on one sheet, by measuring what
  Chromium prints by default. No other browser is tried.
- **Spoilers.** Tests check that the puzzle and bench pages stay the same when the same pieces go in other places,
  in another order, and that they don't mention `--last`.
- **Saving.** Tests check that a failed run leaves the old sheet whole, and that a folder gets all the pages or
  none, through a kill, a power cut, a failing disk or two runs at once. They also check that an existing folder
  keeps its group and mode, even through a power cut or a failing disk.

## The fine print

### Limits and exit codes
A solid has up to 125 cubes, and a puzzle has 2 to 12 pieces. `--cube` is a cube's edge, from `5mm` to `100mm`,
with up to four decimals and then `mm` or `in`, as in `0.75in`.

Most puzzles take well under a second. But many small pieces nearly always fit in several ways, as with a 4x4x4
cube in 12. So the search gives up after 20,000 cuts (`--max-cuts`) or a minute (`--time-limit`), even in the
middle of a cut. The limits never change which puzzle a seed gives.

The program exits with 1 if it gave up, 2 for a bad request, and 3 if it couldn't write the sheet or the pages.

### Tipping
A solid that would tip even as one piece is refused as top-heavy, and a puzzle that would tip when finished is
recut. `--allow-tipping` turns off both. To remake an older sheet's puzzle that tips, add it to the command on
that sheet.

### The last piece
With `--last N`, the order is the easiest that ends with a piece of N cubes. That piece counts as one of the
`--pieces`, whose default doesn't change. The others share the remaining cubes about equally, and may have N cubes
too. N is at least 3, and has to leave at least three cubes for each other piece. An N near that limit may have
no puzzle, since no two pieces are alike, and there's only one irregular shape of three cubes.

The first page of each set usually gives the command that makes the puzzle again. With `--last`, only the answer's
does, since the command would tell whoever reads it which piece goes in last.

### Hidden and sprawling pieces
A piece is hidden if the middle of none of its faces shows once it's in place. Then its step's first picture says
"goes in out of sight", and the second is "from behind". If it's hidden from there too, the second shows it from
the front, through the others, and says "hidden inside".

A sprawling piece shrinks to fit its card, so it may need zooming, and so may a solid that's over 62 cubes wide.
The pieces' layer plans share one scale, unless that would be under half size. Then each is scaled by itself, up
to full size, with its layers in as many rows as make it largest, from left to right and from the base up. A very
sprawling piece may still be unreadable on paper, so glue it from its templates.

### The pages' folder
The folder gets all of the pages or none. An empty one is replaced, so after `--pages .` type `cd .` to see them.

An existing folder keeps its group, its whole mode and any POSIX access list, and the pages get the group that
any file saved there would. If that can't be done, as when you aren't in the folder's group, the run exits with
3, says why and leaves the folder as it was. Another user's folder exits with 3 too.

The folder doesn't keep its inode, its times or its `chattr` flags. Nor does it keep its default access list
(`setfacl -d`), which the pages don't get either, or its other extended attributes, such as an SELinux label or an
NFSv4 access list.
