# cubecut

Cuts a small solid into a block puzzle that you can glue from wooden cubes. It recuts until the pieces
fit in just one way and can be slid into place one at a time. The result is one SVG sheet, with each
piece from two sides and layer by layer, and then the answer step by step.

Build it with `stet release -o out/cubecut`, and then:

    out/cubecut -o puzzle.svg                        # a new 3x3x3 puzzle in 5 pieces
    out/cubecut 4x4x4 --pieces 9 --seed 7 > big.svg  # a seed always gives the same puzzle
    out/cubecut pyramid -o pyramid.svg               # or stairs, chair, arch or well

For a solid of your own, draw its layers from the bottom up, with a blank line between them. Each is
seen from above with the front row last, `#` is a cube and `.` is a gap:

    printf '####\n####\n####\n\n####\n####\n##..\n' > porch.txt
    out/cubecut --plan porch.txt -o porch.svg

A solid has up to 125 cubes, and a puzzle has 2 to 12 pieces. Most take well under a second. Many small
pieces nearly always fit in several ways, as with a 4x4x4 cube in 12, so the search gives up after
20,000 cuts (`--max-cuts`) or a minute (`--time-limit`). It exits with 1 if it gave up, 2 for a bad
request, and 3 if it couldn't write the sheet.

## What's proved
- None of the 24 turns mirrors or bends a shape.
- The test for a cube in a piece's way misses none along its path, and raises no false alarm.

## What's checked on every run
The cutter isn't proved. Each design is checked before it's drawn, and it's proved that one that passes:
- fills the solid exactly, with no gap, no overlap and nothing sticking out
- has each piece slide straight in without meeting an earlier one
- has no piece come up from below, and rests each one on the table or on an earlier piece.

The check also needs each piece to be joined, and the number of ways to be one. It's proved that neither
is skipped, but the code that works them out is only tested.

## What's only tested
- Counting the ways. It's compared with a plain model, and with the published counts for the Soma cube,
  the diabolical cube, the Slothouber-Graatsma puzzle and pentominoes.
- That the pieces are irregular and all differ, that an order is found if there is one, and the warning
  that a piece may tip.
- The drawings. test/read_the_sheet.py reads the pieces and steps back from the SVG, follows the steps,
  and counts the ways again with a solver of its own.
