# Reviews

## 2027-01-08, at f8d0052
It found one small bug, at the edge of the limits, and no wrong puzzle, panic or lost file.

### What was tried
- 4,442 requests for random plans of up to 125 cubes, with and without `--last` and `--allow-tipping`. The
  3,788 sheets that came of them passed test/read_the_sheet.py's checks, with a recount up to 36 cubes. Of
  those, 3,232 orders were compared with a new model of the easiest, and 956 were measured as pages.
- Frames, a table, a hollow box, a bridge and other sprawling solids. Each search stopped on time.
- 300 requests without `--last`, which gave the same bytes as the build before that option.
- The edges of `--last` and `--time-limit`, and plans with CR LF, with a byte-order mark or from a pipe.
- `--out` as a link to the plan, a full standard output, `--pages` through links and with odd names, three
  runs at once into one folder, and killed runs. One page of each set was looked at in a browser.

### Bugs
1. **A very sprawling piece makes every piece's layer plan vanish.** The solid has 125 cubes, in three arms:

       python3 -c "print('\n\n'.join(['#\n'*30+'#'+'.'*60+'#\n'+'#'*62]+['.\n'*31+'#']*31))" > tripod.txt
       cubecut --plan tripod.txt --pieces 2 --last 3 --seed 1 -o tripod.svg

   Each card should show its piece layer by layer, since README.md says so, and only warns that it "may need
   zooming". The run exits with 0 and no warning, but both cards' plans have `scale(0.00)`, even the
   three-cube piece's, so no zoom shows them. With `--pages`, puzzle-017.svg has the same fault. No other
   solid that was tried did this.

### For the owner to decide
1. **Should an empty folder keep its group and permissions?** README.md says that it's replaced, but not that
   it stops being shared. With umask 022, `mkdir club; chgrp users club; chmod 2770 club` and then
   `cubecut -s 1 --pages club` leave it with mode 750 and the runner's own group. The others in `users` can
   no longer open it, and nothing says so.
2. **May a step need two pieces held at once?** After step 2 of `chair -s 92`, holding either piece leaves the
   other free to tip, by the rule for "Steady it", while a third has to be lowered. The card only says "Steady
   it". Of seeds 0 to 99, one chair is like that, and three with `--last 3`.
3. **Is there a size below which a printed card is no use?** Paper can't be zoomed. With
   `10x6x2 -p 2 -s 1 --pages out`, the layer plans have squares of 0.8 mm and labels of 0.6 mm.
4. **Does a piece that stands out give away when it goes in (rule 14)?** The puzzle pages of
   `4x4x4 --last 3 -s 1` show one piece of 3 cubes among seven of 7 to 11. Their lack of a command also tells
   anyone who knows cubecut that `--last` was used. See the open question in NOTES.md.
5. **How equal is "about equally"?** The other pieces of `well --last 3 -s 34` have 5, 5, 6, 7 and 10 cubes.
   It's no closer without `--last`: `3x3x3 -s 34` has 4, 4, 4, 6 and 9.

## 2027-01-08, at 59f80c7
This one looked where the review above didn't, and found no new bug. Its bug is still there.

### What was tried
- Whether puzzles are missed, with 3,000 requests for solids of 7 to 14 cubes. For the 401 that gave up or were
  refused, a search of every even cut found no puzzle either. The other 2,599 sheets passed
  test/read_the_sheet.py's checks, with a recount.
- 1,000 requests for solids built to have turning or mirror symmetry. All 870 sheets passed those checks, 256
  of them for solids that all 24 turns leave the same.
- Every block of 6 to 125 cubes that isn't a single row, lying flat, with the default pieces. Of 296, only
  3x2x1, which has no puzzle, and 61x2x1 gave none in 8 s. 400 thin, branching solids all ended on time.
- `--out` as a pipe, a dangling link, a hard link to the plan, or the file that the plan is redirected from. A
  write cut short by a file size limit, few open files, and closed outputs. 40 runs at once into one file, or
  into folders side by side, and 100 races between a folder and one inside it. Nothing was lost.
- Plans that are doubled, in UTF-16, or have comments, spaces or empty layers, and odd seeds and sizes.
- What a person gets: pages printed to PDF, how much of its piece each step shows, and gluing from the base up.

### For the owner to decide
1. **Should a browser print the pages at true size without being told?** Print bench-001.svg from
   `-s 1 --pages out --cube 20mm --paper letter` with headless Chromium's default settings, and the 100 mm line
   is 90.9 mm, so a 20 mm square is 18.2 mm. The page does say to measure that line. A copy with
   `@page{size:215.9mm 279.4mm;margin:0}` in its style printed at 100.0 mm.
2. **May a step hide where its piece goes?** In step 5 of `--last 3 -s 102`, the cube looks whole both before
   and after, and the arrow seems to end on its top, though the piece goes in at the bottom, at the back. Only
   the Finished card shows that. Of seeds 0 to 199, a seated piece is wholly hidden in 17 with `--last 3`, in
   10 with `--last 4`, and in none without. `chair -s 61` has it without `--last`.
3. **Should a piece be posed so that it can be glued from the base up?** With
   `4x4x4 -p 4 -s 9 --pages out --cube 10mm`, piece D stands on one cube, and four cubes of its layer 2 touch
   nothing else of the piece until layer 3 is on. The page doesn't say so. Of seeds 0 to 99, 14 have cubes left
   in the air like that, and 59 do with `5x5x5 -p 6`. None does for 3x3x3, 4x4x4 or a named solid in its default
   pieces.
4. **Should a single row of cubes be refused at once?** It can have no irregular piece. But `1x1x125 -s 1` searches
   for the whole minute, and then suggests another number of pieces or a higher `--time-limit`.
