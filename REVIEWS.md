# Reviews

## 2027-01-08, at f8d0052
It found one small bug, at the edge of the limits, and no wrong puzzle, panic or lost file.

### What was tried
- 4,442 requests for random plans of up to 125 cubes, with and without `--last` and `--allow-tipping`. The
  3,788 sheets that came of them passed test/read_the_sheet.py's checks, with a recount up to 36 cubes. Of
  those, 3,232 orders were compared with a new model of the easiest, and 956 were measured as pages.
- Frames, a table, a hollow box, a bridge and other sprawling solids. Each search stopped on time.
- 300 requests without `--last`, which gave the same bytes as the build before that option.
- The edges of `--last` and `--time-limit`, and plans with CR LF, with a byte-order mark or from a pipe.
- `--out` as a link to the plan, a full standard output, `--pages` through links and with odd names, three
  runs at once into one folder, and killed runs. One page of each set was looked at in a browser.

### Bugs
1. **A very sprawling piece makes every piece's layer plan vanish.** The solid has 125 cubes, in three arms:

       python3 -c "print('\n\n'.join(['#\n'*30+'#'+'.'*60+'#\n'+'#'*62]+['.\n'*31+'#']*31))" > tripod.txt
       cubecut --plan tripod.txt --pieces 2 --last 3 --seed 1 -o tripod.svg

   Each card should show its piece layer by layer, since README.md says so, and only warns that it "may need
   zooming". The run exits with 0 and no warning, but both cards' plans have `scale(0.00)`, even the
   three-cube piece's, so no zoom shows them. With `--pages`, puzzle-017.svg has the same fault. No other
   solid that was tried did this.

### For the owner to decide
1. **Should an empty folder keep its group and permissions?** README.md says that it's replaced, but not that
   it stops being shared. With umask 022, `mkdir club; chgrp users club; chmod 2770 club` and then
   `cubecut -s 1 --pages club` leave it with mode 750 and the runner's own group. The others in `users` can
   no longer open it, and nothing says so.
2. **May a step need two pieces held at once?** After step 2 of `chair -s 92`, holding either piece leaves the
   other free to tip, by the rule for "Steady it", while a third has to be lowered. The card only says "Steady
   it". Of seeds 0 to 99, one chair is like that, and three with `--last 3`.
3. **Is there a size below which a printed card is no use?** Paper can't be zoomed. With
   `10x6x2 -p 2 -s 1 --pages out`, the layer plans have squares of 0.8 mm and labels of 0.6 mm.
4. **Does a piece that stands out give away when it goes in (rule 14)?** The puzzle pages of
   `4x4x4 --last 3 -s 1` show one piece of 3 cubes among seven of 7 to 11. Their lack of a command also tells
   anyone who knows cubecut that `--last` was used. See the open question in NOTES.md.
5. **How equal is "about equally"?** The other pieces of `well --last 3 -s 34` have 5, 5, 6, 7 and 10 cubes.
   It's no closer without `--last`: `3x3x3 -s 34` has 4, 4, 4, 6 and 9.
