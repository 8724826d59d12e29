#!/usr/bin/env python3
"""Reads the built program's sheets as a woodworker would, and checks the puzzles that they show.

The cases are here, and the checks are in support/sheet.py, which shares no code with the program.
"""
import itertools
import math
import os

from support import plans
from support.balance import may_tip
from support.sheet import SEEN, SIDES, check


def check_both_ways(arguments, cube_count):
    """Allowing tipping changes a seed's puzzle just if that puzzle tips."""
    first = check(f"{arguments} --allow-tipping", cube_count)
    tips = may_tip(first)
    assert (check(arguments, cube_count, recount=tips) != first) == tips
    SEEN.update(["recut" if tips else "kept"])


def main():
    plans.write_all()

    # The hook stands as one piece, but the puzzles that are cut from it tip.
    for seed in range(5):
        for solid, cube_count in [
            ("2x2x2", 8), ("3x3x3", 27), ("3x3x3 -p 6", 27), ("6x5x1", 30), ("4x3x2", 24),
            ("pyramid", 35), ("stairs", 30), ("chair", 28), ("arch", 32), ("well", 36),
            ("--plan hook --allow-tipping", 13),
        ]:
            check(f"{solid} -s {seed}", cube_count)

    # Commands that are too long for one line, with narrow, wide and spelled-out characters.
    for name in "a-hook-for-the-workshop-wall-" * 7, "W" * 255, "木" * 85, "\x01" * 255:
        os.link("hook", name)
        check(f"--plan {name} -s 1 --allow-tipping", 13)
    check(f"--plan {'./' * 400}hook -s 1 --allow-tipping", 13)
    check(f"pyramid -s {2**64 - 1} --max-cuts {2**63 - 1} --time-limit 1000h", 35)

    # Each of these has an order in which every piece balances alone, but some fall together.
    for solid, cube_count, seed in ("3x3x3", 27, 128), ("3x3x3", 27, 137), ("stairs", 30, 43):
        check_both_ways(f"{solid} -s {seed}", cube_count)

    # Tall and overhanging solids are the likeliest to fall.
    for seed in range(6, 26):
        for solid, cube_count in ("3x2x4", 24), ("chair", 28), ("arch", 32):
            check_both_ways(f"{solid} -s {seed}", cube_count)

    # The last piece can be smaller than the others, about their size, or larger.
    for last in 3, 4, 5, 6, 12:
        for solid, cube_count in [
            ("3x3x3", 27), ("6x5x1", 30), ("pyramid", 35), ("stairs", 30), ("chair", 28),
            ("chair --allow-tipping", 28), ("arch", 32), ("well", 36),
        ]:
            check(f"{solid} --last {last} -s {last}", cube_count)

    # A small piece often ends up out of sight, and in a cup it can be hidden from behind as well.
    # With seed 46, the middle of a face shows by less than half a unit.
    for seed in range(95, 115):
        check(f"--last 3 -s {seed}", 27, recount=False)
    for seed in *range(15, 25), 46:
        check(f"--plan cup --last 3 -s {seed}", 52, recount=False)

    # A move from behind is rare.
    check("arch -s 5", 32)

    # This one has more than 64 cubes, which is more than one word of the program's bit masks.
    check("5x5x3 -p 5 -s 1", 75)

    # The largest puzzle is too much for this script's plain search, but it can follow the steps.
    check("5x5x5 -p 12 -s 1", 125, recount=False)
    check("5x5x5 -p 12 --last 3 -s 1", 125, recount=False)

    # No piece can be larger than this one.
    check("5x5x5 -p 2 --last 122 -s 1", 125)

    # The longest, flattest and tallest solids are the hardest to fit in their cards.
    for sides in (62, 2, 1), (31, 2, 2), (11, 11, 1):
        for size in sorted(set(itertools.permutations(sides))):
            check(f"{'x'.join(map(str, size))} -p 2 -s 1", math.prod(size))
    for solid, last in itertools.product(["62x2x1", "1x62x2", "2x1x62"], [3, 121]):
        check(f"{solid} -p 2 --last {last} -s 1", 124)

    # One piece sprawls in all three directions.
    check("--plan tripod -p 2 --last 3 -s 1", 43)

    # Solids whose layers are hidden in one view, or hard to lay out, and a block in a margin of gaps.
    for name in "hollow", "notch", "tray", "tower", "mast", "wall", "beam", "pier", "block":
        check(f"--plan {name} -p 2 -s 1", plans.cube_count(name))

    print(dict(SEEN))
    assert set(SEEN) == {
        *SIDES, "warned", "steady", "recut", "kept", "labeled from behind", "labeled hidden inside",
        "plan in one row", "plan in rows",
    }


main()
