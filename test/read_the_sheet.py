#!/usr/bin/env python3
"""Reads the built program's SVG as a woodworker would, and checks the puzzle that it shows.

It takes every cube from where it's drawn on the page, and shares no code with the program.
"""
import itertools
import math
import os
import subprocess
import xml.etree.ElementTree as ElementTree

# Where each instruction says that the piece starts.
SIDES = {
    "on the table": (0, 0, 1), "from above": (0, 0, 1),
    "from the front": (0, -1, 0), "from behind": (0, 1, 0),
    "from the left": (-1, 0, 0), "from the right": (1, 0, 0),
}


def rotations():
    """The signed permutations of the axes whose determinant is 1."""
    for axes in itertools.permutations(range(3)):
        parity = (-1) ** sum(a > b for a, b in itertools.combinations(axes, 2))
        for signs in itertools.product((1, -1), repeat=3):
            if parity * math.prod(signs) == 1:
                yield lambda c, a=axes, s=signs: tuple(c[a[i]] * s[i] for i in range(3))


ROTATIONS = list(rotations())


def shifted(cubes, by, times=1):
    return frozenset(tuple(c + b * times for c, b in zip(cube, by)) for cube in cubes)


def low_corner(cubes):
    return tuple(map(min, zip(*cubes)))


def normal(cubes):
    return shifted(cubes, low_corner(cubes), -1)


def orientations(cubes):
    return {normal([turn(cube) for cube in cubes]) for turn in ROTATIONS}


def project(x, y, z):
    return 26 * x + 15 * y, 8 * x - 13 * y - 26 * z


CUBE_AT = {project(*cube): cube for cube in itertools.product(range(12), repeat=3)}


def with_class(element, name):
    return [each for each in element.iter() if each.get("class") == name]


def spots(picture, color=None):
    return {
        (int(use.get("x")), int(use.get("y")))
        for use in picture.findall("{*}use")
        if color in (None, use.get("fill"))
    }


def cubes_in(picture, color=None):
    return frozenset(CUBE_AT[spot] for spot in spots(picture, color))


def read_part(card):
    """Returns a piece's letter, color and cubes, after checking that its three drawings agree."""
    color = card.find("{*}circle").get("stroke")
    front, back, plan = with_class(card, "picture")
    cubes = normal([
        (int(square.get("x")) // 15, -int(square.get("y")) // 15, z)
        for z, layer in enumerate(with_class(plan, "layer"))
        for square in layer.findall("{*}rect")
        if square.get("fill") == color
    ])
    assert cubes_in(front) == cubes
    assert cubes_in(back) == normal([(-x, -y, z) for x, y, z in cubes])

    joined = {min(cubes)}
    for _ in cubes:
        joined |= {a for a in cubes for b in joined if math.dist(a, b) == 1}
    assert joined == cubes, "a piece can't be glued"
    return with_class(card, "badge")[0].text, (color, cubes)


def follow_steps(sheet, parts):
    """Slides each piece in as the sheet says, and returns what that builds."""
    built, unused = frozenset(), dict(parts)
    for card in with_class(sheet, "step"):
        color, shape = unused.pop(with_class(card, "badge")[0].text)
        words = card.findall("{*}text")[-1].text
        [side] = [side for phrase, side in SIDES.items() if phrase in words]
        moving, seated = with_class(card, "picture")
        piece = cubes_in(seated, color)
        assert normal(piece) in orientations(shape), "a step shows some other shape"
        assert cubes_in(seated) == built | piece

        path = [shifted(piece, side, distance) for distance in range(40)]
        assert not any(stop & built for stop in path), "a piece passes through another"
        assert spots(moving, color) in [{project(*cube) for cube in stop} for stop in path[1:]]
        assert any(z == 0 or (x, y, z - 1) in built for x, y, z in piece), "a piece is in the air"
        built |= piece

    assert not unused
    return built


def count_ways(target, shapes):
    """Counts the divisions of the target into the shapes, apart from rotations."""
    starting_at = {cube: [] for cube in target}
    for index, shape in enumerate(shapes):
        for pose in orientations(shape):
            for cube in target:
                place = shifted(shifted(pose, min(pose), -1), cube)
                if place <= target:
                    starting_at[cube].append((index, place))

    ways = set()

    def fill(empty, chosen):
        if empty:
            for index, place in starting_at[min(empty)]:
                if index not in chosen and place <= empty:
                    fill(empty - place, {**chosen, index: place})
            return
        images = set()
        for turn in ROTATIONS:
            low = low_corner([turn(cube) for cube in target])
            images.add(frozenset(shifted(map(turn, place), low, -1) for place in chosen.values()))
        ways.add(frozenset(images))

    fill(target, {})
    return len(ways)


def check(arguments, cube_count, recount=True):
    print(arguments, flush=True)
    svg = subprocess.check_output([os.environ["PROGRAM"], *arguments.split()])
    sheet = ElementTree.fromstring(svg)
    target = cubes_in(with_class(sheet.find(".//*[@id='target']"), "picture")[0])
    parts = dict(map(read_part, with_class(sheet, "part")))
    shapes = [shape for _, shape in parts.values()]
    assert len(target) == cube_count == sum(map(len, shapes))
    assert follow_steps(sheet, parts) == target
    if recount:
        assert count_ways(target, shapes) == 1


with open("hook.txt", "w") as plan:
    plan.write("###\n###\n\n#..\n#..\n\n###\n##.\n")

for seed in range(5):
    for solid, cube_count in [
        ("2x2x2", 8), ("3x3x3", 27), ("3x3x3 -p 6", 27), ("6x5x1", 30), ("4x3x2", 24),
        ("pyramid", 35), ("stairs", 30), ("chair", 28), ("arch", 32), ("well", 36),
        ("--plan hook.txt", 13),
    ]:
        check(f"{solid} -s {seed}", cube_count)

# This one has more than 64 cubes, which is more than one word of the program's bit masks.
check("5x5x3 -p 5 -s 1", 75)

# The largest puzzle is too much for this script's plain search, but it can follow the steps.
check("5x5x5 -p 12 -s 1", 125, recount=False)
