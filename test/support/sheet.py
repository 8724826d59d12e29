"""Checks the puzzle that a sheet shows, taking every cube from where it's drawn on the page."""
import collections
import itertools
import math
import os
import re
import subprocess
import xml.etree.ElementTree as ElementTree

from .balance import may_tip
from .cards import read_part, read_target
from .geometry import cube_at, from_behind, normal, orientations, project, shifted, shows
from .solver import count_ways
from .svg import (
    box, check_packed, cube_corners, cubes_in, marks, numbers, path_points, polygon_points,
    read_styles, spot_of, spots, transformed, with_class,
)

# Where each instruction says that the piece starts.
SIDES = {
    "on the table": (0, 0, 1), "from above": (0, 0, 1),
    "from the front": (0, -1, 0), "from behind": (0, 1, 0),
    "from the left": (-1, 0, 0), "from the right": (1, 0, 0),
}

# How often each kind of step has been checked, so that none goes untried.
SEEN = collections.Counter()


def plan_percent(piece, per_row):
    """The largest whole percentage, up to 100, at which the piece's layers fit their room on a card."""
    width, depth, height = (max(axis) + 1 for axis in zip(*piece))
    across = per_row * (15 * width + 16) - 16
    down = math.ceil(height / per_row) * (15 * depth + 32) - 16
    return min(100, 100 * 284 // across, 100 * 88 // down)


def check_plans(sheet, shapes):
    """Plans have one row and one scale if that's at least half size. If not, each is at its largest."""
    plans = [with_class(card, "picture")[2] for card in with_class(sheet, "part")]
    shared = min(plan_percent(shape, len(plan)) for shape, plan in zip(shapes, plans))
    for shape, plan in zip(shapes, plans):
        percent = round(100 * numbers(plan.get("transform"))[-1])
        corners = [tuple(numbers(layer.get("transform"))[::-1]) for layer in plan]
        assert corners == sorted(set(corners)), "a plan's layers are out of order"
        rows = len({top for top, _ in corners})
        if shared >= 50:
            assert (percent, rows) == (shared, 1), "the plans aren't drawn alike"
        else:
            largest = max(plan_percent(shape, per_row) for per_row in range(1, len(plan) + 1))
            assert percent == largest > 0, f"a plan is at {percent}%, and could be at {largest}%"
            SEEN.update(["plan in one row" if rows == 1 else "plan in rows"])


def check_solid_layers(sheet, target):
    """Unless the solid is a plain block, its layers show just its cubes, ahead of the pieces."""
    width, depth, height = (max(axis) + 1 for axis in zip(*target))
    header, *sections = sheet.findall("{*}g")
    headings = [section.find("{*}text").text for section in sections]
    if len(target) == width * depth * height:
        assert headings == ["The pieces", "The answer"]
        return
    assert headings == ["The solid", "The pieces", "The answer"]

    [wood] = {use.get("fill") for use in header.findall(".//{*}use")}
    [plan] = with_class(sections[0], "picture")
    labels = ["plan"] if height == 1 else ["base", *(f"+{z}" for z in range(1, height))]
    assert [layer.find("{*}text").text for layer in plan] == labels
    drawn = [
        ((int(square.get("x")) / 15, depth - 1 - int(square.get("y")) / 15, z), square.get("fill"))
        for z, layer in enumerate(plan)
        for square in layer.findall("{*}rect")
    ]
    assert sorted(drawn) == [
        (spot, wood if spot in target else "none")
        for spot in itertools.product(range(width), range(depth), range(height))
    ], "the layers show some other solid"

    assert numbers(plan.get("transform"))[-1] == 1 or width > 62, "the layers have shrunk"
    boxes = [box(transformed(marks(layer, None, read_styles(sheet)), plan)) for layer in plan]
    assert boxes == sorted(boxes, key=lambda spans: spans[::-1]), "the layers are out of order"
    [frame] = with_class(sections[0], "card")
    check_packed(boxes, box(marks(frame, None, None)), "a layer")


def check_arrow(picture, piece, side, distance):
    """The arrow runs along a leading cube's path, from just ahead of it to where it stops."""
    [arrow] = with_class(picture, "arrow")
    outline = transformed(path_points(arrow), arrow)
    tip, barb, neck, tail, other_tail, other_neck, other_barb = outline
    assert math.dist(barb, other_barb) > math.dist(neck, other_neck) > 0, "an arrow has no head"
    assert math.dist(tip, barb) < math.dist(tail, barb), "an arrow's head is at its tail"
    start = [(a + b) / 2 for a, b in zip(tail, other_tail)]

    def on_path(cube, back):
        return project(*(c + 0.5 + s * back for c, s in zip(cube, side)))

    leaders = piece.difference(*(shifted(piece, side, back) for back in range(1, len(piece))))
    assert any(
        math.dist(tip, on_path(cube, -0.5)) < 1 and math.dist(start, on_path(cube, distance - 1)) < 3
        for cube in leaders
    ), "an arrow doesn't follow its piece"


def check_footprint(picture, target):
    drawn = {frozenset(polygon_points(square)) for square in picture.findall("{*}g/{*}polygon")}
    assert drawn == {
        frozenset(project(x + right, y + back, 0) for right in (0, 1) for back in (0, 1))
        for x, y, z in target
        if z == 0
    }, "the squares on the table aren't the solid's base"


def check_finished(sheet, color_of):
    """The last card shows each cube in its own piece's color, from the front and from behind."""
    [card] = with_class(sheet, "finished")
    assert [hint.text for hint in with_class(card, "hint")] == ["from the front", "from behind"]
    front, back = with_class(card, "picture")
    for picture, sign in (front, 1), (back, -1):
        drawn = [(spot_of(use), use.get("fill")) for use in picture.findall("{*}use")]
        wanted = [(project(sign * x, sign * y, z), color) for (x, y, z), color in color_of.items()]
        assert sorted(drawn) == sorted(wanted), "the Finished card shows some other assembly"


def read_seated(card, color, built, target):
    """Returns where a step's piece ends up, after checking that its second picture lets one see."""
    _, seated = with_class(card, "picture")
    labels = [hint.text for hint in with_class(card, "hint")]
    turn = from_behind if "from behind" in labels else frozenset
    piece = turn(cubes_in(seated, color))
    assert turn(cubes_in(seated)) == built | piece
    check_footprint(seated, turn(target))

    if shows(piece, built):
        wanted = []
    elif shows(from_behind(piece), from_behind(built)):
        wanted = ["goes in out of sight", "from behind"]
    else:
        wanted = ["goes in out of sight", "hidden inside"]
    assert labels == wanted, "a step hides its piece, or has the wrong view"
    SEEN.update(f"labeled {label}" for label in labels[1:])

    [divider, *_] = numbers(card.find("{*}path").get("d"))
    sides = [float(hint.get("x")) > divider for hint in with_class(card, "hint")]
    assert sides in ([], [False, True]), "a label is on the wrong picture"

    overlays = with_class(seated, "through")
    assert overlays == ([seated[-1]] if "hidden inside" in labels else [])
    for overlay in overlays:
        assert cubes_in(overlay) == cubes_in(overlay, color) == piece
        check_painting_order(overlay)
    return piece


def follow_steps(sheet, parts, target):
    """Slides each piece in as the sheet says. Returns the pieces in order, and each cube's color."""
    built, placed, unused, color_of = frozenset(), (), dict(parts), {}
    for number, card in enumerate(with_class(sheet, "step"), 1):
        assert with_class(card, "heading")[0].text == str(number)
        color, shape = unused.pop(with_class(card, "badge")[0].text)
        words = card.findall("{*}text")[2].text
        [(phrase, side)] = [entry for entry in SIDES.items() if entry[0] in words]
        moving, _ = with_class(card, "picture")
        piece = read_seated(card, color, built, target)
        assert normal(piece) in orientations(shape), "a step shows some other shape"

        path = [shifted(piece, side, distance) for distance in range(125)]
        assert not any(stop & built for stop in path), "a piece passes through another"
        distance = [{project(*cube) for cube in stop} for stop in path].index(spots(moving, color))
        assert distance > 0
        assert spots(moving) == {project(*cube) for cube in built | path[distance]}
        assert any(z == 0 or (x, y, z - 1) in built for x, y, z in piece), "a piece is in the air"
        assert not built or any(math.dist(a, b) == 1 for a in piece for b in built), "no contact"

        check_arrow(moving, piece, side, distance)
        check_footprint(moving, target)
        placed += (piece,)
        is_warned = "Steady it" in words
        assert is_warned == may_tip(placed), "a warning is wrong or missing"
        SEEN.update([phrase, "warned" if is_warned else "steady"])
        built |= piece
        color_of.update(dict.fromkeys(piece, color))

    assert not unused
    return placed, color_of


def check_layout(sheet):
    """Each drawing stays in its card and each card on the page, and none runs into another."""
    cube, styles, on_page = cube_corners(sheet), read_styles(sheet), []
    for section in sheet.findall("{*}g"):
        for item in section:
            on_page.append(box(transformed(marks(item, cube, styles), section)))
            if with_class(item, "card"):
                frame, contents = item
                drawings = [
                    box(transformed(marks(each, cube, styles), contents))
                    for each in contents
                    if each.get("class") != "badge"  # A letter is meant to be on top of its circle.
                ]
                check_packed(drawings, box(marks(frame, cube, styles)), "a drawing")
    left, top, width, height = numbers(sheet.get("viewBox"))
    check_packed(on_page, [(left, left + width), (top, top + height)], "a card or heading")


def check_painting_order(picture):
    """No cube is painted over one that's in front of it."""
    cubes = [cube_at(spot_of(use)) for use in picture.findall("{*}use")]
    for (x, y, z), (later_x, later_y, later_z) in itertools.combinations(cubes, 2):
        assert not (x >= later_x and y <= later_y and z >= later_z), "a hidden cube shows"


def check(arguments, cube_count, recount=True):
    """Returns the pieces, each in its place in the answer."""
    print(arguments, flush=True)
    svg = subprocess.check_output([os.environ["PROGRAM"], *arguments.split()])
    sheet = ElementTree.fromstring(svg)
    target = read_target(sheet)
    parts = dict(map(read_part, with_class(sheet, "part")))
    shapes = [shape for _, shape in parts.values()]
    assert len(target) == cube_count == sum(map(len, shapes))
    assert list(parts) == list("ABCDEFGHIJKL"[:len(shapes)]) and shapes == sorted(shapes, key=len)
    assert not any(a in orientations(b) for a, b in itertools.combinations(shapes, 2)), "twins"
    pieces, color_of = follow_steps(sheet, parts, target)
    assert set(color_of) == target
    assert "--allow-tipping" in arguments or not may_tip(pieces), "the finished puzzle may tip"
    if last := re.search(r"--last (\d+)", arguments):
        assert len(pieces[-1]) == int(last[1]), "the last piece has another size"
    check_plans(sheet, shapes)
    check_solid_layers(sheet, target)
    check_finished(sheet, color_of)
    check_layout(sheet)
    for picture in with_class(sheet, "picture"):
        check_painting_order(picture)
    if recount:
        assert count_ways(target, shapes) == 1
    return pieces
