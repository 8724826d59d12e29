#!/usr/bin/env python3
"""Measures the built program's pages as they'd be printed, and compares them with its sheet.

read_the_sheet.py checks what the sheet's cards show, so a card here only has to be the same one.
The templates are glued up from where their squares and numbers are on the paper.
"""
import collections
import itertools
import math
import os
import re
import shutil
import subprocess
import xml.etree.ElementTree as ElementTree
from decimal import Decimal

from support import plans
from support.cards import read_part, read_target
from support.svg import (
    box, check_packed, cube_corners, marks, numbers, read_styles, transformed, with_class,
)

PAPERS = {"a4": (210, 297), "letter": (215.9, 279.4)}

# How often each kind of template has been checked, so that none goes untried.
SEEN = collections.Counter()


def kind(element):
    return element.tag.partition("}")[2]


def as_xml(elements):
    return [ElementTree.tostring(element).strip() for element in elements]


class Page:
    def __init__(self, path):
        self.svg = ElementTree.parse(path).getroot()
        [self.body] = self.svg.findall("{*}g")
        self.parents = {child: parent for parent in self.body.iter() for child in parent}
        self.cube, self.styles = cube_corners(self.svg), read_styles(self.svg)
        self.words = ["".join(text.itertext()) for text in self.body.findall(".//{*}text")]

    def ancestors(self, element):
        while (element := self.parents.get(element)) is not None:
            yield element

    def on_paper(self, points, element):
        for parent in self.ancestors(element):
            points = transformed(points, parent)
        return box(points)

    def box(self, element):
        """Returns the element's span across and down the paper, in millimeters."""
        return self.on_paper(marks(element, self.cube, self.styles), element)


def is_shrunk(group):
    return group.get("class") == "picture" and numbers(group.get("transform"))[-1] < 1


def check_layout(page, paper):
    width, height = PAPERS[paper]
    assert (page.svg.get("width"), page.svg.get("height")) == (f"{width}mm", f"{height}mm")
    assert numbers(page.svg.get("viewBox")) == [0, 0, width, height]
    assert {kind(each) for each in page.svg} == {"title", "style", "defs", "g"}

    # A line is thinner than half a millimeter.
    inside_margin = [(10.25, width - 10.25), (10.25, height - 10.25)]
    check_packed([page.box(block) for block in page.body], inside_margin, "a block")
    for section in page.body.findall("{*}g/{*}g"):
        if "scale" in section.get("transform", ""):
            check_packed([page.box(item) for item in section], inside_margin, "a card or heading")
    for frame in with_class(page.body, "card"):
        check_packed([page.box(page.parents[frame][1])], page.box(frame), "a card's drawing")

    for text in page.body.findall(".//{*}text"):
        style = page.styles["text"] | page.styles.get(f".{text.get('class')}", {})
        _, (top, bottom) = page.on_paper([(0, 0), (0, *numbers(style["font-size"]))], text)
        assert bottom - top >= 2 or any(map(is_shrunk, page.ancestors(text))), "text is too small"


def check_page_breaks(pages):
    """A page ends only if the next one's first block wouldn't fit above its foot."""
    for page, following in zip(pages, pages[1:]):
        blocks = with_class(page.body, "block")
        foot = min(page.box(each)[1][0] for each in page.body if each not in blocks)
        free = foot - max(page.box(block)[1][1] for block in blocks)
        top, bottom = following.box(with_class(following.body, "block")[0])[1]
        assert bottom - top > free - 12, "a page ends early"


def read_set(name, seed, command, paper):
    files = sorted(file for file in os.listdir("pages") if file.startswith(name))
    assert files == [f"{name}-{number:03}.svg" for number in range(1, len(files) + 1)]
    pages = [Page(f"pages/{file}") for file in files]
    for number, page in enumerate(pages, 1):
        assert f"{name.title()}, seed {seed}, page {number} of {len(pages)}" in page.words
        check_layout(page, paper)
    check_page_breaks(pages)

    shown = ["".join(text.itertext()) for text in find_all(pages, "recipe")]
    if " --last " in command and name != "answer":
        printed = " ".join(words for page in pages for words in page.words)
        assert not shown and "last" not in printed, "the last piece is given away"
        return pages

    assert "".join(shown) == command and with_class(pages[0].body, "recipe")
    assert len(shown) == 1 or len(command) > 5000, "the command is split"
    return pages


def find_all(pages, name):
    return [element for page in pages for element in with_class(page.body, name)]


def layer_contents(cards):
    return [as_xml(layer) for card in cards for layer in with_class(card, "layer")]


def check_same_cards(sheet, puzzle, answer):
    """The puzzle pages have all that the sheet has before the answer, and nothing after."""
    *before, after = sheet.findall("{*}g")
    for sections, pages in (before, puzzle), ([after], answer):
        for name in "title", "part", "step", "finished":
            wanted = [element for section in sections for element in with_class(section, name)]
            assert as_xml(find_all(pages, name)) == as_xml(wanted), f"a {name} differs"
        texts = [text for section in sections for text in section.findall(".//{*}text")]
        shown = {words for page in pages for words in page.words}
        assert {text.text for text in texts if text.text} <= shown, "some words are missing"

    [target] = sheet.findall(".//*[@id='target']")
    assert as_xml(puzzle[0].body.findall(".//*[@id='target']")) == as_xml([target])
    assert layer_contents(find_all(puzzle, "solid")) == layer_contents(with_class(sheet, "solid"))
    for page in puzzle:
        for card in with_class(page.body, "solid"):
            boxes = [page.box(layer) for layer in with_class(card, "layer")]
            assert boxes == sorted(boxes, key=lambda spans: spans[::-1]), "layers are out of order"
            check_packed(boxes, page.box(card), "a layer")


def is_close(a, b):
    return abs(a - b) < 1e-6


def number_at(page, template, axis, span):
    """Reads the one number that's in line with a square, across (0) or down (1) the paper."""
    low, high = span
    [number] = [
        int(text.text)
        for text in with_class(template, "number")
        if low < sum(page.box(text)[axis]) / 2 < high
    ]
    return number


def read_template(page, template, edge):
    """Returns the column and row of each cube, and those that have a dot."""
    squares = template.findall(".//{*}rect")
    inked = [page.box(text) for text in template.findall(".//{*}text") if text.text]
    inked += [[(low + 1e-6, high - 1e-6) for low, high in page.box(each)] for each in squares]
    check_packed(inked, [(0, math.inf)] * 2, "a square or label")

    dots = [[sum(span) / 2 for span in page.box(dot)] for dot in template.findall(".//{*}circle")]
    cubes, dotted, origins = [], [], []
    for square in squares:
        if square.get("fill") == "none":
            continue
        (left, right), (top, bottom) = spans = page.box(square)
        assert is_close(right - left, edge) and is_close(bottom - top, edge), "not at true size"
        column, row = (number_at(page, template, axis, span) for axis, span in enumerate(spans))
        origins.append((left - column * edge, bottom + row * edge))
        cubes.append((column, row))
        dotted += [(column, row) for x, y in dots if left < x < right and top < y < bottom]

    assert cubes, "a part has no cube"
    assert len(dotted) == len(dots), "a dot isn't on a cube"
    assert all(is_close(math.dist(origin, origins[0]), 0) for origin in origins), (
        "the numbers don't run to the right and away from the front"
    )
    return cubes, dotted


def count_joints(piece):
    return sum(math.dist(a, b) == 1 for a, b in itertools.combinations(piece, 2))


def check_loose(detail, cubes, z, piece):
    """A template counts those of its own cubes that nothing holds once its layer is glued."""
    held = {cube for cube in piece if cube[2] == 0}
    free = {cube for cube in piece if 0 < cube[2] <= z}
    while held := {a for a in free for b in held if math.dist(a, b) == 1}:
        free -= held
    count = sum((column - 1, row - 1, z) in free for column, row in cubes)
    wanted = {0: [], 1: ["1 loose cube: prop it up"]}.get(count, [f"{count} loose cubes: prop them up"])
    found = [phrase for phrase in detail.split(", ") if "loose" in phrase]
    assert found == wanted, f"a template says {found}, not {wanted}"
    if count:
        SEEN.update(["one loose" if count == 1 else "several loose"])
    if count < sum(cube[2] == z for cube in free):
        SEEN.update(["loose in another part"])


def check_templates(bench, pieces, edge, paper):
    """Gluing the templates makes each piece just as it's posed on its card."""
    glued, dots, layers = collections.defaultdict(list), collections.defaultdict(list), []
    for page in bench:
        found = with_class(page.body, "template")
        corners = [page.on_paper([(0, 0)], template)[::-1] for template in found]
        assert corners == sorted(corners), "the templates aren't in reading order"
        for template in found:
            label, detail = (text.text or "" for text in template.findall("{*}text"))
            letter, layer = re.fullmatch(r"Piece (\w), layer (\d+) \(.+\)", label).groups()
            joints = [] if letter in glued else [str(count_joints(pieces[letter]))]
            assert re.findall(r"(\d+) glue joints", detail) == joints

            z = int(layer) - 1
            cubes, dotted = read_template(page, template, edge)
            check_loose(detail, cubes, z, pieces[letter])
            glued[letter] += [(column - 1, row - 1, z) for column, row in cubes]
            dots[letter] += [(column - 1, row - 1, z) for column, row in dotted]
            layers.append(((letter, z), re.findall(r"part (\d+) of (\d+)", detail)))

    assert list(glued) == list(pieces)
    for letter, piece in pieces.items():
        assert sorted(glued[letter]) == sorted(piece), "a cube is missing, doubled or misplaced"
        stacked = [(x, y, z) for x, y, z in piece if (x, y, z - 1) in piece]
        assert sorted(dots[letter]) == sorted(stacked), "a dot is wrong or missing"
        SEEN.update(["dotted" if dots[letter] else "flat"])

    assert layers == sorted(layers, key=lambda entry: entry[0]), "the layers are out of order"
    for (letter, z), entries in itertools.groupby(layers, key=lambda entry: entry[0]):
        parts = [part for _, part in entries]
        SEEN.update(["whole" if len(parts) == 1 else "split"])
        if parts != [[]]:
            assert parts == [[(str(index + 1), str(len(parts)))] for index in range(len(parts))]
            spans = box([cube[:2] for cube in pieces[letter] if cube[2] == z])
            width, depth = ((high - low + 1) * edge for low, high in spans)
            across, down = PAPERS[paper]  # The margins, labels and legend take some of this.
            assert width > across - 27 or depth > down - 57, "a layer that fits is split"


def check_bench(bench, sheet, size, paper):
    """Returns the summary that the pieces on the sheet call for."""
    amount, unit = Decimal(size[:-2]), size[-2:]
    pieces = {letter: cubes for letter, (_, cubes) in map(read_part, with_class(sheet, "part"))}
    check_templates(bench, pieces, float(amount) * {"mm": 1, "in": 25.4}[unit], paper)
    for page in bench:
        [ruler] = with_class(page.body, "ruler")
        (left, right), (top, bottom) = page.box(ruler)
        assert is_close(right - left, 100) and top == bottom
        for start in "100 mm", "Dots get glue":
            assert any(words.startswith(start) for words in page.words)
        legend = [each for each in page.parents[ruler] if each is not ruler]
        check_packed([page.box(each) for each in legend], [(0, math.inf)] * 2, "the legend")
        assert not page.body.findall(".//{*}use"), "a bench page has a picture"

    target = read_target(sheet)
    sides = " x ".join(f"{(amount * (high + 1)).normalize():f}" for _, high in box(target))
    joints = sum(map(count_joints, pieces.values()))
    cubes = f"{len(target)} cubes of {amount.normalize():f} {unit}"
    summary = f"{cubes}, {joints} glue joints, finished {sides} {unit}"
    assert summary in bench[0].words
    return summary


def check(arguments, paper, size):
    print(arguments[:100], paper, size, flush=True)
    program = [os.environ["PROGRAM"], *arguments.split()]
    plain = subprocess.run(program, capture_output=True, text=True, check=True)
    options = ["--pages", "pages", "--paper", paper, "--cube", size]
    run = subprocess.run(program + options, capture_output=True, text=True, check=True)

    command = plain.stderr.rpartition(": cut ")[0]
    seed = command.partition(" --seed ")[2].split()[0]
    puzzle, bench, answer = (
        read_set(name, seed, command, paper) for name in ("puzzle", "bench", "answer")
    )
    assert len(os.listdir("pages")) == len(puzzle) + len(bench) + len(answer)
    sheet = ElementTree.fromstring(plain.stdout)
    check_same_cards(sheet, puzzle, answer)
    summary = check_bench(bench, sheet, size, paper)
    assert (run.stdout, run.stderr) == ("", f"{plain.stderr}{summary}\n")
    shutil.rmtree("pages")


SOLIDS = ["2x2x2", "3x3x3", "6x5x1", "3x2x4", "4x4x4", "pyramid", "stairs", "chair", "arch", "well"]
# Three cubes of 61.1666 mm just fit across A4, and three of 74.3 mm just fit down a letter page.
SIZES = ["5mm", "0.75in", "19.0501mm", "1.2345in", "61.1666mm", "61.1667mm", "74.3mm", "100mm"]
for seed, (solid, paper, size) in enumerate(itertools.product(SOLIDS, PAPERS, SIZES)):
    check(f"{solid} -s {seed % 10}", paper, size)

# Large pieces often have cubes that hang from a higher layer.
for seed, (paper, size) in enumerate(itertools.product(PAPERS, ["5mm", "20mm", "100mm"])):
    check(f"5x5x5 -p 6 -s {seed}", paper, size)
    check("4x4x4 -p 4 -s 9", paper, size)

# Layers that are too wide, too deep or too many for one page.
plans.write_all()
for paper, size in ("a4", "5mm"), ("a4", "3.937in"), ("letter", "20mm"):
    for name in "beam", "pier", "mast", "zigzag":
        check(f"--plan {name} -p 2 -s 1 --allow-tipping", paper, size)
    check("5x5x5 -p 12 -s 1", paper, size)
    check("2x2x31 -p 2 -s 1", paper, size)

    # With --last, one piece can be nearly the whole solid.
    for name in "beam", "pier", "mast":
        check(f"--plan {name} -p 2 --last 3 -s 1 --allow-tipping", paper, size)
    check("--plan zigzag -p 2 --last 22 -s 1 --allow-tipping", paper, size)
    check("5x5x5 -p 2 --last 122 -s 1", paper, size)
    check("3x3x3 --last 4 -s 1", paper, size)

    # Commands that take many lines, and more than a page.
    check(f"--plan {'./' * 2000}beam -p 2 -s 1 --allow-tipping", paper, size)
    check(f"{'0' * 20000}3x3x3 -s {2**64 - 1}", paper, size)

print(dict(SEEN))
assert set(SEEN) == {
    "dotted", "flat", "whole", "split", "one loose", "several loose", "loose in another part",
}
