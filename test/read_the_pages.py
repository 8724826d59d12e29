#!/usr/bin/env python3
"""Measures the built program's pages as they'd be printed, and compares them with its sheet.

read_the_sheet.py checks what the sheet's cards show, so a card here only has to be the same one.
"""
import itertools
import os
import shutil
import subprocess
import xml.etree.ElementTree as ElementTree

from read_the_sheet import (
    box, check_packed, cube_corners, marks, numbers, read_styles, transformed, with_class,
)

PAPERS = {"a4": (210, 297), "letter": (215.9, 279.4)}


def kind(element):
    return element.tag.partition("}")[2]


def as_xml(elements):
    return [ElementTree.tostring(element).strip() for element in elements]


class Page:
    def __init__(self, path):
        self.svg = ElementTree.parse(path).getroot()
        [self.body] = self.svg.findall("{*}g")
        self.parents = {child: parent for parent in self.body.iter() for child in parent}
        self.cube, self.styles = cube_corners(self.svg), read_styles(self.svg)
        self.words = ["".join(text.itertext()) for text in self.body.findall(".//{*}text")]

    def ancestors(self, element):
        while (element := self.parents.get(element)) is not None:
            yield element

    def on_paper(self, points, element):
        for parent in self.ancestors(element):
            points = transformed(points, parent)
        return box(points)

    def box(self, element):
        """Returns the element's span across and down the paper, in millimeters."""
        return self.on_paper(marks(element, self.cube, self.styles), element)


def is_shrunk(group):
    return group.get("class") == "picture" and numbers(group.get("transform"))[-1] < 1


def check_layout(page, paper):
    width, height = PAPERS[paper]
    assert (page.svg.get("width"), page.svg.get("height")) == (f"{width}mm", f"{height}mm")
    assert numbers(page.svg.get("viewBox")) == [0, 0, width, height]
    assert {kind(each) for each in page.svg} == {"title", "style", "defs", "g"}

    # A line is thinner than half a millimeter.
    inside_margin = [(10.25, width - 10.25), (10.25, height - 10.25)]
    check_packed([page.box(block) for block in page.body], inside_margin, "a block")
    for section in page.body.findall("{*}g/{*}g"):
        if "scale" in section.get("transform", ""):
            check_packed([page.box(item) for item in section], inside_margin, "a card or heading")
    for frame in with_class(page.body, "card"):
        check_packed([page.box(page.parents[frame][1])], page.box(frame), "a card's drawing")

    for text in page.body.findall(".//{*}text"):
        style = page.styles["text"] | page.styles.get(f".{text.get('class')}", {})
        _, (top, bottom) = page.on_paper([(0, 0), (0, *numbers(style["font-size"]))], text)
        assert bottom - top >= 2 or any(map(is_shrunk, page.ancestors(text))), "text is too small"


def check_page_breaks(pages):
    """A page ends only if the next one's first block wouldn't fit above its foot."""
    for page, following in zip(pages, pages[1:]):
        blocks = with_class(page.body, "block")
        foot = min(page.box(each)[1][0] for each in page.body if each not in blocks)
        free = foot - max(page.box(block)[1][1] for block in blocks)
        top, bottom = following.box(with_class(following.body, "block")[0])[1]
        assert bottom - top > free - 12, "a page ends early"


def read_set(name, seed, command, paper):
    files = sorted(file for file in os.listdir("pages") if file.startswith(name))
    assert files == [f"{name}-{number:03}.svg" for number in range(1, len(files) + 1)]
    pages = [Page(f"pages/{file}") for file in files]
    for number, page in enumerate(pages, 1):
        assert f"{name.title()}, seed {seed}, page {number} of {len(pages)}" in page.words
        check_layout(page, paper)
    check_page_breaks(pages)

    shown = ["".join(text.itertext()) for text in find_all(pages, "recipe")]
    assert "".join(shown) == command and with_class(pages[0].body, "recipe")
    assert len(shown) == 1 or len(command) > 5000, "the command is split"
    return pages


def find_all(pages, name):
    return [element for page in pages for element in with_class(page.body, name)]


def layer_contents(cards):
    return [as_xml(layer) for card in cards for layer in with_class(card, "layer")]


def check_same_cards(sheet, puzzle, answer):
    """The puzzle pages have all that the sheet has before the answer, and nothing after."""
    *before, after = sheet.findall("{*}g")
    for sections, pages in (before, puzzle), ([after], answer):
        for name in "title", "part", "step", "finished":
            wanted = [element for section in sections for element in with_class(section, name)]
            assert as_xml(find_all(pages, name)) == as_xml(wanted), f"a {name} differs"
        texts = [text for section in sections for text in section.findall(".//{*}text")]
        shown = {words for page in pages for words in page.words}
        assert {text.text for text in texts if text.text} <= shown, "some words are missing"

    [target] = sheet.findall(".//*[@id='target']")
    assert as_xml(puzzle[0].body.findall(".//*[@id='target']")) == as_xml([target])
    assert layer_contents(find_all(puzzle, "solid")) == layer_contents(with_class(sheet, "solid"))
    for page in puzzle:
        for card in with_class(page.body, "solid"):
            boxes = [page.box(layer) for layer in with_class(card, "layer")]
            assert boxes == sorted(boxes, key=lambda spans: spans[::-1]), "layers are out of order"
            check_packed(boxes, page.box(card), "a layer")


def check(arguments, paper):
    print(arguments[:100], paper, flush=True)
    program = [os.environ["PROGRAM"], *arguments.split()]
    plain = subprocess.run(program, capture_output=True, text=True, check=True)
    options = ["--pages", "pages", "--paper", paper]
    run = subprocess.run(program + options, capture_output=True, text=True, check=True)
    assert (run.stdout, run.stderr) == ("", plain.stderr)

    command = plain.stderr.rpartition(": cut ")[0]
    seed = command.partition(" --seed ")[2].split()[0]
    puzzle, answer = (read_set(name, seed, command, paper) for name in ("puzzle", "answer"))
    assert len(os.listdir("pages")) == len(puzzle) + len(answer)
    check_same_cards(ElementTree.fromstring(plain.stdout), puzzle, answer)
    shutil.rmtree("pages")


def write_plan(name, layers):
    with open(name, "w") as plan:
        plan.write("\n\n".join("\n".join(layer.split()) for layer in layers))


SOLIDS = ["2x2x2", "3x3x3", "6x5x1", "3x2x4", "4x4x4", "pyramid", "stairs", "chair", "arch", "well"]
for seed, (solid, paper) in enumerate(itertools.product(SOLIDS, PAPERS)):
    check(f"{solid} -s {seed}", paper)

# Layers that are too wide, too deep or too many for one page.
PLANS = {
    "beam": ["#" * 122, "##" + "." * 119 + "#"],
    "pier": ["# " * 122, "# # " + ". " * 119 + "#"],
    "mast": ["# #"] + ["# ."] * 121 + ["# #"],
    "zigzag": ["# " * 24 + "#" * 21] + ["# " + ". " * 24] * 20,
}
for paper in PAPERS:
    for name, layers in PLANS.items():
        write_plan(name, layers)
        check(f"--plan {name} -p 2 -s 1 --allow-tipping", paper)
    check("5x5x5 -p 12 -s 1", paper)
    check("2x2x31 -p 2 -s 1", paper)

    # Commands that take many lines, and more than a page.
    check(f"--plan {'./' * 2000}beam -p 2 -s 1 --allow-tipping", paper)
    check(f"{'0' * 20000}3x3x3 -s {2**64 - 1}", paper)
