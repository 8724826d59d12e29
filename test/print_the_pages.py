#!/usr/bin/env python3
"""Prints the built program's pages with Chromium's default settings, and measures each PDF."""
import math
import os
import re
import shutil
import subprocess
import sys
import zlib
from pathlib import Path

PAPERS = {"letter": (215.9, 279.4), "a4": (210, 297)}
FOOTER = (10.5, 11.5)
MM_PER_POINT = 25.4 / 72


def print_to_pdf(page):
    pdf = page.with_suffix(".pdf")
    options = ["--headless", "--no-sandbox", "--user-data-dir=profile", f"--print-to-pdf={pdf}"]
    subprocess.run(["chromium", *options, page], capture_output=True, check=True, timeout=120)
    return pdf.read_bytes()


def read_marks(pdf):
    """Returns where each text starts, in mm from the bottom left, and each lone level line's length."""
    drawing = zlib.decompressobj().decompress(pdf.partition(b"stream\n")[2]).decode("latin-1")
    frames, texts, lines, path = [[]], [], [], []

    def on_paper(x, y):
        for a, b, c, d, e, f in reversed(frames[-1]):
            x, y = a * x + c * y + e, b * x + d * y + f
        return x * MM_PER_POINT, y * MM_PER_POINT

    for *values, operator in filter(None, map(str.split, drawing.splitlines())):
        if operator == "q":
            frames.append(frames[-1][:])
        elif operator == "Q":
            frames.pop()
        elif operator == "cm":
            frames[-1].append(list(map(float, values)))
        elif operator == "Tm":
            texts.append(on_paper(*map(float, values[4:])))
        elif operator == "m":
            path = [on_paper(*map(float, values))]
        elif operator == "l":
            path.append(on_paper(*map(float, values)))
        elif operator == "S" and len(path) == 2 and path[0][1] == path[1][1]:
            lines.append(math.dist(*path))
            path = []
    return texts, lines


def check_near(found, wanted, what):
    """Chromium rounds a page to whole pixels, which are 0.26 mm."""
    assert all(abs(a - b) < 0.26 for a, b in zip(found, wanted, strict=True)), (
        f"{what} is {[round(each, 1) for each in found]} mm, not {list(wanted)}"
    )


def check(page, width, height):
    print(page, flush=True)
    pdf = print_to_pdf(page)
    sheets = re.findall(rb"/MediaBox \[0 0 (\S+) (\S+)\]", pdf)
    assert len(sheets) == 1, f"it takes {len(sheets)} sheets"
    check_near([float(side) * MM_PER_POINT for side in sheets[0]], (width, height), "the paper")

    # The footer is far down every page, so any shrinking or shifting moves it.
    texts, lines = read_marks(pdf)
    check_near(min(texts, key=lambda at: math.dist(at, FOOTER)), FOOTER, "the footer's start")
    if page.name.startswith("bench"):
        check_near(lines, [100], "the ruler")


if not shutil.which("chromium"):
    Path(os.environ["SKIP_FILE"]).write_text("chromium isn't installed")
    sys.exit()

for paper, size in PAPERS.items():
    arguments = f"-s 1 --pages {paper} --cube 20mm --paper {paper}"
    subprocess.run([os.environ["PROGRAM"], *arguments.split()], check=True)
    pages = sorted(Path(paper).iterdir())
    assert {page.name.partition("-")[0] for page in pages} == {"puzzle", "bench", "answer"}
    for page in pages:
        check(page, *size)
