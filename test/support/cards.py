"""Reads the solid and the pieces from their drawings, which the sheet and the pages both have."""
import math

from .geometry import normal
from .svg import cubes_in, with_class


def read_target(sheet):
    return cubes_in(with_class(sheet.find(".//*[@id='target']"), "picture")[0])


def read_part(card):
    """Returns a piece's letter, color and cubes, after checking that its three drawings agree."""
    color = card.find("{*}circle").get("stroke")
    front, back, plan = with_class(card, "picture")
    cubes = normal([
        (int(square.get("x")) // 15, -int(square.get("y")) // 15, z)
        for z, layer in enumerate(with_class(plan, "layer"))
        for square in layer.findall("{*}rect")
        if square.get("fill") == color
    ])
    assert cubes_in(front) == cubes
    assert cubes_in(back) == normal([(-x, -y, z) for x, y, z in cubes])

    joined = {min(cubes)}
    for _ in cubes:
        joined |= {a for a in cubes for b in joined if math.dist(a, b) == 1}
    assert joined == cubes, "a piece can't be glued"
    assert len(cubes) < math.prod(max(axis) + 1 for axis in zip(*cubes)), "a piece is a plain block"
    assert card.findall("{*}text")[1].text == f"{len(cubes)} cubes"
    return with_class(card, "badge")[0].text, (color, cubes)
