"""Reads and measures the elements of the program's SVG."""
import itertools
import math
import re
import unicodedata

from .geometry import cube_at, project


def with_class(element, name):
    return [each for each in element.iter() if each.get("class") == name]


def spot_of(use):
    return int(use.get("x")), int(use.get("y"))


def spots(picture, color=None):
    return {spot_of(use) for use in picture.findall("{*}use") if color in (None, use.get("fill"))}


def cubes_in(picture, color=None):
    return frozenset(map(cube_at, spots(picture, color)))


def numbers(text):
    return [float(number) for number in re.findall(r"-?\d+(?:\.\d+)?", text)]


def polygon_points(polygon):
    return [tuple(numbers(pair)) for pair in polygon.get("points").split()]


def path_points(path):
    points = []
    for command, text in re.findall(r"([A-Za-z])([^A-Za-z]+)", path.get("d")):
        values = numbers(text)
        if command == "H":
            values = values[0], points[-1][1]
        elif command == "V":
            values = points[-1][0], values[0]
        else:
            assert command in "ML"
        points.append(tuple(values))
    return points


def transformed(points, element):
    """Returns where the element's own points are in its parent."""
    for name, text in reversed(re.findall(r"(\w+)\((.*?)\)", element.get("transform", ""))):
        values = numbers(text)
        if name == "translate":
            points = [(x + values[0], y + values[1]) for x, y in points]
        elif name == "scale":
            [scale] = values
            assert scale > 0
            points = [(x * scale, y * scale) for x, y in points]
        else:
            assert name == "rotate"
            [angle] = map(math.radians, values)
            cos, sin = math.cos(angle), math.sin(angle)
            points = [(x * cos - y * sin, x * sin + y * cos) for x, y in points]
    return points


def cube_corners(sheet):
    """Returns the corners of the one cube that's defined, which shows its top, front and right."""
    faces = {frozenset(polygon_points(face)) for face in sheet.find(".//*[@id='cube']")}
    corners = list(itertools.product((0, 1), repeat=3))
    assert faces == {
        frozenset(project(*corner) for corner in corners if corner[axis] == value)
        for axis, value in [(2, 1), (1, 0), (0, 1)]
    }
    return set().union(*faces)


def read_styles(sheet):
    css = "".join(style.text for style in sheet.findall("{*}style"))
    rules = re.findall(r"(\S+) \{(.*?)\}", css)
    return {name: dict(re.findall(r"([\w-]+): ([^;]*\w)", body)) for name, body in rules}


def char_width(char, family):
    """Estimates the width in ems, on the generous side for the sheet's own words."""
    if unicodedata.east_asian_width(char) in "WF":
        return 1.24
    return 0.35 if char in " .,:'fijlrt" and family != "monospace" else 0.62


def text_corners(text, styles):
    style = styles["text"] | styles.get(f".{text.get('class')}", {})
    [size] = numbers(style["font-size"])
    corners = []
    for line in [text, *text]:
        if line.text:
            x, y = (float(line.get(name, 0)) for name in "xy")
            width = size * sum(char_width(char, style["font-family"]) for char in line.text)
            left = x - width / 2 if style.get("text-anchor") == "middle" else x
            corners += [(left, y - 0.75 * size), (left + width, y + 0.2 * size)]
    return corners


def marks(element, cube, styles):
    """Returns points that bound what the element draws in its parent."""
    kind = element.tag.partition("}")[2]
    x, y = (float(element.get(name, 0)) for name in "xy")
    if kind == "g":
        points = [point for child in element for point in marks(child, cube, styles)]
    elif kind == "use":
        points = [(x + right, y + down) for right, down in cube]
    elif kind == "rect":
        points = [(x, y), (x + float(element.get("width")), y + float(element.get("height")))]
    elif kind == "circle":
        x, y, radius = (float(element.get(name)) for name in ("cx", "cy", "r"))
        points = [(x - radius, y - radius), (x + radius, y + radius)]
    elif kind == "text":
        points = text_corners(element, styles)
    else:
        points = {"polygon": polygon_points, "path": path_points}[kind](element)
    return transformed(points, element)


def box(points):
    return [(min(axis), max(axis)) for axis in zip(*points)]


def check_packed(boxes, frame, what):
    for inner in boxes:
        assert all(low <= a and b <= high for (a, b), (low, high) in zip(inner, frame)), (
            f"{what} at {inner} isn't inside {frame}"
        )
    for first, second in itertools.combinations(boxes, 2):
        assert any(b <= c or d <= a for (a, b), (c, d) in zip(first, second)), (
            f"{what} at {first} runs into one at {second}"
        )
