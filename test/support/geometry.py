"""Cubes, their turns, and how they're seen. This is worked out apart from the program's own."""
import functools
import itertools
import math

# The way to the viewer. All the points along it are drawn at one spot.
SIGHT = (195, -338, 229)


def rotations():
    """The signed permutations of the axes whose determinant is 1."""
    for axes in itertools.permutations(range(3)):
        parity = (-1) ** sum(a > b for a, b in itertools.combinations(axes, 2))
        for signs in itertools.product((1, -1), repeat=3):
            if parity * math.prod(signs) == 1:
                yield lambda c, a=axes, s=signs: tuple(c[a[i]] * s[i] for i in range(3))


ROTATIONS = list(rotations())


def shifted(cubes, by, times=1):
    right, back, up = by[0] * times, by[1] * times, by[2] * times
    return frozenset([(x + right, y + back, z + up) for x, y, z in cubes])


def low_corner(cubes):
    return tuple(map(min, zip(*cubes)))


def normal(cubes):
    return shifted(cubes, low_corner(cubes), -1)


def orientations(cubes):
    return {normal([turn(cube) for cube in cubes]) for turn in ROTATIONS}


def from_behind(cubes):
    return frozenset((-x, -y, z) for x, y, z in cubes)


def project(x, y, z):
    return 26 * x + 15 * y, 8 * x - 13 * y - 26 * z


@functools.lru_cache(maxsize=None)
def cube_at(spot):
    """Undoes the projection. Two cubes that are drawn at one spot are at least 338 apart in y."""
    found = []
    for y in range(-168, 169):
        x = (spot[0] - 15 * y) // 26
        z = (8 * x - 13 * y - spot[1]) // 26
        if project(x, y, z) == spot:
            found.append((x, y, z))
    [cube] = found
    return cube


@functools.lru_cache(maxsize=None)
def blocks_sight(offset, start):
    """Whether the line from a point to the viewer meets the cube whose low corner is at `offset`."""
    spans = [((low - at) / pace, (low + 1 - at) / pace) for low, at, pace in zip(offset, start, SIGHT)]
    enters, leaves = max(map(min, spans)), min(map(max, spans))
    return enters <= leaves and leaves > 0


def shows(piece, others):
    """Whether the middle of one of the piece's faces can be seen."""
    return any(
        not any(blocks_sight(offset, middle) for offset in shifted(piece | others, cube, -1))
        for cube in piece
        for middle in [(0.5, 0.5, 1), (0.5, 0, 0.5), (1, 0.5, 0.5)]
    )
