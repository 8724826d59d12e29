"""An exact model of whether stacked pieces may tip."""
import collections
import functools
from fractions import Fraction


def convex_hull(points):
    """Returns the edges of the hull, counterclockwise."""
    edges = []
    for run in sorted(points), sorted(points, reverse=True):
        chain = []
        for point in run:
            while len(chain) > 1 and not is_left_of(chain[-2], chain[-1], point):
                chain.pop()
            chain.append(point)
        edges += zip(chain, chain[1:])
    return edges


def is_left_of(a, b, point):
    return (b[0] - a[0]) * (point[1] - a[1]) > (b[1] - a[1]) * (point[0] - a[0])


def rise(piece, x, y):
    """How far a point rises, in terms of a small lift and two tilts of its piece, each both ways."""
    if piece == "table":
        return {}
    return {
        (piece, motion, sign): Fraction(sign * lever)
        for motion, lever in enumerate((1, x, y))
        for sign in (1, -1)
    }


def plus(terms, others, times):
    total = dict(terms)
    for name, factor in others.items():
        total[name] = total.get(name, 0) + times * factor
    return {name: factor for name, factor in total.items() if factor}


def can_be_negative(goal, limits):
    """Whether some unknowns >= 0 make the goal < 0 and each limit >= 0. This is exact."""
    # With some slack in each limit, the question is whether the goal can fall without end. That's
    # the same question, but has far fewer ties to wander among.
    limits = {name: limits[name] | {"slack": index} for index, name in enumerate(limits, 1)}
    while falling := [name for name, factor in goal.items() if factor < 0 and name != "slack"]:
        unknown = min(falling)
        blocking = [name for name, limit in limits.items() if limit.get(unknown, 0) < 0]
        if not blocking:
            return True
        _, tightest = min(
            (limits[name].get("slack", 0) / -limits[name][unknown], name) for name in blocking
        )
        # The limit's own value takes over as an unknown.
        limit = limits.pop(tightest)
        zero = plus({}, limit | {tightest: -1}, -1 / limit[unknown])
        limits[unknown] = {unknown: 1}
        goal = plus(goal, zero, goal[unknown])
        for name, other in limits.items():
            if unknown in other:
                limits[name] = plus(other, zero, other[unknown])
    return False


@functools.lru_cache(maxsize=None)
def may_tip(pieces):
    """Whether some small motion lowers their weight, with none sinking into another or the table.

    The program looks for forces that hold them up. There are some just if there's no such motion.
    """
    owner = {cube: index for index, piece in enumerate(pieces) for cube in piece}
    inset, half = (Fraction(1, 100), Fraction(99, 100)), Fraction(1, 2)
    energy, contacts = {}, collections.defaultdict(set)
    for (x, y, z), upper in owner.items():
        energy = plus(energy, rise(upper, x + half, y + half), 1)
        lower = owner.get((x, y, z - 1)) if z else "table"
        if lower not in (None, upper):
            contacts[upper, lower] |= {(x + right, y + back) for right in inset for back in inset}
    gaps = [
        plus(rise(upper, *corner), rise(lower, *corner), -1)
        for (upper, lower), corners in contacts.items()
        for corner, _ in convex_hull(corners)
    ]
    return can_be_negative(energy, {(len(pieces), index): gap for index, gap in enumerate(gaps)})
