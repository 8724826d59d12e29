"""A plain search for every way to fill a solid with some pieces."""
from .geometry import ROTATIONS, low_corner, orientations, shifted


def count_ways(target, shapes):
    """Counts the divisions of the target into the shapes, apart from rotations."""
    starting_at = {cube: [] for cube in target}
    for index, shape in enumerate(shapes):
        for pose in orientations(shape):
            at_origin = shifted(pose, min(pose), -1)
            for cube in target:
                place = shifted(at_origin, cube)
                if place <= target:
                    starting_at[cube].append((index, place))

    ways = set()

    def fill(empty, chosen):
        if empty:
            for index, place in starting_at[min(empty)]:
                if index not in chosen and place <= empty:
                    fill(empty - place, {**chosen, index: place})
            return
        images = set()
        for turn in ROTATIONS:
            low = low_corner([turn(cube) for cube in target])
            images.add(frozenset(shifted(map(turn, place), low, -1) for place in chosen.values()))
        ways.add(frozenset(images))

    fill(target, {})
    return len(ways)
