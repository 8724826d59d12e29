// Unit cubes on a grid, and the shapes that they make. Seen from the front, x runs to the right, y
// away from the viewer and z up, so the axes are right-handed.
import ./motions

pub data Cube { x: Int, y: Int, z: Int }

Cube is Ordered

pub table Direction | x: Int | y: Int | z: Int {
  up                | 0      | 0      | 1
  front             | 0      | -1     | 0
  right             | 1      | 0      | 0
  left              | -1     | 0      | 0
  back              | 0      | 1      | 0
  down              | 0      | 0      | -1
}

pub fn Cube.plus(self, other: Cube) -> Cube {
  Cube { x: @x + other.x, y: @y + other.y, z: @z + other.z }
}

pub fn Cube.minus(self, other: Cube) -> Cube {
  Cube { x: @x - other.x, y: @y - other.y, z: @z - other.z }
}

pub fn Cube.moved(self, direction: Direction, distance: Int = 1) -> Cube {
  Cube {
    x: @x + direction.x * distance,
    y: @y + direction.y * distance,
    z: @z + direction.z * distance,
  }
}

pub spec fn is_low_corner(low: Cube, cubes: [Cube]) -> Bool {
  (every cube in cubes { low.x <= cube.x and low.y <= cube.y and low.z <= cube.z })
    and (any cube in cubes { cube.x == low.x })
    and (any cube in cubes { cube.y == low.y })
    and any cube in cubes { cube.z == low.z }
}

// Returns the low corner of the smallest box that holds the cubes.
pub fn low_corner(cubes: [Cube]) -> Cube {
  require cubes.size > 0
  claim is_low_corner(result, cubes)

  var low = cubes[0]
  for cube in cubes {
    low = Cube { x: min(low.x, cube.x), y: min(low.y, cube.y), z: min(low.z, cube.z) }
  }

  low
}

// Returns the width, depth and height of the smallest box that holds the cubes.
pub fn extent(cubes: [Cube]) -> Cube {
  low = low_corner(cubes)
  var size = Cube { x: 1, y: 1, z: 1 }
  for cube in cubes {
    reach = cube.minus(low)
    size = Cube {
      x: max(size.x, reach.x + 1),
      y: max(size.y, reach.y + 1),
      z: max(size.z, reach.z + 1),
    }
  }

  size
}

pub spec fn has_no_repeats(cubes: [Cube]) -> Bool { cubes.all_distinct(cube => cube) }

pub spec fn is_normal(cubes: [Cube]) -> Bool {
  has_no_repeats(cubes) and cubes.is_sorted() and is_low_corner(Cube { x: 0, y: 0, z: 0 }, cubes)
}

// Moves a shape to the origin and sorts it, so that it equals any shifted copy of itself.
pub fn normalized(cubes: [Cube]) -> List<Cube> {
  claim motions.is_turned_copy(cubes, motions.upright, result)
  claim result.size == cubes.size
  claim if has_no_repeats(cubes) { is_normal(result) }

  low = low_corner(cubes)
  spec shift = motions.shifting(motions.spot(low).negated())
  moved = cubes.map(cube => cube.minus(low))
  prove shift.moves_each(cubes, moved)
  prove is_low_corner(Cube { x: 0, y: 0, z: 0 }, moved)
  spec unsorted = moved
  in_order = moved.sorted()
  proof motions.carries_in_any_order(shift, cubes, unsorted, in_order)
  in_order
}

pub fn block(width: Int, depth: Int, height: Int) -> List<Cube> {
  var cubes = List<Cube>()
  for x in 0..width {
    for y in 0..depth {
      for z in 0..height { cubes.push(Cube { x, y, z }) }
    }
  }

  cubes
}

// Returns whether the cubes make a plain bar, slab or block.
pub fn is_block(cubes: [Cube]) -> Bool {
  size = extent(cubes)
  cubes.size == size.x * size.y * size.z
}

pub spec fn share_a_face(a: Cube, b: Cube) -> Bool {
  (a.x - b.x).abs() + (a.y - b.y).abs() + (a.z - b.z).abs() == 1
}

// Whether the cubes that are in `part` would come away from the rest, having no face to glue.
pub spec fn comes_away(part: [Cube], cubes: [Cube]) -> Bool {
  (any cube in cubes { part.has(cube) })
    and (any cube in cubes { not part.has(cube) })
    and every a in cubes {
      every b in cubes {
        if share_a_face(a, b) { part.has(a) == part.has(b) }
      }
    }
}

pub spec fn holds_together(cubes: [Cube]) -> Bool {
  cubes.size > 0 and every part: List<Cube> { not comes_away(part, cubes) }
}

// Returns whether the cubes would be one piece if they were glued wherever two faces meet.
pub fn is_joined(cubes: [Cube]) -> Bool {
  claim result == holds_together(cubes)

  first = cubes.first() else return false
  var unreached = Set.of(cubes), waiting: List<Cube> = [first]
  unreached.swap_remove(first)
  while waiting.pop() is some(cube) {
    invariant not unreached.has(first)
    invariant every other: Cube {
      if unreached.has(other) { cubes.has(other) }
    }

    invariant every other in waiting { cubes.has(other) and not unreached.has(other) }
    invariant every a in cubes {
      every b in cubes {
        if share_a_face(a, b) and unreached.has(b) { unreached.has(a) or waiting.has(a) }
      }
    }

    invariant every part: List<Cube> {
      if comes_away(part, cubes) {
        every other in cubes { unreached.has(other) or part.has(other) == part.has(first) }
      }
    }

    reach_neighbors(cube, edit unreached, edit waiting)
  }

  prove unreached.is_empty() or comes_away(unreached.keys(), cubes)
  unreached.is_empty()
}

// Moves the cube's neighbors from `unreached` to `waiting`.
fn reach_neighbors(cube: Cube, edit unreached: Set<Cube>, edit waiting: List<Cube>) {
  claim every other: Cube {
    unreached.has(other) == ((old unreached).has(other) and not share_a_face(cube, other))
  }

  claim every other: Cube {
    waiting.has(other)
      == ((old waiting).has(other) or ((old unreached).has(other) and share_a_face(cube, other)))
  }

  for direction in Direction.all {
    neighbor = cube.moved(direction)
    if unreached.swap_remove(neighbor) { waiting.push(neighbor) }
  }
}
