// Unit cubes on a grid, and the shapes that they make. Seen from the front, x runs to the right, y
// away from the viewer and z up, so the axes are right-handed.
import ./motions

pub data Cube { x: Int, y: Int, z: Int }

Cube is Ordered

pub table Direction | x: Int | y: Int | z: Int {
  up                | 0      | 0      | 1
  front             | 0      | -1     | 0
  right             | 1      | 0      | 0
  left              | -1     | 0      | 0
  back              | 0      | 1      | 0
  down              | 0      | 0      | -1
}

pub fn Cube.plus(self, other: Cube) -> Cube {
  Cube { x: @x + other.x, y: @y + other.y, z: @z + other.z }
}

pub fn Cube.minus(self, other: Cube) -> Cube {
  Cube { x: @x - other.x, y: @y - other.y, z: @z - other.z }
}

pub fn Cube.moved(self, direction: Direction, distance: Int = 1) -> Cube {
  Cube {
    x: @x + direction.x * distance,
    y: @y + direction.y * distance,
    z: @z + direction.z * distance,
  }
}

pub spec fn is_low_corner(low: Cube, cubes: [Cube]) -> Bool {
  (every cube in cubes { low.x <= cube.x and low.y <= cube.y and low.z <= cube.z })
    and (any cube in cubes { cube.x == low.x })
    and (any cube in cubes { cube.y == low.y })
    and any cube in cubes { cube.z == low.z }
}

// Returns the low corner of the smallest box that holds the cubes.
pub fn low_corner(cubes: [Cube]) -> Cube {
  require cubes.size > 0
  claim is_low_corner(result, cubes)

  var low = cubes[0]
  for cube in cubes {
    low = Cube { x: min(low.x, cube.x), y: min(low.y, cube.y), z: min(low.z, cube.z) }
  }

  low
}

fn high_corner(cubes: [Cube]) -> Cube {
  require cubes.size > 0
  claim every cube in cubes {
    cube.x <= result.x and cube.y <= result.y and cube.z <= result.z
  }

  claim any cube in cubes { cube.x == result.x }
  claim any cube in cubes { cube.y == result.y }
  claim any cube in cubes { cube.z == result.z }

  var high = cubes[0]
  for cube in cubes {
    high = Cube { x: max(high.x, cube.x), y: max(high.y, cube.y), z: max(high.z, cube.z) }
  }

  high
}

// Returns the width, depth and height of the smallest box that holds the cubes.
pub fn extent(cubes: [Cube]) -> Cube {
  high_corner(cubes).minus(low_corner(cubes)).plus(Cube { x: 1, y: 1, z: 1 })
}

pub spec fn has_no_repeats(cubes: [Cube]) -> Bool { cubes.all_distinct(cube => cube) }

pub spec fn is_normal(cubes: [Cube]) -> Bool {
  has_no_repeats(cubes) and cubes.is_sorted() and is_low_corner(Cube { x: 0, y: 0, z: 0 }, cubes)
}

// Moves a shape to the origin and sorts it, so that it equals any shifted copy of itself.
pub fn normalized(cubes: [Cube]) -> List<Cube> {
  claim motions.is_turned_copy(cubes, motions.upright, result)
  claim result.size == cubes.size
  claim if has_no_repeats(cubes) { is_normal(result) }

  low = low_corner(cubes)
  spec shift = motions.shifting(motions.spot(low).negated())
  moved = cubes.map(cube => cube.minus(low))
  prove is_low_corner(Cube { x: 0, y: 0, z: 0 }, moved)
  spec unsorted = moved
  in_order = moved.sorted()
  proof motions.carries_in_any_order(shift, cubes, unsorted, in_order)
  in_order
}

pub fn block(width: Int, depth: Int, height: Int) -> List<Cube> {
  var cubes = List<Cube>()
  for x in 0..width {
    for y in 0..depth {
      for z in 0..height { cubes.push(Cube { x, y, z }) }
    }
  }

  cubes
}

spec fn is_between(low: Cube, cube: Cube, high: Cube) -> Bool {
  low.x <= cube.x <= high.x and low.y <= cube.y <= high.y and low.z <= cube.z <= high.z
}

spec fn is_box(cubes: [Cube], low: Cube, high: Cube) -> Bool {
  every cube: Cube { cubes.has(cube) == is_between(low, cube, high) }
}

pub spec fn fills_a_box(cubes: [Cube]) -> Bool {
  any low: Cube {
    any high: Cube { is_box(cubes, low, high) }
  }
}

// Returns whether the cubes make a plain bar, slab or block.
pub fn is_block(cubes: [Cube]) -> Bool {
  claim result == fills_a_box(cubes)

  find_gap(cubes, low_corner(cubes), high_corner(cubes)) is none
}

// Returns a place between the two corners that has no cube.
fn find_gap(cubes: [Cube], low: Cube, high: Cube) -> Cube? {
  claim if result is some(gap) { is_between(low, gap, high) and not cubes.has(gap) }
  claim if result is none {
    every at: Cube {
      if is_between(low, at, high) { cubes.has(at) }
    }
  }

  for x in low.x..high.x + 1 {
    invariant every at: Cube {
      if is_between(low, at, high) and at.x < x { cubes.has(at) }
    }

    for y in low.y..high.y + 1 {
      for z in low.z..high.z + 1 {
        if not cubes.has(Cube { x, y, z }) { return Cube { x, y, z } }
      }
    }
  }

  none
}

pub spec fn share_a_face(a: Cube, b: Cube) -> Bool {
  (a.x - b.x).abs() + (a.y - b.y).abs() + (a.z - b.z).abs() == 1
}

// Whether none of the cubes that are in `part` has a face to glue to the rest.
spec fn is_detached(part: [Cube], cubes: [Cube]) -> Bool {
  every a in cubes {
    every b in cubes {
      if share_a_face(a, b) { part.has(a) == part.has(b) }
    }
  }
}

// Whether the cubes that are in `part` would come away from the rest.
pub spec fn comes_away(part: [Cube], cubes: [Cube]) -> Bool {
  (any cube in cubes { part.has(cube) })
    and (any cube in cubes { not part.has(cube) })
    and is_detached(part, cubes)
}

pub spec fn holds_together(cubes: [Cube]) -> Bool {
  cubes.size > 0 and every part: List<Cube> { not comes_away(part, cubes) }
}

// Returns whether the cubes would be one piece if they were glued wherever two faces meet.
pub fn is_joined(cubes: [Cube]) -> Bool {
  claim result == holds_together(cubes)

  first = cubes.first() else return false
  unreached = out_of_reach([first], cubes)

  // Any cubes that are out of reach are a part that would come away.
  prove unreached.is_empty() or comes_away(unreached, cubes)
  unreached.is_empty()
}

// Whether the cubes that are in `part` would drop, having none in the base layer and no face to
// glue to the rest.
pub spec fn drops(part: [Cube], cubes: [Cube]) -> Bool {
  (every cube in cubes {
    if part.has(cube) { cube.z != 0 }
  }) and is_detached(part, cubes)
}

// Returns the cubes that no chain of glued faces joins to the base layer.
pub fn unheld(cubes: [Cube]) -> List<Cube> {
  claim drops(result, cubes)
  claim every part: List<Cube> {
    if drops(part, cubes) {
      every cube in cubes {
        if part.has(cube) { result.has(cube) }
      }
    }
  }

  out_of_reach(cubes.filter(cube => cube.z == 0), cubes)
}

// Returns the cubes that no chain of glued faces joins to one of the starts.
fn out_of_reach(starts: [Cube], cubes: [Cube]) -> List<Cube> {
  proved require every start in starts { cubes.has(start) }
  claim every cube in result { cubes.has(cube) and not starts.has(cube) }
  claim is_detached(result, cubes)

  // It never jumps a gap: a cube that it reaches is on some start's side of any detached part.
  claim every part: List<Cube> {
    if is_detached(part, cubes) {
      every cube in cubes {
        result.has(cube) or any start in starts { part.has(start) == part.has(cube) }
      }
    }
  }

  var unreached = Set.of(cubes), waiting = copy starts
  for at, start in starts {
    invariant every other: Cube {
      unreached.has(other) == (cubes.has(other) and not starts[..at].has(other))
    }

    unreached.swap_remove(start)
  }

  while waiting.pop() is some(cube) {
    invariant every other: Cube {
      if unreached.has(other) { cubes.has(other) and not starts.has(other) }
    }

    invariant every other in waiting { cubes.has(other) and not unreached.has(other) }
    invariant every a in cubes {
      every b in cubes {
        if share_a_face(a, b) and unreached.has(b) { unreached.has(a) or waiting.has(a) }
      }
    }

    invariant every part: List<Cube> {
      if is_detached(part, cubes) {
        every other in cubes {
          unreached.has(other) or any start in starts { part.has(start) == part.has(other) }
        }
      }
    }

    if unreached.is_empty() { return [] }
    reach_neighbors(cube, edit unreached, edit waiting)
  }

  left = unreached.keys()
  prove every other: Cube { left.has(other) == unreached.has(other) }
  prove every a in cubes {
    every b in cubes {
      if share_a_face(a, b) { share_a_face(b, a) and left.has(a) == left.has(b) }
    }
  }

  left
}

// Moves the cube's neighbors from `unreached` to `waiting`.
fn reach_neighbors(cube: Cube, edit unreached: Set<Cube>, edit waiting: List<Cube>) {
  claim every other: Cube {
    unreached.has(other) == ((old unreached).has(other) and not share_a_face(cube, other))
  }

  claim every other: Cube {
    waiting.has(other)
      == ((old waiting).has(other) or ((old unreached).has(other) and share_a_face(cube, other)))
  }

  for direction in Direction.all {
    neighbor = cube.moved(direction)
    if unreached.swap_remove(neighbor) { waiting.push(neighbor) }
  }
}
